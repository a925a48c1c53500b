// Fills a station's orders with its ordinary airings, turn by turn.

part lemmas/filling

import ./campaign { Release, Station }
import ./guarantees {
  are_justified, could_fill, count_filled, earns_something, firm_spots, gave_up_nothing, is_pairing,
  leaves_nothing_over, none_is_needlessly_unfilled, serves_better,
}
import ./pairing { Demand }
import ./pairing_check { held }
import ./priority { Turn, all_spots, are_ranked, kept_spots, turns_of }
import ./screening { candidates_for, is_candidate, is_screened, is_unsettled_from }
import ./statement { Line, split_bill }

// What each turn asks of the pairing.
pub fn demands_of(turns: [Turn], station: Station, lines: [Line]) -> List<Demand> {
  turns.map(turn => {
    order = station.orders[turn.order_index]
    Demand {
      spots: turn.spots,
      rate: order.rate,
      candidates: candidates_for(order, station, lines),
    }
  })
}

// Changes the line of each screened airing that the pairing gives to an order.
pub fn fill_orders(station: Station, release: Release, edit lines: List<Line>) {
  require lines.size == station.airings.size
  proved require every line in lines { not earns_something(line) }
  claim is_unsettled_from(0, lines)
  claim every index, order in station.orders { count_filled(lines, index) <= order.spots }
  claim if is_screened(old lines, station, release) {
    every index, order in station.orders {
      count_filled(lines, index) == order.spots
        or leaves_nothing_over(order, lines, station, release)
    }
  }

  claim if are_justified(old lines, station, release) { are_justified(lines, station, release) }

  // An order gives way to a more flexible one only for spots that are covered and weren't billed.
  claim if is_screened(old lines, station, release) {
    every index, order in station.orders {
      count_filled(lines, index) >= firm_spots(index, station, release)
        or gave_up_nothing(order, lines, station, release)
    }
  }

  claim if is_screened(old lines, station, release) {
    none_is_needlessly_unfilled(lines, station, release)
  }

  spec ranked = turns_of(station, release, old lines)
  claim follows_turns(lines, ranked, demands_of(ranked, station, old lines))

  turns = turns_of(station, release, lines)
  demands = demands_of(turns, station, lines)
  holders = pairing.pair(demands, station.airings.map(airing => airing.billed))
  for index, holder in holders {
    invariant are_filled_by(lines, holders[..index], turns)

    rank = holder else continue
    order_index = turns[rank].order_index
    lines[index] =
      split_bill(station.airings[index], :fills(order_index), station.orders[order_index].rate)
  }

  // An unfilled turn lost its candidates only to earlier ones.
  prove every rank, turn in turns {
    every index in 0..lines.size {
      if held(holders, rank) != turn.spots
          and is_candidate(index, station.orders[turn.order_index], station, old lines) {
        holders.get(index) is some(some(holder)) and holder <= rank
      }
    }
  }

  // An order has what its turns hold, so it's short only if one of them is.
  prove every order_index in 0..station.orders.size {
    count_filled(lines, order_index) <= all_spots(turns, order_index)
      and (count_filled(lines, order_index) == all_spots(turns, order_index)
        or any rank, turn in turns {
          turn.order_index == order_index and held(holders, rank) != turn.spots
        })
      and (count_filled(lines, order_index) >= kept_spots(turns, order_index)
        or has_unfilled_turn(holders, turns, order_index))
  } by {
    turns_add_up(holders, turns, order_index, turns.size)
  }

  prove if is_screened(old lines, station, release) {
    none_is_needlessly_unfilled(lines, station, release)
  } by {
    best_turns_are_best_orders(lines, holders, turns, demands, station, release)
  }
}
