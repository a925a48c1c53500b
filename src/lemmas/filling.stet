// Why no order is overfilled, and one gives way only once it has its firm spots.

part of filling

// Each airing that a turn holds fills that turn's order, and the others fill none.
spec fn are_filled_by(lines: [Line], holders: [Size?], turns: [Turn]) -> Bool {
  holders.size <= lines.size and every index, line in lines {
    if holders.get(index) is some(some(rank)) {
      rank < turns.size and line.verdict == :fills(turns[rank].order_index)
    } else {
      line.verdict is not :fills(_)
    }
  }
}

spec fn has_unfilled_turn(holders: [Size?], turns: [Turn], order_index: Int) -> Bool {
  any rank, turn in turns {
    turn.order_index == order_index and not turn.waits and held(holders, rank) != turn.spots
  }
}

// Counts the airings held by those of an order's turns that come before `end`.
pub spec fn held_by_order(holders: [Size?], turns: [Turn], order_index: Int, end: Int) -> Int {
  holders.count(
    holder => holder is some(rank)
      and rank < end
      and rank < turns.size
      and turns[rank].order_index == order_index
  )
}

// An order has at most its turns' spots, and has fewer only if one of them is unfilled.
proof fn turns_add_up(holders: [Size?], turns: [Turn], order_index: Int, end: Int) {
  require 0 <= end <= turns.size
  require every rank, turn in turns { held(holders, rank) <= turn.spots }

  spec count = held_by_order(holders, turns, order_index, end)
  claim count <= all_spots(turns[..end], order_index)
  claim count == all_spots(turns[..end], order_index) or any rank, turn in turns {
    turn.order_index == order_index and held(holders, rank) != turn.spots
  }

  claim count >= kept_spots(turns[..end], order_index)
    or has_unfilled_turn(holders, turns, order_index)

  if end > 0 { turns_add_up(holders, turns, order_index, end - 1) }
}

// Each turn's demand is for its spots, and has every airing that could fill its order.
spec fn are_demands_of(
  demands: [Demand],
  turns: [Turn],
  station: Station,
  release: Release,
) -> Bool {
  demands.size == turns.size and every rank, turn in turns {
    station.orders.get(turn.order_index) is some(order)
      and demands[rank].spots == turn.spots
      and every index in 0..station.airings.size {
        if could_fill(index, order, station, release) {
          any candidate in demands[rank].candidates { candidate == index }
        }
      }
  }
}

// The orders of an unfilled turn's rivals are at least as strict as its own, and already have every
// airing that could fill any of them.
proof fn unfilled_turn_cannot_gain(
  other: [Size?],
  rank: Int,
  wanted_by: [Size],
  lines: [Line],
  holders: [Size?],
  turns: [Turn],
  demands: [Demand],
  station: Station,
  release: Release,
) {
  require lines.size == holders.size == station.airings.size, are_filled_by(lines, holders, turns)
  require are_ranked(turns, station.orders, release),
    are_demands_of(demands, turns, station, release)
  require pairing_check.is_blocked(demands, holders, wanted_by), is_pairing(other, station, release)
  require 0 <= rank < turns.size, not turns[rank].waits, held(holders, rank) != turns[rank].spots
  claim not serves_better(other, turns[rank].order_index, lines, station.orders, release)

  filled = holders.map(holder => if holder is some(at) and turns.get(at) is some(turn) {
    some(turn.order_index)
  } else {
    none
  })

  is_rival = range_list(0, station.orders.size)
    .map(order_index => has_rival_turn(order_index, turns, wanted_by, rank))
  prove every order_index in 0..station.orders.size {
    held(filled, order_index) == count_filled(lines, order_index)
  }

  // Whatever the other pairing gives to one of these orders, one of them has already.
  prove every index, taker in other {
    if taker is some(order_index) and has_rival_turn(order_index, turns, wanted_by, rank) {
      holders[index] is some(holder)
        and has_rival_turn(turns[holder].order_index, turns, wanted_by, rank)
    }
  }

  pairing_check.rivals_cannot_gain(other, filled, is_rival, turns[rank].order_index)
}

spec fn has_rival_turn(order_index: Int, turns: [Turn], wanted_by: [Size], rank: Int) -> Bool {
  any rival, turn in turns {
    turn.order_index == order_index
      and wanted_by.get(rival) is some(first)
      and max(rival, first) <= rank
  }
}

// The pairing is checked turn by turn, and this carries that over to whole orders.
proof fn best_turns_are_best_orders(
  lines: [Line],
  holders: [Size?],
  turns: [Turn],
  demands: [Demand],
  station: Station,
  release: Release,
) {
  require lines.size == holders.size == station.airings.size, are_filled_by(lines, holders, turns)
  require are_ranked(turns, station.orders, release),
    are_demands_of(demands, turns, station, release)
  require pairing_check.has_no_way_out(demands, holders)
  require every order_index in 0..station.orders.size {
    count_filled(lines, order_index) >= firm_spots(order_index, station, release)
      or has_unfilled_turn(holders, turns, order_index)
  }

  claim none_is_needlessly_unfilled(lines, station, release)

  prove every wanted_by: List<Size> {
    every other: List<Size?> {
      every rank, turn in turns {
        if pairing_check.is_blocked(demands, holders, wanted_by)
            and is_pairing(other, station, release)
            and not turn.waits
            and held(holders, rank) != turn.spots {
          not serves_better(other, turn.order_index, lines, station.orders, release)
        }
      }
    }
  } by {
    unfilled_turn_cannot_gain(
      other, rank, wanted_by, lines, holders, turns, demands, station, release,
    )
  }
}

// The lines fill orders as some pairing does that passes its check for these turns.
pub spec fn follows_turns(lines: [Line], turns: [Turn], demands: [Demand]) -> Bool {
  any holders: List<Size?> { is_checked_pairing(holders, lines, turns, demands) }
}

pub spec fn is_checked_pairing(
  holders: [Size?],
  lines: [Line],
  turns: [Turn],
  demands: [Demand],
) -> Bool {
  holders.size == lines.size
    and are_filled_by(lines, holders, turns)
    and pairing_check.is_allowed(demands, holders)
    and pairing_check.has_no_way_out(demands, holders)
}
