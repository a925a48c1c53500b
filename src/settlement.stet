// Settles one station's bill: what each airing earns, and what each order is still owed.

part deliveries, lemmas/filling, rooms

import ./campaign { Order, Release, Station }
import ./guarantees {
  adds_up, are_justified, audience_made_up, could_fill, count_filled, earns_something, firm_spots,
  gave_up_nothing, is_pairing, leaves_nothing_over, none_is_needlessly_unfilled, offered_audience,
  paid_for_replacements, serves_better, withholds_nothing,
}
import ./pairing { Demand }
import ./pairing_check { held }
import ./priority { Turn, all_spots, are_ranked, kept_spots, turns_of }
import ./replacements
import ./screening {
  candidates_for, is_candidate, is_offer, is_screened, is_unsettled_from, offers_are_sound,
  offers_for, real_time, screen_all, unused_audience,
}
import ./statement { Delivery, Line, Statement, split_bill }

pub fn settle(station: Station, release: Release) -> Statement {
  require screening.is_chronological(station.airings)
  claim are_justified(result.lines, station, release)
  claim result.payable() + result.disputed() == station.billed()

  // An expired trailer earns nothing.
  claim every index, airing in station.airings {
    screening.is_in_date(airing, station.day_starts, release)
      or not earns_something(result.lines[index])
  }

  // No airing of any kind counts toward an order that was still more than 28 days off.
  claim every index, line in result.lines {
    if line.verdict is :fills(order) | :makes_good(order, _) {
      not replacements.is_too_early(
        station.airings[index],
        station.orders[order],
        station.day_starts,
      )
    }
  }

  // Two airings that are too close never both earn.
  claim every later in 0..station.airings.size {
    every earlier in 0..later {
      if earns_something(result.lines[earlier]) and earns_something(result.lines[later]) {
        real_time(station.airings[later]) - real_time(station.airings[earlier]) >= station.spacing
      }
    }
  }

  // No order gets more spots than we bought, and none is short of a spot that's left over.
  claim every index, order in station.orders { count_filled(result.lines, index) <= order.spots }
  claim every index, order in station.orders {
    count_filled(result.lines, index) == order.spots
      or leaves_nothing_over(order, result.lines, station, release)
  }

  // An order gives way to a more flexible one only for spots that are covered and weren't billed.
  claim every index, order in station.orders {
    count_filled(result.lines, index) >= firm_spots(index, station, release)
      or gave_up_nothing(order, result.lines, station, release)
  }

  // Nor does it give way at one remove, by losing an airing to an order that had another choice.
  claim none_is_needlessly_unfilled(result.lines, station, release)

  // Giving way never leaves an order short of audience.
  claim every index, order in station.orders {
    result.deliveries[index].owed == 0 or gave_up_nothing(order, result.lines, station, release)
  }

  // Each order's audience is aired, made up or owed, just as the lines say.
  claim result.deliveries.size == station.orders.size
  claim every index, order in station.orders { adds_up(result.deliveries[index], order) }
  claim every index, delivery in result.deliveries {
    delivery.aired == count_filled(result.lines, index)
      and delivery.made_up == audience_made_up(result.lines, index)
  }

  // So a station owes no more than was ordered from it.
  claim result.deliveries.sum(delivery => delivery.owed) <= guarantees.ordered_viewers(station)

  // Sound replacements make up all that they can, so one is unneeded only if nothing is owed.
  claim every index, order in station.orders {
    missed = (order.spots - count_filled(result.lines, index)) * order.audience
    audience_made_up(result.lines, index) == min(missed, offered_audience(index, station, release))
  }

  claim every line in result.lines {
    if line.verdict is :not_needed(order) { result.deliveries[order].owed == 0 }
  }

  // An order's replacements together cost no more per viewer than the order.
  claim every index, order in station.orders {
    paid_for_replacements(result.lines, index) * order.audience
      <= order.rate * audience_made_up(result.lines, index)
  }

  // No credit is requested for what they earned.
  claim every index, order in station.orders { withholds_nothing(result.lines, index, order) }

  // The spots are filled turn by turn, which `spots_with_room` relies on.
  spec screened = screen_all(station, release)
  spec turns = turns_of(station, release, screened)
  claim follows_turns(result.lines, turns, demands_of(turns, station, screened))

  var lines = screen_all(station, release)
  prove every order in 0..station.orders.size {
    unused_audience(order, station, lines) == offered_audience(order, station, release)
  } by {
    offers_are_sound(lines, order, station, release)
  }

  prove is_screened(lines, station, release)
  fill_orders(station, release, edit lines)
  var deliveries = List<Delivery>()
  spec paired = lines
  for order in 0..station.orders.size {
    invariant keeps_fills(paired, lines)
    invariant deliveries.size == order
    invariant is_unsettled_from(order, lines)  // Later orders' replacements are still unused.
    invariant every done, delivery in deliveries {
      is_delivered(delivery, done, station.orders[done], lines)
        and uses_up(delivery, offered_audience(done, station, release))
    }

    spec before = lines
    proof offers_are_sound(lines, order, station, release)
    deliveries.push(make_good(station, order, edit lines))
    prove every done in 0..order { has_same_totals(before, lines, done) } by {
      leaves_others_alone(before, lines, order, done)
    }
  }

  prove every order in 0..station.orders.size {
    count_filled(lines, order) == count_filled(paired, order)
  }

  proof guarantees.totals_add_up(lines, station.airings)
  Statement { lines, deliveries }
}

// How many spots each order would get if it also had as many later airings as its room, which fit
// it alone. Only real airings decide which spots wait, so the turns are the same as in `settle`.
pub fn spots_with_room(station: Station, release: Release, rooms: [Size]) -> List<Int> {
  require screening.is_chronological(station.airings), rooms.size == station.orders.size
  claim result.size == station.orders.size

  // An order's room is all its own, and nobody's later airings cost it a real one.
  claim every index, order in station.orders { result[index] >= min(rooms[index], order.spots) }
  claim if settle(station, release) returns statement {
    every index, delivery in statement.deliveries { result[index] >= delivery.aired }
  }

  lines = screen_all(station, release)
  turns = turns_of(station, release, lines)
  var demands = demands_of(turns, station, lines)
  spec whole = demands

  // No other order can use an order's later airings, so its first turns take those, and leave the
  // real ones to be paired.
  var filled = List.filled(station.orders.size, 0)
  for rank, turn in turns {
    invariant every order, count in filled {
      count == min(rooms[order], all_spots(turns[..rank], order))
        and count == spots_excused(demands, turns, order, rank)
    }

    later = min(turn.spots, rooms[turn.order] - filled[turn.order])
    spec before = demands
    demands[rank].spots -= later
    filled[turn.order] += later
    prove every order in 0..filled.size {
      spots_excused(demands, turns, order, rank) == spots_excused(before, turns, order, rank)
    }
  }

  holders = pairing.pair(demands, station.airings.map(airing => airing.billed))
  for index, holder in holders {
    invariant filled.size == station.orders.size and every order, count in filled {
      count
        == spots_excused(demands, turns, order, turns.size)
          + held_by_order(holders[..index], turns, order, turns.size)
    }

    if holder is some(rank) { filled[turns[rank].order] += 1 }
  }

  // However the real airings alone were paired in these turns, each order has at least as many.
  prove every real: List<Line> {
    every order, count in filled {
      if real.size == holders.size and follows_turns(real, turns, whole) {
        count >= count_filled(real, order)
      }
    }
  } by {
    room_costs_no_spot(real, whole, holders, demands, turns, order)
  }

  filled
}

fn demands_of(turns: [Turn], station: Station, lines: [Line]) -> List<Demand> {
  turns.map(turn => {
    order = station.orders[turn.order]
    Demand {
      spots: turn.spots,
      rate: order.rate,
      candidates: candidates_for(order, station, lines),
    }
  })
}

fn fill_orders(station: Station, release: Release, edit lines: List<Line>) {
  require lines.size == station.airings.size
  proved require every line in lines { not earns_something(line) }
  claim is_unsettled_from(0, lines)
  claim every index, order in station.orders { count_filled(lines, index) <= order.spots }
  claim if is_screened(old lines, station, release) {
    every index, order in station.orders {
      count_filled(lines, index) == order.spots
        or leaves_nothing_over(order, lines, station, release)
    }
  }

  claim if are_justified(old lines, station, release) { are_justified(lines, station, release) }

  claim if is_screened(old lines, station, release) {
    every index, order in station.orders {
      count_filled(lines, index) >= firm_spots(index, station, release)
        or gave_up_nothing(order, lines, station, release)
    }
  }

  claim if is_screened(old lines, station, release) {
    none_is_needlessly_unfilled(lines, station, release)
  }

  spec ranked = turns_of(station, release, old lines)
  claim follows_turns(lines, ranked, demands_of(ranked, station, old lines))

  turns = turns_of(station, release, lines)
  demands = demands_of(turns, station, lines)
  holders = pairing.pair(demands, station.airings.map(airing => airing.billed))
  for index, holder in holders {
    invariant are_filled_by(lines, holders[..index], turns)

    rank = holder else continue
    order = turns[rank].order
    lines[index] = split_bill(station.airings[index], :fills(order), station.orders[order].rate)
  }

  // An unfilled turn lost its candidates only to earlier ones.
  prove every rank, turn in turns {
    every index in 0..lines.size {
      if held(holders, rank) != turn.spots
          and is_candidate(index, station.orders[turn.order], station, old lines) {
        holders.get(index) is some(some(holder)) and holder <= rank
      }
    }
  }

  // An order has what its turns hold, so it's short only if one of them is.
  prove every order in 0..station.orders.size {
    count_filled(lines, order) <= all_spots(turns, order)
      and (count_filled(lines, order) == all_spots(turns, order)
        or any rank, turn in turns { turn.order == order and held(holders, rank) != turn.spots })
      and (count_filled(lines, order) >= kept_spots(turns, order)
        or has_unfilled_turn(holders, turns, order))
  } by {
    turns_add_up(holders, turns, order, turns.size)
  }

  prove if is_screened(old lines, station, release) {
    none_is_needlessly_unfilled(lines, station, release)
  } by {
    best_turns_are_best_orders(lines, holders, turns, demands, station, release)
  }
}

fn make_good(station: Station, order_index: Size, edit lines: List<Line>) -> Delivery {
  proved require lines.size == station.airings.size, is_unsettled_from(order_index, lines)
  proved require every index, airing in station.airings {
    if is_offer(index, order_index, lines) { airing.audience > 0 }
  }

  claim uses_only_offers(old lines, lines, order_index)
  claim is_delivered(result, order_index, station.orders[order_index], lines)
  claim uses_up(result, unused_audience(order_index, station, old lines))
  claim every release: Release {
    if are_justified(old lines, station, release) { are_justified(lines, station, release) }
  }

  order = station.orders[order_index]
  aired = lines.count(line => line.verdict == :fills(order_index))
  missed = order.spots - aired

  // Billed offers go first, so that a free one doesn't turn them into disputes.
  offers = offers_for(order_index, lines)
    .sorted_by(index => (-station.airings[index].billed, -station.airings[index].audience))
  airings = offers.map(index => station.airings[index])
  awards = replacements.award(order, missed, airings)

  // Every offer was considered, so the awards draw on all the audience that's on offer.
  prove every index in 0..lines.size {
    if is_offer(index, order_index, lines) {
      any offer in offers { offer == index }
    }
  }

  prove offers.sum(index => min(station.airings[index].audience, order.audience))
    == unused_audience(order_index, station, lines)
  prove awards.sum(award => award.audience)
    == min(missed * order.audience, unused_audience(order_index, station, lines))
  for position, index in offers {
    invariant if replacements.are_at_limit(awards, airings, order) {
      guarantees.are_paid_in_full(lines, order_index, order)
    }

    invariant every done in 0..position {
      awards[done].audience == 0 or not is_offer(offers[done], order_index, lines)
    }

    invariant uses_only_offers(old lines, lines, order_index)
    invariant every later in position..offers.size {
      lines[offers[later]].verdict == :not_needed(order_index)
    }

    invariant audience_made_up(lines, order_index)
      == awards[..position].sum(award => award.audience)
    invariant paid_for_replacements(lines, order_index)
      == awards[..position].sum(award => award.payable)

    award = awards[position]
    if award.audience == 0 { continue }
    lines[index] =
      split_bill(station.airings[index], :makes_good(order_index, award.audience), award.payable)
  }

  prove withholds_nothing(lines, order_index, order)
  prove aired == count_filled(lines, order_index)
  made_up = awards.sum(award => award.audience)
  Delivery { aired, made_up, owed: missed * order.audience - made_up }
}
