// Settles one station's bill: what each airing earns, and what each order is still owed.

import ./campaign { Release, Station }
import ./deliveries { make_good_all }
import ./filling { demands_of, fill_orders, follows_turns }
import ./guarantees {
  adds_up, are_justified, audience_made_up, count_filled, earners_are_spaced, expired_earn_nothing,
  gave_up_nothing, leaves_nothing_over, none_counts_too_early, none_is_needlessly_unfilled,
  offered_audience, paid_for_replacements, withholds_nothing,
}
import ./priority { turns_of }
import ./screening { is_screened, offers_are_sound, screen_all, unused_audience }
import ./statement { Statement }

// The first four claims are the promises of SPEC.md. guarantees.stet defines the claims' terms.
pub fn settle(station: Station, release: Release) -> Statement {
  require screening.is_chronological(station.airings)

  // 1. Each airing has one line, so it fulfills at most one order, and what that line says is true.
  claim are_justified(result.lines, station, release)

  // 2. A flexible order never leaves a stricter one needlessly unfilled.
  claim none_is_needlessly_unfilled(result.lines, station, release)

  // 3. An expired trailer earns nothing.
  claim expired_earn_nothing(result.lines, station, release)

  // 4. Payable and disputed cents add up to the bill.
  claim result.payable() + result.disputed() == station.billed()

  // Airings: two that are too close never both earn, and none counts for an order that's far off.
  claim earners_are_spaced(result.lines, station)
  claim none_counts_too_early(result.lines, station)

  // Spots: no order gets more than we bought, or is short of one that's left over. Nor is it short
  // of audience for giving way to a more flexible order.
  claim every index, order in station.orders { count_filled(result.lines, index) <= order.spots }
  claim every index, order in station.orders {
    count_filled(result.lines, index) == order.spots
      or leaves_nothing_over(order, result.lines, station, release)
  }

  claim every index, order in station.orders {
    result.deliveries[index].owed == 0 or gave_up_nothing(order, result.lines, station, release)
  }

  // Audience: each order's is aired, made up or owed, just as the lines say. So a station owes no
  // more than was ordered from it.
  claim result.deliveries.size == station.orders.size
  claim every index, order in station.orders { adds_up(result.deliveries[index], order) }
  claim every index, delivery in result.deliveries {
    delivery.aired == count_filled(result.lines, index)
      and delivery.made_up == audience_made_up(result.lines, index)
  }

  claim result.deliveries.sum(delivery => delivery.owed) <= guarantees.ordered_viewers(station)

  // Replacements: sound ones make up all that they can, so one is unneeded only if nothing is owed.
  claim every index, order in station.orders {
    missed = (order.spots - count_filled(result.lines, index)) * order.audience
    audience_made_up(result.lines, index) == min(missed, offered_audience(index, station, release))
  }

  claim every line in result.lines {
    if line.verdict is :not_needed(order_index) { result.deliveries[order_index].owed == 0 }
  }

  // Their pay: they cost no more per viewer than their order, and get all that they earned.
  claim every index, order in station.orders {
    paid_for_replacements(result.lines, index) * order.audience
      <= order.rate * audience_made_up(result.lines, index)
  }

  claim every index, order in station.orders { withholds_nothing(result.lines, index, order) }

  // For the proof of `spots_with_room`: the spots are filled turn by turn.
  spec screened = screen_all(station, release)
  spec turns = turns_of(station, release, screened)
  claim follows_turns(result.lines, turns, demands_of(turns, station, screened))

  var lines = screen_all(station, release)
  prove every order_index in 0..station.orders.size {
    unused_audience(order_index, station, lines) == offered_audience(order_index, station, release)
  } by {
    offers_are_sound(lines, order_index, station, release)
  }

  prove is_screened(lines, station, release)
  fill_orders(station, release, edit lines)
  deliveries = make_good_all(station, release, edit lines)
  proof guarantees.totals_add_up(lines, station.airings)
  Statement { lines, deliveries }
}
