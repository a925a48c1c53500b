// Settles one station's bill: what each airing earns, and what each order is still owed.

import ./campaign { Release, Station }
import ./deliveries { make_good_all }
import ./filling { demands_of, fill_orders, follows_turns }
import ./guarantees {
  adds_up, are_justified, audience_made_up, count_filled, earns_something, firm_spots,
  gave_up_nothing, leaves_nothing_over, none_is_needlessly_unfilled, offered_audience,
  paid_for_replacements, withholds_nothing,
}
import ./priority { turns_of }
import ./replacements
import ./screening { is_screened, offers_are_sound, real_time, screen_all, unused_audience }
import ./statement { Statement }

pub fn settle(station: Station, release: Release) -> Statement {
  require screening.is_chronological(station.airings)
  claim are_justified(result.lines, station, release)
  claim result.payable() + result.disputed() == station.billed()

  // An expired trailer earns nothing.
  claim every index, airing in station.airings {
    screening.is_in_date(airing, station.day_starts, release)
      or not earns_something(result.lines[index])
  }

  // No airing of any kind counts toward an order that was still more than 28 days off.
  claim every index, line in result.lines {
    if line.verdict is :fills(order_index) | :makes_good(order_index, _) {
      not replacements.is_too_early(
        station.airings[index],
        station.orders[order_index],
        station.day_starts,
      )
    }
  }

  // Two airings that are too close never both earn.
  claim every later in 0..station.airings.size {
    every earlier in 0..later {
      if earns_something(result.lines[earlier]) and earns_something(result.lines[later]) {
        real_time(station.airings[later]) - real_time(station.airings[earlier]) >= station.spacing
      }
    }
  }

  // No order gets more spots than we bought, and none is short of a spot that's left over.
  claim every index, order in station.orders { count_filled(result.lines, index) <= order.spots }
  claim every index, order in station.orders {
    count_filled(result.lines, index) == order.spots
      or leaves_nothing_over(order, result.lines, station, release)
  }

  // An order gives way to a more flexible one only for spots that are covered and weren't billed.
  claim every index, order in station.orders {
    count_filled(result.lines, index) >= firm_spots(index, station, release)
      or gave_up_nothing(order, result.lines, station, release)
  }

  // Nor does it give way at one remove, by losing an airing to an order that had another choice.
  claim none_is_needlessly_unfilled(result.lines, station, release)

  // Giving way never leaves an order short of audience.
  claim every index, order in station.orders {
    result.deliveries[index].owed == 0 or gave_up_nothing(order, result.lines, station, release)
  }

  // Each order's audience is aired, made up or owed, just as the lines say.
  claim result.deliveries.size == station.orders.size
  claim every index, order in station.orders { adds_up(result.deliveries[index], order) }
  claim every index, delivery in result.deliveries {
    delivery.aired == count_filled(result.lines, index)
      and delivery.made_up == audience_made_up(result.lines, index)
  }

  // So a station owes no more than was ordered from it.
  claim result.deliveries.sum(delivery => delivery.owed) <= guarantees.ordered_viewers(station)

  // Sound replacements make up all that they can, so one is unneeded only if nothing is owed.
  claim every index, order in station.orders {
    missed = (order.spots - count_filled(result.lines, index)) * order.audience
    audience_made_up(result.lines, index) == min(missed, offered_audience(index, station, release))
  }

  claim every line in result.lines {
    if line.verdict is :not_needed(order_index) { result.deliveries[order_index].owed == 0 }
  }

  // An order's replacements together cost no more per viewer than the order.
  claim every index, order in station.orders {
    paid_for_replacements(result.lines, index) * order.audience
      <= order.rate * audience_made_up(result.lines, index)
  }

  // No credit is requested for what they earned.
  claim every index, order in station.orders { withholds_nothing(result.lines, index, order) }

  // The spots are filled turn by turn, which `spots_with_room` relies on.
  spec screened = screen_all(station, release)
  spec turns = turns_of(station, release, screened)
  claim follows_turns(result.lines, turns, demands_of(turns, station, screened))

  var lines = screen_all(station, release)
  prove every order_index in 0..station.orders.size {
    unused_audience(order_index, station, lines) == offered_audience(order_index, station, release)
  } by {
    offers_are_sound(lines, order_index, station, release)
  }

  prove is_screened(lines, station, release)
  fill_orders(station, release, edit lines)
  deliveries = make_good_all(station, release, edit lines)
  proof guarantees.totals_add_up(lines, station.airings)
  Statement { lines, deliveries }
}
