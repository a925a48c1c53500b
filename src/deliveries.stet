// Uses each order's replacements for the spots that it missed, and finds what it's still owed.

part lemmas/deliveries

import ./campaign { Order, Release, Station }
import ./guarantees {
  adds_up, are_justified, audience_made_up, count_filled, offered_audience, paid_for_replacements,
  withholds_nothing,
}
import ./replacements
import ./screening { is_offer, is_unsettled_from, offers_are_sound, offers_for, unused_audience }
import ./statement { Delivery, Line, split_bill }

// Returns a delivery for each order. The lines have been filled, and no replacement is used yet.
pub fn make_good_all(station: Station, release: Release, edit lines: List<Line>) -> List<Delivery> {
  proved require are_justified(lines, station, release), is_unsettled_from(0, lines)
  proved require screening.is_in_time_order(station.airings)
  claim are_justified(lines, station, release) and keeps_fills(old lines, lines)
  claim every order_index in 0..station.orders.size {
    count_filled(lines, order_index) == count_filled(old lines, order_index)
  }

  claim result.size == station.orders.size and every order_index, delivery in result {
    is_delivered(delivery, order_index, station.orders[order_index], lines)
      and uses_up(delivery, offered_audience(order_index, station, release))
  }

  var deliveries = List<Delivery>()
  for order_index in 0..station.orders.size {
    invariant deliveries.size == order_index
    invariant is_unsettled_from(order_index, lines)  // Later orders' replacements are still unused.
    invariant every done, delivery in deliveries {
      is_delivered(delivery, done, station.orders[done], lines)
        and uses_up(delivery, offered_audience(done, station, release))
    }

    spec before = lines
    proof offers_are_sound(lines, order_index, station, release)
    deliveries.push(make_good(station, order_index, edit lines))
    prove every done in 0..order_index { has_same_totals(before, lines, done) } by {
      leaves_others_alone(before, lines, order_index, done)
    }
  }

  deliveries
}

fn make_good(station: Station, order_index: Size, edit lines: List<Line>) -> Delivery {
  proved require lines.size == station.airings.size, is_unsettled_from(order_index, lines)
  proved require every index, airing in station.airings {
    if is_offer(index, order_index, lines) { airing.audience > 0 }
  }

  claim uses_only_offers(old lines, lines, order_index)
  claim is_delivered(result, order_index, station.orders[order_index], lines)
  claim uses_up(result, unused_audience(order_index, station, old lines))
  claim every release: Release {
    if are_justified(old lines, station, release) { are_justified(lines, station, release) }
  }

  order = station.orders[order_index]
  aired = lines.count(line => line.verdict == :fills(order_index))
  missed = order.spots - aired

  // Billed offers go first, so that a free one doesn't turn them into disputes.
  offers = offers_for(order_index, lines)
    .sorted_by(index => (-station.airings[index].billed, -station.airings[index].audience))
  airings = offers.map(index => station.airings[index])
  awards = replacements.award(order, missed, airings)

  // Every offer was considered, so the awards draw on all the audience that's on offer.
  prove every index in 0..lines.size {
    if is_offer(index, order_index, lines) {
      any offer in offers { offer == index }
    }
  }

  prove offers.sum(index => min(station.airings[index].audience, order.audience))
    == unused_audience(order_index, station, lines)
  prove awards.sum(award => award.audience)
    == min(missed * order.audience, unused_audience(order_index, station, lines))
  for position, index in offers {
    invariant if replacements.are_at_limit(awards, airings, order) {
      guarantees.are_paid_in_full(lines, order_index, order)
    }

    invariant every done in 0..position {
      awards[done].audience == 0 or not is_offer(offers[done], order_index, lines)
    }

    invariant uses_only_offers(old lines, lines, order_index)
    invariant every later in position..offers.size {
      lines[offers[later]].verdict == :not_needed(order_index)
    }

    invariant audience_made_up(lines, order_index)
      == awards[..position].sum(award => award.audience)
    invariant paid_for_replacements(lines, order_index)
      == awards[..position].sum(award => award.payable)

    award = awards[position]
    if award.audience == 0 { continue }
    lines[index] =
      split_bill(station.airings[index], :makes_good(order_index, award.audience), award.payable)
  }

  prove withholds_nothing(lines, order_index, order)
  prove aired == count_filled(lines, order_index)
  made_up = awards.sum(award => award.audience)
  Delivery { aired, made_up, owed: missed * order.audience - made_up }
}
