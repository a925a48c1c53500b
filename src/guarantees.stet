// The terms in which settlement.stet claims that a statement is right.

import ./broadcast { DayStart, Window, whole_day }
import ./campaign { Airing, Order, Release, Station }
import ./pairing_check { held }
import ./replacements { can_replace, is_grounded, is_too_early, pays_for }
import ./screening { has_fault, is_in_date, is_in_time_order, is_spaced, real_time }
import ./statement { Delivery, Line }

// The time is between the window's opening and its close on one of its days.
spec fn is_within(at: Int, window: Window, day_starts: DayStart) -> Bool {
  day = (at - day_starts).floor_div(whole_day)
  window.first_day <= day <= window.last_day
    and day * whole_day + day_starts + window.from <= at < day * whole_day + day_starts + window.to
}

// It's one of the window's days, and the time is early for it by no more than the station's grace,
// or late by less than that.
spec fn is_in_grace_on(day: Int, at: Int, window: Window, station: Station) -> Bool {
  since_start = at - day * whole_day - station.day_starts
  (early, late) = (window.from - since_start, since_start - window.to)
  window.first_day <= day <= window.last_day
    and (0 < early <= station.grace or 0 <= late < station.grace)
}

spec fn gets_grace(airing: Airing, order: Order, station: Station) -> Bool {
  day = (airing.at - station.day_starts).floor_div(whole_day)
  airing.billed == order.rate
    and (is_in_grace_on(day - 1, airing.at, order.window, station)
      or is_in_grace_on(day, airing.at, order.window, station)
      or is_in_grace_on(day + 1, airing.at, order.window, station))
}

// No other day's grace could reach the airing.
pub proof fn every_day_gives_grace(day: Int, airing: Airing, order: Order, station: Station) {
  require airing.billed == order.rate, is_in_grace_on(day, airing.at, order.window, station)
  claim gets_grace(airing, order, station)
}

pub spec fn is_as_ordered(airing: Airing, order: Order, station: Station) -> Bool {
  (is_within(airing.at, order.window, station.day_starts) or gets_grace(airing, order, station))
    and airing.seconds == order.seconds
    and order.trailers.has(airing.trailer)
}

// An airing outside the hours passes only at the order's rate, and only if moving it by no more
// than the station's grace would put it in them. So with no grace, it never does.
pub proof fn grace_goes_no_further(airing: Airing, order: Order, station: Station) {
  require is_as_ordered(airing, order, station)
  require not is_within(airing.at, order.window, station.day_starts)
  claim airing.billed == order.rate and station.grace > 0
  claim any moved in airing.at - station.grace..=airing.at + station.grace {
    is_within(moved, order.window, station.day_starts)
  }

  // It can be moved to the first or the last second of some day's hours.
  spec day = (airing.at - station.day_starts).floor_div(whole_day)
  ends_are_within(day - 1, order.window, station.day_starts)
  ends_are_within(day, order.window, station.day_starts)
  ends_are_within(day + 1, order.window, station.day_starts)
}

proof fn ends_are_within(day: Int, window: Window, day_starts: DayStart) {
  claim if window.first_day <= day <= window.last_day {
    is_within(day * whole_day + day_starts + window.from, window, day_starts)
      and is_within(day * whole_day + day_starts + window.to - 1, window, day_starts)
  }
}

spec fn fits_some_order(airing: Airing, station: Station) -> Bool {
  any order in station.orders { is_as_ordered(airing, order, station) }
}

// The order that a replacement names. input.stet refuses two orders with the same id.
pub spec fn named_order(airing: Airing, station: Station) -> Int? {
  id = airing.replaces else return none
  station.orders.find_where(order => order.id == id)
}

// What has to be true of an airing for it to have this line.
pub spec fn is_justified(line: Line, index: Int, station: Station, release: Release) -> Bool {
  airing = station.airings.get(index) else return false
  is_clear = is_in_date(airing, station.day_starts, release)
    and (not is_in_time_order(station.airings) or is_spaced(station, index))

  line.payable + line.disputed == airing.billed and match line.verdict {
    :fills(filled) => is_clear
      and airing.replaces is none
      and station.orders.get(filled) is some(order)
      and is_as_ordered(airing, order, station)
      and line.payable == min(airing.billed, order.rate)
    :makes_good(missed, audience) => is_clear
      and station.orders.get(missed) is some(order)
      and named_order(airing, station) == missed
      and can_replace(airing, order, station.day_starts, release)
      and line.payable <= order.rate
      and (line.disputed == 0 or pays_for(line.payable, audience, order))
      and 0 < audience <= min(airing.audience, order.audience)
    :not_needed(named) => is_clear
      and station.orders.get(named) is some(order)
      and named_order(airing, station) == named
      and can_replace(airing, order, station.day_starts, release)
      and line.payable == 0
    :surplus => is_clear
      and airing.replaces is none
      and fits_some_order(airing, station)
      and line.payable == 0
    :unordered =>
      airing.replaces is none and not fits_some_order(airing, station) and line.payable == 0
    :faulty(fault) => has_fault(fault, station, index, release) and line.payable == 0
    :replaces_nothing =>
      airing.replaces is not none and named_order(airing, station) is none and line.payable == 0
    :refused(objection) => named_order(airing, station) is some(named)
      and station.orders.get(named) is some(order)
      and is_grounded(objection, airing, order, station.day_starts, release)
      and line.payable == 0
  }
}

pub spec fn are_justified(lines: [Line], station: Station, release: Release) -> Bool {
  lines.size == station.airings.size
    and every index, line in lines { is_justified(line, index, station, release) }
}

pub spec fn earns_something(line: Line) -> Bool {
  line.payable > 0 or line.verdict is :fills(_) | :makes_good(_, _)
}

pub spec fn expired_earn_nothing(lines: [Line], station: Station, release: Release) -> Bool {
  lines.size == station.airings.size and every index, airing in station.airings {
    is_in_date(airing, station.day_starts, release) or not earns_something(lines[index])
  }
}

// Any two airings that earn are at least the minimum spacing apart.
pub spec fn earners_are_spaced(lines: [Line], station: Station) -> Bool {
  lines.size == station.airings.size and every later in 0..station.airings.size {
    every earlier in 0..later {
      if earns_something(lines[earlier]) and earns_something(lines[later]) {
        real_time(station.airings[later]) - real_time(station.airings[earlier]) >= station.spacing
      }
    }
  }
}

// No airing of any kind counts toward an order that was still more than 28 days off.
pub spec fn none_counts_too_early(lines: [Line], station: Station) -> Bool {
  lines.size == station.airings.size and every index, line in lines {
    if line.verdict is :fills(order_index) | :makes_good(order_index, _) {
      station.orders.get(order_index) is some(order)
        and not is_too_early(station.airings[index], order, station.day_starts)
    }
  }
}

// The claims' own measure of a window. It mustn't call Window.airtime, which the ranking uses, or a
// slip there would change both.
spec fn open_seconds(window: Window) -> Int {
  (window.last_day + 1 - window.first_day) * (window.to - window.from)
}

// Counts, one by one, the seconds from `start` up to `end` at which a spot could start.
spec fn count_within(start: Int, end: Int, window: Window, day_starts: DayStart) -> Int {
  range_list(start, end).count(at => is_within(at, window, day_starts))
}

// That measure is the number of seconds on the window's days at which a spot could start.
pub proof fn open_seconds_are_counted(window: Window, day_starts: DayStart) {
  spec start = window.first_day * whole_day + day_starts
  spec end = (window.last_day + 1) * whole_day + day_starts
  claim open_seconds(window) == count_within(start, end, window, day_starts)

  counted_so_far(window, day_starts, window.last_day - window.first_day, whole_day)
}

proof fn counted_so_far(window: Window, day_starts: DayStart, days: Int, seconds: Int) {
  require 0 <= days <= window.last_day - window.first_day, 0 <= seconds <= whole_day
  decreases (days, seconds)

  spec start = window.first_day * whole_day + day_starts
  claim count_within(start, start + days * whole_day + seconds, window, day_starts)
    == days * (window.to - window.from) + max(min(seconds, window.to) - window.from, 0)

  if seconds > 0 {
    counted_so_far(window, day_starts, days, seconds - 1)
  } else if days > 0 {
    counted_so_far(window, day_starts, days - 1, whole_day)
  }
}

pub spec fn is_valid_on(trailer: Str, day: Int, release: Release) -> Bool {
  release.last_valid_days.get(trailer) is some(last_day) and day <= last_day
}

// Counts the days from `start` up to `end` on which one of the trailers is valid.
pub spec fn valid_days(trailers: [Text], start: Int, end: Int, release: Release) -> Int {
  range_list(start, end)
    .count(day => any trailer in trailers { is_valid_on(trailer, day, release) })
}

// The airtime and the trailers that could still fill an order, and then those that it's written
// for.
pub spec fn choice(order: Order, release: Release) -> (Int, Int, Int, Int) {
  window = order.window
  (
    valid_days(order.trailers, window.first_day, window.last_day + 1, release)
      * (window.to - window.from),
    order.trailers.count(trailer => is_valid_on(trailer, window.first_day, release)),
    open_seconds(window),
    order.trailers.size,
  )
}

pub spec fn is_stricter(order: Order, other: Order, release: Release) -> Bool {
  choice(order, release) < choice(other, release)
}

// Of two orders for the same trailers, one whose window is only a part of the other's is stricter.
pub proof fn narrower_is_stricter(order: Order, other: Order, release: Release) {
  require other.window.first_day <= order.window.first_day
  require order.window.last_day <= other.window.last_day
  require other.window.from <= order.window.from, order.window.to <= other.window.to
  require order.window != other.window, order.trailers == other.trailers
  claim is_stricter(order, other, release)

  spec inner = order.window
  spec outer = other.window
  prove valid_days(order.trailers, inner.first_day, inner.last_day + 1, release)
    <= valid_days(order.trailers, outer.first_day, outer.last_day + 1, release)
}

// It's an ordinary airing that fits the order, and isn't expired or too soon.
pub spec fn could_fill(index: Int, order: Order, station: Station, release: Release) -> Bool {
  station.airings.get(index) is some(airing)
    and airing.replaces is none
    and is_as_ordered(airing, order, station)
    and is_in_date(airing, station.day_starts, release)
    and is_spaced(station, index)
}

// How many of an order's spots the bill suggests were aired.
pub spec fn billed_spots(order: Order, station: Station, release: Release) -> Int {
  count = range_list(0, station.airings.size).count(index => {
    could_fill(index, order, station, release) and station.airings[index].billed >= order.rate
  })

  min(count, order.spots)
}

// How many of an order's spots may not wait: those that sound replacements don't cover in full, or
// those that the bill suggests were aired, whichever is more.
pub spec fn firm_spots(order_index: Int, station: Station, release: Release) -> Int {
  order = station.orders.get(order_index) else return 0
  covered = offered_audience(order_index, station, release) / order.audience
  max(order.spots - covered, billed_spots(order, station, release))
}

pub spec fn count_filled(lines: [Line], order_index: Int) -> Int {
  lines.count(line => line.verdict is :fills(filled) and filled == order_index)
}

// Each airing that could fill the order fills some order.
pub spec fn leaves_nothing_over(
  order: Order,
  lines: [Line],
  station: Station,
  release: Release,
) -> Bool {
  every index, line in lines {
    if could_fill(index, order, station, release) { line.verdict is :fills(_) }
  }
}

// Each airing that could fill the order fills one that's at least as strict.
pub spec fn gave_up_nothing(
  order: Order,
  lines: [Line],
  station: Station,
  release: Release,
) -> Bool {
  every index, line in lines {
    if could_fill(index, order, station, release) {
      line.verdict is :fills(filled)
        and station.orders.get(filled) is some(other)
        and not is_stricter(order, other, release)
    }
  }
}

// For each airing, it has the index of an order that the airing could fill, or none.
pub spec fn is_pairing(pairing: [Size?], station: Station, release: Release) -> Bool {
  pairing.size == station.airings.size and every index, filled in pairing {
    if filled is some(order_index) {
      station.orders.get(order_index) is some(order) and could_fill(index, order, station, release)
    }
  }
}

// The other pairing gives the order more spots, at the cost of none but more flexible orders.
pub spec fn serves_better(
  other: [Size?],
  order_index: Int,
  lines: [Line],
  orders: [Order],
  release: Release,
) -> Bool {
  order = orders.get(order_index) else return false
  held(other, order_index) > count_filled(lines, order_index) and every index, rival in orders {
    is_stricter(order, rival, release) or held(other, index) >= count_filled(lines, index)
  }
}

// Each order has its firm spots, or else no pairing serves it better. So it doesn't give way to a
// more flexible order, even at one remove, by losing an airing to an order that had another choice.
pub spec fn none_is_needlessly_unfilled(lines: [Line], station: Station, release: Release) -> Bool {
  every other: List<Size?> {
    every order_index in 0..station.orders.size {
      if is_pairing(other, station, release)
          and count_filled(lines, order_index) < firm_spots(order_index, station, release) {
        not serves_better(other, order_index, lines, station.orders, release)
      }
    }
  }
}

pub spec fn ordered_viewers(station: Station) -> Int {
  station.orders.sum(order => order.spots * order.audience)
}

// The audience aired, made up and owed is what was ordered, and none of it is negative.
pub spec fn adds_up(delivery: Delivery, order: Order) -> Bool {
  delivery.aired >= 0
    and delivery.made_up >= 0
    and delivery.owed >= 0
    and delivery.aired * order.audience + delivery.made_up + delivery.owed
      == order.spots * order.audience
}

// It's a sound replacement for the order with this index, and isn't expired or too soon.
pub spec fn could_make_good(
  index: Int,
  order_index: Int,
  station: Station,
  release: Release,
) -> Bool {
  station.airings.get(index) is some(airing)
    and station.orders.get(order_index) is some(order)
    and named_order(airing, station) == order_index
    and can_replace(airing, order, station.day_starts, release)
    and is_in_date(airing, station.day_starts, release)
    and is_spaced(station, index)
}

// The audience of an order's sound replacements, where each counts for at most one spot's.
pub spec fn offered_audience(order_index: Int, station: Station, release: Release) -> Int {
  range_list(0, station.airings.size).sum(index => {
    if could_make_good(index, order_index, station, release) {
      min(station.airings[index].audience, station.orders[order_index].audience)
    } else {
      0
    }
  })
}

pub spec fn audience_made_up(lines: [Line], order_index: Int) -> Int {
  lines.sum(line => match line.verdict {
    :makes_good(missed, audience) if missed == order_index => audience
    else => 0
  })
}

pub spec fn paid_for_replacements(lines: [Line], order_index: Int) -> Int {
  lines.sum(line => match line.verdict {
    :makes_good(missed, _) if missed == order_index => line.payable
    else => 0
  })
}

// Each replacement that counts for the order is paid the rate, or all that was billed.
pub spec fn are_paid_in_full(lines: [Line], order_index: Int, order: Order) -> Bool {
  every line in lines {
    if line.verdict is :makes_good(missed, _) and missed == order_index {
      line.payable == order.rate or line.disputed == 0
    }
  }
}

// The order's replacements are paid for all the audience that they make up, as far as they can be.
pub spec fn withholds_nothing(lines: [Line], order_index: Int, order: Order) -> Bool {
  pays_for(paid_for_replacements(lines, order_index), audience_made_up(lines, order_index), order)
    or are_paid_in_full(lines, order_index, order)
}

pub proof fn totals_add_up(lines: [Line], airings: [Airing]) {
  require lines.size == airings.size
  require every index, line in lines { line.payable + line.disputed == airings[index].billed }
  claim lines.sum(line => line.payable) + lines.sum(line => line.disputed)
    == airings.sum(airing => airing.billed)
}
