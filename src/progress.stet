// Says how a station stands in mid-campaign: what it has missed, and what could still air.

import time { DayNumber }
import ./broadcast { whole_day }
import ./campaign { Order, Release, Station }
import ./expiry { usable_days }
import ./rooms { spots_with_room }
import ./screening
import ./settlement
import ./statement { Statement }

// What an order is owed, split by whether it could still air as ordered.
pub data Outlook { missed: Int, to_come: Int }

// There's an outlook for each of the station's orders.
pub data Progress { logged_through: DayNumber, outlooks: List<Outlook>, behind: Int }

pub fn Progress.missed(self) -> Int { @outlooks.sum(outlook => outlook.missed) }
pub fn Progress.to_come(self) -> Int { @outlooks.sum(outlook => outlook.to_come) }

// The station's unlogged airings have been dropped, and the statement settles the rest.
pub fn assess(
  station: Station,
  statement: Statement,
  as_of: DayNumber,
  release: Release,
) -> Progress {
  require screening.is_chronological(station.airings)
  claim result.outlooks.size == station.orders.size

  // Missed and to come add up to what's owed, and neither is negative.
  claim if settlement.settle(station, release) returns settled {
    statement != settled or every index, outlook in result.outlooks {
      outlook.missed >= 0
        and outlook.to_come >= 0
        and outlook.missed + outlook.to_come == statement.deliveries[index].owed
    }
  }

  // A station is never behind by more than it owes.
  spec owed = statement.deliveries.sum(delivery => delivery.owed)
  claim if owed >= 0 { 0 <= result.behind <= owed }

  logged = station.last_logged_day(as_of)
  rooms = station.orders.map(order => room(order, station, logged, release))
  most_spots = spots_with_room(station, release, rooms)
  outlooks = List.filled_by(station.orders.size, index => {
    delivery = statement.deliveries[index]
    more_spots = most_spots[index] - delivery.aired
    to_come = min(more_spots * station.orders[index].audience, delivery.owed)
    Outlook { missed: delivery.owed - to_come, to_come }
  })

  // What isn't yet due comes off an order at a time, since its total may not fit where the debt
  // does.
  var behind = statement.audience_owed()
  for order in station.orders {
    behind = max(behind - not_yet_due(order, logged, release), 0)
  }

  Progress { logged_through: logged, outlooks, behind }
}

// How many of an order's usable days come after the last one that's logged.
fn days_left(order: Order, logged: DayNumber, release: Release) -> Size {
  days_gone = max(logged + 1 - order.window.first_day, 0)
  max(usable_days(order, release) - days_gone, 0)
}

// The most airings that could still fit an order, if the clocks don't change.
fn room(order: Order, station: Station, logged: DayNumber, release: Release) -> Size {
  // With no grace, every day that's left has the same room.
  claim if station.grace == 0 {
    each_day = (order.window.to - order.window.from).ceil_div(max(station.spacing, 1))
    result == each_day * days_left(order, logged, release)
  }

  window = order.window
  (opens, closes) = (window.from - station.grace, window.to + station.grace)
  last_valid_day = expiry.last_valid_day(order.trailers, release) else return 0
  proof expiry.count_valid_days(
    order.trailers,
    window.first_day,
    window.last_day + 1,
    max(last_valid_day + 1 - window.first_day, 0),
    release,
  )

  // The grace may cross into another day, so the log's end or an expiry can cut a day's hours
  // short. These times count from the start of broadcast day 0.
  start = max(window.first_day * whole_day + opens, (logged + 1) * whole_day)
  end = min(window.last_day * whole_day + closes, (last_valid_day + 1) * whole_day)
  if start >= end { return 0 }

  // Hours that meet the next day's are one stretch, which may as well open at the start.
  daily = min(closes - opens, whole_day)
  gone = if daily == whole_day { 0 } else { (start - opens).floor_mod(whole_day) }
  span = gone + end - start
  (later_days, on_last_day) = (span / whole_day, min(span % whole_day, daily))
  if later_days == 0 { return spots_in(on_last_day - gone, station) }

  spots_in(daily - gone, station)
    + (later_days - 1) * spots_in(daily, station)
    + spots_in(on_last_day, station)
}

// How many spots can start in the seconds left, which are negative once the hours have closed.
fn spots_in(seconds: Int, station: Station) -> Size {
  max(seconds, 0).ceil_div(max(station.spacing, 1))
}

// The share of an order's whole audience that falls on the days that it has left.
fn not_yet_due(order: Order, logged: DayNumber, release: Release) -> Int {
  left = days_left(order, logged, release)
  if left == 0 { return 0 }

  (order.spots * order.audience).mul_div(left, usable_days(order, release), :floor)
    else panic("it's at most the order's audience")
}
