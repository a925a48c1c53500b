// Says how a station stands in mid-campaign: what it has missed, and what could still air.

import time { DayNumber }
import ./campaign { Order, Release, Station }
import ./settlement { usable_days }

// How many of an order's usable days come after the last one that's logged.
fn days_left(order: Order, logged: DayNumber, release: Release) -> Size {
  days_gone = max(logged + 1 - order.window.first_day, 0)
  max(usable_days(order, release) - days_gone, 0)
}

// The most airings that could still fit an order, if the clocks don't change.
fn room(order: Order, station: Station, logged: DayNumber, release: Release) -> Size {
  each_day = (order.window.to - order.window.from).ceil_div(max(station.spacing, 1))
  each_day * days_left(order, logged, release)
}

// The share of an order's whole audience that falls on the days that it has left.
fn not_yet_due(order: Order, logged: DayNumber, release: Release) -> Int {
  left = days_left(order, logged, release)
  if left == 0 { return 0 }

  (order.spots * order.audience).mul_div(left, usable_days(order, release), :floor)
    else panic("it's at most the order's audience")
}
