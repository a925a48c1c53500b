// When trailers expire. A trailer is valid until its last valid broadcast day ends. Other code asks
// this module, while the claims have their own terms in guarantees.stet and screening.stet.

import time { DayNumber }
import ./campaign { Order, Release }
import ./guarantees { is_valid_on, valid_days }

// A trailer that isn't ours is never valid.
pub fn is_valid(trailer: Str, day: Int, release: Release) -> Bool {
  claim result == is_valid_on(trailer, day, release)

  release.last_valid_days.get(trailer) is some(last_day) and day <= last_day
}

// The last day on which any of these trailers is valid. It's none if none of them is ours.
pub fn last_valid_day(trailers: [Text], release: Release) -> DayNumber? {
  claim every day: Int {
    (result is some(last_day) and day <= last_day)
      == any trailer in trailers { is_valid_on(trailer, day, release) }
  }

  var latest: DayNumber? = none
  for trailer in trailers {
    own = release.last_valid_days.get(trailer) else continue
    latest = max(latest else own, own)
  }

  latest
}

// How many of an order's days have a valid trailer. Trailers only expire, so these are its first.
pub fn usable_days(order: Order, release: Release) -> Size {
  claim result
    == valid_days(order.trailers, order.window.first_day, order.window.last_day + 1, release)
  claim if last_valid_day(order.trailers, release) is some(last_day) {
    result == max(min(last_day, order.window.last_day) + 1 - order.window.first_day, 0)
  }

  window = order.window
  last_day: Int = last_valid_day(order.trailers, release) else window.first_day - 1
  days = max(min(last_day, window.last_day) + 1 - window.first_day, 0)
  proof count_valid_days(order.trailers, window.first_day, window.last_day + 1, days, release)
  days
}

// How many of an order's usable days come after the last one that's logged.
pub fn days_left(order: Order, logged: DayNumber, release: Release) -> Size {
  days_gone = max(logged + 1 - order.window.first_day, 0)
  max(usable_days(order, release) - days_gone, 0)
}

// The days on which one of the trailers is valid are the first so many from `start`.
pub proof fn count_valid_days(trailers: [Text], start: Int, end: Int, days: Int, release: Release) {
  require start <= end, days >= 0
  require every day in start..end {
    (day < start + days) == any trailer in trailers { is_valid_on(trailer, day, release) }
  }

  decreases end - start
  claim valid_days(trailers, start, end, release) == min(days, end - start)

  if start < end { count_valid_days(trailers, start, end - 1, days, release) }
}
