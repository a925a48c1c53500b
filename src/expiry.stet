// When trailers expire.

import ./campaign { Order, Release }
import ./guarantees { is_valid_on, valid_days }

// How many of an order's days have a valid trailer. Trailers only expire, so these are its first.
pub fn usable_days(order: Order, release: Release) -> Size {
  claim result
    == valid_days(order.trailers, order.window.first_day, order.window.last_day + 1, release)

  window = order.window
  var days = 0
  for index, trailer in order.trailers {
    invariant 0 <= days <= window.last_day + 1 - window.first_day

    // The days counted so far are just those on which a trailer seen so far is valid.
    invariant every day in window.first_day..=window.last_day {
      (day < window.first_day + days)
        == any seen in order.trailers[..index] { is_valid_on(seen, day, release) }
    }

    last_day = release.last_valid_days.get(trailer) else continue
    days = max(days, min(last_day, window.last_day) - window.first_day + 1)
  }

  proof count_valid_days(order.trailers, window.first_day, window.last_day + 1, days, release)
  days
}

// The days on which one of the trailers is valid are the first so many from `start`.
pub proof fn count_valid_days(trailers: [Text], start: Int, end: Int, days: Int, release: Release) {
  require start <= end, days >= 0
  require every day in start..end {
    (day < start + days) == any trailer in trailers { is_valid_on(trailer, day, release) }
  }

  decreases end - start
  claim valid_days(trailers, start, end, release) == min(days, end - start)

  if start < end { count_valid_days(trailers, start, end - 1, days, release) }
}
