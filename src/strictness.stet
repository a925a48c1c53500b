// Measures how strict an order is.

import ./campaign { Order, Release }
import ./expiry
import ./guarantees

// A stricter order has less flexibility. The fields are compared from first to last, so what has
// expired, and can't fill the order, only breaks ties.
pub data Flexibility {
  usable_airtime: Int,   // In seconds, on the days when one of its trailers is valid.
  usable_trailers: Int,  // Those that are valid on its first day.
  ordered_airtime: Int,
  ordered_trailers: Int,
}

pub Flexibility is Ordered

pub fn flexibility(order: Order, release: Release) -> Flexibility {
  claim guarantees.choice(order, release)
    == (
      result.usable_airtime,
      result.usable_trailers,
      result.ordered_airtime,
      result.ordered_trailers,
    )

  window = order.window
  Flexibility {
    usable_airtime: expiry.usable_days(order, release) * (window.to - window.from),
    usable_trailers: order.trailers.count(
      trailer => expiry.is_valid(trailer, window.first_day, release)
    ),
    ordered_airtime: window.airtime(),
    ordered_trailers: order.trailers.size,
  }
}
