// Decides how far replacement spots make up for the spots that an order missed.

import time { DayNumber }
import ./broadcast { DayStart, LocalTime, whole_day }
import ./campaign { Airing, Audience, Cents, Order, Release }
import ./expiry
import ./guarantees { is_valid_on }
import ./screening { is_in_date, is_valid_at }

pub type Objection = after_opening | too_early | wrong_length | wrong_trailer | no_audience

// How many broadcast days before its order's first a replacement may air.
const max_days_early = 28

// It's one of the order's trailers, or the last valid day of each of those had ended.
spec fn has_allowed_trailer(
  airing: Airing,
  order: Order,
  day_starts: DayStart,
  release: Release,
) -> Bool {
  order.trailers.has(airing.trailer)
    or every trailer in order.trailers { not is_valid_at(trailer, airing.at, day_starts, release) }
}

// It aired before the start of the broadcast day that's 28 days before the order's first.
pub spec fn is_too_early(airing: Airing, order: Order, day_starts: DayStart) -> Bool {
  airing.at < (order.window.first_day - 28) * whole_day + day_starts
}

pub spec fn can_replace(
  airing: Airing,
  order: Order,
  day_starts: DayStart,
  release: Release,
) -> Bool {
  airing.at < release.opening
    and not is_too_early(airing, order, day_starts)
    and airing.seconds == order.seconds
    and has_allowed_trailer(airing, order, day_starts, release)
    and airing.audience > 0
}

// What the objection says of the airing is true.
pub spec fn is_grounded(
  objection: Objection,
  airing: Airing,
  order: Order,
  day_starts: DayStart,
  release: Release,
) -> Bool {
  match objection {
    :after_opening => airing.at >= release.opening
    :too_early => is_too_early(airing, order, day_starts)
    :wrong_length => airing.seconds != order.seconds
    :wrong_trailer => not has_allowed_trailer(airing, order, day_starts, release)
    :no_audience => airing.audience == 0
  }
}

// Why an airing can't stand in for one of this order's spots. It needn't be in the order's window.
pub fn find_objection(
  airing: Airing,
  order: Order,
  day_starts: DayStart,
  release: Release,
) -> Objection? {
  claim (result is none) == can_replace(airing, order, day_starts, release)
  claim if result is some(objection) { is_grounded(objection, airing, order, day_starts, release) }

  day = broadcast.day_of(airing.at, day_starts)
  if airing.at >= release.opening { return :after_opening }
  if order.window.first_day - day > max_days_early { return :too_early }
  if airing.seconds != order.seconds { return :wrong_length }
  if not order.trailers.has(airing.trailer) and needs_ordered_trailer(order, day, release) {
    return :wrong_trailer
  }

  if airing.audience == 0 { :no_audience } else { none }
}

// Once all the ordered trailers have expired, only another version can make up for them.
fn needs_ordered_trailer(order: Order, day: Int, release: Release) -> Bool {
  order.trailers.any(trailer => expiry.is_valid(trailer, day, release))
}

// The replacements to ask for, to cover the audience that an order has missed.
pub data Request {
  order_id: Text,
  missed: Int,
  spots: Int,
  seconds: Int,
  slot: Slot?,  // It's none if it's too late.
}

// The trailer to ask a station for, and the time by which it has to have started.
pub data Slot { trailer: Text, before: LocalTime }

// What to ask of replacements that are to air after the as-of day.
pub fn request(
  order: Order,
  missed: Int,
  as_of: DayNumber,
  day_starts: DayStart,
  release: Release,
) -> Request {
  // So what `find_slot` claims is true of an airing that follows the request.
  claim result.seconds == order.seconds
    and result.slot == find_slot(order, as_of, day_starts, release)

  Request {
    order_id: order.id,
    missed,
    spots: missed.ceil_div(order.audience),
    seconds: order.seconds,
    slot: find_slot(order, as_of, day_starts, release),
  }
}

fn find_slot(order: Order, as_of: DayNumber, day_starts: DayStart, release: Release) -> Slot? {
  spec next_day = (as_of + 1) * whole_day + day_starts

  // It's too late only if the next day has no valid trailer, or doesn't start before the opening.
  claim (result is none)
    == (next_day >= release.opening or every trailer, _ in release.last_valid_days {
      not is_valid_at(trailer, next_day, day_starts, release)
    })

  // There's time to air it, and if it airs as asked, only its audience, its spacing or being too
  // early can spoil it.
  claim if result is some(asked) {
    next_day < asked.before and every airing: Airing {
      if next_day <= airing.at < asked.before
          and airing.trailer == asked.trailer
          and airing.seconds == order.seconds {
        is_in_date(airing, day_starts, release)
          and has_allowed_trailer(airing, order, day_starts, release)
          and airing.at < release.opening
          and (airing.audience == 0
            or is_too_early(airing, order, day_starts)
            or can_replace(airing, order, day_starts, release))
      }
    }
  }

  if broadcast.end_of(as_of, day_starts) >= release.opening { return none }

  allowed = if needs_ordered_trailer(order, as_of + 1, release) {
    order.trailers
  } else {
    release.trailers()
  }

  // If any trailer is valid on the next day, an allowed one is.
  prove every name, _ in release.last_valid_days {
    if is_valid_on(name, as_of + 1, release) {
      any each in allowed { is_valid_on(each, as_of + 1, release) }
    }
  }

  last_day = try expiry.last_valid_day(allowed, release)
  if last_day <= as_of { return none }

  // Of those that stay valid longest, it's the first by name.
  trailer = allowed.filter(each => expiry.is_valid(each, last_day, release)).min()
    else panic("one of them is valid on that day")
  Slot { trailer, before: min(release.opening, broadcast.end_of(last_day, day_starts)) }
}

// The missed audience that a replacement makes up, and what it's paid.
pub data Award { audience: Audience, payable: Cents = 0 }

// The payment is less than a cent short of what this audience costs at the order's rate.
pub spec fn pays_for(cents: Int, audience: Int, order: Order) -> Bool {
  (cents + 1) * order.audience > order.rate * audience
}

// None of the offers that count could be paid more.
pub spec fn are_at_limit(awards: [Award], offers: [Airing], order: Order) -> Bool {
  awards.size <= offers.size and every index, given in awards {
    given.audience == 0 or given.payable == min(offers[index].billed, order.rate)
  }
}

// Awards each offer in turn, until the missed audience is made up. Each earns the rate in
// proportion to its audience. What one earns but wasn't billed for goes to the others, since a
// station often bills the first of two small spots in full and runs the second free.
pub fn award(order: Order, missed: Size, offers: [Airing]) -> List<Award> {
  require missed <= order.spots
  claim result.size == offers.size
  claim every index, given in result {
    given.audience <= min(offers[index].audience, order.audience)
      and given.payable <= min(offers[index].billed, order.rate)
      and (given.audience > 0 or given.payable == 0)
  }

  claim result.sum(given => given.audience)
    == min(missed * order.audience, offers.sum(offer => min(offer.audience, order.audience)))

  // An offer that has an audience is passed over only if nothing is left to make up.
  claim result.sum(given => given.audience) == missed * order.audience
    or every index, given in result {
      given.audience == min(offers[index].audience, order.audience)
    }

  // A viewer never costs more than in the order.
  claim result.sum(given => given.payable) * order.audience
    <= order.rate * result.sum(given => given.audience)

  // Each is paid its share, and what's earned in all is held back only if nobody can be paid more.
  claim every index, given in result {
    given.payable == offers[index].billed or pays_for(given.payable, given.audience, order)
  }

  claim pays_for(result.sum(given => given.payable), result.sum(given => given.audience), order)
    or are_at_limit(result, offers, order)

  shortfall = missed * order.audience
  var awards = List<Award>(), made_up: Size = 0, paid = 0
  for offer in offers {
    invariant awards.sum(given => given.payable) == paid
    invariant paid * order.audience <= order.rate * made_up

    audience = min(min(offer.audience, order.audience), shortfall - made_up)
    payable = min(offer.billed, worth(audience, order))
    awards.push(Award { audience, payable })
    made_up += audience
    paid += payable
  }

  earned = worth(made_up, order)
  for index, offer in offers {
    invariant awards.sum(given => given.audience) == made_up
    invariant awards.sum(given => given.payable) == paid and paid <= earned
    invariant paid == earned or are_at_limit(awards[..index], offers, order)

    if awards[index].audience == 0 { continue }
    extra = min(min(offer.billed, order.rate) - awards[index].payable, earned - paid)
    awards[index].payable += extra
    paid += extra
  }

  awards
}

// What this many viewers cost at the order's rate, rounded down to a cent.
fn worth(viewers: Size, order: Order) -> Int {
  claim result * order.audience <= order.rate * viewers < (result + 1) * order.audience

  order.rate.mul_div(viewers, order.audience, :floor) else panic("it's at most the order's price")
}
