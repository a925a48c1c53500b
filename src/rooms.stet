// Works out each order's room in mid-campaign, and how many spots it would get with that.

part lemmas/rooms

import time { DayNumber }
import ./broadcast { Span, Window, end_of, whole_day }
import ./campaign { Order, Release, Station }
import ./expiry
import ./filling { demands_of, follows_turns, held_by_order, is_checked_pairing }
import ./guarantees { count_filled }
import ./pairing { Demand }
import ./pairing_check { held }
import ./priority { Turn, all_spots, turns_of }
import ./screening { screen_all }
import ./settlement { settle }
import ./statement { Line }

// The most airings that could still fit an order, if the clocks don't change.
pub fn room(order: Order, station: Station, logged: DayNumber, release: Release) -> Size {
  // With no grace, every day that's left has the same room.
  claim if station.grace == 0 {
    each_day = (order.window.to - order.window.from).ceil_div(max(station.spacing, 1))
    result == each_day * expiry.days_left(order, logged, release)
  }

  (window, day_starts, grace) = (order.window, station.day_starts, station.grace)
  last_valid_day = expiry.last_valid_day(order.trailers, release) else return 0

  // The time that's left runs from the log's end to the expiry, at most. The grace may cross into
  // another day, so either of those can cut a day's hours short.
  first_hours = window.hours_on(window.first_day, day_starts, grace)
  last_hours = window.hours_on(window.last_day, day_starts, grace)
  left = Span {
    start: max(first_hours.start, end_of(logged, day_starts)),
    end: min(last_hours.end, end_of(last_valid_day, day_starts)),
  }

  if left.seconds() <= 0 { return 0 }

  // Hours that meet the next day's are one stretch, which is counted 24 hours at a time.
  if first_hours.seconds() >= whole_day {
    return left.seconds() / whole_day * spots_in(whole_day, station)
      + spots_in(left.seconds() % whole_day, station)
  }

  // Otherwise each day has its own room, and only the first and the last may be cut short.
  first_day = window.latest_day_opened(left.start, day_starts, grace)
  last_day = window.latest_day_opened(left.end - 1, day_starts, grace)
  on_first = room_on(first_day, window, left, station)
  if first_day == last_day { return on_first }

  on_last = room_on(last_day, window, left, station)
  on_others = spots_in(first_hours.seconds(), station)

  // With no grace, none is cut short, though the first may be the logged day and have no room.
  prove if grace == 0 {
    on_last == on_others
      and on_first == Int(first_day > logged) * on_others
      and expiry.days_left(order, logged, release) == last_day - first_day + Int(first_day > logged)
  }

  on_first + (last_day - first_day - 1) * on_others + on_last
}

// How many spots can start in the part of one day's hours that's in the time left.
fn room_on(day: DayNumber, window: Window, left: Span, station: Station) -> Size {
  hours = window.hours_on(day, station.day_starts, station.grace)
  spots_in(max(min(hours.end, left.end) - max(hours.start, left.start), 0), station)
}

// A spacing of 0 counts as one second, since no two spots may start at once.
fn spots_in(seconds: Size, station: Station) -> Size { seconds.ceil_div(max(station.spacing, 1)) }

// How many spots each order would get if it also had as many later airings as its room, which fit
// it alone. Only real airings decide which spots wait, so the turns are the same as in `settle`.
pub fn spots_with_room(station: Station, release: Release, rooms: [Size]) -> List<Int> {
  require screening.is_chronological(station.airings), rooms.size == station.orders.size
  claim result.size == station.orders.size

  // An order's room is all its own, and nobody's later airings cost it a real one.
  claim every index, order in station.orders { result[index] >= min(rooms[index], order.spots) }
  claim if settle(station, release) returns statement {
    every index, delivery in statement.deliveries { result[index] >= delivery.aired }
  }

  lines = screen_all(station, release)
  turns = turns_of(station, release, lines)
  var demands = demands_of(turns, station, lines)
  spec whole = demands

  // No other order can use an order's later airings, so its first turns take those, and leave the
  // real ones to be paired.
  var filled = List.filled(station.orders.size, 0)
  for rank, turn in turns {
    invariant every order_index, count in filled {
      count == min(rooms[order_index], all_spots(turns[..rank], order_index))
        and count == spots_excused(demands, turns, order_index, rank)
    }

    later = min(turn.spots, rooms[turn.order_index] - filled[turn.order_index])
    spec before = demands
    demands[rank].spots -= later
    filled[turn.order_index] += later
    prove every order_index in 0..filled.size {
      spots_excused(demands, turns, order_index, rank)
        == spots_excused(before, turns, order_index, rank)
    }
  }

  holders = pairing.pair(demands, station.airings.map(airing => airing.billed))
  for index, holder in holders {
    invariant filled.size == station.orders.size and every order_index, count in filled {
      count
        == spots_excused(demands, turns, order_index, turns.size)
          + held_by_order(holders[..index], turns, order_index, turns.size)
    }

    if holder is some(rank) { filled[turns[rank].order_index] += 1 }
  }

  // However the real airings alone were paired in these turns, each order has at least as many.
  prove every real: List<Line> {
    every order_index, count in filled {
      if real.size == holders.size and follows_turns(real, turns, whole) {
        count >= count_filled(real, order_index)
      }
    }
  } by {
    room_costs_no_spot(real, whole, holders, demands, turns, order_index)
  }

  filled
}
