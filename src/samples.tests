// Short ways to write the values that tests need. Every date is in March 2027.

import time { Date, DayNumber }
import ./broadcast { ClockTime, LocalTime, Window, hour, minute }
import ./campaign { Airing, Order, Release, Station }

pub const six_am = 6 * hour

pub fn march(date: Int) -> Date { Date.of(2027, 3, date) else panic("not a day in March") }

pub fn day(date: Int) -> DayNumber { march(date).day_number() }

pub fn clock(text: Str) -> ClockTime { ClockTime.read(text) else panic("not a time") }

pub fn at(date: Int, text: Str) -> LocalTime {
  clock(text).on(march(date)) else panic("not in 2027")
}

pub fn window(first_day: Int, last_day: Int, from: Str, to: Str) -> Window {
  Window(march(first_day), march(last_day), clock(from), clock(to), six_am)
}

// The film opens on Friday the 12th. Its teaser is valid through the 9th.
pub fn release() -> Release {
  Release {
    opening: at(12, "19:00"),
    last_valid_days: Map.of_pairs([
      ("teaser", march(9).day_number()),
      ("final", march(12).day_number()),
    ]),
  }
}

// One spot, for $1,000 and 10,000 viewers.
pub fn order(id: Str, hours: Window) -> Order {
  Order {
    id,
    window: hours,
    seconds: 30,
    trailers: ["teaser", "final"],
    spots: 1,
    rate: 1000_00,
    audience: 10_000,
  }
}

pub fn prime() -> Order { order("prime", window(8, 8, "20:00", "23:00")) }

pub fn news() -> Order { order("news", window(8, 11, "18:00", "19:00")) }

pub fn teaser_news() -> Order { Order { ..news(), trailers: ["teaser"] } }

pub fn airing(date: Int, text: Str) -> Airing {
  Airing { id: "{date} {text}", at: at(date, text), seconds: 30, trailer: "final", billed: 1000_00 }
}

pub fn station(orders: [Order], airings: [Airing]) -> Station {
  Station { name: "KAAA", day_starts: six_am, spacing: 15 * minute, orders, airings }
}
