// Short ways to write the values that tests need. Every date is in March 2027.

import time { Date }
import ./broadcast { ClockTime, LocalTime, Window, hour }

pub const six_am = 6 * hour

pub fn march(day: Int) -> Date { Date.of(2027, 3, day) else panic("not a day in March") }

pub fn clock(text: Str) -> ClockTime { ClockTime.read(text) else panic("not a time") }

pub fn at(day: Int, text: Str) -> LocalTime { clock(text).on(march(day)) }

pub fn window(first_day: Int, last_day: Int, from: Str, to: Str) -> Window {
  Window(march(first_day), march(last_day), clock(from), clock(to), six_am)
}
