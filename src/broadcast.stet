// Broadcast days, and the windows that orders buy in them.
//
// A broadcast day starts in the morning and runs past midnight, so 01:30 on Friday's calendar is
// late on Thursday. All times are on the station's own clock.

import time { Date, DayNumber }

pub const minute = 60
pub const hour = 60 * minute
pub const whole_day = 24 * hour

// Seconds since 1970-01-01 00:00 on a station's clock. The range is that of a DayNumber, from
// the year 0 to 9999, so that every time has a date to print.
pub type LocalTime = Int where -719_528 * whole_day <= it < 2_932_897 * whole_day

// When a station's broadcast day starts, in seconds after midnight.
pub type DayStart = Int where 0 <= it < whole_day

// How many seconds outside a window a station's contract lets a spot start.
pub type Grace = Int where 0 <= it <= 5 * minute

// A time as broadcasters write it, where 25:30 is 01:30 on the next morning.
pub data ClockTime { seconds: Int } where 0 <= seconds < 2 * whole_day

pub ClockTime is Shown {
  fn text(self) -> Text {
    hours = (@seconds / hour).zero_pad(2)
    minutes = (@seconds % hour / minute).zero_pad(2)
    seconds = @seconds % minute
    if seconds == 0 { "{hours}:{minutes}" } else { "{hours}:{minutes}:{seconds.zero_pad(2)}" }
  }
}

pub ClockTime is FromText {
  misfit = "must be a 24-hour time, such as 20:15, 20:15:30 or 25:30"

  fn read(text: Str) -> ClockTime? {
    (hour_digits, rest) = text.cut(':')
    (minute_digits, second_digits) = (try rest).cut(':')
    hours = try hour_digits.parse_digits(10)
    minutes = try read_sixtieths(minute_digits)
    seconds = try read_sixtieths(second_digits else "00")
    if hours >= 48 { return none }
    ClockTime { seconds: Int(hours) * hour + minutes * minute + seconds }
  }
}

fn read_sixtieths(digits: Str) -> Int? {
  number = try digits.parse_digits(10)
  if digits.size == 2 and number < 60 { Int(number) } else { none }
}

// Counts this time from the midnight that begins a calendar date. It's none after the year 9999.
pub fn ClockTime.on(self, date: Date) -> LocalTime? {
  claim never panics

  LocalTime.of(date.day_number() * whole_day + @seconds)
}

// The broadcast day that a time belongs to.
pub fn day_of(at: LocalTime, day_starts: DayStart) -> Int {
  claim result * whole_day + day_starts <= at < (result + 1) * whole_day + day_starts

  (at - day_starts).floor_div(whole_day)
}

// When a broadcast day ends, which is when the next one starts.
pub fn end_of(day: Int, day_starts: DayStart) -> Int { (day + 1) * whole_day + day_starts }

// The same hours on each of a run of broadcast days. `from` and `to` are seconds after the day's
// start, and `to` itself is outside the window.
pub data Window { first_day: DayNumber, last_day: DayNumber, from: Int, to: Int }
  where first_day <= last_day and 0 <= from < to <= whole_day

pub table WindowError | message: Str {
  days_reversed       | "last_day is before first_day"
  hours_reversed      | "from must come before to, within one of the station's broadcast days"
}

// A time that's earlier than the day's start means the small hours at that day's end.
pub fn Window.new(
  first_day: Date,
  last_day: Date,
  from: ClockTime,
  to: ClockTime,
  day_starts: DayStart,
) -> Window {
  (first, last) = (first_day.day_number(), last_day.day_number())
  if last < first { fail WindowError.days_reversed }

  opens = from.seconds - day_starts + if from.seconds < day_starts { whole_day } else { 0 }
  closes = to.seconds - day_starts + if to.seconds <= day_starts { whole_day } else { 0 }
  if not opens < closes <= whole_day { fail WindowError.hours_reversed }
  Window { first_day: first, last_day: last, from: opens, to: closes }
}

// From `start` up to `end`, on the station's clock.
pub data Span { start: Int, end: Int }

pub fn Span.seconds(self) -> Int { @end - @start }

// The window's hours on a broadcast day, widened at both ends by the grace. Pairing calls this for
// each airing and order, and the day's range keeps overflow checks out of it.
pub fn Window.hours_on(self, day: DayNumber, day_starts: DayStart, grace: Grace = 0) -> Span {
  starts = day * whole_day + day_starts
  Span { start: starts + @from - grace, end: starts + @to + grace }
}

// The latest broadcast day whose hours have opened by this time, even if it isn't the window's.
pub fn Window.latest_day_opened(self, at: Int, day_starts: DayStart, grace: Grace) -> Int {
  (at - (day_starts + @from - grace)).floor_div(whole_day)
}

pub fn Window.has(self, at: LocalTime, day_starts: DayStart, grace: Grace = 0) -> Bool {
  // Of the days that have opened, the latest is the last to close.
  day = min(@latest_day_opened(at, day_starts, grace), @last_day)
  day >= @first_day and at < @hours_on(day, day_starts, grace).end
}

pub fn Window.first_opens(self, day_starts: DayStart) -> Int {
  claim never panics

  @hours_on(@first_day, day_starts).start
}

// How many seconds the window is open in all.
pub fn Window.airtime(self) -> Int { (@last_day - @first_day + 1) * (@to - @from) }
