// What the distributor ordered, and what each station says that it aired.

import time { DayNumber }
import ./broadcast { DayStart, Grace, LocalTime, Window, whole_day }
import ./guarantees

// The price of one spot. Totals are Ints.
pub type Cents = Int where 0 <= it < 1 << 32

// The viewers of one spot.
pub type Audience = Int where 0 <= it < 1 << 32

// The most viewers that a campaign may order over all its stations. Every total of viewers in a
// report is a part of those, so it fits an Int.
pub const max_viewers = 1_000_000_000_000_000_000

// Some spots of one kind on one station. The rate and the audience are for each spot.
pub data Order {
  id: Text,
  window: Window,
  seconds: Int,
  trailers: List<Text>,  // Any of these versions will do.
  spots: SpotCount,
  rate: Cents,
  audience: OrderedAudience,
}

pub type SpotCount = Int where 1 <= it <= 1_000_000
pub type OrderedAudience = Audience where it >= 1

pub data Airing {
  id: Text,
  at: LocalTime,
  is_daylight_saving: Bool = false,
  seconds: Int,
  trailer: Text,
  billed: Cents,
  replaces: Text? = none,  // A replacement spot names the order that it's offered for.
  audience: Audience = 0,  // As the station supplied it, if it did.
}

// The airing's time on a clock that's never put forward or back, for measuring between airings.
pub fn Airing.standard_time(self) -> Int {
  if @is_daylight_saving { @at - broadcast.hour } else { @at }
}

pub data Station {
  name: Text,
  day_starts: DayStart,
  spacing: Size,  // The fewest seconds from one airing's start to the next one's.
  grace: Grace = 0,
  logged_through: DayNumber? = none,  // The last broadcast day that its log covers, if it's known.
  orders: List<Order> = [],
  airings: List<Airing> = [],
}

pub fn Station.billed(self) -> Int { @airings.sum(airing => airing.billed) }

pub fn Station.last_logged_day(self, as_of: DayNumber) -> DayNumber {
  min(@logged_through else as_of, as_of)
}

pub fn Station.drop_unlogged_airings(edit self, as_of: DayNumber) {
  // Just those airings stay that began before the end of both days, and nothing else changes.
  claim @airings == (old @airings).filter(airing => {
    airing.at < (as_of + 1) * whole_day + @day_starts
      and if @logged_through is some(day) { airing.at < (day + 1) * whole_day + @day_starts }
  })

  claim identical(self, Station { ..old self, airings: @airings })

  (last_day, day_starts) = (@last_logged_day(as_of), @day_starts)
  @airings.retain(airing => broadcast.day_of(airing.at, day_starts) <= last_day)
}

// What holds for every station.
pub data Release {
  opening: LocalTime,
  last_valid_days: Map<Text, DayNumber>,  // By trailer version.
}

pub fn Release.trailers(self) -> List<Text> { @last_valid_days.keys() }
pub fn Release.has_trailer(self, name: Str) -> Bool { @last_valid_days.has(name) }

pub fn Order.fits(self, airing: Airing, station: Station) -> Bool {
  claim result == guarantees.is_as_ordered(airing, self, station)

  // The exact rate is the only sign that a spot outside the hours was meant for this order.
  grace = if airing.billed == @rate { station.grace } else { 0 }
  airing.seconds == @seconds
    and @window.has(airing.at, station.day_starts, grace)
    and @trailers.has(airing.trailer)
}
