// Small types for tests to draw their inputs from.

import ./campaign { Order }
import ./samples

pub type Weekday = Int where 8 <= it <= 10
pub type EveningHour = Int where 20 <= it <= 21
pub type Trailer = teaser | final
pub type OrderIndex = Int where 0 <= it < 3
pub type GraceMinutes = Int where 0 <= it <= 5

// The same evening hours on a run of days. Each pair may be drawn either way round.
pub data Evenings { days: (Weekday, Weekday), hours: (EveningHour, EveningHour) }

pub fn Evenings.first_day(self) -> Int { min(@days.0, @days.1) }
pub fn Evenings.last_day(self) -> Int { max(@days.0, @days.1) }
pub fn Evenings.from(self) -> Int { min(@hours.0, @hours.1) }
pub fn Evenings.to(self) -> Int { max(@hours.0, @hours.1) + 1 }

pub fn Evenings.order(self, id: Str, trailers: [Text], rate: Int) -> Order {
  hours = samples.window(@first_day(), @last_day(), "{@from()}:00", "{@to()}:00")
  Order { ..samples.order(id, hours), trailers, rate }
}
