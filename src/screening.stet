// Finds the airings that can earn nothing, whatever was ordered.
//
// This doesn't look at the orders, on purpose. If only paid airings counted for spacing, a flexible
// order could take one and so spoil the airing beside it, which a stricter order needed.

import ./broadcast { DayStart, day_of, whole_day }
import ./campaign { Airing, Release, Station }

pub type Fault = unknown_trailer | expired | too_close

// The trailer is one of ours, and the broadcast day after its last valid one hadn't begun.
pub spec fn is_valid_at(trailer: Str, at: Int, day_starts: DayStart, release: Release) -> Bool {
  release.last_valid_days.get(trailer) is some(last_day)
    and at < (last_day + 1) * whole_day + day_starts
}

pub spec fn is_in_date(airing: Airing, day_starts: DayStart, release: Release) -> Bool {
  is_valid_at(airing.trailer, airing.at, day_starts, release)
}

// Daylight saving puts a station's clock an hour ahead. This mustn't call Airing.standard_time, or
// a slip there would change the claims along with the code.
pub spec fn real_time(airing: Airing) -> Int { airing.at - 3600 * Int(airing.is_daylight_saving) }

pub spec fn is_in_time_order(airings: [Airing]) -> Bool {
  every later in 0..airings.size {
    every earlier in 0..later { real_time(airings[earlier]) <= real_time(airings[later]) }
  }
}

pub fn is_chronological(airings: [Airing]) -> Bool {
  claim if result { is_in_time_order(airings) }

  airings.map(airing => airing.standard_time()).is_sorted()
}

// No earlier airing is too close to this one, or at the very same time.
pub spec fn is_spaced(station: Station, index: Int) -> Bool {
  0 <= index < station.airings.size and every earlier in 0..index {
    real_time(station.airings[index]) - real_time(station.airings[earlier])
      >= max(station.spacing, 1)
  }
}

// The airing at this index really has the fault.
pub spec fn has_fault(fault: Fault, station: Station, index: Int, release: Release) -> Bool {
  airing = station.airings.get(index) else return false
  is_ours = release.last_valid_days.has(airing.trailer)
  match fault {
    :unknown_trailer => not is_ours
    :expired => is_ours and not is_in_date(airing, station.day_starts, release)
    :too_close => not is_spaced(station, index)
  }
}

// The station's airings have to be in time order.
pub fn find_fault(station: Station, index: Size, release: Release) -> Fault? {
  require index < station.airings.size
  claim if result is some(fault) { has_fault(fault, station, index, release) }
  claim if result is none {
    is_in_date(station.airings[index], station.day_starts, release)
  }

  claim if is_in_time_order(station.airings) {
    (result is none)
      == (is_in_date(station.airings[index], station.day_starts, release)
        and is_spaced(station, index))
  }

  airing = station.airings[index]
  last_day = release.last_valid_days.get(airing.trailer) else return :unknown_trailer
  if day_of(airing.at, station.day_starts) > last_day { return :expired }
  if index == 0 { return none }

  // A gap of nothing is one spot that was logged twice, even where there's no minimum.
  gap = airing.standard_time() - station.airings[index - 1].standard_time()
  if gap < station.spacing or gap == 0 { :too_close } else { none }
}
