// Sorts out a station's airings before any is paired: those that can earn nothing, the candidates
// for each order, and the replacements that are on offer for it.

part lemmas/screening

import ./broadcast { DayStart, day_of, whole_day }
import ./campaign { Airing, Order, Release, Station }
import ./expiry
import ./guarantees { are_justified, could_fill, could_make_good, is_as_ordered, offered_audience }
import ./replacements
import ./statement { Line, Verdict, split_bill }

pub type Fault = unknown_trailer | expired | too_close

// The trailer is one of ours, and the broadcast day after its last valid one hadn't begun.
pub spec fn is_valid_at(trailer: Str, at: Int, day_starts: DayStart, release: Release) -> Bool {
  release.last_valid_days.get(trailer) is some(last_day)
    and at < (last_day + 1) * whole_day + day_starts
}

pub spec fn is_in_date(airing: Airing, day_starts: DayStart, release: Release) -> Bool {
  is_valid_at(airing.trailer, airing.at, day_starts, release)
}

// Daylight saving puts a station's clock an hour ahead. This mustn't call Airing.standard_time, or
// a slip there would change the claims along with the code.
pub spec fn real_time(airing: Airing) -> Int { airing.at - 3600 * Int(airing.is_daylight_saving) }

pub spec fn is_in_time_order(airings: [Airing]) -> Bool {
  every later in 0..airings.size {
    every earlier in 0..later { real_time(airings[earlier]) <= real_time(airings[later]) }
  }
}

pub fn is_chronological(airings: [Airing]) -> Bool {
  claim if result { is_in_time_order(airings) }

  airings.map(airing => airing.standard_time()).is_sorted()
}

// No earlier airing is too close to this one, or at the very same time.
pub spec fn is_spaced(station: Station, index: Int) -> Bool {
  0 <= index < station.airings.size and every earlier in 0..index {
    real_time(station.airings[index]) - real_time(station.airings[earlier])
      >= max(station.spacing, 1)
  }
}

// The airing at this index really has the fault.
pub spec fn has_fault(fault: Fault, station: Station, index: Int, release: Release) -> Bool {
  airing = station.airings.get(index) else return false
  is_ours = release.last_valid_days.has(airing.trailer)
  match fault {
    :unknown_trailer => not is_ours
    :expired => is_ours and not is_in_date(airing, station.day_starts, release)
    :too_close => not is_spaced(station, index)
  }
}

// Why an airing can earn nothing, whatever was ordered. The airings have to be in time order.
//
// This doesn't look at the orders, on purpose. If only paid airings counted for spacing, a flexible
// order could take one and so spoil the airing beside it, which a stricter order needed.
pub fn find_fault(station: Station, index: Size, release: Release) -> Fault? {
  require index < station.airings.size
  claim if result is some(fault) { has_fault(fault, station, index, release) }
  claim if result is none {
    is_in_date(station.airings[index], station.day_starts, release)
  }

  claim if is_in_time_order(station.airings) {
    (result is none)
      == (is_in_date(station.airings[index], station.day_starts, release)
        and is_spaced(station, index))
  }

  airing = station.airings[index]
  if not expiry.is_valid(airing.trailer, day_of(airing.at, station.day_starts), release) {
    return if release.has_trailer(airing.trailer) { :expired } else { :unknown_trailer }
  }

  if index == 0 { return none }

  // A gap of nothing is one spot that was logged twice, even where there's no minimum.
  gap = airing.standard_time() - station.airings[index - 1].standard_time()
  if gap < station.spacing or gap == 0 { :too_close } else { none }
}

// Each airing's line before any order has been filled or made good. None of them earns yet.
pub fn screen_all(station: Station, release: Release) -> List<Line> {
  List.filled_by(station.airings.size, index => {
    split_bill(station.airings[index], screen(station, index, release))
  })
}

// The verdict that an airing gets unless an order turns out to need it.
fn screen(station: Station, index: Size, release: Release) -> Verdict {
  airing = station.airings[index]
  if find_fault(station, index, release) is some(fault) { return :faulty(fault) }

  if airing.replaces is some(id) {
    order_index = station.orders.find_where(each => each.id == id) else return :replaces_nothing
    objection =
      replacements.find_objection(airing, station.orders[order_index], station.day_starts, release)
    return if objection is some(reason) { :refused(reason) } else { :not_needed(order_index) }
  }

  if station.orders.any(order => order.fits(airing, station)) { :surplus } else { :unordered }
}

// The indexes of the ordinary airings that fit an order and haven't been used.
pub fn candidates_for(order: Order, station: Station, lines: [Line]) -> List<Size> {
  claim result == range_list(0, station.airings.size)
    .filter(index => is_candidate(index, order, station, lines))

  claim every index in result {
    index < lines.size
      and index < station.airings.size
      and lines[index].verdict is :surplus
      and is_as_ordered(station.airings[index], order, station)
  }

  var candidates = List<Size>()
  for index, airing in station.airings {
    if lines[index].verdict is :surplus and order.fits(airing, station) { candidates.push(index) }
  }

  candidates
}

// The indexes of the sound replacements for an order that haven't been used.
pub fn offers_for(order_index: Size, lines: [Line]) -> List<Size> {
  claim result == range_list(0, lines.size).filter(index => is_offer(index, order_index, lines))
  claim result.all_distinct(index => index)
  claim every index in result {
    index < lines.size and lines[index].verdict == :not_needed(order_index)
  }

  var offers = List<Size>()
  for index, line in lines {
    if line.verdict == :not_needed(order_index) { offers.push(index) }
  }

  offers
}
