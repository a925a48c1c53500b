// What later stages know of the screened lines.

part of screening

pub spec fn is_candidate(index: Int, order: Order, station: Station, lines: [Line]) -> Bool {
  lines.get(index) is some(line)
    and line.verdict is :surplus
    and station.airings.get(index) is some(airing)
    and is_as_ordered(airing, order, station)
}

pub spec fn is_offer(index: Int, order_index: Int, lines: [Line]) -> Bool {
  lines.get(index) is some(line) and line.verdict is :not_needed(named) and named == order_index
}

pub spec fn unused_audience(order_index: Int, station: Station, lines: [Line]) -> Int {
  order = station.orders.get(order_index) else return 0
  range_list(0, station.airings.size).sum(index => {
    if is_offer(index, order_index, lines) {
      min(station.airings[index].audience, order.audience)
    } else {
      0
    }
  })
}

// An order's candidates are just the airings that could fill it, and its offers are all unused.
pub spec fn is_screened(lines: [Line], station: Station, release: Release) -> Bool {
  lines.size == station.airings.size and every order_index, order in station.orders {
    unused_audience(order_index, station, lines) == offered_audience(order_index, station, release)
      and every index in 0..lines.size {
        is_candidate(index, order, station, lines) == could_fill(index, order, station, release)
      }
  }
}

// No replacement has been used yet for this order or a later one.
pub spec fn is_unsettled_from(order_index: Int, lines: [Line]) -> Bool {
  every line in lines {
    if line.verdict is :makes_good(missed, _) { missed < order_index }
  }
}

// No sound replacement can be refused, so until its order is made good, each is still on offer.
pub proof fn offers_are_sound(lines: [Line], order_index: Int, station: Station, release: Release) {
  require are_justified(lines, station, release), is_in_time_order(station.airings)
  require is_unsettled_from(order_index, lines)
  claim unused_audience(order_index, station, lines)
    == offered_audience(order_index, station, release)

  prove every index in 0..lines.size {
    is_offer(index, order_index, lines) == could_make_good(index, order_index, station, release)
  }
}
