// Why each order's delivery is right, and stays so while later orders are made good.

part of settlement

// No replacement has been used yet for this order or a later one.
spec fn is_unsettled_from(order: Int, lines: [Line]) -> Bool {
  every line in lines {
    if line.verdict is :makes_good(missed, _) { missed < order }
  }
}

spec fn is_delivered(delivery: Delivery, index: Int, order: Order, lines: [Line]) -> Bool {
  adds_up(delivery, order)
    and delivery.aired == count_filled(lines, index)
    and delivery.made_up == audience_made_up(lines, index)
    and paid_for_replacements(lines, index) * order.audience <= order.rate * delivery.made_up
    and withholds_nothing(lines, index, order)
    and (delivery.owed == 0 or every airing in 0..lines.size { not is_offer(airing, index, lines) })
}

// All the audience on offer was used, or else all that was needed.
spec fn uses_up(delivery: Delivery, offered: Int) -> Bool {
  delivery.made_up == min(delivery.made_up + delivery.owed, offered)
}

spec fn is_offer(index: Int, order: Int, lines: [Line]) -> Bool {
  lines.get(index) is some(line) and line.verdict is :not_needed(named) and named == order
}

spec fn unused_audience(order_index: Int, station: Station, lines: [Line]) -> Int {
  order = station.orders.get(order_index) else return 0
  range_list(0, station.airings.size).sum(index => {
    if is_offer(index, order_index, lines) {
      min(station.airings[index].audience, order.audience)
    } else {
      0
    }
  })
}

// No sound replacement can be refused, so until its order is made good, each is still on offer.
proof fn offers_are_sound(lines: [Line], order: Int, station: Station, release: Release) {
  require are_justified(lines, station, release), screening.is_in_time_order(station.airings)
  require is_unsettled_from(order, lines)
  claim unused_audience(order, station, lines) == offered_audience(order, station, release)

  prove every index in 0..lines.size {
    is_offer(index, order, lines) == could_make_good(index, order, station, release)
  }
}

// The only change is that some of the order's unused replacements now count for it.
spec fn uses_only_offers(before: [Line], after: [Line], order: Int) -> Bool {
  after.size == before.size and every index, line in before {
    after[index] == line
      or (line.verdict is :not_needed(named)
        and named == order
        and after[index].verdict is :makes_good(missed, _)
        and missed == order)
  }
}

spec fn has_same_totals(before: [Line], after: [Line], order: Int) -> Bool {
  count_filled(after, order) == count_filled(before, order)
    and audience_made_up(after, order) == audience_made_up(before, order)
    and paid_for_replacements(after, order) == paid_for_replacements(before, order)
}

proof fn leaves_others_alone(before: [Line], after: [Line], order: Int, other: Int) {
  require uses_only_offers(before, after, order), other != order
  claim has_same_totals(before, after, other)
}
