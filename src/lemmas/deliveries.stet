// Why each order's delivery is right, and stays so while later orders are made good.

part of deliveries

pub spec fn is_delivered(delivery: Delivery, index: Int, order: Order, lines: [Line]) -> Bool {
  adds_up(delivery, order)
    and delivery.aired == count_filled(lines, index)
    and delivery.made_up == audience_made_up(lines, index)
    and paid_for_replacements(lines, index) * order.audience <= order.rate * delivery.made_up
    and withholds_nothing(lines, index, order)
    and (delivery.owed == 0 or every airing in 0..lines.size { not is_offer(airing, index, lines) })
}

// All the audience on offer was used, or else all that was needed.
pub spec fn uses_up(delivery: Delivery, offered: Int) -> Bool {
  delivery.made_up == min(delivery.made_up + delivery.owed, offered)
}

// The only change is that some of the order's unused replacements now count for it.
spec fn uses_only_offers(before: [Line], after: [Line], order_index: Int) -> Bool {
  after.size == before.size and every index, line in before {
    after[index] == line
      or (line.verdict is :not_needed(named)
        and named == order_index
        and after[index].verdict is :makes_good(missed, _)
        and missed == order_index)
  }
}

spec fn has_same_totals(before: [Line], after: [Line], order_index: Int) -> Bool {
  count_filled(after, order_index) == count_filled(before, order_index)
    and audience_made_up(after, order_index) == audience_made_up(before, order_index)
    and paid_for_replacements(after, order_index) == paid_for_replacements(before, order_index)
}

proof fn leaves_others_alone(before: [Line], after: [Line], order_index: Int, other: Int) {
  require uses_only_offers(before, after, order_index), other != order_index
  claim has_same_totals(before, after, other)
}

// The same airings fill the same orders.
pub spec fn keeps_fills(before: [Line], after: [Line]) -> Bool {
  after.size == before.size and every index, line in before {
    if line.verdict is :fills(_) or after[index].verdict is :fills(_) {
      after[index].verdict == line.verdict
    }
  }
}
