// Why later airings that fit one order alone never cost any order a spot.

part of rooms

// The spots that are no longer asked for, of an order's turns that come before `end`.
spec fn spots_excused(fewer: [Demand], turns: [Turn], order_index: Int, end: Int) -> Int {
  range_list(0, end).sum(rank => {
    if turns.get(rank) is some(turn)
        and turn.order_index == order_index
        and fewer.get(rank) is some(demand) {
      turn.spots - demand.spots
    } else {
      0
    }
  })
}

proof fn room_costs_no_spot(
  lines: [Line],
  demands: [Demand],
  after: [Size?],
  fewer: [Demand],
  turns: [Turn],
  order_index: Int,
) {
  require demands.size == turns.size,
    every rank, turn in turns { demands[rank].spots == turn.spots }
  require follows_turns(lines, turns, demands), after.size == lines.size
  require pairing_check.asks_less(fewer, demands)
  require pairing_check.is_allowed(fewer, after), pairing_check.has_no_way_out(fewer, after)
  claim count_filled(lines, order_index)
    <= held_by_order(after, turns, order_index, turns.size)
      + spots_excused(fewer, turns, order_index, turns.size)

  prove every before: List<Size?> {
    if is_checked_pairing(before, lines, turns, demands) {
      count_filled(lines, order_index)
        <= held_by_order(after, turns, order_index, turns.size)
          + spots_excused(fewer, turns, order_index, turns.size)
    }
  } by {
    prove every rank in 0..turns.size {
      held(after, rank) >= min(held(before, rank), fewer[rank].spots)
    } by {
      pairing_check.asking_less_costs_nothing(demands, before, fewer, after, rank)
    }

    no_turn_loses(before, after, fewer, turns, order_index, turns.size)
  }
}

// What's true of each turn adds up over an order's turns.
proof fn no_turn_loses(
  before: [Size?],
  after: [Size?],
  fewer: [Demand],
  turns: [Turn],
  order_index: Int,
  end: Int,
) {
  require 0 <= end <= turns.size == fewer.size
  require every rank, turn in turns {
    held(before, rank) <= held(after, rank) + turn.spots - fewer[rank].spots
  }

  claim held_by_order(before, turns, order_index, end)
    <= held_by_order(after, turns, order_index, end) + spots_excused(fewer, turns, order_index, end)

  if end > 0 {
    no_turn_loses(before, after, fewer, turns, order_index, end - 1)
    one_more_turn(before, turns, order_index, end - 1)  // Both sides gain the same turn,

    // which loses only spots that it was excused.
    one_more_turn(after, turns, order_index, end - 1)
  }
}

proof fn one_more_turn(holders: [Size?], turns: [Turn], order_index: Int, end: Int) {
  require 0 <= end < turns.size
  claim held_by_order(holders, turns, order_index, end + 1)
    == held_by_order(holders, turns, order_index, end)
      + if turns[end].order_index == order_index { held(holders, end) } else { 0 }
}
