// Ranks the ordered spots into turns, which are filled from first to last.

import ./campaign { Order, Release, SpotCount, Station }
import ./guarantees { billed_spots, firm_spots, is_stricter }
import ./screening { candidates_for, is_screened, offers_for, unused_audience }
import ./statement { Line }
import ./strictness { flexibility }

// Some of an order's spots, and the audience that replacements could make up for each of them.
pub data Turn { order_index: Size, spots: SpotCount, cover: Int, waits: Bool = false }

pub spec fn all_spots(turns: [Turn], order_index: Int) -> Int {
  turns.sum(turn => if turn.order_index == order_index { turn.spots } else { 0 })
}

// How many of an order's spots don't wait.
pub spec fn kept_spots(turns: [Turn], order_index: Int) -> Int {
  turns.sum(turn => if turn.order_index == order_index and not turn.waits { turn.spots } else { 0 })
}

// A turn that doesn't wait comes before those of more flexible orders.
pub spec fn are_ranked(turns: [Turn], orders: [Order], release: Release) -> Bool {
  (every turn in turns { turn.order_index < orders.size }) and every later, turn in turns {
    turn.waits or every earlier in 0..later {
      not is_stricter(orders[turn.order_index], orders[turns[earlier].order_index], release)
    }
  }
}

// The strictest orders come first. Among equals, spots that replacements cover in full come last,
// so that they never take an airing from one that needs it. Then it's the least cover first, and
// then the dearest. But covered spots wait until after every order's others, as far as the bill
// suggests that they were missed.
pub fn turns_of(station: Station, release: Release, lines: [Line]) -> List<Turn> {
  claim are_ranked(result, station.orders, release)
  claim every index, order in station.orders { all_spots(result, index) == order.spots }
  claim if is_screened(lines, station, release) {
    every order_index in 0..station.orders.size {
      kept_spots(result, order_index) == firm_spots(order_index, station, release)
    }
  }

  var turns = List<Turn>()
  for index, order in station.orders {
    invariant every turn in turns { turn.order_index < index }
    invariant every done in 0..index { all_spots(turns, done) == station.orders[done].spots }
    invariant if is_screened(lines, station, release) {
      every done in 0..index {
        kept_spots(turns, done) == firm_spots(done, station, release)
      }
    }

    turns.append(split_into_turns(index, station, lines))
  }

  turns.sorted_by(turn => {
    order = station.orders[turn.order_index]
    is_covered = turn.cover == order.audience
    (turn.waits, flexibility(order, release), is_covered, turn.cover, -order.rate)
  })
}

// Splits one order's spots by how far its replacements cover them, and whether they wait.
fn split_into_turns(order_index: Size, station: Station, lines: [Line]) -> List<Turn> {
  claim every turn in result { turn.order_index == order_index }
  claim all_spots(result, order_index) == station.orders[order_index].spots
  claim every release: Release {
    if is_screened(lines, station, release) {
      kept_spots(result, order_index) == firm_spots(order_index, station, release)
    }
  }

  order = station.orders[order_index]
  offered = offers_for(order_index, lines)
    .sum(offer => min(station.airings[offer].audience, order.audience))
  prove if lines.size == station.airings.size {
    offered == unused_audience(order_index, station, lines)
  }

  covered = min(offered / order.audience, order.spots)
  waiting = if covered == 0 { 0 } else { min(covered, unbilled_spots(order, station, lines)) }
  var turns = List<Turn>()
  if waiting > 0 {
    turns.push(Turn { order_index, spots: waiting, cover: order.audience, waits: true })
  }

  if covered > waiting {
    turns.push(Turn { order_index, spots: covered - waiting, cover: order.audience })
  }

  // What's left over covers a part of one more spot.
  others = order.spots - covered
  if others > 0 {
    turns.push(Turn { order_index, spots: 1, cover: offered % order.audience })
  }

  if others > 1 {
    turns.push(Turn { order_index, spots: others - 1, cover: 0 })
  }

  turns
}

// An order's spots, less the airings that could fill it and are billed at its rate or more.
fn unbilled_spots(order: Order, station: Station, lines: [Line]) -> Size {
  claim every release: Release {
    if is_screened(lines, station, release) and station.orders.has(order) {
      result == order.spots - billed_spots(order, station, release)
    }
  }

  billed = candidates_for(order, station, lines)
    .count(index => station.airings[index].billed >= order.rate)
  max(order.spots - billed, 0)
}
