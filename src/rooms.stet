// Works out how many spots each order could still get in mid-campaign.

part lemmas/rooms

import ./campaign { Release, Station }
import ./filling { demands_of, follows_turns, held_by_order, is_checked_pairing }
import ./guarantees { count_filled }
import ./pairing { Demand }
import ./pairing_check { held }
import ./priority { Turn, all_spots, turns_of }
import ./screening { screen_all }
import ./settlement { settle }
import ./statement { Line }

// How many spots each order would get if it also had as many later airings as its room, which fit
// it alone. Only real airings decide which spots wait, so the turns are the same as in `settle`.
pub fn spots_with_room(station: Station, release: Release, rooms: [Size]) -> List<Int> {
  require screening.is_chronological(station.airings), rooms.size == station.orders.size
  claim result.size == station.orders.size

  // An order's room is all its own, and nobody's later airings cost it a real one.
  claim every index, order in station.orders { result[index] >= min(rooms[index], order.spots) }
  claim if settle(station, release) returns statement {
    every index, delivery in statement.deliveries { result[index] >= delivery.aired }
  }

  lines = screen_all(station, release)
  turns = turns_of(station, release, lines)
  var demands = demands_of(turns, station, lines)
  spec whole = demands

  // No other order can use an order's later airings, so its first turns take those, and leave the
  // real ones to be paired.
  var filled = List.filled(station.orders.size, 0)
  for rank, turn in turns {
    invariant every order_index, count in filled {
      count == min(rooms[order_index], all_spots(turns[..rank], order_index))
        and count == spots_excused(demands, turns, order_index, rank)
    }

    later = min(turn.spots, rooms[turn.order_index] - filled[turn.order_index])
    spec before = demands
    demands[rank].spots -= later
    filled[turn.order_index] += later
    prove every order_index in 0..filled.size {
      spots_excused(demands, turns, order_index, rank)
        == spots_excused(before, turns, order_index, rank)
    }
  }

  holders = pairing.pair(demands, station.airings.map(airing => airing.billed))
  for index, holder in holders {
    invariant filled.size == station.orders.size and every order_index, count in filled {
      count
        == spots_excused(demands, turns, order_index, turns.size)
          + held_by_order(holders[..index], turns, order_index, turns.size)
    }

    if holder is some(rank) { filled[turns[rank].order_index] += 1 }
  }

  // However the real airings alone were paired in these turns, each order has at least as many.
  prove every real: List<Line> {
    every order_index, count in filled {
      if real.size == holders.size and follows_turns(real, turns, whole) {
        count >= count_filled(real, order_index)
      }
    }
  } by {
    room_costs_no_spot(real, whole, holders, demands, turns, order_index)
  }

  filled
}
