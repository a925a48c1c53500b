// Settles one station's bill: what each airing earns, and what each order is still owed.

import ./campaign { Airing, Cents, Order, Release, Station }
import ./pairing { Demand }
import ./screening { Fault }

// An order is named by its index among the station's orders.
pub type Verdict =
  | fills(order: Size)
  | faulty(Fault)
  | unordered  // It fits no order.
  | surplus    // The orders that it fits are filled.

pub data Line { verdict: Verdict, payable: Cents, disputed: Cents }

// How many of an order's spots aired as ordered, and the audience that's left to deliver.
pub data Delivery { aired: Int, owed: Int }

// There's a line for each of the station's airings, and a delivery for each of its orders.
pub data Statement { lines: List<Line>, deliveries: List<Delivery> }

pub fn Statement.payable(self) -> Int { @lines.sum(line => line.payable) }
pub fn Statement.disputed(self) -> Int { @lines.sum(line => line.disputed) }
pub fn Statement.audience_owed(self) -> Int { @deliveries.sum(delivery => delivery.owed) }

pub fn settle(station: Station, release: Release) -> Statement {
  var lines = List.filled_by(station.airings.size, index => screen(station, index, release))
  fill_orders(station, edit lines)
  deliveries =
    List.filled_by(station.orders.size, index => delivery_of(station.orders[index], index, lines))
  Statement { lines, deliveries }
}

fn split_bill(airing: Airing, verdict: Verdict, earned: Cents = 0) -> Line {
  payable = min(airing.billed, earned)
  Line { verdict, payable, disputed: airing.billed - payable }
}

// The line that an airing gets unless an order turns out to need it.
fn screen(station: Station, index: Size, release: Release) -> Line {
  airing = station.airings[index]
  if screening.find_fault(station, index, release) is some(fault) {
    return split_bill(airing, :faulty(fault))
  }

  fits_an_order = station.orders.any(order => order.fits(airing, station.day_starts))
  split_bill(airing, if fits_an_order { :surplus } else { :unordered })
}

// A stricter order has less. If all that fits one order fits another too, the first has no more.
fn flexibility(order: Order) -> (Int, Int) { (order.window.airtime(), order.trailers.size) }

fn candidates_for(order: Order, station: Station, lines: [Line]) -> List<Size> {
  var candidates = List<Size>()
  for index, airing in station.airings {
    if lines[index].verdict is :surplus and order.fits(airing, station.day_starts) {
      candidates.push(index)
    }
  }

  candidates
}

fn fill_orders(station: Station, edit lines: List<Line>) {
  turns = turns_of(station)
  demands = turns.map(turn => {
    order = station.orders[turn.order]
    Demand {
      spots: turn.spots,
      rate: order.rate,
      candidates: candidates_for(order, station, lines),
    }
  })

  holders = pairing.pair(demands, station.airings.map(airing => airing.billed))
  for index, holder in holders {
    rank = holder else continue
    order = turns[rank].order
    lines[index] = split_bill(station.airings[index], :fills(order), station.orders[order].rate)
  }
}

// Some of an order's spots, waiting to be filled.
type Turn { order: Size, spots: campaign.SpotCount }

// The strictest orders come first, and among equals the dearest.
fn turns_of(station: Station) -> List<Turn> {
  var turns = List<Turn>()
  for index, order in station.orders { turns.push(Turn { order: index, spots: order.spots }) }

  turns.sorted_by(turn => {
    order = station.orders[turn.order]
    (flexibility(order), -order.rate)
  })
}

fn count_aired(order_index: Size, lines: [Line]) -> Size {
  lines.count(line => line.verdict is :fills(filled) and filled == order_index)
}

fn delivery_of(order: Order, order_index: Size, lines: [Line]) -> Delivery {
  aired = count_aired(order_index, lines)
  Delivery { aired, owed: (order.spots - aired) * order.audience }
}
