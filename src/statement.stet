// What settling a station's bill comes to: a line for each airing, and a delivery for each order.

import ./campaign { Airing, Audience, Cents }
import ./replacements { Objection }
import ./screening { Fault }

// An order_index is a position among the station's orders.
pub type Verdict =
  | fills(order_index: Size)
  | makes_good(order_index: Size, audience: Audience)
  | faulty(Fault)
  | unordered         // It fits no order.
  | surplus           // The orders that it fits are filled.
  | replaces_nothing  // The order that it names isn't one of the station's.
  | refused(Objection)
  | not_needed(order_index: Size)  // It's a sound replacement, with nothing left to make up for.

pub data Line { verdict: Verdict, payable: Cents, disputed: Cents }

pub fn split_bill(airing: Airing, verdict: Verdict, earned: Cents = 0) -> Line {
  payable = min(airing.billed, earned)
  Line { verdict, payable, disputed: airing.billed - payable }
}

// How many of an order's spots aired as ordered. The others' audience is either made up or owed.
pub data Delivery { aired: Int, made_up: Int, owed: Int }

// There's a line for each of the station's airings, and a delivery for each of its orders.
pub data Statement { lines: List<Line>, deliveries: List<Delivery> }

pub fn Statement.payable(self) -> Int { @lines.sum(line => line.payable) }
pub fn Statement.disputed(self) -> Int { @lines.sum(line => line.disputed) }
pub fn Statement.audience_owed(self) -> Int { @deliveries.sum(delivery => delivery.owed) }
