// Settles small, crowded stations, and compares each statement with a model that tries every
// pairing. The model works on the drawn numbers, and shares no code with the program.

import ./draws { Evenings, GraceMinutes, OrderIndex, Trailer, Weekday }
import ./rooms { spots_with_room }
import ./samples
import ./settlement
import ./statement { Statement }

// The teaser expires after the first of these broadcast days, and the film opens during the last.
table Day | date: Int {
  tuesday | 9
  friday  | 12
}

table Slot  | hour: Int {
  afternoon | 15
  evening   | 20
  late      | 23
  overnight | 25
}

type Few = Int where 1 <= it <= 3

// Minutes before a slot's hour begins if it's negative, and otherwise after that hour ends.
type Drift = Int where -3 <= it <= 2

type DaysEarly = Int where 28 <= it <= 29

data DrawnOrder {
  days: (Day, Day),
  slots: (Slot, Slot),
  only: Trailer?,
  spots: Few,
  rate: Few,
  audience: Few,
}

data DrawnAiring {
  day: Day,
  slot: Slot,
  ten_minutes: Few,
  drift: Drift?,  // If it drifted, it aired then and not in its slot.
  trailer: Trailer,
  billed: Few,
  replaces: OrderIndex?,
  days_early: DaysEarly?,  // A replacement may have aired this long before its day.
  audience: Few,
}

fn DrawnOrder.first_day(self) -> Int { min(@days.0.date, @days.1.date) }
fn DrawnOrder.last_day(self) -> Int { max(@days.0.date, @days.1.date) }
fn DrawnOrder.from(self) -> Int { min(@slots.0.hour, @slots.1.hour) }
fn DrawnOrder.to(self) -> Int { max(@slots.0.hour, @slots.1.hour) + 1 }

// The hours and the trailers that could fill the order, and then those that it's written for.
fn DrawnOrder.choice(self) -> (Int, Int, Int, Bool) {
  has_teaser = @only != :final and @first_day() == Day.tuesday.date
  has_final = @only != :teaser
  days = @last_day() - @first_day() + 1
  usable_days = if has_final { days } else { Int(has_teaser) }
  hours = @to() - @from()
  (usable_days * hours, Int(has_teaser) + Int(has_final), days * hours, @only is none)
}

fn DrawnAiring.minute_of_day(self) -> Int {
  drift = @drift else return @slot.hour * 60 + @ten_minutes * 10
  @slot.hour * 60 + if drift < 0 { drift } else { 60 + drift }
}

// The broadcast day in March, counting back below 1 for February.
fn DrawnAiring.date(self) -> Int {
  if @replaces is none { @day.date } else { @day.date - (@days_early else 0) }
}

fn DrawnAiring.is_after_teaser(self) -> Bool { @date() > Day.tuesday.date }

fn DrawnAiring.minute(self) -> Int { @date() * 24 * 60 + @minute_of_day() }

fn DrawnAiring.time(self) -> Text {
  "{@minute_of_day() / 60}:{(@minute_of_day() % 60).zero_pad(2)}"
}

fn drawn_station(orders: [DrawnOrder], airings: [DrawnAiring], grace: GraceMinutes) -> Station {
  ordered = List.filled_by(orders.size, index => {
    drawn = orders[index]
    Order {
      id: "{index}",
      window: samples.window(
        drawn.first_day(),
        drawn.last_day(),
        "{drawn.from() % 24}:00",
        "{drawn.to() % 24}:00",
      ),
      seconds: 30,
      trailers: if drawn.only is some(trailer) { [trailer.name] } else { ["teaser", "final"] },
      spots: drawn.spots,
      rate: drawn.rate * 100,
      audience: drawn.audience,
    }
  })

  logged = airings.map(drawn => Airing {
    ..samples.airing(drawn.day.date, drawn.time()),
    at: samples.at(1, drawn.time()) + (drawn.date() - 1) * 86_400,
    trailer: drawn.trailer.name,
    billed: drawn.billed * 100,
    replaces: drawn.replaces.map(index => "{index}"),
    audience: drawn.audience,
  })

  Station { ..samples.station(ordered, logged), grace: grace * 60 }
}

fn settle_drawn(orders: [DrawnOrder], airings: [DrawnAiring], grace: GraceMinutes) -> Statement {
  settlement.settle(drawn_station(orders, airings, grace), samples.release())
}

fn may_earn(airings: [DrawnAiring], index: Size) -> Bool {
  airing = airings[index]
  not (airing.trailer is :teaser and airing.is_after_teaser())
    and airings[..index].all(earlier => airing.minute() - earlier.minute() >= 15)
}

fn may_fill(order: DrawnOrder, airings: [DrawnAiring], index: Size, grace: GraceMinutes) -> Bool {
  airing = airings[index]
  leeway = if airing.billed == order.rate { grace } else { 0 }
  may_earn(airings, index)
    and airing.replaces is none
    and order.first_day() <= airing.day.date <= order.last_day()
    and order.from() * 60 - leeway <= airing.minute_of_day() < order.to() * 60 + leeway
    and (order.only is none or order.only == airing.trailer)
}

// The audience that sound replacements offer for an order.
fn offered(orders: [DrawnOrder], which: Size, airings: [DrawnAiring]) -> Int {
  var total = 0
  for index, airing in airings {
    is_in_time = (airing.date() < Day.friday.date or airing.slot is :afternoon)
      and airing.date() + 28 >= orders[which].first_day()
    only = orders[which].only
    is_accepted =
      only is none or only == airing.trailer or (only == :teaser and airing.is_after_teaser())
    if airing.replaces == which and is_in_time and is_accepted and may_earn(airings, index) {
      total += min(airing.audience, orders[which].audience)
    }
  }

  total
}

// What an order is owed if this many of its spots air as ordered.
fn owed(orders: [DrawnOrder], which: Size, airings: [DrawnAiring], aired: Int) -> Int {
  max((orders[which].spots - aired) * orders[which].audience - offered(orders, which, airings), 0)
}

// How many of an order's spots the bill suggests were aired.
fn billed_spots(order: DrawnOrder, airings: [DrawnAiring], grace: GraceMinutes) -> Int {
  var count = 0
  for index, airing in airings {
    if may_fill(order, airings, index, grace) and airing.billed >= order.rate { count += 1 }
  }

  min(count, order.spots)
}

// How many spots each order gets, for every way to pair the airings, and the most cents that a
// pairing with those counts pays.
fn possible_counts(
  orders: [DrawnOrder],
  airings: [DrawnAiring],
  grace: GraceMinutes,
) -> Map<List<Int>, Int> {
  var found = Map<List<Int>, Int>()
  found[List.filled(orders.size, 0)] = 0
  for index, airing in airings {
    for entry in found.entry_list() {
      for which, order in orders {
        if entry.key[which] == order.spots or not may_fill(order, airings, index, grace) {
          continue
        }

        var more = copy entry.key
        more[which] += 1
        edit most = found.get_or_insert(more, 0)
        most = max(most, entry.value + min(airing.billed, order.rate) * 100)
      }
    }
  }

  found
}

data RankedSpot { which: Size, cover: Int, waits: Bool }

// Every ordered spot, in the order in which they're filled.
fn ranked_spots(
  orders: [DrawnOrder],
  airings: [DrawnAiring],
  grace: GraceMinutes,
) -> List<RankedSpot> {
  var spots = List<RankedSpot>()
  for which, order in orders {
    var unused = offered(orders, which, airings)
    for spot in 0..order.spots {
      cover = min(unused, order.audience)
      unused -= cover
      waits = cover == order.audience and spot < order.spots - billed_spots(order, airings, grace)
      spots.push(RankedSpot { which, cover, waits })
    }
  }

  spots.sorted_by(spot => {
    order = orders[spot.which]
    still_lacks = order.audience - spot.cover
    (spot.waits, order.choice(), still_lacks == 0, spot.cover, -order.rate, spot.which)
  })
}

test "each spot in turn is filled, unless that would cost an earlier one" (
  orders: [DrawnOrder; 3],
  drawn: [DrawnAiring; 8],
  grace: GraceMinutes,
) {
  airings = drawn.sorted_by(airing => airing.minute())
  possible = possible_counts(orders, airings, grace)
  var counts = List.filled(orders.size, 0)
  for spot in ranked_spots(orders, airings, grace) {
    counts[spot.which] += 1
    if not possible.has(counts) { counts[spot.which] -= 1 }
  }

  expect settle_drawn(orders, airings, grace).deliveries.map(delivery => delivery.aired) == counts
}

type Room = Size where it <= 3

test "with later airings that fit one order alone, each spot is still filled in turn" (
  orders: [DrawnOrder; 3],
  drawn: [DrawnAiring; 8],
  grace: GraceMinutes,
  rooms: [Room; 3],
) {
  airings = drawn.sorted_by(airing => airing.minute())
  var possible = Set.of(possible_counts(orders, airings, grace).keys())
  for which, room in rooms {
    for _ in 0..room {
      for counts in possible.keys() {
        var more = copy counts
        more[which] += 1
        possible.add(more)
      }
    }
  }

  var counts = List.filled(orders.size, 0)
  for spot in ranked_spots(orders, airings, grace) {
    counts[spot.which] += 1
    if not possible.has(counts) { counts[spot.which] -= 1 }
  }

  station = drawn_station(orders, airings, grace)
  expect spots_with_room(station, samples.release(), rooms.map(room => Size(room))) == counts
}

// What an order lacks if this many of its spots air as ordered: billed spots, and audience.
fn lack(
  orders: [DrawnOrder],
  which: Size,
  airings: [DrawnAiring],
  aired: Int,
  grace: GraceMinutes,
) -> (Int, Int) {
  (max(billed_spots(orders[which], airings, grace) - aired, 0), owed(orders, which, airings, aired))
}

test "an order lacks a billed spot or audience only for one that's at least as strict" (
  orders: [DrawnOrder; 3],
  drawn: [DrawnAiring; 8],
  grace: GraceMinutes,
) {
  airings = drawn.sorted_by(airing => airing.minute())
  deliveries = settle_drawn(orders, airings, grace).deliveries
  settled = List.filled_by(3, which => lack(orders, which, airings, deliveries[which].aired, grace))
  for counts, _ in possible_counts(orders, airings, grace) {
    other = List.filled_by(3, which => lack(orders, which, airings, counts[which], grace))
    for gainer in 0..3 {
      expect other[gainer] >= settled[gainer] or [0, 1, 2].any(loser => {
        other[loser] > settled[loser] and orders[loser].choice() <= orders[gainer].choice()
      })
    }
  }
}

test "each order's spots, audience and payments agree with the model" (
  orders: [DrawnOrder; 3],
  drawn: [DrawnAiring; 8],
  grace: GraceMinutes,
) {
  airings = drawn.sorted_by(airing => airing.minute())
  statement = settle_drawn(orders, airings, grace)
  for which, order in orders {
    var aired = 0, made_up = 0, paid_for_replacements = 0
    for index, line in statement.lines {
      if line.verdict == :fills(which) {
        expect may_fill(order, airings, index, grace)
        aired += 1
      } else if line.verdict is :makes_good(named, audience) and named == which {
        made_up += audience
        paid_for_replacements += line.payable
      }
    }

    expected = Delivery { aired, made_up, owed: owed(orders, which, airings, aired) }
    expect statement.deliveries[which] == expected
    expect aired * order.audience + made_up + expected.owed == order.spots * order.audience
    expect paid_for_replacements * order.audience <= order.rate * 100 * made_up
  }
}

test "no pairing that fills the same spots pays more" (
  orders: [DrawnOrder; 3],
  drawn: [DrawnAiring; 8],
  grace: GraceMinutes,
) {
  airings = drawn.sorted_by(airing => airing.minute())
  statement = settle_drawn(orders, airings, grace)
  counts = statement.deliveries.map(delivery => delivery.aired)
  paid = statement.lines.filter(line => line.verdict is :fills(_)).sum(line => line.payable)
  expect possible_counts(orders, airings, grace).get(counts) == paid
}

// The rest knows no measure of strictness. It lists the airings that could fill each of two orders.

const versions: [Str] = ["teaser", "reviews", "final"]

data Terms { evenings: Evenings, accepts: [Bool; 3], rate: Few }

fn Terms.order(self, id: Str) -> Order {
  trailers = [0, 1, 2].filter(index => @accepts[index]).map(index => "{versions[index]}")
  @evenings.order(id, trailers, @rate * 100)
}

fn Terms.airings(self, last_valid_days: [Weekday]) -> List<Airing> {
  var airings = List<Airing>()
  for index, trailer in versions {
    if not @accepts[index] { continue }
    for day in @evenings.first_day()..=min(@evenings.last_day(), last_valid_days[index]) {
      for hour in @evenings.from()..@evenings.to() {
        airings.push(Airing { ..samples.airing(day, "{hour}:00"), trailer })
      }
    }
  }

  airings
}

test "an order never loses an airing to one that could take all of its airings and more" (
  drawn: [Terms; 6],
  last_valid_days: [Weekday; 3],
) {
  var release = samples.release()
  for index, trailer in versions {
    release.last_valid_days[trailer] = samples.march(last_valid_days[index]).day_number()
  }

  for strict in drawn {
    for flexible in drawn {
      (few, many) = (strict.airings(last_valid_days), flexible.airings(last_valid_days))
      if few.size >= many.size or not few.all(airing => many.has(airing)) { continue }
      for airing in few {
        station = samples.station([flexible.order("flexible"), strict.order("strict")], [airing])
        expect settlement.settle(station, release).lines[0].verdict == :fills(1)
      }
    }
  }
}
