import time { Date }
import ./broadcast { Window, hour, minute }
import ./campaign { Airing }
import ./samples { airing, clock, release, window }

fn day(in_march: Int) -> DayNumber { samples.march(in_march).day_number() }

fn news() -> Order { samples.order("news", window(8, 11, "18:00", "19:00")) }

fn teaser_news() -> Order { Order { ..news(), trailers: ["teaser"] } }

test "the days left are those after the logged one that have a valid trailer" {
  logged = [1, 7, 8, 9, 10, 11, 12].map(in_march => day(in_march))
  expect logged.map(last => days_left(news(), last, release())) == [4, 4, 3, 2, 1, 0, 0]
  expect logged.map(last => days_left(teaser_news(), last, release())) == [2, 2, 1, 0, 0, 0, 0]
}

test "room rounds each day up, and a spacing of 0 counts as one second" {
  (minutes, each_day) = each((0, 3600), (15, 4), (25, 3), (59, 2), (60, 1), (3000, 1))
  station = Station { ..samples.station([], []), spacing: minutes * minute }
  expect room(news(), station, day(8), release()) == 3 * each_day
}

test "what isn't yet due is the days left's share of the audience, rounded down" {
  three_days = Order { ..news(), window: window(8, 10, "18:00", "19:00"), spots: 2 }
  expect [7, 8, 9, 10].map(last => not_yet_due(three_days, day(last), release()))
    == [20_000, 13_333, 6_666, 0]
  expect not_yet_due(teaser_news(), day(8), release()) == 5_000
}

test "an order whose trailers expired before it began has no room, and is all due" {
  hopeless = Order { ..teaser_news(), window: window(10, 11, "18:00", "19:00") }
  expect room(hopeless, samples.station([], []), day(1), release()) == 0
  expect not_yet_due(hopeless, day(1), release()) == 0
}

test "the largest order, over the whole calendar, is measured exactly" {
  (first, last) = (Date { year: 0, month: 1, day: 1 }, Date { year: 9999, month: 12, day: 31 })
  hours = Window(first, last, clock("06:00"), clock("06:00"), samples.six_am)
  largest = Order { ..samples.order("all", hours), spots: 1_000_000, audience: 4_294_967_295 }
  var lasting = release()
  lasting.last_valid_days["final"] = last.day_number()
  station = Station { ..samples.station([], []), spacing: 0 }
  expect room(largest, station, first.day_number(), lasting) == 3_652_424 * 86_400
  expect not_yet_due(largest, first.day_number(), lasting) == 4_294_966_119_077_894
}

// With an hour's spacing, the news has room for one spot a day.
fn hourly(orders: [Order], airings: [Airing]) -> Station {
  Station { ..samples.station(orders, airings), spacing: hour }
}

fn assessed(station: Station, as_of: Int) -> Progress {
  assess(station, settlement.settle(station, release()), day(as_of), release())
}

test "an order misses what's beyond its room, less what's made up" {
  airings = [airing(8, "18:00"), Airing { ..airing(9, "12:00"), replaces: "news", audience: 4_000 }]
  expect assessed(hourly([Order { ..news(), spots: 5 }], airings), 9) == Progress {
    logged_through: day(9),
    outlooks: [Outlook { missed: 16_000, to_come: 20_000 }],
    behind: 11_000,
  }
}

test "a later airing may free a real one for another order" {
  monday = samples.order("monday", window(8, 8, "06:00", "06:00"))
  expect assessed(hourly([news(), monday], [airing(8, "18:00")]), 8).outlooks
    == [Outlook { missed: 0, to_come: 0 }, Outlook { missed: 0, to_come: 10_000 }]
}

test "a slow station with days to spare is behind, and has missed nothing" {
  progress = assessed(samples.station([Order { ..news(), spots: 4 }], []), 10)
  expect (progress.missed(), progress.to_come(), progress.behind) == (0, 40_000, 30_000)
}

test "an order that's ahead offsets one that's behind, but only down to zero" {
  orders = [Order { ..news(), spots: 2 }, samples.order("late", window(8, 9, "23:00", "24:00"))]
  expect assessed(hourly(orders, [airing(8, "18:00")]), 9).behind == 10_000
  expect assessed(hourly(orders, [airing(8, "18:00"), airing(9, "18:00")]), 9).behind == 0
  expect assessed(hourly(orders, [airing(8, "18:00"), airing(8, "23:00")]), 8).behind == 0
}

test "a station can be behind by as much as it can owe" {
  largest = Order { ..news(), spots: 1_000_000, audience: 4_294_967_295 }
  station = samples.station(List.filled(2147, largest), [])
  expect assessed(station, 11).behind == 2147 * 4_294_967_295_000_000
  expect assessed(station, 7).behind == 0
}

// The rest knows nothing of room. It airs the days that are left, and settles the station again.

type Weekday = Int where 8 <= it <= 10
type EveningHour = Int where 20 <= it <= 21
type Few = Int where 1 <= it <= 4
type OrderIndex = Int where 0 <= it < 3
type Trailer = teaser | final

data DrawnOrder {
  days: (Weekday, Weekday),
  hours: (EveningHour, EveningHour),
  only: Trailer?,
  spots: Few,
  rate: Few,
}

data DrawnAiring { trailer: Trailer, billed: Few, replaces: OrderIndex?, audience: Few }

fn DrawnOrder.order(self, id: Str) -> Order {
  (first, last) = (min(@days.0, @days.1), max(@days.0, @days.1))
  (from, to) = (min(@hours.0, @hours.1), max(@hours.0, @hours.1) + 1)
  Order {
    ..samples.order(id, window(first, last, "{from}:00", "{to}:00")),
    trailers: if @only is some(trailer) { [trailer.name] } else { ["teaser", "final"] },
    spots: @spots,
    rate: @rate,
    audience: 2,
  }
}

// The log has three slots a day, at 20:00, 20:45 and 21:30. Only logged ones may be replacements.
fn drawn_log(slots: [DrawnAiring?], as_of: Weekday) -> List<Airing> {
  var airings = List<Airing>()
  for index, slot in slots {
    drawn = slot else continue
    date = 8 + index / 3
    airings.push(Airing {
      ..airing(date, ["20:00", "20:45", "21:30"][index % 3]),
      trailer: drawn.trailer.name,
      billed: drawn.billed,
      replaces: if date <= as_of { drawn.replaces.map(which => "{which}") } else { none },
      audience: drawn.audience,
    })
  }

  airings
}

test "no later ordinary airings leave an order owed less than it has missed" (
  drawn: [DrawnOrder; 3],
  logs: [[DrawnAiring?; 9]; 8],
  as_of: Weekday,
) {
  orders = List.filled_by(drawn.size, index => drawn[index].order("{index}"))
  for slots in logs {
    whole = Station { ..samples.station(orders, drawn_log(slots, as_of)), spacing: 45 * minute }
    var logged = copy whole
    logged.drop_unlogged_airings(day(as_of))
    (now, later) = (settlement.settle(logged, release()), settlement.settle(whole, release()))
    for index, outlook in assessed(logged, as_of).outlooks {
      expect outlook.missed <= later.deliveries[index].owed
      expect outlook.missed + outlook.to_come == now.deliveries[index].owed
    }
  }
}
