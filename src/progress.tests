import time { Date }
import ./broadcast { Window, hour, minute }
import ./campaign { Airing }
import ./draws { EveningHour, Evenings, OrderIndex, Trailer, Weekday }
import ./replacements { Slot }
import ./samples { airing, clock, day, news, release, teaser_news, window }

test "what isn't yet due is the days left's share of the audience, rounded down" {
  three_days = Order { ..news(), window: window(8, 10, "18:00", "19:00"), spots: 2 }
  expect [7, 8, 9, 10].map(last => not_yet_due(three_days, day(last), release()))
    == [20_000, 13_333, 6_666, 0]
  expect not_yet_due(teaser_news(), day(8), release()) == 5_000
}

test "an order whose trailers expired before it began has no room, and is all due" {
  hopeless = Order { ..teaser_news(), window: window(10, 11, "18:00", "19:00") }
  expect room(hopeless, samples.station([], []), day(1), release()) == 0
  expect not_yet_due(hopeless, day(1), release()) == 0
}

test "the largest order, over the whole calendar, is measured exactly" {
  (first, last) = (Date { year: 0, month: 1, day: 1 }, Date { year: 9999, month: 12, day: 31 })
  hours = Window(first, last, clock("06:00"), clock("06:00"), samples.six_am)
  largest = Order { ..samples.order("all", hours), spots: 1_000_000, audience: 4_294_967_295 }
  var lasting = release()
  lasting.last_valid_days["final"] = last.day_number()
  station = Station { ..samples.station([], []), spacing: 0 }
  expect room(largest, station, first.day_number(), lasting) == 3_652_424 * 86_400
  expect not_yet_due(largest, first.day_number(), lasting) == 4_294_966_119_077_894
}

// With an hour's spacing, the news has room for one spot a day.
fn hourly(orders: [Order], airings: [Airing]) -> Station {
  Station { ..samples.station(orders, airings), spacing: hour }
}

fn assessed(station: Station, as_of: Int) -> Progress {
  assess(station, settlement.settle(station, release()), day(as_of), release())
}

test "an order misses what's beyond its room, less what's made up" {
  airings = [airing(8, "18:00"), Airing { ..airing(9, "12:00"), replaces: "news", audience: 4_000 }]
  slot = Slot { trailer: "final", before: samples.at(12, "19:00") }
  expect assessed(hourly([Order { ..news(), spots: 5 }], airings), 9) == Progress {
    station_name: "KAAA",
    logged_through: day(9),
    owed: 36_000,
    behind: 11_000,
    outlooks: [Outlook { missed: 16_000, to_come: 20_000 }],
    requests: [Request { order_id: "news", missed: 16_000, spots: 2, seconds: 30, slot }],
  }
}

test "a later airing may free a real one for another order" {
  monday = samples.order("monday", window(8, 8, "06:00", "06:00"))
  expect assessed(hourly([news(), monday], [airing(8, "18:00")]), 8).outlooks
    == [Outlook { missed: 0, to_come: 0 }, Outlook { missed: 0, to_come: 10_000 }]
}

test "a spot that could still air within the grace isn't missed, though it's due" {
  overnight = samples.order("overnight", window(9, 9, "02:00", "06:00"))
  var station = Station { ..hourly([overnight], [airing(10, "06:01")]), grace: 2 * minute }
  expect settlement.settle(station, release()).audience_owed() == 0

  station.drop_unlogged_airings(day(9))
  progress = assessed(station, 9)
  expect (progress.missed(), progress.to_come(), progress.behind) == (0, 10_000, 10_000)
}

test "a slow station with days to spare is behind, and has missed nothing" {
  progress = assessed(samples.station([Order { ..news(), spots: 4 }], []), 10)
  expect (progress.missed(), progress.to_come(), progress.behind) == (0, 40_000, 30_000)
}

test "an order that's ahead offsets one that's behind, but only down to zero" {
  orders = [Order { ..news(), spots: 2 }, samples.order("late", window(8, 9, "23:00", "24:00"))]
  expect assessed(hourly(orders, [airing(8, "18:00")]), 9).behind == 10_000
  expect assessed(hourly(orders, [airing(8, "18:00"), airing(9, "18:00")]), 9).behind == 0
  expect assessed(hourly(orders, [airing(8, "18:00"), airing(8, "23:00")]), 8).behind == 0
}

test "a station can be behind by as much as it can owe" {
  largest = Order { ..news(), spots: 1_000_000, audience: 4_294_967_295 }
  station = samples.station(List.filled(2147, largest), [])
  expect assessed(station, 11).behind == 2147 * 4_294_967_295_000_000
  expect assessed(station, 7).behind == 0
}

// The rest knows nothing of room. It airs the days that are left, and settles the station again.

type Few = Int where 1 <= it <= 4

data DrawnOrder { evenings: Evenings, only: Trailer?, spots: Few, rate: Few }

data DrawnAiring { trailer: Trailer, billed: Few, replaces: OrderIndex?, audience: Few }

fn DrawnOrder.order(self, id: Str) -> Order {
  trailers: List<Text> = if @only is some(trailer) { [trailer.name] } else { ["teaser", "final"] }
  Order { ..@evenings.order(id, trailers, @rate), spots: @spots, audience: 2 }
}

// The log has three slots a day, at these times. Only logged ones may be replacements.
fn drawn_log(slots: [DrawnAiring?], times: [Str], as_of: Weekday) -> List<Airing> {
  var airings = List<Airing>()
  for index, slot in slots {
    drawn = slot else continue
    date = 8 + index / 3
    airings.push(Airing {
      ..airing(date, times[index % 3]),
      trailer: drawn.trailer.name,
      billed: drawn.billed,
      replaces: if date <= as_of { drawn.replaces.map(which => "{which}") } else { none },
      audience: drawn.audience,
    })
  }

  airings
}

test "no later ordinary airings leave an order owed less than it has missed" (
  drawn: [DrawnOrder; 3],
  logs: [[DrawnAiring?; 9]; 8],
  as_of: Weekday,
) {
  (spacing, grace, times) = each(
    (45 * minute, 0, ["20:00", "20:45", "21:30"]),
    (hour, 2 * minute, ["19:58", "21:00", "22:01"]),
  )
  orders = List.filled_by(drawn.size, index => drawn[index].order("{index}"))
  for slots in logs {
    whole = Station { ..samples.station(orders, drawn_log(slots, times, as_of)), spacing, grace }
    var logged = copy whole
    logged.drop_unlogged_airings(day(as_of))
    (now, later) = (settlement.settle(logged, release()), settlement.settle(whole, release()))
    for index, outlook in assessed(logged, as_of).outlooks {
      expect outlook.missed <= later.deliveries[index].owed
      expect outlook.missed + outlook.to_come == now.deliveries[index].owed
    }
  }
}

// A free replacement with a full spot's audience for each spot that we ask for.
fn asked_for(station: Station, as_of: Weekday) -> List<Airing> {
  var airings = List<Airing>(), at = samples.at(as_of + 1, "06:00")
  for request in assessed(station, as_of).requests {
    order =
      station.orders.first_where(each => each.id == request.order_id) else panic("not an order")
    slot = request.slot else panic("it's too late")
    for _ in 0..request.spots {
      airings.push(Airing {
        id: "{at}",
        at,
        seconds: request.seconds,
        trailer: slot.trailer,
        billed: 0,
        replaces: order.id,
        audience: order.audience,
      })

      at += station.spacing
    }
  }

  airings
}

type Viewers = Int where 1 <= it <= 9

// These orders share an evening, so they compete for its airings and are often equally strict.
data Rival {
  from: EveningHour,
  is_long: Bool,
  spots: Few,
  rate: Few,
  audience: Viewers,
  offers: [Viewers?; 2],  // The replacements that it has had so far.
}

data Evening { rivals: [Rival; 3], billed: [Few?; 4] }

fn Evening.station(self) -> Station {
  var station = samples.station([], [])
  for index, slot in @billed {
    billed = slot else continue
    station.airings.push(Airing {
      ..airing(8, ["20:00", "21:00", "21:30", "22:00"][index]),
      billed,
    })
  }

  for index, rival in @rivals {
    hours = window(8, 8, "{rival.from}:00", "{rival.from + 2 + Int(rival.is_long)}:00")
    station.orders.push(Order {
      ..samples.order("{index}", hours),
      spots: rival.spots,
      rate: rival.rate,
      audience: rival.audience,
    })

    for nth, offer in rival.offers {
      audience = offer else continue
      station.airings.push(Airing {
        ..airing(9, "1{index}:{3 * nth}0"),
        replaces: "{index}",
        audience,
      })
    }
  }

  station
}

test "a station with nothing to come owes nothing once it has aired all that we ask for" (
  evenings: [Evening; 16],
) {
  for evening in evenings {
    var station = evening.station()
    expect assessed(station, 10).to_come() == 0

    station.airings.append(asked_for(station, 10))
    expect settlement.settle(station, release()).audience_owed() == 0
  }
}
