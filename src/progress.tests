import time { Date }
import ./broadcast { Window, minute }
import ./samples { clock, release, window }

fn day(in_march: Int) -> DayNumber { samples.march(in_march).day_number() }

fn news() -> Order { samples.order("news", window(8, 11, "18:00", "19:00")) }

fn teaser_news() -> Order { Order { ..news(), trailers: ["teaser"] } }

test "the days left are those after the logged one that have a valid trailer" {
  logged = [1, 7, 8, 9, 10, 11, 12].map(in_march => day(in_march))
  expect logged.map(last => days_left(news(), last, release())) == [4, 4, 3, 2, 1, 0, 0]
  expect logged.map(last => days_left(teaser_news(), last, release())) == [2, 2, 1, 0, 0, 0, 0]
}

test "room rounds each day up, and a spacing of 0 counts as one second" {
  (minutes, each_day) = each((0, 3600), (15, 4), (25, 3), (59, 2), (60, 1), (3000, 1))
  station = Station { ..samples.station([], []), spacing: minutes * minute }
  expect room(news(), station, day(8), release()) == 3 * each_day
}

test "what isn't yet due is the days left's share of the audience, rounded down" {
  three_days = Order { ..news(), window: window(8, 10, "18:00", "19:00"), spots: 2 }
  expect [7, 8, 9, 10].map(last => not_yet_due(three_days, day(last), release()))
    == [20_000, 13_333, 6_666, 0]
  expect not_yet_due(teaser_news(), day(8), release()) == 5_000
}

test "an order whose trailers expired before it began has no room, and is all due" {
  hopeless = Order { ..teaser_news(), window: window(10, 11, "18:00", "19:00") }
  expect room(hopeless, samples.station([], []), day(1), release()) == 0
  expect not_yet_due(hopeless, day(1), release()) == 0
}

test "the largest order, over the whole calendar, is measured exactly" {
  (first, last) = (Date { year: 0, month: 1, day: 1 }, Date { year: 9999, month: 12, day: 31 })
  hours = Window(first, last, clock("06:00"), clock("06:00"), samples.six_am)
  largest = Order { ..samples.order("all", hours), spots: 1_000_000, audience: 4_294_967_295 }
  var lasting = release()
  lasting.last_valid_days["final"] = last.day_number()
  station = Station { ..samples.station([], []), spacing: 0 }
  expect room(largest, station, first.day_number(), lasting) == 3_652_424 * 86_400
  expect not_yet_due(largest, first.day_number(), lasting) == 4_294_966_119_077_894
}
