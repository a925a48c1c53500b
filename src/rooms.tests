import ./broadcast { hour, minute }
import ./campaign { Airing }
import ./draws { GraceMinutes, Trailer, Weekday }
import ./samples { airing, day, news, release, teaser_news, window }

test "room rounds each day up, and a spacing of 0 counts as one second" {
  (minutes, each_day) = each((0, 3600), (15, 4), (25, 3), (59, 2), (60, 1), (3000, 1))
  station = Station { ..samples.station([], []), spacing: minutes * minute }
  expect room(news(), station, day(8), release()) == 3 * each_day
}

fn room_with_grace(order: Order, logged: Int, spacing: Size = hour) -> Int {
  station = Station { ..samples.station([], []), spacing, grace: 2 * minute }
  room(order, station, day(logged), release())
}

test "room counts the grace at both ends of the hours" {
  (minutes, each_day) = each((0, 3840), (15, 5), (60, 2), (63, 2), (64, 1))
  expect room_with_grace(news(), 8, minutes * minute) == 3 * each_day
  expect room_with_grace(news(), 11, minutes * minute) == 0
}

test "a logged day has room if its grace reaches into the next, and its trailer lasts" {
  overnight = samples.order("overnight", window(9, 9, "02:00", each("05:59", "06:00")))
  expect [8, 9, 10].map(logged => room_with_grace(overnight, logged)) == [5, 1, 0]
  expect room_with_grace(Order { ..overnight, trailers: ["teaser"] }, 9) == 0
}

test "a day with no valid trailer has room if its grace begins before the expiry" {
  morning = Order { ..teaser_news(), window: window(10, 11, "06:00", "09:00") }
  expect [8, 9].map(logged => room_with_grace(morning, logged)) == [1, 0]
}

test "grace that overlaps another day's hours is counted once" {
  anytime = samples.order("anytime", window(8, 10, "06:00", "06:00"))
  expect [6, 7, 9, 10, 11].map(logged => room_with_grace(anytime, logged)) == [73, 73, 25, 1, 0]
}

// Seconds into a broadcast day, mostly near its ends.
const edges: [Int] = [0, 60, 300, 3600, 86_100, 86_340, 86_400]

type Edge = Int where 0 <= it < 6

data EdgeOrder { days: (Weekday, Weekday), edges: (Edge, Edge), trailer: Trailer }

fn EdgeOrder.order(self) -> Order {
  hours = Window {
    first_day: day(min(@days.0, @days.1)),
    last_day: day(max(@days.0, @days.1)),
    from: edges[min(@edges.0, @edges.1)],
    to: edges[max(@edges.0, @edges.1) + 1],
  }

  Order { ..samples.order("edge", hours), trailers: [@trailer.name] }
}

// Airs a spot at every minute after the logged day at which one could earn, and counts them.
fn most_that_air(order: Order, station: Station, logged: Int) -> Int {
  var spot = Airing { ..airing(logged + 1, "06:00"), trailer: order.trailers[0] }, count = 0
  expires = samples.at(if spot.trailer == "teaser" { 10 } else { 13 }, "06:00")
  while spot.at < expires {
    fits = order.fits(spot, station)
    count += Int(fits)
    spot.at += if fits { station.spacing } else { minute }
  }

  count
}

test "no more spots can air than there's room for, and a minute apart they fill it" (
  drawn: EdgeOrder,
  grace: GraceMinutes,
) {
  order = drawn.order()
  for logged in 6..=11 {
    for spacing in [minute, 7 * minute, hour] {
      station = Station { ..samples.station([], []), spacing, grace: grace * minute }
      spare = room(order, station, day(logged), release()) - most_that_air(order, station, logged)
      expect if spacing == minute { spare == 0 } else { spare >= 0 }
    }
  }
}
