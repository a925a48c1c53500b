import ./samples { airing, order, window }

test "an airing fits an order by window, length and trailer" {
  prime = order("prime", window(8, 9, "20:00", "23:00"))
  station = samples.station([], [])
  expect prime.fits(airing(8, "21:00"), station)
  expect not prime.fits(airing(8, "23:00"), station)
  expect not prime.fits(airing(10, "21:00"), station)
  expect not prime.fits(Airing { ..airing(8, "21:00"), seconds: each(15, 60) }, station)
  expect not prime.fits(Airing { ..airing(8, "21:00"), trailer: "reviews" }, station)
}

test "a station is logged to the end of the as-of day, or of its own day if that's earlier" {
  (as_of, own) = each((9, none), (9, some(9)), (9, some(10)), (11, some(9)))
  logged = [airing(8, "12:00"), airing(10, "05:59:59")]
  var station = Station {
    ..samples.station([], logged + [airing(10, "06:00"), airing(11, "12:00")]),
    logged_through: own.map(day => samples.march(day).day_number()),
  }

  station.drop_unlogged_airings(samples.march(as_of).day_number())
  expect station.airings == logged
}
