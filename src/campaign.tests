import ./samples { airing, order, six_am, window }

test "an airing fits an order by window, length and trailer" {
  prime = order("prime", window(8, 9, "20:00", "23:00"))
  expect prime.fits(airing(8, "21:00"), six_am)
  expect not prime.fits(airing(8, "23:00"), six_am)
  expect not prime.fits(airing(10, "21:00"), six_am)
  expect not prime.fits(Airing { ..airing(8, "21:00"), seconds: each(15, 60) }, six_am)
  expect not prime.fits(Airing { ..airing(8, "21:00"), trailer: "reviews" }, six_am)
}
