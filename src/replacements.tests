import ./samples { airing, prime, six_am, window }

fn offer(audience: Audience, billed: Cents = 1000_00) -> Airing {
  Airing { ..airing(9, "12:00"), replaces: "prime", audience, billed }
}

fn objection(offered: Airing, order: Order) -> Objection? {
  find_objection(offered, order, six_am, samples.release())
}

fn awards(order: Order, missed: Size, offers: [Airing]) -> List<(Int, Int)> {
  award(order, missed, offers).map(given => (Int(given.audience), Int(given.payable)))
}

test "a replacement has to start before the opening" {
  expect objection(Airing { ..offer(1), at: samples.at(12, "18:59:59") }, prime()) is none
  expect objection(Airing { ..offer(1), at: samples.at(12, "19:00") }, prime()) == :after_opening
}

test "too early is judged from the order's first day, and before the other objections" {
  order = Order { ..prime(), window: window(29, 31, "20:00", "23:00") }
  earliest = Airing { ..offer(1), at: samples.at(1, "06:00") }
  expect objection(earliest, order) is none

  early = Airing { ..earliest, at: earliest.at - 1 }
  expect objection(
    each(early, Airing { ..early, seconds: 15, trailer: "reviews", audience: 0 }),
    order,
  ) == :too_early
}

test "a replacement needs the ordered length and an audience" {
  expect objection(Airing { ..offer(1), seconds: each(15, 60) }, prime()) == :wrong_length
  expect objection(offer(0), prime()) == :no_audience
}

test "another trailer will do only once the ordered ones have expired" {
  teaser = Order { ..prime(), trailers: ["teaser"] }
  expect objection(Airing { ..offer(1), at: samples.at(10, "05:59") }, teaser) == :wrong_trailer
  expect objection(Airing { ..offer(1), at: samples.at(10, "06:00") }, teaser) is none
}

test "another trailer won't do while any one of the ordered ones is valid" {
  either = Order { ..prime(), trailers: each(["teaser", "final"], ["final", "teaser"]) }
  other = Airing { ..offer(1), at: samples.at(11, "12:00"), trailer: "reviews" }
  expect objection(other, either) == :wrong_trailer
}

test "a smaller audience earns its share, rounded down" {
  expect awards(prime(), 1, [offer(6_000)]) == [(6_000, 600_00)]
  expect awards(Order { ..prime(), audience: 3 }, 1, [offer(2)]) == [(2, 666_66)]
}

test "two small spots can make up for one, however the price is split" {
  expect awards(prime(), 1, [offer(6_000), offer(6_000, billed: 0)])
    == [(6_000, 1000_00), (4_000, 0)]
  expect awards(prime(), 1, [offer(6_000, 500_00), offer(6_000, 500_00)])
    == [(6_000, 500_00), (4_000, 500_00)]
}

test "one large spot can't make up for two" {
  expect awards(Order { ..prime(), spots: 2 }, 2, [offer(50_000, 2000_00)]) == [(10_000, 1000_00)]
}

test "nothing is earned once nothing is missing" {
  expect awards(prime(), 0, [offer(10_000)]) == [(0, 0)]
  expect awards(prime(), 1, [offer(10_000, 5), offer(10_000)]) == [(10_000, 5), (0, 0)]
}

test "a credit falls on the spot whose audience was short" {
  expect awards(Order { ..prime(), spots: 2 }, 2, [offer(6_000), offer(10_000, 900_00)])
    == [(6_000, 700_00), (10_000, 900_00)]
}

test "the largest figures don't overflow" {
  most = (1 << 32) - 1
  order = Order { ..prime(), spots: 1_000_000, rate: most, audience: most }
  expect awards(order, 1_000_000, [offer(most, most), offer(most, most)])
    == [(most, most), (most, most)]
}

// The trailer and the deadline to ask for, if "reviews" is valid through a given day.
fn asked(trailers: [Text], as_of: Int, reviews_through: Int = 12) -> Slot? {
  var release = samples.release()
  release.last_valid_days["reviews"] = samples.march(reviews_through).day_number()
  request(Order { ..prime(), trailers }, 1, samples.march(as_of).day_number(), six_am, release).slot
}

test "we ask for an ordered trailer while one is valid, and only until it expires" {
  expect asked(["teaser"], 8) == Slot { trailer: "teaser", before: samples.at(10, "06:00") }
  expect asked(["teaser"], 9) == Slot { trailer: "final", before: samples.at(12, "19:00") }
}

test "we ask for the trailer that stays valid longest, and then the first by name" {
  trailers: List<Text> = each(["teaser", "reviews", "final"], ["teaser"])
  expect asked(trailers, 9, reviews_through: 13)?.trailer == "reviews"
  expect asked(trailers, 9, reviews_through: 12)?.trailer == "final"
}

test "it's too late to ask once every trailer has expired, or the film has opened" {
  var release = samples.release()
  release.last_valid_days["final"] = samples.march(10).day_number()
  expect request(prime(), 1, samples.march(10).day_number(), six_am, release).slot is none
  expect asked(["reviews"], 11, reviews_through: 20) is not none
  expect asked(["reviews"], 12, reviews_through: 20) is none
}
