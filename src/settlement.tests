import ./campaign { Airing, Audience, Cents, Order }
import ./samples { airing, prime, window }
import ./screening { Fault }
import ./statement { Delivery, Line, Verdict }

fn anytime() -> Order { samples.order("anytime", window(8, 11, "06:00", "06:00")) }

fn settled(orders: [Order], airings: [Airing]) -> Statement {
  settle(samples.station(orders, airings), samples.release())
}

fn verdicts(orders: [Order], airings: [Airing]) -> List<Verdict> {
  settled(orders, airings).lines.map(line => line.verdict)
}

test "the stricter order gets an airing that both fit, even if the other pays more" {
  dear = Order { ..anytime(), rate: 5000_00 }
  expect verdicts([dear, prime()], [airing(8, "21:00")]) == [:fills(1)]
  expect verdicts([prime(), dear], [airing(8, "21:00")]) == [:fills(0)]
}

test "an order for one trailer is stricter than an order for either" {
  final_only = Order { ..prime(), id: "final only", trailers: ["final"] }
  expect verdicts([prime(), final_only], [airing(8, "21:00")]) == [:fills(1)]
}

test "the days after an order's trailers expire don't make it more flexible" {
  three_days = samples.order("three days", window(9, 11, "20:00", "23:00"))
  four_days = samples.order("teaser only", window(9, 12, "20:00", "23:00"))
  orders = [three_days, Order { ..four_days, trailers: ["teaser"] }]
  expect verdicts(orders, [Airing { ..airing(9, "21:00"), trailer: "teaser" }]) == [:fills(1)]
}

test "a trailer that expired before an order began doesn't make it more flexible" {
  var release = samples.release()
  release.last_valid_days["reviews"] = samples.march(12).day_number()
  with_teaser = samples.order("final or teaser", window(10, 11, "20:00", "23:00"))
  with_reviews = Order { ..with_teaser, id: "final or reviews", trailers: ["final", "reviews"] }
  station = samples.station([with_reviews, with_teaser], [airing(10, "21:00")])
  expect settle(station, release).lines[0].verdict == :fills(1)
}

test "a stricter order leaves an airing to a flexible one if it has another" {
  evening = samples.order("evening", window(8, 8, "16:00", "21:00"))
  expect verdicts([prime(), evening], [airing(8, "20:30"), airing(8, "22:00")])
    == [:fills(1), :fills(0)]
}

test "a flexible order loses an airing so that one stricter order can make room for another" {
  evening = samples.order("evening", window(8, 8, "16:00", "21:00"))
  expect verdicts([anytime(), prime(), evening], [airing(8, "20:30"), airing(8, "22:00")])
    == [:fills(2), :fills(1)]
}

test "an airing is paid the rate or what was billed, whichever is less" {
  airings = [
    Airing { ..airing(8, "20:00"), billed: 1200_01 },
    Airing { ..airing(8, "21:00"), billed: 900_00 },
  ]
  statement = settled([Order { ..prime(), spots: 2 }], airings)
  expect (statement.payable(), statement.disputed(), statement.audience_owed())
    == (1900_00, 200_01, 0)
}

test "airings that fit two orders go to the ones whose rates were billed" {
  orders = [prime(), Order { ..anytime(), rate: 400_00 }]
  (first, second) = each((400_00, 1000_00), (1000_00, 400_00))
  airings = [
    Airing { ..airing(8, "20:00"), billed: first },
    Airing { ..airing(8, "21:00"), billed: second },
  ]
  expect settled(orders, airings).disputed() == 0
}

test "a spot that aired as ordered counts in full, even after the opening or with few viewers" {
  late = samples.order("late", window(12, 12, "18:00", "23:00"))
  expect settled([late], [Airing { ..airing(12, "22:00"), audience: 1 }]) == Statement {
    lines: [Line { verdict: :fills(0), payable: 1000_00, disputed: 0 }],
    deliveries: [Delivery { aired: 1, made_up: 0, owed: 0 }],
  }
}

test "airings beyond the orders are disputed" {
  airings = [airing(8, "12:00"), airing(8, "20:00"), airing(8, "21:00")]
  expect verdicts([prime()], airings) == [:unordered, :fills(0), :surplus]
  expect settled([prime()], airings).disputed() == 2000_00
}

test "an expired trailer earns nothing, though the order lists it" {
  expect settled([anytime()], [Airing { ..airing(10, "20:00"), trailer: "teaser" }]) == Statement {
    lines: [Line { verdict: :faulty(:expired), payable: 0, disputed: 1000_00 }],
    deliveries: [Delivery { aired: 0, made_up: 0, owed: 10_000 }],
  }
}

test "a station that aired nothing owes the whole audience" {
  expect settled([prime(), Order { ..anytime(), spots: 3 }], []).audience_owed() == 40_000
}

fn replacement(day: Int, order_id: Str, audience: Audience) -> Airing {
  Airing { ..airing(day, "20:00"), replaces: order_id, audience }
}

test "a replacement makes up for a missed spot as far as its audience goes" {
  expect settled([prime()], [replacement(10, "prime", 7_500)]) == Statement {
    lines: [Line { verdict: :makes_good(0, 7_500), payable: 750_00, disputed: 250_00 }],
    deliveries: [Delivery { aired: 0, made_up: 7_500, owed: 2_500 }],
  }
}

test "a replacement for a spot that wasn't missed is disputed" {
  airings = [airing(8, "20:00"), replacement(10, "prime", 10_000)]
  expect verdicts([prime()], airings) == [:fills(0), :not_needed(0)]
}

test "a replacement serves only the order that it names" {
  expect verdicts([anytime(), prime()], [replacement(10, "prime", 10_000)])
    == [:makes_good(1, 10_000)]
  expect verdicts([anytime()], [replacement(10, "prime", 10_000)]) == [:replaces_nothing]
}

test "a replacement has to be in date, well spaced and before the opening" {
  airings = [
    Airing { ..replacement(10, "prime", 10_000), trailer: "teaser" },
    airing(11, "19:50"),
    replacement(11, "prime", 10_000),
    replacement(12, "prime", 10_000),
  ]
  expect verdicts([prime()], airings)
    == [:faulty(:expired), :unordered, :faulty(:too_close), :refused(:after_opening)]
}

fn last_year(offered: Airing) -> Airing { Airing { ..offered, at: offered.at - 365 * 86_400 } }

test "an unknown or expired trailer is judged before a replacement is too early" {
  var release = samples.release()
  release.last_valid_days["old"] = samples.march(10).day_number() - 366
  (trailer, fault) = each(("other", Fault.unknown_trailer), ("old", Fault.expired))
  early = Airing { ..last_year(replacement(10, "prime", 10_000)), trailer }
  expect settle(samples.station([prime()], [early]), release).lines[0].verdict == :faulty(fault)
}

fn billed_at(billed: Cents) -> Airing { Airing { ..airing(8, "20:00"), billed } }

test "a stricter order with no replacement keeps an airing, however little was billed" {
  expect verdicts([anytime(), prime()], [billed_at(each(0, 400_00, 999_99))]) == [:fills(1)]
}

test "a stricter order gives way only if replacements cover it in full" {
  orders = [prime(), anytime()]
  expect verdicts(orders, [billed_at(999_99), replacement(10, "prime", 10_000)])
    == [:fills(1), :makes_good(0, 10_000)]
  expect verdicts(orders, [billed_at(each(999_99, 1000_00)), replacement(10, "prime", 9_999)])
    == [:fills(0), :not_needed(0)]
}

test "a replacement that's too early doesn't make a stricter order give way" {
  airings = [last_year(replacement(10, "prime", 10_000)), billed_at(999_99)]
  expect verdicts([prime(), anytime()], airings) == [:refused(:too_early), :fills(0)]
}

test "a covered order keeps an airing that's billed at its rate or more" {
  airings = [billed_at(each(1000_00, 1000_01)), replacement(10, "prime", 10_000)]
  expect verdicts([prime(), anytime()], airings) == [:fills(0), :not_needed(0)]
}

test "a covered order keeps no more billed airings than it has spots" {
  airings = [airing(8, "20:00"), airing(8, "21:00"), replacement(10, "prime", 10_000)]
  expect settled([prime(), anytime()], airings).deliveries.map(delivery => delivery.aired) == [1, 1]
}

test "one billed airing keeps each order that it fits from waiting" {
  evening = samples.order("evening", window(8, 8, "16:00", "21:00"))
  airings = [
    Airing { ..airing(8, "17:00"), billed: 400_00 },
    airing(8, "20:00"),
    replacement(10, "prime", 10_000),
    replacement(11, "evening", 10_000),
  ]
  expect verdicts([prime(), evening, anytime()], airings)
    == [:fills(1), :fills(0), :not_needed(0), :not_needed(1)]
}

test "a covered spot that doesn't wait still comes after an equally strict one" {
  twin = Order { ..prime(), id: "twin", rate: 400_00 }
  expect verdicts([prime(), twin], [airing(8, "20:00"), replacement(10, "prime", 10_000)])
    == [:fills(1), :makes_good(0, 10_000)]
}

test "of two equal orders, the one with a replacement is the one that was missed" {
  orders = [prime(), Order { ..prime(), id: "twin" }]
  expect verdicts(orders, [airing(8, "20:00"), replacement(10, "prime", 5_000)])
    == [:fills(1), :makes_good(0, 5_000)]
}

test "a free replacement doesn't push out the one that was billed" {
  airings = [
    Airing { ..replacement(9, "prime", 10_000), billed: 0 },
    replacement(10, "prime", 10_000),
  ]
  expect verdicts([prime()], airings) == [:not_needed(0), :makes_good(0, 10_000)]
}

test "of replacements that are billed alike, the one with the larger audience is used" {
  airings = [replacement(9, "prime", 4_000), replacement(10, "prime", 10_000)]
  expect verdicts([prime()], airings) == [:not_needed(0), :makes_good(0, 10_000)]
}

test "the replacement that's billed more is used first, even with the smaller audience" {
  airings = [
    Airing { ..replacement(9, "prime", 10_000), billed: 999_99 },
    replacement(10, "prime", 4_000),
  ]
  expect verdicts([prime()], airings) == [:makes_good(0, 6_000), :makes_good(0, 4_000)]
}

fn verdicts_with_grace(orders: [Order], airings: [Airing]) -> List<Verdict> {
  station = Station { ..samples.station(orders, airings), grace: 120 }
  settle(station, samples.release()).lines.map(line => line.verdict)
}

test "within the grace, a trailer is judged by the day on which it really aired" {
  overnight = samples.order("overnight", window(9, 9, "02:00", "06:00"))
  morning = samples.order("morning", window(10, 10, "06:00", "09:00"))
  expect verdicts_with_grace([overnight], [Airing { ..airing(10, "06:00"), trailer: "teaser" }])
    == [:faulty(:expired)]
  expect verdicts_with_grace([morning], [Airing { ..airing(10, "05:59"), trailer: "teaser" }])
    == [:fills(0)]
}

test "the grace makes no order less strict, though it adds more to one with more days" {
  four_days = samples.order("40 minutes", window(8, 11, "20:00", "20:10"))
  one_day = samples.order("41 minutes", window(8, 8, "20:00", "20:41"))
  expect verdicts_with_grace([one_day, four_days], [airing(8, each("19:59", "20:05"))])
    == [:fills(1)]
}

test "an airing within the grace may still be too soon, or left over" {
  airings = [airing(8, "19:58"), airing(8, "19:59"), Airing { ..airing(8, "21:00"), billed: 0 }]
  expect verdicts_with_grace([prime()], airings) == [:fills(0), :faulty(:too_close), :surplus]
  expect verdicts_with_grace([prime()], [airing(8, "19:58"), airing(8, "23:00")]).has(:surplus)
}
