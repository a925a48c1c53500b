pub fn one_spot(candidates: [Size], rate: Cents = 100) -> Demand {
  Demand { spots: 1, rate, candidates }
}

test "an earlier demand wins the only airing" {
  expect pair([one_spot([0]), one_spot([0], rate: 900)], [900]) == [0]
}

test "an earlier demand moves over if that fills a later one" {
  demands = [one_spot([0, 1]), one_spot([1, 2]), one_spot([0])]
  expect pair(demands, [100, 100, 100]) == [2, 0, 1]
}

test "airings go to the orders whose rates they were billed at" {
  demands = [one_spot([0, 1], rate: 900), one_spot([0, 1], rate: 300)]
  expect pair(demands, [300, 900]) == [1, 0]
}

test "a free bonus spot doesn't push out the one that was billed" {
  expect pair([one_spot([0, 1])], [0, 100]) == [none, 0]
}

test "of airings that are alike, the last is the one left over" {
  expect pair([Demand { spots: 2, rate: 100, candidates: [0, 1, 2] }], [100, 100, 100])
    == [0, 0, none]
}

test "there may be nothing to pair" {
  expect pair([], [100]) == [none]
  expect pair([one_spot([])], []).is_empty()
}

// How many airings each demand has, and then the amount paid. A greater score is better.
fn score(demands: [Demand], billed: [Cents], holders: [Size?]) -> List<Int> {
  var totals = List.filled(demands.size + 1, 0)
  for airing, holder in holders {
    rank = holder else continue
    totals[rank] += 1
    totals[demands.size] += min(billed[airing], demands[rank].rate)
  }

  totals
}

// Tries every pairing that starts with `chosen`.
fn best_score(demands: [Demand], billed: [Cents], chosen: List<Size?>) -> List<Int> {
  if chosen.size == billed.size { return score(demands, billed, chosen) }

  var best = best_score(demands, billed, chosen + [none])
  for rank, demand in demands {
    if demand.candidates.has(chosen.size) and chosen.count(h => h == rank) < demand.spots {
      other = best_score(demands, billed, chosen + [rank])
      if best < other { best = other }
    }
  }

  best
}

type Few = Int where 1 <= it <= 3
data DrawnDemand { spots: Few, rate: Few, fits: [Bool; 5] }

test "no other pairing is better" (drawn: [DrawnDemand; 4], prices: [Few; 5]) {
  airings: List<Size> = [0, 1, 2, 3, 4]
  demands = drawn.map(d => Demand {
    spots: d.spots,
    rate: d.rate,
    candidates: airings.filter(a => d.fits[a]),
  })

  billed = prices.map(price => Cents(price))
  expect score(demands, billed, pair(demands, billed)) == best_score(demands, billed, [])
}
