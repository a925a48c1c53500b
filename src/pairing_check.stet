// Checks that a pairing leaves no demand needlessly unfilled. The search in pairing.stet isn't
// proved, so each of its answers has to pass this check, which is.

import ./pairing { Demand }

pub spec fn held(holders: [Size?], rank: Int) -> Int {
  holders.count(holder => holder is some(other) and other == rank)
}

// Demands hold only their own candidates, and no more than they asked for.
pub spec fn is_allowed(demands: [Demand], holders: [Size?]) -> Bool {
  (every airing, holder in holders {
    if holder is some(rank) {
      rank < demands.size and any candidate in demands[rank].candidates { candidate == airing }
    }
  }) and every rank, demand in demands { held(holders, rank) <= demand.spots }
}

// The other pairing gives this demand more, and costs no earlier demand anything.
pub spec fn improves(other: [Size?], holders: [Size?], rank: Int) -> Bool {
  held(other, rank) > held(holders, rank)
    and every earlier in 0..rank { held(other, earlier) >= held(holders, earlier) }
}

pub spec fn is_best(demands: [Demand], holders: [Size?]) -> Bool {
  every other: List<Size?> {
    every rank in 0..demands.size {
      if other.size == holders.size and is_allowed(demands, other) {
        not improves(other, holders, rank)
      }
    }
  }
}

// If a demand is unfilled, all its candidates are held by it or by earlier demands.
pub spec fn is_in_turn(demands: [Demand], holders: [Size?]) -> Bool {
  every rank, demand in demands {
    held(holders, rank) == demand.spots or every airing in demand.candidates {
      airing < holders.size and holders[airing] is some(holder) and holder <= rank
    }
  }
}

// No chain of moves could help an unfilled demand, except at the cost of an earlier one.
pub spec fn has_no_way_out(demands: [Demand], holders: [Size?]) -> Bool {
  any wanted_by: List<Size> { is_blocked(demands, holders, wanted_by) }
}

pub fn check(demands: [Demand], holders: [Size?]) -> Bool {
  claim if result { is_allowed(demands, holders) and is_best(demands, holders) }
  claim if result {
    is_in_turn(demands, holders) and has_no_way_out(demands, holders)
  }

  if not check_allowed(demands, holders) { return false }
  wanted_by = trace_wants(demands, holders)
  if not check_blocked(demands, holders, wanted_by) { return false }

  proof blocked_is_best(demands, holders, wanted_by)
  true
}

pub fn count_held(holders: [Size?], rank: Size) -> Size {
  claim result == held(holders, rank)

  holders.count(holder => holder is some(other) and other == rank)
}

fn check_allowed(demands: [Demand], holders: [Size?]) -> Bool {
  claim if result { is_allowed(demands, holders) }

  for airing, holder in holders {
    rank = holder else continue
    if rank >= demands.size or not demands[rank].candidates.has(airing) { return false }
  }

  every rank, demand in demands { count_held(holders, rank) <= demand.spots }
}

// An unfilled demand wants the holders of its candidates to move over, and they in turn would want
// the holders of theirs to. For each demand, this finds the first unfilled one that wants it to
// move, or gives the number of demands if none does.
fn trace_wants(demands: [Demand], holders: [Size?]) -> List<Size> {
  var wanted_by: List<Size> = List.filled(demands.size, demands.size)
  for first, demand in demands {
    if count_held(holders, first) == demand.spots { continue }

    var waiting: List<Size> = [first]
    while waiting.pop() is some(rank) {
      if wanted_by[rank] <= first { continue }
      wanted_by[rank] = first
      waiting.extend(demands[rank].candidates.filter_map(airing => holders[airing]))
    }
  }

  wanted_by
}

// Every chain of moves that an unfilled demand wants stays among it and the demands before it, and
// never reaches a free airing.
pub spec fn is_blocked(demands: [Demand], holders: [Size?], wanted_by: [Size]) -> Bool {
  wanted_by.size == demands.size and every rank, demand in demands {
    (held(holders, rank) == demand.spots or wanted_by[rank] <= rank)
      and (wanted_by[rank] == demands.size or every airing in demand.candidates {
        airing < holders.size
          and holders[airing] is some(holder)
          and holder < wanted_by.size
          and max(holder, wanted_by[holder]) <= wanted_by[rank]
      })
  }
}

fn check_blocked(demands: [Demand], holders: [Size?], wanted_by: [Size]) -> Bool {
  require wanted_by.size == demands.size
  claim if result { is_blocked(demands, holders, wanted_by) }

  for rank, demand in demands {
    first = wanted_by[rank]
    if first > rank and count_held(holders, rank) != demand.spots { return false }
    if first == demands.size { continue }

    for airing in demand.candidates {
      holder = holders[airing] else return false
      if holder > first or wanted_by[holder] > first { return false }
    }
  }

  true
}

// Counts the airings held by those of some rivals that come before `end`.
spec fn held_by_rivals(holders: [Size?], is_rival: [Bool], end: Int) -> Int {
  holders.count(holder => holder is some(rank) and rank < end and is_rival.get(rank) == true)
}

proof fn one_more_rival(holders: [Size?], is_rival: [Bool], end: Int) {
  require 0 <= end < is_rival.size
  claim held_by_rivals(holders, is_rival, end + 1)
    == held_by_rivals(holders, is_rival, end) + if is_rival[end] { held(holders, end) } else { 0 }
}

proof fn rivals_gain_in_all(
  other: [Size?],
  holders: [Size?],
  is_rival: [Bool],
  gainer: Int,
  end: Int,
) {
  require 0 <= end <= is_rival.size, gains_at_no_cost(other, holders, is_rival, gainer)
  claim held_by_rivals(other, is_rival, end)
    >= held_by_rivals(holders, is_rival, end) + Int(gainer < end)

  if end > 0 {
    rivals_gain_in_all(other, holders, is_rival, gainer, end - 1)
    one_more_rival(other, is_rival, end - 1)    // Both sides gain the same rival,
    one_more_rival(holders, is_rival, end - 1)  // which holds no less in the other.
  }
}

// The other pairing gives one of the rivals more, and none of them less.
pub spec fn gains_at_no_cost(
  other: [Size?],
  holders: [Size?],
  is_rival: [Bool],
  gainer: Int,
) -> Bool {
  is_rival.get(gainer) == true
    and held(other, gainer) > held(holders, gainer)
    and every rank in 0..is_rival.size {
      if is_rival[rank] { held(other, rank) >= held(holders, rank) }
    }
}

// If some rivals already hold every airing that the other pairing gives them, one of them can only
// gain what another loses.
pub proof fn rivals_cannot_gain(other: [Size?], holders: [Size?], is_rival: [Bool], gainer: Int) {
  require other.size == holders.size
  require every airing, taker in other {
    if taker is some(rank) and is_rival.get(rank) == true {
      holders[airing] is some(holder) and is_rival.get(holder) == true
    }
  }

  claim not gains_at_no_cost(other, holders, is_rival, gainer)

  if gains_at_no_cost(other, holders, is_rival, gainer) {
    rivals_gain_in_all(other, holders, is_rival, gainer, is_rival.size)

    // Yet the other pairing has no airing for them that they lack now.
    prove held_by_rivals(other, is_rival, is_rival.size)
      <= held_by_rivals(holders, is_rival, is_rival.size)
  }
}

// The rivals of a rank are the demands up to it that it, or an earlier one, wants to move. They
// already hold every airing that any of them could use.
proof fn cannot_improve(
  demands: [Demand],
  other: [Size?],
  holders: [Size?],
  wanted_by: [Size],
  rank: Int,
) {
  require is_blocked(demands, holders, wanted_by), 0 <= rank < demands.size
  require other.size == holders.size, is_allowed(demands, other)
  claim not improves(other, holders, rank)

  is_rival = range_list(0, rank + 1).map(rival => wanted_by[rival] <= rank)
  rivals_cannot_gain(other, holders, is_rival, rank)
}

proof fn blocked_is_best(demands: [Demand], holders: [Size?], wanted_by: [Size]) {
  require is_blocked(demands, holders, wanted_by)
  claim is_best(demands, holders)

  prove every other: List<Size?> {
    every rank in 0..demands.size {
      if other.size == holders.size and is_allowed(demands, other) {
        not improves(other, holders, rank)
      }
    }
  } by {
    cannot_improve(demands, other, holders, wanted_by, rank)
  }
}

// The demands are for the same airings, and for no more spots.
pub spec fn asks_less(fewer: [Demand], demands: [Demand]) -> Bool {
  fewer.size == demands.size and every rank, demand in demands {
    fewer[rank].spots <= demand.spots and fewer[rank].candidates == demand.candidates
  }
}

// When demands ask for less, one that's still unfilled holds no less than it did before.
pub proof fn asking_less_costs_nothing(
  demands: [Demand],
  before: [Size?],
  fewer: [Demand],
  after: [Size?],
  rank: Int,
) {
  require asks_less(fewer, demands), after.size == before.size, 0 <= rank < demands.size
  require is_allowed(demands, before), has_no_way_out(demands, before)
  require is_allowed(fewer, after), has_no_way_out(fewer, after)
  claim held(after, rank) >= min(held(before, rank), fewer[rank].spots)

  prove every wanted_before: List<Size> {
    every wanted_after: List<Size> {
      if is_blocked(demands, before, wanted_before)
          and is_blocked(fewer, after, wanted_after)
          and held(after, rank) != fewer[rank].spots {
        held(after, rank) >= held(before, rank)
      }
    }
  } by {
    unfilled_holds_no_less(demands, before, wanted_before, fewer, after, wanted_after, rank)
  }
}

// Take the rank's rivals, less those that an earlier demand already wanted to move. The others were
// full before, and together they still hold every airing that they had, so the rank can't have
// lost.
proof fn unfilled_holds_no_less(
  demands: [Demand],
  before: [Size?],
  wanted_before: [Size],
  fewer: [Demand],
  after: [Size?],
  wanted_after: [Size],
  rank: Int,
) {
  require asks_less(fewer, demands), after.size == before.size, 0 <= rank < demands.size
  require is_allowed(demands, before), is_blocked(demands, before, wanted_before)
  require is_allowed(fewer, after), is_blocked(fewer, after, wanted_after)
  require held(after, rank) != fewer[rank].spots
  claim held(after, rank) >= held(before, rank)

  is_rival = range_list(0, rank + 1)
    .map(rival => wanted_after[rival] <= rank and max(rival, wanted_before[rival]) >= rank)
  rivals_cannot_gain(before, after, is_rival, rank)
}
