# Notes

## Open questions
None.

## Rules that must always hold
1. An airing fulfills at most one order, and only one that it fits. Outside an order's hours, it fits only
   within its own station's grace, and only if it's billed at that order's rate. No order gets more spots
   than we bought.
2. A flexible order never takes an airing that leaves a stricter order needlessly unfilled. Only
   the spots that may wait, as README.md counts them, give way.
3. A trailer aired after its last valid date earns nothing: no money, no order and no audience.
4. Payable and disputed cents add up to the bill, and neither is negative.
5. We never pay for two airings on one station that are closer together than its minimum spacing.
6. We never pay more than the ordered rate, and we pay for replacements only as far as they deliver
   missed audience before opening night.
7. Missed and to come add up to the audience owed, and neither is negative. We never chase audience that
   could still air as ordered: unless the clocks change, no later ordinary airings leave an order owed less
   than `--as-of` showed as missed.
8. With `--as-of`, a valid row for an airing after its station's logged-through day changes nothing.
9. A replacement that airs as asked, after the `--as-of` day, is never turned down for its length or its
   trailer, or for being late, though it can be too early. A station with nothing to come owes nothing once
   it has aired all the spots that we ask for, as sound replacements with a full spot's audience each.
10. A placeholder, or a spelling of a heading that README.md allows, gives exactly the answer that a blank
    or the usual spelling would.
11. No total in a report overflows, for any campaign that we accept.

## Other rules
### Pairing
- A trailer that expired before an order began doesn't count toward its strictness. If two orders tie on
  what can still fill them, their expired days and then their expired trailers are counted after all.
- Of equally strict spots that are both covered or both not, the one with less replacement audience on offer
  is filled first, then the one with the higher rate, and then the one whose order's id sorts first.
- Once it's settled how many spots each order gets, airings are paired so as to pay the most. So a free
  bonus spot doesn't push out a billed one.
- An unpaid airing counts for spacing, whichever orders it fits, since viewers saw it. So with 15 minutes'
  spacing, of 20:00, 20:10 and 20:20 only the first can be paid. Of two airings at the same second, the one
  whose id sorts later is too soon, even with a spacing of 0.
- The grace is measured on the station's clock, like the hours, whatever `daylight_saving` says. Where it
  reaches into another broadcast day, the day on which a spot really aired decides whether its trailer had
  expired and whether `--as-of` leaves it out (rules 3 and 8).
- A spot that isn't in the logs is owed, even if its station's log wasn't given.

### Replacements
- A replacement serves only the order that it names, and only by its audience, even if it fits a window.
- A replacement's reason is the first that applies of: an unknown or expired trailer, spacing, an unknown
  order, too late or too early, its length, a trailer that wasn't ordered, and no audience.
- Replacements are used from the highest billed down, then by the larger audience. What one earns but
  wasn't billed for goes to the others that count for the same order. Shares round down to a cent.
  So one with a single viewer is paid in full if a free one makes up the rest.

### Mid-campaign
- An order's room is counted day by day. Each day's hours are widened by the grace, and count as far as they
  fall after the logged-through day and before the order's trailers expire. They're divided by the spacing,
  and rounded up. So a logged day whose grace reaches into the next still has room. Hours that meet the next
  day's are one stretch, which is counted 24 hours at a time. A spacing of 0 counts as one second, and clock
  changes and other airings are ignored.
- Missed is worked out as if every order had its room in later airings that fit it alone. Those may free a
  real airing for another order, but only real ones decide how many spots may wait.
- Behind is never below zero, and its total is the sum of the stations'. Each order's share of audience for
  its days left is rounded down. Only days on which one of its trailers is valid count, and grace adds none.
- We ask for as many replacements as cover the missed audience, with the trailer that stays valid longest
  of those that one could use on the day after the `--as-of` day, and then the first by name.

### Input
- An unknown station, an unknown trailer in an order, or a repeated id stops the run. So does a bad
  `logged_through`, even without `--as-of`.
- Spaces and tabs around a cell are dropped before it's compared with a placeholder or an order's id. The
  only no-break space is U+00A0. A row that holds nothing but placeholders is skipped, like a blank one.
- The order of rows and of log files makes no difference.
