# Notes

## Open questions
None.

## Rules that must always hold
1. An airing fulfills at most one order, and only one that it fits. No order gets more spots than we bought.
2. A flexible order never takes an airing that leaves a stricter order needlessly unfilled. Only
   the spots that may wait, as README.md counts them, give way.
3. A trailer aired after its last valid date earns nothing: no money, no order and no audience.
4. Payable and disputed cents add up to the bill, and neither is negative.
5. We never pay for two airings on one station that are closer together than its minimum spacing.
6. We never pay more than the ordered rate, and we pay for replacements only as far as they deliver
   missed audience before opening night.
7. We never chase audience that could still air as ordered. Unless the clocks change, no later ordinary
   airings leave an order owed less than `--as-of` showed as missed.
8. Missed and to come add up to the audience owed, and neither is negative.
9. With `--as-of`, a valid row for an airing after its station's logged-through day changes nothing.
10. A replacement that airs as asked, after the `--as-of` day, is never turned down for its length or its
    trailer, or for being late. It can be too early.
11. An airing outside an order's hours fills it only within the station's grace, and only if it's billed at
    that order's rate.
12. A station's grace changes nothing for the others, and a grace of 0 changes nothing at all.
13. A station with nothing to come owes nothing once it has aired all the spots that we ask for, as sound
    replacements with a full spot's audience each.
14. A placeholder, or a spelling of a heading that README.md allows, gives exactly the answer that a blank
    or the usual spelling would.
15. No total in a report overflows, for any campaign that we accept.

## Other rules
- The stricter of two orders is the one with less airtime to choose from, and then the one that accepts
  fewer trailers. Days after all of an order's trailers have expired don't count, and nor does a trailer
  that expired before the order began. If that leaves a tie, they're counted after all.
- Of equally strict spots, those that replacements cover in full are filled after the others. Next, the one
  with less replacement audience on offer is filled first, then the one with the higher rate, and then the
  one whose order's id sorts first. The bill doesn't break the tie.
- An unpaid airing counts for spacing, since viewers saw it. Spacing is judged from the log alone, and
  the later of two close airings is the one disputed, whichever orders they fit. So with 15 minutes'
  spacing, of 20:00, 20:10 and 20:20 only the first can be paid.
- Only the spacing decides whether a spot is too soon, even if the one before it hasn't ended.
- `daylight_saving` marks are taken on trust. A blank cell, or a missing or unrecognized column, means no.
- A trailer's last valid date is a broadcast day, so one that's valid through Thursday still earns at
  01:00 on Friday morning.
- Where the grace reaches into another broadcast day, the day on which a spot really aired decides whether
  its trailer had expired and whether `--as-of` leaves it out (rules 3 and 9).
- The grace is measured on the station's clock, like the hours, whatever `daylight_saving` says.
- Audience isn't guaranteed for a spot that aired as ordered. It counts in full, even if its window runs
  on past the opening. Only replacements are judged by their audience.
- A replacement with too small an audience earns its share: 60% of the audience earns up to 60% of the
  rate, and 40% is still owed.
- Once it's settled how many spots each order gets, airings are paired so as to pay the most. So a free
  bonus spot doesn't push out a billed one.
- A replacement serves only the order that it names, and only by its audience, even if it fits a window.
  It may air before the spot that it replaces, by up to 28 broadcast days before its order's first.
- A replacement's reason is the first that applies of: an unknown or expired trailer, spacing, an unknown
  order, too late or too early, its length, a trailer that wasn't ordered, and no audience.
- A replacement may use another valid trailer once all of its order's trailers have expired.
- A replacement with a blank or zero audience earns nothing.
- Replacements are used from the highest billed down, then by the larger audience. What one earns but
  wasn't billed for goes to the others that count for the same order. Shares round down to a cent.
  So one with a single viewer is paid in full if a free one makes up the rest.
- Of two airings at the same second, the one whose id sorts later is too close, even with a spacing of 0.
- A spot that isn't in the logs is owed, even if its window is still to come or its station's log wasn't
  given. `--as-of` splits what's owed into missed and to come.
- With `--as-of DATE`, a station is logged through that broadcast day, or through its `logged_through` if
  that's earlier. Later airings are checked for bad input, then left out. A bad `logged_through` stops
  the run even without the option.
- An order's usable days are those on which one of its trailers is valid, and those after the
  logged-through day are left. Its room is its daily hours divided by the spacing, rounded up, times its
  usable days left. A spacing of 0 counts as one second, and clock changes and other airings are ignored.
- Room counts the grace too (rule 7). Each day's hours are widened by it, and count as far as they fall after
  the logged-through day and before the order's trailers expire. So a logged day whose grace reaches into
  the next still has room. Hours that then meet are one stretch, which is counted 24 hours at a time.
  The grace adds no usable day, so it doesn't change what isn't yet due.
- Missed is what an order would be owed if every order also had its room in later airings that fit it
  alone. Those may free a real airing for another order, but only real ones decide how many spots may wait.
- Behind is a station's audience owed less what isn't yet due, or zero. For each order, that's its whole
  audience times the share of its usable days that are left, rounded down. The total sums the stations'.
- We ask for as many replacements as cover the missed audience, with the trailer that stays valid longest
  of those that one could use on the day after DATE, and then the first by name. They have to air before
  the opening and before that trailer expires. It's too late if there's no such trailer, or if that day
  doesn't start before the opening. The list gives no earliest day, even if the next would be too early.
- An unknown trailer or `replaces` in a log is disputed. An unknown station, an unknown trailer in an
  order, or a repeated id stops the run.
- Spaces and tabs around a cell are dropped before it's compared with a placeholder or an order's id. The
  only no-break space is U+00A0. A row that holds nothing but placeholders is skipped, like a blank one.
- An order has to begin before the opening, and its hours can't cross the start of a broadcast day.
- A time after the year 9999, such as 24:00 on 9999-12-31, stops the run.
- The order of rows and of log files makes no difference.
- A spot costs at most 42,949,672.95 and has at most 4,294,967,295 viewers, and an order has at most a
  million spots. Nothing is negative. With the limit on a campaign's viewers, these keep the arithmetic exact.
  Airings have no limit, but it would take over two billion at the highest price to overflow the bill.
