# Notes

## Open questions
- **Should the bill also break ties between equally strict orders?** Today it doesn't. If orders at
  2,500.00 and 400.00 share a window, and only the first has a replacement, even for one viewer, an
  airing that's billed 2,500.00 fills the second, and we request a credit of 2,100.00. With no
  replacement, an airing that's billed 400.00 fills the first, and the second's audience is owed.
- **Should a doubtful `daylight_saving` stop the run?** Today a blank cell or a missing or misspelled
  column means no. So if 20:00 says `yes` and 20:05 is blank, they count as 65 minutes apart, and both are paid.
- **Is a spot that starts before the last one has ended too soon?** Today only the spacing decides. With a
  spacing of 0, 30-second spots at 21:00:00 and 21:00:05 are both paid.
- **Should a tiny replacement be paid for a free one's audience?** Today it is. One with a single viewer
  that's billed 2,500.00 is paid in full if a free one makes up the rest. Otherwise we'd request a credit
  whenever a station bills one of two small spots and runs the other free.

## Rules that must always hold
1. An airing fulfills at most one order, and only one that it fits. No order gets more spots than we bought.
2. A flexible order never takes an airing that leaves a stricter order needlessly unfilled. Only
   the spots that may wait, as README.md counts them, give way.
3. A trailer aired after its last valid date earns nothing: no money, no order and no audience.
4. Payable and disputed cents add up to the bill, and neither is negative.
5. We never pay for two airings on one station that are closer together than its minimum spacing.
6. We never pay more than the ordered rate, and we pay for replacements only as far as they deliver
   missed audience before opening night.

## Other rules
- The stricter of two orders is the one with less airtime to choose from, and then the one that accepts
  fewer trailers. Days after all of an order's trailers have expired don't count, and nor does a trailer
  that expired before the order began. If that leaves a tie, they're counted after all.
- Of equally strict spots, the one with less replacement audience on offer is filled first, then the
  one with the higher rate, and then the one whose order's id sorts first.
- An unpaid airing counts for spacing, since viewers saw it. Spacing is judged from the log alone, and
  the later of two close airings is the one disputed, whichever orders they fit. So with 15 minutes'
  spacing, of 20:00, 20:10 and 20:20 only the first can be paid.
- A trailer's last valid date is a broadcast day, so one that's valid through Thursday still earns at
  01:00 on Friday morning.
- Audience isn't guaranteed for a spot that aired as ordered. It counts in full, even if its window runs
  on past the opening. Only replacements are judged by their audience.
- A replacement with too small an audience earns its share: 60% of the audience earns up to 60% of the
  rate, and 40% is still owed.
- Once it's settled how many spots each order gets, airings are paired so as to pay the most. So a free
  bonus spot doesn't push out a billed one.
- A replacement serves only the order that it names, and only by its audience, even if it fits a window.
  It may air before the spot that it replaces.
- A replacement may use another valid trailer once all of its order's trailers have expired.
- A replacement with a blank or zero audience earns nothing.
- Replacements are used from the highest billed down, then by the larger audience. What one earns but
  wasn't billed for goes to the others that count for the same order. Shares round down to a cent.
- Of two airings at the same second, the one whose id sorts later is too close, even with a spacing of 0.
- The program doesn't know today's date. A spot that isn't in the logs is owed, even if its window is
  still to come or its station's log wasn't given.
- An unknown trailer or `replaces` in a log is disputed. An unknown station, an unknown trailer in an
  order, or a repeated id stops the run.
- An order has to begin before the opening, and its hours can't cross the start of a broadcast day.
- A time after the year 9999, such as 24:00 on 9999-12-31, stops the run.
- The order of rows and of log files makes no difference.
- A spot costs at most 42,949,672.95 and has at most 4,294,967,295 viewers, and an order has at most a
  million spots. Nothing is negative. These limits keep the arithmetic exact.
