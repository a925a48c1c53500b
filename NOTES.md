# Notes

## Open questions
SPEC.md is a brief, so these are decisions for the owner to confirm.

1. **Is a replacement with too small an audience worth anything?** Here it earns its share: 60% of
   the audience earns up to 60% of the rate, and 40% is still owed. A contract might say all or nothing.
2. **Does an unpaid airing count for spacing?** Here it does, since viewers saw it. Spacing is judged
   from the log alone, and the later of two close airings is the one disputed, whichever orders they
   fit. So with 15 minutes' spacing, of 20:00, 20:10 and 20:20 only the first can be paid.
3. **Which of two orders is stricter, if neither lies inside the other?** Here it's the one with less
   airtime to choose from, and then the one that accepts fewer trailers.
4. **Is audience guaranteed for a spot that aired as ordered?** Here it isn't. Such a spot counts in
   full, even if its window runs on past the opening. Only replacements are judged by their audience.
5. **Is a trailer's last valid date a broadcast day?** Here it is, so a trailer that's valid through
   Thursday still earns at 01:00 on Friday morning.
6. **May a flexible order take an airing from a stricter one that replacements cover in full?** Here
   it may, since both then get their whole audience, and the station's replacement says that it
   missed the stricter spot.

## Rules that must always hold
1. An airing fulfills at most one order, and only one that it fits. No order gets more spots than we bought.
2. A flexible order never takes an airing that leaves a stricter order needlessly unfilled.
3. A trailer aired after its last valid date earns nothing: no money, no order and no audience.
4. Payable and disputed cents add up to the bill, and neither is negative.
5. We never pay for two airings on one station that are closer together than its minimum spacing.
6. We never pay more than the ordered rate, and we pay for replacements only as far as they deliver
   missed audience before opening night.
