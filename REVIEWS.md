# Reviews

## 2027-01-08, of d7f8b36
**No bug found.**

### What I tried
- 18,000 drawn stations against a throwaway model of the written rules, with airings at the edges of the
  hours, the grace and the broadcast day, expiring trailers, replacements, ties and shuffled rows. They
  agreed on each order's spots, the pay for ordinary airings, the audience owed, the words "within the
  grace" and Behind. Missed agreed too, except that it could be lower with a spacing of 10 hours or more,
  where room is counted a day at a time. It never included audience that could still air.
- Odd files: byte order marks, CRLF, other encodings, ragged rows, stray quotes, repeated rows and headings,
  an empty or cut log, odd money, dates, times and graces, and ids with formulas or control characters.
- The same log twice, links, a log on a pipe, `--csv` piped back in, a full disk, the night that the clocks
  go back, the years 0 and 9999, and the largest amounts.
- Size: 100,000 airings on 500 stations took 3 to 4 seconds. At one station, 3,000 airings that each fit
  all of 300 orders took 1 to 8 seconds.

### Gaps for the owner to decide
I saw each of these. They follow the written rules, or need input that's damaged or far from real.
"Prime" is one spot on 2027-03-08 from 20:00 to 23:00, at 2,500.00 for 100,000 viewers. Days start at
06:00, and the opening is on the 12th.

1. **Spots after the opening count as audience delivered.** Let prime run through the 14th. With nothing
   aired, `--as-of 2027-03-11` shows 100,000 to come and asks for no replacement, though none of its hours
   are left before the opening. An airing on the 14th is paid, and "Audience still owed before
   2027-03-12 19:00" says "None."
2. **Grace can move a punctual spot to the order next door.** Add an order for 19:30 to 20:00 at the same
   rate, for 20,000 viewers. The only airing is at 20:01, billed 2,500.00. With no grace, it fills prime and
   20,000 are owed. With 2 minutes, it fills the other order, and prime's 100,000 are owed.
3. **A drifted spot can lose to a cheaper order.** Make that other order 400.00, with 2 minutes' grace. The
   only airing is at 19:59, billed at exactly prime's rate. It fills the cheap order, and we request
   2,100.00 and prime's audience.
4. **A misspelled optional heading is ignored without a word.** With `grace minutes`, a prime spot at 19:59
   is disputed in full. With `logged through` set to the 7th, `--as-of 2027-03-10` asks for a replacement
   for prime, whose day hasn't been logged.
5. **Grace can put off chasing an order that has ended.** Ten spots from 06:00 to 06:00 end on the 10th, and
   none aired. `--as-of 2027-03-10` asks for 10 replacements with no grace. With 2 minutes, it asks for 9 at
   a spacing of 15, and for none at a spacing of 0, until the next day's run.
6. **A log's row for another film spoils the spot after it.** An unknown trailer at 19:50, billed 0.00,
   makes prime at 20:00 "too soon" at a spacing of 15, and we request all 2,500.00.
7. **Some damage to a log can't be seen,** since the bill isn't checked against an invoice's total. A lone
   ditto mark (`"`) in a last column of notes, on two rows in turn, is one quoted cell in CSV, so the second
   airing and its charge vanish. A log cut off in its last cell, at 100 of 100000 viewers, pays 2.50.
8. **A campaign's file can't be a link out of its folder.** A shared stations.csv stops the run with "access
   is denied", and advice about package.stet. A link to the whole folder works.
9. **Two extremes that the limits allow.** 2,148 unaired orders, each of a million spots with 4,294,967,295
   viewers, stop with "Overflow" and exit code 101, though NOTES.md says that the limits keep the
   arithmetic exact. At one station, 15,000 airings that each fit all of 1,000 orders hadn't finished
   after 4 minutes.

The limits that the owner has already accepted still behave as README.md and NOTES.md say: a discounted
spot gives way, the bill breaks no tie, `daylight_saving` is trusted, a spacing of 0 allows overlaps, and
a replacement with one viewer can be paid for a free one's audience.

## 2027-01-08, a second review, of 2b050f5
**No bug found.** Gap 10 comes closest, but it follows the rule for ties that the owner has kept.

### What I tried
I looked at what the first review doesn't list.
- 6,000 drawn stations against a new throwaway model, with and without `--as-of`. A quarter had 25 to 70
  orders, with many ties. They agreed on each order's spots, each replacement's pay and viewers, and the
  audience made up and owed. The report's bills, credits and totals agreed with `--csv`.
- All 31,000 rows of "Replacements to ask for" had the right spots, length, trailer and deadline. Then I aired
  what was asked and ran again. That left 27 orders owed more than had been to come. Cut down to a few
  orders, 23 of those cases were gap 10, and 4 were ties at stations with audience still to come.
- Cells that only look blank, trailers that only look alike, ways to write yes and no, logs joined by `cat`,
  hours that meet midnight or the day's start, and `--first-show`.
- Empty and repeated options, of which the last wins, and paths with `..`, braces or bytes that aren't UTF-8.
- Size: 10,500 log files with 256 file descriptors, a log of 300 MB, and at one station 5,000 one-spot orders,
  20,000 replacements, or 9,000 airings at mixed discounts. None took much over 3 seconds.

### More gaps for the owner to decide
I saw each of these. "Prime" is as above, and the numbers go on from there.

10. **A station can air every replacement that we ask for, and owe as much on that order as before.** Give prime
    two spots. Add "early", an equally strict spot on the 8th from 18:00 to 21:00, at 400.00 for 20,000 viewers.
    The log has an airing on the 8th at 20:40, billed 2,500.00, and a free replacement for prime on the 9th,
    with 50,000 viewers.
    - `--as-of 2027-03-10` pays the 2,500.00, and asks for one replacement for each order.
    - Both air on the 11th, free, with 100,000 and 20,000 viewers. I'd expect nothing owed or disputed.
    - But the 20:40 airing moves to early, whose replacement is called unneeded. We request a credit of
      2,100.00, prime is still owed 50,000, and `--as-of 2027-03-11` asks for another replacement.

    At equal rates there's no credit, but the 50,000 are still owed. README.md warns of such a credit, but
    not of the second request.
11. **A placeholder in `replaces` loses a good spot.** Prime airs as ordered, with `N/A`, `-`, `0` or a
    no-break space in that cell. We request all 2,500.00, since it "replaces an order that we didn't place".
    A station that fills its blanks so would have its whole bill disputed. `Final` for `final` costs the same.
12. **We can ask for more replacements than the spacing allows.** Give prime 30 spots from the 1st to the 11th,
    with none aired and 30 minutes' spacing. `--as-of 2027-03-11` asks for 30 before 19:00 on the 12th, with
    no warning. Only 26 fit between 06:00 and then.
13. **A replacement can't be too early.** One dated 2026-03-12, a year before the campaign, is paid 2,500.00 and
    clears prime's audience.
14. **A midnight first show is on the calendar's day, not the broadcast day.** `--first-show 00:01` means the
    night of the 11th, so a replacement at noon on the 12th is refused as late. For the night of the 12th,
    write 24:01. The report's heading shows the time that was taken, but `--csv` doesn't.
15. **Two slips in an order are read without a word.** A rate of `2.500`, meant as 2,500.00, is 2.50, and we
    request 2,497.50. Hours of `11:00` to `1:00`, meant as midday, run for 14 hours and take an airing at 20:40.
