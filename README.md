# Spots Ordered, Spots Aired

`spots` matches a film campaign's television orders with the stations' airing logs, and decides which
replacement spots make up for missed ones. It reports what to pay each station, the credits to
request, and the audience that's still owed before opening night.

    stet release -o out/spots
    out/spots --opening 2027-03-12 example example/logs/*.csv

```text
Bills
Station    Billed   Payable  Disputed  Audience owed
KAAA     4,050.00  3,200.00    850.00         20,000
WBBB     4,000.00  2,600.00  1,400.00         20,000
Total    8,050.00  5,800.00  2,250.00         40,000

Credits to request
Station  Airing  Aired               Credit  Reason
KAAA     K2      2027-03-08 20:50    400.00  too soon after airing K1
KAAA     K4      2027-03-10 14:00    400.00  trailer "teaser" had expired
KAAA     K5      2027-03-11 09:15     50.00  fills anytime, but billed above the rate of 400.00
WBBB     W2      2027-03-11 12:10    400.00  makes up 30,000 of 50,000 viewers
WBBB     W4      2027-03-12 22:00  1,000.00  replacement wasn't before the opening

Replacement spots
Station  Airing  Order   Payable  Decision
WBBB     W2      news     600.00  makes up 30,000 of 50,000 viewers
WBBB     W3      news   1,000.00  makes up 50,000 of 50,000 viewers
WBBB     W4      news       0.00  replacement wasn't before the opening

Audience still owed before 2027-03-12 19:00
Station  Order    Spots aired  Made up    Owed
KAAA     anytime       1 of 2        0  20,000
WBBB     news          1 of 3   80,000  20,000
```

Opening night begins at 19:00 on each station's clock, unless `--first-show` gives another time.
`--csv` prints a row for every airing, with its order, in place of the report:

    out/spots --opening 2027-03-12 --first-show 18:00 --csv example example/logs/*.csv

It exits with 0 after a report, even one with disputes, 1 for bad input, 2 for a bad command line,
and 3 if the report couldn't be written. It only reads the files that you name.

## In mid-campaign
Spots that haven't had their turn count as owed. `--as-of` shows how much of that needs chasing:

    out/spots --opening 2027-03-12 --as-of 2027-03-10 example example/logs/*.csv

Each station is logged through that broadcast day, or through its `logged_through` if that's earlier.
Later airings are checked for bad input and then left out, of `--csv` too. The report gains two sections:

```text
Progress as of 2027-03-10
Station  Logged through     Owed  To come   Missed   Behind
KAAA     2027-03-10       40,000   40,000        0   30,000
WBBB     2027-03-10      100,000        0  100,000  100,000
Total                    140,000   40,000  100,000  130,000

Replacements to ask for
Station  Order   Missed  Spots  Seconds  Trailer  Air before
WBBB     news   100,000      2       30  final    2027-03-12 19:00
```

- **Missed** is what an order would be owed even if every order used all its room. That's as many spots
  as the spacing allows in its hours and their grace, from the end of the log until its trailers expire.
  So missed is the least that will be owed without more replacements, unless the clocks change.
- **To come** is the rest of what's owed.
- **Behind** is what a station owes, less the share of each order's audience that falls on its days left.
  An order with plenty of days left misses nothing, so a slow station shows only as behind.
- **Air before** is the opening, or the end of the trailer's last valid day if that's earlier. It says
  "too late" if no trailer is valid on the next broadcast day, or that day doesn't start before the opening.

**A mid-campaign run's credits can still change,** since later airings can change the pairing. If a
station's log is late, set its `logged_through`, or the days that are lacking count as days when nothing aired.

## Input
The campaign's folder has three CSV files, in UTF-8, and the logs are more of them. [example/](example)
shows each. Columns may be in any order, and others are ignored. Write dates as 2027-03-12, times as
20:15 or 20:15:30 on the station's own clock, and money as 2500.00.

| File | Column | Meaning |
|-|-|-|
| stations.csv | `station` | Its name |
| | `day_starts` | When its broadcast day starts. The hours before that belong to the day before |
| | `spacing_minutes` | The least time from the start of one airing to the start of the next |
| | `grace_minutes` | An optional column. How far outside an order's hours a spot may start, as a whole number from 0 to 5. Blank or missing means 0. See [Grace](#grace) |
| | `logged_through` | An optional column, for `--as-of`. The last broadcast day that its log covers. Blank means the `--as-of` day |
| trailers.csv | `trailer`, `last_valid_day` | A version, and the last broadcast day on which it may air |
| orders.csv | `station`, `order` | The station, and an id that's unique among its orders |
| | `first_day`, `last_day` | Broadcast days, both included |
| | `from`, `to` | The hours on each of those days, such as 23:00 to 02:00. A spot has to start before `to`, apart from any grace |
| | `seconds`, `trailers` | The length, and the versions that will do, as in `teaser\|final`. Blank means any |
| | `spots`, `rate`, `audience` | How many spots, and the price and the viewers of each |
| a log | `station`, `airing` | The station, and an id that's unique among its airings, such as an invoice line |
| | `date`, `time` | The **calendar** date and time. 25:30 on the 9th is the same as 01:30 on the 10th |
| | `seconds`, `trailer`, `billed` | What aired, and the charge. A station's bill is the sum of its charges |
| | `replaces`, `audience` | For a replacement spot, the order that it's for and its viewers. Otherwise blank |
| | `daylight_saving` | An optional column. If the clocks change during the campaign, put `yes` on every airing in daylight saving time, so that spacing is measured rightly |

A campaign's orders may total at most 1,000,000,000,000,000,000 viewers, counting spots times audience over all
stations. More is bad input under any options, and the message says "too many viewers".

Headings may be in any letter case. `grace_minutes`, `logged_through` and `daylight_saving` may also have one
space, one hyphen or nothing in place of the underscore, as in `Grace Minutes`. Two headings for a column that
we read are bad input. **Other misspelled headings aren't recognized,** so a column headed `grace mins` is
ignored without a word.

In a log's `replaces` and `audience`, these placeholders count as blank: `-`, `0`, `N/A` in any letter case,
and a cell with only spaces and no-break spaces. The exception is a `replaces` that's exactly the id of one of
that station's orders. **Other placeholders aren't recognized.** With `none` under `replaces`, a spot is
disputed as a replacement for an order that we didn't place, and under `audience` it's bad input.

## How it decides
1. An airing earns nothing if its trailer is unknown or expired, or if it starts too soon after the
   station's previous airing.
2. Ordinary airings are paired with orders by window, length and trailer. Stricter orders come first,
   apart from spots that wait until last (see below). Each airing is paid its order's rate or what was
   billed, whichever is less. The stricter order is the one with less airtime before its trailers expire,
   and then the one with fewer trailers. Of equally strict spots, those that replacements cover in full are
   filled after those that they don't.
3. Replacements make up for what their order still misses. One has to air before the opening, with the
   ordered length and trailer. It counts for its audience, up to one spot's, and earns that share of
   the rate. Several small ones can add up. If its broadcast day is more than 28 days before its order's
   first day, it "aired too early", earns nothing and covers no spot, even if `--as-of` asked for it.
4. The rest of the bill is disputed, and the rest of the missed audience is owed.

Spots that replacements cover in full wait until last, but only as far as the bill suggests that they
were missed. For each order, we count the ordinary airings that fit it, pass step 1 and are billed at its
rate or more. An airing may be in several orders' counts. At most the ordered spots less that count may
wait, and the others keep their place. So when a replacement covers a prime spot at 2,500.00, an airing
in prime that's billed 2,500.00 fills it, and one that's billed 400.00 goes to an anytime order that
needs it.

**The charge is only a sign of what the station meant.** A discounted spot can still give way. If that
airing is billed 2,400.00, it goes to the anytime order too, and whatever is above that order's rate is
requested as a credit. So is the difference when a stricter but cheaper order keeps an airing that was
billed for a dearer one. Check such credits before you send them.

Three more limits to know of:
- **The bill doesn't break ties between equally strict orders.** If orders at 2,500.00 and 400.00 share a
  window, and only the first has a replacement, even for one viewer, an airing that's billed 2,500.00
  fills the second, and the report asks for a credit of 2,100.00.
- **`daylight_saving` marks are taken on trust.** A blank cell, or a missing or unrecognized column, means
  no. So if 20:00 says `yes` and 20:05 is blank, they count as 65 minutes apart, and both are paid.
- **A spacing of 0 allows spots that overlap.** 30-second spots at 21:00:00 and 21:00:05 are both paid.

### Grace
Breaks drift. An ordinary airing that's billed at exactly an order's rate also fits its hours if, for one
of the order's days, it starts no more than the station's `grace_minutes` before `from`, or less than that
after `to`. So with 2 minutes, 20:00 to 23:00 takes 19:58:00 through 23:01:59. **A spot billed at any other
amount gets no grace,** since the rate is our only sign that the station meant it for that order.

Such an airing is paired, paid and counted like any other that fits, and in `--csv` its decision reads
"fills prime within the grace". Grace makes no order more or less strict, and replacements get none. It
may reach into the broadcast day before or after, but doesn't extend a trailer's last valid day.

[NOTES.md](NOTES.md) has the finer rules, and any open questions.

## What's proved
The proofs cover one station at a time, from its orders and airings as they were read to the figures that
the report is given. Only the limit on viewers spans the stations. They hold for every run that ends in a
report. They don't say that every run does.

Of money and audience:
- Payable and disputed cents add up to the bill, for each airing and each station, and neither is negative.
- A trailer that airs after its last valid broadcast day earns no money, fills no order and makes up for none.
- Two airings that start closer than the minimum spacing never both earn, if their `daylight_saving` marks
  are right.
- An airing counts toward at most one order. If it fills one, it's paid the rate or what was billed,
  whichever is less.
- An ordinary airing outside an order's hours fits it if it's within the station's grace, is billed at
  exactly its rate, and has its length and trailer. Otherwise it doesn't.
- If an airing is turned down for its trailer or its spacing, for fitting no order, or for breaking a rule
  for replacements, that reason is true.
- Each order's audience aired, made up and owed adds up to what was ordered, and none is negative. A spot
  that fills an order counts as aired in full, even after the opening.
- A campaign that's accepted orders at most 1,000,000,000,000,000,000 viewers over all its stations, and no
  station owes more than was ordered from it. Adding those figures up in the report is only tested.

Of replacements:
- One counts only if it names the order, and aired before the opening at the ordered length. Its trailer
  is one of the order's, unless all of those had expired. Its broadcast day is at most 28 days before the
  order's first.
- Those that meet that rule, with a valid trailer and enough spacing, make up as much of the missed audience
  as they have viewers, at up to one spot's each. One is called unneeded only if its order is owed nothing.
- Each is paid at most the rate. It gets at least the share of the rate for the viewers that it makes up,
  if that much was billed. Those may be fewer than it had, if another replacement was used first.
- Together, an order's replacements are paid for the audience that they make up, at the order's cost per
  viewer, rounded down to a cent. They get less only if each that counts has the rate or all that it was billed.

Of `--as-of`:
- A station keeps just the airings up to the end of its logged-through day.
- With no grace, an order's room is its daily hours over the spacing, rounded up, for each day left that
  has a valid trailer.
- Each order's missed and to come add up to what it's owed, and neither is negative. How much of it is
  missed is only tested. A station is never behind by more than it owes.
- A replacement that airs as asked, after the `--as-of` day, isn't turned down for its length, its trailer
  or being late. It still needs an audience and enough spacing, and mustn't be too early. Its deadline is
  always after that day's end.
- It's "too late" just when the next day has no valid trailer, or doesn't start before the opening.

**Checked on every run.** The search for a pairing isn't proved. Its answer has to pass a check, or the
program stops with no report. It's proved that if it passes:
- An airing fills only an order whose length and trailer it has, in its window or by grace as above. No
  order gets more spots than we bought.
- An airing is left over only if every order that it could fill is full.
- An order never goes short for the sake of a more flexible one, apart from its spots that
  [may wait](#how-it-decides). If it lacks any other spot, as it does whenever it's owed audience, no pairing
  could give it more without taking from an order that's at least as strict.

**Only tested:**
- Against a model that tries every pairing: that the search passes its check, how ties between equally
  strict orders are broken, that the spots which may wait do so and in what order, and that no other way of
  filling the same spots would pay more. Also how many spots an order would get with its room, which
  decides what's missed.
- On generated orders and logs: that an order counts as stricter if another could take all of its airings
  and more, grace aside. That no later ordinary airings leave an order owed less than it has missed. That
  with a grace, no more spots can air than there's room for. That a station with nothing to come owes
  nothing once it has aired all that we ask for, as sound replacements with a full spot's audience each.
- On generated files: that a placeholder is read just as a blank is, and each allowed spelling of a heading
  just as the usual one is.
- By examples: reading and sorting the files, and all that's printed, including the totals and the words
  "within the grace". Which of an order's replacements is used first, and which gets what another wasn't
  billed for. For `--as-of`, how far a station is behind, how many replacements to ask for and with which
  of the allowed trailers, and that the rest of the report sees only the airings that are kept.

## Speed
100,000 airings on 500 stations take about 2 seconds. The time grows much faster within one station:
3,000 airings on 300 overlapping orders take about a second, and 15,000 on 1,000 take from 10 seconds to
over a minute. A report with `--as-of` pairs each station twice, and takes about twice as long.
