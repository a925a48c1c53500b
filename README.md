# Spots Ordered, Spots Aired

A film distributor orders television commercials, called spots, for the days before a release. Each station
then sends a log of what it aired and what it charges. The log may include replacements, which the station
offers for spots that it missed.

`spots` is a command that checks those logs against the orders. It tells the campaign team what to pay each
station, which credits to request, and how much audience is still owed before opening night.

## Running it
Build the command, and run it on the example campaign, from the top of this project:

    stet release -o out/spots
    out/spots --opening 2027-03-12 example example/logs/*.csv

`--opening` is the date of opening night. After it come the campaign's folder, which has the orders, and then
the stations' logs. The command prints this report:

```text
Bills
Station    Billed   Payable  Disputed  Audience owed
KAAA     4,050.00  3,200.00    850.00         20,000
WBBB     4,000.00  2,600.00  1,400.00         20,000
Total    8,050.00  5,800.00  2,250.00         40,000

Credits to request
Station  Airing  Aired               Credit  Reason
KAAA     K2      2027-03-08 20:50    400.00  too soon after airing K1
KAAA     K4      2027-03-10 14:00    400.00  trailer "teaser" had expired
KAAA     K5      2027-03-11 09:15     50.00  fills anytime, but billed above the rate of 400.00
WBBB     W2      2027-03-11 12:10    400.00  makes up 30,000 of 50,000 viewers
WBBB     W4      2027-03-12 22:00  1,000.00  replacement wasn't before the opening

Replacement spots
Station  Airing  Order   Payable  Decision
WBBB     W2      news     600.00  makes up 30,000 of 50,000 viewers
WBBB     W3      news   1,000.00  makes up 50,000 of 50,000 viewers
WBBB     W4      news       0.00  replacement wasn't before the opening

Audience still owed before 2027-03-12 19:00
Station  Order    Spots aired  Made up    Owed
KAAA     anytime       1 of 2        0  20,000
WBBB     news          1 of 3   80,000  20,000
```

Opening night begins at 19:00 on each station's clock, unless `--first-show` gives another time.
`--csv` prints a row for every airing, with its order, in place of the report:

    out/spots --opening 2027-03-12 --first-show 18:00 --csv example example/logs/*.csv

The command exits with 0 after a report, even one with disputes. It exits with 1 for bad input, 2 for a bad
command line, and 3 if the report couldn't be written. It only reads the files that you name. Read the
[limits](#limits) before you send a request for credit.

## Input
The campaign's folder has three CSV files, in UTF-8, and the logs are more of them. [example/](example)
shows each. Columns may be in any order, and others are ignored. Write dates as 2027-03-12, times as
20:15 or 20:15:30 on the station's own clock, and money as 2500.00.

Orders and trailers go by **broadcast days**, which start at an hour that the station sets and run past
midnight. If a station's day starts at 06:00, then 01:30 on Friday morning is still part of its Thursday.

| File | Column | Meaning |
|-|-|-|
| stations.csv | `station` | Its name |
| | `day_starts` | When its broadcast day starts. The hours before that belong to the day before |
| | `spacing_minutes` | The least time from the start of one airing to the start of the next |
| | `grace_minutes` | An optional column. How far outside an order's hours a spot may start, as a whole number from 0 to 5. Blank or missing means 0. See [Grace](#grace) |
| | `logged_through` | An optional column, for `--as-of`. The last broadcast day that its log covers. Blank means the `--as-of` day |
| trailers.csv | `trailer`, `last_valid_day` | A version, and the last broadcast day on which it may air |
| orders.csv | `station`, `order` | The station, and an id that's unique among its orders |
| | `first_day`, `last_day` | Broadcast days, both included |
| | `from`, `to` | The hours on each of those days, such as 23:00 to 02:00. A spot has to start before `to`, apart from any grace |
| | `seconds`, `trailers` | The length, and the versions that will do, as in `teaser\|final`. Blank means any |
| | `spots`, `rate`, `audience` | How many spots, and the price and the viewers of each |
| a log | `station`, `airing` | The station, and an id that's unique among its airings, such as an invoice line |
| | `date`, `time` | The **calendar** date and time. 25:30 on the 9th is the same as 01:30 on the 10th |
| | `seconds`, `trailer`, `billed` | What aired, and the charge. A station's bill is the sum of its charges |
| | `replaces`, `audience` | For a replacement spot, the order that it's for and its viewers. Otherwise blank |
| | `daylight_saving` | An optional column. If the clocks change during the campaign, put `yes` on every airing in daylight saving time, so that spacing is measured rightly |

Headings may be in any letter case. `grace_minutes`, `logged_through` and `daylight_saving` may also have one
space, one hyphen or nothing in place of the underscore, as in `Grace Minutes`. Two headings for a column that
we read are bad input.

In a log's `replaces` and `audience`, these placeholders count as blank: `-`, `0`, `N/A` in any letter case,
and a cell with only spaces and no-break spaces. The exception is a `replaces` that's exactly the id of one of
that station's orders.

## How it decides
1. An airing earns nothing if its trailer is unknown or expired, or if it starts too soon after the
   station's previous airing.
2. Ordinary airings, which replace nothing, are paired with the orders whose days, hours, length and trailer
   they fit. Each is paid its order's rate or what was billed, whichever is less. Stricter orders are filled
   first. The stricter order is the one with less airtime before its trailers expire, and then the one with
   fewer trailers.
3. Sound replacements make up for what their order still misses. Each counts for its audience, up to one
   spot's, and earns that share of the rate. Several small ones can add up.
4. The rest of the bill is disputed, and the rest of the missed audience is owed.

### Sound replacements
A replacement is **sound** if all of these are true. Any other earns nothing and makes up for nothing.
- It passes step 1, names one of the station's orders, and has an audience above zero.
- It starts before the opening, and its broadcast day is at most 28 days before the order's first day.
- It has the ordered length and one of the ordered trailers. Once all of those have expired, any valid
  trailer will do.

### Spots that wait
An ordered spot is **covered** if its order's sound replacements have enough audience to make up for it in
full. It doesn't need an airing as badly as the others, so of equally strict spots, the covered ones are
filled last.

A covered spot may also **wait**, which means that it's filled only after every spot that doesn't wait, even
those of more flexible orders. It waits only if the bill suggests that it was missed. For each order, we count
the ordinary airings that fit it, pass step 1 and are billed at its rate or more. An airing may be in several
orders' counts. At most the ordered spots less that count may wait, and the others keep their place.

For example, suppose that a replacement covers a prime-time spot at 2,500.00. An airing in prime time that's
billed 2,500.00 still fills that spot, but one that's billed 400.00 goes to an anytime order that needs it.

### Grace
Commercial breaks drift, so a station may have a few minutes' grace. An ordinary airing that's billed at
exactly an order's rate also fits its hours if, for one of the order's days, it starts no more than the
station's `grace_minutes` before `from`, or less than that after `to`. So with 2 minutes, 20:00 to 23:00
takes 19:58:00 through 23:01:59.

Such an airing is paired, paid and counted like any other that fits, and in `--csv` its decision reads
"fills prime within the grace". Grace makes no order more or less strict, and replacements get none. It
may reach into the broadcast day before or after, but doesn't extend a trailer's last valid day.

[NOTES.md](NOTES.md) has the finer rules, and any open questions.

## In mid-campaign
The report counts a spot as owed even if its day is still to come. `--as-of` shows how much of what's owed
needs chasing:

    out/spots --opening 2027-03-12 --as-of 2027-03-10 example example/logs/*.csv

Each station's log is taken to run through that broadcast day, or through its `logged_through` if that's
earlier. Later airings are checked for bad input and then left out, of `--csv` too. The report gains two
sections:

```text
Progress as of 2027-03-10
Station  Logged through     Owed  To come   Missed   Behind
KAAA     2027-03-10       40,000   40,000        0   30,000
WBBB     2027-03-10      100,000        0  100,000  100,000
Total                    140,000   40,000  100,000  130,000

Replacements to ask for
Station  Order   Missed  Spots  Seconds  Trailer  Air before
WBBB     news   100,000      2       30  final    2027-03-12 19:00
```

An order's **room** is as many spots as the spacing allows in its hours and their grace, from the end of the
log until its trailers expire.
- **Missed** is what an order would be owed even if every order used all its room. So it's the least that
  will be owed without more replacements, unless the clocks change.
- **To come** is the rest of what's owed.
- **Behind** is what a station owes, less the share of each order's audience that falls on its days left.
  An order with plenty of days left misses nothing, so a slow station shows only as behind.
- **Air before** is the opening, or the end of the trailer's last valid day if that's earlier. It says
  "too late" if no trailer is valid on the next broadcast day, or that day doesn't start before the opening.

## Limits
### Credits to check before you send them
- **The charge is only a sign of what the station meant.** If a covered prime-time spot airs at a discount,
  say for 2,400.00, the airing can go to an anytime order at 400.00, and the difference is requested as a
  credit. The same happens when a stricter but cheaper order keeps an airing that was billed for a dearer one.
- **The bill doesn't break ties between equally strict orders.** If orders at 2,500.00 and 400.00 share a
  window, and only the first has a replacement, even for one viewer, an airing that's billed 2,500.00
  fills the second, and the report asks for a credit of 2,100.00.
- **Only a spot that's billed at exactly the rate gets any grace,** since that's our only sign that the
  station meant it for that order. It can still go to a stricter order whose hours it drifted into. Grace can
  also move a punctual spot to a stricter order next door that has the same rate.
- **Trailer names must match exactly,** so an airing of `Teaser` is disputed if our trailer is `teaser`.
- **A log's row for another film counts for spacing,** even if it's free. One of our spots that starts too
  soon after it is disputed.

### What isn't checked
- **A bill isn't checked against an invoice's total.** It's the sum of the rows that were read, so a log that
  has lost rows or was cut short can go unnoticed.
- **`daylight_saving` marks are taken on trust.** A blank cell, or a missing or unrecognized column, means
  no. So if 20:00 says `yes` and 20:05 is blank, they count as 65 minutes apart, and both are paid.
- **Spots may overlap if the spacing allows it.** With a spacing of 0, 30-second spots at 21:00:00 and
  21:00:05 are both paid.
- **A spot that airs as ordered counts for its order's full audience,** whatever the log says of its viewers,
  and even if it airs after the opening. So `--as-of` shows such later spots as still to come.

### Files and options
- **`--first-show` is on the calendar's day, not the broadcast day.** Just after midnight on opening night is
  24:01, while 00:01 is the night before.
- **A campaign's file can't be a link out of its folder.** That stops the run with "access is denied". A link
  to the whole folder works.
- **Headings and placeholders other than those [above](#input) aren't recognized.** A column headed
  `grace mins` is ignored without a word. With `none` under `replaces`, a spot is disputed as a replacement
  for an order that we didn't place, and under `audience` it's bad input.
- **A slip that's still valid is read as written.** A rate of `2.500` is 2.50, and hours from `11:00` to
  `1:00` run for 14 hours.
- **An order has to begin before the opening,** and its hours can't cross the start of a broadcast day.

### In mid-campaign
- **The credits can still change,** since later airings can change the pairing.
- **A log that's late needs its station's `logged_through`.** Otherwise the days that it lacks count as days
  when nothing aired.
- **The replacements that we ask for may not all fit the spacing.** The report can ask for 30 spots when only
  26 could air before the opening, and it gives no warning.
- **The list of replacements gives no earliest day.** One that airs more than 28 days before its order's first
  day is refused as too early, even if we asked for it.
- **Grace can put off chasing by a day.** If an order's grace reaches past the last logged day, the spots that
  could still air in it aren't yet missed.

### Size and speed
- A spot may cost up to 42,949,672.95 and have up to 4,294,967,295 viewers, and an order may have up to a
  million spots. No figure may be negative, and no time may be after the year 9999.
- A campaign's orders may total at most 1,000,000,000,000,000,000 viewers, counting spots times audience over
  all stations. More is bad input under any options, and the message says "too many viewers".
- The number of airings has no limit, but it would take over two billion at the highest price to overflow a bill.
- 100,000 airings on 500 stations take about 2 seconds. The time grows much faster within one station. There,
  3,000 airings on 300 overlapping orders take about a second, and 15,000 on 1,000 take from 10 seconds to
  several minutes. A report with `--as-of` pairs each station twice, and takes about twice as long.

## What's proved, and what's only tested
A proof holds for every input, while a test tries only some.

### Proved
The proofs cover one station at a time, from its orders and airings as they were read to the figures that
the report is given. Only the limit on viewers spans the stations. They hold for every run that ends in a
report. They don't say that every run does.

These are proved of money and audience:
- Payable and disputed cents add up to the bill, for each airing and each station, and neither is negative.
- A trailer that airs after its last valid broadcast day earns no money, fills no order and makes up for none.
- Two airings that start closer than the minimum spacing never both earn, if their `daylight_saving` marks
  are right.
- An airing counts toward at most one order. If it fills one, it's paid the rate or what was billed,
  whichever is less.
- An ordinary airing outside an order's hours fits it if it's within the station's grace, is billed at
  exactly its rate, and has its length and trailer. Otherwise it doesn't.
- If an airing is turned down for its trailer or its spacing, for fitting no order, or for breaking a rule
  for replacements, that reason is true.
- Each order's audience aired, made up and owed adds up to what was ordered, and none is negative. A spot
  that fills an order counts as aired in full, even after the opening.
- A campaign that's accepted orders at most 1,000,000,000,000,000,000 viewers over all its stations, and no
  station owes more than was ordered from it. Adding those figures up in the report is only tested.

These are proved of replacements:
- One counts only if it names the order, and aired before the opening at the ordered length. Its trailer
  is one of the order's, unless all of those had expired. Its broadcast day is at most 28 days before the
  order's first.
- Sound replacements make up as much of the missed audience as they have viewers, at up to one spot's each.
  One is called unneeded only if its order is owed nothing.
- Each is paid at most the rate. It gets at least the share of the rate for the viewers that it makes up,
  if that much was billed. Those may be fewer than it had, if another replacement was used first.
- Together, an order's replacements are paid for the audience that they make up, at the order's cost per
  viewer, rounded down to a cent. They get less only if each that counts has the rate or all that it was billed.

These are proved of `--as-of`:
- A station keeps just the airings up to the end of its logged-through day.
- With no grace, an order's room is its daily hours over the spacing, rounded up, for each day left that
  has a valid trailer.
- Each order's missed and to come add up to what it's owed, and neither is negative. How much of it is
  missed is only tested. A station is never behind by more than it owes.
- A replacement that airs as asked, after the `--as-of` day, isn't turned down for its length, its trailer
  or being late. It still needs an audience and enough spacing, and mustn't be too early. Its deadline is
  always after that day's end.
- It's "too late" just when the next day has no valid trailer, or doesn't start before the opening.

### Checked on every run
The search for a pairing isn't proved. Its answer has to pass a check, or the program stops with no report.
It's proved that if it passes:
- An airing fills only an order whose length and trailer it has, in its window or by grace as above. No
  order gets more spots than we bought.
- An airing is left over only if every order that it could fill is full.
- An order never goes short for the sake of a more flexible one, apart from its spots that
  [may wait](#spots-that-wait). If it lacks any other spot, as it does whenever it's owed audience, no pairing
  could give it more without taking from an order that's at least as strict.

### Only tested
- The pairing is compared with a slow model that tries every pairing. That tests that the search passes its
  check, how ties between equally strict orders are broken, that the spots which may wait do so and in what
  order, and that no other way of filling the same spots would pay more. It also tests how many spots an
  order would get with its room, which decides what's missed.
- Generated orders and logs test four rules. An order counts as stricter if another could take all of its
  airings and more, grace aside. No later ordinary airings leave an order owed less than it has missed. With
  a grace, no more spots can air than there's room for. A station with nothing to come owes nothing once it
  has aired all that we ask for, as sound replacements with a full spot's audience each.
- Generated files test that a placeholder is read just as a blank is, and each allowed spelling of a heading
  just as the usual one is.
- Examples test reading and sorting the files, and all that's printed, including the totals and the words
  "within the grace". They test which of an order's replacements is used first, and which gets what another
  wasn't billed for. For `--as-of`, they test how far a station is behind, how many replacements to ask for
  and with which of the allowed trailers, and that the report sees only the airings that are kept.
