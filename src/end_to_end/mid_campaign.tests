// What `--as-of` leaves out, and the two sections that it adds.

import server/scenarios { CommandResult }
import ../main { Files, log_header, orders_header, stations_header, trailers_header }

test "the grace leaves room after the logged day, unless the trailer has expired" with scenarios {
  files = Files {
    stations: [
      "{stations_header},grace_minutes",
      "KAAA,06:00,15,2",
      "KBBB,06:00,15,0",
      "KCCC,06:00,15,2",
      "KDDD,06:00,60,2",
    ],
    trailers: [trailers_header, "teaser,2027-03-09", "final,2027-03-14"],
    orders: [
      orders_header,
      "KAAA,night,2027-03-09,2027-03-09,02:00,06:00,30,final,2,50.00,3000",
      "KBBB,night,2027-03-09,2027-03-09,02:00,06:00,30,final,2,50.00,3000",
      "KCCC,night,2027-03-09,2027-03-09,02:00,06:00,30,teaser,2,50.00,3000",
      "KDDD,news,2027-03-09,2027-03-11,18:00,19:00,30,final,6,900.00,50000",
    ],
    log: [log_header, "KAAA,A1,2027-03-10,06:01,30,final,50.00,,"],
  }

  expected = """
    Bills
    Station  Billed  Payable  Disputed  Audience owed
    KAAA       0.00     0.00      0.00          6,000
    KBBB       0.00     0.00      0.00          6,000
    KCCC       0.00     0.00      0.00          6,000
    KDDD       0.00     0.00      0.00        300,000
    Total      0.00     0.00      0.00        318,000

    Credits to request
    None.

    Replacement spots
    None.

    Audience still owed before 2027-03-12 19:00
    Station  Order  Spots aired  Made up     Owed
    KAAA     night       0 of 2        0    6,000
    KBBB     night       0 of 2        0    6,000
    KCCC     night       0 of 2        0    6,000
    KDDD     news        0 of 6        0  300,000

    Progress as of 2027-03-09
    Station  Logged through     Owed  To come   Missed   Behind
    KAAA     2027-03-09        6,000    3,000    3,000    6,000
    KBBB     2027-03-09        6,000        0    6,000    6,000
    KCCC     2027-03-09        6,000        0    6,000    6,000
    KDDD     2027-03-09      300,000  200,000  100,000  100,000
    Total                    318,000  203,000  115,000  118,000

    Replacements to ask for
    Station  Order   Missed  Spots  Seconds  Trailer  Air before
    KAAA     night    3,000      1       30  final    2027-03-12 19:00
    KBBB     night    6,000      2       30  final    2027-03-12 19:00
    KCCC     night    6,000      2       30  final    2027-03-12 19:00
    KDDD     news   100,000      2       30  final    2027-03-12 19:00

    """
  expect files.run("--as-of 2027-03-09 log.csv") == CommandResult { stdout: expected }
}
