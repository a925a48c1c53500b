// What `--as-of` leaves out, and the two sections that it adds.

import server/scenarios { CommandResult }
import ../main {
  Files, example_progress, example_report, log_header, orders_header, sheet_header, stations_header,
  trailers_header,
}

test "the example's progress in mid-campaign" with scenarios {
  printed = Files {}.run("--as-of 2027-03-10 kaaa.csv wbbb.csv").stdout
  expect printed.ends_with("\n\n{example_progress.utf8_lossy()}")
}

// Two stations whose days start at different times, with airings on both sides of the 9th's end.
fn two_stations() -> Files {
  Files {
    stations: [stations_header, "KAAA,06:00,15", "WBBB,05:00,30"],
    trailers: [trailers_header, "final,2027-03-12"],
    orders: [
      orders_header,
      "KAAA,prime,2027-03-08,2027-03-09,20:00,23:00,30,,3,2500.00,120000",
      "KAAA,late,2027-03-09,2027-03-11,23:00,02:00,15,,2,300.00,15000",
      "WBBB,news,2027-03-08,2027-03-10,18:00,19:00,30,,2,1000.00,50000",
    ],
    log: [
      log_header,
      "KAAA,K1,2027-03-08,20:30,30,final,2500.00,,",
      "KAAA,K2,2027-03-10,01:30,15,final,300.00,,",
      "KAAA,K3,2027-03-10,05:30,30,final,1250.00,prime,60000",
    ],
    other_log: [
      log_header,
      "KAAA,K4,2027-03-10,06:00,30,final,2500.00,prime,120000",
      "WBBB,W1,2027-03-10,05:30,30,final,1000.00,news,50000",
    ],
  }
}

test "--as-of settles the logs as if they had no later airings" with scenarios {
  expected = """
    {sheet_header}
    KAAA,K1,2027-03-08 20:30,prime,2500.00,2500.00,0.00,fills prime
    KAAA,K2,2027-03-10 01:30,late,300.00,300.00,0.00,fills late
    KAAA,K3,2027-03-10 05:30,prime,1250.00,1250.00,0.00,"makes up 60,000 of 120,000 viewers"

    """
  files = two_stations()
  expect files.run("--as-of 2027-03-09 --csv log.csv other.csv")
    == CommandResult { stdout: expected }
  expect files.run("--as-of 2027-03-09 log.csv other.csv").stdout
    .starts_with(files.run("log.csv").stdout)
}

test "a later airing doesn't make a logged one too soon, even as the clocks go back"
    with scenarios {
  files = Files {
    log: [
      "{log_header},daylight_saving",
      "KAAA,1,2027-03-10,05:30,30,final,1,,,no",
      "KAAA,2,2027-03-10,06:25,30,final,1,,,yes",
    ],
  }

  expect files.run("--csv log.csv").stdout.ends_with(",too soon after airing 2\n")
  expect files.run("--as-of 2027-03-09 --csv log.csv").stdout.ends_with(",fills anytime\n")
}

test "a later airing is still checked for bad input" with scenarios {
  (row, problem) = each(
    ("KAAA,K1,2027-03-11,12:00,30,final,1,,", "KAAA already has an airing K1"),
    ("KAA,K9,2027-03-11,12:00,30,final,1,,", `station "KAA" isn't in stations.csv`),
  )
  files = Files { other_log: [log_header, row] }
  expect files.run("--as-of 2027-03-09 kaaa.csv other.csv")
    == CommandResult { exit_code: 1, stderr: "spots: other.csv: line 2: {problem}\n" }
}

test "a bad logged_through is bad input, with or without --as-of" with scenarios {
  option = each("", "--as-of 2027-03-08")
  files = Files { stations: ["{stations_header},logged_through", "KAAA,06:00,15,2027-02-30"] }
  ran = files.run("kaaa.csv {option}")
  expect (ran.exit_code, ran.stdout) == (1, "")
  expect ran.stderr.starts_with("spots: film/stations.csv: line 2: logged_through: ")
}

test "a good logged_through does nothing without --as-of" with scenarios {
  files = Files {
    stations: ["{stations_header},logged_through", "KAAA,06:00,15,2027-03-08", "WBBB,05:00,30,"],
  }

  expect files.run("kaaa.csv wbbb.csv") == CommandResult { stdout: example_report.utf8_lossy() }
}

test "--as-of adds each station's progress, and the replacements to ask for" with scenarios {
  expected = """

    Progress as of 2027-03-09
    Station  Logged through     Owed  To come   Missed   Behind
    KAAA     2027-03-09      195,000   15,000  180,000  175,000
    WBBB     2027-03-09      100,000  100,000        0   66,667
    Total                    295,000  115,000  180,000  241,667

    Replacements to ask for
    Station  Order   Missed  Spots  Seconds  Trailer  Air before
    KAAA     prime  180,000      2       30  final    2027-03-12 19:00

    """
  files = two_stations()
  expect files.run("--as-of 2027-03-09 log.csv other.csv")
    == CommandResult { stdout: files.run("log.csv").stdout + expected }
}

test "a station that's ahead doesn't hide one that's behind" with scenarios {
  files = Files {
    log: [
      log_header,
      "WBBB,W1,2027-03-08,18:00,30,final,1,,",
      "WBBB,W2,2027-03-08,18:30,30,final,1,,",
    ],
  }

  expect files.run("--as-of 2027-03-08 log.csv").stdout.contains("""
    KAAA     2027-03-08      175,000   55,000  120,000  130,000
    WBBB     2027-03-08       50,000   50,000        0        0
    Total                    225,000  105,000  120,000  130,000
    """)
}

test "--as-of may be the calendar's first or last day" with scenarios {
  files = Files { trailers: [trailers_header, "teaser,2027-03-09", "final,9999-12-31"] }
  expect files.run("--as-of 0000-01-01 kaaa.csv").stdout.ends_with("ask for\nNone.\n")
  expect files.run("--as-of 2027-03-10 kaaa.csv").stdout.ends_with("final    2027-03-12 19:00\n")
  expect files.run("--as-of 9999-12-31 kaaa.csv").stdout.ends_with("-        too late\n")
}

test "an order isn't chased if a later airing would free a real one for it" with scenarios {
  files = Files {
    stations: [stations_header, "KAAA,06:00,15"],
    trailers: [trailers_header, "final,2027-03-12"],
    orders: [
      orders_header,
      "KAAA,prime,2027-03-08,2027-03-11,20:00,23:00,30,,1,2500.00,120000",
      "KAAA,monday,2027-03-08,2027-03-08,06:00,06:00,30,,1,400.00,20000",
    ],
    log: [log_header, "KAAA,K1,2027-03-08,20:30,30,final,400.00,,"],
  }

  expected = """
    Bills
    Station  Billed  Payable  Disputed  Audience owed
    KAAA     400.00   400.00      0.00         20,000
    Total    400.00   400.00      0.00         20,000

    Credits to request
    None.

    Replacement spots
    None.

    Audience still owed before 2027-03-12 19:00
    Station  Order   Spots aired  Made up    Owed
    KAAA     monday       0 of 1        0  20,000

    Progress as of 2027-03-08
    Station  Logged through    Owed  To come  Missed  Behind
    KAAA     2027-03-08      20,000   20,000       0       0
    Total                    20,000   20,000       0       0

    Replacements to ask for
    None.

    """
  expect files.run("--as-of 2027-03-08 log.csv") == CommandResult { stdout: expected }
}

test "room ends with the trailer, and so does the time for a replacement" with scenarios {
  files = Files {
    stations: [stations_header, "KAAA,06:00,25", "WBBB,06:00,0"],
    trailers: [trailers_header, "teaser,2027-03-09", "final,2027-03-12"],
    orders: [
      orders_header,
      "KAAA,news,2027-03-08,2027-03-11,18:00,19:00,30,teaser,6,1000.00,50000",
      "WBBB,news,2027-03-08,2027-03-11,18:00,19:00,30,teaser,6,1000.00,50000",
    ],
    log: [
      log_header,
      "KAAA,K1,2027-03-08,18:10,30,teaser,1000.00,,",
      "WBBB,W1,2027-03-08,18:10,30,teaser,1000.00,,",
    ],
  }

  expected = """
    Bills
    Station    Billed   Payable  Disputed  Audience owed
    KAAA     1,000.00  1,000.00      0.00        250,000
    WBBB     1,000.00  1,000.00      0.00        250,000
    Total    2,000.00  2,000.00      0.00        500,000

    Credits to request
    None.

    Replacement spots
    None.

    Audience still owed before 2027-03-12 19:00
    Station  Order  Spots aired  Made up     Owed
    KAAA     news        1 of 6        0  250,000
    WBBB     news        1 of 6        0  250,000

    Progress as of 2027-03-08
    Station  Logged through     Owed  To come   Missed   Behind
    KAAA     2027-03-08      250,000  150,000  100,000  100,000
    WBBB     2027-03-08      250,000  250,000        0  100,000
    Total                    500,000  400,000  100,000  200,000

    Replacements to ask for
    Station  Order   Missed  Spots  Seconds  Trailer  Air before
    KAAA     news   100,000      2       30  teaser   2027-03-10 06:00

    """
  expect files.run("--as-of 2027-03-08 log.csv") == CommandResult { stdout: expected }
}

test "each station has its own logged-through day, but replacements go by --as-of" with scenarios {
  files = Files {
    stations: [
      "{stations_header},logged_through",
      "KAAA,06:00,15,2027-03-08",
      "KBBB,06:00,15,",
      "KCCC,06:00,15,2027-03-11",
    ],
    trailers: [
      trailers_header,
      "teaser,2027-03-10",
      "review,2027-03-20",
      "final,2027-03-20",
      "cast,2027-03-15",
    ],
    orders: [
      orders_header,
      "KAAA,early,2027-03-08,2027-03-08,20:00,23:00,30,teaser,1,2500.00,120000",
      "KAAA,middle,2027-03-09,2027-03-10,20:00,23:00,30,,2,2500.00,120000",
      "KBBB,middle,2027-03-09,2027-03-10,20:00,23:00,30,cast|review,2,900.00,40000",
      "KCCC,middle,2027-03-09,2027-03-11,20:00,23:00,30,,2,500.00,30000",
    ],
    log: [
      log_header,
      "KAAA,A1,2027-03-09,20:30,30,final,2500.00,,",
      "KBBB,B1,2027-03-10,20:30,30,cast,900.00,,",
      "KCCC,C1,2027-03-11,20:30,30,final,500.00,,",
    ],
  }

  expected = """
    Bills
    Station  Billed  Payable  Disputed  Audience owed
    KAAA       0.00     0.00      0.00        360,000
    KBBB     900.00   900.00      0.00         40,000
    KCCC       0.00     0.00      0.00         60,000
    Total    900.00   900.00      0.00        460,000

    Credits to request
    None.

    Replacement spots
    None.

    Audience still owed before 2027-03-12 19:00
    Station  Order   Spots aired  Made up     Owed
    KAAA     early        0 of 1        0  120,000
    KAAA     middle       0 of 2        0  240,000
    KBBB     middle       1 of 2        0   40,000
    KCCC     middle       0 of 2        0   60,000

    Progress as of 2027-03-10
    Station  Logged through     Owed  To come   Missed   Behind
    KAAA     2027-03-08      360,000  240,000  120,000  120,000
    KBBB     2027-03-10       40,000        0   40,000   40,000
    KCCC     2027-03-10       60,000   60,000        0   40,000
    Total                    460,000  300,000  160,000  200,000

    Replacements to ask for
    Station  Order    Missed  Spots  Seconds  Trailer  Air before
    KAAA     early   120,000      1       30  final    2027-03-12 19:00
    KBBB     middle   40,000      1       30  review   2027-03-12 19:00

    """
  expect files.run("--as-of 2027-03-10 log.csv") == CommandResult { stdout: expected }
}

test "it's too late to ask unless the station's next day starts before the opening" with scenarios {
  files = Files {
    stations: [stations_header, "KAAA,06:00,15", "WBBB,05:00,15"],
    trailers: [trailers_header, "final,2027-03-12"],
    orders: [
      orders_header,
      "KAAA,prime,2027-03-08,2027-03-11,20:00,23:00,30,,1,2500.00,120000",
      "WBBB,prime,2027-03-08,2027-03-11,20:00,23:00,30,,1,2000.00,90000",
    ],
    log: [log_header],
  }

  expected = """
    Bills
    Station  Billed  Payable  Disputed  Audience owed
    KAAA       0.00     0.00      0.00        120,000
    WBBB       0.00     0.00      0.00         90,000
    Total      0.00     0.00      0.00        210,000

    Credits to request
    None.

    Replacement spots
    None.

    Audience still owed before 2027-03-12 06:00
    Station  Order  Spots aired  Made up     Owed
    KAAA     prime       0 of 1        0  120,000
    WBBB     prime       0 of 1        0   90,000

    Progress as of 2027-03-11
    Station  Logged through     Owed  To come   Missed   Behind
    KAAA     2027-03-11      120,000        0  120,000  120,000
    WBBB     2027-03-11       90,000        0   90,000   90,000
    Total                    210,000        0  210,000  210,000

    Replacements to ask for
    Station  Order   Missed  Spots  Seconds  Trailer  Air before
    KAAA     prime  120,000      1       30  -        too late
    WBBB     prime   90,000      1       30  final    2027-03-12 06:00

    """
  expect files.run("--first-show 06:00 --as-of 2027-03-11 log.csv")
    == CommandResult { stdout: expected }
}

test "only real airings count in deciding how many spots may wait" with scenarios {
  files = Files {
    stations: [stations_header, "KAAA,06:00,60"],
    trailers: [trailers_header, "final,2027-03-12"],
    orders: [
      orders_header,
      "KAAA,news,2027-03-08,2027-03-10,18:00,19:00,30,,2,1000.00,50000",
      "KAAA,monday,2027-03-08,2027-03-08,06:00,06:00,30,,1,400.00,20000",
    ],
    log: [
      log_header,
      "KAAA,K1,2027-03-08,18:10,30,final,1000.00,,",
      "KAAA,K2,2027-03-09,12:00,30,final,0.00,news,50000",
    ],
  }

  expected = """
    Bills
    Station    Billed   Payable  Disputed  Audience owed
    KAAA     1,000.00  1,000.00      0.00         20,000
    Total    1,000.00  1,000.00      0.00         20,000

    Credits to request
    None.

    Replacement spots
    Station  Airing  Order  Payable  Decision
    KAAA     K2      news      0.00  makes up 50,000 of 50,000 viewers

    Audience still owed before 2027-03-12 19:00
    Station  Order   Spots aired  Made up    Owed
    KAAA     monday       0 of 1        0  20,000

    Progress as of 2027-03-09
    Station  Logged through    Owed  To come  Missed  Behind
    KAAA     2027-03-09      20,000   20,000       0       0
    Total                    20,000   20,000       0       0

    Replacements to ask for
    None.

    """
  expect files.run("--as-of 2027-03-09 log.csv") == CommandResult { stdout: expected }
}

test "the grace leaves room after the logged day, unless the trailer has expired" with scenarios {
  files = Files {
    stations: [
      "{stations_header},grace_minutes",
      "KAAA,06:00,15,2",
      "KBBB,06:00,15,0",
      "KCCC,06:00,15,2",
      "KDDD,06:00,60,2",
    ],
    trailers: [trailers_header, "teaser,2027-03-09", "final,2027-03-14"],
    orders: [
      orders_header,
      "KAAA,night,2027-03-09,2027-03-09,02:00,06:00,30,final,2,50.00,3000",
      "KBBB,night,2027-03-09,2027-03-09,02:00,06:00,30,final,2,50.00,3000",
      "KCCC,night,2027-03-09,2027-03-09,02:00,06:00,30,teaser,2,50.00,3000",
      "KDDD,news,2027-03-09,2027-03-11,18:00,19:00,30,final,6,900.00,50000",
    ],
    log: [log_header, "KAAA,A1,2027-03-10,06:01,30,final,50.00,,"],
  }

  expected = """
    Bills
    Station  Billed  Payable  Disputed  Audience owed
    KAAA       0.00     0.00      0.00          6,000
    KBBB       0.00     0.00      0.00          6,000
    KCCC       0.00     0.00      0.00          6,000
    KDDD       0.00     0.00      0.00        300,000
    Total      0.00     0.00      0.00        318,000

    Credits to request
    None.

    Replacement spots
    None.

    Audience still owed before 2027-03-12 19:00
    Station  Order  Spots aired  Made up     Owed
    KAAA     night       0 of 2        0    6,000
    KBBB     night       0 of 2        0    6,000
    KCCC     night       0 of 2        0    6,000
    KDDD     news        0 of 6        0  300,000

    Progress as of 2027-03-09
    Station  Logged through     Owed  To come   Missed   Behind
    KAAA     2027-03-09        6,000    3,000    3,000    6,000
    KBBB     2027-03-09        6,000        0    6,000    6,000
    KCCC     2027-03-09        6,000        0    6,000    6,000
    KDDD     2027-03-09      300,000  200,000  100,000  100,000
    Total                    318,000  203,000  115,000  118,000

    Replacements to ask for
    Station  Order   Missed  Spots  Seconds  Trailer  Air before
    KAAA     night    3,000      1       30  final    2027-03-12 19:00
    KBBB     night    6,000      2       30  final    2027-03-12 19:00
    KCCC     night    6,000      2       30  final    2027-03-12 19:00
    KDDD     news   100,000      2       30  final    2027-03-12 19:00

    """
  expect files.run("--as-of 2027-03-09 log.csv") == CommandResult { stdout: expected }
}

test "a station that airs both replacements that we ask for owes nothing" with scenarios {
  files = Files {
    stations: [stations_header, "KAAA,06:00,15"],
    trailers: [trailers_header, "final,2027-03-14"],
    orders: [
      orders_header,
      "KAAA,prime,2027-03-08,2027-03-08,20:00,23:00,30,,2,2500.00,100000",
      "KAAA,early,2027-03-08,2027-03-08,18:00,21:00,30,,1,400.00,20000",
    ],
    log: [
      log_header,
      "KAAA,K1,2027-03-08,20:40,30,final,2500.00,,",
      "KAAA,K2,2027-03-09,12:00,30,final,0.00,prime,50000",
      "KAAA,K3,2027-03-11,12:00,30,final,0.00,prime,100000",
      "KAAA,K4,2027-03-11,13:00,30,final,0.00,early,20000",
    ],
  }

  expected = """
    Bills
    Station    Billed   Payable  Disputed  Audience owed
    KAAA     2,500.00  2,500.00      0.00              0
    Total    2,500.00  2,500.00      0.00              0

    Credits to request
    None.

    Replacement spots
    Station  Airing  Order  Payable  Decision
    KAAA     K2      prime     0.00  prime has nothing left to make up
    KAAA     K3      prime     0.00  makes up 100,000 of 100,000 viewers
    KAAA     K4      early     0.00  makes up 20,000 of 20,000 viewers

    Audience still owed before 2027-03-12 19:00
    None.

    Progress as of 2027-03-11
    Station  Logged through  Owed  To come  Missed  Behind
    KAAA     2027-03-11         0        0       0       0
    Total                       0        0       0       0

    Replacements to ask for
    None.

    """
  expect files.run("--as-of 2027-03-11 log.csv") == CommandResult { stdout: expected }
}
