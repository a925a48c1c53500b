// What the files may hold, and how bad input is refused.

import server/scenarios { CommandResult }
import ../main { Files, log_header, orders_header, sheet_header, stations_header, trailers_header }

fn with_rows_reversed(lines: [Text]) -> List<Text> { [lines[0]] + lines[1..].reversed() }

test "ids break ties and sort the stations, whatever the order of the rows" with scenarios {
  twin: Text = "KAAA,prime 2,2027-03-08,2027-03-08,20:00,23:00,30,final,1,2500.00,120000"
  written = Files {
    orders: Files {}.orders + [twin],
    log: [
      log_header,
      "KAAA,K1,2027-03-08,20:30,30,final,1,,",
      "KAAA,K2,2027-03-08,20:30,30,final,1,,",
      "WBBB,W1,2027-03-08,18:30,30,final,1,,",
    ],
  }

  reversed = Files {
    stations: with_rows_reversed(written.stations),
    trailers: with_rows_reversed(written.trailers),
    orders: with_rows_reversed(written.orders),
    log: with_rows_reversed(written.log),
  }

  expect each(written, reversed).run("--csv log.csv").stdout.lines()[1..] == [
    "KAAA,K1,2027-03-08 20:30,prime,1.00,1.00,0.00,fills prime",
    "KAAA,K2,2027-03-08 20:30,,1.00,0.00,1.00,too soon after airing K1",
    "WBBB,W1,2027-03-08 18:30,news,1.00,1.00,0.00,fills news",
  ]
}

test "bad input names its file, and prints no report" with scenarios {
  expect Files {}.run_exactly("--opening 2027-03-12 lost/ kaaa.csv")
    == CommandResult { exit_code: 1, stderr: "spots: lost/stations.csv: no such file or folder\n" }

  expect Files {}.run("kaaa.csv lost.csv")
    == CommandResult { exit_code: 1, stderr: "spots: lost.csv: no such file or folder\n" }
  expect Files {}.run("kaaa.csv kaaa.csv") == CommandResult {
    exit_code: 1,
    stderr: "spots: kaaa.csv: line 2: KAAA already has an airing K1\n",
  }
}

test "a log saved by a spreadsheet is read, and is spaced against the other log" with scenarios {
  files = Files {
    stations: [stations_header, "KAAA,06:00,15"],
    trailers: [trailers_header, "teaser,2027-03-09", "final,2027-03-14"],
    orders: [orders_header, "KAAA,late,2027-03-08,2027-03-09,23:00,02:00,30,,3,300.00,15000"],
    log: [log_header, "KAAA,K1,2027-03-08,23:55,30,final,300.00,,"],
    other_log: [
      "\u{feff}Note,AUDIENCE,Billed,Station,Airing,Date,Time,Seconds,Trailer,Note,Replaces\r",
      "\"moved,\r",
      "see memo\", N/A , 300.00 , KAAA ,K3,2027-03-09,25:30,30,final,x,\"-\"\r",
      ",-,,,,,,,,,n/a\r",
      ",0,300.00,KAAA,K2,2027-03-09,00:05,30,final,,\r",
      "",
    ],
  }

  expected = """
    {sheet_header}
    KAAA,K1,2027-03-08 23:55,late,300.00,300.00,0.00,fills late
    KAAA,K2,2027-03-09 00:05,,300.00,0.00,300.00,too soon after airing K1
    KAAA,K3,2027-03-10 01:30,late,300.00,300.00,0.00,fills late

    """
  expect files.run("--csv other.csv log.csv") == CommandResult { stdout: expected }
}

test "an unknown placeholder is refused on its own line, after ones that are cleared"
    with scenarios {
  files = Files {
    stations: [stations_header, "KAAA,06:00,15"],
    trailers: [trailers_header, "teaser,2027-03-09", "final,2027-03-14"],
    orders: [orders_header, "KAAA,prime,2027-03-08,2027-03-08,20:00,23:00,30,,2,2500.00,100000"],
    log: [
      "{log_header},note",
      "KAAA,K1,2027-03-08,20:00,30,final,2500.00,N/A,N/A,\"two",
      "lines\"",
      "",
      "KAAA,K2,2027-03-08,21:00,30,final,2500.00,-,none,",
    ],
  }

  expect files.run("log.csv") == CommandResult {
    exit_code: 1,
    stderr: "spots: log.csv: line 5: audience: must be a whole number\n",
  }
}

test "a placeholder counts as blank, unless it's the id of the station's order" with scenarios {
  files = Files {
    stations: [stations_header, "KAAA,06:00,15", "WBBB,06:00,15"],
    trailers: [trailers_header, "final,2027-03-14"],
    orders: [
      orders_header,
      "KAAA,prime,2027-03-08,2027-03-08,20:00,23:00,30,,7,2500.00,100000",
      "WBBB,0,2027-03-08,2027-03-08,20:00,23:00,30,,2,400.00,20000",
    ],
    log: [
      log_header,
      "KAAA,K1,2027-03-08,20:00,30,final,2500.00,N/A,",
      "KAAA,K2,2027-03-08,20:20,30,final,2500.00,n/a,N/a",
      "KAAA,K3,2027-03-08,20:40,30,final,2500.00,-,-",
      "KAAA,K4,2027-03-08,21:00,30,final,2500.00,0,0",
      "KAAA,K5,2027-03-08,21:20,30,final,2500.00,\u{a0}, \u{a0} \u{a0}",
      "KAAA,K6,2027-03-08,21:40,30,final,2500.00,none,",
      "KAAA,K7,2027-03-09,12:00,30,final,2500.00,prime,N/A",
      "WBBB,B1,2027-03-08,20:00,30,final,400.00,-,20000",
      "WBBB,B2,2027-03-08,21:00,30,final,400.00,0,10000",
    ],
  }

  expected = """
    {sheet_header}
    KAAA,K1,2027-03-08 20:00,prime,2500.00,2500.00,0.00,fills prime
    KAAA,K2,2027-03-08 20:20,prime,2500.00,2500.00,0.00,fills prime
    KAAA,K3,2027-03-08 20:40,prime,2500.00,2500.00,0.00,fills prime
    KAAA,K4,2027-03-08 21:00,prime,2500.00,2500.00,0.00,fills prime
    KAAA,K5,2027-03-08 21:20,prime,2500.00,2500.00,0.00,fills prime
    KAAA,K6,2027-03-08 21:40,,2500.00,0.00,2500.00,replaces an order that we didn't place
    KAAA,K7,2027-03-09 12:00,,2500.00,0.00,2500.00,replacement has no audience
    WBBB,B1,2027-03-08 20:00,0,400.00,400.00,0.00,fills 0
    WBBB,B2,2027-03-08 21:00,0,400.00,200.00,200.00,"makes up 10,000 of 20,000 viewers"

    """
  expect files.run("--csv log.csv") == CommandResult { stdout: expected }
}

test "an optional heading may have a space, a hyphen or nothing for its underscore" with scenarios {
  files = Files {
    stations: ["{stations_header},Grace Minutes,logged-through", "KAAA,06:00,15,2,2027-03-09"],
    trailers: [trailers_header, "final,2027-03-14"],
    orders: [
      orders_header,
      "KAAA,prime,2027-03-08,2027-03-10,20:00,23:00,30,,2,2500.00,100000",
      "KAAA,night,2027-03-08,2027-03-08,01:00,04:00,30,,2,400.00,20000",
    ],
    log: [
      "{log_header},DaylightSaving",
      "KAAA,K1,2027-03-08,19:59,30,final,2500.00,,,",
      "KAAA,K2,2027-03-09,01:55,30,final,400.00,,,",
      "KAAA,K3,2027-03-09,03:00,30,final,400.00,,,yes",
      "KAAA,K4,2027-03-10,20:30,30,final,2500.00,,,yes",
    ],
  }

  expected = """
    {sheet_header}
    KAAA,K1,2027-03-08 19:59,prime,2500.00,2500.00,0.00,fills prime within the grace
    KAAA,K2,2027-03-09 01:55,night,400.00,400.00,0.00,fills night
    KAAA,K3,2027-03-09 03:00,,400.00,0.00,400.00,too soon after airing K2

    """
  expect files.run("--as-of 2027-03-10 --csv log.csv") == CommandResult { stdout: expected }
}

test "two spellings of one heading are bad input" with scenarios {
  files = Files { stations: ["{stations_header},grace_minutes,grace minutes", "KAAA,06:00,15,0,2"] }
  expect files.run("kaaa.csv") == CommandResult {
    exit_code: 1,
    stderr: "spots: film/stations.csv: line 1: two columns have the same name\n",
  }
}
