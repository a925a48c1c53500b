// What the files may hold, and how bad input is refused.

import server/scenarios { CommandResult }
import ../main { Files, log_header, orders_header, sheet_header, stations_header, trailers_header }

test "a log saved by a spreadsheet is read, and is spaced against the other log" with scenarios {
  files = Files {
    stations: [stations_header, "KAAA,06:00,15"],
    trailers: [trailers_header, "teaser,2027-03-09", "final,2027-03-14"],
    orders: [orders_header, "KAAA,late,2027-03-08,2027-03-09,23:00,02:00,30,,3,300.00,15000"],
    log: [log_header, "KAAA,K1,2027-03-08,23:55,30,final,300.00,,"],
    other_log: [
      "\u{feff}Note,AUDIENCE,Billed,Station,Airing,Date,Time,Seconds,Trailer,Note,Replaces\r",
      "\"moved,\r",
      "see memo\", N/A , 300.00 , KAAA ,K3,2027-03-09,25:30,30,final,x,\"-\"\r",
      ",-,,,,,,,,,n/a\r",
      ",0,300.00,KAAA,K2,2027-03-09,00:05,30,final,,\r",
      "",
    ],
  }

  expected = """
    {sheet_header}
    KAAA,K1,2027-03-08 23:55,late,300.00,300.00,0.00,fills late
    KAAA,K2,2027-03-09 00:05,,300.00,0.00,300.00,too soon after airing K1
    KAAA,K3,2027-03-10 01:30,late,300.00,300.00,0.00,fills late

    """
  expect files.run("--csv other.csv log.csv") == CommandResult { stdout: expected }
}

test "an unknown placeholder is refused on its own line, after ones that are cleared"
    with scenarios {
  files = Files {
    stations: [stations_header, "KAAA,06:00,15"],
    trailers: [trailers_header, "teaser,2027-03-09", "final,2027-03-14"],
    orders: [orders_header, "KAAA,prime,2027-03-08,2027-03-08,20:00,23:00,30,,2,2500.00,100000"],
    log: [
      "{log_header},note",
      "KAAA,K1,2027-03-08,20:00,30,final,2500.00,N/A,N/A,\"two",
      "lines\"",
      "",
      "KAAA,K2,2027-03-08,21:00,30,final,2500.00,-,none,",
    ],
  }

  expect files.run("log.csv") == CommandResult {
    exit_code: 1,
    stderr: "spots: log.csv: line 5: audience: must be a whole number\n",
  }
}

test "an order has to begin before the opening" with scenarios {
  files = Files {
    stations: [stations_header, "KAAA,06:00,15"],
    trailers: [trailers_header, "teaser,2027-03-09", "final,2027-03-14"],
    orders: [
      orders_header,
      "KAAA,early,2027-03-12,2027-03-12,18:59:59,23:00,30,,1,2500.00,100000",
      "KAAA,weekend,2027-03-12,2027-03-14,19:00,23:00,30,,1,2500.00,100000",
    ],
    log: [log_header],
  }

  expect files.run("log.csv") == CommandResult {
    exit_code: 1,
    stderr: "spots: film/orders.csv: line 3: order weekend doesn't begin before the opening\n",
  }
}
