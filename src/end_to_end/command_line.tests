// The options, and what a bad command line does.

import server/scenarios { CommandResult }
import ../main { Files, log_header, orders_header, stations_header, trailers_header }

test "the command line needs an opening date and a log" with scenarios {
  expect Files {}.run("").exit_code == 2
  expect Files {}.run_exactly("film kaaa.csv").exit_code == 2
  expect Files {}.run_exactly("--opening friday film kaaa.csv").exit_code == 2
}

test "a bad --as-of is a bad command line" with scenarios {
  date = each("2027-02-30", "tuesday")
  expect Files {}.run("--as-of {date} kaaa.csv").exit_code == 2
}

test "--first-show moves the deadline for replacements" with scenarios {
  printed = Files {}.run("--first-show 24:00 wbbb.csv").stdout
  expect printed.contains("W4      news   1,000.00  makes up 50,000 of 50,000 viewers")
  expect printed.contains("Audience still owed before 2027-03-13 00:00")
}

test "--first-show 24:01 is just after midnight on opening night" with scenarios {
  files = Files {
    stations: [stations_header, "KAAA,06:00,1"],
    trailers: [trailers_header, "teaser,2027-03-09", "final,2027-03-14"],
    orders: [orders_header, "KAAA,prime,2027-03-11,2027-03-14,20:00,23:00,30,,3,2500.00,100000"],
    log: [
      log_header,
      "KAAA,K1,2027-03-12,24:00,30,final,2500.00,prime,100000",
      "KAAA,K2,2027-03-13,00:01,30,final,2500.00,prime,100000",
      "KAAA,K3,2027-03-14,21:00,30,final,2500.00,,1",
    ],
  }

  expected = """
    Bills
    Station    Billed   Payable  Disputed  Audience owed
    KAAA     7,500.00  5,000.00  2,500.00        100,000
    Total    7,500.00  5,000.00  2,500.00        100,000

    Credits to request
    Station  Airing  Aired               Credit  Reason
    KAAA     K2      2027-03-13 00:01  2,500.00  replacement wasn't before the opening

    Replacement spots
    Station  Airing  Order   Payable  Decision
    KAAA     K1      prime  2,500.00  makes up 100,000 of 100,000 viewers
    KAAA     K2      prime      0.00  replacement wasn't before the opening

    Audience still owed before 2027-03-13 00:01
    Station  Order  Spots aired  Made up     Owed
    KAAA     prime       1 of 3  100,000  100,000

    """
  expect files.run("--first-show 24:01 log.csv") == CommandResult { stdout: expected }
}
