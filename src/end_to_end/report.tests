// What the report and the sheet print.

import server/scenarios { CommandResult }
import ../main { Files, example_report, log_header, prime_and_anytime, sheet_header }

test "the example's report, whichever log comes first" with scenarios {
  logs = each("kaaa.csv wbbb.csv", "wbbb.csv kaaa.csv")
  expect Files {}.run(logs) == CommandResult { stdout: example_report.utf8_lossy() }
}

test "--csv pairs every airing with its order" with scenarios {
  expect Files {}.run("--csv kaaa.csv wbbb.csv").stdout.lines() == [
    sheet_header,
    "KAAA,K1,2027-03-08 20:40,prime,2500.00,2500.00,0.00,fills prime",
    "KAAA,K2,2027-03-08 20:50,,400.00,0.00,400.00,too soon after airing K1",
    "KAAA,K3,2027-03-10 01:30,late,300.00,300.00,0.00,fills late",
    `KAAA,K4,2027-03-10 14:00,,400.00,0.00,400.00,"trailer ""teaser"" had expired"`,
    `KAAA,K5,2027-03-11 09:15,anytime,450.00,400.00,50.00,`
      + `"fills anytime, but billed above the rate of 400.00"`,
    "WBBB,W1,2027-03-08 18:20,news,1000.00,1000.00,0.00,fills news",
    `WBBB,W2,2027-03-11 12:10,news,1000.00,600.00,400.00,"makes up 30,000 of 50,000 viewers"`,
    `WBBB,W3,2027-03-11 21:05,news,1000.00,1000.00,0.00,"makes up 50,000 of 50,000 viewers"`,
    "WBBB,W4,2027-03-12 22:00,,1000.00,0.00,1000.00,replacement wasn't before the opening",
  ]
}

test "a station with no airings is paid nothing, and owes everything" with scenarios {
  files = Files { log: [log_header] }
  printed = files.run("log.csv").stdout
  expect printed.contains("Total      0.00     0.00      0.00        325,000\n")
  expect printed.contains("Credits to request\nNone.\n")
}

test "each credit has its reason" with scenarios {
  (rows, reason) = each(
    ("KAAA,1,2027-03-08,12:00,30,other,1,,", `trailer "other" isn't one of ours`),
    ("KAAA,1,2027-03-08,12:00,60,final,1,,", `no order for 60 seconds of "final" at that time`),
    (
      "KAAA,1,2027-03-09,23:00,15,teaser,1,,\nKAAA,2,2027-03-09,24:00,15,teaser,1,,",
      "2027-03-10 00:00    1.00  the orders that it fits are filled",
    ),
    ("KAAA,1,2027-03-09,12:00,30,final,1,news,9", "replaces an order that we didn't place"),
    ("KAAA,1,2027-03-09,12:00,15,final,1,prime,9", "replacement isn't the ordered length"),
    ("KAAA,1,2027-03-09,12:00,30,teaser,1,prime,9", "replacement isn't an ordered trailer"),
    ("KAAA,1,2027-03-09,12:00,30,final,1,prime,", "replacement has no audience"),
    (
      "KAAA,1,2027-03-08,20:00,30,final,1,,\nKAAA,2,2027-03-09,12:00,30,final,1,prime,9",
      "prime has nothing left to make up",
    ),
  )
  files = Files { log: [log_header, rows] }
  expect files.run("log.csv").stdout.contains("{reason}\n\nReplacement spots")
}

test "the report lists a credit of one cent, and a debt of one viewer" with scenarios {
  files = prime_and_anytime(1, 1, [
    "KAAA,K1,2027-03-09,12:00,30,final,400.01,,",
    "KAAA,K2,2027-03-10,12:00,30,final,2500.01,prime,119999",
    "KAAA,K3,2027-03-10,12:14:59,30,final,7.00,,",
  ])
  decision = "makes up 119,999 of 120,000 viewers, but billed above the rate of 2,500.00"
  expected = """
    Bills
    Station    Billed   Payable  Disputed  Audience owed
    KAAA     2,907.02  2,899.97      7.05              1
    Total    2,907.02  2,899.97      7.05              1

    Credits to request
    Station  Airing  Aired                Credit  Reason
    KAAA     K1      2027-03-09 12:00       0.01  fills anytime, but billed above the rate of 400.00
    KAAA     K2      2027-03-10 12:00       0.04  {decision}
    KAAA     K3      2027-03-10 12:14:59    7.00  too soon after airing K2

    Replacement spots
    Station  Airing  Order   Payable  Decision
    KAAA     K2      prime  2,499.97  {decision}

    Audience still owed before 2027-03-12 19:00
    Station  Order  Spots aired  Made up  Owed
    KAAA     prime       0 of 1  119,999     1

    """
  expect files.run("log.csv") == CommandResult { stdout: expected }
}

test "a log can't put a formula in the sheet or an escape code in the report" with scenarios {
  files = Files { log: [log_header, "KAAA,=1+1,2027-03-08,12:00,30,\u{1b}[2J,1,,"] }
  expect files.run("--csv log.csv").stdout.contains("'=1+1")
  expect not files.run("log.csv").stdout.contains("\u{1b}")
}
