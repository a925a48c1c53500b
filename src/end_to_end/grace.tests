// Airings that start just outside an order's hours.

import server/scenarios { CommandResult }
import ../main { Files, log_header, orders_header, sheet_header, stations_header, trailers_header }

test "each station has its own grace, and a blank one is none" with scenarios {
  files = Files {
    stations: [
      "{stations_header},grace_minutes",
      "KAAA,06:00,15,2",
      "WBBB,06:00,15,",
      "WCCC,06:00,15,0",
    ],
    trailers: [trailers_header, "final,2027-03-14", "teaser,2027-03-14"],
    orders: [
      orders_header,
      "KAAA,prime,2027-03-08,2027-03-11,20:00,23:00,30,,2,2500.00,120000",
      "WBBB,prime,2027-03-08,2027-03-11,20:00,23:00,30,,1,2500.00,120000",
      "WCCC,prime,2027-03-08,2027-03-11,20:00,23:00,30,,1,2500.00,120000",
    ],
    log: [
      log_header,
      "KAAA,K1,2027-03-08,19:58:30,30,final,2500.00,,",
      "KAAA,K2,2027-03-09,23:01,30,final,2500.00,,",
      "WBBB,B1,2027-03-08,19:58:30,30,final,2500.00,,",
      "WCCC,C1,2027-03-09,23:00,30,final,2500.00,,",
    ],
  }

  expected = """
    Bills
    Station     Billed   Payable  Disputed  Audience owed
    KAAA      5,000.00  5,000.00      0.00              0
    WBBB      2,500.00      0.00  2,500.00        120,000
    WCCC      2,500.00      0.00  2,500.00        120,000
    Total    10,000.00  5,000.00  5,000.00        240,000

    Credits to request
    Station  Airing  Aired                  Credit  Reason
    WBBB     B1      2027-03-08 19:58:30  2,500.00  no order for 30 seconds of "final" at that time
    WCCC     C1      2027-03-09 23:00     2,500.00  no order for 30 seconds of "final" at that time

    Replacement spots
    None.

    Audience still owed before 2027-03-12 19:00
    Station  Order  Spots aired  Made up     Owed
    WBBB     prime       0 of 1        0  120,000
    WCCC     prime       0 of 1        0  120,000

    """
  expect files.run("log.csv") == CommandResult { stdout: expected }
}

test "2 minutes' grace takes 19:58:00 through 23:01:59, on the order's days" with scenarios {
  files = Files {
    stations: ["{stations_header},grace_minutes", "KAAA,06:00,15,2"],
    trailers: [trailers_header, "final,2027-03-14", "teaser,2027-03-14"],
    orders: [orders_header, "KAAA,prime,2027-03-08,2027-03-11,20:00,23:00,30,,8,2500.00,120000"],
    log: [
      log_header,
      "KAAA,K1,2027-03-07,19:59,30,final,2500.00,,",
      "KAAA,K2,2027-03-08,19:57:59,30,final,2500.00,,",
      "KAAA,K3,2027-03-08,22:59:59,30,final,2500.00,,",
      "KAAA,K4,2027-03-09,19:58,30,final,2500.00,,",
      "KAAA,K5,2027-03-09,23:00,30,final,2500.00,,",
      "KAAA,K6,2027-03-10,20:00,30,final,2500.00,,",
      "KAAA,K7,2027-03-10,23:02,30,final,2500.00,,",
      "KAAA,K8,2027-03-11,23:01:59,30,final,2500.00,,",
    ],
  }

  expected = """
    {sheet_header}
    KAAA,K1,2027-03-07 19:59,,2500.00,0.00,2500.00,"no order for 30 seconds of ""final"" at that time"
    KAAA,K2,2027-03-08 19:57:59,,2500.00,0.00,2500.00,"no order for 30 seconds of ""final"" at that time"
    KAAA,K3,2027-03-08 22:59:59,prime,2500.00,2500.00,0.00,fills prime
    KAAA,K4,2027-03-09 19:58,prime,2500.00,2500.00,0.00,fills prime within the grace
    KAAA,K5,2027-03-09 23:00,prime,2500.00,2500.00,0.00,fills prime within the grace
    KAAA,K6,2027-03-10 20:00,prime,2500.00,2500.00,0.00,fills prime
    KAAA,K7,2027-03-10 23:02,,2500.00,0.00,2500.00,"no order for 30 seconds of ""final"" at that time"
    KAAA,K8,2027-03-11 23:01:59,prime,2500.00,2500.00,0.00,fills prime within the grace

    """
  expect files.run("--csv log.csv") == CommandResult { stdout: expected }
}

test "the grace needs the exact rate, and the ordered length and trailer" with scenarios {
  files = Files {
    stations: ["{stations_header},grace_minutes", "KAAA,06:00,15,2"],
    trailers: [trailers_header, "final,2027-03-14", "teaser,2027-03-14"],
    orders: [
      orders_header,
      "KAAA,prime,2027-03-08,2027-03-11,20:00,23:00,30,final,6,2500.00,120000",
    ],
    log: [
      log_header,
      "KAAA,K1,2027-03-08,19:59,30,final,2499.99,,",
      "KAAA,K2,2027-03-08,23:01,30,final,2500.01,,",
      "KAAA,K3,2027-03-09,19:59,30,final,0.00,,",
      "KAAA,K4,2027-03-09,23:01,15,final,2500.00,,",
      "KAAA,K5,2027-03-10,19:59,30,teaser,2500.00,,",
      "KAAA,K6,2027-03-10,21:00,30,final,2499.99,,",
      "KAAA,K7,2027-03-11,19:59,30,final,2500.00,,",
    ],
  }

  expected = """
    {sheet_header}
    KAAA,K1,2027-03-08 19:59,,2499.99,0.00,2499.99,"no order for 30 seconds of ""final"" at that time"
    KAAA,K2,2027-03-08 23:01,,2500.01,0.00,2500.01,"no order for 30 seconds of ""final"" at that time"
    KAAA,K3,2027-03-09 19:59,,0.00,0.00,0.00,"no order for 30 seconds of ""final"" at that time"
    KAAA,K4,2027-03-09 23:01,,2500.00,0.00,2500.00,"no order for 15 seconds of ""final"" at that time"
    KAAA,K5,2027-03-10 19:59,,2500.00,0.00,2500.00,"no order for 30 seconds of ""teaser"" at that time"
    KAAA,K6,2027-03-10 21:00,prime,2499.99,2499.99,0.00,fills prime
    KAAA,K7,2027-03-11 19:59,prime,2500.00,2500.00,0.00,fills prime within the grace

    """
  expect files.run("--csv log.csv") == CommandResult { stdout: expected }
}

test "the grace reaches into the broadcast day before or after" with scenarios {
  files = Files {
    stations: ["{stations_header},grace_minutes", "KAAA,06:00,15,5"],
    trailers: [trailers_header, "final,2027-03-14", "teaser,2027-03-14"],
    orders: [
      orders_header,
      "KAAA,morning,2027-03-08,2027-03-08,06:00,09:00,30,,1,400.00,30000",
      "KAAA,overnight,2027-03-09,2027-03-09,02:00,06:00,30,,1,50.00,3000",
      "KAAA,anytime,2027-03-08,2027-03-09,06:00,06:00,15,,1,100.00,10000",
    ],
    log: [
      log_header,
      "KAAA,K1,2027-03-08,05:55,30,final,400.00,,",
      "KAAA,K2,2027-03-09,06:01,15,final,100.00,,",
      "KAAA,K3,2027-03-10,06:04:59,30,final,50.00,,",
    ],
  }

  expected = """
    {sheet_header}
    KAAA,K1,2027-03-08 05:55,morning,400.00,400.00,0.00,fills morning within the grace
    KAAA,K2,2027-03-09 06:01,anytime,100.00,100.00,0.00,fills anytime
    KAAA,K3,2027-03-10 06:04:59,overnight,50.00,50.00,0.00,fills overnight within the grace

    """
  expect files.run("--csv log.csv") == CommandResult { stdout: expected }
}

test "an airing within the grace keeps a covered spot from waiting" with scenarios {
  files = Files {
    stations: ["{stations_header},grace_minutes", "KAAA,06:00,15,2"],
    trailers: [trailers_header, "final,2027-03-14", "teaser,2027-03-14"],
    orders: [
      orders_header,
      "KAAA,prime,2027-03-08,2027-03-11,20:00,23:00,30,,1,2500.00,120000",
      "KAAA,anytime,2027-03-08,2027-03-11,06:00,06:00,30,,1,400.00,20000",
    ],
    log: [
      log_header,
      "KAAA,K1,2027-03-08,19:59,30,final,2500.00,,",
      "KAAA,K2,2027-03-10,12:00,30,final,0.00,prime,120000",
    ],
  }

  expected = """
    Bills
    Station    Billed   Payable  Disputed  Audience owed
    KAAA     2,500.00  2,500.00      0.00         20,000
    Total    2,500.00  2,500.00      0.00         20,000

    Credits to request
    None.

    Replacement spots
    Station  Airing  Order  Payable  Decision
    KAAA     K2      prime     0.00  prime has nothing left to make up

    Audience still owed before 2027-03-12 19:00
    Station  Order    Spots aired  Made up    Owed
    KAAA     anytime       0 of 1        0  20,000

    """
  expect files.run("log.csv") == CommandResult { stdout: expected }
}

test "a stricter order takes an airing by grace only if it's billed at its rate" with scenarios {
  files = Files {
    stations: ["{stations_header},grace_minutes", "KAAA,06:00,15,2", "WBBB,06:00,15,2"],
    trailers: [trailers_header, "final,2027-03-14", "teaser,2027-03-14"],
    orders: [
      orders_header,
      "KAAA,prime,2027-03-08,2027-03-11,20:00,23:00,30,,1,2500.00,120000",
      "KAAA,news,2027-03-08,2027-03-11,23:00,23:30,30,,1,900.00,50000",
      "WBBB,prime,2027-03-08,2027-03-11,20:00,23:00,30,,1,2500.00,120000",
      "WBBB,news,2027-03-08,2027-03-11,23:00,23:30,30,,1,900.00,50000",
    ],
    log: [
      log_header,
      "KAAA,K1,2027-03-08,22:59,30,final,2500.00,,",
      "WBBB,B1,2027-03-08,22:59,30,final,900.00,,",
    ],
  }

  expected = """
    {sheet_header}
    KAAA,K1,2027-03-08 22:59,prime,2500.00,2500.00,0.00,fills prime
    WBBB,B1,2027-03-08 22:59,news,900.00,900.00,0.00,fills news within the grace

    """
  expect files.run("--csv log.csv") == CommandResult { stdout: expected }
}

test "an airing inside the hours isn't preferred, and a replacement gets no grace" with scenarios {
  files = Files {
    stations: ["{stations_header},grace_minutes", "KAAA,06:00,15,2"],
    trailers: [trailers_header, "final,2027-03-14", "teaser,2027-03-14"],
    orders: [
      orders_header,
      "KAAA,prime,2027-03-08,2027-03-11,20:00,23:00,30,,1,2500.00,120000",
      "KAAA,news,2027-03-08,2027-03-11,18:00,19:00,30,,1,900.00,50000",
    ],
    log: [
      log_header,
      "KAAA,K1,2027-03-08,21:00,30,final,0.00,,",
      "KAAA,K2,2027-03-09,19:59,30,final,2500.00,,",
      "KAAA,K3,2027-03-12,19:01,30,final,900.00,news,50000",
    ],
  }

  expected = """
    {sheet_header}
    KAAA,K1,2027-03-08 21:00,,0.00,0.00,0.00,the orders that it fits are filled
    KAAA,K2,2027-03-09 19:59,prime,2500.00,2500.00,0.00,fills prime within the grace
    KAAA,K3,2027-03-12 19:01,,900.00,0.00,900.00,replacement wasn't before the opening

    """
  expect files.run("--csv log.csv") == CommandResult { stdout: expected }
}

test "a grace of more than 5 minutes is bad input" with scenarios {
  files = Files { stations: ["{stations_header},grace_minutes", "KAAA,06:00,15,6"] }
  ran = files.run("kaaa.csv")
  expect (ran.exit_code, ran.stdout) == (1, "")
  expect ran.stderr.starts_with("spots: film/stations.csv: line 2: grace_minutes: ")
}
