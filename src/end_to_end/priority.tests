// Which order gets an airing that several fit: strictness, ties and the spots that wait.

import server/scenarios { CommandResult }
import ../main { Files, log_header, orders_header, sheet_header, stations_header, trailers_header }

test "an early expiry makes an order stricter, and then rates and ids break ties" with scenarios {
  files = Files {
    stations: [stations_header, "KAAA,06:00,15", "KBBB,06:00,15", "KCCC,06:00,15", "KDDD,06:00,0"],
    trailers: [trailers_header, "teaser,2027-03-09", "final,2027-03-14"],
    orders: [
      orders_header,
      "KAAA,any,2027-03-09,2027-03-11,20:00,23:00,30,,1,2500.00,100000",
      "KAAA,tease,2027-03-08,2027-03-12,20:00,23:00,30,teaser,1,2500.00,100000",
      "KBBB,a,2027-03-08,2027-03-08,20:00,23:00,30,,1,400.00,20000",
      "KBBB,b,2027-03-08,2027-03-08,20:00,23:00,30,,1,2500.00,20000",
      "KCCC,o9,2027-03-08,2027-03-08,20:00,23:00,30,,1,400.00,20000",
      "KCCC,o10,2027-03-08,2027-03-08,20:00,23:00,30,,1,400.00,20000",
      "KDDD,prime,2027-03-08,2027-03-08,20:00,23:00,30,,3,400.00,20000",
    ],
    log: [
      log_header,
      "KAAA,A1,2027-03-09,21:00,30,teaser,2500.00,,",
      "KBBB,B1,2027-03-08,21:00,30,final,400.00,,",
      "KCCC,C1,2027-03-08,21:00,30,final,400.00,,",
      "KDDD,D2,2027-03-08,21:00,30,final,400.00,,",
      "KDDD,D1,2027-03-08,21:00,30,final,400.00,,",
      "KDDD,D3,2027-03-08,21:00:05,30,final,400.00,,",
    ],
  }

  expected = """
    {sheet_header}
    KAAA,A1,2027-03-09 21:00,tease,2500.00,2500.00,0.00,fills tease
    KBBB,B1,2027-03-08 21:00,b,400.00,400.00,0.00,fills b
    KCCC,C1,2027-03-08 21:00,o10,400.00,400.00,0.00,fills o10
    KDDD,D1,2027-03-08 21:00,prime,400.00,400.00,0.00,fills prime
    KDDD,D2,2027-03-08 21:00,,400.00,0.00,400.00,too soon after airing D1
    KDDD,D3,2027-03-08 21:00:05,prime,400.00,400.00,0.00,fills prime

    """
  expect files.run("--csv log.csv") == CommandResult { stdout: expected }
}
