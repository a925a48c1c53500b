// Which replacements count, and what they earn.

import server/scenarios { CommandResult }
import ../main { Files, log_header, orders_header, stations_header, trailers_header }

test "replacements are used from the highest billed down, and earn their share" with scenarios {
  files = Files {
    stations: [stations_header, "KAAA,06:00,15"],
    trailers: [trailers_header, "teaser,2027-03-09", "final,2027-03-14"],
    orders: [
      orders_header,
      "KAAA,prime,2027-03-08,2027-03-08,20:00,23:00,30,,1,1000.00,30000",
      "KAAA,news,2027-03-08,2027-03-08,18:00,19:00,30,,1,1000.00,30000",
      "KAAA,late,2027-03-08,2027-03-08,23:00,02:00,30,,2,300.00,15000",
    ],
    log: [
      log_header,
      "KAAA,K1,2027-03-10,10:00,30,final,0.00,prime,18000",
      "KAAA,K2,2027-03-10,11:00,30,final,1000.00,prime,18000",
      "KAAA,K3,2027-03-10,12:00,30,final,1000.00,news,20000",
      "KAAA,K4,2027-03-10,13:00,30,final,350.00,late,40000",
    ],
  }

  expected = """
    Bills
    Station    Billed   Payable  Disputed  Audience owed
    KAAA     2,350.00  1,966.66    383.34         25,000
    Total    2,350.00  1,966.66    383.34         25,000

    Credits to request
    Station  Airing  Aired             Credit  Reason
    KAAA     K3      2027-03-10 12:00  333.34  makes up 20,000 of 30,000 viewers
    KAAA     K4      2027-03-10 13:00   50.00  makes up 15,000 of 15,000 viewers, but billed above the rate of 300.00

    Replacement spots
    Station  Airing  Order   Payable  Decision
    KAAA     K1      prime      0.00  makes up 12,000 of 30,000 viewers
    KAAA     K2      prime  1,000.00  makes up 18,000 of 30,000 viewers
    KAAA     K3      news     666.66  makes up 20,000 of 30,000 viewers
    KAAA     K4      late     300.00  makes up 15,000 of 15,000 viewers, but billed above the rate of 300.00

    Audience still owed before 2027-03-12 19:00
    Station  Order  Spots aired  Made up    Owed
    KAAA     late        0 of 2   15,000  15,000
    KAAA     news        0 of 1   20,000  10,000

    """
  expect files.run("log.csv") == CommandResult { stdout: expected }
}

test "a replacement earns nothing more than 28 days before its order's first day" with scenarios {
  files = Files {
    stations: [stations_header, "KAAA,06:00,15"],
    trailers: [trailers_header, "final,2027-03-14"],
    orders: [orders_header, "KAAA,prime,2027-03-08,2027-03-08,20:00,23:00,30,,2,2500.00,100000"],
    log: [
      log_header,
      "KAAA,K1,2026-03-12,20:30,30,final,2500.00,prime,100000",
      "KAAA,K2,2026-03-12,20:35,30,final,0.00,prime,100000",
      "KAAA,K3,2027-02-07,12:00,15,final,0.00,prime,100000",
      "KAAA,K4,2027-02-08,05:45,30,final,2500.00,prime,100000",
      "KAAA,K5,2027-02-08,06:00,30,final,2500.00,prime,100000",
    ],
  }

  expected = """
    Bills
    Station    Billed   Payable  Disputed  Audience owed
    KAAA     7,500.00  2,500.00  5,000.00        100,000
    Total    7,500.00  2,500.00  5,000.00        100,000

    Credits to request
    Station  Airing  Aired               Credit  Reason
    KAAA     K1      2026-03-12 20:30  2,500.00  replacement aired too early
    KAAA     K4      2027-02-08 05:45  2,500.00  replacement aired too early

    Replacement spots
    Station  Airing  Order   Payable  Decision
    KAAA     K1      prime      0.00  replacement aired too early
    KAAA     K2      prime      0.00  too soon after airing K1
    KAAA     K3      prime      0.00  replacement aired too early
    KAAA     K4      prime      0.00  replacement aired too early
    KAAA     K5      prime  2,500.00  makes up 100,000 of 100,000 viewers

    Audience still owed before 2027-03-12 19:00
    Station  Order  Spots aired  Made up     Owed
    KAAA     prime       0 of 2  100,000  100,000

    """
  expect files.run("log.csv") == CommandResult { stdout: expected }
}
