// Which order gets an airing that several fit: strictness, ties and the spots that wait.

import server/scenarios { CommandResult }
import ../main {
  Files, log_header, orders_header, prime_and_anytime, sheet_header, stations_header,
  trailers_header,
}

test "a prime spot that aired as ordered is paid as prime, despite a replacement" with scenarios {
  files = prime_and_anytime(1, 1, [
    "KAAA,K1,2027-03-08,20:30,30,final,2500.00,,",
    "KAAA,K2,2027-03-10,20:30,30,final,0.00,prime,120000",
  ])
  expected = """
    Bills
    Station    Billed   Payable  Disputed  Audience owed
    KAAA     2,500.00  2,500.00      0.00         20,000
    Total    2,500.00  2,500.00      0.00         20,000

    Credits to request
    None.

    Replacement spots
    Station  Airing  Order  Payable  Decision
    KAAA     K2      prime     0.00  prime has nothing left to make up

    Audience still owed before 2027-03-12 19:00
    Station  Order    Spots aired  Made up    Owed
    KAAA     anytime       0 of 1        0  20,000

    """
  expect files.run("log.csv") == CommandResult { stdout: expected }
}

test "an airing billed as anytime goes to anytime if a replacement covers prime" with scenarios {
  files = prime_and_anytime(1, 1, [
    "KAAA,K1,2027-03-08,20:30,30,final,400.00,,",
    "KAAA,K2,2027-03-10,20:30,30,final,2500.00,prime,120000",
  ])
  expected = """
    {sheet_header}
    KAAA,K1,2027-03-08 20:30,anytime,400.00,400.00,0.00,fills anytime
    KAAA,K2,2027-03-10 20:30,prime,2500.00,2500.00,0.00,"makes up 120,000 of 120,000 viewers"

    """
  expect files.run("--csv log.csv") == CommandResult { stdout: expected }
}

test "an airing billed above prime's rate stays with prime" with scenarios {
  files = prime_and_anytime(1, 1, [
    "KAAA,K1,2027-03-08,20:30,30,final,2600.00,,",
    "KAAA,K2,2027-03-10,20:30,30,final,2500.00,prime,120000",
  ])
  expected = """
    {sheet_header}
    KAAA,K1,2027-03-08 20:30,prime,2600.00,2500.00,100.00,"fills prime, but billed above the rate of 2,500.00"
    KAAA,K2,2027-03-10 20:30,,2500.00,0.00,2500.00,prime has nothing left to make up

    """
  expect files.run("--csv log.csv") == CommandResult { stdout: expected }
}

test "of two covered prime spots, only the one that wasn't billed gives way" with scenarios {
  files = prime_and_anytime(2, 2, [
    "KAAA,K1,2027-03-08,20:30,30,final,400.00,,",
    "KAAA,K2,2027-03-08,21:30,30,final,2500.00,,",
    "KAAA,K3,2027-03-10,20:30,30,final,2500.00,prime,120000",
    "KAAA,K4,2027-03-11,20:30,30,final,0.00,prime,120000",
  ])
  expected = """
    {sheet_header}
    KAAA,K1,2027-03-08 20:30,anytime,400.00,400.00,0.00,fills anytime
    KAAA,K2,2027-03-08 21:30,prime,2500.00,2500.00,0.00,fills prime
    KAAA,K3,2027-03-10 20:30,prime,2500.00,2500.00,0.00,"makes up 120,000 of 120,000 viewers"
    KAAA,K4,2027-03-11 20:30,,0.00,0.00,0.00,prime has nothing left to make up

    """
  expect files.run("--csv log.csv") == CommandResult { stdout: expected }
}

test "an airing that's too soon or expired is no sign that prime aired" with scenarios {
  files = prime_and_anytime(1, 1, [
    "KAAA,K1,2027-03-08,20:30,30,final,400.00,,",
    "KAAA,K2,2027-03-08,20:35,30,final,2500.00,,",
    "KAAA,K3,2027-03-08,21:30,30,teaser,2500.00,,",
    "KAAA,K4,2027-03-08,22:30,30,final,2500.00,prime,120000",
  ])
  expected = """
    {sheet_header}
    KAAA,K1,2027-03-08 20:30,anytime,400.00,400.00,0.00,fills anytime
    KAAA,K2,2027-03-08 20:35,,2500.00,0.00,2500.00,too soon after airing K1
    KAAA,K3,2027-03-08 21:30,,2500.00,0.00,2500.00,"trailer ""teaser"" had expired"
    KAAA,K4,2027-03-08 22:30,prime,2500.00,2500.00,0.00,"makes up 120,000 of 120,000 viewers"

    """
  expect files.run("--csv log.csv") == CommandResult { stdout: expected }
}

test "small replacements that add up don't displace a prime spot that aired" with scenarios {
  files = prime_and_anytime(1, 2, [
    "KAAA,K1,2027-03-08,20:30,30,final,2500.00,,",
    "KAAA,K2,2027-03-09,11:00,30,final,400.00,,",
    "KAAA,K3,2027-03-10,12:00,30,final,0.00,prime,70000",
    "KAAA,K4,2027-03-11,12:00,30,final,0.00,prime,50000",
  ])
  expected = """
    {sheet_header}
    KAAA,K1,2027-03-08 20:30,prime,2500.00,2500.00,0.00,fills prime
    KAAA,K2,2027-03-09 11:00,anytime,400.00,400.00,0.00,fills anytime
    KAAA,K3,2027-03-10 12:00,,0.00,0.00,0.00,prime has nothing left to make up
    KAAA,K4,2027-03-11 12:00,,0.00,0.00,0.00,prime has nothing left to make up

    """
  expect files.run("--csv log.csv") == CommandResult { stdout: expected }
}

test "a spot that's covered in full comes after an equally strict one only" with scenarios {
  files = Files {
    stations: [stations_header, "KAAA,06:00,15", "WBBB,06:00,15", "WCCC,06:00,15"],
    trailers: [trailers_header, "final,2027-03-14"],
    orders: [
      orders_header,
      "KAAA,prime,2027-03-08,2027-03-08,20:00,23:00,30,,1,1000.00,100000",
      "KAAA,early,2027-03-08,2027-03-08,18:00,21:00,30,,1,1000.00,20000",
      "WBBB,prime,2027-03-08,2027-03-08,20:00,23:00,30,,1,1000.00,100000",
      "WBBB,early,2027-03-08,2027-03-08,18:00,21:00,30,,1,1000.00,20000",
      "WCCC,prime,2027-03-08,2027-03-08,20:00,23:00,30,,1,1000.00,100000",
      "WCCC,early,2027-03-08,2027-03-08,19:00,21:00,30,,1,1000.00,20000",
    ],
    log: [
      log_header,
      "KAAA,A1,2027-03-08,20:40,30,final,1000.00,,",
      "KAAA,A2,2027-03-09,12:00,30,final,0.00,prime,50000",
      "KAAA,A3,2027-03-09,13:00,30,final,0.00,early,20000",
      "WBBB,B1,2027-03-08,20:40,30,final,1000.00,,",
      "WBBB,B2,2027-03-09,12:00,30,final,0.00,prime,50000",
      "WBBB,B3,2027-03-09,13:00,30,final,0.00,early,19999",
      "WCCC,C1,2027-03-08,20:40,30,final,1000.00,,",
      "WCCC,C2,2027-03-09,12:00,30,final,0.00,prime,50000",
      "WCCC,C3,2027-03-09,13:00,30,final,0.00,early,20000",
    ],
  }

  expected = """
    {sheet_header}
    KAAA,A1,2027-03-08 20:40,prime,1000.00,1000.00,0.00,fills prime
    KAAA,A2,2027-03-09 12:00,,0.00,0.00,0.00,prime has nothing left to make up
    KAAA,A3,2027-03-09 13:00,early,0.00,0.00,0.00,"makes up 20,000 of 20,000 viewers"
    WBBB,B1,2027-03-08 20:40,early,1000.00,1000.00,0.00,fills early
    WBBB,B2,2027-03-09 12:00,prime,0.00,0.00,0.00,"makes up 50,000 of 100,000 viewers"
    WBBB,B3,2027-03-09 13:00,,0.00,0.00,0.00,early has nothing left to make up
    WCCC,C1,2027-03-08 20:40,early,1000.00,1000.00,0.00,fills early
    WCCC,C2,2027-03-09 12:00,prime,0.00,0.00,0.00,"makes up 50,000 of 100,000 viewers"
    WCCC,C3,2027-03-09 13:00,,0.00,0.00,0.00,early has nothing left to make up

    """
  expect files.run("--csv log.csv") == CommandResult { stdout: expected }
}

test "an early expiry makes an order stricter, and then rates and ids break ties" with scenarios {
  files = Files {
    stations: [stations_header, "KAAA,06:00,15", "KBBB,06:00,15", "KCCC,06:00,15", "KDDD,06:00,0"],
    trailers: [trailers_header, "teaser,2027-03-09", "final,2027-03-14"],
    orders: [
      orders_header,
      "KAAA,any,2027-03-09,2027-03-11,20:00,23:00,30,,1,2500.00,100000",
      "KAAA,tease,2027-03-08,2027-03-12,20:00,23:00,30,teaser,1,2500.00,100000",
      "KBBB,a,2027-03-08,2027-03-08,20:00,23:00,30,,1,400.00,20000",
      "KBBB,b,2027-03-08,2027-03-08,20:00,23:00,30,,1,2500.00,20000",
      "KCCC,o9,2027-03-08,2027-03-08,20:00,23:00,30,,1,400.00,20000",
      "KCCC,o10,2027-03-08,2027-03-08,20:00,23:00,30,,1,400.00,20000",
      "KDDD,prime,2027-03-08,2027-03-08,20:00,23:00,30,,3,400.00,20000",
    ],
    log: [
      log_header,
      "KAAA,A1,2027-03-09,21:00,30,teaser,2500.00,,",
      "KBBB,B1,2027-03-08,21:00,30,final,400.00,,",
      "KCCC,C1,2027-03-08,21:00,30,final,400.00,,",
      "KDDD,D2,2027-03-08,21:00,30,final,400.00,,",
      "KDDD,D1,2027-03-08,21:00,30,final,400.00,,",
      "KDDD,D3,2027-03-08,21:00:05,30,final,400.00,,",
    ],
  }

  expected = """
    {sheet_header}
    KAAA,A1,2027-03-09 21:00,tease,2500.00,2500.00,0.00,fills tease
    KBBB,B1,2027-03-08 21:00,b,400.00,400.00,0.00,fills b
    KCCC,C1,2027-03-08 21:00,o10,400.00,400.00,0.00,fills o10
    KDDD,D1,2027-03-08 21:00,prime,400.00,400.00,0.00,fills prime
    KDDD,D2,2027-03-08 21:00,,400.00,0.00,400.00,too soon after airing D1
    KDDD,D3,2027-03-08 21:00:05,prime,400.00,400.00,0.00,fills prime

    """
  expect files.run("--csv log.csv") == CommandResult { stdout: expected }
}
