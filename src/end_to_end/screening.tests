// Airings that earn nothing for their trailer or their spacing.

import server/scenarios { CommandResult }
import ../main { Files, log_header, orders_header, sheet_header, stations_header, trailers_header }

test "a trailer's name must match exactly, and another film's row counts for spacing"
    with scenarios {
  files = Files {
    stations: [stations_header, "KAAA,06:00,15"],
    trailers: [trailers_header, "teaser,2027-03-09", "final,2027-03-14"],
    orders: [
      orders_header,
      "KAAA,prime,2027-03-08,2027-03-08,20:00,23:00,30,teaser,3,2500.00,100000",
    ],
    log: [
      log_header,
      "KAAA,K1,2027-03-08,19:50,30,other film,0.00,,",
      "KAAA,K2,2027-03-08,20:00,30,teaser,2500.00,,",
      "KAAA,K3,2027-03-08,21:00,30,Teaser,2500.00,,",
      "KAAA,K4,2027-03-09,12:00,15,teaser,2500.00,prime,100000",
      "KAAA,K5,2027-03-10,05:45,30,final,2500.00,prime,100000",
      "KAAA,K6,2027-03-10,06:00,30,final,2500.00,prime,100000",
    ],
  }

  expected = """
    {sheet_header}
    KAAA,K1,2027-03-08 19:50,,0.00,0.00,0.00,"trailer ""other film"" isn't one of ours"
    KAAA,K2,2027-03-08 20:00,,2500.00,0.00,2500.00,too soon after airing K1
    KAAA,K3,2027-03-08 21:00,,2500.00,0.00,2500.00,"trailer ""Teaser"" isn't one of ours"
    KAAA,K4,2027-03-09 12:00,,2500.00,0.00,2500.00,replacement isn't the ordered length
    KAAA,K5,2027-03-10 05:45,,2500.00,0.00,2500.00,replacement isn't an ordered trailer
    KAAA,K6,2027-03-10 06:00,prime,2500.00,2500.00,0.00,"makes up 100,000 of 100,000 viewers"

    """
  expect files.run("--csv log.csv") == CommandResult { stdout: expected }
}

test "spacing is measured in real minutes when the clocks change" with scenarios {
  (first, second, is_too_close) = each(
    ("01:55,no", "03:05,yes", true),
    ("01:55,yes", "01:05,no", true),
    ("01:30,yes", "01:30,no", false),
  )

  files = Files {
    log: [
      log_header.replace("time,", "time,daylight_saving,"),
      "KAAA,1,2027-03-10,{first},30,final,1,,",
      "KAAA,2,2027-03-10,{second},30,final,1,,",
    ],
  }

  decision = if is_too_close { "too soon after airing 1" } else { "fills anytime" }
  expect files.run("--csv log.csv").stdout.ends_with(",{decision}\n")
}
