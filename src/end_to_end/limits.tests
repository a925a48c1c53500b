// The limits on an order's start, on the calendar and on a campaign's viewers.

import server/scenarios { CommandResult }
import ../main { Files, log_header, orders_header, sheet_header, stations_header, trailers_header }

test "an order has to begin before the opening" with scenarios {
  files = Files {
    stations: [stations_header, "KAAA,06:00,15"],
    trailers: [trailers_header, "teaser,2027-03-09", "final,2027-03-14"],
    orders: [
      orders_header,
      "KAAA,early,2027-03-12,2027-03-12,18:59:59,23:00,30,,1,2500.00,100000",
      "KAAA,weekend,2027-03-12,2027-03-14,19:00,23:00,30,,1,2500.00,100000",
    ],
    log: [log_header],
  }

  expect files.run("log.csv") == CommandResult {
    exit_code: 1,
    stderr: "spots: film/orders.csv: line 3: order weekend doesn't begin before the opening\n",
  }
}

test "a time after the calendar's last day is refused" with scenarios {
  last = Files { log: [log_header, "KAAA,1,9999-12-31,23:59:59,30,final,1,,"] }
  expect last.run("log.csv").stdout.contains("9999-12-31 23:59:59")

  later = Files { log: [log_header, "KAAA,1,9999-12-31,24:00,30,final,1,,"] }
  expect later.run("log.csv") == CommandResult {
    exit_code: 1,
    stderr: "spots: log.csv: line 2: the time is after the year 9999\n",
  }

  expect Files {}.run_exactly("--opening 9999-12-31 --first-show 23:59:59 film kaaa.csv").exit_code
    == 0
  expect Files {}.run_exactly("--opening 9999-12-31 --first-show 24:00 film kaaa.csv").exit_code
    == 2
}

// Orders of a million spots each, of which the first so many are KAAA's and the rest are WBBB's.
fn huge_orders(count: Size, at_kaaa: Int, audience: Int) -> List<Text> {
  List.filled_by(count, index => {
    station = if index < at_kaaa { "KAAA" } else { "WBBB" }
    "{station},o{index},2027-03-08,2027-03-08,20:00,23:00,30,,1000000,1.00,{audience}"
  })
}

fn too_many_viewers(line: Int) -> CommandResult {
  CommandResult {
    exit_code: 1,
    stderr: "spots: film/orders.csv: line {line}: too many viewers: "
      + "a campaign's orders may total at most 1,000,000,000,000,000,000\n",
  }
}

test "2,148 of the largest orders are bad input, at one station or two" with scenarios {
  files = Files { orders: [orders_header] + huge_orders(2148, each(2148, 1074), 4_294_967_295) }
  expect files.run("log.csv") == too_many_viewers(234)
}

test "a campaign may order a quintillion viewers, and not one more" with scenarios {
  most = Files { orders: [orders_header] + huge_orders(250, 125, 4_000_000_000) }
  expect most.run("--csv log.csv") == CommandResult { stdout: "{sheet_header}\n" }
  expect most.run("log.csv").stdout.contains("0.00  1,000,000,000,000,000,000\n")
  expect most.run("--as-of 2027-03-07 log.csv").stdout
    .contains("1,000,000,000,000,000,000  9,000,000,000,000  999,991,000,000,000,000       0\n")

  one_more: Text = "WBBB,last,2027-03-08,2027-03-08,20:00,23:00,30,,1,1.00,1"
  too_many = Files { orders: most.orders + [one_more] }
  for options in ["", "--csv", "--as-of 2027-03-10", "--as-of 2027-03-10 --csv"] {
    expect too_many.run("{options} log.csv") == too_many_viewers(252)
  }
}
