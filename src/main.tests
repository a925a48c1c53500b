// The one way to run the real main in a test. The tests are in end_to_end/, grouped by rule.

import server/scenarios { CommandResult, run_command, write_file }

const example_stations: [u8] = embed "../example/stations.csv"
const example_trailers: [u8] = embed "../example/trailers.csv"
const example_orders: [u8] = embed "../example/orders.csv"
const kaaa: [u8] = embed "../example/logs/kaaa.csv"
const wbbb: [u8] = embed "../example/logs/wbbb.csv"
pub const example_report: [u8] = embed "../example/report.txt"
pub const example_progress: [u8] = embed "../example/progress.txt"

pub const stations_header = "station,day_starts,spacing_minutes"
pub const trailers_header = "trailer,last_valid_day"

pub const orders_header =
  "station,order,first_day,last_day,from,to,seconds,trailers,spots,rate,audience"

pub const log_header = "station,airing,date,time,seconds,trailer,billed,replaces,audience"
pub const sheet_header = "station,airing,aired,order,billed,payable,disputed,decision"

// The lines of each file, starting with its header. The campaign is in the folder film, and is the
// example's unless a test gives its own. The example's logs are always there, as kaaa.csv and
// wbbb.csv.
pub data Files {
  stations: List<Text> = lines_of(example_stations),
  trailers: List<Text> = lines_of(example_trailers),
  orders: List<Text> = lines_of(example_orders),
  log: List<Text> = [log_header],        // log.csv
  other_log: List<Text> = [log_header],  // other.csv
}

fn lines_of(file: [u8]) -> List<Text> { file.utf8_lossy().lines().map(line => "{line}") }

// Runs the campaign for an opening on Friday the 12th, with these options and logs.
pub fn Files.run(self, arguments: Str) -> CommandResult {
  @run_exactly("--opening 2027-03-12 film {arguments}")
}

// Each run has a new simulated machine.
pub fn Files.run_exactly(self, command_line: Str) -> CommandResult {
  var result: CommandResult? = none
  scenarios.run(main, autostart: false, files: [("kaaa.csv", kaaa), ("wbbb.csv", wbbb)], () => {
    write_file("film/stations.csv", @stations.join("\n"))
    write_file("film/trailers.csv", @trailers.join("\n"))
    write_file("film/orders.csv", @orders.join("\n"))
    write_file("log.csv", @log.join("\n"))
    write_file("other.csv", @other_log.join("\n"))
    result = run_command(command_line)
  })

  result else panic("the command wasn't run")
}

// KAAA alone, with some prime spots at 2,500.00, some anytime spots at 400.00 and these airings.
pub fn prime_and_anytime(prime: Int, anytime: Int, airings: List<Text>) -> Files {
  Files {
    stations: [stations_header, "KAAA,06:00,15"],
    trailers: [trailers_header, "final,2027-03-12", "teaser,2027-03-07"],
    orders: [
      orders_header,
      "KAAA,prime,2027-03-08,2027-03-08,20:00,23:00,30,,{prime},2500.00,120000",
      "KAAA,anytime,2027-03-08,2027-03-11,06:00,06:00,30,,{anytime},400.00,20000",
    ],
    log: [log_header] + airings,
  }
}

fn with_example(scene: fn()) {
  files: [(Str, [u8])] = [
    ("film/stations.csv", example_stations),
    ("film/trailers.csv", example_trailers),
    ("film/orders.csv", example_orders),
    ("kaaa.csv", kaaa),
    ("wbbb.csv", wbbb),
  ]
  scenarios.run(main, autostart: false, files: files, scene)
}

fn spots(arguments: Str) -> CommandResult { run_command("--opening 2027-03-12 film {arguments}") }

test "the example's progress in mid-campaign" with scenarios {
  with_example(() => {
    printed = spots("--as-of 2027-03-10 kaaa.csv wbbb.csv").stdout
    expect printed.ends_with("\n\n{example_progress.utf8_lossy()}")
  })
}

fn write_rows(name: Str, rows: [Str]) { write_file(name, rows.join("\n")) }

// Two stations whose days start at different times, with airings on both sides of the 9th's end.
fn write_two_stations() {
  write_rows("film/trailers.csv", ["trailer,last_valid_day", "final,2027-03-12"])
  write_rows("film/stations.csv", [stations_header, "KAAA,06:00,15", "WBBB,05:00,30"])
  write_rows("film/orders.csv", [
    orders_header,
    "KAAA,prime,2027-03-08,2027-03-09,20:00,23:00,30,,3,2500.00,120000",
    "KAAA,late,2027-03-09,2027-03-11,23:00,02:00,15,,2,300.00,15000",
    "WBBB,news,2027-03-08,2027-03-10,18:00,19:00,30,,2,1000.00,50000",
  ])
  write_rows("log.csv", [
    log_header,
    "KAAA,K1,2027-03-08,20:30,30,final,2500.00,,",
    "KAAA,K2,2027-03-10,01:30,15,final,300.00,,",
    "KAAA,K3,2027-03-10,05:30,30,final,1250.00,prime,60000",
  ])
  write_rows("later.csv", [
    log_header,
    "KAAA,K4,2027-03-10,06:00,30,final,2500.00,prime,120000",
    "WBBB,W1,2027-03-10,05:30,30,final,1000.00,news,50000",
  ])
}

test "--as-of settles the logs as if they had no later airings" with scenarios {
  expected = """
    station,airing,aired,order,billed,payable,disputed,decision
    KAAA,K1,2027-03-08 20:30,prime,2500.00,2500.00,0.00,fills prime
    KAAA,K2,2027-03-10 01:30,late,300.00,300.00,0.00,fills late
    KAAA,K3,2027-03-10 05:30,prime,1250.00,1250.00,0.00,"makes up 60,000 of 120,000 viewers"

    """
  with_example(() => {
    write_two_stations()
    expect spots("--as-of 2027-03-09 --csv log.csv later.csv") == CommandResult { stdout: expected }
    expect spots("--as-of 2027-03-09 log.csv later.csv").stdout.starts_with(spots("log.csv").stdout)
  })
}

test "a later airing doesn't make a logged one too soon, even as the clocks go back"
    with scenarios {
  with_example(() => {
    write_rows("log.csv", [
      "{log_header},daylight_saving",
      "KAAA,1,2027-03-10,05:30,30,final,1,,,no",
      "KAAA,2,2027-03-10,06:25,30,final,1,,,yes",
    ])
    expect spots("--csv log.csv").stdout.ends_with(",too soon after airing 2\n")
    expect spots("--as-of 2027-03-09 --csv log.csv").stdout.ends_with(",fills anytime\n")
  })
}

test "a later airing is still checked for bad input" with scenarios {
  (row, problem) = each(
    ("KAAA,K1,2027-03-11,12:00,30,final,1,,", "KAAA already has an airing K1"),
    ("KAA,K9,2027-03-11,12:00,30,final,1,,", `station "KAA" isn't in stations.csv`),
  )
  with_example(() => {
    write_rows("later.csv", [log_header, row])
    expect spots("--as-of 2027-03-09 kaaa.csv later.csv")
      == CommandResult { exit_code: 1, stderr: "spots: later.csv: line 2: {problem}\n" }
  })
}

test "a bad logged_through is bad input, with or without --as-of" with scenarios {
  option = each("", "--as-of 2027-03-08")
  with_example(() => {
    write_rows("film/stations.csv", [
      "{stations_header},logged_through",
      "KAAA,06:00,15,2027-02-30",
    ])
    ran = spots("kaaa.csv {option}")
    expect (ran.exit_code, ran.stdout) == (1, "")
    expect ran.stderr.starts_with("spots: film/stations.csv: line 2: logged_through: ")
  })
}

test "a good logged_through does nothing without --as-of" with scenarios {
  with_example(() => {
    write_rows("film/stations.csv", [
      "{stations_header},logged_through",
      "KAAA,06:00,15,2027-03-08",
      "WBBB,05:00,30,",
    ])
    expect spots("kaaa.csv wbbb.csv") == CommandResult { stdout: example_report.utf8_lossy() }
  })
}

test "--as-of adds each station's progress, and the replacements to ask for" with scenarios {
  expected = """

    Progress as of 2027-03-09
    Station  Logged through     Owed  To come   Missed   Behind
    KAAA     2027-03-09      195,000   15,000  180,000  175,000
    WBBB     2027-03-09      100,000  100,000        0   66,667
    Total                    295,000  115,000  180,000  241,667

    Replacements to ask for
    Station  Order   Missed  Spots  Seconds  Trailer  Air before
    KAAA     prime  180,000      2       30  final    2027-03-12 19:00

    """
  with_example(() => {
    write_two_stations()
    expect spots("--as-of 2027-03-09 log.csv later.csv")
      == CommandResult { stdout: spots("log.csv").stdout + expected }
  })
}

test "a station that's ahead doesn't hide one that's behind" with scenarios {
  with_example(() => {
    write_rows("log.csv", [
      log_header,
      "WBBB,W1,2027-03-08,18:00,30,final,1,,",
      "WBBB,W2,2027-03-08,18:30,30,final,1,,",
    ])
    expect spots("--as-of 2027-03-08 log.csv").stdout.contains("""
      KAAA     2027-03-08      175,000   55,000  120,000  130,000
      WBBB     2027-03-08       50,000   50,000        0        0
      Total                    225,000  105,000  120,000  130,000
      """)
  })
}

// Runs on these files, of which only the stations come with their header.
fn expect_report(
  options: Str,
  station_lines: [Str],
  trailer_rows: [Str],
  order_rows: [Str],
  log_rows: [Str],
  expected: Str,
) {
  with_example(() => {
    write_rows("film/stations.csv", station_lines)
    write_rows("film/trailers.csv", ["trailer,last_valid_day"] + trailer_rows)
    write_rows("film/orders.csv", [orders_header] + order_rows)
    write_rows("log.csv", [log_header] + log_rows)
    expect spots("{options} log.csv") == CommandResult { stdout: expected }
  })
}

test "an order isn't chased if a later airing would free a real one for it" with scenarios {
  expected = """
    Bills
    Station  Billed  Payable  Disputed  Audience owed
    KAAA     400.00   400.00      0.00         20,000
    Total    400.00   400.00      0.00         20,000

    Credits to request
    None.

    Replacement spots
    None.

    Audience still owed before 2027-03-12 19:00
    Station  Order   Spots aired  Made up    Owed
    KAAA     monday       0 of 1        0  20,000

    Progress as of 2027-03-08
    Station  Logged through    Owed  To come  Missed  Behind
    KAAA     2027-03-08      20,000   20,000       0       0
    Total                    20,000   20,000       0       0

    Replacements to ask for
    None.

    """
  expect_report(
    "--as-of 2027-03-08",
    [stations_header, "KAAA,06:00,15"],
    ["final,2027-03-12"],
    [
      "KAAA,prime,2027-03-08,2027-03-11,20:00,23:00,30,,1,2500.00,120000",
      "KAAA,monday,2027-03-08,2027-03-08,06:00,06:00,30,,1,400.00,20000",
    ],
    ["KAAA,K1,2027-03-08,20:30,30,final,400.00,,"],
    expected,
  )
}

test "room ends with the trailer, and so does the time for a replacement" with scenarios {
  expected = """
    Bills
    Station    Billed   Payable  Disputed  Audience owed
    KAAA     1,000.00  1,000.00      0.00        250,000
    WBBB     1,000.00  1,000.00      0.00        250,000
    Total    2,000.00  2,000.00      0.00        500,000

    Credits to request
    None.

    Replacement spots
    None.

    Audience still owed before 2027-03-12 19:00
    Station  Order  Spots aired  Made up     Owed
    KAAA     news        1 of 6        0  250,000
    WBBB     news        1 of 6        0  250,000

    Progress as of 2027-03-08
    Station  Logged through     Owed  To come   Missed   Behind
    KAAA     2027-03-08      250,000  150,000  100,000  100,000
    WBBB     2027-03-08      250,000  250,000        0  100,000
    Total                    500,000  400,000  100,000  200,000

    Replacements to ask for
    Station  Order   Missed  Spots  Seconds  Trailer  Air before
    KAAA     news   100,000      2       30  teaser   2027-03-10 06:00

    """
  expect_report(
    "--as-of 2027-03-08",
    [stations_header, "KAAA,06:00,25", "WBBB,06:00,0"],
    ["teaser,2027-03-09", "final,2027-03-12"],
    [
      "KAAA,news,2027-03-08,2027-03-11,18:00,19:00,30,teaser,6,1000.00,50000",
      "WBBB,news,2027-03-08,2027-03-11,18:00,19:00,30,teaser,6,1000.00,50000",
    ],
    [
      "KAAA,K1,2027-03-08,18:10,30,teaser,1000.00,,",
      "WBBB,W1,2027-03-08,18:10,30,teaser,1000.00,,",
    ],
    expected,
  )
}

test "each station has its own logged-through day, but replacements go by --as-of" with scenarios {
  expected = """
    Bills
    Station  Billed  Payable  Disputed  Audience owed
    KAAA       0.00     0.00      0.00        360,000
    KBBB     900.00   900.00      0.00         40,000
    KCCC       0.00     0.00      0.00         60,000
    Total    900.00   900.00      0.00        460,000

    Credits to request
    None.

    Replacement spots
    None.

    Audience still owed before 2027-03-12 19:00
    Station  Order   Spots aired  Made up     Owed
    KAAA     early        0 of 1        0  120,000
    KAAA     middle       0 of 2        0  240,000
    KBBB     middle       1 of 2        0   40,000
    KCCC     middle       0 of 2        0   60,000

    Progress as of 2027-03-10
    Station  Logged through     Owed  To come   Missed   Behind
    KAAA     2027-03-08      360,000  240,000  120,000  120,000
    KBBB     2027-03-10       40,000        0   40,000   40,000
    KCCC     2027-03-10       60,000   60,000        0   40,000
    Total                    460,000  300,000  160,000  200,000

    Replacements to ask for
    Station  Order    Missed  Spots  Seconds  Trailer  Air before
    KAAA     early   120,000      1       30  final    2027-03-12 19:00
    KBBB     middle   40,000      1       30  review   2027-03-12 19:00

    """
  expect_report(
    "--as-of 2027-03-10",
    [
      "{stations_header},logged_through",
      "KAAA,06:00,15,2027-03-08",
      "KBBB,06:00,15,",
      "KCCC,06:00,15,2027-03-11",
    ],
    ["teaser,2027-03-10", "review,2027-03-20", "final,2027-03-20", "cast,2027-03-15"],
    [
      "KAAA,early,2027-03-08,2027-03-08,20:00,23:00,30,teaser,1,2500.00,120000",
      "KAAA,middle,2027-03-09,2027-03-10,20:00,23:00,30,,2,2500.00,120000",
      "KBBB,middle,2027-03-09,2027-03-10,20:00,23:00,30,cast|review,2,900.00,40000",
      "KCCC,middle,2027-03-09,2027-03-11,20:00,23:00,30,,2,500.00,30000",
    ],
    [
      "KAAA,A1,2027-03-09,20:30,30,final,2500.00,,", "KBBB,B1,2027-03-10,20:30,30,cast,900.00,,",
      "KCCC,C1,2027-03-11,20:30,30,final,500.00,,",
    ],
    expected,
  )
}

test "it's too late to ask unless the station's next day starts before the opening" with scenarios {
  expected = """
    Bills
    Station  Billed  Payable  Disputed  Audience owed
    KAAA       0.00     0.00      0.00        120,000
    WBBB       0.00     0.00      0.00         90,000
    Total      0.00     0.00      0.00        210,000

    Credits to request
    None.

    Replacement spots
    None.

    Audience still owed before 2027-03-12 06:00
    Station  Order  Spots aired  Made up     Owed
    KAAA     prime       0 of 1        0  120,000
    WBBB     prime       0 of 1        0   90,000

    Progress as of 2027-03-11
    Station  Logged through     Owed  To come   Missed   Behind
    KAAA     2027-03-11      120,000        0  120,000  120,000
    WBBB     2027-03-11       90,000        0   90,000   90,000
    Total                    210,000        0  210,000  210,000

    Replacements to ask for
    Station  Order   Missed  Spots  Seconds  Trailer  Air before
    KAAA     prime  120,000      1       30  -        too late
    WBBB     prime   90,000      1       30  final    2027-03-12 06:00

    """
  expect_report(
    "--first-show 06:00 --as-of 2027-03-11",
    [stations_header, "KAAA,06:00,15", "WBBB,05:00,15"],
    ["final,2027-03-12"],
    [
      "KAAA,prime,2027-03-08,2027-03-11,20:00,23:00,30,,1,2500.00,120000",
      "WBBB,prime,2027-03-08,2027-03-11,20:00,23:00,30,,1,2000.00,90000",
    ],
    [],
    expected,
  )
}

test "only real airings count in deciding how many spots may wait" with scenarios {
  expected = """
    Bills
    Station    Billed   Payable  Disputed  Audience owed
    KAAA     1,000.00  1,000.00      0.00         20,000
    Total    1,000.00  1,000.00      0.00         20,000

    Credits to request
    None.

    Replacement spots
    Station  Airing  Order  Payable  Decision
    KAAA     K2      news      0.00  makes up 50,000 of 50,000 viewers

    Audience still owed before 2027-03-12 19:00
    Station  Order   Spots aired  Made up    Owed
    KAAA     monday       0 of 1        0  20,000

    Progress as of 2027-03-09
    Station  Logged through    Owed  To come  Missed  Behind
    KAAA     2027-03-09      20,000   20,000       0       0
    Total                    20,000   20,000       0       0

    Replacements to ask for
    None.

    """
  expect_report(
    "--as-of 2027-03-09",
    [stations_header, "KAAA,06:00,60"],
    ["final,2027-03-12"],
    [
      "KAAA,news,2027-03-08,2027-03-10,18:00,19:00,30,,2,1000.00,50000",
      "KAAA,monday,2027-03-08,2027-03-08,06:00,06:00,30,,1,400.00,20000",
    ],
    [
      "KAAA,K1,2027-03-08,18:10,30,final,1000.00,,",
      "KAAA,K2,2027-03-09,12:00,30,final,0.00,news,50000",
    ],
    expected,
  )
}

test "--as-of may be the calendar's first or last day" with scenarios {
  with_example(() => {
    write_rows("film/trailers.csv", [
      "trailer,last_valid_day", "teaser,2027-03-09", "final,9999-12-31",
    ])
    expect spots("--as-of 0000-01-01 kaaa.csv").stdout.ends_with("ask for\nNone.\n")
    expect spots("--as-of 2027-03-10 kaaa.csv").stdout.ends_with("final    2027-03-12 19:00\n")
    expect spots("--as-of 9999-12-31 kaaa.csv").stdout.ends_with("-        too late\n")
  })
}

test "a station that airs both replacements that we ask for owes nothing" with scenarios {
  expected = """
    Bills
    Station    Billed   Payable  Disputed  Audience owed
    KAAA     2,500.00  2,500.00      0.00              0
    Total    2,500.00  2,500.00      0.00              0

    Credits to request
    None.

    Replacement spots
    Station  Airing  Order  Payable  Decision
    KAAA     K2      prime     0.00  prime has nothing left to make up
    KAAA     K3      prime     0.00  makes up 100,000 of 100,000 viewers
    KAAA     K4      early     0.00  makes up 20,000 of 20,000 viewers

    Audience still owed before 2027-03-12 19:00
    None.

    Progress as of 2027-03-11
    Station  Logged through  Owed  To come  Missed  Behind
    KAAA     2027-03-11         0        0       0       0
    Total                       0        0       0       0

    Replacements to ask for
    None.

    """
  expect_report(
    "--as-of 2027-03-11",
    [stations_header, "KAAA,06:00,15"],
    ["final,2027-03-14"],
    [
      "KAAA,prime,2027-03-08,2027-03-08,20:00,23:00,30,,2,2500.00,100000",
      "KAAA,early,2027-03-08,2027-03-08,18:00,21:00,30,,1,400.00,20000",
    ],
    [
      "KAAA,K1,2027-03-08,20:40,30,final,2500.00,,",
      "KAAA,K2,2027-03-09,12:00,30,final,0.00,prime,50000",
      "KAAA,K3,2027-03-11,12:00,30,final,0.00,prime,100000",
      "KAAA,K4,2027-03-11,13:00,30,final,0.00,early,20000",
    ],
    expected,
  )
}
