// The one way to run the real main in a test. The tests are in end_to_end/, grouped by rule.

import server/scenarios { CommandResult, run_command, write_file }

const example_stations: [u8] = embed "../example/stations.csv"
const example_trailers: [u8] = embed "../example/trailers.csv"
const example_orders: [u8] = embed "../example/orders.csv"
const kaaa: [u8] = embed "../example/logs/kaaa.csv"
const wbbb: [u8] = embed "../example/logs/wbbb.csv"
pub const example_report: [u8] = embed "../example/report.txt"
pub const example_progress: [u8] = embed "../example/progress.txt"

pub const stations_header = "station,day_starts,spacing_minutes"
pub const trailers_header = "trailer,last_valid_day"

pub const orders_header =
  "station,order,first_day,last_day,from,to,seconds,trailers,spots,rate,audience"

pub const log_header = "station,airing,date,time,seconds,trailer,billed,replaces,audience"
pub const sheet_header = "station,airing,aired,order,billed,payable,disputed,decision"

// The lines of each file, starting with its header. The campaign is in the folder film, and is the
// example's unless a test gives its own. The example's logs are always there, as kaaa.csv and
// wbbb.csv.
pub data Files {
  stations: List<Text> = lines_of(example_stations),
  trailers: List<Text> = lines_of(example_trailers),
  orders: List<Text> = lines_of(example_orders),
  log: List<Text> = [log_header],        // log.csv
  other_log: List<Text> = [log_header],  // other.csv
}

fn lines_of(file: [u8]) -> List<Text> { file.utf8_lossy().lines().map(line => "{line}") }

// Runs the campaign for an opening on Friday the 12th, with these options and logs.
pub fn Files.run(self, arguments: Str) -> CommandResult {
  @run_exactly("--opening 2027-03-12 film {arguments}")
}

// Each run has a new simulated machine.
pub fn Files.run_exactly(self, command_line: Str) -> CommandResult {
  var result: CommandResult? = none
  scenarios.run(main, autostart: false, files: [("kaaa.csv", kaaa), ("wbbb.csv", wbbb)], () => {
    write_file("film/stations.csv", @stations.join("\n"))
    write_file("film/trailers.csv", @trailers.join("\n"))
    write_file("film/orders.csv", @orders.join("\n"))
    write_file("log.csv", @log.join("\n"))
    write_file("other.csv", @other_log.join("\n"))
    result = run_command(command_line)
  })

  result else panic("the command wasn't run")
}

// KAAA alone, with some prime spots at 2,500.00, some anytime spots at 400.00 and these airings.
pub fn prime_and_anytime(prime: Int, anytime: Int, airings: List<Text>) -> Files {
  Files {
    stations: [stations_header, "KAAA,06:00,15"],
    trailers: [trailers_header, "final,2027-03-12", "teaser,2027-03-07"],
    orders: [
      orders_header,
      "KAAA,prime,2027-03-08,2027-03-08,20:00,23:00,30,,{prime},2500.00,120000",
      "KAAA,anytime,2027-03-08,2027-03-11,06:00,06:00,30,,{anytime},400.00,20000",
    ],
    log: [log_header] + airings,
  }
}
