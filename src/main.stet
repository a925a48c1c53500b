import cli
import io
import system
import time { Date, DayNumber }
import ./broadcast { ClockTime, LocalTime, hour }
import ./campaign { Release }
import ./csv_file { InputError }
import ./input { Campaign }
import ./progress
import ./report { Account, MidCampaign }
import ./settlement

// Matches a film campaign's television orders with the stations' logs, and reports what to pay,
// the credits to request and the audience that's still owed.
data Options {
  campaign: cli.File,  // the folder with stations.csv, trailers.csv and orders.csv
  logs: Logs,  // the stations' airing logs
  opening: Date,  // the date of opening night
  first_show: ClockTime = ClockTime { seconds: 19 * hour },  // when opening night begins
  as_of: Date?,  // leave out airings after this broadcast day, and show what to chase
  csv: Bool,  // list every airing and its order as CSV, in place of the report
}

type Logs = List<cli.File> where it.size > 0

Options is cli.Cli {
  campaign as "CAMPAIGN",
  logs as "LOG",
  opening as "--opening DATE",
  first_show as "--first-show TIME",
  as_of as "--as-of DATE"
}

type BadFile { message: LogLine }

fn load_file(path: Path, name: Str, add: fn(Str) fails InputError) {
  text = io.read_text(path) catch e { fail bad_file(name, "{e.reason}") }
  add(text) catch e { fail bad_file(name, e.message) }
}

fn bad_file(name: Str, problem: Str) -> BadFile {
  BadFile { message: system.unquoted_line("{name}: {problem}") }
}

fn load(options: Options, opening: LocalTime) -> Campaign {
  var campaign = Campaign(opening)
  folder = options.campaign.path()
  name = options.campaign.text().trim_suffix("/")
  load_file("{folder}/stations.csv", "{name}/stations.csv", text => campaign.add_stations(text))
  load_file("{folder}/trailers.csv", "{name}/trailers.csv", text => campaign.add_trailers(text))
  load_file("{folder}/orders.csv", "{name}/orders.csv", text => campaign.add_orders(text))
  for log in options.logs {
    load_file(log.path(), log.text(), text => campaign.add_log(text))
  }

  campaign
}

fn assess(accounts: [Account], as_of: DayNumber, release: Release) -> MidCampaign {
  stations =
    accounts.map(account => progress.assess(account.station, account.statement, as_of, release))
  MidCampaign { as_of, stations }
}

fn main() -> u8 {
  options = cli.read<Options>("spots") catch e { return cli.report(e) }
  opening = options.first_show.on(options.opening)
    else return cli.report(cli.invalid("spots", "the opening is after the year 9999"))

  campaign = load(options, opening) catch e { return io.report(1, "spots: {e.message}") }
  as_of = options.as_of.map(date => date.day_number())
  var stations = campaign.sorted_stations()
  if as_of is some(day) {
    for edit station in stations { station.drop_unlogged_airings(day) }
  }

  accounts = stations.map(station => Account {
    station,
    statement: settlement.settle(station, campaign.release),
  })

  output = if options.csv {
    report.sheet(accounts)
  } else {
    mid_campaign = as_of.map(day => assess(accounts, day, campaign.release))
    report.text(accounts, campaign.release, mid_campaign)
  }

  io.write_stdout(output) catch e { return io.report(3, "spots: the report is incomplete: {e}") }
  0
}
