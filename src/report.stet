// Words the stations' statements for the campaign team.

import csv
import time { Date, DayNumber }
import unicode { Align }
import ./broadcast { ClockTime, LocalTime, whole_day }
import ./campaign { Release, Station }
import ./progress { Progress }
import ./replacements { Objection }
import ./statement { Line, Statement }

pub data Account { station: Station, statement: Statement }

// How each station stands on the --as-of day.
pub data MidCampaign { as_of: DayNumber, stations: List<Progress> }

pub fn text(accounts: [Account], release: Release, mid_campaign: MidCampaign?) -> Text {
  var sections: List<Text> = [
    totals(accounts),
    credits(accounts),
    replacement_spots(accounts),
    audience_owed(accounts, release),
  ]

  if mid_campaign is some(MidCampaign { as_of, stations }) {
    sections.push(progress_so_far(stations, as_of))
    sections.push(requests(stations))
  }

  sections.join("\n")
}

fn totals(accounts: [Account]) -> Text {
  var rows = accounts.map(account => totals_row(account.station.name, [account]))
  rows.push(totals_row("Total", accounts))
  section(
    "Bills",
    [
      ("Station", :left),
      ("Billed", :right),
      ("Payable", :right),
      ("Disputed", :right),
      ("Audience owed", :right),
    ],
    rows,
  )
}

fn totals_row(label: Str, accounts: [Account]) -> List<Text> {
  [
    label,
    money(accounts.sum(account => account.station.billed())),
    money(accounts.sum(account => account.statement.payable())),
    money(accounts.sum(account => account.statement.disputed())),
    accounts.sum(account => account.statement.audience_owed()).with_commas(),
  ]
}

fn credits(accounts: [Account]) -> Text {
  var rows = List<List<Text>>()
  for Account { station, statement } in accounts {
    for index, airing in station.airings {
      line = statement.lines[index]
      if line.disputed == 0 { continue }
      reason = explain(station, index, line)
      rows.push([station.name, airing.id, when(airing.at), money(line.disputed), reason])
    }
  }

  section(
    "Credits to request",
    [
      ("Station", :left),
      ("Airing", :left),
      ("Aired", :left),
      ("Credit", :right),
      ("Reason", :left),
    ],
    rows,
  )
}

fn replacement_spots(accounts: [Account]) -> Text {
  var rows = List<List<Text>>()
  for Account { station, statement } in accounts {
    for index, airing in station.airings {
      order_id = airing.replaces else continue
      line = statement.lines[index]
      decision = explain(station, index, line)
      rows.push([station.name, airing.id, order_id, money(line.payable), decision])
    }
  }

  section(
    "Replacement spots",
    [
      ("Station", :left),
      ("Airing", :left),
      ("Order", :left),
      ("Payable", :right),
      ("Decision", :left),
    ],
    rows,
  )
}

fn audience_owed(accounts: [Account], release: Release) -> Text {
  var rows = List<List<Text>>()
  for Account { station, statement } in accounts {
    for index, order in station.orders {
      delivery = statement.deliveries[index]
      if delivery.owed == 0 { continue }
      aired = "{delivery.aired} of {order.spots}"
      rows.push([
        station.name,
        order.id,
        aired,
        delivery.made_up.with_commas(),
        delivery.owed.with_commas(),
      ])
    }
  }

  section(
    "Audience still owed before {when(release.opening)}",
    [
      ("Station", :left),
      ("Order", :left),
      ("Spots aired", :right),
      ("Made up", :right),
      ("Owed", :right),
    ],
    rows,
  )
}

fn progress_so_far(stations: [Progress], as_of: DayNumber) -> Text {
  var rows = stations.map(each => {
    progress_row(each.station_name, "{Date.from_day_number(each.logged_through)}", [each])
  })

  rows.push(progress_row("Total", "", stations))
  section(
    "Progress as of {Date.from_day_number(as_of)}",
    [
      ("Station", :left),
      ("Logged through", :left),
      ("Owed", :right),
      ("To come", :right),
      ("Missed", :right),
      ("Behind", :right),
    ],
    rows,
  )
}

fn progress_row(label: Str, logged: Str, stations: [Progress]) -> List<Text> {
  [
    label,
    logged,
    stations.sum(each => each.owed).with_commas(),
    stations.sum(each => each.to_come()).with_commas(),
    stations.sum(each => each.missed()).with_commas(),
    stations.sum(each => each.behind).with_commas(),
  ]
}

fn requests(stations: [Progress]) -> Text {
  var rows = List<List<Text>>()
  for each in stations {
    for request in each.requests {
      rows.push([
        each.station_name,
        request.order_id,
        request.missed.with_commas(),
        "{request.spots}",
        "{request.seconds}",
        request.slot?.trailer else "-",
        if request.slot is some(slot) { when(slot.before) } else { "too late" },
      ])
    }
  }

  section(
    "Replacements to ask for",
    [
      ("Station", :left),
      ("Order", :left),
      ("Missed", :right),
      ("Spots", :right),
      ("Seconds", :right),
      ("Trailer", :left),
      ("Air before", :left),
    ],
    rows,
  )
}

fn section(title: Str, columns: [(Str, Align)], rows: [List<Text>]) -> Text {
  if rows.is_empty() { return "{title}\nNone.\n" }

  headings: List<Text> = columns.map(((heading, _)) => heading)
  "{title}\n{unicode.format_table([headings] + rows, columns.map(((_, align)) => align))}"
}

// Every airing and the order that it counts toward, as CSV for a spreadsheet.
pub fn sheet(accounts: [Account]) -> Text {
  var writer = csv.Writer.for_people(',', line_ending: :lf)
  writer.write_row([
    "station", "airing", "aired", "order", "billed", "payable", "disputed", "decision",
  ])
  for Account { station, statement } in accounts {
    for index, airing in station.airings {
      line = statement.lines[index]
      writer.write_row([
        station.name,
        airing.id,
        when(airing.at),
        if line.verdict is :fills(order_index) | :makes_good(order_index, _) {
          station.orders[order_index].id
        } else {
          ""
        },
        Amount.units(airing.billed).text(),
        Amount.units(line.payable).text(),
        Amount.units(line.disputed).text(),
        explain(station, index, line),
      ])
    }
  }

  writer.take_text()
}

// Says why the airing at this index got its line.
fn explain(station: Station, index: Size, line: Line) -> Text {
  airing = station.airings[index]
  match line.verdict {
    :fills(filled) => {
      order = station.orders[filled]
      if order.window.has(airing.at, station.day_starts) {
        "fills {order.id}{overcharge(airing.billed, order.rate)}"
      } else {
        "fills {order.id} within the grace"
      }
    }
    :makes_good(missed, audience) => {
      order = station.orders[missed]
      share = "{audience.with_commas()} of {order.audience.with_noun("viewer")}"
      "makes up {share}{overcharge(airing.billed, order.rate)}"
    }
    :faulty(:unknown_trailer) => "trailer \"{airing.trailer}\" isn't one of ours"
    :faulty(:expired) => "trailer \"{airing.trailer}\" had expired"
    :faulty(:too_close) => "too soon after airing {station.airings[index - 1].id}"
    :unordered => "no order for {airing.seconds} seconds of \"{airing.trailer}\" at that time"
    :surplus => "the orders that it fits are filled"
    :replaces_nothing => "replaces an order that we didn't place"
    :refused(objection) => describe(objection)
    :not_needed(named) => "{station.orders[named].id} has nothing left to make up"
  }
}

fn overcharge(billed: Int, rate: Int) -> Text {
  if billed > rate { ", but billed above the rate of {money(rate)}" } else { "" }
}

table describe(objection: Objection) -> Str {
  :after_opening => "replacement wasn't before the opening"
  :too_early     => "replacement aired too early"
  :wrong_length  => "replacement isn't the ordered length"
  :wrong_trailer => "replacement isn't an ordered trailer"
  :no_audience   => "replacement has no audience"
}

type Amount = Decimal(2)

fn money(cents: Int) -> Text { Amount.units(cents).text().with_commas() }

// The calendar date and the time on the clock.
fn when(at: LocalTime) -> Text {
  claim never panics

  "{Date.from_day_number(at.floor_div(whole_day))} {ClockTime { seconds: at.floor_mod(whole_day) }}"
}
