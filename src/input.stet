// What a campaign's files must hold. A mistake in one stops the run, since it could change a bill.

import csv
import time { Date }
import ./broadcast { ClockTime, DayStart, LocalTime, Window }
import ./campaign {
  Airing, Audience, Order, OrderedAudience, Release, SpotCount, Station, max_viewers,
}
import ./csv_file { InputError, RawRow, each_row, find_cells, mistake }
import ./guarantees { ordered_viewers }

// Add the stations and trailers first, then the orders, and then the logs.
pub type Campaign {
  pub readonly release: Release,
  stations: Map<Text, Station> = Map(),
  order_ids: Set<(Text, Text)> = Set(),  // These hold a station's name and an id.
  airing_ids: Set<(Text, Text)> = Set(),
  viewers: Int = 0,
}
  claim @viewers == @stations.values().sum(station => ordered_viewers(station))
  claim 0 <= @viewers <= max_viewers

pub fn Campaign.new(opening: LocalTime) -> Campaign {
  Campaign { release: Release { opening, last_valid_days: Map() } }
}

// Everything is sorted, so that the order of rows and files can't change a result.
pub fn Campaign.sorted_stations(self) -> List<Station> {
  claim result.sum(station => ordered_viewers(station)) <= max_viewers

  var stations = @stations.values().sorted_by(station => station.name)
  for edit station in stations {
    station.orders.sort_by(order => order.id)
    station.airings.sort_by(airing => (airing.standard_time(), airing.id))
  }

  stations
}

type Name = Text where not it.is_empty(), "can't be blank"
type Price = Decimal(2) where 0 <= it <= 42_949_672.95  // The range of Cents.
type Seconds = Int where it >= 1
type GraceMinutes = Int where 0 <= it <= 5

data StationRow {
  station: Name,
  day_starts: ClockTime,
  spacing_minutes: u32,
  grace_minutes: GraceMinutes?,
  logged_through: Date?,
}

StationRow is csv.Csv

const optional_station_columns: [Str] = ["grace_minutes", "logged_through"]

pub fn Campaign.add_stations(edit self, text: Str) {
  each_row<StationRow>(text, row => @add_station(row), optional_station_columns)
}

fn Campaign.add_station(edit self, row: StationRow) {
  if @stations.has(row.station) { fail mistake("station {row.station} is listed twice") }
  day_starts =
    DayStart.of(row.day_starts.seconds) else fail mistake("day_starts must be before 24:00")
  spacing = Int(row.spacing_minutes) * broadcast.minute
  grace = (row.grace_minutes else 0) * broadcast.minute
  logged_through = row.logged_through.map(date => date.day_number())
  @stations[row.station] = Station { name: row.station, day_starts, spacing, grace, logged_through }
}

data TrailerRow { trailer: Name, last_valid_day: Date }
TrailerRow is csv.Csv

pub fn Campaign.add_trailers(edit self, text: Str) {
  each_row<TrailerRow>(text, row => {
    if @release.has_trailer(row.trailer) { fail mistake("trailer {row.trailer} is listed twice") }

    @release.last_valid_days[row.trailer] = row.last_valid_day.day_number()
  })
}

data OrderRow {
  station: Name,
  order: Name,
  first_day: Date,
  last_day: Date,
  from: ClockTime,
  to: ClockTime,
  seconds: Seconds,
  trailers: Text,
  spots: SpotCount,
  rate: Price,
  audience: OrderedAudience,
}

OrderRow is csv.Csv

pub fn Campaign.add_orders(edit self, text: Str) {
  each_row<OrderRow>(text, row => @add_order(row))
}

fn Campaign.add_order(edit self, row: OrderRow) {
  if not @order_ids.add((row.station, row.order)) {
    fail mistake("{row.station} already has an order {row.order}")
  }

  trailers = read_trailers(row.trailers, @release)
  edit station = @stations.get(row.station) else fail unknown_station(row.station)
  window = Window(row.first_day, row.last_day, row.from, row.to, station.day_starts) catch e {
    fail mistake(e.message)
  }

  if window.first_opens(station.day_starts) >= @release.opening {
    fail mistake("order {row.order} doesn't begin before the opening")
  }

  viewers = @viewers + row.spots * row.audience
  if viewers > max_viewers {
    fail mistake(
      "too many viewers: a campaign's orders may total at most {max_viewers.with_commas()}"
    )
  }

  @viewers = viewers
  station.orders.push(Order {
    id: row.order,
    window,
    seconds: row.seconds,
    trailers,
    spots: row.spots,
    rate: row.rate.units,
    audience: row.audience,
  })
}

// Reads a cell such as "teaser|final". A blank one stands for every trailer.
fn read_trailers(cell: Str, release: Release) -> List<Text> {
  if cell.is_empty() { return release.trailers() }

  var trailers = List<Text>()
  for part in cell.split('|') {
    name = part.trim()
    if not release.has_trailer(name) { fail mistake("trailer \"{name}\" isn't in trailers.csv") }

    trailers.push_unique(name)
  }

  trailers
}

data LogRow {
  station: Name,
  airing: Name,
  date: Date,
  time: ClockTime,
  daylight_saving: Bool?,
  seconds: Seconds,
  trailer: Text,
  billed: Price,
  replaces: Text?,
  audience: Audience?,
}

LogRow is csv.Csv

const optional_log_columns: [Str] = ["daylight_saving"]

pub fn Campaign.add_log(edit self, text: Str) {
  blanks = find_cells(text, ["replaces", "audience"], (row, column) => @means_blank(row, column))
  each_row<LogRow>(text, row => @add_airing(row), optional_log_columns, blanks)
}

fn Campaign.add_airing(edit self, row: LogRow) {
  if not @airing_ids.add((row.station, row.airing)) {
    fail mistake("{row.station} already has an airing {row.airing}")
  }

  edit station = @stations.get(row.station) else fail unknown_station(row.station)
  at = row.time.on(row.date) else fail mistake("the time is after the year 9999")
  station.airings.push(Airing {
    id: row.airing,
    at,
    is_daylight_saving: row.daylight_saving else false,
    seconds: row.seconds,
    trailer: row.trailer,
    billed: row.billed.units,
    replaces: row.replaces,
    audience: row.audience else 0,
  })
}

// A placeholder means a blank, unless it's a `replaces` that names one of the station's orders.
fn Campaign.means_blank(self, row: RawRow, column: Str) -> Bool {
  cell = row.get(column) else return false
  is_placeholder(cell)
    and not (column == "replaces"
      and row.get("station") is some(name)
      and @order_ids.has((name, cell)))
}

// What some stations write in place of a blank.
fn is_placeholder(cell: Str) -> Bool {
  cell is "-" | "0"
    or cell.equals_no_case_ascii("N/A")
    or (not cell.is_empty() and cell.chars.all(c => c is ' ' | '\u{a0}'))
}

fn unknown_station(name: Str) -> InputError { mistake("station \"{name}\" isn't in stations.csv") }
