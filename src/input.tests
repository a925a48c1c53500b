import ./samples { at }

const stations = "station,day_starts,spacing_minutes\nKAAA,06:00,15\n"
const trailers = "trailer,last_valid_day\nteaser,2027-03-09\nfinal,2027-03-12\n"

const orders = "station,order,first_day,last_day,from,to,seconds,trailers,spots,rate,audience\n"
  + "KAAA,late,2027-03-08,2027-03-09,23:00,02:00,30,final,2,750.25,9000\n"

const log = "station,airing,date,time,seconds,trailer,billed,replaces,audience\n"
  + "KAAA,a1,2027-03-08,25:30,30,final,750.25,,\n"

fn read(
  stations_csv: Str = stations,
  trailers_csv: Str = trailers,
  orders_csv: Str = orders,
  log_csv: Str = log,
) -> Station {
  var loaded = Campaign(at(12, "19:00"))
  loaded.add_stations(stations_csv)
  loaded.add_trailers(trailers_csv)
  loaded.add_orders(orders_csv)
  loaded.add_log(log_csv)
  loaded.sorted_stations()[0]
}

// What's read, or else why it's refused.
data Outcome { station: Station? = none, message: Text = "accepted" }

fn outcome(attempt: fn() -> Station fails InputError) -> Outcome {
  station = attempt() catch e { return Outcome { message: e.message } }
  Outcome { station }
}

fn order_refusal(before: Str, after: Str) -> Text {
  outcome(() => read(orders_csv: orders.replace(before, after))).message
}

fn log_refusal(before: Str, after: Str) -> Text {
  outcome(() => read(log_csv: log.replace(before, after))).message
}

// A column to add to a file, as it's written there. It goes last if its place is past the end.
data Column { heading: Text, cell: Text, place: Int = Int.max_value() }

fn with_columns(text: Str, columns: [Column]) -> Text {
  var rows = List<Text>()
  for index, line in text.lines() {
    var cells: List<Text> = line.split(',').map(cell => "{cell}")
    for column in columns {
      cells.insert(
        min(column.place, cells.size),
        if index == 0 { column.heading } else { column.cell },
      )
    }

    rows.push(cells.join(","))
  }

  rows.join("\n")
}

test "rows become a station's orders, and its airings in time order" {
  expect read(log_csv: log + "KAAA,a2,2027-03-08,12:00,15,teaser,0,late,4500\n") == samples.station(
    [
      Order {
        id: "late",
        window: samples.window(8, 9, "23:00", "02:00"),
        seconds: 30,
        trailers: ["final"],
        spots: 2,
        rate: 750_25,
        audience: 9000,
      },
    ],
    [
      Airing {
        id: "a2",
        at: at(8, "12:00"),
        seconds: 15,
        trailer: "teaser",
        billed: 0,
        replaces: "late",
        audience: 4500,
      },
      Airing { id: "a1", at: at(9, "01:30"), seconds: 30, trailer: "final", billed: 750_25 },
    ],
  )
}

test "an order lists its trailers, or leaves them blank for any" {
  cell = each("", "teaser|final", "teaser | final | teaser")
  expect read(orders_csv: orders.replace("final", cell)).orders[0].trailers == ["teaser", "final"]
}

test "a spreadsheet's habits make no difference" {
  saved = "\u{feff}"
    + log.replace("station", "Station").replace(",", " , ").replace("\n", "\r\n")
    + ",,,,,,,,\r\n"
  expect read(log_csv: saved) == read()
}

test "only a column that we read may not be repeated" {
  [header, row] = log.lines() else panic("the log has one row")
  expect read(log_csv: "{header},Comment,Comment\n{row},a,b") == read()
  expect outcome(() => read(log_csv: "{header},{each("billed", " Billed")}\n{row},1")).message
    == "line 1: two columns have the same name"
}

table Heading | cell: Str {
  blank       | ""
  space       | " "
  note        | "note"
  capitals    | "NOTE"
  numbered    | "1 note"
  two_lines   | "\"agency\nnote, if any\""
}

type Place = Int where 0 <= it <= 11
data OtherColumn { place: Place, heading: Heading, cell: Text }

test "other columns make no difference to any file" (drawn: List<OtherColumn>) {
  others = drawn.map(other => Column {
    heading: other.heading.cell,
    cell: "\"{other.cell.replace("\"", "\"\"")}\"",
    place: other.place,
  })

  expect read() == read(
    with_columns(stations, others),
    with_columns(trailers, others),
    with_columns(orders, others),
    with_columns(log, others),
  )
}

test "a mistake has its own line's number, after blank lines and a heading of two lines" {
  [header, row] = log.lines() else panic("the log has one row")
  saved = "\u{feff}\r\n\"a\r\nnote\",{header}\r\n,{row}\r\n,{row}\r\n"
  expect outcome(() => read(log_csv: saved)).message == "line 5: KAAA already has an airing a1"
}

test "nothing may be listed twice" {
  expect outcome(() => read(stations_csv: stations + stations.lines()[1])).message
    == "line 3: station KAAA is listed twice"
  expect outcome(() => read(trailers_csv: trailers + trailers.lines()[1])).message
    == "line 4: trailer teaser is listed twice"
  expect outcome(() => read(orders_csv: orders + orders.lines()[1])).message
    == "line 3: KAAA already has an order late"
  expect outcome(() => read(log_csv: log + log.lines()[1])).message
    == "line 3: KAAA already has an airing a1"
}

test "each station has its own day, spacing and ids" {
  first = read(
    stations_csv: stations + "CAAA,04:30,7\n",
    orders_csv: orders + orders.lines()[1].replace("KAAA", "CAAA"),
    log_csv: log + log.lines()[1].replace("KAAA", "CAAA"),
  )
  expect (first.name, first.day_starts, first.spacing) == ("CAAA", 16_200, 420)
  expect first.orders.map(order => order.id) == ["late"]
  expect first.airings == read().airings
}

test "an order has to begin before the opening, if only by a second" {
  hours = "2027-03-08,2027-03-09,23:00"
  expect order_refusal(hours, "2027-03-12,2027-03-12,18:59:59") == "accepted"
  expect order_refusal(hours, "2027-03-12,2027-03-12,19:00")
    == "line 2: order late doesn't begin before the opening"
}

test "the largest figures are read exactly" {
  order =
    read(orders_csv: orders.replace("2,750.25,9000", "1000000,42949672.95,4294967295")).orders[0]
  expect (order.spots, order.rate, order.audience) == (1_000_000, 4_294_967_295, 4_294_967_295)
  expect order_refusal(",2,", ",1000001,").starts_with("line 2: spots: ")
}

test "a broadcast day has to start before midnight" {
  expect outcome(() => read(stations_csv: stations.replace("06:00", "24:00"))).message
    == "line 2: day_starts must be before 24:00"
}

table Optional | first: Str | second: Str | is_in_log: Bool | cell: Str {
  grace        | "grace"    | "minutes"   | false           | "2"
  logged       | "logged"   | "through"   | false           | "2027-03-08"
  daylight     | "daylight" | "saving"    | true            | "yes"
}

fn Optional.heading(self, joint: Str = "_") -> Text { "{@first}{joint}{@second}" }

// Reads the column from the file where it belongs, under each of these headings.
fn Optional.read_as(self, headings: [Text], cell: Str) -> Outcome {
  columns = headings.map(heading => Column { heading, cell })
  outcome(() => if @is_in_log {
    read(log_csv: with_columns(log, columns))
  } else {
    read(stations_csv: with_columns(stations, columns))
  })
}

fn Optional.read(self, cell: Str) -> Outcome { @read_as([@heading()], cell) }

test "a station may say how far it's logged" {
  expect Optional.logged.read("2027-03-08").station?.logged_through == samples.march(8).day_number()
  expect Optional.logged.read(each("", " ")).station == read()
  expect Optional.logged.read(each("2027-02-30", "Monday")).message
    .starts_with("line 2: logged_through: ")
}

test "a station's grace is a whole number of minutes, up to 5" {
  minutes = each(0..=5)
  expect Optional.grace.read(each("{minutes}", "{minutes}.0")).station?.grace == minutes * 60
}

test "a blank or missing grace is 0" {
  expect Optional.grace.read(each("", " ", "0")).station == read()
}

test "any other grace is refused" {
  cell = each("6", "-1", "1.5", "0:02", "two", "18446744073709551618")
  expect Optional.grace.read(cell).message.starts_with("line 2: grace_minutes: ")
}

test "each spelling of an optional heading gives exactly the usual one's answer" (
  capitals: [Bool; 15],
) {
  (column, joint) = (each(Optional.all), each("_", " ", "-", ""))
  var spelled = ""
  for index, letter in column.heading(joint).char_list() {
    spelled.add(if capitals[index] { "{letter}".upper_ascii() } else { "{letter}" })
  }

  expect column.read(column.cell) != outcome(() => read())
  for cell in [column.cell, "", "bad"] {
    expect column.read_as([spelled], cell) == column.read(cell)
  }

  expect column.read_as([column.heading("-"), spelled], column.cell)
    == Outcome { message: "line 1: two columns have the same name" }
}

test "any other spelling of an optional heading is ignored" {
  column = each(Optional.all)
  heading = column.heading(each("  ", "--", "__", " - ", ".", "\t", "\u{a0}"))
  expect column.read_as([heading, heading], "bad") == outcome(() => read())
}

test "an optional heading is ignored in the files where it doesn't belong" {
  column = each(Optional.all)
  twice = [" ", "_"].map(joint => Column { heading: column.heading(joint), cell: "bad" })
  expect read(orders_csv: with_columns(orders, twice)) == read()

  misplaced = Optional.all.first_where(other => other.is_in_log != column.is_in_log)
    else panic("both files have an optional column")
  expect misplaced.read_as([column.heading(" "), column.heading()], "bad") == outcome(() => read())
}

test "a required heading still needs its underscore" {
  expect order_refusal("first_day", each("first day", "first-day", "firstday"))
    == "there's no column named first_day"
}

test "a mistake in an order is refused" {
  expect order_refusal("KAAA", "KAA") == `line 2: station "KAA" isn't in stations.csv`
  expect order_refusal("final", "finale") == `line 2: trailer "finale" isn't in trailers.csv`
  expect order_refusal("03-09", "03-07") == "line 2: last_day is before first_day"
  expect order_refusal("03-0", "04-0") == "line 2: order late doesn't begin before the opening"
  expect order_refusal(",2,", ",0,").starts_with("line 2: spots: ")
  expect order_refusal("9000", each("0", "", "4294967296")).starts_with("line 2: audience: ")
}

test "a mistake in a log is refused" {
  expect log_refusal("KAAA", "KAA") == `line 2: station "KAA" isn't in stations.csv`
  expect log_refusal("a1", " ") == "line 2: airing: can't be blank"
  expect log_refusal("25:30", "1:30am")
    == "line 2: time: must be a 24-hour time, such as 20:15, 20:15:30 or 25:30"
  expect log_refusal("03-08", "02-30").starts_with("line 2: date: ")
  expect log_refusal("750.25", each("", "-1", "750.255", "42949672.96"))
    .starts_with("line 2: billed: ")
  expect log_refusal("750.25", "1,750.25").starts_with("line 2: ")
}

table Filler | text: Str              | is_placeholder: Bool {
  dash       | "-"                    | true
  zero       | "0"                    | true
  upper      | "N/A"                  | true
  lower      | "n/a"                  | true
  mixed      | "n/A"                  | true
  no_break   | "\u{a0}"               | true
  spaces     | "\u{a0}  \u{a0}\u{a0}" | true
  dashes     | "--"                   | false
  zeros      | "00"                   | false
  no_slash   | "NA"                   | false
  not_alone  | "N/A\u{a0}"            | false
  em_space   | "\u{2003}"             | false
  number     | "4500"                 | false
}

table Wrapping | mark: Str {
  bare         | ""
  padded       | " "
  quoted       | "\""
}

data FilledRow { is_airing: Bool, replaces: Filler, audience: Filler, wrapping: Wrapping }

fn FilledRow.line(self, id: Int, replaces: Str, audience: Str) -> Text {
  start = if @is_airing { "KAAA,{id},2027-03-09,1{id}:00,30,final,750.25" } else { ",,,,,," }
  mark = @wrapping.mark
  "{start},{mark}{replaces}{mark},{mark}{audience}{mark}\n"
}

// Each of two stations has an order whose id may look like a placeholder.
fn read_with_ids(own: Filler, other: Filler, log_csv: Str) -> Station {
  [header, row] = orders.lines() else panic("there's one order")
  rows = [header, row.replace("late", own.text), row.replace("KAAA,late", "WBBB,{other.text}")]
  read(stations + "WBBB,06:00,15\n", orders_csv: rows.join("\n"), log_csv: log_csv)
}

test "a placeholder gives exactly the answer that a blank would" (
  rows: [FilledRow; 3],
  own: Filler,
  other: Filler,
) {
  var filled: Text = log, blank: Text = log
  for id, row in rows {
    names_order = row.is_airing and row.replaces == own
    filled.add(row.line(id, row.replaces.text, row.audience.text))
    blank.add(
      row.line(
        id,
        if row.replaces.is_placeholder and not names_order { "" } else { row.replaces.text },
        if row.audience.is_placeholder { "" } else { row.audience.text },
      )
    )
    expect outcome(() => read_with_ids(own, other, filled))
      == outcome(() => read_with_ids(own, other, blank))
  }
}

test "an order's id, and any other text, isn't taken for a placeholder" {
  (cell, own) = (each(Filler.all), each(Filler.all))
  filled = log.replace(",,\n", ",{cell.text},\n")
  is_kept = cell == own or not cell.is_placeholder
  expect read_with_ids(own, cell, filled).airings[0].replaces
    == if is_kept { some("{cell.text}") } else { none }
}

test "a placeholder is blank only in a log's replaces and audience" {
  cell = each("-", "N/A", "\u{a0}")
  expect log_refusal("750.25", cell).starts_with("line 2: billed: ")
  expect read(log_csv: log.replace("final", cell)).airings[0].trailer == cell
  expect order_refusal("9000", cell).starts_with("line 2: audience: ")
  expect log_refusal(",,\n", ",,{each("--", "NA", "\u{2003}")}\n").starts_with("line 2: audience: ")
}

test "a file needs all its columns, even if it has no rows" {
  expect log_refusal("replaces", "makegood") == "there's no column named replaces"
  expect outcome(() => read(log_csv: "")).message == "there's no column named station"
}
