// Reads the rows of a CSV file as people and their spreadsheets write it. It knows no rule of a
// campaign.

import csv

pub data InputError { message: Text }

pub fn mistake(message: Str) -> InputError { InputError { message } }

fn malformed(e: csv.ParseError) -> InputError { mistake("line {e.line}: {e.kind.message()}") }

// Passes each row to `handle`. The file may lack its `optional` columns, and the `blanks` that
// `find_cells` picked are read as empty. This is all that happens to a file, in order.
pub fn each_row<Row: csv.Csv + Owned>(
  text: Str,
  handle: fn(Row) fails InputError,
  optional: [Str] = [],
  blanks: [Cell] = [],
) {
  // 1. The blanks are emptied, and the headings that we don't read are made unique.
  columns = csv.column_names<Row>()
  patched = patch(text, columns, optional, blanks) catch e { fail malformed(e) }

  // 2. Each heading gets its usual spelling.
  var reader = csv.named_reader(patched, ',') catch e { fail malformed(e) }
  reader.rename_columns(heading => column_name(heading, optional)) catch e { fail malformed(e) }

  // 3. The columns are checked, or else an empty file would pass for a log in which nothing aired.
  for name in columns {
    if not reader.names.has(name) and not optional.has(name) {
      fail mistake("there's no column named {name}")
    }
  }

  // 4. Blank rows are skipped, and the others are decoded without the padding around their cells.
  options = csv.RecordOptions { trim_cells: true, allow_missing: optional }
  while (reader.next() catch e { fail malformed(e) }) {
    if reader.row.all(cell => cell.is_blank()) { continue }
    row = reader.decode<Row>(options) catch e {
      fail mistake("line {e.line}: {e.column}: {e.message}")
    }

    handle(row) catch e { fail mistake("line {reader.line}: {e.message}") }
  }
}

// The library refuses any repeated heading, and decodes a cell only as it's written. So this
// rewrites the file, keeping its line numbers. It fails if the CSV is broken anywhere.
fn patch(text: Str, columns: [Text], optional: [Str], blanks: [Cell]) -> Text {
  var header = csv.reader(text, ',')
  if not header.next() { return text }

  var changes = List<csv.Change>()
  for column, heading in header.row {
    if columns.has(column_name(heading, optional)) { continue }
    changes.push(:set(header.row_number, column, "{column} {heading}"))
  }

  for blank in blanks { changes.push(:set(blank.row_number, blank.column, "")) }

  csv.with_changes(text, csv.Writer.for_programs(','), changes) catch csv.MissingRow(_) {
    panic("the changed rows were read from this text")
  }
}

// An optional column that we didn't recognize would go unnoticed, so those have more spellings.
fn column_name(heading: Str, optional: [Str] = []) -> Text {
  name = heading.trim().lower_ascii()
  for column in optional {
    if [" ", "-", ""].any(joint => name == column.replace("_", joint)) { return column }
  }

  name
}

// Where a cell is in its file.
pub type Cell { row_number: Size, column: Size }

// A row that hasn't been decoded.
pub type RawRow { names: [Text], cells: [Text] }

// A column's cell, without the spaces and tabs around it, as `each_row` would read it. It's none if
// the file or the row lacks that column, which `each_row` goes on to refuse.
pub fn RawRow.get(self, name: Str) -> Str? {
  cell = try @cells.get(try @names.find(name))
  cell.trim_chars(ascii_set(" \t"))
}

// The cells of some required columns that pass a test, which is given the column's name.
pub fn find_cells(text: Str, columns: [Str], test: fn(RawRow, Str) -> Bool) -> List<Cell> {
  var reader = csv.reader(text, ','), found = List<Cell>()
  if not (reader.next() catch e { fail malformed(e) }) { return found }

  names = reader.row.map(heading => column_name(heading))
  positions = columns.filter_map(name => names.find(name))  // `each_row` refuses a missing one.
  while (reader.next() catch e { fail malformed(e) }) {
    for column in positions {
      if column < reader.row.size and test(RawRow { names, cells: reader.row }, names[column]) {
        found.push(Cell { row_number: reader.row_number, column })
      }
    }
  }

  found
}
