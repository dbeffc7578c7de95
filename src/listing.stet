// Reads the planner's list of stations from CSV.
import csv
import unicode
import ./buzen { Benches }
import ./fraction { Fraction }
import ./stations { Station, Stations }

// `has_floor_columns` is whether the header has drive_seconds or benches, whatever is in them.
// `ignored_columns` is the names of the columns that aren't read, in the header's order.
pub data Listing { stations: Stations, has_floor_columns: Bool, ignored_columns: List<Text> }

// The columns that are read, under the names that the header gives them.
pub table Column   | is_required: Bool {
  station          | true
  service_seconds  | true
  visits_per_order | true
  drive_seconds    | false
  benches          | false
}

pub type Problem =
  | not_utf8
  | missing_column(column: Column)
  | lone_quote(line: Size)
  | blank_name(line: Size)
  | repeated_name(line: Size, name: Text)
  | bad_number(line: Size, column: Column)
  | bad_benches(line: Size)
  | no_work

Problem is Shown {
  fn text(self) -> Text {
    match self {
      :not_utf8 => "the list of stations isn't UTF-8"
      :missing_column(column) => "the header has no column named {column.name}"
      :lone_quote(line) => "line {line}: a lone quote mark joins this line to the next"
      :blank_name(line) => "line {line}: the station has no name"
      :repeated_name(line, name) => "line {line}: \"{name}\" is listed twice"
      :bad_number(line, column) =>
        "line {line}: {column.name} has to be a number such as 12 or 0.25"
      :bad_benches(line) => "line {line}: benches has to be a whole number from 1 to 1000"
      :no_work => "no station has both a service time and visits above 0"
    }
  }
}

spec fn has_distinct_names(stations: [Station]) -> Bool {
  every later in 0..stations.size {
    every earlier in 0..later {
      stations[earlier].name.lower_ascii() != stations[later].name.lower_ascii()
    }
  }
}

pub fn Listing.parse(input: [u8]) -> Listing {
  claim if succeeds { has_distinct_names(result.stations) }

  text = input.utf8() else fail Problem.not_utf8

  // A `named_reader` would refuse a blank row that's too short, or take one for the header.
  var reader = csv.reader(text, ',')
  if not next_filled_row(edit reader) { fail Problem.missing_column(:station) }
  header = Header.parse(reader.row, reader.line)

  var stations = List<Station>(), names = Set<Text>()
  while next_filled_row(edit reader) {
    invariant every station in stations { names.has(station.name.lower_ascii()) }

    row = Row(header, reader.row, reader.line)
    station = row.station()
    name = station.name.lower_ascii()
    if names.has(name) { fail Problem.repeated_name(row.line, station.name) }
    names.add(name)
    stations.push(station)
  }

  Listing {
    stations: Stations.of(stations) else fail Problem.no_work,
    has_floor_columns: header.has(:drive_seconds) or header.has(:benches),
    ignored_columns: header.ignored_names,
  }
}

// Returns false if only blank rows are left.
fn next_filled_row(edit reader: csv.Reader) -> Bool {
  while reader.next() {
    if reader.row.any(cell => starts_at_lone_quote(cell)) { fail Problem.lone_quote(reader.line) }
    if not is_blank_row(reader.row) { return true }
  }

  false
}

// To CSV, a ditto mark opens a quoted cell, which takes in the rows up to the next one. Such a cell
// begins with the comma or the line break that was meant to end it.
fn starts_at_lone_quote(cell: Str) -> Bool {
  (first_line, some(_)) = cell.cut('\n') else return false
  text = trim(first_line)
  text.is_empty() or text.starts_with(",")
}

// `columns` has an item for each cell of the header, which is none if that column isn't read.
type Header { columns: List<Column?>, ignored_names: List<Text> }

fn Header.parse(cells: [Text], line: Size) -> Header {
  claim if succeeds {
    every column in Column.all {
      if column.is_required { result.has(column) }
    }
  }

  var columns = List<Column?>(), ignored_names = List<Text>(), seen = Set<Text>()
  for cell in cells {
    typed = trim(cell)
    name = typed.lower_ascii()
    column = Column.from_name(name)
    columns.push(column)
    if name.is_empty() { continue }
    if seen.has(name) { fail csv.ParseError { line, kind: :duplicate_column } }
    seen.add(name)
    if column is none { ignored_names.push(typed) }
  }

  for column in Column.all {
    if column.is_required and not columns.has(column) { fail Problem.missing_column(column) }
  }

  Header { columns, ignored_names }
}

fn Header.has(self, column: Column) -> Bool { @columns.has(column) }

// One station's cells, with the header's column for each.
type Row { columns: [Column?], cells: [Text], line: Size }
  claim @cells.size == @columns.size

fn Row.new(header: Header, cells: [Text], line: Size) -> Row {
  if cells.size != header.columns.size { fail csv.ParseError { line, kind: :wrong_cell_count } }
  Row { columns: header.columns, cells, line }
}

fn Row.station(self) -> Station {
  name = @cell(:station)
  if name.is_empty() { fail Problem.blank_name(@line) }
  Station {
    name,
    service_seconds: @number(:service_seconds),
    visits_per_order: @number(:visits_per_order),
    drive_seconds: @drive_seconds(),
    benches: @benches(),
  }
}

fn Row.number(self, column: Column) -> Fraction {
  Fraction.parse(@cell(column)) else fail Problem.bad_number(@line, column)
}

fn Row.drive_seconds(self) -> Fraction {
  if @cell(:drive_seconds).is_empty() { Fraction.whole(0) } else { @number(:drive_seconds) }
}

fn Row.benches(self) -> Benches {
  cell = @cell(:benches)
  if cell.is_empty() { return 1 }
  parse_benches(cell) else fail Problem.bad_benches(@line)
}

fn parse_benches(text: Str) -> Benches? {
  number = try Fraction.parse(text)
  Benches.of(try number.to_u64())
}

// An optional column that the header leaves out is blank in every row.
fn Row.cell(self, column: Column) -> Str {
  at = @columns.find(column) else return ""
  trim(@cells[at])
}

// A row that shows nothing is skipped. That takes in more than `trim` does, since `is_blank` also
// counts the joiners U+200C and U+200D.
fn is_blank_row(cells: [Text]) -> Bool { cells.all(cell => cell.is_blank()) }

// Drops the spaces around a cell's text. Pasted text may have zero-width ones, which `unicode.trim`
// would keep. The joiners stay, since they're part of a name's spelling in some languages.
fn trim(text: Str) -> Str {
  unicode.trim_where(text, char => char.is_space() or char is '\u{200b}' | '\u{2060}' | '\u{feff}')
}
