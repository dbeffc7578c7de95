// Reads the planner's list of stations from CSV.
import csv
import unicode
import ./buzen { Benches }
import ./fraction { Fraction }
import ./stations { Station, Stations }

// `has_floor_columns` is whether the header has drive_seconds or benches, whatever is in them.
// `ignored_columns` is the names of the columns that aren't read, in the header's order.
pub data Listing { stations: Stations, has_floor_columns: Bool, ignored_columns: List<Text> }

pub type Problem =
  | not_utf8
  | missing_column(column: Text)
  | lone_quote(line: Size)
  | blank_name(line: Size)
  | repeated_name(line: Size, name: Text)
  | bad_number(line: Size, column: Text)
  | bad_benches(line: Size)
  | no_work

Problem is Shown {
  fn text(self) -> Text {
    match self {
      :not_utf8 => "the list of stations isn't UTF-8"
      :missing_column(column) => "the header has no column named {column}"
      :lone_quote(line) => "line {line}: a lone quote mark joins this line to the next"
      :blank_name(line) => "line {line}: the station has no name"
      :repeated_name(line, name) => "line {line}: \"{name}\" is listed twice"
      :bad_number(line, column) => "line {line}: {column} has to be a number such as 12 or 0.25"
      :bad_benches(line) => "line {line}: benches has to be a whole number from 1 to 1000"
      :no_work => "no station has both a service time and visits above 0"
    }
  }
}

const columns: List<Text> = ["station", "service_seconds", "visits_per_order"]
const floor_columns: List<Text> = ["drive_seconds", "benches"]

spec fn has_distinct_names(stations: [Station]) -> Bool {
  every later in 0..stations.size {
    every earlier in 0..later {
      stations[earlier].name.lower_ascii() != stations[later].name.lower_ascii()
    }
  }
}

pub fn Listing.parse(input: [u8]) -> Listing {
  claim if succeeds { has_distinct_names(result.stations) }

  text = input.utf8() else fail Problem.not_utf8

  // A `named_reader` would refuse a blank row that's too short, or take one for the header.
  var reader = csv.reader(text, ',')
  header = read_header(edit reader)
  ignored_columns = reader.row.filter_map(cell => ignored_name(cell))

  var stations = List<Station>(), names = Set<Text>()
  while next_filled_row(edit reader) {
    invariant every station in stations { names.has(station.name.lower_ascii()) }

    station = read_station(reader, header)
    name = station.name.lower_ascii()
    if names.has(name) { fail Problem.repeated_name(reader.line, station.name) }
    names.add(name)
    stations.push(station)
  }

  Listing {
    stations: Stations.of(stations) else fail Problem.no_work,
    has_floor_columns: floor_columns.any(column => header.has(column)),
    ignored_columns,
  }
}

// Returns false if only blank rows are left.
fn next_filled_row(edit reader: csv.Reader) -> Bool {
  while reader.next() {
    if reader.row.any(cell => starts_at_lone_quote(cell)) { fail Problem.lone_quote(reader.line) }
    if reader.row.any(cell => not cell.is_blank()) { return true }
  }

  false
}

// To CSV, a ditto mark opens a quoted cell, which takes in the rows up to the next one. Such a cell
// begins with the comma or the line break that was meant to end it.
fn starts_at_lone_quote(cell: Str) -> Bool {
  (first_line, some(_)) = cell.cut('\n') else return false
  text = trim(first_line)
  text.is_empty() or text.starts_with(",")
}

fn read_header(edit reader: csv.Reader) -> List<Text> {
  claim if succeeds {
    every column in columns { result.has(column) }
  }

  if not next_filled_row(edit reader) { fail Problem.missing_column(columns[0]) }
  header = reader.row.map(name => trim(name).lower_ascii())
  named = header.filter(name => not name.is_empty())
  if Set.of(named).size < named.size {
    fail csv.ParseError { line: reader.line, kind: :duplicate_column }
  }

  for column in columns {
    if not header.has(column) { fail Problem.missing_column(column) }
  }

  header
}

// Returns the name in a cell of the header, unless it's blank or its column is read.
fn ignored_name(cell: Str) -> Text? {
  name = trim(cell)
  column = name.lower_ascii()
  if name.is_empty() or columns.has(column) or floor_columns.has(column) { return none }
  name
}

fn read_station(reader: csv.Reader, header: [Text]) -> Station {
  if reader.row.size != header.size {
    fail csv.ParseError { line: reader.line, kind: :wrong_cell_count }
  }

  name = read_cell(reader, header, "station")
  if name.is_empty() { fail Problem.blank_name(reader.line) }
  Station {
    name,
    service_seconds: read_number(reader, header, "service_seconds"),
    visits_per_order: read_number(reader, header, "visits_per_order"),
    drive_seconds: read_drive(reader, header),
    benches: read_benches(reader, header),
  }
}

fn read_number(reader: csv.Reader, header: [Text], column: Str) -> Fraction {
  cell = read_cell(reader, header, column)
  Fraction.parse(cell) else fail Problem.bad_number(reader.line, column)
}

fn read_drive(reader: csv.Reader, header: [Text]) -> Fraction {
  if not is_filled(reader, header, "drive_seconds") { return Fraction.whole(0) }
  read_number(reader, header, "drive_seconds")
}

fn read_benches(reader: csv.Reader, header: [Text]) -> Benches {
  if not is_filled(reader, header, "benches") { return 1 }
  parse_benches(read_cell(reader, header, "benches")) else fail Problem.bad_benches(reader.line)
}

fn parse_benches(text: Str) -> Benches? {
  number = try Fraction.parse(text)
  Benches.of(try number.to_u64())
}

// Whether an optional column is there, and has something in this row.
fn is_filled(reader: csv.Reader, header: [Text], column: Str) -> Bool {
  header.has(column) and not read_cell(reader, header, column).is_empty()
}

fn read_cell(reader: csv.Reader, header: [Text], column: Str) -> Text {
  require header.has(column), reader.row.size == header.size

  at = header.find(column) else panic("the header has every column")
  trim(reader.row[at])
}

// Pasted text may have zero-width spaces, which `unicode.trim` would keep.
fn trim(text: Str) -> Str {
  unicode.trim_where(text, char => char.is_space() or char is '\u{200b}' | '\u{2060}' | '\u{feff}')
}
