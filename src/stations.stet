// The planner's list of stations, and the CSV that it's read from.
import csv
import unicode
import ./buzen { Benches, Load }
import ./fraction { Fraction }
import ./rational { Rational }

part proofs/driving

pub data Station {
  name: Text,
  service_seconds: Fraction,
  visits_per_order: Fraction,
  drive_seconds: Fraction = Fraction.whole(0),
  benches: Benches = 1,
}

// If no station took any time, throughput would have no limit.
pub type Stations = List<Station> where it.any(station => not station.demand().is_zero())

// `has_floor_columns` is whether the header has drive_seconds or benches, whatever is in them.
// `ignored_columns` is the names of the columns that aren't read, in the header's order.
pub data Listing { stations: Stations, has_floor_columns: Bool, ignored_columns: List<Text> }

// Returns the seconds of service that the station gives to an average order.
pub fn Station.demand(self) -> Fraction {
  claim result.value() == @service_seconds.value().times(@visits_per_order.value())

  @service_seconds.mul(@visits_per_order)
}

pub fn Station.load(self) -> Load { Load { demand: @demand(), benches: @benches } }

// Whether an order spends any time driving to the station, which needn't be working.
pub fn Station.has_driving(self) -> Bool {
  claim result == (driving_to(self).numerator > 0)

  not @drive_seconds.is_zero() and not @visits_per_order.is_zero()
}

// The sum of each drive times its visits.
pub spec fn driving_of(stations: [Station]) -> Rational {
  claim (result.numerator > 0) == any station in stations { driving_to(station).numerator > 0 }

  last = stations.last() else return Rational.whole(0)
  driving_of(stations[..stations.size - 1]).plus(driving_to(last))
}

pub spec fn driving_to(station: Station) -> Rational {
  station.drive_seconds.value().times(station.visits_per_order.value())
}

// Returns the seconds that an average order spends driving. It adds halves, since a single pass
// would copy a long number once for every later station.
pub fn total_driving(stations: [Station]) -> Fraction {
  decreases stations.size
  claim result.value().is_same_as(driving_of(stations))

  if not stations.any(station => station.has_driving()) { return Fraction.whole(0) }
  if stations.size == 1 {
    return stations[0].drive_seconds.mul(stations[0].visits_per_order)
  }

  half = stations.size / 2
  (first, second) = (total_driving(stations[..half]), total_driving(stations[half..]))
  total = first.add(second)
  proof halves_add_up(stations, half, first.value(), second.value(), total.value())
  total
}

pub type Problem =
  | not_utf8
  | missing_column(column: Text)
  | lone_quote(line: Size)
  | blank_name(line: Size)
  | repeated_name(line: Size, name: Text)
  | bad_number(line: Size, column: Text)
  | bad_benches(line: Size)
  | no_work

Problem is Shown {
  fn text(self) -> Text {
    match self {
      :not_utf8 => "the list of stations isn't UTF-8"
      :missing_column(column) => "the header has no column named {column}"
      :lone_quote(line) => "line {line}: a lone quote mark joins this line to the next"
      :blank_name(line) => "line {line}: the station has no name"
      :repeated_name(line, name) => "line {line}: \"{name}\" is listed twice"
      :bad_number(line, column) => "line {line}: {column} has to be a number such as 12 or 0.25"
      :bad_benches(line) => "line {line}: benches has to be a whole number from 1 to 1000"
      :no_work => "no station has both a service time and visits above 0"
    }
  }
}

const columns: List<Text> = ["station", "service_seconds", "visits_per_order"]
const floor_columns: List<Text> = ["drive_seconds", "benches"]

spec fn has_distinct_names(stations: [Station]) -> Bool {
  every later in 0..stations.size {
    every earlier in 0..later {
      stations[earlier].name.lower_ascii() != stations[later].name.lower_ascii()
    }
  }
}

pub fn parse(input: [u8]) -> Listing {
  claim if succeeds { has_distinct_names(result.stations) }

  text = input.utf8() else fail Problem.not_utf8

  // A `named_reader` would refuse a blank row that's too short, or take one for the header.
  var reader = csv.reader(text, ',')
  header = read_header(edit reader)
  ignored_columns = reader.row.filter_map(cell => ignored_name(cell))

  var stations = List<Station>(), names = Set<Text>()
  while next_filled_row(edit reader) {
    invariant every station in stations { names.has(station.name.lower_ascii()) }

    station = read_station(reader, header)
    name = station.name.lower_ascii()
    if names.has(name) { fail Problem.repeated_name(reader.line, station.name) }
    names.add(name)
    stations.push(station)
  }

  Listing {
    stations: Stations.of(stations) else fail Problem.no_work,
    has_floor_columns: floor_columns.any(column => header.has(column)),
    ignored_columns,
  }
}

// Returns false if only blank rows are left.
fn next_filled_row(edit reader: csv.Reader) -> Bool {
  while reader.next() {
    if reader.row.any(cell => starts_at_lone_quote(cell)) { fail Problem.lone_quote(reader.line) }
    if reader.row.any(cell => not cell.is_blank()) { return true }
  }

  false
}

// To CSV, a ditto mark opens a quoted cell, which takes in the rows up to the next one. Such a cell
// begins with the comma or the line break that was meant to end it.
fn starts_at_lone_quote(cell: Str) -> Bool {
  (first_line, some(_)) = cell.cut('\n') else return false
  text = trim(first_line)
  text.is_empty() or text.starts_with(",")
}

fn read_header(edit reader: csv.Reader) -> List<Text> {
  claim if succeeds {
    every column in columns { result.has(column) }
  }

  if not next_filled_row(edit reader) { fail Problem.missing_column(columns[0]) }
  header = reader.row.map(name => trim(name).lower_ascii())
  named = header.filter(name => not name.is_empty())
  if Set.of(named).size < named.size {
    fail csv.ParseError { line: reader.line, kind: :duplicate_column }
  }

  for column in columns {
    if not header.has(column) { fail Problem.missing_column(column) }
  }

  header
}

// Returns the name in a cell of the header, unless it's blank or its column is read.
fn ignored_name(cell: Str) -> Text? {
  name = trim(cell)
  column = name.lower_ascii()
  if name.is_empty() or columns.has(column) or floor_columns.has(column) { return none }
  name
}

fn read_station(reader: csv.Reader, header: [Text]) -> Station {
  if reader.row.size != header.size {
    fail csv.ParseError { line: reader.line, kind: :wrong_cell_count }
  }

  name = read_cell(reader, header, "station")
  if name.is_empty() { fail Problem.blank_name(reader.line) }
  Station {
    name,
    service_seconds: read_number(reader, header, "service_seconds"),
    visits_per_order: read_number(reader, header, "visits_per_order"),
    drive_seconds: read_drive(reader, header),
    benches: read_benches(reader, header),
  }
}

fn read_number(reader: csv.Reader, header: [Text], column: Str) -> Fraction {
  cell = read_cell(reader, header, column)
  Fraction.parse(cell) else fail Problem.bad_number(reader.line, column)
}

fn read_drive(reader: csv.Reader, header: [Text]) -> Fraction {
  if not is_filled(reader, header, "drive_seconds") { return Fraction.whole(0) }
  read_number(reader, header, "drive_seconds")
}

fn read_benches(reader: csv.Reader, header: [Text]) -> Benches {
  if not is_filled(reader, header, "benches") { return 1 }
  parse_benches(read_cell(reader, header, "benches")) else fail Problem.bad_benches(reader.line)
}

fn parse_benches(text: Str) -> Benches? {
  number = try Fraction.parse(text)
  Benches.of(try number.to_u64())
}

// Whether an optional column is there, and has something in this row.
fn is_filled(reader: csv.Reader, header: [Text], column: Str) -> Bool {
  header.has(column) and not read_cell(reader, header, column).is_empty()
}

fn read_cell(reader: csv.Reader, header: [Text], column: Str) -> Text {
  require header.has(column), reader.row.size == header.size

  at = header.find(column) else panic("the header has every column")
  trim(reader.row[at])
}

// Pasted text may have zero-width spaces, which `unicode.trim` would keep.
fn trim(text: Str) -> Str {
  unicode.trim_where(text, char => char.is_space() or char is '\u{200b}' | '\u{2060}' | '\u{feff}')
}
