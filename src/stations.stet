// The planner's list of stations, and the CSV that it's read from.
import csv
import ./fraction { Fraction }

pub data Station { name: Text, service_seconds: Fraction, visits_per_order: Fraction }

// If no station took any time, throughput would have no limit.
pub type Stations = List<Station> where it.any(station => not station.demand().is_zero())

// Returns the seconds of service that the station gives to an average order.
pub fn Station.demand(self) -> Fraction { @service_seconds.mul(@visits_per_order) }

pub type Problem =
  | not_utf8
  | missing_column(column: Text)
  | blank_name(line: Size)
  | repeated_name(line: Size, name: Text)
  | bad_number(line: Size, column: Text)
  | no_work

Problem is Shown {
  fn text(self) -> Text {
    match self {
      :not_utf8 => "the list of stations isn't UTF-8"
      :missing_column(column) => "the header has no column named {column}"
      :blank_name(line) => "line {line}: the station has no name"
      :repeated_name(line, name) => "line {line}: \"{name}\" is listed twice"
      :bad_number(line, column) => "line {line}: {column} has to be a number such as 12 or 0.25"
      :no_work => "no station has both a service time and visits above 0"
    }
  }
}

const columns: List<Text> = ["station", "service_seconds", "visits_per_order"]

pub fn parse(input: [u8]) -> Stations {
  text = input.utf8() else fail Problem.not_utf8
  var reader = csv.named_reader(text, ',')
  reader.rename_columns(name => name.trim().lower_ascii())
  for column in columns {
    if not reader.names.has(column) { fail Problem.missing_column(column) }
  }

  var stations = List<Station>(), names = Set<Text>()
  while reader.next() {
    if reader.row.all(cell => cell.is_blank()) { continue }
    station = read_station(reader)
    if names.has(station.name) { fail Problem.repeated_name(reader.line, station.name) }
    names.add(station.name)
    stations.push(station)
  }

  Stations.of(stations) else fail Problem.no_work
}

fn read_station(reader: csv.Reader) -> Station {
  name = read_cell(reader, "station")
  if name.is_empty() { fail Problem.blank_name(reader.line) }
  Station {
    name,
    service_seconds: read_number(reader, "service_seconds"),
    visits_per_order: read_number(reader, "visits_per_order"),
  }
}

fn read_number(reader: csv.Reader, column: Str) -> Fraction {
  Fraction.parse(read_cell(reader, column)) else fail Problem.bad_number(reader.line, column)
}

fn read_cell(reader: csv.Reader, column: Str) -> Text {
  cell = reader.get(column) else panic("the header has every column")
  cell.trim()
}
