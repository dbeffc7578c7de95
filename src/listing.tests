import ./helpers { header, header_with, is_same, number }

pub fn listed(input: [u8]) -> Stations { Listing.parse(input).stations }

fn problem(input: [u8]) -> Text {
  _ = Listing.parse(input) catch e { return "{e}" }
  "accepted"
}

test "stations are read in order" {
  stations = listed("{header}pick,12,2.5\nclosed,40,0\n")
  expect stations.map(station => station.name) == ["pick", "closed"]
  expect is_same(stations[0].demand(), number("30")) and stations[1].demand().is_zero()
}

test "a spreadsheet's export is read" {
  input = "\u{feff}Visits_per_order,note, Station ,service_seconds\r\n .5 ,new,\"pack, east\",40\r\n,,,\r\n"
  [station] = listed(input) else panic("there's one station")
  expect station.name == "pack, east"
  expect is_same(station.service_seconds, number("40"))
  expect is_same(station.visits_per_order, number("0.5"))
}

test "a blank row is ignored, wherever it is and however many cells it has" {
  blank = each("", "   ", "\t", ",", ",,", " , , , ")
  stations = listed("{blank}\n{header}{blank}\npick,12,2.5\n{blank}\npack,40,1\n{blank}")
  expect stations.map(station => station.name) == ["pick", "pack"]
  expect problem("{blank}\n{header}{blank}\n,1,1") == "line 4: the station has no name"
}

// Text that's pasted from a web page often has no-break spaces.
test "any kind of space around a cell is ignored" {
  space = each(" ", "\t", "\u{a0}", "\u{2009}", "\u{3000}")
  expect problem("{header}pack,1,1\npack{space},1,1") == "line 3: \"pack\" is listed twice"
  expect problem("{header}{space},1,1") == "line 2: the station has no name"
  expect problem("{space}{header}pack,{space}1,1{space}") == "accepted"
}

test "a column can't be repeated, unless it has no name" {
  expect Listing.parse(
    "station,service_seconds,visits_per_order, Station\na,1,1,b"
  ) fails csv.ParseError { line: 1, kind: :duplicate_column }

  expect problem("station,service_seconds,visits_per_order,,\na,1,1,,") == "accepted"
}

test "a mistake is refused, with its line" {
  expect problem([0xff]) == "the list of stations isn't UTF-8"
  expect problem("") == "the header has no column named station"
  expect problem("station,service_seconds\na,1")
    == "the header has no column named visits_per_order"
  expect problem("{header} ,1,1") == "line 2: the station has no name"
  expect problem("{header}a,1,1\n\na,2,2") == "line 4: \"a\" is listed twice"
  expect problem("{header}a,-1,1")
    == "line 2: service_seconds has to be a number such as 12 or 0.25"
  expect problem("{header}a,1,") == "line 2: visits_per_order has to be a number such as 12 or 0.25"
  expect Listing.parse("{header}a,1") fails csv.ParseError { line: 2, kind: :wrong_cell_count }
  expect Listing.parse("{header}a,1,0,5") fails csv.ParseError { line: 2, kind: :wrong_cell_count }
}

test "a warehouse with no work is refused" {
  expect problem("{header}{each("", "a,0,1\nb,1,0")}")
    == "no station has both a service time and visits above 0"
}

test "damaged input never causes a panic" (position: u16, new_byte: u8?) {
  var input = copy "{header}pick,12,2.5\r\n\"pack, east\",40,.5\n".bytes
  index = Int(position) % input.size
  if new_byte is some(byte) { input[index] = byte } else { input.truncate(index) }
  _ = problem(input)
}

test "benches are a whole number, and 1 if they aren't given" {
  stations =
    listed(header_with(" Benches") + "a,1,1,\nb,1,1,\u{a0}\nc,1,1, 3.0 \nd,1,1,01.\ne,1,1,1000.000")
  expect stations.map(station => Int(station.benches)) == [1, 1, 3, 1, 1000]
  expect listed("{header}a,1,1")[0].benches == 1
}

test "other benches are refused, even at a station that isn't working" {
  cell = each(
    "0",
    "0.0",
    "2.5",
    "1001",
    "-1",
    "+2",
    "two",
    "1e2",
    ".",
    "3.{"0".repeat(40)}1",
    "18446744073709551617",
    "18446744073709551615",
  )
  expect problem(header_with(" Benches") + "a,1,1,2\nb,0,0,{cell}")
    == "line 3: benches has to be a whole number from 1 to 1000"
}

test "a drive has to be a number, and isn't work" {
  expect problem(header_with("Drive_Seconds") + "a,1,1,1\nb,0,0,{each("-1", "far", "1e3", ".")}")
    == "line 3: drive_seconds has to be a number such as 12 or 0.25"
  expect problem(header_with("Drive_Seconds") + "a,0,1,60")
    == "no station has both a service time and visits above 0"
}

table Note     | cell: Str               | lines: Int {
  blank        | ""                      | 1
  plain        | "new"                   | 1
  quote_mark   | `""""`                  | 1
  after_comma  | `" , roughly"`          | 1
  paragraphs   | "\" May,\n\n, June\n\"" | 4
  ditto        | "\""                    | 1
  padded_ditto | "\" \t\u{a0}"           | 1
}

fn is_ditto(note: Note) -> Bool { note is :ditto | :padded_ditto }

type Notes = List<Note> where 1 <= it.size <= 6

test "every row is a station whatever its note is, unless a ditto mark gets the list refused" (
  notes: Notes,
) {
  place = each(0..=3)
  var input = row_with(["station", "service_seconds", "visits_per_order"], place, "note")
  for at, note in notes { input.add(row_with(["s{at}", "1", "1"], place, note.cell)) }
  input = input.replace("\n", each("\n", "\r\n"))

  first = notes.find_where(note => is_ditto(note)) else {
    expect listed(input).map(station => station.name) == List.filled_by(notes.size, at => "s{at}")
    return
  }

  expect problem(input) != "accepted"

  // Any other quote mark may make the list invalid CSV, which has its own messages.
  if notes[first + 1..].first_where(note => note.cell.has('"')) is some(:ditto) {
    line = 2 + notes[..first].sum(note => note.lines)
    expect problem(input) == "line {line}: a lone quote mark joins this line to the next"
  }
}

fn row_with(take cells: List<Text>, place: Int, note: Str) -> Text {
  cells.insert(place, note)
  "{cells.join(",")}\n"
}

test "a lone quote mark is refused in any cell, before anything else in its row" {
  lone = "a lone quote mark joins this line to the next"
  expect problem("station,service_seconds,visits_per_order,\"\na,1,1,\"\nb,1,1,")
    == "line 1: {lone}"
  expect problem("{header}a,1,1\n\",2,1\n\",3,1") == "line 3: {lone}"
  expect problem("{header}a,1,\"\nb,\",1") == "line 2: {lone}"
  expect problem("{header}\"two\nlines\",1,\"\n1\"") == "line 2: {lone}"
  expect problem("{header}a,1,1\n,,\"\n\"") == "line 3: {lone}"
}

table Space       | text: Str {
  plain           | " "
  tab             | "\t"
  no_break        | "\u{a0}"
  zero_width      | "\u{200b}"
  word_joiner     | "\u{2060}"
  byte_order_mark | "\u{feff}"
}

type Spaces = List<Space> where it.size <= 3

test "spaces around every cell change nothing that's read or refused" (
  before: Spaces,
  after: Spaces,
) {
  (left, right) =
    (before.map(space => space.text).join(""), after.map(space => space.text).join(""))
  rows = [
    ",,",
    "station,service_seconds,visits_per_order,drive_seconds,benches,Note,,",
    "storage,0,2,105,,new,,",
    "",
    "packing east,120,1,,4,,,",
  ]
  last_row = each("", "label,10,1,,,,,", ",10,1,,,,,", "storage,1,1,,,,,", "label,,1,,,,,")
  plain = "{rows.join("\n")}\n{last_row}"
  padded = left + plain.replace(",", "{right},{left}").replace("\n", "{right}\n{left}") + right
  expect problem(padded) == problem(plain)
  if problem(plain) == "accepted" { expect Listing.parse(padded) == Listing.parse(plain) }

  expect problem("{header}a,1,\"{left}{right}{each("", ",")}\nb,1,\"")
    == "line 2: a lone quote mark joins this line to the next"
}

// The joiners U+200C and U+200D are part of the spelling in some languages.
test "a name keeps its joiners, and any space inside it" {
  name = each("\u{200c}", "pack\u{200d}", "\u{200c}pack", "pack\u{200b}east")
  expect listed("{header}{name},1,1\n\u{200c},\u{200d}")[0].name == name
}

// Spellings have the same `station` if they differ only in the case of A to Z.
table Spelling  | name: Str | station: Int {
  lower         | "a-z süd" | 1
  upper         | "A-Z SüD" | 1
  mixed         | "a-Z Süd" | 1
  upper_umlaut  | "A-Z SÜD" | 2
  bracket       | "bay ["   | 3
  upper_bracket | "BAY ["   | 3
  brace         | "bay \{"  | 4
}

type Spellings = List<Spelling> where 1 <= it.size <= 4

test "the first repeat of a name is refused, and other names are kept as typed" (rows: Spellings) {
  input = header + rows.map(row => "{row.name},1,1\n").join("")
  for at, row in rows {
    if rows[..at].any(earlier => earlier.station == row.station) {
      expect problem(input) == "line {at + 2}: \"{row.name}\" is listed twice"
      return
    }
  }

  expect listed(input).map(station => station.name) == rows.map(row => "{row.name}")
}
