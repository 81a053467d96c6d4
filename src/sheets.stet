// Reads the engineer's CSV files, and refuses any mistake in them with its line.
import csv
import unicode
import ./faults { Fault, Response, Sample, Spacecraft }
import ./offers { Offer, Price }
import ./weights { Weight, Weights }

pub data Mistake { line: Size, message: Text }

// A CSV file that's being read. Its header has some fixed labels, and then the monitors' names.
type Sheet { reader: csv.Reader, label_count: Size, monitors: List<Text> = [] }

fn Sheet.open(text: Str, labels: [Str]) -> Sheet {
  var sheet = Sheet { reader: csv.reader(text, ','), label_count: labels.size }
  if not (sheet.advance() and sheet.begins_with(labels)) {
    fail sheet.mistake("the header must begin with {labels.join(",")}")
  }

  var monitors = Set<Text>()
  for column in labels.size..sheet.reader.row.size {
    _ = sheet.new_name(column, "monitor", edit monitors)
  }

  sheet.monitors = monitors.keys()
  sheet
}

fn Sheet.begins_with(self, labels: [Str]) -> Bool {
  @reader.row.first_items(labels.size).map(cell => unicode.trim(cell)) == labels
}

fn Sheet.mistake(self, message: Str) -> Mistake { Mistake { line: @reader.line, message } }

fn Sheet.cell(self, column: Int) -> Str { unicode.trim(@reader.row[column]) }

// Moves to the next row that isn't blank. Spreadsheets save a blank row as a line of commas.
fn Sheet.advance(edit self) -> Bool {
  loop {
    has_row = @reader.next() catch e {
      fail Mistake { line: e.line, message: "{e.kind.message()}" }
    }

    if not has_row { return false }
    if not @reader.row.all(cell => cell.is_blank()) { return true }
  }
}

// Moves to the next row, which must be as wide as the header. Returns false at the end.
fn Sheet.next(edit self) -> Bool {
  if not @advance() { return false }
  @check_width(@monitors)
  true
}

fn Sheet.check_width(self, monitors: [Text]) {
  width = @label_count + monitors.size
  if @reader.row.size != width {
    fail @mistake(
      "the row has {@reader.row.size.with_noun("cell", "cells")}, but the header has {width}"
    )
  }
}

// Names are printed in reports, so one mustn't be able to start a line or drive the terminal.
fn Sheet.name(self, column: Int, kind: Str) -> Text {
  name = @cell(column)
  if name.chars.all(char => char.is_space() or unicode.is_default_ignorable(char)) {
    fail @mistake("a {kind} has no name")
  }

  if name.chars.any(char => char.is_unsafe_to_print()) {
    fail @mistake("a {kind}'s name has a control character")
  }

  name
}

fn Sheet.new_name(self, column: Int, kind: Str, edit seen: Set<Text>) -> Text {
  name = @name(column, kind)
  if not seen.add(name) { fail @mistake("the {kind} {name} is listed twice") }
  name
}

// Returns the current row's response for each of the header's monitors.
fn Sheet.responses(self, monitors: [Text]) -> List<Response> {
  List.filled_by(monitors.size, monitor => {
    cell = @cell(@label_count + monitor)
    response_of(cell) else fail @mistake("{monitors[monitor]} must be 1, 0 or ?, not \"{cell}\"")
  })
}

table response_of(cell: Str) -> Response? {
  "1"  => :trips
  "0"  => :quiet
  "?"  => :either
  else => none
}

// Reads one line from below a header, and returns its labels and responses, or none if it's blank.
pub fn read_line(line: Str, label_count: Size, monitors: [Text]) -> (List<Text>, List<Response>)? {
  // This reader leaves a byte-order mark alone, as the other does after a file's start. The sheet
  // isn't given the monitors, since that would copy their names for every line.
  var sheet = Sheet { reader: csv.reader_with_blank_lines(line, ','), label_count }
  if not sheet.advance() { return none }
  sheet.check_width(monitors)
  (List.filled_by(label_count, column => sheet.name(column, "row")), sheet.responses(monitors))
}

fn Sheet.open_faults(text: Str) -> Sheet { Sheet.open(text, ["fault", "recovery"]) }

// Returns the monitors.
pub fn read_faults_header(text: Str) -> List<Text> { Sheet.open_faults(text).monitors }

pub fn read_spacecraft(text: Str) -> Spacecraft {
  var sheet = Sheet.open_faults(text)
  var faults = List<Fault>(), names = Set<Text>()
  while sheet.next() {
    name = sheet.new_name(0, "fault", edit names)
    faults.push(Fault {
      name,
      recovery: sheet.name(1, "recovery"),
      signature: sheet.responses(sheet.monitors),
    })
  }

  // An export that lost its rows mustn't pass as a spacecraft with no look-alikes.
  if faults.is_empty() { fail sheet.mistake("no faults are listed") }
  Spacecraft { monitors: sheet.monitors, faults }
}

// Returns the column of each fitted monitor. They may be in any order, but each must have just one.
fn Sheet.columns_of(self, fitted: [Text]) -> List<Size> {
  fitted_set = Set.of(fitted)
  if @monitors.first_where(monitor => not fitted_set.has(monitor)) is some(unknown) {
    fail @mistake("the monitor {unknown} isn't in the list of faults")
  }

  position_of = positions(@monitors)
  fitted.map(monitor => {
    position_of.get(monitor) else fail @mistake("the monitor {monitor} has no column")
  })
}

// Returns the monitors in the sheet's order, and the column of each fitted one.
pub fn read_samples_header(text: Str, fitted: [Text]) -> (List<Text>, List<Size>) {
  sheet = Sheet.open(text, ["sample"])
  (sheet.monitors, sheet.columns_of(fitted))
}

pub fn read_samples(text: Str, fitted: [Text]) -> List<Sample> {
  var sheet = Sheet.open(text, ["sample"])
  columns = sheet.columns_of(fitted)
  var samples = List<Sample>(), names = Set<Text>()
  while sheet.next() {
    name = sheet.new_name(0, "sample", edit names)
    readings = sheet.responses(sheet.monitors)
    samples.push(Sample { name, readings: columns.map(column => readings[column]) })
  }

  if samples.is_empty() { fail sheet.mistake("no samples are listed") }
  samples
}

fn Sheet.open_offers(text: Str, fitted: [Text]) -> Sheet {
  sheet = Sheet.open(text, ["fault"])
  fitted_set = Set.of(fitted)
  if sheet.monitors.first_where(monitor => fitted_set.has(monitor)) is some(repeated) {
    fail sheet.mistake("the monitor {repeated} is already fitted")
  }

  sheet
}

// Returns the offered monitors and their prices.
pub fn read_offers_header(text: Str, fitted: [Text]) -> (List<Text>, List<Price>) {
  var sheet = Sheet.open_offers(text, fitted)
  prices = sheet.next_prices()
  (sheet.monitors, prices)
}

// There's a column for each offered monitor. The first row has the prices, and then there must be
// just one row for each fault, in any order.
pub fn read_offers(text: Str, fitted: [Text], fault_names: [Text]) -> List<Offer> {
  var sheet = Sheet.open_offers(text, fitted)
  prices = sheet.next_prices()
  rows = sheet.rows_by_fault(fault_names)
  List.filled_by(prices.size, at => Offer {
    name: sheet.monitors[at],
    price: prices[at],
    responses: rows.map(row => row[at]),
  })
}

// The prices' total is checked here, so that no choice of them can overflow later.
fn Sheet.next_prices(edit self) -> List<Price> {
  if not @next() or @cell(0) != "price" {
    fail @mistake("the row after the header must begin with price")
  }

  var prices = List<Price>(), total = Price.units(0)
  for at, monitor in @monitors {
    cell = @cell(@label_count + at)
    price = price_of(cell)
      else fail @mistake("{monitor} needs a price such as 12 or 12.50, not \"{cell}\"")
    if price.units < 0 { fail @mistake("{monitor} has a negative price") }
    total = total.checked_add(price) else fail @mistake("the prices are too large to add up")
    prices.push(price)
  }

  prices
}

// `Price.read` alone would accept 1.500, which may mean fifteen hundred, and 1.23E+05, which a
// spreadsheet has rounded.
pub fn price_of(cell: Str) -> Price? {
  places = cell.cut('.').1 else ""
  if places.size > 2 or cell.lower_ascii().has('e') { return none }
  Price.read(cell)
}

// Reads the rest of the rows, and returns them in the order of the spacecraft's faults.
fn Sheet.rows_by_fault(edit self, fault_names: [Text]) -> List<List<Response>> {
  position_of = positions(fault_names)
  var rows = List.filled(fault_names.size, List<Response>()), names = Set<Text>()
  while @next() {
    at = @new_fault(position_of, edit names)
    rows[at] = @responses(@monitors)
  }

  if fault_names.first_where(name => not names.has(name)) is some(missing) {
    fail @mistake("the fault {missing} has no row")
  }

  rows
}

// Returns the position of the fault that the current row is about.
fn Sheet.new_fault(self, position_of: Map<Text, Size>, edit seen: Set<Text>) -> Size {
  name = @new_name(0, "fault", edit seen)
  position_of.get(name) else fail @mistake("the fault {name} isn't in the list of faults")
}

// The rows may be in any order, and a fault needn't have one.
pub fn read_weights(text: Str, fault_names: [Text]) -> Weights {
  var sheet = Sheet { reader: csv.reader(text, ','), label_count: 2 }
  if not (sheet.advance()
      and sheet.begins_with(["fault", "weight"])
      and sheet.reader.row.size == 2) {
    fail sheet.mistake("the header must be fault,weight")
  }

  position_of = positions(fault_names)
  var found = Weights.equal(fault_names.size), names = Set<Text>()
  while sheet.next() {
    at = sheet.new_fault(position_of, edit names)
    cell = sheet.cell(1)
    found.by_fault[at] = weight_of(cell)
      else fail sheet.mistake("a weight must be in digits, from 1 to 1000000, not \"{cell}\"")
  }

  if names.is_empty() { fail sheet.mistake("no weights are listed") }
  found
}

fn weight_of(cell: Str) -> Weight? { Weight.of(try cell.parse_digits(10)) }

fn positions(names: [Text]) -> Map<Text, Size> {
  var position_of = Map<Text, Size>()
  for at, name in names { position_of[name] = at }
  position_of
}
