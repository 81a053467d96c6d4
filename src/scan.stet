// Reads whole lines of a sheet's rows into bits, with SIMD.
//
// A row as a program writes it, with plain names and a bare symbol in each cell, is read 64 cells
// at a time. Any other line is passed to sheets.stet.
import masks
import ./bits { row_at }
import ./faults { Response }
import ./names { Names }
import ./sheets
import ./signatures

// The lines must be followed by this many bytes of anything, since vectors read past a row's end.
pub const padding = 128

const plain_name = ascii_set_where(c => c is ' '..='~' and c != ',' and c != '"')

// The rows have a name, perhaps a recovery, and a cell for each monitor.
pub data Shape { has_recoveries: Bool, monitors: List<Text> }

pub fn Shape.most_rows(self, byte_count: Size) -> Size { byte_count / (2 * @monitors.size + 2) }

// For each row in turn, `responses` has a row of bits for the monitors that trip, and then one for
// those that stay quiet.
pub data Rows { names: Names, recoveries: Names, responses: List<u64>, width: Size }

pub spec fn Rows.signature(self, at: Int, monitor_count: Size) -> [Response] {
  signatures.responses_in(
    row_at(@responses, 2 * at, @width),
    row_at(@responses, 2 * at + 1, @width),
    monitor_count,
  )
}

pub inline fn Rows.trips(self, at: Size) -> [u64] {
  claim result == row_at(@responses, 2 * at, @width)

  @responses.chunk(2 * at, @width)
}

pub inline fn Rows.quiet(self, at: Size) -> [u64] {
  claim result == row_at(@responses, 2 * at + 1, @width)

  @responses.chunk(2 * at + 1, @width)
}

// Makes room for the rows that this many bytes could hold.
pub fn Rows.new(shape: Shape, byte_count: Size) -> Rows {
  width = signatures.row_width(shape.monitors.size)
  var rows = Rows { names: Names(), recoveries: Names(), responses: [], width }
  rows.responses.reserve_exact((shape.most_rows(byte_count) + 2) * 2 * width)
  rows
}

// Returns the rows with just these columns, in this order.
pub fn Rows.reordered(self, columns: [Size]) -> Rows {
  var responses = List.filled(@responses.size, u64(0))
  var planes = List.filled(64 * @width, bits.empty_plane)
  for start in 0..responses.size by bits.plane_bits * @width {
    size = min(bits.plane_bits * @width, responses.size - start)
    bits.to_planes(@responses[start..start + size], @width, edit planes)
    bits.to_rows(columns.map(column => planes[column]), @width, edit responses[start..start + size])
  }

  Rows { ..self, responses }
}

// Adds the rows of some lines, each of which must end with a line feed. Returns false if a line
// isn't blank or a whole, valid row.
pub simd fn Rows.scan(edit self, padded: [u8], shape: Shape) -> Bool {
  require padded.size >= padding

  lines = padded[..padded.size - padding]
  cell_count = shape.monitors.size
  width = @width
  @responses.grow_by((shape.most_rows(lines.size) + 1) * 2 * width, 0)
  var at: Size = 0
  while at < lines.size {
    edit row = @responses.chunk(@names.count(), 2 * width)
    if name_end(lines, at) is some(name_to)
        and labels_end(lines, name_to, shape) is some(cells)
        and line_end(lines, cells + 2 * cell_count) is some(next)
        and read_cells(padded[cells..], cell_count, edit row) {
      @names.push(lines[at..name_to])
      if shape.has_recoveries { @recoveries.push(lines[name_to + 1..cells]) }
      at = next
      continue
    }

    line = lines[at..at + (lines[at..].find('\n') else return false) + 1]
    at += line.size
    label_count = 1 + Int(shape.has_recoveries)
    text = line.utf8() else return false
    careful = sheets.read_line(text, label_count, shape.monitors) catch _ { return false }
    (labels, signature) = careful else continue
    (trips, quiet) = signatures.rows_of(signature)
    row[..width].copy_from(trips)
    row[width..].copy_from(quiet)
    @names.push(labels[0])
    if shape.has_recoveries { @recoveries.push(labels[1]) }
  }

  @responses.truncate(@names.count() * 2 * width)
  true
}

// Returns where a name that needs no unquoting, trimming or further check ends.
inline fn name_end(lines: [u8], start: Size) -> Size? {
  end = lines.skip(start, plain_name)
  if end == start or lines[start] == ' ' or lines[end - 1] == ' ' { none } else { end }
}

inline fn labels_end(lines: [u8], name_to: Size, shape: Shape) -> Size? {
  if not shape.has_recoveries { return name_to }
  if lines.get(name_to) == ',' { name_end(lines, name_to + 1) } else { none }
}

// Returns where the next line starts, if this one ends at `at`.
inline fn line_end(lines: [u8], at: Int) -> Size? {
  if lines.get(at) == '\n' { return at + 1 }
  if lines.get(at) == '\r' and lines.get(at + 1) == '\n' { at + 2 } else { none }
}

// Fills the row, and returns whether each cell is just a comma and then a symbol.
inline fn read_cells(text: [u8], cell_count: Size, edit row: [u64]) -> Bool {
  width = row.size / 2
  var wrong: u64 = 0
  for word in 0..width {
    cells = text.chunk(word, 128)
    var commas = [u8(0); 64], symbols = [u8(0); 64]
    for k in 0..64 { commas[k] = cells[2 * k] }
    for k in 0..64 { symbols[k] = cells[2 * k + 1] }

    wanted = bits.first_bits(cell_count - 64 * word)
    trips = masks.bitmask_x64(k => symbols[k] == '1') & wanted
    quiet = masks.bitmask_x64(k => symbols[k] == '0') & wanted
    either = masks.bitmask_x64(k => symbols[k] == '?')
    wrong |= wanted & ~((trips | quiet | either) & masks.bitmask_x64(k => commas[k] == ','))
    row[word] = trips
    row[width + word] = quiet
  }

  wrong == 0
}
