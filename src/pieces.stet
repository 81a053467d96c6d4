// Reads a sheet from its file in pieces, on all cores, without ever holding all of it.
import cores
import io
import ./scan { Rows, Shape }

pub const default_piece_bytes = 512 * 1024

// A piece is read in parts, through one buffer that stays in the core's cache.
const parts_per_piece = 8

// Only the careful reader can say what this file holds, or what's wrong with it.
pub data Irregular {}

pub type Pieces { file: io.File, size: Size, piece_bytes: Size }

// A pipe is irregular, and isn't opened, since it can be read only once.
pub fn Pieces.open(path: Path, piece_bytes: Size) -> Pieces {
  require piece_bytes > 0

  if io.stat(path)?.kind != :file { fail Irregular {} }
  file = io.open(path)
  Pieces { size: file.size(), file, piece_bytes }
}

// Calls `read`, and fails if the file changed meanwhile, or isn't the size that it was opened with.
pub fn Pieces.if_unchanged<T: Owned, E>(self, read: fn() -> T fails E | io.Error) -> T {
  @file.fail_if_changed(() => {
    if @file.size() != @size { fail Irregular {} }
    read()
  })
}

// Returns the start of the file, up to the end of `count` lines that aren't blank.
pub fn Pieces.head(self, count: Size) -> Text {
  var bytes = List<u8>(), end: Size = 0, found: Size = 0
  while found < count {
    line_size = @read_line(0, end, edit bytes) - end
    found += Int(not bytes[end..end + line_size].trim_chars(ascii_set(" ,\r\n")).is_empty())
    end += line_size
  }

  bytes[..end].utf8() else fail Irregular {}
}

// `bytes` has some of the file, from `start`. Reads on until it has a line feed at `from` or later,
// and returns the place after that. A last line that has no line feed is given one.
fn Pieces.read_line(self, start: Size, from: Size, edit bytes: List<u8>) -> Size {
  var searched = from
  loop {
    if bytes[searched..].find('\n') is some(at) { return searched + at + 1 }
    searched = bytes.size
    if start + bytes.size < @size {
      bytes.grow_by(min(@size - start - bytes.size, max(bytes.size - from, 8192)), 0)
      @read_exactly(start + searched, edit bytes[searched..])
    } else if bytes.size == from or bytes.last() == '\r' {
      fail Irregular {}
    } else {
      bytes.push('\n')
    }
  }
}

fn Pieces.read_exactly(self, start: Size, edit bytes: [u8]) {
  if @file.read_at(start, edit bytes) != bytes.size { fail Irregular {} }
}

// No more rows than this can come after the head.
pub fn Pieces.most_rows(self, shape: Shape) -> Size { shape.most_rows(@size) }

// Scans the rows after `head`. `pack` is given each piece's rows, on any core, and `add` is given
// what it returns, in the file's order.
pub inline fn Pieces.fold<S: Owned, R: Copy + Owned>(
  self,
  head: Str,
  shape: Shape,
  take initial: S,
  pack: concurrent fn(take Rows) -> R fails Irregular,
  add: concurrent fn(edit S, take R) fails Irregular,
) -> S {
  step = max(@piece_bytes, parts_per_piece * 2 * shape.monitors.size)
  starts = List.filled_by(max(@size - head.size, 0).ceil_div(step), at => head.size + at * step)
  cores.fold(
    starts,
    :in_order,
    initial,
    start => pack(@rows_between(start, min(start + step, @size), shape)),
    add,
  )
}

// Returns the rows whose lines begin in this piece of the file.
fn Pieces.rows_between(self, start: Size, end: Size, shape: Shape) -> Rows {
  require 0 < start < end <= @size

  var rows = Rows(shape, end - start), bytes = List<u8>()
  step = max((end - start).ceil_div(parts_per_piece), @piece_bytes / parts_per_piece)
  for from in start..end by step {
    // A line begins after a line feed, so this starts a byte early. It also reads about a row more
    // than it must, which is usually enough to finish the last line.
    to = min(from + step, end)
    size = min(to + 2 * shape.monitors.size + 128, @size) - (from - 1)
    bytes.truncate(size)
    bytes.reserve_exact(size + 1 + scan.padding - bytes.size)
    bytes.grow_to(size, 0)
    @read_exactly(from - 1, edit bytes)

    first = (bytes[..to - from].find('\n') else continue) + 1
    last = @read_line(from - 1, to - from, edit bytes)
    bytes.grow_to(last + scan.padding, 0)
    if not rows.scan(bytes[first..last + scan.padding], shape) { fail Irregular {} }
  }

  rows
}
