// Loads the engineer's files in their packed forms.
//
// Each is scanned in pieces first. If anything at all goes wrong with that, the file is read again
// by sheets.stet, which gives the answer or says where the first mistake is.
import io
import ./design { Catalog, Design }
import ./names { NameSet, Names }
import ./offers { PricedList }
import ./pieces { Irregular, Pieces, default_piece_bytes }
import ./recoveries { Recoveries }
import ./samples { Samples }
import ./scan { Rows, Shape }
import ./sheets
import ./signatures { Batch, Signatures }
import ./weights { Weights }

pub fn read_design(path: Path) -> Design {
  scan_design(Pieces.open(path, default_piece_bytes)) catch _ {
    Design.of(sheets.read_spacecraft(read_sheet(path)))
  }
}

pub fn read_samples(path: Path, catalog: Catalog) -> Samples {
  scan_samples(Pieces.open(path, default_piece_bytes), catalog) catch _ {
    Samples.of(catalog.monitors.size, sheets.read_samples(read_sheet(path), catalog.monitors))
  }
}

pub fn read_priced_list(path: Path, catalog: Catalog) -> PricedList {
  scan_priced_list(Pieces.open(path, default_piece_bytes), catalog) catch _ {
    offered = sheets.read_offers(read_sheet(path), catalog.monitors, catalog.names.names.list())
    PricedList.of(offered, catalog.fault_count())
  }
}

// A row of weights is too short to be worth scanning.
pub fn read_weights(path: Path, catalog: Catalog) -> Weights {
  sheets.read_weights(read_sheet(path), catalog.names.names.list())
}

fn read_sheet(path: Path) -> Text {
  bytes = io.read(path)
  if bytes.find_invalid_utf8() is some(at) {
    line = 1 + bytes[..at].count(byte => byte == '\n')
    fail sheets.Mistake { line, message: "the line isn't UTF-8 text" }
  }

  bytes.into_text() else panic("the bytes were checked")
}

// A piece's recoveries have numbers of their own. Samples have none.
data Piece { names: Names, recoveries: Recoveries, batch: Batch }

fn Piece.of(take rows: Rows, monitor_count: Size) -> Piece {
  // Packing changes no row's recovery or responses.
  claim result.recoveries.needed == rows.recoveries.items
  claim result.names.items == rows.names.items
    and result.batch.responses.size == rows.names.items.size
  claim every at, signature in result.batch.responses {
    signature == rows.signature(at, monitor_count)
  }

  var batch = Batch(monitor_count, rows.names.count())
  for next in 0..rows.names.count() {
    invariant batch.responses.size == next

    batch.push(rows.trips(next), rows.quiet(next))
  }

  recoveries = Recoveries.of(rows.recoveries)
  Piece { names: take rows.names, recoveries, batch }
}

// The pieces so far.
data Joined { names: NameSet, recoveries: Recoveries, signatures: Signatures }

fn Joined.new(shape: Shape, most_rows: Size) -> Joined {
  Joined {
    names: NameSet(most_rows),
    recoveries: Recoveries(if shape.has_recoveries { most_rows } else { 0 }),
    signatures: Signatures(shape.monitors.size),
  }
}

fn Joined.add(edit self, take piece: Piece) {
  // Names, recoveries and signatures all stay in the file's order.
  claim if succeeds {
    @names.names.items == old @names.names.items + piece.names.items
      and @recoveries.needed == old @recoveries.needed + piece.recoveries.needed
      and @signatures.responses == old @signatures.responses + piece.batch.responses
  }

  if not @names.add_new(piece.names) { fail Irregular {} }
  @recoveries.extend(piece.recoveries)
  @signatures.add(take piece.batch)
}

fn scan_design(file: Pieces) -> Design {
  file.if_unchanged(() => {
    head = file.head(1)
    shape = Shape { has_recoveries: true, monitors: sheets.read_faults_header(head) }
    joined = file.fold(
      head,
      shape,
      Joined(shape, file.most_rows(shape)),
      rows => Piece.of(rows, shape.monitors.size),
      (edit so_far, take piece) => so_far.add(piece),
    )

    Joined { names, recoveries, signatures } = take joined
    if names.count() == 0 { fail Irregular {} }
    Design { catalog: Catalog { monitors: shape.monitors, names, recoveries }, signatures }
  })
}

fn scan_samples(file: Pieces, catalog: Catalog) -> Samples {
  file.if_unchanged(() => {
    head = file.head(1)
    (monitors, columns) = sheets.read_samples_header(head, catalog.monitors)
    is_in_order = columns.is_sorted()
    shape = Shape { has_recoveries: false, monitors }
    joined = file.fold(
      head,
      shape,
      Joined(shape, file.most_rows(shape)),
      rows => Piece.of(if is_in_order { rows } else { rows.reordered(columns) }, columns.size),
      (edit so_far, take piece) => so_far.add(piece),
    )

    if joined.names.count() == 0 { fail Irregular {} }
    Samples { names: take joined.names, readings: take joined.signatures }
  })
}

data Responses { words: List<u64>, has_row: List<Bool> }

fn scan_priced_list(file: Pieces, catalog: Catalog) -> PricedList {
  file.if_unchanged(() => {
    head = file.head(2)
    (names, prices) = sheets.read_offers_header(head, catalog.monitors)
    shape = Shape { has_recoveries: false, monitors: names }

    // Room is only made for rows that the file is long enough to have.
    if file.most_rows(shape) < catalog.fault_count() { fail Irregular {} }
    size = 2 * signatures.row_width(names.size)
    responses = file.fold(
      head,
      shape,
      Responses {
        words: List.filled(catalog.fault_count() * size, 0),
        has_row: List.filled(catalog.fault_count(), false),
      },
      rows => (positions_of(rows.names, catalog.names), rows.responses),
      (edit responses, take piece) => {
        for at, fault in piece.0 {
          if replace(edit responses.has_row[fault], true) { fail Irregular {} }
          responses.words.chunk(fault, size).copy_from(piece.1.chunk(at, size))
        }
      },
    )

    if responses.has_row.has(false) { fail Irregular {} }
    PricedList { names, prices, responses: take responses.words }
  })
}

// The rows are often in the order of the faults, so the next one is tried before the table.
fn positions_of(names: Names, faults: NameSet) -> List<Size> {
  var next: Size = 0
  List.filled_by(names.count(), at => {
    is_next = next < faults.count() and faults.get(next) == names.get(at)
    fault = if is_next { next } else { faults.find(names.get(at)) else fail Irregular {} }
    next = fault + 1
    fault
  })
}
