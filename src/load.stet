// Loads the engineer's files in their packed forms.
//
// Each is scanned in pieces first. If anything at all goes wrong with that, the file is read again
// by sheets.stet, which gives the answer or says where the first mistake is.
import io
import ./design { Design }
import ./names { NameSet, Names }
import ./offers { PricedList }
import ./pieces { Irregular, Pieces, default_piece_bytes }
import ./samples { Samples }
import ./scan { Rows, Shape }
import ./sheets
import ./signatures { Batch, Signatures }

pub fn read_design(path: Path) -> Design {
  scan_design(Pieces.open(path, default_piece_bytes)) catch _ {
    Design.of(sheets.read_spacecraft(io.read_text(path)))
  }
}

pub fn read_samples(path: Path, design: Design) -> Samples {
  scan_samples(Pieces.open(path, default_piece_bytes), design) catch _ {
    Samples.of(design.monitors.size, sheets.read_samples(io.read_text(path), design.monitors))
  }
}

pub fn read_priced_list(path: Path, design: Design) -> PricedList {
  scan_priced_list(Pieces.open(path, default_piece_bytes), design) catch _ {
    offered = sheets.read_offers(io.read_text(path), design.monitors, design.names.names.list())
    PricedList.of(offered, design.fault_count())
  }
}

// The piece's recoveries have numbers of their own.
data Piece { names: Names, recoveries: NameSet, recovery_of: List<u32>, batch: Batch }

fn Piece.of(take rows: Rows, monitor_count: Size) -> Piece {
  var batch = Batch(monitor_count, rows.names.count()), recoveries = NameSet()
  for at in 0..rows.names.count() { batch.push(rows.trips(at), rows.quiet(at)) }
  recovery_of =
    List.filled_by(rows.recoveries.count(), at => recoveries.add(rows.recoveries.get(at)))
  Piece { names: take rows.names, recoveries, recovery_of, batch }
}

fn scan_design(file: Pieces) -> Design {
  file.if_unchanged(() => {
    head = file.head(1)
    shape = Shape { has_recoveries: true, monitors: sheets.read_faults_header(head) }
    design = file.fold(
      head,
      shape,
      Design(shape.monitors, file.most_rows(shape)),
      rows => Piece.of(rows, shape.monitors.size),
      (edit design, take piece) => {
        if not design.names.add_new(piece.names) { fail Irregular {} }
        numbers = List.filled_by(piece.recoveries.count(), at => {
          design.recoveries.add(piece.recoveries.get(at))
        })

        for recovery in piece.recovery_of { design.recovery_of.push(numbers[recovery]) }
        design.signatures.add(take piece.batch)
      },
    )

    if design.fault_count() == 0 { fail Irregular {} }
    design
  })
}

fn scan_samples(file: Pieces, design: Design) -> Samples {
  file.if_unchanged(() => {
    head = file.head(1)
    (monitors, columns) = sheets.read_samples_header(head, design.monitors)
    is_in_order = columns.is_sorted()
    shape = Shape { has_recoveries: false, monitors }
    most_rows = file.most_rows(shape)
    samples = file.fold(
      head,
      shape,
      Samples { names: NameSet(most_rows), readings: Signatures(columns.size) },
      rows => Piece.of(if is_in_order { rows } else { rows.reordered(columns) }, columns.size),
      (edit samples, take piece) => {
        if not samples.names.add_new(piece.names) { fail Irregular {} }
        samples.readings.add(take piece.batch)
      },
    )

    if samples.names.count() == 0 { fail Irregular {} }
    samples
  })
}

data Responses { words: List<u64>, has_row: List<Bool> }

fn scan_priced_list(file: Pieces, design: Design) -> PricedList {
  file.if_unchanged(() => {
    head = file.head(2)
    (names, prices) = sheets.read_offers_header(head, design.monitors)
    size = 2 * signatures.row_width(names.size)
    responses = file.fold(
      head,
      Shape { has_recoveries: false, monitors: names },
      Responses {
        words: List.filled(design.fault_count() * size, 0),
        has_row: List.filled(design.fault_count(), false),
      },
      rows => (positions_of(rows.names, design.names), rows.responses),
      (edit responses, take piece) => {
        for at, fault in piece.0 {
          if replace(edit responses.has_row[fault], true) { fail Irregular {} }
          responses.words.chunk(fault, size).copy_from(piece.1.chunk(at, size))
        }
      },
    )

    if responses.has_row.has(false) { fail Irregular {} }
    PricedList { names, prices, responses: take responses.words }
  })
}

// The rows are often in the order of the faults, so the next one is tried before the table.
fn positions_of(names: Names, faults: NameSet) -> List<Size> {
  var next: Size = 0
  List.filled_by(names.count(), at => {
    is_next = next < faults.count() and faults.get(next) == names.get(at)
    fault = if is_next { next } else { faults.find(names.get(at)) else fail Irregular {} }
    next = fault + 1
    fault
  })
}
