import random
import system { FakeDisk }
import tasks
import ./faults { Response }
import ./fixtures { Few }
import ./plain
import ./signatures { Outline, Quad }

with Fs, Disk, FileInfo, FileControl = FakeDisk.new()

type Rare = Int where 0 <= it <= 3
type PieceBytes = Int where 1 <= it <= 2000

// None of these changes what a sheet says, or needs the careful reader.
fn written(edit rng: random.Rng, rows: [List<Text>]) -> Text {
  var text = if rng.below(4) == 0 { "\u{feff}" } else { "" }
  for at, row in rows {
    if at > 0 {
      text.add(["\n", "\n", "\r\n", "\n\n", "\n,,\r\n"][rng.below(5)])
    }

    text.add(match rng.below(8) {
      0 => row.join(", ")
      1 => row.map(cell => "\"{cell}\"").join(",")
      else => row.join(",")
    })
  }

  if rng.below(2) == 0 { text.add("\n") }
  text
}

fn row_of(labels: List<Text>, responses: [Response]) -> List<Text> {
  labels + responses.map(response => Text(response.symbol))
}

fn opened(text: [u8], piece_bytes: PieceBytes) -> Pieces {
  Fs.files["sheet.csv"] = text
  Pieces.open("sheet.csv", piece_bytes)
}

const slips: List<u8> = ['"', '\r', '\n', ',', '1', ' ', 0xff]

// Loses, repeats or changes some bytes, or a whole line.
fn spoiled(edit rng: random.Rng, text: Str, slip_count: Rare) -> List<u8> {
  var bytes = copy text.bytes
  for _ in 0..slip_count {
    if bytes.is_empty() { break }
    at = rng.below(bytes.size)
    line = copy bytes[at..].split_inclusive('\n').get(1) else []
    match rng.below(5) {
      0 => bytes.truncate(at)
      1 => bytes.remove(at)
      2 => bytes.append(concat(["\n", line]))
      3 => bytes.push('\r')
      else => bytes[at] = slips[rng.below(slips.size)]
    }
  }

  bytes
}

// All that a batch stores.
type Packed = (Size, List<Outline>, List<u64>, List<Quad>, List<Size>)

fn whole(signatures: Signatures) -> Packed {
  batch = signatures.joined(0, signatures.count)
  (batch.monitor_count, batch.outlines, batch.quiet, batch.later_quads, batch.later_starts)
}

fn listed(design: Design) -> (List<Text>, List<Text>, List<Text>, List<u32>, Packed) {
  catalog = design.catalog
  (
    catalog.monitors,
    catalog.names.names.list(),
    catalog.recoveries.known.names.list(),
    catalog.recoveries.numbers,
    whole(design.signatures),
  )
}

test "scanned faults are those that the careful reader finds" (
  seed: u64,
  more_faults: Few,
  monitor_count: Few,
  slip_count: Rare,
  piece_bytes: PieceBytes,
) {
  var rng = random.new(seed)
  craft = plain.invent_spacecraft(edit rng, 1 + more_faults, monitor_count, 3, 70)
  rows = craft.faults.map(fault => row_of([fault.name, fault.recovery], fault.signature))
  text = written(edit rng, [row_of(["fault", "recovery"], []) + craft.monitors] + rows)
  expect listed(scan_design(opened(text, piece_bytes))) == listed(Design.of(craft))

  bytes = spoiled(edit rng, text, slip_count)
  scanned = scan_design(opened(bytes, piece_bytes)) catch _ { return }
  expect listed(scanned) == listed(Design.of(sheets.read_spacecraft(io.read_text("sheet.csv"))))
}

test "scanned samples are those that the careful reader finds" (
  seed: u64,
  more_samples: Few,
  monitor_count: Few,
  slip_count: Rare,
  piece_bytes: PieceBytes,
) {
  var rng = random.new(seed)
  catalog = Design.of(plain.invent_spacecraft(edit rng, 1, monitor_count, 1, 0)).catalog
  var monitors = copy catalog.monitors
  if rng.below(2) == 0 { rng.shuffle(edit monitors) }
  rows = List.filled_by(1 + more_samples, at => {
    row_of(["s{at}"], plain.invent_responses(edit rng, monitor_count, 90))
  })

  text = written(edit rng, [row_of(["sample"], []) + monitors] + rows)
  bytes = spoiled(edit rng, text, slip_count)
  scanned = scan_samples(opened(bytes, piece_bytes), catalog) catch _ {
    expect slip_count > 0
    return
  }

  careful = sheets.read_samples(io.read_text("sheet.csv"), catalog.monitors)
  expect scanned.names.names.list() == careful.map(sample => sample.name)
  expect whole(scanned.readings) == whole(Samples.of(monitor_count, careful).readings)
}

test "a scanned priced list is the one that the careful reader finds" (
  seed: u64,
  more_faults: Few,
  offer_count: Few,
  slip_count: Rare,
  piece_bytes: PieceBytes,
) {
  var rng = random.new(seed)
  catalog = Design.of(plain.invent_spacecraft(edit rng, 1 + more_faults, 2, 1, 0)).catalog
  names = catalog.names.names.list()
  var rows = names.map(name => row_of([name], plain.invent_responses(edit rng, offer_count, 80)))
  if rng.below(2) == 0 { rng.shuffle(edit rows) }
  header = row_of(["fault"], []) + List.filled_by(offer_count, at => "x{at}")
  prices = row_of(["price"], []) + List.filled_by(offer_count, at => "{at}.5")

  bytes = spoiled(edit rng, written(edit rng, [header, prices] + rows), slip_count)
  scanned = scan_priced_list(opened(bytes, piece_bytes), catalog) catch _ {
    expect slip_count > 0
    return
  }

  careful = sheets.read_offers(io.read_text("sheet.csv"), catalog.monitors, names)
  expect scanned == PricedList.of(careful, names.size)
}

test "a cell that runs over two lines is left to the careful reader" {
  Fs.files["sheet.csv"] = "fault,recovery,m\n\"a\n\",x,1\nb,y,0".bytes
  expect read_design("sheet.csv").catalog.names.names.list() == ["a", "b"]
}

test "a read that fails is never taken for the end of a file" {
  Fs.files["sheet.csv"] = "fault,recovery,m\na,x,1\nb,y,0\n".bytes
  Disk.read_at_yielding.answer_next(:failed(:denied))
  expect read_design("sheet.csv").catalog.names.names.list() == ["a", "b"]

  Disk.read_at_yielding.answer_next(:failed(:denied))
  Fs.read.answer_next(:failed(:denied))
  expect read_design("sheet.csv") fails io.Error { reason: :denied, .. }
}

test "a file that's saved again just after it's opened isn't cut to its old size" {
  file = opened("fault,recovery,m\na,x,1\nb,y,0\n", 100)
  Fs.files["sheet.csv"] = "fault,recovery,m\na,x,0\nb,y,1\nc,z,?\n".bytes
  expect scan_design(file) fails Irregular {}
}

test "a scan gives all of a file's faults or gives up, however it was saved again" (
  seed: u64,
  old_count: Few,
  new_count: Few,
  piece_bytes: PieceBytes,
) {
  var rng = random.new(seed)
  versions = [old_count, new_count].map(count => {
    craft = plain.invent_spacecraft(edit rng, 1 + count, 2, 3, 70)
    rows = craft.faults.map(fault => row_of([fault.name, fault.recovery], fault.signature))
    "fault,recovery,m0,m1\n" + rows.map(row => row.join(",")).join("\n")
  })

  file = opened(versions[0], piece_bytes)
  Fs.files["sheet.csv"] = versions[1].bytes
  scanned = scan_design(file) catch _ { return }
  expect listed(scanned) == listed(Design.of(sheets.read_spacecraft(versions[1])))
}

// Returns the mistake in a priced list that has just its first rows. Reading it may only take
// memory in proportion to the names and cells that there really are.
fn mistake_in_cut_list(fault_count: Size, offer_count: Size, row_count: Size) -> Text {
  var rng = random.new(0)
  catalog = Design.of(plain.invent_spacecraft(edit rng, fault_count, 0, 1, 0)).catalog
  var text = "fault{List.filled_by(offer_count, at => ",x{at}").join("")}\n"
  text.add("price{",1".repeat(offer_count)}\n")
  for fault in 0..row_count { text.add("f{fault}{",0".repeat(offer_count)}\n") }
  Fs.files["sheet.csv"] = text.bytes

  limits = tasks.Limits { memory: 100_000 + 200 * fault_count + 100 * text.size }
  tasks.isolated(limits, () => {
    _ = read_priced_list("sheet.csv", catalog) catch sheets.Mistake(mistake) {
      return mistake.message
    }

    "no mistake"
  })
}

test "a long priced list that has lost its rows is refused in little memory" {
  expect mistake_in_cut_list(20_000, 2000, 0) == "the fault f0 has no row"
}

test "a priced list of any shape is read in little memory, wherever it was cut" {
  (fault_count, offer_count) = (each(3, 300, 20_000), each(0, 64, 2000))
  row_count = each(0..=3)
  expect mistake_in_cut_list(fault_count, offer_count, row_count)
    == if row_count == fault_count { "no mistake" } else { "the fault f{row_count} has no row" }
}
