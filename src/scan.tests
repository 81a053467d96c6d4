fn scanned(lines: Str, monitors: List<Text>) -> (List<Text>, List<Text>, List<u64>)? {
  padded = concat([lines, ",1".repeat(padding / 2)])
  shape = Shape { has_recoveries: true, monitors }
  var rows = Rows(shape, 0)
  if not rows.scan(padded, shape) { return none }
  (rows.names.list(), rows.recoveries.list(), rows.responses)
}

fn read_with_care(lines: Str, monitors: List<Text>) -> (List<Text>, List<Text>, List<u64>)? {
  header = (["fault", "recovery"].map(label => Text(label)) + monitors).join(",")
  craft = sheets.read_spacecraft("{header}\n{lines}") catch _ { return none }
  responses = craft.faults.flat_map(fault => {
    (trips, quiet) = signatures.rows_of(fault.signature)
    trips + quiet
  })

  (craft.faults.map(fault => fault.name), craft.faults.map(fault => fault.recovery), responses)
}

fn monitors_named(count: Size) -> List<Text> { List.filled_by(count, at => "m{at}") }

fn cells(count: Size) -> Text {
  List.filled_by(count, at => Text([",1", ",0", ",0", ",?", ",0"][at % 5])).join("")
}

test "rows of any width are read as the careful reader reads them" {
  count = each(0, 1, 63, 64, 65, 128, 200)
  ending = each("\n", "\r\n")
  lines = "a,x{cells(count)}{ending}\n,,\n\"b, c\", y {cells(count)}{ending}é f,z{cells(count)}\n"
  expect scanned(lines, monitors_named(count)) is some((["a", "b, c", "é f"], ["x", "y", "z"], _))
  expect scanned(lines, monitors_named(count)) == read_with_care(lines, monitors_named(count))
}

test "a slip anywhere in a row is treated as the careful reader treats it" {
  slip = each("", ",", " ", "\"", "\r", "\n", "\t", "0", "2", "\u{7f}", "\u{feff}", "\u{202e}")
  count = each(0, 2, 65)
  row = "ab,xy{cells(count)}"
  for at in 0..=row.size {
    for removed in 0..=min(1, row.size - at) {
      slipped = "{row.first_bytes(at)}{slip}{row.last_bytes(row.size - at - removed)}"
      lines = "{slipped}\nnext,z{cells(count)}\n"
      expect scanned(lines, monitors_named(count)) == read_with_care(lines, monitors_named(count))
    }
  }
}
