// Writes a table as comma-separated values. The csv library's writers won't do: one changes a name
// that looks like a formula, and both quote one that begins with a byte-order mark.
import ./proofs/sheets { between, cells_of, is_one_line, reads_as }

// No cell has a line break, since no name can.
pub fn write(rows: [List<Text>]) -> Text {
  // There's a header, and every row has as many cells.
  proved require is_table(rows)

  // A reader gets back just these rows and cells, whatever commas and quotes they have.
  claim if every row in rows {
    every cell in row { is_one_line(cell.bytes) }
  } {
    reads_as(result.bytes, rows)
  }

  var text = ""
  for at, row in rows {
    // The text so far reads as the earlier rows, and this line adds one more.
    spec done = rows[..at].map(earlier => cells_of(earlier))
    line = write_row(row)
    proof sheets.reads_row(done, row)
    proof sheets.reads_in_turn(between([], []), text.bytes, line.bytes)
    prove rows[..at + 1].map(earlier => cells_of(earlier)) == done + [cells_of(row)]
    text.add(line)
  }

  text
}

pub spec fn is_table(rows: [List<Text>]) -> Bool {
  rows.size > 0 and rows[0].size > 1 and every row in rows { row.size == rows[0].size }
}

fn write_row(row: [Text]) -> Text {
  claim result.bytes == sheets.joined(row) + ['\n']

  var line = ""
  for at, cell in row {
    if at > 0 { line.add(",") }
    line.add(escape(cell))
  }

  line + "\n"
}

fn escape(cell: Str) -> Text {
  claim result.bytes == sheets.escaped(cell.bytes)

  if cell.has(',') or cell.has('"') { "\"{cell.replace("\"", "\"\"")}\"" } else { cell }
}
