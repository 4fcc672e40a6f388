// Writes a table as comma-separated values. The csv library's writers won't do: one changes a name
// that looks like a formula, and both quote one that begins with a byte-order mark.

// No cell has a line break, since no name can.
pub fn write(rows: [List<Text>]) -> Text {
  var text = ""
  for row in rows {
    text.add(row.map(cell => escape(cell)).join(","))
    text.add("\n")
  }

  text
}

fn escape(cell: Str) -> Text {
  if cell.has(',') or cell.has('"') { "\"{cell.replace("\"", "\"\"")}\"" } else { cell }
}
