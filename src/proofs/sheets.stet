// A strict reader of comma-separated values, for claims only, and what it makes of a written cell.

// Where the reader is in a cell. At `quote`, it has met a double quote inside a quoted cell, which
// ends the cell unless a second one follows.
pub type Mode = start | bare | quoted | quote | broken

// The finished rows, the finished cells of the next one, and its next cell so far.
pub spec data Reading {
  rows: List<List<List<u8>>>,
  row: List<List<u8>>,
  cell: List<u8>,
  mode: Mode,
}

// The reader is at the start of a cell.
pub spec fn between(rows: [List<List<u8>>], row: [List<u8>]) -> Reading {
  Reading { rows, row, cell: [], mode: :start }
}

spec fn Reading.with_byte(self, byte: u8) -> Reading {
  longer = @cell + [byte]
  match @mode {
    :broken => self
    :quoted if byte == '"' => Reading { ..self, mode: :quote }
    :quoted => Reading { ..self, cell: longer }
    _ if byte == ',' => between(@rows, @row + [@cell])
    _ if byte == '\n' => between(@rows + [@row + [@cell]], [])
    :start if byte == '"' => Reading { ..self, mode: :quoted }
    :quote if byte == '"' => Reading { ..self, cell: longer, mode: :quoted }
    :start | :bare if byte != '"' and byte != '\r' => Reading { ..self, cell: longer, mode: :bare }
    else => Reading { ..self, mode: :broken }
  }
}

pub spec fn Reading.after(self, text: [u8]) -> Reading {
  last = text.last() else return self
  @after(text[..text.size - 1]).with_byte(last)
}

pub spec fn cells_of(row: [Text]) -> List<List<u8>> { row.map(cell => cell.bytes) }

// The text has just these rows and cells, and each row ends with a line feed.
pub spec fn reads_as(text: [u8], rows: [List<Text>]) -> Bool {
  between([], []).after(text) == between(rows.map(row => cells_of(row)), [])
}

pub spec fn is_one_line(cell: [u8]) -> Bool { not cell.has('\n') and not cell.has('\r') }

pub spec fn escaped(cell: [u8]) -> List<u8> {
  if cell.has(',') or cell.has('"') {
    ['"'] + cell.replace(['"'], ['"', '"']) + ['"']
  } else {
    cell
  }
}

pub proof fn reads_in_turn(from: Reading, first: [u8], second: [u8]) {
  claim from.after(first + second) == from.after(first).after(second)

  if not second.is_empty() { reads_in_turn(from, first, second[..second.size - 1]) }
}

proof fn reads_bare(from: Reading, cell: [u8]) {
  require from.mode is :start, is_one_line(cell), not cell.has(','), not cell.has('"')
  claim from.after(cell) == Reading {
    ..from,
    cell: from.cell + cell,
    mode: if cell.is_empty() { :start } else { :bare },
  }

  if not cell.is_empty() { reads_bare(from, cell[..cell.size - 1]) }
}

proof fn reads_up_to_quote(from: Reading, part: [u8]) {
  require from.mode is :quoted, not part.has('"')
  claim from.after(part) == Reading { ..from, cell: from.cell + part }

  if not part.is_empty() { reads_up_to_quote(from, part[..part.size - 1]) }
}

proof fn reads_doubled(from: Reading, part: [u8]) {
  require from.mode is :quoted
  decreases part.size
  claim from.after(part.replace(['"'], ['"', '"'])) == Reading { ..from, cell: from.cell + part }

  if part.find_bytes(['"']) is some(at) {
    reads_up_to_quote(from, part[..at])
    reads_in_turn(from, part[..at], ['"', '"'])
    next = Reading { ..from, cell: from.cell + part[..at] + ['"'] }
    reads_in_turn(from, part[..at] + ['"', '"'], part[at + 1..].replace(['"'], ['"', '"']))
    reads_doubled(next, part[at + 1..])
    prove part == part[..at] + ['"'] + part[at + 1..]
  } else {
    reads_up_to_quote(from, part)
  }
}

// The reader has this cell, and a comma or a line feed would end it.
pub spec fn Reading.ends_with(self, rows: [List<List<u8>>], row: [List<u8>], cell: [u8]) -> Bool {
  @rows == rows and @row == row and @cell == cell and @mode is :start | :bare | :quote
}

pub proof fn reads_cell(rows: [List<List<u8>>], row: [List<u8>], cell: [u8]) {
  require is_one_line(cell)
  claim between(rows, row).after(escaped(cell)).ends_with(rows, row, cell)

  from = between(rows, row)
  if cell.has(',') or cell.has('"') {
    doubled = cell.replace(['"'], ['"', '"'])
    reads_doubled(from.after(['"']), cell)
    reads_in_turn(from, ['"'], doubled)
  } else {
    reads_bare(from, cell)
  }
}

pub spec fn joined(row: [Text]) -> List<u8> {
  last = row.last() else return []
  if row.size == 1 { return escaped(last.bytes) }
  joined(row[..row.size - 1]) + [','] + escaped(last.bytes)
}

proof fn reads_cells(rows: [List<List<u8>>], row: [Text]) {
  require row.size > 0, every cell in row { is_one_line(cell.bytes) }
  claim between(rows, [])
    .after(joined(row))
    .ends_with(rows, cells_of(row[..row.size - 1]), row[row.size - 1].bytes)

  earlier = row[..row.size - 1]
  last = row[row.size - 1].bytes
  reads_cell(rows, cells_of(earlier), last)
  if row.size > 1 {
    reads_cells(rows, earlier)
    reads_in_turn(between(rows, []), joined(earlier) + [','], escaped(last))
  }
}

pub proof fn reads_row(rows: [List<List<u8>>], row: [Text]) {
  claim if row.size > 0 and every cell in row { is_one_line(cell.bytes) } {
    between(rows, []).after(joined(row) + ['\n']) == between(rows + [cells_of(row)], [])
  }

  if row.size > 0 and every cell in row { is_one_line(cell.bytes) } { reads_cells(rows, row) }
}
