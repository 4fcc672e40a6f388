import csv

expect write([["From", "Won"], ["Sales demo", "+0.23%"]]) == "From,Won\nSales demo,+0.23%\n"

expect escape("Fair, Berlin") == `"Fair, Berlin"`
expect escape(`The "cold" list`) == `"The ""cold"" list"`
expect escape(`"`) == `""""`

test "no other cell is quoted or changed" {
  cell = each("-", "-0.00", "endless loss", "=1+1", "@home", "it's", "a;b", "“a”", "\u{feff}Lead")
  expect escape(cell) == cell
}

type Piece = Int where 0 <= it <= 6
const pieces: List<Text> = [",", "\"", " ", "a", "é", "\\", "="]

test "the csv library reads back the same cells" (drawn: List<[List<Piece>; 3]>) {
  rows = drawn.map(row => row.map(cell => cell.map(piece => pieces[piece]).join("")))
  expect csv.rows(write(rows), ',') == rows
}
