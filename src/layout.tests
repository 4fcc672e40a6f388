import csv
import ./funnel { Funnel }
import ./helpers { Places, Points, percent_of }
import ./model { Drawing, Pick }
import ./notation
import ./report
import ./scores { Goal }
import ./style { Style }

// Returns what standard output gets of an answer that has no warnings.
pub fn stdout_of(answer: Answer, layout: Layout = :text) -> Text {
  :printed(text) = layout.arrange([], answer).ending else panic("the run isn't refused")
  text
}

const name_parts: List<Text> = [",", "\"", " pt", "=", "a  b", "\u{feff}", "漢"]

// Each name has the drawn parts on both sides of its own word.
fn Drawing.with_odd_names(self, parts: [(Pick, Pick); 7]) -> Funnel {
  var text = @text()
  for place in 0..@size() {
    (before, after) = parts[place]
    text = text.replace(@name(place), "{name_parts[before]}{@name(place)}{name_parts[after]}")
  }

  notation.parse(text)
}

// Fails unless the text is one table, with no blank line and as many cells in each row.
fn read_sheet(text: Str) -> List<List<Text>> {
  rows = csv.rows(text, ',')
  expect text.ends_with("\n") and text.count("\n") == rows.size
  expect rows.all(row => row.size == rows[0].size)
  rows
}

// The first table follows a report's opening sentences, and ends at a blank line or with the text.
fn first_table(text: Str) -> Text {
  "{text.split_text("\n\n").get(1)?.trim_end() else panic("it has a table")}\n"
}

test "CSV has the cells of the ordinary table, whatever the names are" (
  drawing: Drawing,
  parts: [(Pick, Pick); 7],
  start: Pick,
  wanted: Pick,
  points: Points,
  places: Places,
) {
  named = drawing.with_odd_names(parts)
  goal = Goal { start: drawing.stage(start), outcome: drawing.outcome(wanted) }
  moved = percent_of("{points}%")
  shown = Style.rounded(places)
  for answer in [report.solution(named, goal, shown), report.pipeline(named, shown)] {
    expect in_columns(read_sheet(stdout_of(answer, :csv))) == first_table(stdout_of(answer))
  }

  var ranked =
    read_sheet(stdout_of(report.steps(named, goal, moved, shown, Layout.csv.gain_unit), :csv))
  for edit row in ranked[1..] {
    row[4] = "{row[4].strip_suffix("%") else panic("a gain ends in %")} pt"
  }

  ordinary = stdout_of(report.steps(named, goal, moved, shown, Layout.text.gain_unit))
  expect in_columns(ranked) == first_table(ordinary)

  by_profit = report.profit_steps(named, moved, shown)
  if drawing.tally(drawing.model(), drawing.stages()).profit() is none {
    expect as_csv([], by_profit).ending is :refused(_)
  } else {
    expect in_columns(read_sheet(stdout_of(by_profit, :csv))) == first_table(stdout_of(by_profit))
  }
}

// The ordinary table replaces or drops some characters, and CSV doesn't, so no name may have one.
test "a name with any character is refused, or is the same one cell in both layouts" {
  for code in 0..=0x10ffff {
    char = Char.of(u32(code)) else continue
    named = notation.parse_step("A -> x{char}y") catch _ { continue }
    rows: List<List<Text>> = [[named.to]]
    expect in_columns(rows) == "x{char}y\n" and read_sheet(sheet.write(rows)) == rows
  }
}
