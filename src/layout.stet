// Lays out an answer as text or as CSV, and decides which stream gets each part of it. All that
// differs between the two is here.
import unicode
import ./sheet
import ./style

// `gain_unit` follows a gain in share. A spreadsheet would read "1 pt" as text.
pub table Layout | gain_unit: Str {
  text           | style.points_unit
  csv            | "%"
}

// The first row is the header.
pub type Table { pub readonly caption: Text, pub readonly rows: List<List<Text>> }
  claim sheet.is_table(@rows)

pub fn Table.new(take caption: Text, take rows: List<List<Text>>) -> Table {
  proved require sheet.is_table(rows)

  Table { caption, rows }
}

// `subject` is a sentence that says what the main table is about, where its cells don't.
pub data Report { subject: Text? = none, main: Table, details: Table? = none }

pub type Answer = report(Report) | no_table(sentences: Text)

// `aside` has the lines for standard error, which come first.
pub data Output { aside: List<Text> = [], ending: Ending }

// A run ends with its text for standard output, or else is refused for this reason.
pub type Ending = printed(Text) | refused(reason: Text)

pub fn Layout.arrange(self, warnings: [Text], answer: Answer) -> Output {
  match self {
    :text => as_text(warnings, answer)
    :csv => as_csv(warnings, answer)
  }
}

// Text has everything on standard output. The warnings come first, as they affect every figure.
fn as_text(warnings: [Text], answer: Answer) -> Output {
  var text = if warnings.is_empty() { "" } else { "{warnings.join("\n")}\n\n" }
  match answer {
    :report(report) => {
      if report.subject is some(subject) { text.add("{subject}\n") }
      text.add(captioned(report.main))
      if report.details is some(details) { text.add("\n{captioned(details)}") }
    }
    :no_table(sentences) => text.add("{sentences}\n")
  }

  Output { ending: :printed(text) }
}

// CSV keeps the main table's rows, and drops its caption and the details. The warnings and the
// subject go to standard error, so that they're seen but not saved. With no table, there's nothing
// to save, so the run is refused.
fn as_csv(warnings: [Text], answer: Answer) -> Output {
  var aside = copy warnings
  match answer {
    :report(report) => {
      if report.subject is some(subject) { aside.push(subject) }
      Output { aside, ending: :printed(sheet.write(report.main.rows)) }
    }
    :no_table(sentences) => Output { aside, ending: :refused(sentences) }
  }
}

fn captioned(table: Table) -> Text { "{table.caption}\n\n{in_columns(table.rows)}" }

// The first column has names, and the rest have figures.
fn in_columns(rows: [List<Text>]) -> Text {
  alignments =
    List<unicode.Align>.filled_by(rows[0].size, at => if at == 0 { :left } else { :right })
  unicode.format_table(rows, alignments)
}
