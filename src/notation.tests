import random
import tasks
import ./model { Drawing }

const sample = "# Spring\nLead -> Demo: 40\ncost Demo: 2.50\n\nDemo -> Won: 7\noutcome Won\n"

fn moves_of(text: Str) -> List<Text> {
  read = parse(text)
  read.moves.map(move => "{read.name(move.step.from)}>{read.name(move.step.to)}={move.count}")
}

fn mistake_in(text: Str) -> Mistake? {
  _ = parse(text) catch mistake { return mistake }
  none
}

test "reads moves, costs and outcomes in any order" {
  read = parse(sample)
  expect read.outcome_count == 1
  expect read.places.map(place => "{place.name} {place.cost.exact_text()}")
    == ["Won 0", "Lead 0", "Demo 5/2"]
  expect moves_of(sample) == ["Lead>Demo=40", "Demo>Won=7"]
  expect read.find(" DEMO") == 2 and read.find("Dem") is none
}

test "reads values and leads, and tells 0 from no line" {
  read = parse("Value won: 20.50\nLEADS demo : 0\n{sample}")
  expect read.places.map(place => place.value?.exact_text() else "none") == ["41/2", "none", "none"]
  expect read.places.map(place => place.leads?.decimal() else "none") == ["none", "none", "0"]
}

test "a line with an arrow is a move, even after value or leads" {
  expect moves_of("outcome Won\nleads in -> value check: 3\nvalue check -> Won: 1")
    == ["leads in>value check=3", "value check>Won=1"]
}

test "a second cost, value or leads line is refused, even after one of 0" {
  expect mistake_in("{sample}cost Won: 0\ncost won: 0")
    == Mistake { line: 8, problem: :second_cost }
  expect mistake_in("{sample}value Won: 0\nvalue won: 0")
    == Mistake { line: 8, problem: :second_value }
  expect mistake_in("{sample}leads Demo: 0\nleads demo: 0")
    == Mistake { line: 8, problem: :second_leads }
}

test "a repeated move is added up, whatever the case of its names" {
  expect moves_of("outcome Won\nÉté -> Won: 1\n été->WON:18446744073709551615 ")
    == ["Été>Won=18446744073709551616"]
}

test "names that look the same are one stage" {
  twin = each("\u{feff}Sales call", "Sales call\u{200b}", "Sales\u{a0}call", "Sales  call")
  text = "outcome Won\nSales call -> Won: 1\n{twin} -> Lost: 9"
  expect moves_of(text) == ["Sales call>Won=1", "Sales call>Lost=9"]
  expect parse(text).find(twin) == 1
}

test "accepts a file from Windows" {
  expect moves_of("\u{feff}Outcome Won\r\nLead -> Won: 1\r\n") == ["Lead>Won=1"]
}

test "a name may have a keyword or a hash in it" {
  expect moves_of("outcome Won\ncost review -> Call #2: 3\nCall #2 -> Won: 0")
    == ["cost review>Call #2=3", "Call #2>Won=0"]
}

test "a name may have part of an arrow at its edge, if a space sets it apart" {
  expect moves_of("outcome >50 seats\nGrade A- -> >50 seats: 3") == ["Grade A->>50 seats=3"]
}

test "part of an arrow belongs to a name exactly if a space sets it apart" {
  piece = each("-", "<", ">")
  gap = each("", "\u{200b}", " ", "\u{a0}")
  for step in ["Lead {piece}{gap}-> Demo", "Lead ->{gap}{piece} Demo"] {
    expect mistake_in("{sample}{step}: 4")?.problem
      == if gap is " " | "\u{a0}" { none } else { some(Problem.odd_arrow) }
  }
}

test "a bad line is refused, by its number" {
  cases: List<(Text, Problem)> = [
    ("Lead", :unknown_line),
    ("Lead Demo: 4", :unknown_line),
    ("Lead -> Demo", :unknown_line),
    ("cost Lead", :unknown_line),
    ("-> Demo: 4", :bad_name),
    ("Lead -> Demo -> Won: 4", :bad_name),
    ("Le\u{1b}ad -> Demo: 4", :bad_name),
    ("Lead -> Demo: 4 # week: 3", :bad_name),
    ("Lead -> #1 call: 4", :bad_name),
    ("\u{feff}# Lead -> Demo: 4", :bad_name),
    ("\u{200b} -> Demo: 4", :bad_name),
    ("Lead --> Demo: 4", :odd_arrow),
    ("Lead <-> Demo: 4", :odd_arrow),
    ("Lead ->> Demo: 4", :odd_arrow),
    ("Lead >-> Demo: 4", :odd_arrow),
    ("Lead ->- Demo: 4", :odd_arrow),
    ("# Summer\rLead -> Demo: 4", :odd_line_break),
    ("# Summer\u{2028}Lead -> Demo: 4", :odd_line_break),
    ("Lead -> Demo:", :bad_count),
    ("Lead -> Demo: -4", :bad_count),
    ("Lead -> Demo: 1.5", :bad_count),
    ("Lead -> Demo: 1,200", :bad_count),
    ("cost Lead: -1", :bad_cost),
    ("cost : -1", :bad_cost),
    ("cost demo: 3", :second_cost),
    ("outcome won", :second_outcome),
    ("cost Dmeo: 3", :not_in_a_move),
    ("outcome Lost", :not_in_a_move),
    ("Won -> Lead: 0", :leaves_outcome),
    ("value Won", :unknown_line),
    ("value Won: -1", :bad_value),
    ("value Won: $5", :bad_value),
    ("value : 5", :bad_name),
    ("value Demo: 5", :value_of_stage),
    ("value Wno: 5", :not_in_a_move),
    ("leads Demo", :unknown_line),
    ("leads Demo: -1", :bad_count),
    ("leads Demo: 1.5", :bad_count),
    ("leads : 5", :bad_name),
    ("leads Won: 0", :leads_in_outcome),
    ("leads Dmeo: 5", :not_in_a_move),
  ]

  for (line, problem) in cases {
    expect mistake_in(sample + line) == Mistake { line: 7, problem }
  }
}

expect mistake_in(each("", "outcome Won")) == Mistake { line: none, problem: :no_moves }
expect mistake_in("Lead -> Won: 1") == Mistake { line: none, problem: :no_outcomes }

test "every line counts, in any order and among comments" (drawing: Drawing, seed: u64) {
  var lines = drawing.text().lines().map(line => "{line}") + ["", " # A -> B: 1", "#"]
  var rng = random.new(seed)
  rng.shuffle(edit lines)
  read = parse(lines.join("\n"))
  expect read.places.size == drawing.size() and read.outcome_count == drawing.outcome_count

  found =
    List.filled_by(drawing.size(), place => read.find(drawing.name(place)) else panic("it's named"))
  plain = drawing.model()
  for from in 0..drawing.size() {
    expect read.is_outcome(found[from]) == (from < drawing.outcome_count)
    expect read.places[found[from]].cost.compare(plain.costs[from]) == 0
    expect read.places[found[from]].value?.exact_text() == drawing.value_of(from)?.exact_text()
    expect read.places[found[from]].leads == drawing.leads_in(from)
    for to in 0..drawing.size() {
      var left = Integer.from_int(0)
      for (source, end, count) in drawing.listed_moves() {
        if source == from and end == to { left = left.add(count) }
      }

      for move in read.moves {
        if move.step == Step { from: found[from], to: found[to] } { left = left.sub(move.count) }
      }

      expect left.is_zero()
    }
  }
}

// Every invisible character, apart from the tags that tell one flag from another.
fn invisible_chars() -> List<Char> {
  bounds = unicode.property_ranges("Default_Ignorable_Code_Point") else panic("it's a property")
  var chars = List<Char>()
  for range in bounds.chunks(2) {
    for code in range[0]..=range[1] {
      if not 0xe0020 <= code <= 0xe007f { chars.push(Char.of(u32(code)) else panic("it's a Char")) }
    }
  }

  chars
}

// Lists a funnel's figures without its names.
fn figures_of(text: Str) -> List<Text> {
  read = parse(text)
  read.moves.map(move => "{move.step.from}>{move.step.to}={move.count}")
    + read.places.map(place => place.cost.exact_text())
}

const wordy = """
  outcome Closed won
  # New lead -> Closed won: 5
  New lead -> Sales call: 4
  Sales call -> New lead: 3
  Sales call -> Closed won: 2
  cost Sales call: 10
  """

test "a character that can't be seen never changes the figures" (pick: u16) {
  chars = invisible_chars()
  for hidden in [chars[Int(pick) % chars.size], '\u{ad}', '\u{200b}', '\u{feff}'] {
    for at in 0..=wordy.size {
      figures = figures_of("{wordy[..at]}{hidden}{wordy[at..]}") catch _ { continue }
      expect figures == figures_of(wordy)
    }
  }
}

test "the kind and number of spaces in a name never change the figures" {
  space = each(" ", "\u{a0}", "\u{2003}", "\u{2009}", "\u{202f}", "\u{3000}")
  gap = space + each("", " ", "\u{200b}", "\u{200b} ")
  for at in 0..wordy.size {
    if [" won", " lead", " call"].any(word => wordy[at..].starts_with(word)) {
      expect figures_of("{wordy[..at]}{gap}{wordy[at + 1..]}") == figures_of(wordy)
    }
  }
}

test "damaged input is read or refused" (position: u16, new_byte: u8?) {
  var input = copy sample.bytes
  index = Int(position) % input.size
  if new_byte is some(byte) { input[index] = byte } else { input.truncate(index) }
  _ = tasks.isolated(
    limits: tasks.Limits { cpu: :total(1s), memory: 1 << 28 },
    () => mistake_in(input.utf8_lossy()),
  )
}
