// Reads a funnel from the text that a person writes:
//
//     # A comment
//     Lead -> Demo: 400
//     cost Demo: 80.50
//     outcome Won
//     value Won: 1500
//     leads Demo: 40
import big { Integer }
import system
import unicode
import ./fraction { Fraction }
import ./funnel { Funnel, Move, Place, Step }
import ./spelling

const expected_lines: Text = "expected 'FROM -> TO: COUNT', 'cost STAGE: AMOUNT', 'outcome NAME', "
  + "'value OUTCOME: AMOUNT' or 'leads STAGE: COUNT'"

pub table Problem  | message: Str {
  unknown_line     | expected_lines
  bad_name         | "a name can't be blank, begin with #, or have ->, : or a control character"
  odd_arrow        | "an arrow is written ->, with a space between it and any -, < or > in a name"
  odd_line_break   | "this comment has a line break that isn't LF or CR LF, so it may hide a line"
  bad_count        | "a count is a whole number in plain digits, such as 0 or 1200"
  bad_cost         | "a cost is a number with no sign or currency, such as 80 or 2.50"
  bad_value        | "a value is a number with no sign or currency, such as 1500 or 20.50"
  second_cost      | "this name already has a cost"
  second_value     | "this outcome already has a value"
  second_leads     | "this stage already has its leads"
  second_outcome   | "this name is already an outcome"
  not_in_a_move    | "no move has this name. Check its spelling, or list a move with a count of 0"
  leaves_outcome   | "an outcome is final, so no move can leave it"
  value_of_stage   | "this name is a stage, and only an outcome can have a value"
  leads_in_outcome | "this name is an outcome, and only a stage can have leads"
  no_moves         | "there are no moves. Add a line such as 'Lead -> Won: 10'"
  no_outcomes      | "there are no outcomes. Add a line such as 'outcome Won'"
}

// `line` is none for a problem with the file as a whole.
pub data Mistake { line: Int?, problem: Problem }

pub fn Mistake.message(self) -> Text {
  if @line is some(line) { "line {line}: {@problem.message}" } else { @problem.message }
}

// A step as it's written, before its names are looked up.
pub data NamedStep { from: Text, to: Text }

type Entry =
  | move(NamedStep, Integer)
  | cost(Text, Fraction)
  | outcome(Text)
  | value(Text, Fraction)
  | leads(Text, Integer)

pub fn parse(text: Str) -> Funnel {
  // A funnel is accepted only if each line is blank, is a comment, or can be read.
  claim if succeeds {
    every raw in text.trim_prefix("\u{feff}").lines() {
      line = unicode.trim(raw)
      line.is_empty() or line.starts_with("#") or parse_entry(line) succeeds
    }
  }

  var entries = List<(Int, Entry)>()
  for index, raw in text.trim_prefix("\u{feff}").lines() {
    line = unicode.trim(raw)
    if line.starts_with("#") and line.chars.any(char => is_line_break(char)) {
      fail Mistake { line: index + 1, problem: :odd_line_break }
    }

    if line.is_empty() or line.starts_with("#") { continue }
    entry = parse_entry(line) catch problem { fail Mistake { line: index + 1, problem } }
    entries.push((index + 1, entry))
  }

  assemble(entries)
}

// An editor may start a new line at any of these.
fn is_line_break(char: Char) -> Bool { char is '\n'..='\r' | '\u{85}' | '\u{2028}' | '\u{2029}' }

// Reads `FROM -> TO`. If `A --> B` were allowed, it would make a new stage called "A -".
pub fn parse_step(text: Str) -> NamedStep {
  (from, some(to)) = text.cut_text("->") else fail Problem.unknown_line
  neighbors = [spelling.visible(from).bytes.last(), spelling.visible(to).bytes.first()]
  if neighbors.any(byte => byte is some('-' | '<' | '>')) { fail Problem.odd_arrow }
  NamedStep { from: parse_name(from), to: parse_name(to) }
}

// With a colon allowed, a note after a count could pass for part of a name. With a # first, the
// stage's own exits would be skipped as comments.
fn parse_name(text: Str) -> Text {
  name = unicode.trim(text)
  key = spelling.key(name)
  has_syntax = key.starts_with("#") or key.contains("->") or key.has(':')
  if key.is_empty() or has_syntax or name.chars.any(char => char.is_unsafe_to_print()) {
    fail Problem.bad_name
  }

  name
}

fn parse_count(digits: Str) -> Integer {
  count = big.Nat.parse_decimal(unicode.trim(digits), system.no_limit) else fail Problem.bad_count
  count.to_integer()
}

// An arrow always makes a move, so that a stage can be called "cost review".
fn parse_entry(line: Str) -> Entry {
  if line.contains("->") {
    (step, some(digits)) = line.cut_last(':') else fail Problem.unknown_line
    count = parse_count(digits)
    return :move(parse_step(step), count)
  }

  (keyword, some(rest)) = line.cut(' ') else fail Problem.unknown_line
  match keyword.lower_ascii() {
    "outcome" => :outcome(parse_name(rest))
    "cost" => {
      (name, some(amount)) = rest.cut_last(':') else fail Problem.unknown_line
      cost = fraction.parse_decimal(unicode.trim(amount)) else fail Problem.bad_cost
      :cost(parse_name(name), cost)
    }
    "value" => {
      (name, some(amount)) = rest.cut_last(':') else fail Problem.unknown_line
      value = fraction.parse_decimal(unicode.trim(amount)) else fail Problem.bad_value
      :value(parse_name(name), value)
    }
    "leads" => {
      (name, some(digits)) = rest.cut_last(':') else fail Problem.unknown_line
      count = parse_count(digits)
      :leads(parse_name(name), count)
    }
    else => fail Problem.unknown_line
  }
}

// The places that have been named so far. Each keeps its first spelling.
type Roster { places: List<Place> = [], positions: Map<Text, Size> = Map() }

fn Roster.find(self, name: Str) -> Size? { @positions.get(spelling.key(name)) }

fn Roster.find_or_add(edit self, name: Str) -> Size {
  if @find(name) is some(position) { return position }
  position = @places.size
  @positions[spelling.key(name)] = position
  @places.push(Place { name, cost: fraction.zero() })
  position
}

// The lines may come in any order, so this takes the outcomes, then the moves, then the rest.
fn assemble(entries: [(Int, Entry)]) -> Funnel {
  var roster = Roster {}
  for (line, entry) in entries {
    :outcome(name) = entry else continue
    if roster.find(name) is not none { fail Mistake { line, problem: :second_outcome } }
    _ = roster.find_or_add(name)
  }

  outcome_count = roster.places.size
  var counts = Map<Step, Integer>(), in_a_move = Set<Size>()
  for (line, entry) in entries {
    :move(named, count) = entry else continue
    step = Step { from: roster.find_or_add(named.from), to: roster.find_or_add(named.to) }
    if step.from < outcome_count { fail Mistake { line, problem: :leaves_outcome } }
    edit total = counts.get_or_insert(step, Integer.from_int(0))
    total = total.add(count)
    in_a_move.extend([step.from, step.to])
  }

  if counts.is_empty() { fail Mistake { line: none, problem: :no_moves } }
  if outcome_count == 0 { fail Mistake { line: none, problem: :no_outcomes } }

  var has_cost = Set<Size>()
  for (line, entry) in entries {
    (:outcome(name) | :cost(name, _) | :value(name, _) | :leads(name, _)) = entry else continue
    place = roster.find(name) else fail Mistake { line, problem: :not_in_a_move }
    if not in_a_move.has(place) { fail Mistake { line, problem: :not_in_a_move } }
    edit named = roster.places[place]
    match entry {
      :cost(_, cost) => {
        if not has_cost.add(place) { fail Mistake { line, problem: :second_cost } }
        named.cost = cost
      }
      :value(_, value) => {
        if place >= outcome_count { fail Mistake { line, problem: :value_of_stage } }
        if named.value is not none { fail Mistake { line, problem: :second_value } }
        named.value = value
      }
      :leads(_, count) => {
        if place < outcome_count { fail Mistake { line, problem: :leads_in_outcome } }
        if named.leads is not none { fail Mistake { line, problem: :second_leads } }
        named.leads = count
      }
      :outcome(_) | :move(_, _) => {}
    }
  }

  Funnel {
    places: roster.places,
    outcome_count,
    moves: counts.map((step, count) => Move { step, count }),
  }
}
