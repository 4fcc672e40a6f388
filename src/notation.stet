// Reads a funnel from the text that a person writes:
//
//     # A comment
//     Lead -> Demo: 400
//     cost Demo: 80.50
//     outcome Won
//     value Won: 1500
//     leads Demo: 40
import big { Integer }
import system
import unicode
import ./fraction { Fraction }
import ./funnel { Funnel, Move, Place, Step }
import ./spelling

const expected_lines: Text = "expected 'FROM -> TO: COUNT', 'cost STAGE: AMOUNT', 'outcome NAME', "
  + "'value OUTCOME: AMOUNT' or 'leads STAGE: COUNT'"

pub table Problem  | message: Str {
  unknown_line     | expected_lines
  bad_name         | "a name can't be blank, begin with #, or have ->, : or a control character"
  odd_arrow        | "an arrow is written ->, with a space between it and any -, < or > in a name"
  odd_line_break   | "this comment has a line break that isn't LF or CR LF, so it may hide a line"
  bad_count        | "a count is a whole number in plain digits, such as 0 or 1200"
  bad_cost         | "a cost is a number with no sign or currency, such as 80 or 2.50"
  bad_value        | "a value is a number with no sign or currency, such as 1500 or 20.50"
  second_cost      | "this name already has a cost"
  second_value     | "this outcome already has a value"
  second_leads     | "this stage already has its leads"
  second_outcome   | "this name is already an outcome"
  not_in_a_move    | "no move has this name. Check its spelling, or list a move with a count of 0"
  leaves_outcome   | "an outcome is final, so no move can leave it"
  value_of_stage   | "this name is a stage, and only an outcome can have a value"
  leads_in_outcome | "this name is an outcome, and only a stage can have leads"
  no_moves         | "there are no moves. Add a line such as 'Lead -> Won: 10'"
  no_outcomes      | "there are no outcomes. Add a line such as 'outcome Won'"
}

// `line` is none for a problem with the file as a whole.
pub data Mistake { line: Int?, problem: Problem }

pub fn Mistake.message(self) -> Text {
  if @line is some(line) { "line {line}: {@problem.message}" } else { @problem.message }
}

// A step as it's written, before its names are looked up.
pub data NamedStep { from: Text, to: Text }

type Entry = move(NamedStep, Integer) | outcome(Text) | figure(Text, Figure)

// What a line of the form `KEYWORD NAME: NUMBER` says of its name.
type Figure = cost(Fraction) | value(Fraction) | leads(Integer)

pub fn parse(text: Str) -> Funnel {
  // A funnel is accepted only if each line is blank, is a comment, or can be read.
  claim if succeeds {
    every raw in text.trim_prefix("\u{feff}").lines() {
      line = unicode.trim(raw)
      line.is_empty() or line.starts_with("#") or parse_entry(line) succeeds
    }
  }

  var entries = List<(Int, Entry)>()
  for index, raw in text.trim_prefix("\u{feff}").lines() {
    line = unicode.trim(raw)
    if line.starts_with("#") and line.chars.any(char => is_line_break(char)) {
      fail Mistake { line: index + 1, problem: :odd_line_break }
    }

    if line.is_empty() or line.starts_with("#") { continue }
    entry = parse_entry(line) catch problem { fail Mistake { line: index + 1, problem } }
    entries.push((index + 1, entry))
  }

  assemble(entries)
}

// An editor may start a new line at any of these.
fn is_line_break(char: Char) -> Bool { char is '\n'..='\r' | '\u{85}' | '\u{2028}' | '\u{2029}' }

// Reads `FROM -> TO`. If `A --> B` were allowed, it would make a new stage called "A -".
pub fn parse_step(text: Str) -> NamedStep {
  (from, some(to)) = text.cut_text("->") else fail Problem.unknown_line
  neighbors = [spelling.visible(from).bytes.last(), spelling.visible(to).bytes.first()]
  if neighbors.any(byte => byte is some('-' | '<' | '>')) { fail Problem.odd_arrow }
  NamedStep { from: parse_name(from), to: parse_name(to) }
}

// With a colon allowed, a note after a count could pass for part of a name. With a # first, the
// stage's own exits would be skipped as comments.
fn parse_name(text: Str) -> Text {
  name = unicode.trim(text)
  key = spelling.key(name)
  has_syntax = key.starts_with("#") or key.contains("->") or key.has(':')
  if key.is_empty() or has_syntax or name.chars.any(char => char.is_unsafe_to_print()) {
    fail Problem.bad_name
  }

  name
}

fn parse_count(digits: Str) -> Integer {
  count = big.Nat.parse_decimal(unicode.trim(digits), system.no_limit) else fail Problem.bad_count
  count.to_integer()
}

// An arrow always makes a move, so that a stage can be called "cost review".
fn parse_entry(line: Str) -> Entry {
  if line.contains("->") {
    (step, some(digits)) = line.cut_last(':') else fail Problem.unknown_line
    count = parse_count(digits)
    return :move(parse_step(step), count)
  }

  (first_word, some(rest)) = line.cut(' ') else fail Problem.unknown_line
  keyword = first_word.lower_ascii()
  if keyword == "outcome" { return :outcome(parse_name(rest)) }

  (name, some(number)) = rest.cut_last(':') else fail Problem.unknown_line
  figure = parse_figure(keyword, unicode.trim(number))
  :figure(parse_name(name), figure)
}

fn parse_figure(keyword: Str, number: Str) -> Figure {
  match keyword {
    "cost" => :cost(fraction.parse_decimal(number) else fail Problem.bad_cost)
    "value" => :value(fraction.parse_decimal(number) else fail Problem.bad_value)
    "leads" => :leads(parse_count(number))
    else => fail Problem.unknown_line
  }
}

// A place as the lines so far describe it. Each figure is none until its line is read.
type Draft {
  name: Text,
  is_outcome: Bool,
  is_in_a_move: Bool = false,
  cost: Fraction? = none,
  value: Fraction? = none,
  leads: Integer? = none,
}

fn Draft.set(edit self, figure: Figure) {
  match figure {
    :cost(cost) => set_once(edit @cost, cost, :second_cost)
    :value(_) if not @is_outcome => fail Problem.value_of_stage
    :value(value) => set_once(edit @value, value, :second_value)
    :leads(_) if @is_outcome => fail Problem.leads_in_outcome
    :leads(count) => set_once(edit @leads, count, :second_leads)
  }
}

fn set_once<T>(edit field: T?, take value: T, if_repeated: Problem) {
  if field is not none { fail if_repeated }
  field = value
}

fn Draft.place(self) -> Place {
  Place { name: @name, cost: @cost else fraction.zero(), value: @value, leads: @leads }
}

// The places that have been named so far. Each keeps its first spelling.
type Roster { drafts: List<Draft> = [], positions: Map<Text, Size> = Map() }

fn Roster.find(self, name: Str) -> Size? { @positions.get(spelling.key(name)) }

fn Roster.add(edit self, name: Str, is_outcome: Bool) -> Size {
  position = @drafts.size
  @positions[spelling.key(name)] = position
  @drafts.push(Draft { name, is_outcome })
  position
}

// Returns the position of a name that's in a move. If the name is new, it's a stage.
fn Roster.note_in_move(edit self, name: Str) -> Size {
  position = @find(name) else @add(name, is_outcome: false)
  @drafts[position].is_in_a_move = true
  position
}

// The lines may come in any order, so this takes the outcomes, then the moves, then the rest.
fn assemble(entries: [(Int, Entry)]) -> Funnel {
  var roster = list_outcomes(entries)
  outcome_count = roster.drafts.size
  moves = add_up_moves(edit roster, entries)
  if moves.is_empty() { fail Mistake { line: none, problem: :no_moves } }
  if outcome_count == 0 { fail Mistake { line: none, problem: :no_outcomes } }

  set_figures(edit roster, entries)
  Funnel { places: roster.drafts.map(draft => draft.place()), outcome_count, moves }
}

fn list_outcomes(entries: [(Int, Entry)]) -> Roster {
  var roster = Roster {}
  for (line, entry) in entries {
    :outcome(name) = entry else continue
    if roster.find(name) is not none { fail Mistake { line, problem: :second_outcome } }
    _ = roster.add(name, is_outcome: true)
  }

  roster
}

// Returns one move for each step, and adds the stages to the roster.
fn add_up_moves(edit roster: Roster, entries: [(Int, Entry)]) -> List<Move> {
  var counts = Map<Step, Integer>()
  for (line, entry) in entries {
    :move(named, count) = entry else continue
    step = Step { from: roster.note_in_move(named.from), to: roster.note_in_move(named.to) }
    if roster.drafts[step.from].is_outcome { fail Mistake { line, problem: :leaves_outcome } }
    edit total = counts.get_or_insert(step, Integer.from_int(0))
    total = total.add(count)
  }

  counts.map((step, count) => Move { step, count })
}

// It also refuses any line, even an outcome's, whose name is in no move.
fn set_figures(edit roster: Roster, entries: [(Int, Entry)]) {
  for (line, entry) in entries {
    (:outcome(name) | :figure(name, _)) = entry else continue
    position = roster.find(name) else fail Mistake { line, problem: :not_in_a_move }
    edit draft = roster.drafts[position]
    if not draft.is_in_a_move { fail Mistake { line, problem: :not_in_a_move } }
    if entry is :figure(_, figure) {
      draft.set(figure) catch problem { fail Mistake { line, problem } }
    }
  }
}
