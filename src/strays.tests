// Generated files with stages that no move leads to, for the tests of that warning.
import ./model { Pick }

// A drawing won't do, as it always begins with the same stage and lists them in order. Each move
// here is from one stage to another, and is made once or else never.
pub data Network { moves: [(Pick, Pick, Bool); 6], leads: [(Pick, u8)?; 2] }

// Returns the names of the stages in `moves`, as they first appear.
pub fn Network.stages(self) -> List<Text> {
  var stages = List<Text>()
  for (from, to, _) in @moves {
    stages.push_unique("S{from}")
    stages.push_unique("S{to}")
  }

  stages
}

pub fn Network.stage(self, pick: Pick) -> Text {
  stages = @stages()
  stages[pick % stages.size]
}

// A file can only have one `leads` line for a stage, and only if it's in a move.
fn Network.leads_lines(self) -> Map<Text, u8> {
  var lines = Map<Text, u8>()
  for line in @leads {
    (stage, count) = line else continue
    if @stages().has("S{stage}") { lines["S{stage}"] = count }
  }

  lines
}

// It ends with a stage called Stock, whose lead gives every command something to answer.
pub fn Network.text(self) -> Text {
  var text = "outcome Won\nvalue Won: 1\n"
  for (from, to, is_made) in @moves {
    text.add("S{from} -> S{to}: {if is_made { 1 } else { 0 }}\n")
  }

  for stage, count in @leads_lines() { text.add("leads {stage}: {count}\n") }
  text + "{@stage(0)} -> Won: 1\nStock -> Won: 1\nleads Stock: 1\n"
}

// Returns the warning of stray stages that a run with this start should give, if any.
pub fn Network.warning(self, start: Text?) -> Text? {
  var names = @stages().filter(stage => start != stage and not @leads_lines().has(stage))
  for (from, to, _) in @moves {
    if from != to { names.retain(stage => stage != "S{to}") }
  }

  if names.is_empty() { return none }
  "Warning: no move leads to {names.join(", ")}, so check the spelling unless leads start there."
}
