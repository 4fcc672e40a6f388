// Short ways to write the inputs that several modules' tests need.
import big { Integer }
import ./funnel { Funnel }
import ./notation
import ./percent { Percent }

// Reads lines such as `A -> B: 1; B -> Won: 2`. The one outcome, Won, is place 0, and the stages
// are numbered from 1 as they appear.
pub fn funnel_of(lines: Str) -> Funnel { notation.parse("outcome Won\n{lines.replace(";", "\n")}") }

pub fn integers(numbers: [Int]) -> List<Integer> { numbers.map(number => Integer.from_int(number)) }

// What a user might give to --by and --places.
pub type Points = Int where 0 <= it <= 100
pub type Places = Int where 0 <= it <= 3

pub fn percent_of(text: Str) -> Percent {
  Percent.read(text) else panic("{text} is from 0% to 100%")
}
