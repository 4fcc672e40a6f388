// Short ways to write the inputs that several modules' tests need.
import ./percent { Percent }

// What a user might give to --by and --places.
pub type Points = Int where 0 <= it <= 100
pub type Places = Int where 0 <= it <= 3

pub fn percent_of(text: Str) -> Percent {
  Percent.read(text) else panic("{text} is from 0% to 100%")
}
