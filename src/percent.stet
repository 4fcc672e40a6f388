// A percentage on the command line.
import ./fraction { Fraction }

// `share` is a fraction of one.
pub type Percent { pub readonly share: Fraction, written: Text }

pub fn one_point() -> Percent { Percent { share: fraction.ratio(1, 100), written: "1%" } }

// The sign is required, since 0.5 could mean a half or a half of one percent.
pub Percent is Shown, FromText {
  misfit = "must be a percentage from 0% to 100%, such as 12.5%"

  fn text(self) -> Text { @written }

  fn read(text: Str) -> Percent? {
    number = try fraction.parse_decimal(try text.strip_suffix("%"))
    share = number.mul(fraction.ratio(1, 100))
    if share.is_from_zero_to_one() { Percent { share, written: text } } else { none }
  }
}

expect Percent.read("12.5%")?.share.exact_text() == "1/8"
expect Percent.read("100%")?.share.exact_text() == "1"
expect Percent.read(each("0.5", "%", "-1%", "100.01%")) is none
