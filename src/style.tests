import ./fraction { ratio }
import ./notation
import ./outlook { Outlook }
import ./percent { Percent }

const usual: Style = :rounded(2)

expect usual.number(ratio(1, 8)) == "0.13"
expect usual.number(ratio(-1, 20)) == "-0.05"
expect usual.number(ratio(-1, 8)) == "-0.13"
expect usual.number(ratio(-1, 1000)) == "-0.00"
expect usual.number(ratio(0, 1)) == "0.00"
expect Style.rounded(0).number(ratio(-1, 3)) == "-0"
expect Style.rounded(0).number(ratio(2469, 2)) == "1235"
expect usual.percent(ratio(1, 3)) == "33.33%"
expect usual.percent(ratio(1, 3), :ceiling) == "33.34%"
expect Style.exact.percent(ratio(2, 6)) == "1/3"

expect usual.change(ratio(1, 80)) == "+1.25 pt"
expect usual.change(ratio(-1, 1_000_000)) == "-0.00 pt"
expect usual.change(ratio(0, 1)) == "0.00 pt"
expect usual.change(ratio(1, 80), "%") == "+1.25%"
expect Style.exact.change(ratio(-1, 80)) == "-1/80"

expect usual.gain(ratio(1, 1000)) == "+0.00"
expect usual.gain(ratio(0, 1)) == "0.00"
expect Style.exact.gain(ratio(2, 6)) == "+1/3"

fn shares_of(won: Int, lost: Int, stuck: Int) -> Shares {
  text = "outcome Won\noutcome Lost\nA -> Won: {won}\nA -> Lost: {lost}\nA -> B: {stuck}"
  Outlook.from_stage(notation.parse(text), 2).shares
}

fn shown(style: Style, won: Int, lost: Int, stuck: Int) -> List<Text> {
  style.shares(shares_of(won, lost, stuck))
}

expect shown(usual, 1, 1, 1) == ["33.34%", "33.33%", "33.33%"]
expect shown(usual, 1, 2, 0) == ["33.33%", "66.67%", "0.00%"]
expect shown(:rounded(0), 1, 1, 4) == ["17%", "17%", "66%"]
expect shown(:exact, 1, 1, 4) == ["1/6", "1/6", "2/3"]

test "the printed percentages add up to 100" (won: u32, lost: u32, stuck: u32) {
  printed = shown(usual, won, lost, stuck).map(cell => cell.trim_suffix("%").replace(".", ""))
  expect printed.sum(digits => digits.to_int() else panic("it's a number")) == 100_00
}

expect usual.expected(shares_of(1, 1, 1), Integer.from_int(2)) == ["0.67", "0.67", "0.66"]
expect usual.expected(shares_of(1, 2, 0), Integer.from_int(10)) == ["3.33", "6.67", "0.00"]
expect Style.rounded(0).expected(shares_of(0, 1, 1), Integer.from_int(3)) == ["0", "2", "1"]
expect Style.exact.expected(shares_of(1, 1, 4), Integer.from_int(3)) == ["1/2", "1/2", "2"]

type Places = Int where 0 <= it <= 255

test "a printed percentage reads back as the share that the claims are about" (
  taken: u32,
  others: u32,
  places: Places,
  rounding: Round,
) {
  share = ratio(taken, max(Int(taken) + others, 1))
  style = Style.rounded(places)
  read = Percent.read(style.percent(share, rounding)) else panic("it's from 0% to 100%")
  expect read.share.compare(style.as_printed(share, rounding)) == 0
}
