expect ratio(1, 6).add(ratio(1, 3)).exact_text() == "1/2"
expect ratio(1, 6).sub(ratio(1, 2)).exact_text() == "-1/3"
expect ratio(2, 3).mul(ratio(9, 2)).exact_text() == "3"
expect ratio(0, 7).exact_text() == "0"
expect ratio(1, 2).over(ratio(3, 4))?.exact_text() == "2/3"
expect one().over(zero()) is none
expect ratio(2, 4).compare(ratio(1, 2)) == 0

expect parse_decimal("12")?.exact_text() == "12"
expect parse_decimal("2.50")?.exact_text() == "5/2"
expect parse_decimal(".1")?.exact_text() == "1/10"
expect parse_decimal("18446744073709551616.5")?.exact_text() == "36893488147419103233/2"
expect parse_decimal(each("", ".", "-1", "+1", "1,5", "1.2.3", "1e3", "1. 5", "$4")) is none

test "lowest terms keep the value" (numerator: Int, denominator: u32) {
  value = ratio(numerator, Int(denominator) + 1)
  expect value.in_lowest_terms().compare(value) == 0
}
