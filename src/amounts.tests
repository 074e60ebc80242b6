fn shown(text: Str) -> Text? {
  (try read_all(text.words().list())).map(amount => amount.text()).join(" | ")
}

expect shown("1,234.56 $0.07 .50 12 1.234,56 1'000.00")
  == "1,234.56 | 0.07 | 0.50 | 12.00 | 1,234.56 | 1,000.00"

expect shown("-5.00 5.00- (£5.00) ( 5.00 ) 6.00") == "-5.00 | -5.00 | -5.00 | -5.00 | 6.00"
expect shown("- 5.00 6.00 -") == "-5.00 | -6.00"
expect shown("5.00CR 5.00 CR 5.00 DR EUR 5.00") == "5.00 CR | 5.00 CR | 5.00 DR | 5.00"
expect shown("DR 5.00 CR. 6.00 7.00") == "5.00 DR | 6.00 CR | 7.00"
expect shown("FUND C 5.00 DR 6.00 CR") == "5.00 DR | 6.00 CR"
expect shown("DR 5.00CR") is none
expect shown("5.00 OD CR") is none and shown("5.00CR OD") is none

test "what has digits but isn't an amount can't be read" {
  expect shown(each("12.5", "1O0.00", "1,23.00", "06.01.27", "5.00X", "X5.00", "1.2345")) is none
}

test "the largest amount is exact, and a larger one is refused" {
  expect shown("92,233,720,368,547,758.07") == "92,233,720,368,547,758.07"
  expect shown("92,233,720,368,547,758.08") is none
  expect shown("999999999999999999999999.00") is none
}

expect is_money("0.00") and not is_money("4010") and not is_money("V1.02")

test "every amount reads back to the cent" (cents: Int, side: Side) {
  if cents == Int.min_value() { return }  // Its digits are one past the largest amount.
  amount = Amount { money: Money.units(cents), side }
  expect read_all(amount.text().words().list()) == [amount]
}

test "no words cause a panic" (words: List<Text>) { _ = read_all(words.map(word => word[..])) }
