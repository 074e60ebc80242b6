import ./amounts { Amount, Money }

fn cents(n: Int) -> Totals { :amounts([Amount { money: Money.units(n) }]) }

fn problems(pages: [SettledPage], was_interrupted: Bool = false) -> List<Text> {
  check(pages, was_interrupted).problems.map(problem => problem.text())
}

fn page_of(facts: Facts, brought: Totals = :absent, carried: Totals = :absent) -> SettledPage {
  SettledPage { facts, brought, carried }
}

const unnumbered = SettledPage { facts: Facts {} }

fn numbered(numbers: [Size], of: Size? = none) -> List<SettledPage> {
  numbers.map(number => page_of(Facts { number, of }))
}

test "page numbers" {
  expect check(numbered([1, 2, 3], of: 3), false) == Findings { verdict: :complete, problems: [] }
  expect problems(numbered([2, 5], of: 6))
    == ["Page 1 is missing.", "Pages 3 to 4 are missing.", "Page 6 is missing."]
  expect problems(numbered([1, 2, 2])) == ["Page 2 is out of order."]
  expect problems(numbered([1, 2], of: 1))
    == ["Page 1 says that the report has 1 page, but it has more."]
  expect problems([unnumbered, page_of(Facts { number: 2 })])
    == ["What should be page 1 has no page number."]
  expect check([unnumbered, unnumbered], false).verdict == :unchecked
}

fn carrying(carried: Totals, brought: Totals) -> List<Text> {
  problems([page_of(Facts { number: 1 }, carried: carried), page_of(Facts { number: 2 }, brought)])
}

test "carried totals" {
  expect carrying(cents(100_000), cents(100_000)) == []
  expect carrying(cents(100_000), cents(100_001))
    == ["Page 1 carries forward 1,000.00, and page 2 brings forward 1,000.01."]
  expect carrying(:absent, cents(5))
    == ["Page 1 carries forward nothing, and page 2 brings forward 0.05."]
  expect carrying(:unreadable, :unreadable).size == 1
}

test "an opening balance is fine, and a closing one needs a page that's marked as the last" {
  page = page_of(Facts { number: 1 }, brought: cents(1), carried: cents(2))
  expect problems([page]) == ["Page 1 carries a total forward, but no page follows it."]
  expect problems([SettledPage { ..page, facts: Facts { number: 1, of: 1 } }]) == []
  expect problems([SettledPage { ..page, facts: Facts { number: 1, has_end_mark: true } }]) == []
}

test "an interruption marks a report unless it had visibly ended" {
  cut_off = "Printing was cut off before the report said that it had ended."
  expect problems(numbered([1]), true) == [cut_off]
  expect problems([page_of(Facts { number: 1, of: 1, is_whole: false })], true) == [cut_off]
  expect problems(numbered([1], of: 1), true) == []
}
