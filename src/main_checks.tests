// Whole sessions, for the promises and carried totals that mark a report.
import server/scenarios
import ./samples { paper }
import ./sessions { text_of, with_filed }

with scenarios

test "a report that stops at a promise of more is incomplete" {
  with_filed(
    [paper(["DAY BOOK   PAGE 1 / Pens 1.00 / Continued on page 2"])],
    ["day-book/0001-INCOMPLETE"],
    () => {
      expect text_of("day-book/0001-INCOMPLETE").lines()[1]
        == "*** Page 1 promises another page, but no page follows it."
    },
  )
}

const promises: List<Text> = [
  "TO BE CONTINUED",
  "Cont/d...",
  "Continued on the next page",
  "CONTINUED   06/01/27",
  "CONTINUED   PAGE 1",
]

test "a promise in other words, or beside a date or its page's number, needs its page" {
  promise = each(promises)
  first = "{each("DAY BOOK   PAGE 1", "DAY BOOK")} / Pens 1.00 / {promise}"
  with_filed([paper([first])], ["day-book/0001-INCOMPLETE"], () => {})
}

test "a promise in other words, or beside a date or a number, is kept by the next page" {
  promise = each(promises)
  first = "DAY BOOK   PAGE 1 / Pens 1.00 / {promise}"
  with_filed([paper([first, "DAY BOOK   PAGE 2 / Ink 2.00"])], ["day-book/0001"], () => {})
}

test "a page that's headed as continued keeps its number, and promises nothing" {
  pages: List<Text> = ["DAY BOOK   PAGE 1 / Pens 1.00", "CONTINUED   PAGE 2 / Ink 2.00"]
  with_filed([paper(pages)], ["day-book/0001"], () => {})
}

// A day book of two pages, with only these lines for its totals.
fn carrying(carried: Str, brought: Str) -> Text {
  paper(["DAY BOOK   PAGE 1 / {carried}", "DAY BOOK   PAGE 2 / {brought} / END OF REPORT"])
}

test "totals that differ in a year or a side, or that have overflowed, mark the report" {
  (carried, brought) = each(
    ("C/F 31 JAN 12 5.00", "B/F 31 JAN 13 5.00"),
    ("C/F 5.00 OD", "B/F 5.00"),
    ("Credit balance c/f 5.00", "Debit balance b/f 5.00"),
    ("C/F  5.00  ********", "B/F  5.00  ********"),
    ("C/F  5.00  ########", "B/F  5.00  ########"),
  )
  with_filed([carrying(carried, brought)], ["day-book/0001-INCOMPLETE"], () => {})
}

test "totals that only differ in how they're dated or set out are equal" {
  (carried, brought) = each(
    ("C/F 31 JAN 27 5.00", "B/F 1 FEB 27 5.00"),
    ("C/F 31 DEC 2026 5.00", "B/F 1 JAN 2027 5.00"),
    ("C/F 5.00 OD", "B/F 5.00OD"),
    ("Credit balance c/f 5.00", "B/F 5.00 CR"),
    ("Credit card c/f 5.00", "B/F 5.00"),
    ("***** C/F  5.00 *****", "B/F  *****5.00"),
  )
  with_filed([carrying(carried, brought)], ["day-book/0001"], () => {})
}

test "a trial balance's column titles label no total, and the totals under them are checked" {
  titles = "Account   Balance B/F   Movement   Balance C/F"
  (carried, brought, mark) = each(
    ("", "", ""),
    ("Carried forward   3.00", "Brought forward   3.00", ""),
    ("Carried forward   3.00", "Brought forward   3.01", "-INCOMPLETE"),
    ("Carried forward   3.00", "Brought forward", "-INCOMPLETE"),
    ("Carried forward", "Brought forward   3.00", "-INCOMPLETE"),
    ("Carried forward", "Brought forward", "-INCOMPLETE"),
  )
  first = "TRIAL BALANCE   PAGE 1 OF 2 / {titles} / Cash   1.00   2.00   3.00 / {carried}"
  second = "TRIAL BALANCE   PAGE 2 OF 2 / {titles} / {brought} / Bank   1.00   2.00   3.00"
  with_filed([paper([first, second])], ["trial-balance/0001{mark}"], () => {})
}
