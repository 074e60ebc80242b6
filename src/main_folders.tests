// Whole sessions, for the names that their reports are filed under.
import server/scenarios { read_file, run_command }
import ./samples { day_book, one_page_day_book, paper }
import ./sessions { contents_of, listing, off, on, text_of, with_filed, with_ledger }

with scenarios

test "the folder's name and both documents give the same verdict" {
  cases: List<(Text, Text, Text)> = [
    (day_book(), "0001", "Complete"),
    (day_book([2, 3]), "0001-INCOMPLETE", "INCOMPLETE"),
    (
      day_book().replace_first("forward  100.00", "forward  100.01"),
      "0001-INCOMPLETE",
      "INCOMPLETE",
    ),
    ("DAY BOOK  PAGE 1\nContinued", "0001-INCOMPLETE", "INCOMPLETE"),
    ("DAY BOOK", "0001-UNCHECKED", "UNCHECKED"),
  ]
  (report, name, word) = each(cases)
  with_filed([report], ["day-book/{name}"], () => {
    expect text_of("day-book/{name}")
      .starts_with(if name == "0001" { "DAY BOOK" } else { "*** {word}:" })
    html = read_file("reports/day-book/{name}/report.html") else panic("it was filed")
    expect html.cut_text("<pre>").0
      .contains("<header class=\"{word.lower_ascii()}\"><strong>{word}:")
  })
}

test "a report's number follows the highest in its folder, whatever else is there" {
  with_ledger([:stdout("{on}{one_page_day_book(["Pens   5.00"])}{off}")], () => {
    scenarios.write_file("reports/day-book/9999-INCOMPLETE/report.txt", "first")
    scenarios.write_file("reports/day-book/old/report.txt", "second")
    expect run_command("ledger").stderr == listing(["day-book/10000"])
    expect contents_of("reports/day-book/").filter(file => not file.0.starts_with("10000/"))
      == [("9999-INCOMPLETE/report.txt", "first"), ("old/report.txt", "second")]
  })
}

test "a page with too few lines for --heading-line is untitled" {
  page = one_page_day_book(["Pens   5.00"])
  with_filed([page], ["untitled/0001"], options: "--heading-line 3", () => {})
}

test "a date with its month in letters stays in the text, and out of the folder's name" {
  dates = ["6 JAN 2027", "Thursday, January 7, 2027", "RUN DATE 08JAN27", "9th January 27"]
  pages = dates.map(date => "DAY BOOK   {date}   PAGE 1 OF 1")
  reports = ["day-book/0001", "day-book/0002", "day-book/0003", "day-book/0004"]
  with_filed([paper(pages)], reports, () => {
    for at, report in reports { expect text_of(report).contains(dates[at]) }
  })
}

test "a date stays out of the folder's name as Unix and fixed-width fields print it" {
  date = each("Wed Jan  6 14:35:33 2027", " 1/ 6/27", "2027-01-06T14:35:33", "DATE=06/01/27")
  with_filed([paper(["DAY BOOK   {date}   PAGE 1"])], ["day-book/0001"], () => {})
}

test "a month with no day stays in the folder's name" {
  with_filed([paper(["BUDGET MAY 2027   PAGE 1 OF 1"])], ["budget-may-2027/0001"], () => {})
}

test "a report that prints over midnight is filed as one" {
  pages: List<Text> = [
    "DAY BOOK   31 DEC 2026   PAGE 1 / Pens 1.00",
    "DAY BOOK   1 JAN 2027   PAGE 2 / Ink 2.00",
  ]
  with_filed([paper(pages)], ["day-book/0001"], () => {})
}
