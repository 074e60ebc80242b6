import ./lines
import ./printing { layouts_of, report_of, reports_of, verdicts_in }
import ./samples { Heading, cash_header_1, cash_header_2, cash_layout, day_book, form_feed, paper }

fn summaries(reports: [Report]) -> List<Text> {
  reports.map(report => "{report.heading()}, {report.pages.size}, {report.check().verdict}")
}

fn print_all(text: Str) -> List<Text> { summaries(reports_of(text)) }

test "a report is over as soon as its last page is, however long the pause between its bursts" {
  text = day_book()
  at = each(0..text.size - "0\r\n{form_feed}".size)
  var printer = Printer.new(1)
  expect printer.print(text[..at]).is_empty()
  expect printer.go_quiet().is_empty()
  expect summaries(printer.print(text[at..])) == ["DAY BOOK, 3, complete"]
}

test "a report that has lost a page is filed in one piece" {
  expect print_all(day_book(each([2, 3], [1, 3], [1, 2]))) == ["DAY BOOK, 2, incomplete"]
}

test "a reprint is a report of its own" {
  expect print_all(day_book([1, 2, 1, 2, 3]))
    == ["DAY BOOK, 2, incomplete", "DAY BOOK, 3, complete"]
  expect print_all(day_book([1, 2, 2, 3])) == ["DAY BOOK, 2, incomplete", "DAY BOOK, 2, incomplete"]
}

test "a page under another heading joins a report only if it takes over its totals" {
  expect print_all("A  Page 1{form_feed}B  Page 2") == ["A, 1, complete", "B, 1, incomplete"]
  expect print_all("A  Page 1\nC/F 1.00{form_feed}Page 2\nB/F 1.00") == ["A, 2, complete"]
}

test "a pause ends a report that looks finished" {
  var printer = Printer.new(1)
  expect printer.print("TAX  Page 1\nDue 1.00\n{each(form_feed, "Total 1.00\n", "End of report")}")
    == []
  expect summaries(printer.go_quiet()) == ["TAX, 1, complete"]
  expect printer.go_quiet().is_empty()
}

test "a pause doesn't end a report that promises more" {
  var printer = Printer.new(1)
  _ = printer.print(
    each(
      "TAX  Page 1\nDue 1.00\n",
      "TAX  Page 1 of 2{form_feed}",
      "TAX  Page 1\nC/F 1.00{form_feed}",
    )
  )
  expect printer.go_quiet().is_empty()
}

test "a pause waits for the page that a label promises, unless the label is a title" {
  (top, expected) = each(("Carried forward / ", 1), ("", 0))
  var printer = Printer.new(1)
  pages = paper(["TAX  Page 1 / {top}Due 1.00", "TAX  Page 2 / Carried forward / Due 2.00"])
  unfed = "{pages.trim_suffix(form_feed)}Total 3.00\n"
  expect printer.print(each(pages, unfed)).is_empty()
  expect printer.go_quiet().size == expected
}

test "a label is a title by its own report's first page, even one that's still in the printer" {
  (earlier, own, expected) = each(("Carried forward\n", "", 0), ("", "Carried forward\n", 2))
  var printer = Printer.new(1)
  book = "BOOK  Page 1\n{earlier}Pens 1.00\n{each("", form_feed)}"
  tax = "TAX  Page 1\n{own}Due 1.00\nTAX  Page 2\nCarried forward\nDue 2.00\nTotal 3.00\n"
  expect printer.print(book + tax).is_empty()
  expect printer.go_quiet().size == expected
}

test "a page joins by the amounts that it brings forward, even beside a label that has none" {
  expect print_all(paper(["BOOK  PAGE 1 / C/F 1.00", "TAX  PAGE 2 / Brought forward / B/F 1.00"]))
    == ["BOOK, 2, incomplete"]
}

test "a pause inside a font command doesn't turn it into text" {
  var printer = Printer.new(1)
  expect printer.print("TAX  Page 1{form_feed}\u{1b}").is_empty()
  expect summaries(printer.go_quiet()) == ["TAX, 1, complete"]
  expect summaries(printer.print("E{day_book()}")) == ["DAY BOOK, 3, complete"]
}

table Continued | text: Str {
  continued     | "Continued"
  cont          | "CONT"
  contd         | "contd."
  cont_d        | "Cont'd"
  cont_slash_d  | "Cont/d"
}

table Onward          | text: Str {
  unsaid              | ""
  on_page             | " on page 2"
  on_page_in_brackets | " (on  page 2)"
  on_page_with_commas | " on page 1,000"
  on_page_no          | " on page no. 2"
  on_page_of          | " on page 2 of 3"
  on_page_with_slash  | " on page 2/3"
  on_next_page        | " ON NEXT PAGE"
  on_the_next_page    | ", on the next page"
  overleaf            | " - overleaf"
}

table Frame | before: Str | after: Str {
  bare      | ""          | ""
  round     | "("         | ")"
  square    | "   ["      | "]"
  angled    | "<< "       | " >>"
  stars     | "***"       | "***"
  dots      | "..."       | "."
  dashes    | "--"        | "--"
  ruled     | "-----\r\n" | "\r\n\r\n-----"
}

// What may share a line with a promise on page 1, which goes at the @.
table Stamp    | text: Str {
  unstamped    | "@"
  date         | "@   06/01/27"
  spelled_date | "@ 6 Jan 2027"
  padded_date  | "@   1/ 6/27"
  date_first   | "Run date: Wed 6 Jan 27 @"
  time         | "@...9:05 p.m."
  number       | "@   PAGE 1"
  number_first | "Page 1, @"
  all_three    | "14:35  @  2027-01-06  (Page No. 1)"
}

// Where a page has its number. A footer may come above or below the page's closing line.
type Numbering = header | second_line | footer_above | footer_below | header_and_footer

fn Numbering.page(self, heading: Str, number: Int, closing: Str) -> Text {
  label = "PAGE {number}"
  entries = if number > 1 { "(continued)\r\nInk 2.00" } else { "Total 1.00" }
  match self {
    :header => "{heading}   {label}\r\n{entries}\r\n{closing}"
    :second_line => "{heading}\r\n{label}\r\n{entries}\r\n{closing}"
    :footer_above => "{heading}\r\n{entries}\r\n{label}\r\n{closing}"
    :footer_below => "{heading}\r\n{entries}\r\n{closing}- {label} -\r\n"
    :header_and_footer => "{heading}   {label}\r\n{entries}\r\n{label}\r\n{closing}"
  }
}

fn wording(continued: Continued, says_to_be: Bool) -> Str {
  if says_to_be and continued is :continued { "To be continued" } else { continued.text }
}

test "a report that promises a page waits for it, and is complete only if it comes" (
  continued: Continued,
  says_to_be: Bool,
  onward: Onward,
  frame: Frame,
  numbering: Numbering,
  has_form_feeds: Bool,
) {
  // Without form feeds, each page number has a page of its own.
  feed = if has_form_feeds or numbering is :header_and_footer { form_feed } else { "" }
  promise = "{frame.before}{wording(continued, says_to_be)}{onward.text}{frame.after}\r\n"
  sequels: List<(Text, List<Text>)> = [
    ("", ["BOOK, 1, incomplete"]),
    (numbering.page("BOOK", 2, ""), ["BOOK, 2, complete"]),
    (numbering.page("TAX", 1, ""), ["BOOK, 1, incomplete", "TAX, 1, complete"]),
  ]
  for (sequel, expected) in sequels {
    var printer = Printer.new(1)
    expect printer.print(numbering.page("BOOK", 1, promise) + feed).is_empty()
    expect summaries(printer.go_quiet()) == []
    expect summaries(printer.print(sequel) + printer.finish(was_interrupted: false)) == expected
  }
}

test "a date, a time or the page's own number beside a promise changes nothing" (
  continued: Continued,
  says_to_be: Bool,
  onward: Onward,
  frame: Frame,
  numbering: Numbering,
  has_form_feeds: Bool,
) {
  for stamp in Stamp.all {
    // Without form feeds, each page number has a page of its own.
    is_repeated = numbering is :header_and_footer or stamp is :number | :number_first | :all_three
    feed = if has_form_feeds or is_repeated { form_feed } else { "" }
    line = stamp.text.replace("@", "{wording(continued, says_to_be)}{onward.text}")
    first = numbering.page("BOOK", 1, "{frame.before}{line}{frame.after}\r\n") + feed
    expect (first, print_all(first)) == (first, ["BOOK, 1, incomplete"])
    expect (first, print_all(first + numbering.page("BOOK", 2, "")))
      == (first, ["BOOK, 2, complete"])
  }
}

test "a footer that repeats the header's number doesn't hide the promise above it" {
  footer = "{each("ACME   ", "")}PAGE 1{each("", " / Registered in England")}"
  first = "BOOK   PAGE 1 / Pens 1.00 / Continued / {footer}"
  expect print_all(paper([first])) == ["BOOK, 1, incomplete"]
  expect print_all(paper([first, "BOOK   PAGE 2 / (continued) / Ink 2.00 / ACME   PAGE 2"]))
    == ["BOOK, 2, complete"]
}

test "no way of saying that a heading is continued changes it" (
  continued: Continued,
  frame: Frame,
) {
  for heading in ["DAY BOOK", "SALES (UK)", "ACME LTD.", "DISCONT CONTROL"] {
    for gap in [" ", ", ", "; ", "-", " - ", "/"] {
      said = "{frame.before.trim()}{continued.text}{frame.after.trim()}"
      expect lines.read("{heading}{gap}{said}  Page 2").wording == heading
    }
  }
}

test "only a closing Continued promises a page, and a marked last page stays the last" {
  page = each(
    "BOOK  Page 1\n(continued)\nPens 1.00\n",
    "BOOK  Page 1\nPens 1.00\nContinued\nSigned for Acme\n",
    "BOOK  Page 1\nContinued losses\n",
    "BOOK  Page 1\nContinued on page 2  5.00\n",
    "BOOK  Page 1\nDiscontinued\n",
    "BOOK  Page 1\nContinued from page 1   06/01/27\n",
    "BOOK  Page 1\nContinued on 06/01/27\n",
    "BOOK  Page 1\nRent to be continued   06/01/27\n",
    "BOOK  Page 1 of 1\nPens 1.00\nContinued\n",
    "BOOK  Page 1\nEnd of report\nContinued\n",
  )
  expect print_all("{page}{each("", form_feed)}") == ["BOOK, 1, complete"]
}

test "a promise counts without page numbers" {
  expect print_all("BOOK\nContinued{form_feed}") == ["BOOK, 1, incomplete"]
  expect print_all("BOOK\nContinued{form_feed}BOOK\nInk 2.00") == ["BOOK, 2, unchecked"]
}

// How a page after the first begins, if it's printed at all. # is its number, and @ the heading.
table Opening     | text: Str {
  lost            | ""
  heading         | "@   PAGE #\r\nInk 2.00"
  column_titles   | "PAGE #\r\nDetails  Amount\r\nInk 2.00"
  numbered_titles | "DETAILS     AMOUNT   PAGE #\r\nInk 2.00"
  entry           | "PAGE #\r\nTape #.00"
  continued       | "PAGE #\r\n[continued]\r\nTape #.00"
  continued_from  | "PAGE #\r\n(Continued from page 1)\r\nTape #.00"
  nothing         | "PAGE #"
}

// A report that carries no totals. A stray is a later page of some other report, printed after it.
data Listing { heading: Heading, later: List<Opening>, has_end_page: Bool, has_stray: Bool }

fn Listing.text(self, feed: Str) -> Text {
  var text = "{@heading}   PAGE 1\r\nDetails  Amount\r\nPens 1.00\r\n{feed}"
  for at, opening in @later {
    if opening is :lost { continue }
    text.add("{opening.text.replace("#", "{at + 2}").replace("@", @heading.name)}\r\n{feed}")
  }

  if @has_end_page {
    text.add("PAGE {@later.size + 2}\r\nEND OF REPORT\r\n{feed}")
  }

  text
}

// A lost page shows only if a later one is printed.
fn Listing.shows_a_gap(self) -> Bool {
  first_lost = @later.find(:lost) else return false
  @has_end_page or @later[first_lost..].any(opening => opening is not :lost)
}

test "a report is filed as one however its later pages begin, and takes no other report's page" (
  listings: List<Listing>,
  has_form_feeds: Bool,
) {
  feed = if has_form_feeds { form_feed } else { "" }
  var expected = List<(Text, checks.Verdict)>()
  for listing in listings {
    expected.push((listing.text(feed), if listing.shows_a_gap() { :incomplete } else { :complete }))
    if listing.has_stray {
      other = if listing.heading is :rent { Heading.sales } else { Heading.rent }
      number = listing.later.size + 3
      expected.push(
        ("{other}   PAGE {number}\r\nDetails  Amount\r\nInk 2.00\r\n{feed}", :incomplete)
      )
    }
  }

  expect verdicts_in(expected.map(each => copy each.0).join("")) == expected
}

test "a page with no heading of its own joins only by a higher number" {
  top = each("PAGE 1", "PAGE 2", "")
  reports =
    print_all(paper(["BOOK  PAGE 1 / Details", "PAGE 2", "{top} / {each("Details", "Ink 2.00")}"]))
  expect reports.size == 2 and reports[0] == "BOOK, 2, complete"
}

test "page 1 starts a report even after a page 0" {
  expect print_all(paper(["BOOK  PAGE 0", "PAGE 1 / Ink 2.00"]))
    == ["BOOK, 1, incomplete", "INK 2.00, 1, complete"]
  expect print_all(paper(["BOOK  PAGE 0", "BOOK  PAGE 1"]))
    == ["BOOK, 1, incomplete", "BOOK, 1, complete"]
}

test "only the open report's first page has the lines that a page may repeat" {
  expect print_all(paper(["BOOK  PAGE 1", "BOOK  PAGE 2 / Tax", "TAX  PAGE 3"]))
    == ["BOOK, 2, complete", "TAX, 1, incomplete"]
  expect print_all(paper(["INDEX  PAGE 1 / Tax", "BOOK  PAGE 1", "TAX  PAGE 2"]))
    == ["INDEX, 1, complete", "BOOK, 1, complete", "TAX, 1, incomplete"]
}

test "the totals of a page with no heading are checked" {
  expect print_all(paper(["BOOK  PAGE 1 / C/F 1.00", "PAGE 2 / B/F 1.01"]))
    == ["BOOK, 2, incomplete"]
}

// # is the label.
test "a total that differs is noticed, however its line is set out" {
  (right, wrong) = each(
    ("# 5.00 Cr.", "# 5.00 Dr."),
    ("# 5.00 (CR)", "# 5.00"),
    ("# 5.00 credit", "# 5.00 debit"),
    ("# CR 5.00", "# DR 5.00"),
    ("# DR 5.00  CR 6.00", "# CR 5.00  CR 6.00"),
    ("# 5.00 -   6.00 -", "# 5.00     6.00 -"),
    ("# 5.00 -   6.00", "# 5.00     6.00 -"),
    ("# to next page  12  5.00", "# to next page  13  5.00"),
    ("# from previous page  .50  5.00", "# from previous page  .51  5.00"),
    ("# ----- 5.00", "# ----- 5.00-"),
    ("#-----5.00", "#-----5.01"),
    ("#_____5.00", "#_____5.01"),
    ("#=5.00", "#=5.01"),
    ("#, 5.00", "#, 5.01"),
    ("#.5.00", "#.5.01"),
    ("#1,000,000.00", "#1,000,000.01"),
    ("[#] 5.00", "[#] 5.01"),
    ("Bal.# 5.00", "Bal.# 5.01"),
    ("│#│ 5.00│", "│#│ 5.01│"),
    ("Forward sales #-----5.00", "Forward sales #-----5.01"),
    ("5.00#", "5.01#"),
    ("CR 5.00 #", "DR 5.00 #"),
    ("- 5.00 #", "5.00 #"),
  )
  (carried, brought) = each(("Carried forward", "Brought forward"), ("C/F", "B/Fwd"))
  first = "BOOK  PAGE 1 / {right.replace("#", carried)}"
  for (line, verdict) in [(right, "complete"), (wrong, "incomplete")] {
    second = "BOOK  PAGE 2 / {line.replace("#", brought)}"
    expect print_all(paper([first, second])) == ["BOOK, 2, {verdict}"]
  }
}

test "each total is compared with the years on its own line" {
  first = "BOOK  PAGE 1 / C/F 5.00 / C/F 31 JAN 12  6.00  7.00"
  second = "BOOK  PAGE 2 / B/F 1 JAN 11  5.00 / B/F 6.00 / B/F 1 FEB #  7.00"
  expect print_all(paper([first, second.replace("#", "12")])) == ["BOOK, 2, complete"]
  problems = report_of(paper([first, second.replace("#", "13")])).check().problems
  expect problems.map(problem => problem.text())
    == ["Page 1 carries forward a year or a total of 12, and page 2 brings forward 13."]
}

test "a count of pages is noticed in the footer, before punctuation and with commas" {
  page = each(
    "BOOK  PAGE 1 / Pens 1.00 / PAGE 1 OF 2",
    "BOOK  PAGE 1 OF 2, 06/01/27",
    "BOOK  PAGE 1/2; 06/01/27",
    "BOOK  PAGE 1 OF 2-----",
    "BOOK  PAGE 1 OF 1,200",
    "BOOK  PAGE  1 OF120",
    "BOOK  PAGE 1 (OF 2)",
    "BOOK  PAGE 1 /2",
    "BOOK  PAGE 1 OF 2=====",
  )
  expect print_all(paper([page])) == ["BOOK, 1, incomplete"]
}

test "a footer that repeats the header's number needn't be the page's last line" {
  expect print_all(paper(["BOOK  PAGE 1 / Pens 1.00 / PAGE 1 OF 2 / -----"]))
    == ["BOOK, 1, incomplete"]
  expect print_all(paper([
    "BOOK  PAGE 1 / Pens 1.00 / PAGE 1 / C/F 1.00",
    "BOOK  PAGE 2 / B/F 1.01 / PAGE 2",
  ])) == ["BOOK, 2, incomplete"]
}

test "the end of a report's period isn't the end of the report" {
  period = "End of report period: 31/12/26"
  pages = paper(["BOOK  PAGE 1 / {period} / C/F 5.00", "BOOK  PAGE 2 / {period} / B/F 5.01"])
  expect print_all(pages) == ["BOOK, 2, incomplete"]
}

test "a heading that says it's continued is the same heading" {
  heading = each("BOOK [CONTINUED]", "BOOK, CONTINUED", "BOOK(CONT'D)")
  expect print_all(paper(["BOOK  PAGE 1", "{heading}  PAGE 3"])) == ["BOOK, 2, incomplete"]
}

test "a promised page may be numbered as any page is" {
  promise = "Continued on page {each("1,000", "2 of 3", "no. 2")}"
  expect print_all(paper(["BOOK  PAGE 1 / {promise}"])) == ["BOOK, 1, incomplete"]
}

test "an account's code in a heading isn't a date" {
  expect print_all(paper(["ACCOUNT 10-20-300  PAGE 1", "ACCOUNT 10-20-400  PAGE 2"]))
    == ["ACCOUNT 10-20-300, 1, complete", "ACCOUNT 10-20-400, 1, incomplete"]
}

fn print_by_layouts(pages: [Text], heading_line: Int = 1) -> List<Text> {
  summaries(reports_of(paper(pages), "report Cash book\nreport Day book", heading_line))
}

test "the highest layout's heading in the first three lines of words is the page's" {
  top = each(
    "Cash Book   06/01/27   PAGE 1",
    "ACME / ----- / PAGE 1 / Leeds / *** cash  book ***",
    "PAGE 1 / ACME / CASH BOOK / DAY BOOK",
  )
  expect print_by_layouts([top], heading_line: each(1..=4)) == ["CASH BOOK, 1, complete"]
}

test "a page with no layout's heading near its top has the heading that it has without layouts" {
  top = each("ACME   PAGE 1 / Leeds / England / CASH BOOK", "ACME   PAGE 1 / PETTY CASH BOOK")
  expect print_by_layouts([top]) == ["ACME, 1, complete"]
}

test "a layout's heading needn't be on every page" {
  pages: List<Text> = [
    "ACME  PAGE 1 / CASH BOOK",
    "ACME  PAGE 2 / Pens 1.00",
    "Rent  PAGE 3 / CASH BOOK",
  ]
  expect print_by_layouts(pages) == ["CASH BOOK, 3, complete"]
  expect print_by_layouts([pages[0], pages[2]]) == ["CASH BOOK, 2, incomplete"]
  expect print_by_layouts([pages[0], "ACME  PAGE 2 / DAY BOOK"])
    == ["CASH BOOK, 1, complete", "DAY BOOK, 1, incomplete"]
}

test "a mention of a layout's heading doesn't hide that its report has lost page 1" {
  first = "INDEX  PAGE 1 / Rent / Tax / Cash book"
  expect print_by_layouts([first, "ACME  PAGE 2 / CASH BOOK"])
    == ["INDEX, 1, complete", "CASH BOOK, 1, incomplete"]
  expect print_by_layouts([first, "INDEX  PAGE 2 / Cash book"]) == ["INDEX, 2, complete"]
}

test "a report's own layout stops a subheading from tearing it, if its heading is higher" {
  expect print_by_layouts(["DAY BOOK  PAGE 1", "DAY BOOK  PAGE 2 / CASH BOOK"])
    == ["DAY BOOK, 2, complete"]
  expect print_by_layouts(["DAY BOOK  PAGE 1", "PAGE 2 / CASH BOOK"])
    == ["DAY BOOK, 1, complete", "CASH BOOK, 1, incomplete"]
  expect print_by_layouts(["AUDIT  PAGE 1", "AUDIT  PAGE 2 / CASH BOOK"])
    == ["AUDIT, 1, complete", "CASH BOOK, 1, incomplete"]
}

test "a pause doesn't end a report whose entries await their total" {
  first = "{cash_header_1} / |Pens|5.00| / |Total for Smith|5.00|"
  cases: List<(List<Text>, List<Text>)> = [
    ([first], []),
    ([first, "{cash_header_2} / |Total for Jones|0.00|"], []),
    ([first, "{cash_header_2} / |Total|5.00|"], ["CASH BOOK, 2, complete"]),
    ([first, "{cash_header_2} / |Total|6.00|"], ["CASH BOOK, 2, incomplete"]),
    (
      [first, "TAX  PAGE 1 / |Total for May|1.00|"],
      ["CASH BOOK, 1, incomplete", "TAX, 1, complete"],
    ),
    (["{first} / END OF REPORT"], ["CASH BOOK, 1, incomplete"]),
  ]
  (pages, expected) = each(cases)
  text = paper(pages)
  var printer = Printer.new(1, layouts_of(cash_layout))
  before_pause = printer.print(each(text[..], text.trim_suffix(form_feed)))
  expect summaries(before_pause + printer.go_quiet()) == expected
}

test "a pause looks at the entries of a report that has only just begun" {
  var printer = Printer.new(1, layouts_of(cash_layout))
  pages = paper(["TAX  PAGE 1", "{cash_header_1} / |Pens|5.00| / |Total for Smith|5.00|"])
  expect printer.print(pages.trim_suffix(form_feed)).is_empty() and printer.go_quiet().is_empty()
}

test "a counted last page can still get its total, until it's fed out" {
  page = paper(["CASH BOOK   PAGE 1 OF 1 / |Pens|5.00| / |Total for Smith|5.00|"])
  var printer = Printer.new(1, layouts_of(cash_layout))
  expect printer.print(page.trim_suffix(form_feed)).is_empty() and printer.go_quiet().is_empty()
  (rest, verdict) = each((paper(["|Total|5.00|"]), "complete"), (copy form_feed, "incomplete"))
  expect summaries(printer.print(rest)) == ["CASH BOOK, 1, {verdict}"]
}
