// Reports for tests to print.

pub const form_feed = "\u{c}"

// Each page ends in a form feed. " / " parts its lines, which are set out by `in_columns`.
pub fn paper(pages: [Text]) -> Text {
  var text = ""
  for page in pages {
    for line in page.split_text(" / ") { text.add("{in_columns(line)}\r\n") }
    text.add(form_feed)
  }

  text
}

// For drawing reports whose headings may be the same or differ.
pub type Heading = rent | sales

// Page `number` of a three-page day book, which carries 100.00 more from each page to the next.
pub fn day_book_page(number: Int) -> Text {
  brought = if number > 1 { "Brought forward  {number - 1}00.00\r\n" } else { "" }
  foot = if number < 3 { "Carried forward" } else { "Total          " }
  "DAY BOOK   Page {number} of 3\r\n{brought}Pens             100.00\r\n{foot}  {number}00.00\r\n\u{c}"
}

pub fn day_book(numbers: [Int] = [1, 2, 3]) -> Text {
  numbers.map(number => day_book_page(number)).join("")
}

pub const cash_layout = """
  report CASH BOOK
  text Date 1-8
  text Details 10-33
  sum Debit 34-45
  sum Credit 46-57
  total Total
  skip Total for

  """

// Sets a line such as "a|b|c|d" out in the cash book's four columns, and leaves any other alone.
pub fn in_columns(line: Str) -> Text {
  [date, details, debit, credit] = line.split('|').list() else return line
  "{date.pad_end(9)}{details.pad_end(24)}{debit.pad_start(12)}{credit.pad_start(12)}"
}

pub const cash_header_1 = "ACME LTD   PAGE 1 / CASH BOOK"
pub const cash_header_2 = "ACME LTD   PAGE 2 / CASH BOOK"

pub const smith = "05/01/27|Smith, J|1,200.50|"

// A sound cash book, unless `entries` differ from Smith's line.
pub fn cash_book(entries: Str = smith) -> Text {
  paper([
    "{cash_header_1} / |Brought forward|100.00| / {entries} / 05/01/27|Total Oil||30.00 / |Carried forward|1,300.50|30.00",
    "{cash_header_2} / |Total brought forward|1,300.50|30.00 / 06/01/27|=Refund|(0.50)|- / |Total|1,300.00|30.00 / END OF REPORT",
  ])
}

pub const day_layout = "report DAY BOOK\ntext Details 1-20\nsum Amount 21-34\ntotal Total\n"

// A line whose `cell` ends with the day book's `sum` column.
pub fn day_line(words: Str, cell: Str) -> Text {
  "{words}{" ".repeat(34 - words.char_count() - cell.char_count())}{cell}"
}

// A day book that has these lines under its heading.
pub fn one_page_day_book(lines: [Text]) -> Text {
  paper(["DAY BOOK   PAGE 1 OF 1 / {lines.join(" / ")}"])
}

// A day book whose first page doesn't say that more is to come.
pub const page_1_uncounted = paper(["DAY BOOK   PAGE 1 / Pens 1.00"])
pub const page_2_with_end_mark = paper(["DAY BOOK   PAGE 2 / Ink 2.00 / END OF REPORT"])
