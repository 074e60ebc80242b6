import ./printing { reports_of }
import ./samples {
  cash_book, cash_header_1, cash_header_2, cash_layout, day_layout, day_line, in_columns, paper,
  smith,
}

// Also expects one report, which is complete just if it has no faults.
fn faults_in(printed: Str, layout: Str = cash_layout) -> List<Text> {
  [report] = reports_of(printed, layout) else panic("it's one report")
  findings = report.check()
  expect findings.verdict == if findings.problems.is_empty() { :complete } else { :incomplete }
  findings.problems.map(problem => problem.text())
}

fn faults(pages: [Text]) -> List<Text> { faults_in(paper(pages)) }

test "a line that's lost, repeated, in the wrong column or a cent out is noticed" {
  expect faults_in(cash_book()) == []
  expect faults_in(cash_book(""))
    == ["On page 1, Debit adds up to 100.00, but its total is 1,300.50."]
  expect faults_in(cash_book("{smith} / {smith}"))
    == ["On page 1, Debit adds up to 2,501.00, but its total is 1,300.50."]
  expect faults_in(cash_book("05/01/27|Smith, J||1,200.50")) == [
    "On page 1, Debit adds up to 100.00, but its total is 1,300.50.",
    "On page 1, Credit adds up to 1,230.50, but its total is 30.00.",
  ]

  expect faults_in(cash_book(smith.replace("50", "51")))
    == ["On page 1, Debit adds up to 1,300.51, but its total is 1,300.50."]
}

test "entries are added across pages, and need a total" {
  first = "{cash_header_1} / |Pens|5.00| / |Total for Smith|5.00|"
  expect faults([first, "{cash_header_2} / |Ink|2.00 CR| / |Total|3.00|"]) == []
  expect faults([first]) == ["The entries on page 1 reach the end with no carried or total line."]
}

test "a sum starts again after its totals, or at a brought line" {
  page = "{cash_header_1} / |Balance b/f|5.00| / |Pens|1.00| / @ / |Totally Ink|2.00| / |TOTAL|2.00| / |Balance c/f|2.00| / END OF REPORT"
  expect faults([page.replace("@", "|Total|6.00|")]) == []
  expect faults([page.replace("@", "|Balance b/f|0.00|")])
    == ["The entries on page 1 reach a brought line on page 1 with no carried or total line."]
  expect faults([page.replace("@", "|Total|6.00| / |Total|-0.06|")])
    == ["On page 1, Debit adds up to 6.00, but its total is -0.06."]
}

test "with its subtotals skipped, every entry is checked against the grand total" {
  page = "{cash_header_1} / |Pens|1.00| / |Total for Smith|1.00| / |Ink|2.00| / |Total for Jones|2.00| / |Total|3.00|"
  expect faults([page]) == []
  expect faults([page.replace(each("|Pens|1.00| / ", "|Ink|2.00| / "), "")]).size == 1
}

test "each amount has to be readable, and in a column" {
  cases: List<(Text, List<Text>)> = [
    ("|Pens at 2.50|5.00|", []),
    ("|Pens|5.00|*****", [`On page 1, "*****" under Credit can't be read as one amount.`]),
    ("|Pens|5.O0|0.00", [`On page 1, "5.O0" under Debit can't be read as one amount.`]),
    (
      " {in_columns("|Pens|5.00|")}",
      [
        `On page 1, "5.0" under Debit can't be read as one amount.`,
        "On page 1, the amount 5.00 isn't wholly inside one column.",
      ],
    ),
    (
      "{in_columns("|Pens|5.00|")}  9.00",
      ["On page 1, the amount 9.00 isn't wholly inside one column."],
    ),
    ("|Pens|5.00| / |Total for Smith|*****|9.00    9.00", []),
  ]
  (line, expected) = each(cases)
  expect faults(["{cash_header_1} / {line} / |Total|5.00|"]) == expected
}

test "a sum may be larger than any amount" {
  most = "92,233,720,368,547,758.07"
  layout = "report CASH BOOK\nsum Debit 10-50\ntotal Total"
  page = "{cash_header_1} / Pens     {most} / Ink      {most} / @Total    {most}"
  expect faults_in(paper([page.replace("@", "Refund   -{most} / ")]), layout) == []
  expect faults_in(paper([page.replace("@", "")]), layout)
    == ["On page 1, Debit adds up to 184,467,440,737,095,516.14, but its total is {most}."]
}

test "a report is added up by its first page's layout, if that has a sum" {
  pages = paper([
    "{cash_header_1} / |Pens|5.00| / |C/F|5.00|",
    "DAY BOOK   PAGE 2 / |B/F|5.00| / |Ink|1.00| / |Total|7.00|",
  ])
  expect faults_in(pages, "{cash_layout}report DAY BOOK")
    == ["On page 2, Debit adds up to 6.00, but its total is 7.00."]
  expect faults_in(pages, cash_layout.replace("CASH", "DAY")) == []
  expect faults_in(pages, cash_layout.replace("sum", "text")) == []
}

test "no layout hides a missing page or a carried total that's off" {
  layout = "{cash_layout}{each("", "skip C/F\nskip B/F\nskip ACME", "total C/F\ntotal B/F")}"
  first = "{cash_header_1} / |Pens|5.00| / |C/F|5.00|"
  expect faults_in(paper([first, "{cash_header_2} / |B/F|5.01| / |Total|5.01|"]), layout)
    == ["Page 1 carries forward 5.00, and page 2 brings forward 5.01."]
  expect faults_in(paper([first, "ACME LTD   PAGE 3 / |B/F|5.00| / |Total|5.00|"]), layout)
    == ["Page 2 is missing."]
}

test "a carried total has to be brought forward in its own column" {
  first = "{cash_header_1} / |Pens|5.00| / |Carried forward|5.00|"
  expect faults([first, "{cash_header_2} / |Brought forward||5.00 / |Total||5.00"])
    == ["Page 1 carries forward 5.00 under Debit, and page 2 brings forward 5.00 under Credit."]
  expect faults([first, "{cash_header_2} / |Brought forward 5.00|| / |Total|0.00|"])
    == ["Page 1 carries forward 5.00 under Debit, and page 2 brings forward a total under Details."]
  expect faults(["{cash_header_1} / |C/F 5.00||", "{cash_header_2} / 5.00|B/F||"]) == [
    "Page 1 carries forward a total under Details, and page 2 brings forward a total under Date.",
  ]
  expect faults(["{cash_header_1} / |C/F|0.00|", "{cash_header_2} / |B/F||0.00"]) == []
}

test "an empty column's dash doesn't hide that a carried total has changed its sign" {
  expect faults([
    "{cash_header_1} / |Pens|5.00| / |C/F|5.00|-",
    "{cash_header_2} / |B/F|-5.00| / |Total|-5.00|",
  ]) == ["Page 1 carries forward 5.00 under Debit, and page 2 brings forward -5.00 under Debit."]
}

test "column titles don't hide that a total is brought forward in another column" {
  titles = "||Balance B/F|Balance C/F"
  first = "{cash_header_1} / {titles} / |Pens|5.00| / |C/F|5.00|"
  expect faults([
    first,
    "{cash_header_2} / {titles} / |Ink|0.00| / |Total|0.00| / |B/F|5.00| / |Total|5.00|",
  ]) == []
  expect faults([first, "{cash_header_2} / {titles} / |B/F||5.00 / |Total||5.00"])
    == ["Page 1 carries forward 5.00 under Debit, and page 2 brings forward 5.00 under Credit."]
}

test "an account's own balances aren't compared with another page's" {
  expect faults([
    "{cash_header_1} / |B/F||1.00 / |C/F||1.00 / |B/F|5.00| / |C/F|5.00|",
    "{cash_header_2} / |B/F|5.00| / |Total|5.00| / |B/F||2.00 / |Total||2.00",
  ]) == []
}

test "a total whose entries are all lost passes only if it equals the total before it" {
  expect faults(["{cash_header_1} / |Pens||0.01 / |Total||0.01 / |Total||0.01"]) == []
  expect faults(["{cash_header_1} / |Pens||0.01 / |Total||0.01 / |Total||0.02"])
    == ["On page 1, Credit adds up to 0.01, but its total is 0.02."]
}

// Where a line, at the @, may be in a day book that's sound without it. It's on the last page.
table Place     | text: Str {
  alone         | "DAY BOOK   PAGE 1 / @"
  above_footer  | "DAY BOOK / @ / PAGE 1"
  first         | "DAY BOOK   PAGE 1 / @ / %"
  last          | "DAY BOOK   PAGE 1 / % / @"
  later_page    | "DAY BOOK   PAGE 1 / % / \u{c}DAY BOOK   PAGE 2 / @"
  headless_page | "DAY BOOK   PAGE 1 / % / \u{c}PAGE 2 / @"
}

// The pages that the faults are on, for each report.
fn Place.faulty_pages(self, line: [u8]) -> List<List<Text>> {
  sound = "{day_line("Pens", "5.00")} / {day_line("Total", "5.00")}"
  printed = paper([@text.replace("%", sound)]).bytes.replace("@", line)
  reports_of(printed, day_layout).map(report => {
    texts = report.check().problems.map(fault => fault.text())
    Set.of(texts.map(text => copy (text.cut_text("page ").1 else text).first_bytes(1))).keys()
  })
}

fn Place.expect_counted(self, line: [u8]) {
  page = if @text.contains("PAGE 2") { "2" } else { "1" }
  expect (line.utf8_lossy(), @faulty_pages(line)) == (line.utf8_lossy(), [[page]])
}

// A character of a one-byte code page. It can't start one of UTF-8, or make a percentage.
type Mark = u8 where it > ' ' and it != 0x7f and it is not '0'..='9' | '%' | 0xc2..=0xf4
type Marks = List<Mark> where it.size <= 2
type Offset = Int where -3 <= it <= 3

table Digits  | text: Str {
  plain       | "2.00"
  grouped     | "1,234.56"
  continental | "1.234,56"
  misgrouped  | "12,34.56"
  two_at_once | "1.002.00"
}

test "a figure with cents in a sum column counts, whatever touches it and wherever its line is" (
  before: Marks,
  digits: Digits,
  after: Marks,
  place: Place,
  offset: Offset,
) {
  if after is ['A' | 'a' | 'P' | 'p', 'M' | 'm'] { return }  // It's a time.
  for end in [24 + offset, 30, 34 + offset] {
    start = "Refund".pad_end(end - digits.text.size - before.size)
    place.expect_counted(concat([
      start,
      before.map(mark => u8(mark)),
      digits.text,
      after.map(mark => u8(mark)),
    ]))
  }
}

test "a figure counts with any one mark, or if it's too large, struck over or run into a number" {
  place = each(Place.all)
  for byte in 0x21..=0xff {
    mark = Mark.of(u8(byte)) else continue
    for cell in [concat([[mark], "2.00"]), concat(["2.00", [mark]])] {
      place.expect_counted(concat(["Refund".pad_end(29), cell]))
    }
  }

  for line in [
    day_line("Refund", "R.50"),
    day_line("Refund", "Rs.2.00"),
    "Refund {"9".repeat(24)}.00",
    "{"Refund".pad_end(34, '.')}\r{day_line("", "2.00")}",
    "{"Refund".pad_end(16)}1001-2.00",
    "{day_line("Refund", "R2.00")}06.01.27",
    "{day_line("Refund", "2.00")}17.50%",
  ] {
    place.expect_counted(line)
  }
}

test "a figure that a column's edge cuts isn't added up as what's left of it" {
  (figure, indent) =
    each(("R15.00", 18), ("₹15.00", 16), ("15.00F", 19), ("15.00F", 32), ("1.002.00", 15))
  lines = ["Pens", "Total"].map(words => "{words.pad_end(indent)}{figure}")
  expect faults_in(paper(["DAY BOOK   PAGE 1 / {lines.join(" / ")}"]), day_layout)
    .has("On page 1, the amount {figure} isn't wholly inside one column.")
}

test "a date, a time, a percentage or an abbreviation's number doesn't count, wherever it is" {
  word = each(
    "06.01.27",
    "(6.1.2027)",
    "01.01.27-31.01.27",
    "06.JAN.27",
    "14:35:22.10",
    "2.35pm",
    "17.50%",
    "(17.50%)",
    "No.10",
  )
  for indent in 8..40 {
    expect (indent, Place.first.faulty_pages("Details{" ".repeat(indent - 7)}{word}"))
      == (indent, [[]])
  }
}

test "a reference doesn't count in a text column, or in the heading" {
  expect Place.first.faulty_pages("Ledger V2.10") == [[]]
  body = "{day_line("Pens", "5.00")} / {day_line("Total", "5.00")}"
  (top, heading) = each(
    ("{day_line("DAY BOOK", "V2.10")}   PAGE 1", "DAY BOOK V2.10"),
    ("{day_line("ACME", "Rel-2.10")} / DAY BOOK   PAGE 1", "DAY BOOK"),
    ("DAY BOOK / {day_line("", "V2.10")}   PAGE 1", "DAY BOOK"),
  )
  [report] = reports_of(paper(["{top} / {body}"]), day_layout.replace("DAY BOOK", heading))
    else panic("it's one report")
  expect report.check().verdict == :complete and report.book?.items.size == 2
}

test "a reference in another report's heading doesn't make its page this one's" {
  pages = paper(["DAY BOOK   PAGE 1", "{day_line("STOCK LIST", "V2.10")}   PAGE 2"])
  expect reports_of(pages, day_layout).size == 2
}

test "a figure whose column isn't known, after a move that isn't measured, marks the report" {
  move = each("\u{1b}&a2160H", "\u{1b}*p900X", "\u{1b}$x\u{1}")
  figure = each("5.00", "R5.00")
  for place in Place.all { place.expect_counted("Pens{move}{figure}") }

  expect faults_in(paper(["DAY BOOK   PAGE 1 / Pens{move}{figure} / Total{move}7.00"]), day_layout)
    .has("On page 1, the amount {figure} isn't wholly inside one column.")
}
