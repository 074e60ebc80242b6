// These tests run the real main on a simulated machine, with a scripted ledger.
import exec { ScriptStep }
import server/scenarios { CommandResult, read_file, run_command, start_command }
import ./samples {
  cash_book, cash_header_1, cash_header_2, cash_layout, day_book, day_layout, day_line, form_feed,
  in_columns, one_page_day_book, paper, smith,
}
import ./sessions {
  contents_of, listing, off, on, paths_ending, printed, text_of, with_filed, with_ledger,
}

with scenarios

test "the screen gets the menus, and the archive gets the report" {
  steps: List<ScriptStep> = [
    :stdout("Menu\u{1b}["),
    :sleep(1s),
    :stdout("5i{day_book([1])}{off} working{on}{day_book([2, 3])}\u{1b}"),
    :sleep(1h),
    :stdout("[4i done"),
  ]
  with_ledger(steps, () => {
    clerk = start_command("ledger -x")
    expect clerk.wait_for_exit(2h) == 0
    expect clerk.stdout() == "Menu working done"
    expect clerk.stderr() == "deskprinter: filed reports/day-book/0001\n"
    expect printed("day-book/0001") == day_book()
    expect Exec.calls.last() == ["ledger", "-x"]
  })
}

// A step of a session. # is its position, so that a repeat or a swap shows.
table Output   | text: Str {
  printer_on   | "\u{1b}[5i"
  printer_off  | "\u{1b}[4i"
  half_a_code  | "\u{1b}[4"
  cursor_code  | "\u{1b}[5A"
  entry        | "\nEntry #.00\n"
  first_page   | "\nTAX  Page 1\nDue #.00\n\u{c}"
  whole_report | "\nVAT  Page 1 of 1\nDue #.00\n\u{c}"
  feed         | "\u{c}"
  pause        | ""
}

type Session = List<Output> where it.size <= 24
type PieceSize = Int where 1 <= it <= 40

test "all of a session's output is on the screen or in a report, once and in order" (
  session: Session,
  piece_size: PieceSize,
  fills_disk: Bool,
) {
  set_time_limit(120s)
  var steps: List<ScriptStep> = [:sleep(2s)]
  var screen = "", caught = "", is_printing = false
  outputs: List<Output> =
    [:printer_on] + session + [:printer_on, :entry, :printer_off, :half_a_code]
  for at, output in outputs {
    text = output.text.replace("#", "{at}")
    for piece in text.bytes.chunks(piece_size) {
      steps.extend([:stdout(piece.utf8_lossy()), :sleep(1ms)])
    }

    match output {
      :printer_on | :printer_off => is_printing = output is :printer_on
      :pause => steps.push(:sleep(40s))
      else => if is_printing { caught.add(text) } else { screen.add(text) }
    }
  }

  with_ledger(steps + [:read_until("quit")], () => {
    clerk = start_command("ledger")
    scenarios.wait(1s)
    if fills_disk { scenarios.set_disk_fault(:full, optional: true) }
    scenarios.wait(1m)
    scenarios.set_disk_fault(:ok)
    clerk.type_text("quit")
    expect clerk.wait_for_exit(1h) == 0
    expect clerk.stdout() == screen

    paths =
      clerk.stderr().lines().map(line => "{line.trim_prefix("deskprinter: filed ")}/printed.prn")
    expect paths.sorted() == paths_ending(".prn")
    expect paths.map(path => read_file(path) else panic("it was listed")).join("") == caught
  })
}

test "a ledger that fails, or leaves the printer on, has cut its report off" {
  (last, code) = each((off, 3), ("", 0))
  with_ledger([:stdout("{on}TAX  Page 1\n{last}")], code, () => {
    expect run_command("ledger").exit_code == code
    expect printed("tax/0001-INCOMPLETE") == "TAX  Page 1\n"
  })
}

test "a ledger that fails partway down its counted last page has cut it off" {
  page = "TAX  Page 1 of 1\nDue 5.00\n{each("Account total 5.00\nRent\n", "Total 1,23")}"
  with_ledger([:stdout("{on}{page}")], 3, () => {
    expect run_command("ledger").stderr == "deskprinter: filed reports/tax/0001-INCOMPLETE\n"
  })
}

test "a signal files what has been printed" {
  with_ledger([:stdout("{on}{day_book([1])}"), :sleep(1h)], () => {
    clerk = start_command("ledger", has_terminal: true)
    scenarios.wait(1s)
    clerk.signal(:term)
    expect clerk.wait_for_exit(10s) == 143
    expect printed("day-book/0001-INCOMPLETE") == day_book([1])
  })
}

test "a screen that's lost ends the session, and what has been printed is filed" {
  steps: List<ScriptStep> = [
    :stdout("{on}{day_book([1])}{off}"),
    :sleep(2s),
    :stdout("Menu"),
    :sleep(1h),
  ]
  with_ledger(steps, () => {
    clerk = start_command("ledger")
    scenarios.wait(1s)
    clerk.close_output()
    expect clerk.wait_for_exit(1m) == 125
    expect clerk.stderr().contains("the screen's output was lost")
    expect printed("day-book/0001-INCOMPLETE") == day_book([1])
  })
}

test "the ledger isn't started if its reports would have nowhere to go" {
  with_ledger([:stdout("Menu")], () => {
    scenarios.write_file("taken", "")
    result = run_command("--reports taken ledger")
    expect result.exit_code == 125 and result.stdout == ""
    expect result.stderr.starts_with("deskprinter: can't file reports in taken")
  })
}

test "a wrong command line" {
  with_ledger([], () => {
    Exec.only_scripts = true
    expect run_command("nothing") == CommandResult {
      exit_code: 127,
      stderr: "deskprinter: can't run nothing: no such file or folder\n",
    }

    expect run_command(each("", "--wait 0s ledger", "--heading-line 0 ledger")).exit_code == 2
  })
}

test "the folder's name and both documents give the same verdict" {
  cases: List<(Text, Text, Text)> = [
    (day_book(), "0001", "Complete"),
    (day_book([2, 3]), "0001-INCOMPLETE", "INCOMPLETE"),
    (
      day_book().replace_first("forward  100.00", "forward  100.01"),
      "0001-INCOMPLETE",
      "INCOMPLETE",
    ),
    ("DAY BOOK  PAGE 1\nContinued", "0001-INCOMPLETE", "INCOMPLETE"),
    ("DAY BOOK", "0001-UNCHECKED", "UNCHECKED"),
  ]
  (report, name, word) = each(cases)
  with_filed([report], ["day-book/{name}"], () => {
    expect text_of("day-book/{name}")
      .starts_with(if name == "0001" { "DAY BOOK" } else { "*** {word}:" })
    html = read_file("reports/day-book/{name}/report.html") else panic("it was filed")
    expect html.cut_text("<pre>").0
      .contains("<header class=\"{word.lower_ascii()}\"><strong>{word}:")
  })
}

test "a report that stops at a promise of more is incomplete" {
  with_filed(
    [paper(["DAY BOOK   PAGE 1 / Pens 1.00 / Continued on page 2"])],
    ["day-book/0001-INCOMPLETE"],
    () => {
      expect text_of("day-book/0001-INCOMPLETE").lines()[1]
        == "*** Page 1 promises another page, but no page follows it."
    },
  )
}

const headed_page = "DAY BOOK   PAGE 1 / Details  Amount / Pens 1.00"
const page_with_column_titles = "PAGE 2 / Details  Amount / Ink 2.00"
const page_with_only_entries = "PAGE 3 / Tape 3.00 / END OF REPORT"

test "a report with its heading only on page 1 is filed as one" {
  pages: List<Text> = [headed_page, page_with_column_titles, page_with_only_entries]
  with_filed([paper(pages)], ["day-book/0001"], () => {})
}

test "a report with its heading only on page 1 is incomplete if it loses a page" {
  with_filed([paper([headed_page, page_with_only_entries])], ["day-book/0001-INCOMPLETE"], () => {
    expect text_of("day-book/0001-INCOMPLETE").lines()[1] == "*** Page 2 is missing."
  })
}

test "a page with a heading of its own stays out of the report before it" {
  pages: List<Text> = ["DAY BOOK   PAGE 1 / Pens 1.00", "VAT RETURN   PAGE 2 / Ink 2.00"]
  with_filed([paper(pages)], ["day-book/0001", "vat-return/0001-INCOMPLETE"], () => {})
}

test "a date with its month in letters stays in the text, and out of the folder's name" {
  dates = ["6 JAN 2027", "Thursday, January 7, 2027", "RUN DATE 08JAN27", "9th January 27"]
  pages = dates.map(date => "DAY BOOK   {date}   PAGE 1 OF 1")
  reports = ["day-book/0001", "day-book/0002", "day-book/0003", "day-book/0004"]
  with_filed([paper(pages)], reports, () => {
    for at, report in reports { expect text_of(report).contains(dates[at]) }
  })
}

test "a report that prints over midnight is filed as one" {
  pages: List<Text> = [
    "DAY BOOK   31 DEC 2026   PAGE 1 / Pens 1.00",
    "DAY BOOK   1 JAN 2027   PAGE 2 / Ink 2.00",
  ]
  with_filed([paper(pages)], ["day-book/0001"], () => {})
}

test "a date stays out of the folder's name as Unix and fixed-width fields print it" {
  date = each("Wed Jan  6 14:35:33 2027", " 1/ 6/27", "2027-01-06T14:35:33", "DATE=06/01/27")
  with_filed([paper(["DAY BOOK   {date}   PAGE 1"])], ["day-book/0001"], () => {})
}

// Pages 1 to `count` but for `lost`, each with its number set right in `width` columns.
fn numbered_pages(label: Str, width: Int, count: Int, lost: Int = 0) -> List<Text> {
  numbers = List.filled_by(count, at => at + 1).filter(number => number != lost)
  numbers.map(number => "DAY BOOK   {label}{"{number}".pad_start(width)} / Pens   5.00")
}

test "a report isn't torn where its page number fills its field" {
  pages = each(numbered_pages("PAGE", 3, 102), numbered_pages("PAGE NO.", 2, 11))
  with_filed([paper(pages)], ["day-book/0001"], () => {})
}

test "a page that's lost after that is missed" {
  pages = numbered_pages("PAGE", 3, 102, lost: 101)
  with_filed([paper(pages)], ["day-book/0001-INCOMPLETE"], () => {
    expect text_of("day-book/0001-INCOMPLETE").lines()[1..3] == ["*** Page 101 is missing.", ""]
  })
}

test "a count of pages is read where it touches its OF, and the number touches its PAGE" {
  pages = List.filled_by(11, at => "DAY BOOK   PAGE{"{at + 1}".pad_start(2)} OF11 / Pens   5.00")
  if each(true, false) {
    with_filed([paper(pages)], ["day-book/0001"], () => {})
  } else {
    with_filed([paper(pages[..10])], ["day-book/0001-INCOMPLETE"], () => {
      expect text_of("day-book/0001-INCOMPLETE").lines()[1..3] == ["*** Page 11 is missing.", ""]
    })
  }
}

test "a month with no day stays in the folder's name" {
  with_filed([paper(["BUDGET MAY 2027   PAGE 1 OF 1"])], ["budget-may-2027/0001"], () => {})
}

test "a page with too few lines for --heading-line is untitled" {
  page = one_page_day_book(["Pens   5.00"])
  with_filed([page], ["untitled/0001"], options: "--heading-line 3", () => {})
}

test "a report's number follows the highest in its folder, whatever else is there" {
  with_ledger([:stdout("{on}{one_page_day_book(["Pens   5.00"])}{off}")], () => {
    scenarios.write_file("reports/day-book/9999-INCOMPLETE/report.txt", "first")
    scenarios.write_file("reports/day-book/old/report.txt", "second")
    expect run_command("ledger").stderr == listing(["day-book/10000"])
    expect contents_of("reports/day-book/").filter(file => not file.0.starts_with("10000/"))
      == [("9999-INCOMPLETE/report.txt", "first"), ("old/report.txt", "second")]
  })
}

test "a numbered end mark just under a footer is the last page" {
  with_filed(
    [paper(["BOOK / Pens 1.00 / PAGE 1 / END OF REPORT  PAGE 2"])],
    ["book/0001"],
    () => {},
  )
}

fn page_count(report: Str) -> Int { text_of(report).count(form_feed) }

test "a footer with words under it stays on its page" {
  pages: List<Text> = [
    "DAY BOOK   PAGE 1 / Pens 1.00 / ACME   PAGE 1 / Registered in England",
    "DAY BOOK   PAGE 2 / Ink 2.00 / ACME   PAGE 2 / Registered in England",
  ]
  with_filed([paper(pages)], ["day-book/0001"], () => { expect page_count("day-book/0001") == 2 })
}

test "a printer's setting ends neither a page nor a line, even in a burst of its own" {
  cases: List<(List<Text>, Int)> = [
    (
      [
        "DAY BOOK   PAGE 1\r\nPens 1.00\r\n\u{1b}",
        "A",
        "\u{c}",
        paper(["Ink 2.00 / END OF REPORT"]),
      ],
      1,
    ),
    (
      [
        "DAY BOOK   PAGE 1\r\nC/F \u{1b}",
        "l",
        "\n",
        paper(["1.00", "DAY BOOK   PAGE 2 / B/F 1.00 / END OF REPORT"]),
      ],
      2,
    ),
  ]
  (bursts, count) = each(cases)
  sent = if each(true, false) { bursts } else { [bursts.join("")] }
  with_filed(sent, ["day-book/0001"], pause: 1m, () => {
    expect page_count("day-book/0001") == count
  })
}

const promises: List<Text> = [
  "TO BE CONTINUED",
  "Cont/d...",
  "Continued on the next page",
  "CONTINUED   06/01/27",
  "CONTINUED   PAGE 1",
]

test "a promise in other words, or beside a date or its page's number, needs its page" {
  promise = each(promises)
  first = "{each("DAY BOOK   PAGE 1", "DAY BOOK")} / Pens 1.00 / {promise}"
  with_filed([paper([first])], ["day-book/0001-INCOMPLETE"], () => {})
}

test "such a promise is kept by the next page" {
  promise = each(promises)
  first = "DAY BOOK   PAGE 1 / Pens 1.00 / {promise}"
  with_filed([paper([first, "DAY BOOK   PAGE 2 / Ink 2.00"])], ["day-book/0001"], () => {})
}

test "a page that's headed as continued keeps its number, and promises nothing" {
  pages: List<Text> = ["DAY BOOK   PAGE 1 / Pens 1.00", "CONTINUED   PAGE 2 / Ink 2.00"]
  with_filed([paper(pages)], ["day-book/0001"], () => {})
}

// A day book of two pages, with only these lines for its totals.
fn carrying(carried: Str, brought: Str) -> Text {
  paper(["DAY BOOK   PAGE 1 / {carried}", "DAY BOOK   PAGE 2 / {brought} / END OF REPORT"])
}

test "totals that differ in a year or a side, or that have overflowed, mark the report" {
  (carried, brought) = each(
    ("C/F 31 JAN 12 5.00", "B/F 31 JAN 13 5.00"),
    ("C/F 5.00 OD", "B/F 5.00"),
    ("Credit balance c/f 5.00", "Debit balance b/f 5.00"),
    ("C/F  5.00  ********", "B/F  5.00  ********"),
    ("C/F  5.00  ########", "B/F  5.00  ########"),
  )
  with_filed([carrying(carried, brought)], ["day-book/0001-INCOMPLETE"], () => {})
}

test "totals that only differ in how they're dated or set out are equal" {
  (carried, brought) = each(
    ("C/F 31 JAN 27 5.00", "B/F 1 FEB 27 5.00"),
    ("C/F 31 DEC 2026 5.00", "B/F 1 JAN 2027 5.00"),
    ("C/F 5.00 OD", "B/F 5.00OD"),
    ("Credit balance c/f 5.00", "B/F 5.00 CR"),
    ("Credit card c/f 5.00", "B/F 5.00"),
    ("***** C/F  5.00 *****", "B/F  *****5.00"),
  )
  with_filed([carrying(carried, brought)], ["day-book/0001"], () => {})
}

test "a trial balance's column titles label no total, and the totals under them are checked" {
  titles = "Account   Balance B/F   Movement   Balance C/F"
  (carried, brought, mark) = each(
    ("", "", ""),
    ("Carried forward   3.00", "Brought forward   3.00", ""),
    ("Carried forward   3.00", "Brought forward   3.01", "-INCOMPLETE"),
    ("Carried forward   3.00", "Brought forward", "-INCOMPLETE"),
    ("Carried forward", "Brought forward   3.00", "-INCOMPLETE"),
    ("Carried forward", "Brought forward", "-INCOMPLETE"),
  )
  first = "TRIAL BALANCE   PAGE 1 OF 2 / {titles} / Cash   1.00   2.00   3.00 / {carried}"
  second = "TRIAL BALANCE   PAGE 2 OF 2 / {titles} / {brought} / Bank   1.00   2.00   3.00"
  with_filed([paper([first, second])], ["trial-balance/0001{mark}"], () => {})
}

test "a sheet with only the end mark is filed with its report" {
  pages: List<Text> = ["DAY BOOK   PAGE 1 / Pens 1.00", "*** END OF REPORT ***"]
  with_filed([paper(pages)], ["day-book/0001"], () => {
    expect text_of("day-book/0001").contains("*** END OF REPORT ***")
  })
}

test "an end sheet isn't the page that was promised" {
  first = each(
    "DAY BOOK   PAGE 1 / Pens 1.00 / C/F 1.00",
    "DAY BOOK   PAGE 1 / Pens 1.00 / Continued",
    "DAY BOOK   PAGE 1 OF 2 / Pens 1.00",
  )
  with_filed([paper([first, "*** END OF REPORT ***"])], ["day-book/0001-INCOMPLETE"], () => {})
}

test "a Carried forward with no amount promises a page, which an end sheet isn't" {
  pages: List<Text> = [
    "TAX   PAGE 1 / Due   1.00",
    "TAX   PAGE 2 / Carried forward / Due   2.00",
    "END OF REPORT",
  ]
  with_filed([paper(pages)], ["tax/0001-INCOMPLETE"], () => {
    expect text_of("tax/0001-INCOMPLETE").lines()[1..3]
      == ["*** Page 2 carries a total forward, but no page follows it.", ""]
  })
}

test "an end sheet with no report open is filed alone" {
  pages: List<Text> = ["DAY BOOK   PAGE 1 OF 1 / Pens 1.00", "*** END OF REPORT ***"]
  with_filed([paper(pages)], ["day-book/0001", "end-of-report/0001-UNCHECKED"], () => {})
}

// Lines that " / " parts, with no form feed after them.
fn unfed(page: Str) -> Text { paper([page]).trim_suffix(form_feed) }

test "each statement keeps its own entries, though it has an amount above its page number" {
  ann = unfed("STATEMENT / Ann   Credit limit 500.00 / PAGE 1 OF 1 / Pens   5.00 / END OF REPORT")
  bob = unfed("STATEMENT / Bob   Credit limit 900.00 / PAGE 1 OF 1 / Ink   2.00 / END OF REPORT")
  with_filed([ann + bob], ["statement/0001", "statement/0002"], () => {
    expect printed("statement/0001") == ann and printed("statement/0002") == bob
  })
}

test "an end mark parts a report with no page numbers from another" {
  stock = (unfed("STOCK LIST / Pens   5.00 / END OF REPORT"), "stock-list/0001-UNCHECKED")
  book = (unfed("DAY BOOK   PAGE 1 / Ink   2.00 / END OF REPORT"), "day-book/0001")
  ((first, first_folder), (second, second_folder)) = each((stock, book), (book, stock))
  with_filed([first + second], [first_folder, second_folder], () => {
    expect printed(first_folder) == first and printed(second_folder) == second
  })
}

test "a closing remark stays with the end mark" {
  page = "DAY BOOK   PAGE 1 OF 1 / Pens   5.00 / END OF REPORT / 2 records printed"
  with_filed([paper([page])], ["day-book/0001"], () => {})
}

test "a page's own footer stays with the end mark above it" {
  book = unfed("DAY BOOK / Pens   5.00 / END OF REPORT / PAGE 1 OF 1")
  stock = unfed("STOCK LIST / Ink   2.00 / END OF REPORT / PAGE 1 OF 1")
  with_filed([book + stock], ["day-book/0001", "stock-list/0001"], () => {
    expect printed("day-book/0001") == book and printed("stock-list/0001") == stock
  })
}

test "a layout's heading names the folder, in a session and in recovery" {
  report = paper(["ACME LTD   PAGE 1 / Cash book / Pens 1.00 / END OF REPORT"])
  with_ledger([:stdout("{on}{report}{off}")], () => {
    scenarios.write_file("layouts", "report CASH BOOK")
    scenarios.write_file("reports/.spool/1/unfiled.prn", report)
    expect run_command("--layouts layouts ledger").exit_code == 0
    expect paths_ending(".prn")
      == ["reports/cash-book/0001/printed.prn", "reports/cash-book/0002/printed.prn"]
  })
}

test "nothing is run without the layouts that were asked for" {
  with_ledger([:stdout("Menu")], () => {
    expect run_command("--layouts layouts ledger") == CommandResult {
      exit_code: 2,
      stderr: "deskprinter: can't read the layouts in layouts: no such file or folder\n",
    }

    scenarios.write_file("layouts", "report A\n\nreport a")
    expect run_command("--layouts layouts ledger") == CommandResult {
      exit_code: 2,
      stderr: "deskprinter: can't read the layouts in layouts: line 3: an earlier layout has this heading\n",
    }

    expect Exec.calls.is_empty()
  })
}

// Expects one cash book with this mark, whose spreadsheet has these rows under its first.
fn expect_cash_book(bursts: [Text], mark: Str, rows: [Str]) {
  with_filed(bursts, ["cash-book/0001{mark}"], cash_layout, pause: 1m, () => {
    path = "reports/cash-book/0001{mark}/entries{mark}.csv"
    expect paths_ending(".csv") == [path]
    expect read_file(path)
      == "Page,Date,Details,Debit,Credit\n{rows.map(row => "{row}\n").join("")}"
  })
}

const smith_row = `1,05/01/27,"Smith, J",1200.50,`
const oil_row = "1,05/01/27,Total Oil,,30.00"
const refund_row = "2,06/01/27,'=Refund,-0.50,"

test "a cash book that adds up is filed with its entries, in bold or not" {
  bold = cash_book()
    .split(0x0c)
    .map(page => page.lines().map(line => "{line}\r{line}\r\n").join(""))
    .join(form_feed)
  expect_cash_book([each(cash_book(), bold)], "", [smith_row, oil_row, refund_row])
}

test "without its layout, a cash book is filed under its first line, with no spreadsheet" {
  with_filed([cash_book()], ["acme-ltd/0001"], () => { expect paths_ending(".csv") == [] })
}

test "a cash book that doesn't add up is incomplete, and so is its spreadsheet" {
  cases: List<(Text, List<Str>)> = [
    ("", []),
    ("{smith} / {smith}", [smith_row, smith_row]),
    ("05/01/27|Smith, J||1,200.50", [`1,05/01/27,"Smith, J",,1200.50`]),
    (smith.replace("50", "51"), [`1,05/01/27,"Smith, J",1200.51,`]),
  ]
  (entries, rows) = each(cases)
  expect_cash_book([cash_book(entries)], "-INCOMPLETE", rows + [oil_row, refund_row])
}

test "a sum that differs is given at the top of both documents" {
  with_filed(
    [cash_book(smith.replace("50", "51"))],
    ["cash-book/0001-INCOMPLETE"],
    cash_layout,
    pause: 1m,
    () => {
      fault = "On page 1, Debit adds up to 1,300.51, but its total is 1,300.50."
      expect text_of("cash-book/0001-INCOMPLETE").lines()[1..3] == ["*** {fault}", ""]
      expect read_file("reports/cash-book/0001-INCOMPLETE/report.html")
          ?.contains("</strong><p>{fault}</p></header>")
        == true
    },
  )
}

test "a total that's brought forward in another column marks the cash book" {
  pages = paper([
    "{cash_header_1} / |Pens|5.00| / |Carried forward|5.00|",
    "{cash_header_2} / |Brought forward||5.00 / |Total||5.00",
  ])
  expect_cash_book([pages], "-INCOMPLETE", ["1,,Pens,5.00,"])
}

test "entries wait for a total on a later page" {
  first = paper(["{cash_header_1} / |Pens|5.00| / |Total for Smith|5.00|"])
  second = paper(["{cash_header_2} / |Ink|2.00 CR| / |Total|3.00|"])
  if each(true, false) {
    bursts: List<Text> = each([first, second], [first + second])
    expect_cash_book(bursts, "", ["1,,Pens,5.00,", "2,,Ink,-2.00,"])
  } else {
    expect_cash_book([first], "-INCOMPLETE", ["1,,Pens,5.00,"])
  }
}

test "each run of entries needs its own total" {
  (line, mark) = each(("|Total|6.00|", ""), ("|Balance b/f|0.00|", "-INCOMPLETE"))
  page = "{cash_header_1} / |Balance b/f|5.00| / |Pens|1.00| / {line} / |Totally Ink|2.00| / |TOTAL|2.00| / |Balance c/f|2.00| / END OF REPORT"
  expect_cash_book([paper([page])], mark, ["1,,Pens,1.00,", "1,,Totally Ink,2.00,"])
}

test "an entry with an amount that's unreadable or out of place still has its row" {
  pens = in_columns("|Pens|5.00|")
  cases: List<(Text, Str, Str)> = [
    ("|Pens at 2.50|5.00|", "", "1,,Pens at 2.50,5.00,"),
    ("|Pens|5.00|*****", "-INCOMPLETE", "1,,Pens,5.00,*****"),
    (pens.replace("5.00", " 5.00"), "-INCOMPLETE", "1,,Pens,5.0,0.00"),
    ("{pens}  9.00", "-INCOMPLETE", "1,,Pens,5.00,"),
  ]
  (line, mark, row) = each(cases)
  expect_cash_book([paper(["{cash_header_1} / {line} / |Total|5.00|"])], mark, [row])
}

test "a cash book with no page numbers is unchecked, and another report has no spreadsheet" {
  pages = paper([
    "Cash Book   06/01/27 / |Pens|5.00| / |Total|5.00| / END OF REPORT",
    "DAY BOOK   PAGE 1 / |Pens|5.00| / |Total|6.00|",
  ])
  with_filed([pages], ["cash-book/0001-UNCHECKED", "day-book/0001"], cash_layout, pause: 1m, () => {
    path = "reports/cash-book/0001-UNCHECKED/entries-UNCHECKED.csv"
    expect paths_ending(".csv") == [path]
    expect read_file(path) == "Page,Date,Details,Debit,Credit\n1,,Pens,5.00,\n"
  })
}

test "a spool is added up once the layouts can be read, and is left alone until then" {
  with_ledger([:stdout("Menu")], () => {
    scenarios.write_file("reports/.spool/1/unfiled.prn", cash_book(""))
    scenarios.write_file("layouts", cash_layout.replace("46-57", "45-57"))
    expect run_command("--layouts layouts ledger") == CommandResult {
      exit_code: 2,
      stderr: "deskprinter: can't read the layouts in layouts: line 5: this column overlaps Debit\n",
    }

    expect Exec.calls.is_empty() and paths_ending(".prn") == ["reports/.spool/1/unfiled.prn"]
    expect read_file("reports/.spool/1/unfiled.prn") == cash_book("")

    scenarios.write_file("layouts", cash_layout)
    expect run_command("--layouts layouts ledger").stderr
      == "deskprinter: filed reports/cash-book/0001-INCOMPLETE\n"
    expect paths_ending(".csv") == ["reports/cash-book/0001-INCOMPLETE/entries-INCOMPLETE.csv"]
  })
}

test "a day book whose figures have an unknown mark is incomplete, and its top names the page" {
  form = each("R#", "US$#", "₹#", "#F", "<#>", "−#")
  (entry, total) = (form.replace("#", "5.00"), form.replace("#", "7.00"))
  plain: List<Text> = each([], [day_line("Pens", "5.00"), day_line("Total", "5.00")])
  lines = plain + [day_line("Refund", entry), day_line("Total", total)]
  with_filed([one_page_day_book(lines)], ["day-book/0001-INCOMPLETE"], day_layout, () => {
    expect text_of("day-book/0001-INCOMPLETE").lines()[1]
      == "*** On page 1, \"{entry}\" under Amount can't be read as one amount."
  })
}

fn expect_only_pens() {
  expect read_file("reports/day-book/0001/entries.csv") == "Page,Details,Amount\n1,Pens,5.00\n"
}

test "a percentage in a sum column isn't an entry" {
  lines = [day_line("Details", "VAT 17.50%"), day_line("Pens", "5.00"), day_line("Total", "5.00")]
  with_filed([one_page_day_book(lines)], ["day-book/0001"], day_layout, () => expect_only_pens())
}

test "a reference in a sum column below the heading marks the report, unless it's skipped" {
  lines = [day_line("Ledger", "V2.10"), day_line("Pens", "5.00"), day_line("Total", "5.00")]
  page = one_page_day_book(lines)
  if each(true, false) {
    with_filed([page], ["day-book/0001-INCOMPLETE"], day_layout, () => {})
  } else {
    with_filed([page], ["day-book/0001"], "{day_layout}skip Ledger", () => expect_only_pens())
  }
}

test "a total under an end mark is added up with its report, and not with the next" {
  lines = [day_line("Pens", "5.00"), "END OF REPORT", day_line("Total", "5.00")]
  book = one_page_day_book(lines).trim_suffix(form_feed)
  stock = "STOCK LIST   PAGE 1 OF 1\r\n{day_line("Ink", "2.00")}\r\nEND OF REPORT\r\n"
  with_filed(["{book}{stock}"], ["day-book/0001", "stock-list/0001"], day_layout, () => {
    expect printed("day-book/0001") == book and printed("stock-list/0001") == stock
    expect_only_pens()
  })
}

test "figures that a move of the print head parts are apart in both documents" {
  page = paper(["STOCK LIST   PAGE 1 OF 1 / Pens   10\u{1b}[8C5.00"])
  with_filed([page], ["stock-list/0001"], () => {
    line = "\nPens   10{" ".repeat(8)}5.00\n"
    expect text_of("stock-list/0001").contains(line)
    expect read_file("reports/stock-list/0001/report.html")?.contains(line) == true
  })
}

test "a move puts a figure in its column" {
  pens = "Pens\u{1b}{each("[31G", "&a30C", "[26C")}5.00"
  with_filed(
    [one_page_day_book([pens, day_line("Total", "5.00")])],
    ["day-book/0001"],
    day_layout,
    () => expect_only_pens(),
  )
}
