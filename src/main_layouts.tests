// Whole sessions with --layouts.
import server/scenarios { CommandResult, read_file, run_command }
import ./samples {
  cash_book, cash_header_1, cash_header_2, cash_layout, day_layout, day_line, form_feed, in_columns,
  one_page_day_book, paper, smith,
}
import ./sessions { off, on, paths_ending, printed, text_of, with_filed, with_ledger }

with scenarios

test "nothing is run without the layouts that were asked for" {
  with_ledger([:stdout("Menu")], () => {
    expect run_command("--layouts layouts ledger") == CommandResult {
      exit_code: 2,
      stderr: "deskprinter: can't read the layouts in layouts: no such file or folder\n",
    }

    scenarios.write_file("layouts", "report A\n\nreport a")
    expect run_command("--layouts layouts ledger") == CommandResult {
      exit_code: 2,
      stderr: "deskprinter: can't read the layouts in layouts: line 3: an earlier layout has this heading\n",
    }

    expect Exec.calls.is_empty()
  })
}

test "a layout's heading names the folder, in a session and in recovery" {
  report = paper(["ACME LTD   PAGE 1 / Cash book / Pens 1.00 / END OF REPORT"])
  with_ledger([:stdout("{on}{report}{off}")], () => {
    scenarios.write_file("layouts", "report CASH BOOK")
    scenarios.write_file("reports/.spool/1/unfiled.prn", report)
    expect run_command("--layouts layouts ledger").exit_code == 0
    expect paths_ending(".prn")
      == ["reports/cash-book/0001/printed.prn", "reports/cash-book/0002/printed.prn"]
  })
}

test "a spool is added up once the layouts can be read, and is left alone until then" {
  with_ledger([:stdout("Menu")], () => {
    scenarios.write_file("reports/.spool/1/unfiled.prn", cash_book(""))
    scenarios.write_file("layouts", cash_layout.replace("46-57", "45-57"))
    expect run_command("--layouts layouts ledger") == CommandResult {
      exit_code: 2,
      stderr: "deskprinter: can't read the layouts in layouts: line 5: this column overlaps Debit\n",
    }

    expect Exec.calls.is_empty() and paths_ending(".prn") == ["reports/.spool/1/unfiled.prn"]
    expect read_file("reports/.spool/1/unfiled.prn") == cash_book("")

    scenarios.write_file("layouts", cash_layout)
    expect run_command("--layouts layouts ledger").stderr
      == "deskprinter: filed reports/cash-book/0001-INCOMPLETE\n"
    expect paths_ending(".csv") == ["reports/cash-book/0001-INCOMPLETE/entries-INCOMPLETE.csv"]
  })
}

// Expects one cash book with this mark, whose spreadsheet has these rows under its first.
fn expect_cash_book(bursts: [Text], mark: Str, rows: [Str]) {
  with_filed(bursts, ["cash-book/0001{mark}"], cash_layout, pause: 1m, () => {
    path = "reports/cash-book/0001{mark}/entries{mark}.csv"
    expect paths_ending(".csv") == [path]
    expect read_file(path)
      == "Page,Date,Details,Debit,Credit\n{rows.map(row => "{row}\n").join("")}"
  })
}

const smith_row = `1,05/01/27,"Smith, J",1200.50,`
const oil_row = "1,05/01/27,Total Oil,,30.00"
const refund_row = "2,06/01/27,'=Refund,-0.50,"

test "a cash book that adds up is filed with its entries, in bold or not" {
  bold = cash_book()
    .split(0x0c)
    .map(page => page.lines().map(line => "{line}\r{line}\r\n").join(""))
    .join(form_feed)
  expect_cash_book([each(cash_book(), bold)], "", [smith_row, oil_row, refund_row])
}

test "without its layout, a cash book is filed under its first line, with no spreadsheet" {
  with_filed([cash_book()], ["acme-ltd/0001"], () => { expect paths_ending(".csv") == [] })
}

test "a cash book that doesn't add up is incomplete, and so is its spreadsheet" {
  cases: List<(Text, List<Str>)> = [
    ("", []),
    ("{smith} / {smith}", [smith_row, smith_row]),
    ("05/01/27|Smith, J||1,200.50", [`1,05/01/27,"Smith, J",,1200.50`]),
    (smith.replace("50", "51"), [`1,05/01/27,"Smith, J",1200.51,`]),
  ]
  (entries, rows) = each(cases)
  expect_cash_book([cash_book(entries)], "-INCOMPLETE", rows + [oil_row, refund_row])
}

test "a sum that differs is given at the top of both documents" {
  with_filed(
    [cash_book(smith.replace("50", "51"))],
    ["cash-book/0001-INCOMPLETE"],
    cash_layout,
    pause: 1m,
    () => {
      fault = "On page 1, Debit adds up to 1,300.51, but its total is 1,300.50."
      expect text_of("cash-book/0001-INCOMPLETE").lines()[1..3] == ["*** {fault}", ""]
      expect read_file("reports/cash-book/0001-INCOMPLETE/report.html")
          ?.contains("</strong><p>{fault}</p></header>")
        == true
    },
  )
}

test "a total that's brought forward in another column marks the cash book" {
  pages = paper([
    "{cash_header_1} / |Pens|5.00| / |Carried forward|5.00|",
    "{cash_header_2} / |Brought forward||5.00 / |Total||5.00",
  ])
  expect_cash_book([pages], "-INCOMPLETE", ["1,,Pens,5.00,"])
}

test "entries wait for a total on a later page" {
  first = paper(["{cash_header_1} / |Pens|5.00| / |Total for Smith|5.00|"])
  second = paper(["{cash_header_2} / |Ink|2.00 CR| / |Total|3.00|"])
  if each(true, false) {
    bursts: List<Text> = each([first, second], [first + second])
    expect_cash_book(bursts, "", ["1,,Pens,5.00,", "2,,Ink,-2.00,"])
  } else {
    expect_cash_book([first], "-INCOMPLETE", ["1,,Pens,5.00,"])
  }
}

test "each run of entries needs its own total" {
  (line, mark) = each(("|Total|6.00|", ""), ("|Balance b/f|0.00|", "-INCOMPLETE"))
  page = "{cash_header_1} / |Balance b/f|5.00| / |Pens|1.00| / {line} / |Totally Ink|2.00| / |TOTAL|2.00| / |Balance c/f|2.00| / END OF REPORT"
  expect_cash_book([paper([page])], mark, ["1,,Pens,1.00,", "1,,Totally Ink,2.00,"])
}

test "an entry with an amount that's unreadable or out of place still has its row" {
  pens = in_columns("|Pens|5.00|")
  cases: List<(Text, Str, Str)> = [
    ("|Pens at 2.50|5.00|", "", "1,,Pens at 2.50,5.00,"),
    ("|Pens|5.00|*****", "-INCOMPLETE", "1,,Pens,5.00,*****"),
    (pens.replace("5.00", " 5.00"), "-INCOMPLETE", "1,,Pens,5.0,0.00"),
    ("{pens}  9.00", "-INCOMPLETE", "1,,Pens,5.00,"),
  ]
  (line, mark, row) = each(cases)
  expect_cash_book([paper(["{cash_header_1} / {line} / |Total|5.00|"])], mark, [row])
}

test "a cash book with no page numbers is unchecked, and another report has no spreadsheet" {
  pages = paper([
    "Cash Book   06/01/27 / |Pens|5.00| / |Total|5.00| / END OF REPORT",
    "DAY BOOK   PAGE 1 / |Pens|5.00| / |Total|6.00|",
  ])
  with_filed([pages], ["cash-book/0001-UNCHECKED", "day-book/0001"], cash_layout, pause: 1m, () => {
    path = "reports/cash-book/0001-UNCHECKED/entries-UNCHECKED.csv"
    expect paths_ending(".csv") == [path]
    expect read_file(path) == "Page,Date,Details,Debit,Credit\n1,,Pens,5.00,\n"
  })
}

fn expect_only_pens() {
  expect read_file("reports/day-book/0001/entries.csv") == "Page,Details,Amount\n1,Pens,5.00\n"
}

test "a day book whose figures have an unknown mark is incomplete, and its top names the page" {
  form = each("R#", "US$#", "₹#", "#F", "<#>", "−#")
  (entry, total) = (form.replace("#", "5.00"), form.replace("#", "7.00"))
  plain: List<Text> = each([], [day_line("Pens", "5.00"), day_line("Total", "5.00")])
  lines = plain + [day_line("Refund", entry), day_line("Total", total)]
  with_filed([one_page_day_book(lines)], ["day-book/0001-INCOMPLETE"], day_layout, () => {
    expect text_of("day-book/0001-INCOMPLETE").lines()[1]
      == "*** On page 1, \"{entry}\" under Amount can't be read as one amount."
  })
}

test "a percentage in a sum column isn't an entry" {
  lines = [day_line("Details", "VAT 17.50%"), day_line("Pens", "5.00"), day_line("Total", "5.00")]
  with_filed([one_page_day_book(lines)], ["day-book/0001"], day_layout, () => expect_only_pens())
}

test "a reference in a sum column below the heading marks the report, unless it's skipped" {
  lines = [day_line("Ledger", "V2.10"), day_line("Pens", "5.00"), day_line("Total", "5.00")]
  page = one_page_day_book(lines)
  if each(true, false) {
    with_filed([page], ["day-book/0001-INCOMPLETE"], day_layout, () => {})
  } else {
    with_filed([page], ["day-book/0001"], "{day_layout}skip Ledger", () => expect_only_pens())
  }
}

test "a total under an end mark is added up with its report, and not with the next" {
  lines = [day_line("Pens", "5.00"), "END OF REPORT", day_line("Total", "5.00")]
  book = one_page_day_book(lines).trim_suffix(form_feed)
  stock = "STOCK LIST   PAGE 1 OF 1\r\n{day_line("Ink", "2.00")}\r\nEND OF REPORT\r\n"
  with_filed(["{book}{stock}"], ["day-book/0001", "stock-list/0001"], day_layout, () => {
    expect printed("day-book/0001") == book and printed("stock-list/0001") == stock
    expect_only_pens()
  })
}

test "a move puts a figure in its column" {
  pens = "Pens\u{1b}{each("[31G", "&a30C", "[26C")}5.00"
  with_filed(
    [one_page_day_book([pens, day_line("Total", "5.00")])],
    ["day-book/0001"],
    day_layout,
    () => expect_only_pens(),
  )
}
