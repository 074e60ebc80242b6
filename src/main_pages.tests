// Whole sessions, for which pages and lines make one report.
import server/scenarios { read_file }
import ./samples { form_feed, paper }
import ./sessions { printed, text_of, with_filed }

with scenarios

const headed_page = "DAY BOOK   PAGE 1 / Details  Amount / Pens 1.00"
const page_with_column_titles = "PAGE 2 / Details  Amount / Ink 2.00"
const page_with_only_entries = "PAGE 3 / Tape 3.00 / END OF REPORT"

test "a report with its heading only on page 1 is filed as one" {
  pages: List<Text> = [headed_page, page_with_column_titles, page_with_only_entries]
  with_filed([paper(pages)], ["day-book/0001"], () => {})
}

test "a report with its heading only on page 1 is incomplete if it loses a page" {
  with_filed([paper([headed_page, page_with_only_entries])], ["day-book/0001-INCOMPLETE"], () => {
    expect text_of("day-book/0001-INCOMPLETE").lines()[1] == "*** Page 2 is missing."
  })
}

test "a page with a heading of its own stays out of the report before it" {
  pages: List<Text> = ["DAY BOOK   PAGE 1 / Pens 1.00", "VAT RETURN   PAGE 2 / Ink 2.00"]
  with_filed([paper(pages)], ["day-book/0001", "vat-return/0001-INCOMPLETE"], () => {})
}

// Pages 1 to `count` but for `lost`, each with its number set right in `width` columns.
fn numbered_pages(label: Str, width: Int, count: Int, lost: Int = 0) -> List<Text> {
  numbers = List.filled_by(count, at => at + 1).filter(number => number != lost)
  numbers.map(number => "DAY BOOK   {label}{"{number}".pad_start(width)} / Pens   5.00")
}

test "a report isn't torn where its page number fills its field" {
  pages = each(numbered_pages("PAGE", 3, 102), numbered_pages("PAGE NO.", 2, 11))
  with_filed([paper(pages)], ["day-book/0001"], () => {})
}

test "a lost page is missed where the page numbers fill their field" {
  pages = numbered_pages("PAGE", 3, 102, lost: 101)
  with_filed([paper(pages)], ["day-book/0001-INCOMPLETE"], () => {
    expect text_of("day-book/0001-INCOMPLETE").lines()[1..3] == ["*** Page 101 is missing.", ""]
  })
}

test "a count of pages is read where it touches its OF, and the number touches its PAGE" {
  pages = List.filled_by(11, at => "DAY BOOK   PAGE{"{at + 1}".pad_start(2)} OF11 / Pens   5.00")
  if each(true, false) {
    with_filed([paper(pages)], ["day-book/0001"], () => {})
  } else {
    with_filed([paper(pages[..10])], ["day-book/0001-INCOMPLETE"], () => {
      expect text_of("day-book/0001-INCOMPLETE").lines()[1..3] == ["*** Page 11 is missing.", ""]
    })
  }
}

fn page_count(report: Str) -> Int { text_of(report).count(form_feed) }

test "a footer with words under it stays on its page" {
  pages: List<Text> = [
    "DAY BOOK   PAGE 1 / Pens 1.00 / ACME   PAGE 1 / Registered in England",
    "DAY BOOK   PAGE 2 / Ink 2.00 / ACME   PAGE 2 / Registered in England",
  ]
  with_filed([paper(pages)], ["day-book/0001"], () => { expect page_count("day-book/0001") == 2 })
}

test "a printer's setting ends neither a page nor a line, even in a burst of its own" {
  cases: List<(List<Text>, Int)> = [
    (
      [
        "DAY BOOK   PAGE 1\r\nPens 1.00\r\n\u{1b}",
        "A",
        "\u{c}",
        paper(["Ink 2.00 / END OF REPORT"]),
      ],
      1,
    ),
    (
      [
        "DAY BOOK   PAGE 1\r\nC/F \u{1b}",
        "l",
        "\n",
        paper(["1.00", "DAY BOOK   PAGE 2 / B/F 1.00 / END OF REPORT"]),
      ],
      2,
    ),
  ]
  (bursts, count) = each(cases)
  sent = if each(true, false) { bursts } else { [bursts.join("")] }
  with_filed(sent, ["day-book/0001"], pause: 1m, () => {
    expect page_count("day-book/0001") == count
  })
}

test "figures that a move of the print head parts are apart in both documents" {
  page = paper(["STOCK LIST   PAGE 1 OF 1 / Pens   10\u{1b}[8C5.00"])
  with_filed([page], ["stock-list/0001"], () => {
    line = "\nPens   10{" ".repeat(8)}5.00\n"
    expect text_of("stock-list/0001").contains(line)
    expect read_file("reports/stock-list/0001/report.html")?.contains(line) == true
  })
}

test "a numbered end mark just under a footer is the last page" {
  with_filed(
    [paper(["BOOK / Pens 1.00 / PAGE 1 / END OF REPORT  PAGE 2"])],
    ["book/0001"],
    () => {},
  )
}

test "a sheet with only the end mark is filed with its report" {
  pages: List<Text> = ["DAY BOOK   PAGE 1 / Pens 1.00", "*** END OF REPORT ***"]
  with_filed([paper(pages)], ["day-book/0001"], () => {
    expect text_of("day-book/0001").contains("*** END OF REPORT ***")
  })
}

test "an end sheet isn't the page that was promised" {
  first = each(
    "DAY BOOK   PAGE 1 / Pens 1.00 / C/F 1.00",
    "DAY BOOK   PAGE 1 / Pens 1.00 / Continued",
    "DAY BOOK   PAGE 1 OF 2 / Pens 1.00",
  )
  with_filed([paper([first, "*** END OF REPORT ***"])], ["day-book/0001-INCOMPLETE"], () => {})
}

test "a Carried forward with no amount promises a page, which an end sheet isn't" {
  pages: List<Text> = [
    "TAX   PAGE 1 / Due   1.00",
    "TAX   PAGE 2 / Carried forward / Due   2.00",
    "END OF REPORT",
  ]
  with_filed([paper(pages)], ["tax/0001-INCOMPLETE"], () => {
    expect text_of("tax/0001-INCOMPLETE").lines()[1..3]
      == ["*** Page 2 carries a total forward, but no page follows it.", ""]
  })
}

test "an end sheet with no report open is filed alone" {
  pages: List<Text> = ["DAY BOOK   PAGE 1 OF 1 / Pens 1.00", "*** END OF REPORT ***"]
  with_filed([paper(pages)], ["day-book/0001", "end-of-report/0001-UNCHECKED"], () => {})
}

// Lines that " / " parts, with no form feed after them.
fn unfed(page: Str) -> Text { paper([page]).trim_suffix(form_feed) }

test "each statement keeps its own entries, though it has an amount above its page number" {
  ann = unfed("STATEMENT / Ann   Credit limit 500.00 / PAGE 1 OF 1 / Pens   5.00 / END OF REPORT")
  bob = unfed("STATEMENT / Bob   Credit limit 900.00 / PAGE 1 OF 1 / Ink   2.00 / END OF REPORT")
  with_filed([ann + bob], ["statement/0001", "statement/0002"], () => {
    expect printed("statement/0001") == ann and printed("statement/0002") == bob
  })
}

test "an end mark parts a report with no page numbers from another" {
  stock = (unfed("STOCK LIST / Pens   5.00 / END OF REPORT"), "stock-list/0001-UNCHECKED")
  book = (unfed("DAY BOOK   PAGE 1 / Ink   2.00 / END OF REPORT"), "day-book/0001")
  ((first, first_folder), (second, second_folder)) = each((stock, book), (book, stock))
  with_filed([first + second], [first_folder, second_folder], () => {
    expect printed(first_folder) == first and printed(second_folder) == second
  })
}

test "a closing remark stays with the end mark" {
  page = "DAY BOOK   PAGE 1 OF 1 / Pens   5.00 / END OF REPORT / 2 records printed"
  with_filed([paper([page])], ["day-book/0001"], () => {})
}

test "a page's own footer stays with the end mark above it" {
  book = unfed("DAY BOOK / Pens   5.00 / END OF REPORT / PAGE 1 OF 1")
  stock = unfed("STOCK LIST / Ink   2.00 / END OF REPORT / PAGE 1 OF 1")
  with_filed([book + stock], ["day-book/0001", "stock-list/0001"], () => {
    expect printed("day-book/0001") == book and printed("stock-list/0001") == stock
  })
}
