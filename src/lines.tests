fn page_of(text: Str) -> (Size, Size?)? {
  label = try read(text).label
  (label.number, label.of)
}

fn role_text(text: Str) -> Text {
  match read(text).role {
    :brought(totals) => "brought {totals_text(totals)}"
    :carried(totals) => "carried {totals_text(totals)}"
    :total => "total"
    :end_mark => "end mark"
    :other => "other"
  }
}

fn totals_text(totals: List<Amount>?) -> Text {
  (totals else return "unreadable").map(amount => amount.text()).join(" ")
}

test "a title leaves out what varies from page to page" {
  text = each(
    "Profit & Loss",
    "*** PROFIT & LOSS ***   PAGE   12",
    "RUN DATE: 06/01/27  PROFIT & LOSS (continued)  TIME: 9:05 PM  Page 2 of 3",
    "06-Jan-27 14:30:59  --- PROFIT & LOSS ---\r\n",
    "P\u{8}PROFIT & LOSS\r_____________",
  )
  expect read(text).title == "PROFIT & LOSS"
}

test "page numbers" {
  expect page_of(each("PAGE 2", "Ledger Page:0002", "PAGE NO. 2  LEDGER", "- page 2 -"))
    == (2, none)
  expect page_of(each("Page 2 of 5", "(PAGE 2/5)", "V 1.02  PAGE 2 / 5  06/01/27")) == (2, 5)
}

test "a mention of a page doesn't number this one" {
  text = each("Continued on page 3", "Back page 2  150.00", "PAGE TOTAL 5", "Homepage 2", "PAGE")
  expect page_of(text) is none
  expect page_of("PAGE 99999999999999999999") is none
}

test "carried totals" {
  expect role_text("Carried forward   1,200.00   35.10 CR") == "carried 1,200.00 35.10 CR"
  expect role_text("4010 Total c/f to page 3 ......$**12.00") == "carried 12.00"
  expect role_text("31/12/26  Balance brought forward:7.00") == "brought 7.00"
  expect role_text("7.00 CR  (B/F from page 1)") == "brought 7.00 CR"
  expect role_text("B/FWD 1 234.56") == "brought 1.00 234.56"
}

test "a total that can't be read isn't guessed at" {
  text = each("C/F", "C/F ********", "C/F 5.00 1O.00", "C/F 100.00\rC/F 100.01")
  expect role_text(text) == "carried unreadable"
}

test "the end of a report" {
  expect role_text("*** End of report ***") == "end mark"
  expect role_text("End of report fee  10.00") == "other"
  expect role_text("End of reporting period") == "other"
  expect role_text("Grand total:  10.00") == "total"
}

test "no bytes cause a panic" (printed: List<u8>) { _ = read(printed) }
