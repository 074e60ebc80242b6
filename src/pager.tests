pub fn split(text: Str, heading_line: Int = 1) -> List<Page> {
  var pager = Pager.new(heading_line)
  pager.print(text.replace("^L", "\u{c}")) + pager.eject()
}

fn texts(text: Str) -> List<Text> {
  split(text).map(page => page.printed.utf8_lossy().replace("\u{c}", "^L"))
}

test "a form feed ends a page, and blank sheets aren't pages" {
  expect texts("^L\r\n^Lone\n^L^Ltwo^L\u{1b}@\n") == ["^L\r\n^Lone\n^L", "^Ltwo^L"]
}

test "without form feeds, each page number has a page of its own" {
  pages: List<Text> = each(
    ["Acme\nBook  Page 1\nPens 1.00\nmemo\n", "Acme\nBook  Page 2\nInk 2.00\n"],
    ["Book page 1\nPens 1.00\n", "Book page 1\nPens 1.00\n", "Tax  Page 1\nmemo\n"],
    ["Book  Page 1\nEnd of report\n", "Rejects  Page 1\nEnd of report\n"],
    ["Book  Page 1\nEnd of report\n", "Page 1\nRejects\nNone\n"],
    ["Book  Page 1\nPens 1.00\n", "Page 1\nRejects\nTotal 0.00\n"],
    ["Book  Page 1\nEnd of report\n", "Acme\nTax  Page 1\nInk 2.00\n"],
    ["Book\nPens 1.00\nPage 1\n", "Book\nInk 2.00\nPage 2\nEnd of report\n", "Tax\nPage 1\n"],
    ["Book\nPens 1.00\nPage 1\n", "Tax\nInk 2.00\nPage 1\n"],
    ["Book\nPens 1.00\nPage 1\n<< Continued on page 2 >>\n", "Tax\nInk 2.00\nPage 1\n"],
    ["Acme\nLeave c/f\nPage 1\nPens 1.00\n", "Leave c/f\nPage 2\nInk 2.00\n"],
    ["Acme\nBook  Page 1\nPens 1.00\nContinued\n", "Page 2\nInk 2.00\n"],
    ["Acme\nBook\nPage 1\nmemo\nContinued\n", "Tax  Page 1\nInk 2.00\n"],
    ["Acme\nBook\nPage 1\nPens 1.00\n", "Tax\n(continued)\nPage 2\nInk 2.00\n"],
    ["Book\nPens 1.00\nPage 1\n", "Page 1\nTax\nC/F 1.00\n", "Page 2\nTax\nB/F 1.01\n"],
    ["Book  Page 1\nTotal 1.00\n", "Tax\nC/F 1.00\nPage 1\n", "Tax\nB/F 1.01\nPage 2\n"],
    ["Page 1\nBook\nTotal 1.00\nInk\nTotal 2.00\n", "Page 1\nTax\nDue 3.00\n"],
    ["Book  Page 1\nTotal 1.00\nInk\nTotal 2.00\n", "Page 2\nEnd of report\n"],
    ["Book\nPens 1.00\nPage 1\n", "Book\nmemo\nPage 2\n", "Book\nInk 2.00\nPage 3\n"],
    ["Book  (Page 1)\nPens 1.00\n", "Tax  (Page 1)\nDue 2.00\n", "(Page 1)\nRent\nDue 3.00\n"],
    ["Book  Page 1\nPens 1.00\n- Page 1 -\n", "Book  Page 2\nAdvert 2.00  (page 7)\n- Page 2 -\n"],
    ["Book  Page 1\n", "Book  Page 2\nTotal 1.00\n", "Tax\nB/F 2.00\nPage 2\n"],
  )
  expect texts(pages.join("")) == pages
}

test "a number under an end mark that could be either report's goes to the page with none" {
  pages: List<Text> = each(
    ["Book\nPens 1.00\nEnd of report\nPage 1\n", "Tax\nInk 2.00\n"],
    ["Book  Page 1\nPens 1.00\nEnd of report\n", "Page 1\nTax\nInk 2.00\n"],
    ["Book\nPens 1.00\nEnd of report\n", "Page 1 of 2\nTax\nInk 2.00\n"],
    ["Book\nPens 1.00\nEnd of report\n", "Acme  Page 1\nTax\nInk 2.00\n"],
    ["Book\nPens 1.00\nEnd of report\n", "Tax  Page 1\nEnd of report\n"],
  )
  expect texts(pages.join("")) == pages
}

test "a remark between two reports goes to the second, but a total stays with the first" {
  pages: List<Text> = [
    "Book  Page 1\nEnd of report\nTotal 1.00\n",
    "2 records\nTax  Page 1\nInk 2.00\n",
  ]
  expect texts(pages.join("")) == pages
}

test "without an end mark, a header with an amount is known by coming again" {
  pages: List<Text> = ["Book\nAnn 9.00\nPage 1\nPens 1.00\n", "Book\nBob 8.00\nPage 1\nInk 2.00\n"]
  expect texts(pages.join("")) == pages
}

test "a footer or a memo doesn't start a page" {
  expect split("Book  Page 1\nPens 1.00\n- Page 1 -\nC/F 1.00\n^L").size == 1
  expect split("Book  Page 2\nTotal 1.00\nRent\nB/F 2.00\nPage 2\n^L").size == 1
  expect split("Book  Page 1\nAdvert, front page 1\nPens 1.00\nPage 1\n^L").size == 1
  expect split("Book  Page 1\n{each("Page 1\nEnd of report", "End of report\nPage 1")}").size == 1
}

test "a repeated number with words under it starts a page, unless it's a footer" {
  pages: List<Text> = each(
    ["Book  Page 1\nEnd of report\n", "Tax  Page 1\nNone^L"],
    ["Book\nPens 1.00\nEnd of report\nPage 1\n", "Tax  Page 1\nNone^L"],
    ["Book  Page 1\nPens 1.00\n", "Tax  Page 1\nDetails\nDue 2.00^L"],
    ["Book  Page 1\nPens 1.00\n", "Tax  Page 1\nDetails\nC/F 200^L"],
    ["Book  Page 1\nPens 1.00\n", "Tax  Page 1\nNone\n", "Tax  Page 2\nNone^L"],
    ["Book  Page 1\nEnd of report\n", "Tax  Page 1\nDue 2.00\nAcme  Page 1\nRegistered^L"],
  )
  expect texts(pages.join("")) == pages
}

table Scrap | text: Str {
  header    | "Book  Page 1\n"
  footer    | "Page 2\n"
  entry     | "Pens 1.00\n"
  carry     | "C/F 1.00\n"
  end       | "End of report\n"
  blank     | "\n"
  feed      | "\u{c}"
}

test "any lines are split without loss" (scraps: List<Scrap>) {
  text = scraps.map(scrap => scrap.text).join("")
  pages = split(text).map(page => page.printed.utf8_lossy())
  expect text.strip_prefix(pages.join("")) is some(rest) and rest.replace("\u{c}", "").is_blank()
  expect pages.all(page => not page.replace("\u{c}", "").is_blank())
}

table Words | text: Str {
  nothing   | ""
  rule      | "-----"
  heading   | "Book"
  other     | "Tax"
  entry     | "Pens 1.00"
  brought   | "B/F 1.00"
  carried   | "C/F 1.00"
  total     | "Total 1.00"
  continued | "Continued"
  end       | "End of report"
}

table Number | text: Str {
  unnumbered | ""
  first      | "  Page 1"
  second     | "  Page 2 of 2"
  dashed     | " - Page 1 -"
}

test "whatever shares a line with a page number, each line is on one page" (
  drawn: List<(Words, Number)>,
) {
  text = "{drawn.map(((words, number)) => "{words.text}{number.text}\n").join("")}X"
  pages = texts(text)
  expect pages.join("") == text and pages.all(page => not page.is_blank())
}
