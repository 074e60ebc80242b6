import ./amounts { Money }
import ./pager { split }

fn cents(all: [Int]) -> TotalsAsRead {
  TotalsAsRead { amounts: all.map(n => Amount { money: Money.units(n) }), blank_labels: [] }
}

test "a page's facts" {
  page = "\n06/01/27  Page 2 of 3\nAcme\nDay book\nB/F 1.00\nPens 2.00\nC/F 3.00\nPage total 2.00^L"
  [found] = split(page, heading_line: 2) else panic("it's one page")
  expect found.facts
    == Facts { heading: "DAY BOOK", number: 2, of: 3, brought_years: [""], carried_years: [""] }
  expect found.brought == cents([100]) and found.carried == cents([300])
}

test "totals may take several lines, and an account's own balances aren't among them" {
  page = split("B/F 1.00\n---\nB/F 2.00\nC/F 9.00\nB/F 8.00\nC/F 3.00\n---\nC/F 4.00")[0]
  expect page.brought == cents([100, 200]) and page.carried == cents([300, 400])
  expect split("C/F 1.00\nC/F ###")[0].carried.amounts is none
}

test "a page is whole once something closes it" {
  expect not split("Pens 2.00\n")[0].facts.is_whole
  expect split("Pens 2.00\n{each("^L", "END OF REPORT", "Total 2.00\n====")}")[0].facts.is_whole
}
