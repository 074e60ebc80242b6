import ./printing { reports_of }
import ./samples { cash_header_1, cash_layout, paper }

fn sheet_of(pages: [Text], layout: Str = cash_layout) -> Text {
  text(reports_of(paper(pages), layout)[0].book else panic("it has sums")).utf8_lossy()
}

test "the columns are in the layout's order, and a row has its page's number or position" {
  layout = "report CASH BOOK\nsum Paid, net 34-45\ntext =Who 10-33"
  expect sheet_of(
    [
      "CASH BOOK / |Café \"Noir\"|1.234,50 OD|",
      "CASH BOOK / |Ink|0.00 CR|",
      "CASH BOOK  PAGE 7 / |Tape at 1.00|3|",
    ],
    layout,
  )
    == "Page,\"Paid, net\",'=Who\n1,-1234.50,\"Café \"\"Noir\"\"\"\n2,0.00,Ink\n7,3.00,Tape at 1.00\n"
}

test "a cell that could run as a formula gets an apostrophe, unless it's an amount" {
  for cell in ["=A1", "=5.00", "+SUM(A1)", "-1+2", "-", "@home", "-5.00 pens"] {
    expect sheet_of(["{cash_header_1} / |{cell}|1.00|"]).lines()[1] == "1,,'{cell},1.00,"
  }

  for cell in ["-5.00", "+5", "-£5.00 cr", "A=1"] {
    expect sheet_of(["{cash_header_1} / |{cell}|1.00|"]).lines()[1] == "1,,{cell},1.00,"
  }

  expect sheet_of(["{cash_header_1} / |Pens|1.00|=1+1"]).lines()[1] == "1,,Pens,1.00,'=1+1"
}
