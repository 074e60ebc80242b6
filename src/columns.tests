import ./printing { layouts_of }
import ./samples { cash_layout, in_columns }

// `more` is added to the cash book's layout.
fn row_of(printed: Str, more: Str = "") -> Row? {
  read(layouts_of("{cash_layout}{more}")[0], printed, lines.read(printed))
}

fn credit_of(cell: Str) -> Cell? { (try row_of(in_columns("|Pens|1.00|{cell}"))).cells[3] }

fn cents(n: Int) -> Cell { :amount(Money.units(n)) }

test "a line is cut by its characters, once its overprinting is resolved" {
  line = in_columns("05/01/27|Café Straße £|£1,200.50|")
  printed = each(line, "{line}\r{line}\r\n", "\u{1b}[1m{line}\r{"_".repeat(57)}\n")
  expect row_of(printed) == Row {
    kind: :entry,
    cells: [:text("05/01/27"), :text("Café Straße £"), cents(120_050), :blank],
  }
}

test "only a line with an amount with cents counts" {
  expect row_of(in_columns(each("Date|Details|Debit|Credit", "|Total|5|-", "|C/F|5|"))) is none
  expect row_of(in_columns("|Pens at 2.50||"))?.kind == :entry
  expect row_of("CASH BOOK".pad_end(each(20..60)) + "06.01.27") is none
}

test "amounts that fill their columns are read apart" {
  line = in_columns("|Smith, Jones and Brother|1,000,000.00|2,000,000.00")
  expect row_of(line)?.cells
    == [:text(""), :text("Smith, Jones and Brother"), cents(100_000_000), cents(200_000_000)]
}

test "a sum cell is one amount, or is blank" {
  for cell in ["5.00", "5", "5.00 DR", "$****5.00", "....5.00", "-5.00 CR", "│ 5.00 │", "5,00"] {
    expect (cell, credit_of(cell)) == (cell, cents(500))
  }

  for cell in ["-5.00", "5.00-", "( 5.00 )", "5.00 -", "5.00CR", "5.00 cr.", "CR 5.00", "5.00 OD"] {
    expect (cell, credit_of(cell)) == (cell, cents(-500))
  }

  for cell in ["", "-", "│", "......"] { expect (cell, credit_of(cell)) == (cell, :blank) }
  for cell in [
    "*****", "*", "**,***.**", "#####", "--", "CR", "nil", "5.00 6.00", "5.0", "x 5.00", "=5.00",
    "5.00CR DR",
  ] {
    expect (cell, credit_of(cell)) == (cell, :unreadable(cell))
  }
}

test "a sum cell that's struck over can't be read" {
  row = row_of("{in_columns("|Pens|5.00|6.00")}\r{in_columns("|Ink|5.00|8.00")}")
  expect row?.cells == [:text(""), :text("Pens"), cents(500), :unreadable("6.00")]
}

test "a leader of dashes isn't a carried total's sign" {
  expect row_of("Carried forward{"-".repeat(38)}5.00") is some(row)
    and row.cells[2..] == [:blank, cents(500)]
}

test "the longest whole words that start a line give its kind, unless it's brought or carried" {
  cases: List<(Text, Kind?)> = [
    ("|Total", :total),
    ("**|TOTAL:", :total),
    ("|Total forms", :total),
    ("total|  FOR Smith", none),
    ("|Total for year", :total),
    ("|Été", :total),
    ("***|", none),
    ("|Totally Ink", :entry),
    ("05/01/27|Total Oil", :entry),
    ("|Total brought forward", :brought),
    ("|Total for Smith c/f", :carried),
  ]
  (start, kind) = each(cases)
  more = "total total for  YEAR\nskip Total for year\ntotal été\nskip ***\nskip Total brought"
  expect row_of(in_columns("{start}|5.00|"), more)?.kind == kind
}

test "an amount is a stray unless it's wholly inside one column" {
  at = each(0..64)
  is_inside = at <= 4 or 9 <= at <= 29 or 33 <= at <= 41 or 45 <= at <= 53
  expect row_of("{" ".repeat(at)}9.00")?.strays == if is_inside { [] } else { ["9.00"] }
}

test "an amount whose sign is in no column is a stray" {
  line = in_columns("|Pens||5.00")
  sign = each("-", " -", " CR", "  OD")
  expect row_of(line + sign)?.strays.size == 1
  expect row_of(line + " CR", "text Side 59-60")?.strays == []
  expect row_of(line + each(" Paid", " DR", "    -"))?.strays == []
}

test "no bytes cause a panic" (printed: List<u8>, indent: u8) {
  line = concat([" ".repeat(indent % 60), printed, " 5.00"])
  _ = read(layouts_of(cash_layout)[0], line, lines.read(line))
}
