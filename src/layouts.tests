import ./samples { cash_layout }

test "a file describes each report" {
  file = "\u{feff}# Mine\r\n\r\n{cash_layout}\n  report Day  book (continued)\r\n\ttext Ref no 9-9"
  expect parse(file) == [
    Layout {
      heading: "CASH BOOK",
      columns: [
        Column { name: "Date", start: 0, end: 8, is_summed: false },
        Column { name: "Details", start: 9, end: 33, is_summed: false },
        Column { name: "Debit", start: 33, end: 45, is_summed: true },
        Column { name: "Credit", start: 45, end: 57, is_summed: true },
      ],
      totals: ["TOTAL"],
      skips: ["TOTAL FOR"],
    },
    Layout {
      heading: "DAY BOOK",
      columns: [Column { name: "Ref no", start: 8, end: 9, is_summed: false }],
    },
  ]

  expect parse("") == []
}

fn first_fault(file: [u8]) -> BadLine? {
  _ = parse(file) catch e { return e }
  none
}

test "a line that's at fault is named" {
  cases: List<(Text, Mistake)> = [
    ("add Tax 60-70", :no_keyword),
    ("report", :no_heading),
    ("report --- 06/01/27", :no_heading),
    ("report  Cash   book", :repeated_heading),
    ("sum 60-70", :no_column),
    ("sum Tax", :no_column),
    ("sum Tax 60", :no_column),
    ("sum Tax 70-60", :no_column),
    ("sum Tax 0-0", :no_column),
    ("sum Tax 60-+70", :no_column),
    ("sum Tax 60-9999999999999999999", :no_column),
    ("text Tax 57-70", :overlap("Credit")),
    ("total", :no_words),
    ("skip  ", :no_words),
  ]
  (line, mistake) = each(cases)
  expect first_fault("{cash_layout}\n# Line 9\n{line}\nnonsense") == BadLine { number: 10, mistake }
}

test "a column needs a report, and only a comment may be in another encoding" {
  expect parse("\nsum Tax 1-2") fails BadLine { number: 2, mistake: :no_report }
  expect parse(concat(["# ", [0xa3], "\nreport ", [0xa3]])) fails BadLine {
    number: 2,
    mistake: :not_utf8,
  }
}

test "two columns are refused just when they share a character" {
  (first, last) = (each(1..8), each(1..8))
  if first > last { return }
  file = "report A\nsum B 3-5\ntext C {first}-{last}"
  if any at in first..=last { at is 3 | 4 | 5 } {
    expect parse(file) fails BadLine { number: 3, mistake: :overlap("B") }
  } else {
    expect parse(file)[0].columns.size == 2
  }
}

test "no file causes a panic" (keyword: u8, rest: List<u8>) {
  start = ["report ", "sum ", "text A ", "total ", ""][keyword % 5]
  _ = first_fault(concat(["report A\n", start, rest]))
}
