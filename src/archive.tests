import system { FakeDisk }
import ./printing { report_of, reports_of }
import ./samples { day_book, day_layout, day_line, paper }

with Fs, Disk, FileInfo, FileControl = FakeDisk.new()

fn file_text(printed: Str) -> Text {
  file(io.Folder.open_or_create("reports"), report_of(printed)).path
}

test "a report is filed under its heading, with the bytes that were printed" {
  expect file_text(day_book()) == "day-book/0001"
  expect io.list_names("reports") == ["day-book"]
  expect io.list_names("reports/day-book/0001") == ["printed.prn", "report.html", "report.txt"]
  expect io.read_text("reports/day-book/0001/printed.prn") == day_book()
}

test "a report that's sent in Latin-1 is filed in UTF-8, beside the bytes as they came" {
  lines = "{day_line("Café", "£5.00")} / {day_line("Total", "£5.00")}"
  sent = paper(["DAY BOOK   PAGE 1 OF 1 / {lines}"]).char_list().map(char => u8(Int(char)))
  [report] = reports_of(sent, day_layout) else panic("it's one report")
  expect file(io.Folder.open_or_create("reports"), report).path == "day-book/0001"
  expect io.read_text("reports/day-book/0001/entries.csv") == "Page,Details,Amount\n1,Café,5.00\n"
  expect io.read_text("reports/day-book/0001/report.txt").contains("£5.00")
  expect io.read("reports/day-book/0001/printed.prn") == sent
}

test "a reprint gets the next number, and leaves the original as it was" {
  _ = file_text(day_book())
  before = copy Fs.files
  expect file_text(day_book([1, 3])) == "day-book/0002-INCOMPLETE"
  expect file_text("DAY BOOK") == "day-book/0003-UNCHECKED"
  expect file_text(day_book()) == "day-book/0004"
  expect before.all((path, contents) => Fs.files.get(path) == contents)
}

test "several clerks can file at once" {
  paths = tasks.map_index(4, clerk => file_text("TAX  Page 1\nClerk {clerk}"))
  expect paths.sorted() == ["tax/0001", "tax/0002", "tax/0003", "tax/0004"]
  for clerk, path in paths {
    expect Fs.files.get("reports/{path}/printed.prn") == "TAX  Page 1\nClerk {clerk}".bytes
  }
}

test "a report that can't be written isn't filed in part" {
  Fs.free_bytes = 400
  expect file_text(day_book()) fails io.Error { reason: :full, .. }
  expect not io.exists("reports/day-book")
  Fs.free_bytes = 1 << 20
  expect file_text(day_book()) == "day-book/0001"
}

expect folder_name("../../ETC/PASSWD") == "etc-passwd"
expect folder_name("GRAND LIVRE GÉNÉRAL & CO.") == "grand-livre-général-co"
expect folder_name("") == "untitled"
expect folder_name("É".repeat(500)).size == 120

test "any heading gives a plain name" (heading: Text) {
  name = folder_name(heading)
  expect 0 < name.size <= 120 and not name.has('/') and not name.has('.') and not name.has(0)
}
