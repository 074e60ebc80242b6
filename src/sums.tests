// These tests draw cash books, print them in many layouts, and judge by what was drawn.
import ./printer { Printer, Report }
import ./printing { layouts_of }
import ./samples { form_feed }
import ./spreadsheet

// % is the digits.
table Sign  | positive: Str | negative: Str {
  leading   | "%"           | "-%"
  trailing  | "£%"          | "£%-"
  brackets  | "%"           | "(%)"
  sides     | "% DR"        | "% CR"
  overdrawn | "%"           | "%OD"
}

type Width = Int where 0 <= it <= 3
type Cents = Int where -200_000 <= it <= 200_000

data Style {
  sign: Sign,
  indent: Width,
  gap: Width,
  is_left_aligned: Bool,
  is_bold: Bool,
  has_form_feeds: Bool,
}

// The widest sum that's drawn just fits.
const width = 13

fn plain(cents: Int) -> Text {
  "{if cents < 0 { "-" } else { "" }}{cents.abs() / 100}.{(cents.abs() % 100).zero_pad(2)}"
}

// Credit is listed before Debit, though it's printed after it.
fn Style.layout(self) -> Text {
  debit = @indent + 21
  credit = debit + width + @gap
  """
    report Cash book
    text Details {@indent + 1}-{debit - 1}
    sum Credit {credit}-{credit + width - 1}
    sum Debit {debit}-{debit + width - 1}
    total Total
    skip Total for
    """
}

fn Style.line(self, words: Str, debit: Int?, credit: Int?) -> Text {
  cells = [debit, credit].map(cell => {
    cents = cell else return " ".repeat(width)
    form = if cents < 0 { @sign.negative } else { @sign.positive }
    text = form.replace("%", plain(cents.abs()).with_commas())
    if @is_left_aligned { text.pad_end(width) } else { text.pad_start(width) }
  })

  line = "{" ".repeat(@indent)}{words.pad_end(20)}{cells.join(" ".repeat(@gap))}"
  if @is_bold { "{line}\r{line}\r\n" } else { "{line}\r\n" }
}

fn Style.report(self, pages: [Text]) -> Report {
  var printer = Printer.new(1, layouts_of(@layout())), reports = List<Report>()
  for at, page in pages {
    feed = if @has_form_feeds { form_feed } else { "" }
    reports.append(printer.print("ACME   PAGE {at + 1}\r\nCASH BOOK\r\n{page}{feed}"))
  }

  [report] = (reports + printer.finish(was_interrupted: false)) else panic("it's one report")
  report
}

fn rows_of(report: Report) -> List<Text> {
  sheet = spreadsheet.text(report.book else panic("it has sums")).utf8_lossy()
  sheet.lines()[1..].map(row => copy row)
}

type Step = debit(Cents) | credit(Cents) | subtotal | total | account(Cents) | new_page | carry
type Steps = List<Step> where it.size <= 16

// `repeats_total` means that it's alone between two totals that are equal. If it's lost, the second
// passes for a further total of the entries before.
data Entry { page: Int, line: Text, row: Text, cents: Int, repeats_total: Bool }

// Returns a sound book's pages, and its entries.
fn Style.draw(self, steps: [Step]) -> (List<Text>, List<Entry>) {
  var pages: List<Text> = [""], entries = List<Entry>(), debit = 0, credit = 0, is_closed = false
  var is_after_entry = false
  for at, step in steps + [:total] {
    page = pages.size - 1
    match step {
      :debit(cents) | :credit(cents) => {
        closed_at = if is_closed { some((debit, credit)) } else { none }
        if is_after_entry { entries[entries.size - 1].repeats_total = false }
        if is_closed { (debit, credit, is_closed) = (0, 0, false) }
        name = "Invoice {at}"
        (line, cells) = if step is :debit(_) {
          debit += cents
          (@line(name, cents, none), ",{plain(cents)}")
        } else {
          credit += cents
          (@line(name, none, cents), "{plain(cents)},")
        }

        pages[page].add(line)
        entries.push(Entry {
          page,
          line,
          row: "{page + 1},{name},{cells}",
          cents,
          repeats_total: closed_at == (debit, credit),
        })
      }
      :subtotal => pages[page].add(@line("Total for Smith", 123, none))
      :total => {
        pages[page].add(@line("Total", debit, credit))
        is_closed = true
      }
      :account(cents) => {
        pages[page].add(@line("Total", debit, credit))

        // Only a page that's been carried to may bring a balance forward.
        if page > 0 and not pages[page].contains("B/F") {
          is_closed = true
        } else {
          pages[page].add(@line("Balance b/f", cents, none))
          (debit, credit, is_closed) = (cents, 0, false)
        }
      }
      :new_page => pages.push("")
      :carry => {
        pages[page].add(@line("C/F", debit, credit))
        pages.push(@line("B/F", debit, credit) + @line("Total for Jones", 0, none))
        is_closed = false
      }
    }

    if step is not :subtotal | :new_page { is_after_entry = step is :debit(_) | :credit(_) }
  }

  (pages, entries)
}

test "a sound book is complete, and its spreadsheet has each entry once, in order" (
  style: Style,
  steps: Steps,
) {
  (pages, entries) = style.draw(steps)
  report = style.report(pages)
  expect report.check().problems.map(problem => problem.text()) == []
  expect report.check().verdict == :complete
  expect rows_of(report) == entries.map(entry => copy entry.row)
}

test "a book is incomplete if any entry is lost, repeated, a cent out or in the other column" (
  style: Style,
  steps: Steps,
) {
  (pages, entries) = style.draw(steps)
  for entry in entries {
    if entry.cents == 0 { continue }
    is_debit = entry.row.contains(",,")
    (more, same) = (entry.cents + 1, entry.cents)
    for wrong in [
      "",
      entry.line + entry.line,
      if is_debit { style.line("Pens", more, none) } else { style.line("Pens", none, more) },
      if is_debit { style.line("Pens", none, same) } else { style.line("Pens", same, none) },
    ] {
      var damaged = copy pages
      damaged[entry.page] = pages[entry.page].replace(entry.line, wrong)
      is_hidden = wrong.is_empty() and entry.repeats_total
      expect (wrong, style.report(damaged).check().verdict)
        == (wrong, if is_hidden { :complete } else { :incomplete })
    }
  }
}

table Label | words: Str {
  brought   | "B/F"
  entry     | "Pens"
  total     | "Total"
  carried   | "C/F"
}

// The lines come in runs: a brought line or none, any entries, and then totals. Entries need at
// least one total, and each total has to be what its run comes to.
fn model_adds_up(lines: [(Label, Int)]) -> Bool {
  if lines.is_empty() { return true }
  first = Int(lines[0].0 is :brought)
  entries_end =
    first + (lines[first..].find_where(line => line.0 is not :entry) else (lines.size - first))
  rest = lines[entries_end..]
  totals = rest[..rest.find_where(line => line.0 is :entry | :brought) else rest.size]
  sum = lines[..entries_end].sum(line => line.1)
  (entries_end == first or not totals.is_empty())
    and totals.all(line => line.1 == sum)
    and model_adds_up(rest[totals.size..])
}

test "every short page of lines is complete just when the model adds it up" {
  style = Style {
    sign: :leading,
    indent: 0,
    gap: 0,
    is_left_aligned: false,
    is_bold: false,
    has_form_feeds: true,
  }

  for size in 0..=4 {
    for code in 0..8.pow(size) {
      drawn =
        List.filled_by(size, at => (Label.all[code / 8.pow(at) % 4], code / 8.pow(at) / 4 % 2))
      page = drawn.map(((label, cents)) => style.line(label.words, none, cents)).join("")
      is_complete = style.report(["{page}END OF REPORT\r\n"]).check().verdict is :complete
      expect (page, is_complete) == (page, model_adds_up(drawn))
    }
  }
}
