// Gathers pages into reports. It never sees where a burst begins or ends, just as paper doesn't, so
// how the ledger divides its output can't change the reports.
import ./checks
import ./pages { Facts, Page, Pager, bytes_of }

pub data Report { pages: List<Page>, was_interrupted: Bool = false } where not pages.is_empty()

pub spec fn bytes_in(reports: [Report]) -> [u8] {
  reports.flat_map(report => bytes_of(report.pages))
}

pub fn Report.heading(self) -> Str { @pages[0].facts.heading }

pub fn Report.printed(self) -> List<u8> {
  claim result == bytes_of(@pages)

  @pages.flat_map(page => page.printed)
}

pub fn Report.check(self) -> checks.Findings {
  checks.check(@pages.map(page => page.facts), @was_interrupted)
}

pub type Printer {
  pager: Pager,
  // The pages so far of the report that's being printed.
  open: List<Page> = [],
  // The titles on the first of those pages. They're read when the next page arrives.
  first_titles: Set<Text> = Set(),
}

pub fn Printer.new(heading_line: Int) -> Printer { Printer { pager: Pager.new(heading_line) } }

pub spec fn held_by(printer: Printer) -> [u8] { bytes_of(printer.open) + printer.pager.pending }

// All that has been printed and hasn't come out in a report.
pub fn Printer.held(self) -> List<u8> {
  claim result == held_by(self)

  @open.flat_map(page => page.printed) + @pager.pending
}

// Returns the reports that these bytes show to be over.
pub fn Printer.print(edit self, bytes: [u8]) -> List<Report> {
  claim bytes_in(result) + held_by(self) == held_by(old self) + bytes

  bind(edit @open, edit @first_titles, @pager.print(bytes))
}

// Call this when nothing has been printed for a while. A report that looks unfinished stays open,
// since the ledger may be waiting for the clerk.
pub fn Printer.go_quiet(edit self) -> List<Report> {
  claim bytes_in(result) + held_by(self) == held_by(old self)

  unejected = @pager.peek()
  last = unejected.last() else @open.last() else return []
  if looks_finished(last.facts) { @finish(was_interrupted: false) } else { [] }
}

// Returns every report, whether it's finished or not. Only blank paper stays behind.
pub fn Printer.finish(edit self, was_interrupted: Bool) -> List<Report> {
  claim bytes_in(result) + held_by(self) == held_by(old self)
  claim @open.is_empty()

  var reports = bind(edit @open, edit @first_titles, @pager.eject())
  if not @open.is_empty() {
    reports.push(Report { pages: replace(edit @open, []), was_interrupted })
  }

  reports
}

fn bind(edit open: List<Page>, edit first_titles: Set<Text>, pages: [Page]) -> List<Report> {
  claim bytes_in(result) + bytes_of(open) == bytes_of(old open) + bytes_of(pages)

  var reports = List<Report>()
  for at, page in pages {
    invariant bytes_in(reports) + bytes_of(open) == bytes_of(old open) + bytes_of(pages[..at])

    if open.size == 1 { first_titles = open[0].titles() }
    if open.last() is some(previous) and not follows(previous.facts, page.facts, first_titles) {
      reports.push(Report { pages: replace(edit open, []) })
    }

    open.push(page)
    if checks.is_marked_last(page.facts) { reports.push(Report { pages: replace(edit open, []) }) }
  }

  reports
}

// Whether `page` belongs to the same report as the one before it. A gap in the numbers doesn't part
// them, so that a report which has lost a page is still filed in one piece.
fn follows(previous: Facts, page: Facts, first_titles: Set<Text>) -> Bool {
  if page.number is some(number) and number <= (previous.number else 1) { return false }
  if page.heading == previous.heading { return true }

  // Some reports have their heading only on the first page, and go on with column titles or
  // entries.
  has_own_heading = not page.lacks_heading and not first_titles.has(page.heading)
  if page.number is some(number) and number > 1 and not has_own_heading { return true }
  page.brought is :amounts(_) and page.brought == previous.carried
}

fn looks_finished(last: Facts) -> Bool {
  claim if last.ends_with_continued { result == checks.is_marked_last(last) }

  if checks.is_marked_last(last) { return true }
  if last.ends_with_continued { return false }
  last.is_whole and last.carried is :absent and (last.of else 0) <= (last.number else 0)
}
