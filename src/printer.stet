// Gathers pages into reports. It never sees where a burst begins or ends, just as paper doesn't, so
// how the ledger divides its output can't change the reports.
import ./books { Book, is_book_of }
import ./checks
import ./layouts { Layout }
import ./line_ends { is_blank }
import ./pager { Pager }
import ./pages { Page, bytes_of, wordings_of }
import ./settling { SettledPage, has_totals, is_settled, settle }

pub type Report {
  pub readonly pages: List<Page>,
  // It has one if its first page's layout has columns to add up.
  pub readonly book: Book?,
  pub readonly was_interrupted: Bool = false,
} where not pages.is_empty()
  claim is_one_report(@pages) and is_book_of(@book, @pages)

// Whether `next` belongs to the report that began with `first` and has got as far as `previous`.
// Its totals can't be settled until that's known, so only the amounts that were read count here.
pub spec fn belongs(first: Page, previous: Page, next: Page) -> Bool {
  opaque
  page = next.facts
  comes_later =
    page.number is some(number) and number > 1 and number > (previous.facts.number else 1)
  takes_over_totals = previous.carried.amounts is some(carried)
    and carried.size > 0
    and next.brought.amounts == carried
  repeats_first = wordings_of(first) is some(wordings)
    and wordings.has(page.heading)
    and (page.heading == first.facts.heading
      or wordings.has(page.displaced_heading else page.heading))
  has_no_heading = page.lacks_heading or repeats_first or opens_with_entry(first, next) == true
  if checks.is_marked_last(previous.facts) {
    false
  } else if page.is_end_sheet() {
    true
  } else if page.heading == previous.facts.heading or takes_over_totals {
    comes_later or page.number is none
  } else {
    comes_later and has_no_heading
  }
}

// It's none if the report has no layout to tell by.
fn opens_with_entry(first: Page, page: Page) -> Bool? {
  books.counts_heading(try first.facts.layout, page)
}

pub spec fn is_one_report(pages: [Page]) -> Bool {
  every at in 1..pages.size { belongs(pages[0], pages[at - 1], pages[at]) }
}

pub spec fn last_page(report: Report) -> Page { report.pages[report.pages.size - 1] }

pub spec fn ends_before(report: Report, page: Page) -> Bool {
  not belongs(report.pages[0], last_page(report), page)
}

// None of these reports is the rest of the one before it.
pub spec fn are_separate(reports: [Report]) -> Bool {
  every at in 1..reports.size { ends_before(reports[at - 1], reports[at].pages[0]) }
}

// Nor can the last have more to come: it says so, or the `open` pages start another.
pub spec fn are_over(reports: [Report], open: [Page]) -> Bool {
  report = reports.last() else return true
  are_separate(reports)
    and if open.size == 0 {
      checks.is_marked_last(last_page(report).facts)
    } else {
      ends_before(report, open[0])
    }
}

// Whatever the headings and totals say, a report never starts again, repeats the page before, or
// goes on after its end.
pub proof fn no_report_runs_into_another(report: Report, at: Size) {
  require 1 <= at < report.pages.size
  claim report.pages[at].facts.number != 1 and not report.pages[at - 1].facts.has_end_mark
  claim if report.pages[at].facts.number is some(number) {
    number > (report.pages[at - 1].facts.number else 0)
  }
}

pub spec fn bytes_in(reports: [Report]) -> [u8] {
  reports.flat_map(report => bytes_of(report.pages))
}

pub fn Report.heading(self) -> Str { @pages[0].facts.heading }

pub fn Report.printed(self) -> List<u8> {
  claim result == bytes_of(@pages)

  @pages.flat_map(page => page.printed)
}

fn Report.awaits_total(self) -> Bool {
  @book?.items.last()?.row.kind is some(:entry)
    and not checks.has_surely_ended(@pages[@pages.size - 1].facts)
}

// An end sheet isn't counted, unless it's all there is.
fn Report.page_count(self) -> Int {
  // Nothing with a number or other words goes unchecked.
  claim every page in @pages[result..] {
    page.facts.number is none and not page.facts.has_other_words
  }

  size = @pages.size
  if size > 1 and @pages[size - 1].facts.is_end_sheet() { size - 1 } else { size }
}

fn Report.counted_pages(self) -> List<SettledPage> {
  claim result.size == @page_count()
  claim every at, settled in result { is_settled(settled, @pages[at], @pages[0]) }

  // This spares most reports a second reading of their first page.
  has_blank_labels = @pages.any(page => page.has_blank_labels())
  first_wordings = if has_blank_labels { @pages[0].wordings() } else { Set() }
  @pages[..@page_count()].map(page => settle(page, first_wordings))
}

pub fn Report.check(self) -> checks.Findings {
  spec counted = @counted_pages()
  spec adds_up = if @book is some(book) { books.is_sound(book, counted) } else { true }
  claim (result.verdict is :complete) == (checks.is_sound(counted, @was_interrupted) and adds_up)
  claim if result.verdict is :unchecked {
    (every page in @pages { page.facts.number is none })
      and (every at in 1..counted.size { counted[at - 1].carried == counted[at].brought })
      and (every at in 1..counted.size {
        checks.years_agree(counted[at - 1].facts, counted[at].facts)
      })
      and (counted.last()?.facts is some(last)
        and (last.has_end_mark or not last.ends_with_continued))
  }

  // A layout only ever adds to the faults that would be found without it.
  spec without_sums = checks.check(counted, @was_interrupted)
  claim without_sums.problems.is_prefix_of(result.problems)
  claim result.verdict == if adds_up { without_sums.verdict } else { :incomplete }

  // An end sheet never stands in for a page that was promised.
  claim if @pages.last_items(2) is [page, sheet] and sheet.facts.is_end_sheet() {
    facts = page.facts
    counts_more = facts.number is some(number) and facts.of is some(of) and of > number
    says_more = facts.ends_with_continued and (facts.of is none or facts.of != facts.number)
    if counts_more or says_more or has_totals(page.carried, @pages[0]) {
      result.verdict is :incomplete
    }
  }

  checked = @counted_pages()
  var findings = checks.check(checked, @was_interrupted)
  if @book is some(book) { findings.add(book.problems(checked)) }
  findings
}

pub type Printer {
  pager: Pager,
  // The pages so far of the report that's being printed.
  open: List<Page> = [],
  // The wordings on the first of those pages. They're read when the next page arrives.
  first_wordings: Set<Text> = Set(),
  book: Book? = none,
}
  claim is_under_way(@open, @first_wordings) and is_book_of(@book, @open)

spec fn is_under_way(open: [Page], first_wordings: Set<Text>) -> Bool {
  last = open.last() else return true
  is_one_report(open)
    and not checks.is_marked_last(last.facts)
    and (open.size == 1 or identical(some(first_wordings), wordings_of(open[0])))
}

pub fn Printer.new(heading_line: Int, known: [Layout] = []) -> Printer {
  claim held_by(result).size == 0

  Printer { pager: Pager.new(heading_line, known) }
}

pub spec fn held_by(printer: Printer) -> [u8] { bytes_of(printer.open) + printer.pager.pending }

// All that has been printed and hasn't come out in a report.
pub fn Printer.held(self) -> List<u8> {
  claim result == held_by(self)

  @open.flat_map(page => page.printed) + @pager.pending
}

// Returns the reports that these bytes show to be over.
pub fn Printer.print(edit self, bytes: [u8]) -> List<Report> {
  claim bytes_in(result) + held_by(self) == held_by(old self) + bytes
  claim are_over(result, @open)
  claim every report in result { not report.was_interrupted }

  bind(edit @open, edit @first_wordings, edit @book, @pager.print(bytes))
}

// Whether a page says that it's the last, or was printed to its foot and promises no more. A
// "Carried forward" with no amount promises more, unless it's a title that `first` has too.
pub spec fn may_be_last(page: Page, first: Page) -> Bool {
  facts = page.facts
  counts_more = facts.of is some(of) and of > (facts.number else 0)
  promises_more = counts_more or has_totals(page.carried, first) or facts.ends_with_continued
  checks.is_marked_last(facts) or (facts.is_whole and not promises_more)
}

// The first page of the last report, once the `coming` pages have followed the `open` ones.
pub spec fn first_of_last(open: [Page], coming: [Page]) -> Page? {
  next = coming.last() else return open.first()
  earlier = coming[..coming.size - 1]
  first = first_of_last(open, earlier) else return next
  previous = (open + earlier).last() else return next
  if belongs(first, previous, next) { first } else { next }
}

// Call this when nothing has been printed for a while. A report that looks unfinished stays open,
// since the ledger may be waiting for the clerk.
pub fn Printer.go_quiet(edit self) -> List<Report> {
  claim bytes_in(result) + held_by(self) == held_by(old self)
  claim are_separate(result) and every report in result { not report.was_interrupted }

  // A pause ends the report if its latest page may be its last and no total is due, and otherwise
  // changes nothing.
  claim if (old @open + (old @pager).peek()).last() is some(page)
      and first_of_last(old @open, (old @pager).peek()) is some(first)
      and may_be_last(page, first)
      and not (old self).is_total_due((old @pager).peek()) {
    @open.is_empty()
      and is_blank(held_by(self))
      and result.last() is some(report)
      and report.pages[0] == first
      and last_page(report) == page
  } else {
    result.is_empty() and identical(self, old self)
  }

  // It never files entries whose total could still come.
  claim if result.last() is some(report) and report.book?.items.last()?.row.kind is some(:entry) {
    checks.has_surely_ended(last_page(report).facts)
  }

  unejected = @pager.peek()
  last = @settled_last_page(unejected) else return []
  if looks_finished(last) and not @is_total_due(unejected) {
    @finish(was_interrupted: false)
  } else {
    []
  }
}

// The page that was printed last, which may be among those still in the printer.
fn Printer.settled_last_page(self, unejected: [Page]) -> SettledPage? {
  last = unejected.last() else @open.last() else return none
  settle(last, if last.has_blank_labels() { @first_wordings_after(unejected) } else { Set() })
}

// The `coming` pages may go on with the open report, or start others.
fn Printer.first_wordings_after(self, coming: [Page]) -> Set<Text> {
  claim first_of_last(@open, coming) is some(first) and identical(some(result), wordings_of(first))

  var first = copy (@open.first() else coming[0])
  var wordings = if @open.size > 1 { copy @first_wordings } else { first.wordings() }
  for at, page in coming {
    invariant first == (first_of_last(@open, coming[..at]) else coming[0])
    invariant identical(some(wordings), wordings_of(first))

    previous = coming[..at].last() else @open.last() else continue
    if checks.is_marked_last(previous.facts) or not follows(first, previous, page, wordings) {
      (first, wordings) = (page, page.wordings())
    }
  }

  wordings
}

// Whether the report that's being printed has entries that await their total, and room for it.
fn Printer.is_total_due(self, unejected: [Page]) -> Bool {
  claim if has_no_sums(@book, unejected) { not result }

  // This spares a long report with no sums the copy.
  if @book is none and unejected.all(page => page.facts.layout is none) { return false }

  // The sheet in the printer may hold the total, or start another report.
  var trial = copy self
  trial.finish(was_interrupted: false).last() is some(report) and report.awaits_total()
}

// Returns every report, whether it's finished or not. Only blank paper stays behind.
pub fn Printer.finish(edit self, was_interrupted: Bool) -> List<Report> {
  claim bytes_in(result) + held_by(self) == held_by(old self)
  claim @open.is_empty() and is_blank(held_by(self))
  claim if has_no_sums(old @book, (old @pager).peek()) {
    every report in result { report.book is none }
  }

  claim are_separate(result)
  claim if (old @open + (old @pager).peek()).last() is some(page) {
    result.last() is some(report)
      and report.pages[0] == first_of_last(old @open, (old @pager).peek())
      and last_page(report) == page
  }

  // An interruption falls on the last report alone, and not on one that has surely ended.
  claim every at, report in result {
    report.was_interrupted
      == (was_interrupted
        and at == result.size - 1
        and not checks.has_surely_ended(last_page(report).facts))
  }

  var reports = bind(edit @open, edit @first_wordings, edit @book, @pager.eject())
  if not @open.is_empty() { reports.push(close(edit @open, edit @book)) }
  if was_interrupted and edit reports.last() is some(last) {
    last.was_interrupted = not checks.has_surely_ended(last.pages[last.pages.size - 1].facts)
  }

  reports
}

pub spec fn has_no_sums(book: Book?, coming: [Page]) -> Bool {
  book is none and every page in coming { page.facts.layout is none }
}

spec fn latest_page(reports: [Report], open: [Page]) -> Page? {
  if open.last() is some(page) { page } else { last_page(try reports.last()) }
}

spec fn latest_start(reports: [Report], open: [Page]) -> Page? {
  if open.first() is some(page) { page } else { (try reports.last()).pages[0] }
}

fn bind(
  edit open: List<Page>,
  edit first_wordings: Set<Text>,
  edit book: Book?,
  pages: [Page],
) -> List<Report> {
  proved require is_under_way(open, first_wordings) and is_book_of(book, open)
  claim bytes_in(result) + bytes_of(open) == bytes_of(old open) + bytes_of(pages)
  claim result.flat_map(report => report.pages) + open == old open + pages
  claim is_under_way(open, first_wordings) and are_over(result, open) and is_book_of(book, open)
  claim latest_page(result, open) == (old open + pages).last()
  claim latest_start(result, open) == first_of_last(old open, pages)
  claim every report in result { not report.was_interrupted }
  claim if has_no_sums(old book, pages) {
    book is none and every report in result { report.book is none }
  }

  var reports = List<Report>()
  for at, page in pages {
    invariant bytes_in(reports) + bytes_of(open) == bytes_of(old open) + bytes_of(pages[..at])
    invariant reports.flat_map(report => report.pages) + open == old open + pages[..at]
    invariant is_under_way(open, first_wordings) and are_over(reports, open)
    invariant is_book_of(book, open)
    invariant if has_no_sums(old book, pages) {
      book is none and every report in reports { report.book is none }
    }

    invariant every report in reports { not report.was_interrupted }
    invariant latest_page(reports, open) == (old open + pages[..at]).last()
    invariant latest_start(reports, open) == first_of_last(old open, pages[..at])

    if open.size == 1 { first_wordings = open[0].wordings() }
    if open.last() is some(previous) and not follows(open[0], previous, page, first_wordings) {
      reports.push(close(edit open, edit book))
    }

    open.push(page)
    books.add_last(edit book, open)
    if checks.is_marked_last(page.facts) { reports.push(close(edit open, edit book)) }
  }

  reports
}

fn close(edit open: List<Page>, edit book: Book?) -> Report {
  proved require not open.is_empty() and is_one_report(open) and is_book_of(book, open)

  Report { pages: replace(edit open, []), book: book.take() }
}

// Whether `next` belongs to the same report as the one before it. A gap in the numbers doesn't part
// them, so that a report which has lost a page is still filed in one piece.
fn follows(first: Page, previous: Page, next: Page, first_wordings: Set<Text>) -> Bool {
  claim if identical(some(first_wordings), wordings_of(first))
      and not checks.is_marked_last(previous.facts) {
    result == belongs(first, previous, next)
  }

  page = next.facts
  if page.number is some(number) and number <= max(previous.facts.number else 1, 1) { return false }
  if page.heading == previous.facts.heading or page.is_end_sheet() { return true }

  // Some reports have their heading only on the first page, and go on with column titles or
  // entries. But a mere mention of a layout's heading mustn't draw in a page of that report.
  displaces_another = page.heading != first.facts.heading
    and page.displaced_heading is some(displaced)
    and not first_wordings.has(displaced)
  has_own_heading =
    not page.lacks_heading and (not first_wordings.has(page.heading) or displaces_another)
  if page.number is not none and (not has_own_heading or opens_with_entry(first, next) == true) {
    return true
  }

  next.brought.amounts is some([_, ..]) and next.brought.amounts == previous.carried.amounts
}

fn looks_finished(page: SettledPage) -> Bool {
  claim if page.facts.ends_with_continued { result == checks.is_marked_last(page.facts) }

  last = page.facts
  if checks.is_marked_last(last) { return true }
  if last.ends_with_continued { return false }
  last.is_whole and page.carried is :absent and (last.of else 0) <= (last.number else 0)
}
