// Splits what the printer gets into pages, and reads each page's heading, number and totals.
import ./amounts { Amount }
import ./commands { State, state_after }
import ./end_marks
import ./layouts { Layout }
import ./lines { Line, is_blank }

pub const form_feed: u8 = 0x0c

// A page number counts as part of the header if it's within this many lines of text from the top.
const header_lines = 5

// A layout's heading is looked for in this many lines of words from the top.
const layout_lines = 3

pub type Totals = absent | unreadable | amounts(List<Amount>)

// What a page says about itself.
pub data Facts {
  heading: Text = "",
  // Whether the line that would be the heading is absent, holds an amount or is the end mark.
  lacks_heading: Bool = false,
  // The layout that gave the page its heading, and the heading that it would have had otherwise.
  layout: Frozen<Layout>? = none,
  displaced_heading: Text? = none,
  number: Size? = none,
  of: Size? = none,  // the 5 in "page 2 of 5"
  brought: Totals = :absent,
  carried: Totals = :absent,
  // For each of those totals, any years on its line that could be totals too.
  brought_years: List<Text> = [],
  carried_years: List<Text> = [],
  // The wording of the labels with no amount that were left out of those totals. See `Facts.under`.
  blank_brought_labels: List<Text> = [],
  blank_carried_labels: List<Text> = [],
  has_end_mark: Bool = false,
  has_other_words: Bool = true,       // than the end mark
  ends_with_continued: Bool = false,  // as in "Continued on page 3"
  // Whether the page looks printed to its foot, by a form feed, an end mark or a total at its end.
  is_whole: Bool = true,
  // Whether a form feed or another page follows it.
  is_fed_out: Bool = true,
}

// It ends a report without being one of its pages.
pub fn Facts.is_end_sheet(self) -> Bool {
  @has_end_mark and not @has_other_words and @number is none
}

pub fn Facts.has_blank_labels(self) -> Bool {
  not @blank_brought_labels.is_empty() or not @blank_carried_labels.is_empty()
}

// The page's facts in a report whose first page has `first_wordings`. A label with no amount is
// only a title if it's among those. Otherwise it's a total that can't be read.
pub fn Facts.under(self, first_wordings: Set<Text>) -> Facts {
  claim is_settled(result, self)

  var facts = copy self
  if not @blank_brought_labels.all(label => first_wordings.has(label)) {
    facts.brought = :unreadable
  }

  if not @blank_carried_labels.all(label => first_wordings.has(label)) {
    facts.carried = :unreadable
  }

  facts
}

// Nothing changes but that a total may become unreadable, and only where a label was left out.
pub spec fn is_settled(facts: Facts, printed: Facts) -> Bool {
  facts == Facts { ..printed, brought: facts.brought, carried: facts.carried }
    and (facts.brought == printed.brought
      or (facts.brought is :unreadable and printed.blank_brought_labels.size > 0))
    and (facts.carried == printed.carried
      or (facts.carried is :unreadable and printed.blank_carried_labels.size > 0))
}

pub data Page { printed: List<u8>, facts: Facts }

// The words of each of the page's lines, as a heading would have them.
pub fn Page.wordings(self) -> Set<Text> {
  Set.of(read_lines(@printed, 0).0.map(line => copy line.wording))
}

// The lines that have text, and the bytes of each.
pub fn Page.lines(self) -> (List<Line>, List<[u8]>) {
  (found, offsets) = read_lines(@printed, 0)
  (found, offsets.map(at => @printed[at..at + lines.first_size(@printed[at..])]))
}

pub spec fn bytes_of(pages: [Page]) -> [u8] { pages.flat_map(page => page.printed) }

// How to find a page's heading.
data Headings {
  // Which line it is if no layout's is found, counting from 1 and only those with words.
  line: Int,
  layouts: List<Frozen<Layout>>,
}

pub type Pager {
  headings: Headings,
  // What has been printed and isn't yet part of a page.
  pub readonly pending: List<u8> = [],
  // How much of `pending` is blank sheets, which stay with the page that follows them.
  blank_size: Size = 0,
  // Where `pending` leaves the printer, which tells a form feed from a command's setting.
  state: State = :text,
}
  claim @blank_size <= @pending.size and is_blank(@pending[..@blank_size])
  claim lines.is_fed_out(@pending[..@blank_size]) and @state == state_after(:text, @pending)

pub fn Pager.new(heading_line: Int, known: [Layout] = []) -> Pager {
  Pager {
    headings: Headings { line: heading_line, layouts: known.map(layout => Frozen.of(layout)) },
  }
}

// Returns the pages that form feeds in these bytes have finished.
pub fn Pager.print(edit self, bytes: [u8]) -> List<Page> {
  claim bytes_of(result) + @pending == old @pending + bytes

  var finished = List<Page>()
  for byte in bytes {
    proof commands.states_join(:text, @pending, [byte])
    @pending.push(byte)
    @state = @state.next(byte)
    if @state is :sheet_end { finished.append(@eject()) }
  }

  finished
}

// Takes what's pending as pages, unless it's blank.
pub fn Pager.eject(edit self) -> List<Page> {
  claim bytes_of(result) + @pending == old @pending
  claim result == (old self).peek()
  claim is_blank(@pending)

  pages = @peek()
  if not pages.is_empty() {
    @pending.clear()
    @state = :text
  }

  // An unfinished sheet is read again from its top, since it may stop inside a font command.
  if @pending.is_empty() or @state is :sheet_end { @blank_size = @pending.size }
  pages
}

// The pages that `eject` would return.
pub fn Pager.peek(self) -> List<Page> {
  claim result.is_empty() or bytes_of(result) == @pending
  claim if result.is_empty() { is_blank(@pending) } by {
    lines.blank_sheets_join(@pending[..@blank_size], @pending[@blank_size..])
  }

  cut(@pending, read_pages(@pending, @blank_size, @headings, has_form_feed: @state is :sheet_end))
}

// Cuts `printed` at the offset where each page starts.
fn cut(printed: [u8], found: [(Size, Facts)]) -> List<Page> {
  claim result.is_empty() or bytes_of(result) == printed
  claim result.size == found.size

  var pages = List<Page>(), start = 0
  for index, (_, facts) in found {
    invariant 0 <= start <= printed.size and bytes_of(pages) == printed[..start]

    end = if index + 1 < found.size { found[index + 1].0 } else { printed.size }
    pages.push(Page { printed: printed[start..end], facts })
    start = end
  }

  pages
}

// Returns each page's offset and facts. There's no form feed after `from`, but for any at the end.
fn read_pages(
  printed: [u8],
  from: Size,
  headings: Headings,
  has_form_feed: Bool,
) -> List<(Size, Facts)> {
  require from <= printed.size
  claim result.is_empty() == is_blank(printed[from..])

  (sheet, offsets) = read_lines(printed, from)
  tops = sheet_tops(sheet, has_form_feed)
  List.filled_by(tops.size, index => {
    end = tops.get(index + 1) else sheet.size
    is_fed_out = end < sheet.size or has_form_feed
    (offsets[tops[index]], facts_of(sheet[tops[index]..end], headings, is_fed_out))
  })
}

// Returns the lines that have text, and the offset of each.
fn read_lines(printed: [u8], from: Size) -> (List<Line>, List<Size>) {
  require from <= printed.size
  claim result.0.is_empty() == is_blank(printed[from..])

  var sheet = List<Line>(), offsets = List<Size>(), at = from
  while at < printed.size {
    invariant is_blank(printed[from..]) == (sheet.is_empty() and is_blank(printed[at..]))

    size = lines.first_size(printed[at..])
    line = lines.read(printed[at..at + size])
    if line.has_text {
      sheet.push(line)
      offsets.push(at)
    }

    at += size
  }

  (sheet, offsets)
}

// The lines at which pages start. A ledger may leave out the form feed between two reports, so the
// sheet is cut under its end marks first.
fn sheet_tops(sheet: [Line], has_form_feed: Bool) -> List<Int> {
  claim result.is_empty() == sheet.is_empty()

  var tops = List<Int>(), start = 0
  for end in end_marks.next_reports(sheet) {
    tops.append(page_tops(sheet[start..end], has_form_feed: false).map(top => start + top))
    start = end
  }

  tops + page_tops(sheet[start..], has_form_feed).map(top => start + top)
}

// Continuous paper has no form feeds, so a sheet may have several page numbers, each on a page of
// its own.
pub fn page_tops(sheet: [Line], has_form_feed: Bool) -> List<Int> {
  claim result.is_empty() == sheet.is_empty()

  if sheet.is_empty() { return [] }
  var tops: List<Int> = [0]
  var numbered = sheet.find_where(line => line.label is not none) else return tops
  headed_from = first_header_of_marked(sheet)
  var is_in_header = is_header(sheet[..numbered], sheet[numbered + 1..], numbered >= headed_from)
  var is_below_entries = has_entries(sheet[..numbered])
  footers = plain_footers(sheet)
  for at in numbered + 1..sheet.size {
    between = sheet[numbered + 1..at]
    footed_top = if is_in_header and footers.has(at) { next_report_start(between) } else { none }
    has_lost_start = footed_top is some(top) and opens_with_brought(between[top..])
    is_at_foot = sheet[at].label is not none
      and is_footer(sheet[tops[tops.size - 1]..at], sheet[at + 1..], has_form_feed)
    is_another_page = numbers_another_page(sheet, numbered, at, is_at_foot, is_below_entries)
      or (has_lost_start and has_no_footers(sheet, tops, numbered))
    if not is_another_page { continue }
    var start = if is_in_header {
      header_start(
        between,
        sheet[tops[tops.size - 1]..numbered],
        is_page_1: sheet[at].label?.number == 1,
      )
    } else if between.first_where(line => line.has_wording_or_promise())?.role is some(:end_mark) {
      (between.find_where(line => line.has_wording_or_promise()) else 0) + 1
    } else {
      continued_size(between)
    }

    // The next report may have its numbers at the other end of the page. If it has lost its start,
    // they may not begin again, but it then brings a total forward.
    begins_again = (sheet[at].label?.number else 0) <= (sheet[numbered].label?.number else 0)
    if not is_in_header {
      is_in_header = is_header(between[start..], sheet[at + 1..], at >= headed_from)
        and (begins_again or opens_with_brought(sheet[at + 1..]))
    } else if footed_top is some(top) and (begins_again or has_lost_start) {
      (start, is_in_header) = (top, false)
    }

    is_below_entries = not is_in_header and (is_below_entries or has_entries(between[start..]))
    tops.push(numbered + 1 + start)
    numbered = at
  }

  tops
}

fn could_be_header(above_number: [Line]) -> Bool {
  above_number.size < header_lines and not above_number.any(line => line.has_money)
}

// Whether the page number between these lines is in a header. A deep one, or one with an amount,
// shows itself by coming again under the page's entries, or else by `leads_to_mark`.
fn is_header(above: [Line], below: [Line], leads_to_mark: Bool) -> Bool {
  if could_be_header(above) { return true }
  if above.any(line => line.role is :carried(_) and line.has_amount()) { return false }
  rest = below[..below.find_where(line => line.label is not none) else below.size]
  if leads_to_mark { return not opens_alike(above, rest) }
  rest.size < below.size
    and ends_with_header(rest, above)
    and has_own_amounts(rest[..rest.size - above.size])
}

// If there are amounts between the last page number and an end mark, it isn't in a footer, and nor
// are those that count up to it. Returns the line of the first of them, or else the sheet's size.
fn first_header_of_marked(sheet: [Line]) -> Int {
  var first = sheet.find_last_where(line => line.label is not none) else return sheet.size
  rest = sheet[first + 1..]
  if not has_own_amounts(rest[..rest.find_where(line => line.role is :end_mark) else 0]) {
    return sheet.size
  }

  for at in reverse 0..first {
    label = sheet[at].label else continue
    if label.number >= (sheet[first].label?.number else 0) { break }
    first = at
  }

  first
}

fn ends_with_header(between: [Line], header: [Line]) -> Bool {
  between.size >= header.size and opens_alike(header, between.last_items(header.size))
}

// Whether both have the same first line of words.
pub fn opens_alike(some_lines: [Line], others: [Line]) -> Bool {
  first = some_lines.first_where(line => line.has_wording_or_promise()) else return false
  others.first_where(line => line.has_wording_or_promise())?.wording == first.wording
}

// Whether the page before the one that's numbered on this line is of the same report, and has its
// number only once.
fn has_no_footers(sheet: [Line], tops: [Int], numbered: Int) -> Bool {
  [top, end] = tops.last_items(2) else return false
  sheet[numbered].label?.number != 1 and sheet[top..end].count(line => line.label is not none) == 1
}

// The first line with an amount, unless a page number comes before it.
fn first_entry(rest: [Line]) -> read Line? {
  line = try rest.first_where(each => each.has_money or each.label is not none)
  if line.has_money { line } else { none }
}

pub fn opens_with_brought(rest: [Line]) -> Bool { first_entry(rest)?.role is some(:brought(_)) }

fn has_entries(page: [Line]) -> Bool {
  page.any(line => line.has_money and line.role is not :brought(_))
}

// The lines whose page number stands alone just under the entries, as each later one does, up to
// one that has no entries below it.
fn plain_footers(sheet: [Line]) -> Set<Int> {
  var footers = Set<Int>(), has_entries_below = false, is_next_a_footer = false
  for at in reverse 1..sheet.size {
    (above, line) = (sheet[at - 1], sheet[at])
    if line.label is none {
      if line.has_money { has_entries_below = true }
      continue
    }

    is_under_entries = not line.has_wording() and (above.has_money or above.says_continued)
    is_next_a_footer = is_under_entries and (is_next_a_footer or not has_entries_below)
    if is_next_a_footer { footers.add(at) }
    has_entries_below = false
  }

  footers
}

// Where the last entries of `between` start, with their heading, if an end mark or a closing total
// comes before that.
fn next_report_start(between: [Line]) -> Int? {
  last_entry = try between.find_last_where(line => line.has_money)
  for at in reverse 1..=last_entry {
    role = between[at - 1].role
    is_heading = not between[at].has_money
    if role is :end_mark or (role is :total | :carried(_) and is_heading) { return at }
  }

  none
}

// Whether the page number on line `at` is another page's than the one on line `numbered`.
fn numbers_another_page(
  sheet: [Line],
  numbered: Int,
  at: Int,
  is_at_foot: Bool,
  is_below_entries: Bool,
) -> Bool {
  (first, line) = (sheet[numbered], sheet[at])
  label = line.label else return false
  if label.number == first.label?.number and is_at_foot {
    // It repeats the header's number, unless the first was just such a footer, below the entries.
    // A report's second page needs no heading, but a second report does.
    opening = sheet[numbered + 1..at].first_where(each => each.has_wording())
    is_first_number = sheet[..numbered].all(each => each.label is none)
    has_page_between = opening is some(top) and not (top.has_money and is_first_number)
    return line.wording == first.wording and is_below_entries and has_page_between
  }

  if line.wording == first.wording { return true }
  if line.has_wording() { return label.stands_apart }

  // Alone on its line, as "- Page 1 -" is, it's this page's footer or else another page's number.
  next = first_entry(sheet[at + 1..])?.role
  if label.number != first.label?.number or next is some(:other | :brought(_)) { return true }

  // The next report may have no entries.
  has_ended = sheet[numbered..at].last_items(header_lines).any(above => above.role is :end_mark)
  label.stands_apart and label.number == 1 and (has_ended or next is some(:total))
}

// A footer is a page's last line of words, but for an end mark, a "continued" or carried totals,
// which may come above or below it. Before a form feed, any words but amounts may be below it.
fn is_footer(above: [Line], below: [Line], has_form_feed: Bool) -> Bool {
  is_last = below.all(line => line.label is none and only_closes(line))
    or (has_form_feed and below.all(line => line.label is none and not line.has_amount()))
  if not is_last { return false }
  not below.any(line => line.has_wording_or_promise())
    or not above.any(line => line.role is :end_mark)
}

fn only_closes(line: Line) -> Bool {
  not line.has_wording() or line.role is :end_mark | :carried(_)
}

// How many lines it takes to get past a "continued" that's the next thing said, or 0 if it isn't.
fn continued_size(next: [Line]) -> Int {
  at = next.find_where(line => line.has_wording_or_promise() or line.label is not none)
    else return 0
  if next[at].says_continued { at + 1 } else { 0 }
}

// Where the next header starts in `between`, the lines between two page numbers. It's taken to
// have as many lines over its page number as the last one did, or all that follow an end mark.
fn header_start(between: [Line], last_header: [Line], is_page_1: Bool) -> Int {
  if between.find_last_where(line => line.role is :end_mark) is some(mark) { return mark + 1 }
  if ends_with_header(between, last_header) { return between.size - last_header.size }
  body_size = between.find_last_where(line => is_body(line, last_header)) else -1
  start = max(body_size + 1, between.size - last_header.size)

  // A "continued" is the foot of the page before, unless it's under a later page's heading.
  if not is_page_1 { return start + continued_size(between[start..]) }
  max(start, (between.find_last_where(line => line.says_continued) else -1) + 1)
}

// A total's label in the last header's words is only a column's title.
fn is_body(line: Line, last_header: [Line]) -> Bool {
  line.has_amount()
    or (line.role is not :other and last_header.all(each => each.wording != line.wording))
}

fn facts_of(page: [Line], headings: Headings, is_fed_out: Bool) -> Facts {
  label = page.first_where(line => line.label is not none)?.label
  worded = page.filter(line => line.has_wording())
  heading = worded.get(headings.line - 1)
  lacks_heading = heading.map(line => line.has_money or line.role is :end_mark) else true
  layout = find_layout(worded, headings.layouts)
  has_end_mark = page.any(line => line.role is :end_mark)
  ends_with_total = page.last_where(line => line.has_money)?.role is some(:total | :carried(_))
  (brought, brought_years) = join_totals(page, brought_lines(page))
  (carried, carried_years) = join_totals(page, carried_lines(page))
  blank_labels = blank_label_lines(page)
  Facts {
    heading: layout?.heading else heading?.wording else "",
    lacks_heading: lacks_heading and layout is none,
    layout,
    displaced_heading: if layout is none or lacks_heading { none } else { heading?.wording },
    number: label?.number,
    of: page_count(page, label?.number),
    brought,
    carried,
    brought_years,
    carried_years,
    blank_brought_labels: blank_labels.keys()
      .filter(at => page[at].role is :brought(_))
      .map(at => copy page[at].wording),
    blank_carried_labels: last_carried_run(page)
      .filter(at => blank_labels.has(at))
      .map(at => copy page[at].wording),
    has_end_mark,
    has_other_words: page.any(line => line.has_wording_or_promise() and line.role is not :end_mark),
    ends_with_continued: ends_with_promise(page) or ends_with_promise(above_footer(page)),
    is_whole: is_fed_out or has_end_mark or ends_with_total,
    is_fed_out,
  }
}

fn find_layout(worded: [Line], known: [Frozen<Layout>]) -> Frozen<Layout>? {
  for line in worded.first_items(layout_lines) {
    if known.first_where(layout => layout.heading == line.wording) is some(layout) { return layout }
  }

  none
}

// How many of a page's lines are its heading, for telling a reference from an entry. It reaches
// down to the layout's heading, or to a page number that's at the top or above the amounts.
pub fn heading_size(page: [Line], layout: Frozen<Layout>?) -> Int {
  named = page.find_where(line => layout?.heading == line.wording) else -1
  numbered = page.find_where(line => line.label is not none) else return named + 1
  is_in_header = page[..numbered].all(line => not line.has_wording())
    or (could_be_header(page[..numbered]) and has_own_amounts(page[numbered + 1..]))
  max(named, if is_in_header { numbered } else { -1 }) + 1
}

// A carried total doesn't count, since it may come under a footer.
fn has_own_amounts(below_number: [Line]) -> Bool {
  below_number.any(line => line.has_money and line.role is not :carried(_))
}

fn ends_with_promise(page: [Line]) -> Bool {
  page.last_where(line => line.has_wording_or_promise())?.says_continued == true
}

// The page without any footer that repeats its number, and the small print under that.
fn above_footer(page: [Line]) -> [Line] {
  at = page.find_last_where(line => line.label is not none) else return page
  is_repeated = page[..at].any(line => line.label?.number == page[at].label?.number)
  if is_repeated and not page[at..].any(line => line.has_amount()) { page[..at] } else { page }
}

// A footer may give the count that the header leaves out.
fn page_count(page: [Line], number: Size?) -> Size? {
  page.first_where(line => line.label?.number == number and line.label?.of is not none)?.label?.of
}

// The lines that have a total's label, but could be a heading or column titles, since they have no
// amount and the page's first is still to come.
fn blank_label_lines(page: [Line]) -> Set<Int> {
  first_words = page.find_where(line => line.has_wording()) else 0
  heading_end = max(heading_size(page, layout: none), first_words + 1)  // V2.10 is no amount there.
  var blank_labels = Set<Int>()
  for at, line in page {
    if line.has_amount() or (line.has_figure and at >= heading_end) { return blank_labels }
    if line.role is :brought(_) | :carried(_) and line.is_legible { blank_labels.add(at) }
  }

  Set()
}

// Where totals are brought forward at the top. Later ones, below an entry, open other accounts.
pub fn brought_lines(page: [Line]) -> List<Int> {
  blank_labels = blank_label_lines(page)
  var run = List<Int>()
  for at, line in page {
    if line.role is :brought(_) {
      if not blank_labels.has(at) { run.push(at) }
    } else if line.has_money and not run.is_empty() {
      break
    }
  }

  run
}

pub fn carried_lines(page: [Line]) -> List<Int> {
  blank_labels = blank_label_lines(page)
  last_carried_run(page).filter(at => not blank_labels.has(at))
}

fn last_carried_run(page: [Line]) -> List<Int> {
  last = page.find_last_where(line => line.role is :carried(_)) else return []
  entry =
    page[..last].find_last_where(line => line.has_money and line.role is not :carried(_)) else -1
  List.filled_by(last - entry, at => entry + 1 + at).filter(at => page[at].role is :carried(_))
}

// Also returns the years on each total's line.
fn join_totals(page: [Line], carry_lines: [Int]) -> (Totals, List<Text>) {
  if carry_lines.is_empty() { return (:absent, []) }
  var all = List<Amount>(), years = List<Text>()
  for at in carry_lines {
    line = page[at]
    if line.role is not :brought(some(_)) | :carried(some(_)) { return (:unreadable, []) }
    if line.role is :brought(some(amounts)) | :carried(some(amounts)) { all.extend(amounts) }
    years.grow_to(all.size, line.years)
  }

  (:amounts(all), years)
}
