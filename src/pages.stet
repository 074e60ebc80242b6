// A page, and what it says about itself: its heading, its number and its totals.
import ./amounts { Amount }
import ./layouts { Layout }
import ./lines { Line, is_blank }
import ./margins

pub const form_feed: u8 = 0x0c

// A layout's heading is looked for in this many lines of words from the top.
const layout_lines = 3

pub type Totals = absent | unreadable | amounts(List<Amount>)

// What a page says about itself.
pub data Facts {
  heading: Text = "",
  // Whether the line that would be the heading is absent, holds an amount or is the end mark.
  lacks_heading: Bool = false,
  // The layout that gave the page its heading, and the heading that it would have had otherwise.
  layout: Frozen<Layout>? = none,
  displaced_heading: Text? = none,
  number: Size? = none,
  of: Size? = none,  // the 5 in "page 2 of 5"
  brought: Totals = :absent,
  carried: Totals = :absent,
  // For each of those totals, any years on its line that could be totals too.
  brought_years: List<Text> = [],
  carried_years: List<Text> = [],
  // The wording of the labels with no amount that were left out of those totals. See `Facts.under`.
  blank_brought_labels: List<Text> = [],
  blank_carried_labels: List<Text> = [],
  has_end_mark: Bool = false,
  has_other_words: Bool = true,       // than the end mark
  ends_with_continued: Bool = false,  // as in "Continued on page 3"
  // Whether the page looks printed to its foot, by a form feed, an end mark or a total at its end.
  is_whole: Bool = true,
  // Whether a form feed or another page follows it.
  is_fed_out: Bool = true,
}

// It ends a report without being one of its pages.
pub fn Facts.is_end_sheet(self) -> Bool {
  @has_end_mark and not @has_other_words and @number is none
}

pub fn Facts.has_blank_labels(self) -> Bool {
  not @blank_brought_labels.is_empty() or not @blank_carried_labels.is_empty()
}

// The page's facts in a report whose first page has `first_wordings`. A label with no amount is
// only a title if it's among those. Otherwise it's a total that can't be read.
pub fn Facts.under(self, first_wordings: Set<Text>) -> Facts {
  claim is_settled(result, self)

  var facts = copy self
  if not @blank_brought_labels.all(label => first_wordings.has(label)) {
    facts.brought = :unreadable
  }

  if not @blank_carried_labels.all(label => first_wordings.has(label)) {
    facts.carried = :unreadable
  }

  facts
}

// Nothing changes but that a total may become unreadable, and only where a label was left out.
pub spec fn is_settled(facts: Facts, printed: Facts) -> Bool {
  facts == Facts { ..printed, brought: facts.brought, carried: facts.carried }
    and (facts.brought == printed.brought
      or (facts.brought is :unreadable and printed.blank_brought_labels.size > 0))
    and (facts.carried == printed.carried
      or (facts.carried is :unreadable and printed.blank_carried_labels.size > 0))
}

pub data Page { printed: List<u8>, facts: Facts }

// The words of each of the page's lines, as a heading would have them.
pub fn Page.wordings(self) -> Set<Text> {
  Set.of(read_lines(@printed, 0).0.map(line => copy line.wording))
}

// The lines that have text, and the bytes of each.
pub fn Page.lines(self) -> (List<Line>, List<[u8]>) {
  (found, offsets) = read_lines(@printed, 0)
  (found, offsets.map(at => @printed[at..at + lines.first_size(@printed[at..])]))
}

pub spec fn bytes_of(pages: [Page]) -> [u8] { pages.flat_map(page => page.printed) }

// How to find a page's heading.
pub data Headings {
  // Which line it is if no layout's is found, counting from 1 and only those with words.
  line: Int,
  layouts: List<Frozen<Layout>>,
}

// Returns the lines that have text, and the offset of each.
pub fn read_lines(printed: [u8], from: Size) -> (List<Line>, List<Size>) {
  require from <= printed.size
  claim result.0.is_empty() == is_blank(printed[from..])

  var sheet = List<Line>(), offsets = List<Size>(), at = from
  while at < printed.size {
    invariant is_blank(printed[from..]) == (sheet.is_empty() and is_blank(printed[at..]))

    size = lines.first_size(printed[at..])
    line = lines.read(printed[at..at + size])
    if line.has_text {
      sheet.push(line)
      offsets.push(at)
    }

    at += size
  }

  (sheet, offsets)
}

pub fn facts_of(page: [Line], headings: Headings, is_fed_out: Bool) -> Facts {
  label = page.first_where(line => line.label is not none)?.label
  worded = page.filter(line => line.has_wording())
  heading = worded.get(headings.line - 1)
  lacks_heading = heading.map(line => line.has_money or line.role is :end_mark) else true
  layout = find_layout(worded, headings.layouts)
  has_end_mark = page.any(line => line.role is :end_mark)
  ends_with_total = page.last_where(line => line.has_money)?.role is some(:total | :carried(_))
  (brought, brought_years) = join_totals(page, brought_lines(page))
  (carried, carried_years) = join_totals(page, carried_lines(page))
  blank_labels = blank_label_lines(page)
  Facts {
    heading: layout?.heading else heading?.wording else "",
    lacks_heading: lacks_heading and layout is none,
    layout,
    displaced_heading: if layout is none or lacks_heading { none } else { heading?.wording },
    number: label?.number,
    of: page_count(page, label?.number),
    brought,
    carried,
    brought_years,
    carried_years,
    blank_brought_labels: blank_labels.keys()
      .filter(at => page[at].role is :brought(_))
      .map(at => copy page[at].wording),
    blank_carried_labels: last_carried_run(page)
      .filter(at => blank_labels.has(at))
      .map(at => copy page[at].wording),
    has_end_mark,
    has_other_words: page.any(line => line.has_wording_or_promise() and line.role is not :end_mark),
    ends_with_continued: ends_with_promise(page) or ends_with_promise(above_footer(page)),
    is_whole: is_fed_out or has_end_mark or ends_with_total,
    is_fed_out,
  }
}

fn find_layout(worded: [Line], known: [Frozen<Layout>]) -> Frozen<Layout>? {
  for line in worded.first_items(layout_lines) {
    if known.first_where(layout => layout.heading == line.wording) is some(layout) { return layout }
  }

  none
}

// How many of a page's lines are its heading, for telling a reference from an entry. It reaches
// down to the layout's heading, or to a page number that's in the header.
pub fn heading_size(page: [Line], layout: Frozen<Layout>?) -> Int {
  named = page.find_where(line => layout?.heading == line.wording) else -1
  numbered = page.find_where(line => line.label is not none) else return named + 1
  max(named, if margins.is_in_heading(page, numbered) { numbered } else { -1 }) + 1
}

fn ends_with_promise(page: [Line]) -> Bool {
  page.last_where(line => line.has_wording_or_promise())?.says_continued == true
}

// The page without any footer that repeats its number, and the small print under that.
fn above_footer(page: [Line]) -> [Line] {
  at = page.find_last_where(line => line.label is not none) else return page
  is_repeated = page[..at].any(line => line.label?.number == page[at].label?.number)
  if is_repeated and not page[at..].any(line => line.has_amount()) { page[..at] } else { page }
}

// A footer may give the count that the header leaves out.
fn page_count(page: [Line], number: Size?) -> Size? {
  page.first_where(line => line.label?.number == number and line.label?.of is not none)?.label?.of
}

// The lines that have a total's label, but could be a heading or column titles, since they have no
// amount and the page's first is still to come.
fn blank_label_lines(page: [Line]) -> Set<Int> {
  first_words = page.find_where(line => line.has_wording()) else 0

  // V2.10 is no amount there.
  heading_end = max(heading_size(page, layout: none), first_words + 1)
  var blank_labels = Set<Int>()
  for at, line in page {
    if line.has_amount() or (line.has_figure and at >= heading_end) { return blank_labels }
    if line.role is :brought(_) | :carried(_) and line.is_legible { blank_labels.add(at) }
  }

  Set()
}

// Where totals are brought forward at the top. Later ones, below an entry, open other accounts.
pub fn brought_lines(page: [Line]) -> List<Int> {
  blank_labels = blank_label_lines(page)
  var run = List<Int>()
  for at, line in page {
    if line.role is :brought(_) {
      if not blank_labels.has(at) { run.push(at) }
    } else if line.has_money and not run.is_empty() {
      break
    }
  }

  run
}

pub fn carried_lines(page: [Line]) -> List<Int> {
  blank_labels = blank_label_lines(page)
  last_carried_run(page).filter(at => not blank_labels.has(at))
}

fn last_carried_run(page: [Line]) -> List<Int> {
  last = page.find_last_where(line => line.role is :carried(_)) else return []
  entry =
    page[..last].find_last_where(line => line.has_money and line.role is not :carried(_)) else -1
  List.filled_by(last - entry, at => entry + 1 + at).filter(at => page[at].role is :carried(_))
}

// Also returns the years on each total's line.
fn join_totals(page: [Line], carry_lines: [Int]) -> (Totals, List<Text>) {
  if carry_lines.is_empty() { return (:absent, []) }
  var all = List<Amount>(), years = List<Text>()
  for at in carry_lines {
    line = page[at]
    if line.role is not :brought(some(_)) | :carried(some(_)) { return (:unreadable, []) }
    if line.role is :brought(some(amounts)) | :carried(some(amounts)) { all.extend(amounts) }
    years.grow_to(all.size, line.years)
  }

  (:amounts(all), years)
}
