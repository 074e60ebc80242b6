// A page, and what it says about itself: its heading, its number and its totals.
import ./amounts { Amount }
import ./layouts { Layout }
import ./line_ends { is_blank }
import ./lines { Line }
import ./margins

pub const form_feed: u8 = 0x0c

// A layout's heading is looked for in this many lines of words from the top.
const layout_lines = 3

// What a page says about itself, but for its totals.
pub data Facts {
  heading: Text = "",
  // Whether the line that would be the heading is absent, holds an amount or is the end mark.
  lacks_heading: Bool = false,
  // The layout that gave the page its heading, and the heading that it would have had otherwise.
  layout: Frozen<Layout>? = none,
  displaced_heading: Text? = none,
  number: Size? = none,
  of: Size? = none,  // the 5 in "page 2 of 5"
  // For each total that it brings or carries, any years on its line that could be totals too.
  brought_years: List<Text> = [],
  carried_years: List<Text> = [],
  has_end_mark: Bool = false,
  has_other_words: Bool = true,       // than the end mark
  ends_with_continued: Bool = false,  // as in "Continued on page 3"
  // Whether the page looks printed to its foot, by a form feed, an end mark or a total at its end.
  is_whole: Bool = true,
  // Whether a form feed or another page follows it.
  is_fed_out: Bool = true,
}

// It ends a report without being one of its pages.
pub fn Facts.is_end_sheet(self) -> Bool {
  @has_end_mark and not @has_other_words and @number is none
}

// The totals at a page's top or foot, as far as that page alone shows them. settling.stet makes
// them into the `Totals` that are checked.
pub data TotalsAsRead {
  // It's none if one of them can't be read.
  amounts: List<Amount>?,
  // The wording of each label that has no amount, and may only be a column's title.
  blank_labels: List<Text>,
}

pub data Page { printed: List<u8>, facts: Facts, brought: TotalsAsRead, carried: TotalsAsRead }

pub fn Page.has_blank_labels(self) -> Bool {
  not @brought.blank_labels.is_empty() or not @carried.blank_labels.is_empty()
}

// The words of each of the page's lines, as a heading would have them.
pub fn Page.wordings(self) -> Set<Text> {
  Set.of(read_lines(@printed, 0).0.map(line => copy line.wording))
}

// It's optional for the prover's sake, to which a call that doesn't return is none.
pub fn wordings_of(page: Page) -> Set<Text>? { page.wordings() }

// The lines that have text, and the bytes of each.
pub fn Page.lines(self) -> (List<Line>, List<[u8]>) {
  (found, offsets) = read_lines(@printed, 0)
  (found, offsets.map(at => @printed[at..at + line_ends.first_size(@printed[at..])]))
}

pub spec fn bytes_of(pages: [Page]) -> [u8] { pages.flat_map(page => page.printed) }

// How to find a page's heading.
pub data Headings {
  // Which line it is if no layout's is found, counting from 1 and only those with words.
  line: Int,
  layouts: List<Frozen<Layout>>,
}

// Returns the lines that have text, and the offset of each.
pub fn read_lines(printed: [u8], from: Size) -> (List<Line>, List<Size>) {
  require from <= printed.size
  claim result.0.is_empty() == is_blank(printed[from..])

  var sheet = List<Line>(), offsets = List<Size>(), at = from
  while at < printed.size {
    invariant is_blank(printed[from..]) == (sheet.is_empty() and is_blank(printed[at..]))

    size = line_ends.first_size(printed[at..])
    line = lines.read(printed[at..at + size])
    if line.has_text {
      sheet.push(line)
      offsets.push(at)
    }

    at += size
  }

  (sheet, offsets)
}

// `page` is the lines of `printed` that have text.
pub fn read(printed: [u8], page: [Line], headings: Headings, is_fed_out: Bool) -> Page {
  claim result.printed == printed

  label = page.first_where(line => line.label is not none)?.label
  worded = page.filter(line => line.has_wording())
  heading = worded.get(headings.line - 1)
  lacks_heading = heading.map(line => line.has_money or line.role is :end_mark) else true
  layout = find_layout(worded, headings.layouts)
  has_end_mark = page.any(line => line.role is :end_mark)
  ends_with_total = page.last_where(line => line.has_money)?.role is some(:total | :carried(_))
  (at_top, at_foot) = carry_lines(page)
  (brought, brought_years) = totals_on(page, at_top)
  (carried, carried_years) = totals_on(page, at_foot)
  facts = Facts {
    heading: layout?.heading else heading?.wording else "",
    lacks_heading: lacks_heading and layout is none,
    layout,
    displaced_heading: if layout is none or lacks_heading { none } else { heading?.wording },
    number: label?.number,
    of: page_count(page, label?.number),
    brought_years,
    carried_years,
    has_end_mark,
    has_other_words: page.any(line => line.has_wording_or_promise() and line.role is not :end_mark),
    ends_with_continued: ends_with_promise(page) or ends_with_promise(above_footer(page)),
    is_whole: is_fed_out or has_end_mark or ends_with_total,
    is_fed_out,
  }

  Page { printed, facts, brought, carried }
}

fn find_layout(worded: [Line], known: [Frozen<Layout>]) -> Frozen<Layout>? {
  for line in worded.first_items(layout_lines) {
    if known.first_where(layout => layout.heading == line.wording) is some(layout) { return layout }
  }

  none
}

// How many of a page's lines are its heading, for telling a reference from an entry. It reaches
// down to the layout's heading, or to a page number that's in the header.
pub fn heading_size(page: [Line], layout: Frozen<Layout>?) -> Int {
  named = page.find_where(line => layout?.heading == line.wording) else -1
  numbered = page.find_where(line => line.label is not none) else return named + 1
  max(named, if margins.is_in_heading(page, numbered) { numbered } else { -1 }) + 1
}

fn ends_with_promise(page: [Line]) -> Bool {
  page.last_where(line => line.has_wording_or_promise())?.says_continued == true
}

// The page without any footer that repeats its number, and the small print under that.
fn above_footer(page: [Line]) -> [Line] {
  at = page.find_last_where(line => line.label is not none) else return page
  is_repeated = page[..at].any(line => line.label?.number == page[at].label?.number)
  if is_repeated and not page[at..].any(line => line.has_amount()) { page[..at] } else { page }
}

// A footer may give the count that the header leaves out.
fn page_count(page: [Line], number: Size?) -> Size? {
  page.first_where(line => line.label?.number == number and line.label?.of is not none)?.label?.of
}

// The lines that have a page's totals, and those beside them that have only a label.
pub data CarryLines { totals: List<Int>, blank_labels: List<Int> }

// Those that bring totals forward, and those that carry them.
pub fn carry_lines(page: [Line]) -> (CarryLines, CarryLines) {
  blank = blank_label_lines(page)
  carried = last_carried_run(page)
  at_top = CarryLines {
    totals: first_brought_run(page, blank),
    blank_labels: blank.keys().filter(at => page[at].role is :brought(_)),
  }

  at_foot = CarryLines {
    totals: carried.filter(at => not blank.has(at)),
    blank_labels: carried.filter(at => blank.has(at)),
  }

  (at_top, at_foot)
}

// The lines that have a total's label, but could be a heading or column titles, since they have no
// amount and the page's first is still to come.
fn blank_label_lines(page: [Line]) -> Set<Int> {
  first_words = page.find_where(line => line.has_wording()) else 0

  // V2.10 is no amount there.
  heading_end = max(heading_size(page, layout: none), first_words + 1)
  var blank_labels = Set<Int>()
  for at, line in page {
    if line.has_amount() or (line.has_figure and at >= heading_end) { return blank_labels }
    if line.role is :brought(_) | :carried(_) and line.is_legible { blank_labels.add(at) }
  }

  Set()
}

// Later brought lines, below an entry, open other accounts.
fn first_brought_run(page: [Line], blank: Set<Int>) -> List<Int> {
  var run = List<Int>()
  for at, line in page {
    if line.role is :brought(_) {
      if not blank.has(at) { run.push(at) }
    } else if line.has_money and not run.is_empty() {
      break
    }
  }

  run
}

fn last_carried_run(page: [Line]) -> List<Int> {
  last = page.find_last_where(line => line.role is :carried(_)) else return []
  entry =
    page[..last].find_last_where(line => line.has_money and line.role is not :carried(_)) else -1
  List.filled_by(last - entry, at => entry + 1 + at).filter(at => page[at].role is :carried(_))
}

// Also returns the years on each total's line.
fn totals_on(page: [Line], found: CarryLines) -> (TotalsAsRead, List<Text>) {
  blank_labels = found.blank_labels.map(at => copy page[at].wording)
  var all = List<Amount>(), years = List<Text>()
  for at in found.totals {
    :brought(some(amounts)) | :carried(some(amounts)) =
      page[at].role else return (TotalsAsRead { amounts: none, blank_labels }, [])

    all.extend(amounts)
    years.grow_to(all.size, page[at].years)
  }

  (TotalsAsRead { amounts: all, blank_labels }, years)
}
