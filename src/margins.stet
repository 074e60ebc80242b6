// Tells whether a page number is in a header or a footer. A report keeps its numbers in one margin,
// so that's only in doubt in five places. Each shows it differently, and has one function to ask:
//
// - the number that starts a report: `Stretch.margin_of_first`
// - one that follows pages with headers, and may be the next report's: `Stretch.is_plain_footer`
// - one that repeats its page's: `Stretch.is_closing_footer`
// - the first under an end mark: `Sheet.is_footer_under_mark`
// - the one on a page that has been cut, to tell where its heading ends: `is_in_heading`
import ./lines { Line }
import ./page_numbers { PageLabel }
import ./passages {
  closing_size, ends_with_header, first_sign, has_heading, has_own_amounts, opens_alike,
  opens_with_brought, says_something, shows_report,
}

pub type Margin = header | footer

// A page number counts as part of the header if it's within this many lines of text from the top.
pub const header_lines = 5

fn is_near_top(above_number: [Line]) -> Bool {
  above_number.size < header_lines and not above_number.any(line => line.has_money)
}

// Some lines of a sheet, which no end mark parts into two reports.
pub type Stretch {
  pub readonly lines: [Line],
  has_form_feed: Bool,

  // Each of these takes a pass up from the last line, so it's worked out once.
  first_header_of_marked: Int,
  plain_footers: Set<Int>,
}

pub fn Stretch.new(stretch: [Line], has_form_feed: Bool) -> Stretch {
  Stretch {
    lines: stretch,
    has_form_feed,
    first_header_of_marked: first_header_of_marked(stretch),
    plain_footers: plain_footers(stretch),
  }
}

// The number is on line `at`, and its page starts at `top`. A header that's deep or has an amount
// shows itself by leading up to an end mark, or else by coming again under the page's entries.
pub fn Stretch.margin_of_first(self, top: Int, at: Int) -> Margin {
  (above, below) = (@lines[top..at], @lines[at + 1..])
  if is_near_top(above) { return :header }
  if above.any(line => line.role is :carried(_) and line.has_amount()) { return :footer }
  rest = below[..below.find_where(line => line.label is not none) else below.size]
  is_header = if at >= @first_header_of_marked {
    not opens_alike(above, rest)
  } else {
    rest.size < below.size
      and ends_with_header(rest, above)
      and has_own_amounts(rest[..rest.size - above.size])
  }

  if is_header { :header } else { :footer }
}

// If there are amounts between the last page number and an end mark, it isn't in a footer, and nor
// are those that count up to it. Returns the line of the first of them, or else the stretch's size.
fn first_header_of_marked(stretch: [Line]) -> Int {
  var first = stretch.find_last_where(line => line.label is not none) else return stretch.size
  rest = stretch[first + 1..]
  if not has_own_amounts(rest[..rest.find_where(line => line.role is :end_mark) else 0]) {
    return stretch.size
  }

  for at in reverse 0..first {
    label = stretch[at].label else continue
    if label.number >= (stretch[first].label?.number else 0) { break }
    first = at
  }

  first
}

pub fn Stretch.is_plain_footer(self, at: Int) -> Bool { @plain_footers.has(at) }

// The lines whose page number stands alone just under the entries, as each later one does, up to
// one that has no entries below it.
fn plain_footers(stretch: [Line]) -> Set<Int> {
  var footers = Set<Int>(), has_entries_below = false, is_next_a_footer = false
  for at in reverse 1..stretch.size {
    (above, line) = (stretch[at - 1], stretch[at])
    if line.label is none {
      if line.has_money { has_entries_below = true }
      continue
    }

    is_under_entries = not line.has_wording() and (above.has_money or above.says_continued)
    is_next_a_footer = is_under_entries and (is_next_a_footer or not has_entries_below)
    if is_next_a_footer { footers.add(at) }
    has_entries_below = false
  }

  footers
}

// Whether line `at` ends the page that starts at `top`, and the stretch with it. An end mark, a
// "continued" or carried totals may be below it. Before a form feed, so may any words but amounts.
pub fn Stretch.is_closing_footer(self, top: Int, at: Int) -> Bool {
  (above, below) = (@lines[top..at], @lines[at + 1..])
  is_last = below.all(line => line.label is none and only_closes(line))
    or (@has_form_feed and below.all(line => line.label is none and not line.has_amount()))
  if not is_last { return false }
  not below.any(line => line.has_wording_or_promise())
    or not above.any(line => line.role is :end_mark)
}

fn only_closes(line: Line) -> Bool {
  not line.has_wording() or line.role is :end_mark | :carried(_)
}

// All the lines down to a form feed.
pub type Sheet { pub readonly lines: [Line], footer_runs: Set<Int> }

pub fn Sheet.new(sheet: [Line]) -> Sheet { Sheet { lines: sheet, footer_runs: footer_runs(sheet) } }

// The first page number under an end mark, where another report follows. It either closes the
// mark's page or heads that report.
pub data UnderMark {
  at: Int,
  label: PageLabel,
  // Whether there are no words beside it, or between it and the mark.
  is_bare: Bool,
  // The mark's page down to the mark, and what's above that, back to the last report with a mark.
  page: [Line],
  earlier: [Line],
  below: [Line],
}

pub fn Sheet.is_footer_under_mark(self, number: UnderMark) -> Bool {
  (label, page, below) = (number.label, number.page, number.below)
  if (label.of else 0) > label.number { return false }  // That page isn't the last.

  // If the next report has a number of its own, it has no need of this one.
  is_spare = (@footer_runs.has(number.at) and has_heading(below))
    or below.first_where(line => shows_report(line))?.label is not none
  if page.any(line => line.label is not none) { return number.repeats_its_page(is_spare) }
  is_end_sheet = page.all(line => not line.has_wording() or line.role is :end_mark)
  if is_end_sheet and label.number == 1 { return false }
  previous = number.earlier.last_where(line => line.label is not none)?.label?.number else 0
  is_spare
    or (label.number > previous and has_heading(below) and (number.is_bare or label.number > 1))
}

// A page that has its number already needs better reasons to take it again.
fn UnderMark.repeats_its_page(self, is_spare: Bool) -> Bool {
  if @label.number > 1 and opens_with_brought(@below) { return false }
  next_number = @below.first_where(line => says_something(line))?.label?.number
  if next_number is some(number) and number <= @label.number { return true }
  if has_same_header(@page, @below) { return true }

  // Any one of these could be so of a header too.
  is_unlike_own_header = @is_bare and (@page[0].label is none or @page[0].has_wording())
  [is_spare, is_unlike_own_header, @label.number > 1].count(reason => reason) >= 2
}

// Whether the next lines start as the page does, and have their number on the same line.
fn has_same_header(page: [Line], next: [Line]) -> Bool {
  at = page.find_where(line => line.label is not none) else return false
  opens_alike(page[..=at], next) and next.get(at)?.label is not none
}

// The lines whose page numbers can't be headers. Each has only remarks between it and the next
// number or the sheet's end, or else has one page under it, with a heading and another of them. But
// one with words beside it may be the header of a page whose footer has none.
fn footer_runs(sheet: [Line]) -> Set<Int> {
  var footers = Set<Int>(), next = sheet.size
  for at in reverse 0..sheet.size {
    if sheet[at].label is none { continue }
    below = sheet[at + 1..next]
    is_like_next = footers.has(next) and (sheet[next].has_wording() or not sheet[at].has_wording())
    has_only_remarks = not below[closing_size(below)..].any(line => shows_report(line))
    mark = below.find_where(line => line.role is :end_mark)
    is_one_page =
      has_heading(below) and mark.map(above => first_sign(below[above + 1..]) is none) != false
    if has_only_remarks or (is_one_page and is_like_next) { footers.add(at) }
    next = at
  }

  footers
}

// Whether the page's first number, on line `at`, is at its top or is above its amounts.
pub fn is_in_heading(page: [Line], at: Int) -> Bool {
  page[..at].all(line => not line.has_wording())
    or (is_near_top(page[..at]) and has_own_amounts(page[at + 1..]))
}
