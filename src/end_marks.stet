// Parts a sheet's reports at their end marks. All down to a mark is the first report's, so the only
// question is how many of the lines under it are too.
import ./lines { Line, PageLabel }
import ./page_tops

// The lines at which a report starts under another's end mark.
pub fn next_reports(sheet: [Line]) -> List<Int> {
  var tops = List<Int>(), top = 0
  footers = footer_runs(sheet)
  while next_report(sheet, top, footers) is some(next) {
    tops.push(next)
    top = next
  }

  tops
}

// Returns none if the lines from `top` have no end mark, or only remarks and a footer under it.
fn next_report(sheet: [Line], top: Int, footers: Set<Int>) -> Int? {
  mark = top + try sheet[top..].find_where(line => line.role is :end_mark)
  end = mark + 1 + closing_size(sheet[mark + 1..])
  at = end + try first_sign(sheet[end..])
  label = sheet[at].label else return end
  if sheet[at].role is :end_mark { return end }

  is_bare = not sheet[end..=at].any(line => line.has_wording())
  footer_end = at + 1 + if is_bare { closing_size(sheet[at + 1..]) } else { 0 }
  below = sheet[footer_end..]
  is_last = if is_bare {
    first_sign(below) is none
  } else {
    not below.any(line => shows_report(line))
  }

  if is_last { return none }

  // A number that starts a page of its own isn't this one's footer.
  page_top = top + (page_tops.find(sheet[top..=at], has_form_feed: false).last() else 0)
  if page_top > mark { return end }
  is_spare = (footers.has(at) and has_heading(below))
    or below.first_where(line => shows_report(line))?.label is not none
  number = Number { label, is_bare, is_spare, below }
  if number.is_footer_of(sheet[page_top..=mark], sheet[top..page_top]) { footer_end } else { end }
}

// The first line to show that there's more than remarks here. An amount on the first line of words
// doesn't, since no report is that short.
fn first_sign(next: [Line]) -> Int? {
  first = try next.find_where(line => says_something(line))
  if next[first].label is not none { return first }
  first + 1 + try next[first + 1..].find_where(line => shows_report(line))
}

fn says_something(line: Line) -> Bool { line.has_wording() or line.label is not none }

// Whether the line is more than a closing remark would be.
fn shows_report(line: Line) -> Bool {
  line.label is not none or line.role is :end_mark or line.has_amount() or line.has_figure
}

// How many lines it takes to get past any totals and further end marks that come next.
fn closing_size(next: [Line]) -> Int {
  size =
    next.find_where(line => line.label is not none or (line.has_wording() and not closes(line)))
  (next[..size else next.size].find_last_where(line => closes(line)) else -1) + 1
}

fn closes(line: Line) -> Bool {
  line.role is :end_mark | :total or (line.role is :carried(_) and line.has_amount())
}

// The first page number under an end mark, where another report follows. It either closes the
// mark's page or heads that report.
data Number {
  label: PageLabel,
  // Whether there are no words beside it, or between it and the mark.
  is_bare: Bool,
  // Whether the next report has a number of its own, and so has no need of this one.
  is_spare: Bool,
  below: [Line],
}

// `earlier` is what's above the mark's `page` on the sheet, back to the last report with a mark.
fn Number.is_footer_of(self, page: [Line], earlier: [Line]) -> Bool {
  if (@label.of else 0) > @label.number { return false }  // That page isn't the last.
  if page.any(line => line.label is not none) { return @is_repeated_by(page) }
  is_end_sheet = page.all(line => not line.has_wording() or line.role is :end_mark)
  if is_end_sheet and @label.number == 1 { return false }
  previous = earlier.last_where(line => line.label is not none)?.label?.number else 0
  @is_spare
    or (@label.number > previous and has_heading(@below) and (@is_bare or @label.number > 1))
}

// A page that has its number already needs better reasons to take it again.
fn Number.is_repeated_by(self, page: [Line]) -> Bool {
  if @label.number > 1 and page_tops.opens_with_brought(@below) { return false }
  next_number = @below.first_where(line => says_something(line))?.label?.number
  if next_number is some(number) and number <= @label.number { return true }
  if has_same_header(page, @below) { return true }

  // Any one of these could be so of a header too.
  is_unlike_own_header = @is_bare and (page[0].label is none or page[0].has_wording())
  [@is_spare, is_unlike_own_header, @label.number > 1].count(reason => reason) >= 2
}

fn has_heading(below_number: [Line]) -> Bool {
  below_number.first_where(line => line.has_wording()) is some(first)
    and not first.has_money
    and not closes(first)
}

// Whether the next lines start as the page does, and have their number on the same line.
fn has_same_header(page: [Line], next: [Line]) -> Bool {
  at = page.find_where(line => line.label is not none) else return false
  page_tops.opens_alike(page[..=at], next) and next.get(at)?.label is not none
}

// The lines whose page numbers can't be headers. Each has only remarks between it and the next
// number or the sheet's end, or else has one page under it, with a heading and another of them. But
// one with words beside it may be the header of a page whose footer has none.
fn footer_runs(sheet: [Line]) -> Set<Int> {
  var footers = Set<Int>(), next = sheet.size
  for at in reverse 0..sheet.size {
    if sheet[at].label is none { continue }
    below = sheet[at + 1..next]
    is_like_next = footers.has(next) and (sheet[next].has_wording() or not sheet[at].has_wording())
    has_only_remarks = not below[closing_size(below)..].any(line => shows_report(line))
    mark = below.find_where(line => line.role is :end_mark)
    is_one_page =
      has_heading(below) and mark.map(above => first_sign(below[above + 1..]) is none) != false
    if has_only_remarks or (is_one_page and is_like_next) { footers.add(at) }
    next = at
  }

  footers
}
