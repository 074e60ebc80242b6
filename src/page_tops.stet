// Finds the lines at which pages start. Continuous paper has no form feeds, so each page number is
// taken in turn, to ask whether it's another page's, and if so where that page starts.
import ./lines { Line }
import ./margins { Margin, Stretch, header_lines }
import ./passages { ends_with_header, first_entry, opens_with_brought }

// A page whose end isn't known yet. `top` and `number_at` are lines of the stretch.
data OpenPage {
  previous_top: Int?,
  top: Int,
  number_at: Int,
  margin: Margin,
  // Whether entries come above its number, on this page or in the run of footers that leads to it.
  is_below_entries: Bool,
}

// No end mark may part `sheet` into two reports.
pub fn find(sheet: [Line], has_form_feed: Bool) -> List<Int> {
  claim result.is_empty() == sheet.is_empty()

  if sheet.is_empty() { return [] }
  first = sheet.find_where(line => line.label is not none) else return [0]
  stretch = Stretch.new(sheet, has_form_feed)
  var tops: List<Int> = [0], page = first_page(stretch, first)
  for at in first + 1..sheet.size {
    if sheet[at].label is none { continue }
    next = match page.margin {
      :header => page.next_after_header(stretch, at)
      :footer => page.next_after_footer(stretch, at)
    }

    page = next else continue
    tops.push(page.top)
  }

  tops
}

fn first_page(stretch: Stretch, number_at: Int) -> OpenPage {
  OpenPage {
    previous_top: none,
    top: 0,
    number_at,
    margin: stretch.margin_of_first(0, number_at),
    is_below_entries: has_entries(stretch.lines[..number_at]),
  }
}

// The page that's numbered on line `at`, unless that's still this one.
fn OpenPage.next_after_header(self, stretch: Stretch, at: Int) -> OpenPage? {
  sheet = stretch.lines
  if @top_of_report_with_footers(stretch, at) is some(top) { return @next(sheet, top, at, :footer) }
  if not @is_another_page(stretch, at) { return none }
  (header, between) = (sheet[@top..@number_at], sheet[@number_at + 1..at])
  start = header_start(between, header, is_page_1: sheet[at].label?.number == 1)
  @next(sheet, @number_at + 1 + start, at, :header)
}

// Only another report can move its numbers to the header. One that has lost its start may not begin
// them again, but it then brings a total forward.
fn OpenPage.next_after_footer(self, stretch: Stretch, at: Int) -> OpenPage? {
  sheet = stretch.lines
  if not @is_another_page(stretch, at) { return none }
  top = @number_at + 1 + footer_size(sheet[@number_at + 1..at])
  starts_report = @begins_again(sheet, at) or opens_with_brought(sheet[at + 1..])
  @next(sheet, top, at, if starts_report { stretch.margin_of_first(top, at) } else { :footer })
}

fn OpenPage.next(self, sheet: [Line], top: Int, number_at: Int, margin: Margin) -> OpenPage {
  is_below_entries = margin is :footer and (@is_below_entries or has_entries(sheet[top..number_at]))
  OpenPage { previous_top: @top, top, number_at, margin, is_below_entries }
}

fn has_entries(page: [Line]) -> Bool {
  page.any(line => line.has_money and line.role is not :brought(_))
}

fn OpenPage.begins_again(self, sheet: [Line], at: Int) -> Bool {
  (sheet[at].label?.number else 0) <= (sheet[@number_at].label?.number else 0)
}

// Whether the number on line `at` is another page's, and not this one's footer or a mere mention.
fn OpenPage.is_another_page(self, stretch: Stretch, at: Int) -> Bool {
  sheet = stretch.lines
  (own, line) = (sheet[@number_at], sheet[at])
  label = line.label else return false
  is_repeated = label.number == own.label?.number
  if is_repeated and stretch.is_closing_footer(@top, at) { return @is_another_footer(sheet, at) }
  if line.wording == own.wording { return true }
  if line.has_wording() { return label.stands_apart }
  not is_repeated or @heads_another_page(sheet, at)
}

// A footer that repeats the number is this page's, unless this page has had just such a footer. A
// report's second page needs no heading, but a second report does.
fn OpenPage.is_another_footer(self, sheet: [Line], at: Int) -> Bool {
  opening = sheet[@number_at + 1..at].first_where(line => line.has_wording()) else return false
  has_page_between = not opening.has_money or @previous_top is not none
  sheet[at].wording == sheet[@number_at].wording and @is_below_entries and has_page_between
}

// A repeated number that's alone on its line, as "- Page 1 -" is, is judged by what's under it.
fn OpenPage.heads_another_page(self, sheet: [Line], at: Int) -> Bool {
  next = first_entry(sheet[at + 1..])?.role
  if next is some(:other | :brought(_)) { return true }

  // The next report may have no entries.
  has_ended = sheet[@number_at..at].last_items(header_lines).any(line => line.role is :end_mark)
  is_page_1 = sheet[at].label is some(label) and label.stands_apart and label.number == 1
  is_page_1 and (has_ended or next is some(:total))
}

// Where another report starts, if line `at` is its first footer. One that has lost its start brings
// a total forward, and its first number may then be any, even this page's.
fn OpenPage.top_of_report_with_footers(self, stretch: Stretch, at: Int) -> Int? {
  sheet = stretch.lines
  if not stretch.is_plain_footer(at) { return none }
  top = @number_at + 1 + try next_report_start(sheet[@number_at + 1..at])
  has_lost_start = opens_with_brought(sheet[top..at])
  starts_report = if @is_another_page(stretch, at) {
    has_lost_start or @begins_again(sheet, at)
  } else {
    has_lost_start and @has_no_footers(sheet)
  }

  if starts_report { top } else { none }
}

// Whether the page before this one is of the same report, and has its number only once.
fn OpenPage.has_no_footers(self, sheet: [Line]) -> Bool {
  previous = sheet[(@previous_top else return false)..@top]
  sheet[@number_at].label?.number != 1 and previous.count(line => line.label is not none) == 1
}

// Where the last entries of `between` start, with their heading, if an end mark or a closing total
// comes before that.
fn next_report_start(between: [Line]) -> Int? {
  last_entry = try between.find_last_where(line => line.has_money)
  for at in reverse 1..=last_entry {
    role = between[at - 1].role
    is_heading = not between[at].has_money
    if role is :end_mark or (role is :total | :carried(_) and is_heading) { return at }
  }

  none
}

// Where the next header starts in `between`, the lines between two page numbers. It's taken to
// have as many lines over its page number as the last one did, or all that follow an end mark.
fn header_start(between: [Line], last_header: [Line], is_page_1: Bool) -> Int {
  if between.find_last_where(line => line.role is :end_mark) is some(mark) { return mark + 1 }
  if ends_with_header(between, last_header) { return between.size - last_header.size }
  body_size = between.find_last_where(line => is_body(line, last_header)) else -1
  start = max(body_size + 1, between.size - last_header.size)

  // A "continued" is the foot of the page before, unless it's under a later page's heading.
  if not is_page_1 { return start + continued_size(between[start..]) }
  max(start, (between.find_last_where(line => line.says_continued) else -1) + 1)
}

// A total's label in the last header's words is only a column's title.
fn is_body(line: Line, last_header: [Line]) -> Bool {
  line.has_amount()
    or (line.role is not :other and last_header.all(each => each.wording != line.wording))
}

// How many of the lines under a footer's number are still its page's.
fn footer_size(below: [Line]) -> Int {
  first = below.find_where(line => line.has_wording_or_promise()) else return 0
  if below[first].role is :end_mark { first + 1 } else { continued_size(below) }
}

// How many lines it takes to get past a "continued" that's the next thing said, or 0 if it isn't.
fn continued_size(next: [Line]) -> Int {
  at = next.find_where(line => line.has_wording_or_promise() or line.label is not none)
    else return 0
  if next[at].says_continued { at + 1 } else { 0 }
}
