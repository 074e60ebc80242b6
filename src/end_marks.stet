// Parts a sheet's reports at their end marks. All down to a mark is the first report's, so the only
// question is how many of the lines under it are too.
import ./lines { Line }
import ./margins { Sheet, UnderMark }
import ./page_tops
import ./passages { closing_size, first_sign, shows_report }

// The lines at which a report starts under another's end mark.
pub fn next_reports(sheet: [Line]) -> List<Int> {
  var tops = List<Int>(), top = 0
  whole = Sheet.new(sheet)
  while next_report(whole, top) is some(next) {
    tops.push(next)
    top = next
  }

  tops
}

// Returns none if the lines from `top` have no end mark, or only remarks and a footer under it.
fn next_report(whole: Sheet, top: Int) -> Int? {
  sheet = whole.lines
  mark = top + try sheet[top..].find_where(line => line.role is :end_mark)
  end = mark + 1 + closing_size(sheet[mark + 1..])
  at = end + try first_sign(sheet[end..])
  label = sheet[at].label else return end
  if sheet[at].role is :end_mark { return end }

  is_bare = not sheet[end..=at].any(line => line.has_wording())
  footer_end = at + 1 + if is_bare { closing_size(sheet[at + 1..]) } else { 0 }
  below = sheet[footer_end..]
  is_last = if is_bare {
    first_sign(below) is none
  } else {
    not below.any(line => shows_report(line))
  }

  if is_last { return none }

  // A number that starts a page of its own isn't this one's footer.
  page_top = top + (page_tops.find(sheet[top..=at], has_form_feed: false).last() else 0)
  if page_top > mark { return end }
  (page, earlier) = (sheet[page_top..=mark], sheet[top..page_top])
  number = UnderMark { at, label, is_bare, page, earlier, below }
  if whole.is_footer_under_mark(number) { footer_end } else { end }
}
