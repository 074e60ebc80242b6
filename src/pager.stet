// Splits what the printer gets into sheets at its form feeds, and each sheet into pages.
import ./commands { State, state_after }
import ./end_marks
import ./layouts { Layout }
import ./line_ends { is_blank }
import ./lines { Line }
import ./page_tops
import ./pages { Headings, Page, bytes_of }

pub type Pager {
  headings: Headings,
  // What has been printed and isn't yet part of a page.
  pub readonly pending: List<u8> = [],
  // How much of `pending` is blank sheets, which stay with the page that follows them.
  blank_size: Size = 0,
  // Where `pending` leaves the printer, which tells a form feed from a command's setting.
  state: State = :text,
}
  claim @blank_size <= @pending.size and is_blank(@pending[..@blank_size])
  claim line_ends.is_fed_out(@pending[..@blank_size]) and @state == state_after(:text, @pending)

pub fn Pager.new(heading_line: Int, known: [Layout] = []) -> Pager {
  Pager {
    headings: Headings { line: heading_line, layouts: known.map(layout => Frozen.of(layout)) },
  }
}

// Returns the pages that form feeds in these bytes have finished.
pub fn Pager.print(edit self, bytes: [u8]) -> List<Page> {
  claim bytes_of(result) + @pending == old @pending + bytes

  var finished = List<Page>()
  for byte in bytes {
    proof commands.states_join(:text, @pending, [byte])
    @pending.push(byte)
    @state = @state.next(byte)
    if @state is :sheet_end { finished.append(@eject()) }
  }

  finished
}

// Takes what's pending as pages, unless it's blank.
pub fn Pager.eject(edit self) -> List<Page> {
  claim bytes_of(result) + @pending == old @pending
  claim result == (old self).peek()
  claim is_blank(@pending)

  ejected = @peek()
  if not ejected.is_empty() {
    @pending.clear()
    @state = :text
  }

  // An unfinished sheet is read again from its top, since it may stop inside a font command.
  if @pending.is_empty() or @state is :sheet_end { @blank_size = @pending.size }
  ejected
}

// The pages that `eject` would return.
pub fn Pager.peek(self) -> List<Page> {
  claim result.is_empty() or bytes_of(result) == @pending
  claim if result.is_empty() { is_blank(@pending) } by {
    line_ends.blank_sheets_join(@pending[..@blank_size], @pending[@blank_size..])
  }

  read_pages(@pending, @blank_size, @headings, has_form_feed: @state is :sheet_end)
}

// There's no form feed after `from`, but for any at the end.
fn read_pages(printed: [u8], from: Size, headings: Headings, has_form_feed: Bool) -> List<Page> {
  require from <= printed.size
  claim result.is_empty() == is_blank(printed[from..])
  claim result.is_empty() or bytes_of(result) == printed

  (sheet, offsets) = pages.read_lines(printed, from)
  tops = sheet_tops(sheet, has_form_feed)
  var found = List<Page>(), start = 0
  for index, top in tops {
    invariant 0 <= start <= printed.size and bytes_of(found) == printed[..start]
    invariant index == 0 or index < tops.size or start == printed.size

    next = tops.get(index + 1)
    end = if next is some(line) { offsets[line] } else { printed.size }
    page = sheet[top..next else sheet.size]
    is_fed_out = next is not none or has_form_feed
    found.push(pages.read(printed[start..end], page, headings, is_fed_out))
    start = end
  }

  found
}

// The lines at which pages start. A ledger may leave out the form feed between two reports, so the
// sheet is cut under its end marks first.
fn sheet_tops(sheet: [Line], has_form_feed: Bool) -> List<Int> {
  claim result.is_empty() == sheet.is_empty()

  var tops = List<Int>(), start = 0
  for end in end_marks.next_reports(sheet) {
    tops.append(page_tops.find(sheet[start..end], has_form_feed: false).map(top => start + top))
    start = end
  }

  tops + page_tops.find(sheet[start..], has_form_feed).map(top => start + top)
}
