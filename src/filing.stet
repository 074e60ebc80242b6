// Takes what the printer gets, and files each report once it's over. A failing disk doesn't stop
// the session, since the clerk may be in the middle of an entry. Reports wait for the next try.
import io
import ./archive { Filed }
import ./printer { Printer, Report }
import ./spool { Spool }

pub type Desk {
  root: read io.Folder,
  printer: Printer,
  spool: Spool,
  // Whether the spool has all that's unfiled. If a write to it fails, it's written afresh later.
  is_spooled: Bool = true,
  // Reports that are over. They only stay here if filing has failed.
  waiting: Deque<Report> = Deque(),
  filed: List<Filed> = [],
  failure: io.Error? = none,
}

// `failure` says why some reports aren't filed. They're in the spool, or else in `unsaved`.
pub data Outcome { filed: List<Filed>, failure: io.Error?, unsaved: List<Report> }

pub fn Desk.open(root: io.Folder, heading_line: Int) -> Desk {
  Desk { root, printer: Printer.new(heading_line), spool: Spool.create(root) }
}

// Files what's in a spool, if its session has died.
pub fn recover(root: io.Folder, spool_name: Str, heading_line: Int) -> Outcome? {
  left = try Spool.adopt(root, spool_name)
  var printer = Printer.new(heading_line)
  reports = printer.print(left.read())
  var desk = Desk { root, printer, spool: left }
  desk.file(reports)
  desk.close(was_interrupted: true)
}

pub fn Desk.print(edit self, bytes: [u8]) {
  if @is_spooled {
    @spool.add(bytes) catch _ { @is_spooled = false }
  }

  reports = @printer.print(bytes)
  if not reports.is_empty() { @file(reports) }
}

pub fn Desk.go_quiet(edit self) { @file(@printer.go_quiet()) }

pub fn Desk.close(edit self, was_interrupted: Bool) -> Outcome {
  @file(@printer.finish(was_interrupted))

  // If this fails, the next session finds the spool and removes it.
  if @waiting.is_empty() {
    @spool.remove(@root) catch _ {}
  }

  unsaved = if @is_spooled { [] } else { @waiting.map(report => copy report) }
  Outcome { filed: @filed, failure: @failure, unsaved }
}

// A report leaves the spool only after it's filed, so a crash in between files it twice.
fn Desk.file(edit self, take reports: List<Report>) {
  for report in take reports { @waiting.push_back(report) }
  count_before = @filed.size
  @failure = none
  @file_waiting() catch e { @failure = e }
  if @filed.size > count_before or not @is_spooled {
    @spool.replace(@unfiled()) catch _ {
      @is_spooled = false
      return
    }

    @is_spooled = true
  }
}

fn Desk.file_waiting(edit self) {
  while @waiting.first() is some(report) {
    @filed.push(archive.file(@root, report))
    _ = @waiting.pop_front()
  }
}

fn Desk.unfiled(self) -> List<u8> {
  var bytes = List<u8>()
  for report in @waiting { bytes.append(report.printed()) }
  bytes + @printer.held()
}
