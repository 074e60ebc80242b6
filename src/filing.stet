// Takes what the printer gets, and files each report once it's over.
import io
import ./archive { Filed }
import ./printer { Printer, Report }

pub type Desk {
  archive: io.Folder,
  printer: Printer,
  // Reports that are over and not yet filed. They only stay here if filing has failed.
  pub readonly waiting: Deque<Report> = Deque(),
  pub readonly filed: List<Filed> = [],
  // Why the first of `waiting` couldn't be filed.
  pub readonly failure: io.Error? = none,
}

pub fn Desk.open(path: Path, heading_line: Int) -> Desk {
  Desk { archive: io.Folder.open_or_create(path), printer: Printer.new(heading_line) }
}

pub fn Desk.print(edit self, bytes: [u8]) {
  reports = @printer.print(bytes)
  if not reports.is_empty() { @file(reports) }
}

pub fn Desk.go_quiet(edit self) { @file(@printer.go_quiet()) }

pub fn Desk.finish(edit self, was_interrupted: Bool) { @file(@printer.finish(was_interrupted)) }

// A failure doesn't stop the session, since the clerk may be in the middle of an entry. The report
// waits for the next try.
fn Desk.file(edit self, take reports: List<Report>) {
  for report in take reports { @waiting.push_back(report) }
  @failure = none
  while @waiting.first() is some(report) {
    filed = archive.file(@archive, report) catch e {
      @failure = e
      return
    }

    @filed.push(filed)
    _ = @waiting.pop_front()
  }
}
