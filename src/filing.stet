// Takes what the printer gets, and files each report once it's over. A failing disk doesn't stop
// the session, since the clerk may be in the middle of an entry. Reports wait for the next try.
import io
import ./archive { Filed }
import ./layouts { Layout }
import ./line_ends { is_blank }
import ./printer { Printer, Report, bytes_in, held_by }
import ./spool { Spool }

pub type Desk {
  root: read io.Folder,
  printer: Printer,
  spool: Spool,
  // Whether the spool has all that's unfiled. If a write to it fails, it's written afresh later.
  is_spooled: Bool = true,
  // Reports that are over. They only stay here if filing has failed.
  waiting: Deque<Report> = Deque(),
  filed: List<Filed> = [],
  failure: io.Error? = none,
}
  claim if @is_spooled {
    @spool.contents == bytes_in(@waiting.items()) + held_by(@printer)
  }

pub spec fn bytes_filed(filed: [Filed]) -> [u8] { filed.flat_map(each => each.printed) }

spec fn unfiled_by(desk: Desk) -> [u8] { bytes_in(desk.waiting.items()) + held_by(desk.printer) }

// All that the desk has been given, in order: what's filed, what's waiting and what's still open.
pub spec fn caught_by(desk: Desk) -> [u8] { bytes_filed(desk.filed) + unfiled_by(desk) }

// The reports that `tell` has been given.
spec fn told() -> [Filed] { pass_on.calls.filter_map(call => call.result) }

// Claims can't see a call of `tell`, so make each one through this.
fn pass_on(take filed: Filed, tell: fn(Filed)) -> Filed {
  tell(filed)
  filed
}

// `failure` says why some reports aren't filed. They're in the spool, or else in `unsaved`.
pub data Outcome { filed: List<Filed>, failure: io.Error?, unsaved: List<Report> }

pub fn Desk.open(root: io.Folder, heading_line: Int, known: [Layout]) -> Desk {
  claim if succeeds { caught_by(result).size == 0 }

  Desk { root, printer: Printer.new(heading_line, known), spool: Spool.create(root) }
}

// Files what's in a spool, if its session has died.
pub fn recover(root: io.Folder, spool_name: Str, heading_line: Int, known: [Layout]) -> Outcome? {
  claim if succeeds and result is some(outcome) and outcome.failure is none {
    any Spool.read(_) returned bytes { is_all_but_blank(bytes_filed(outcome.filed), bytes) }
  }

  claim before Desk.close(_, was_interrupted) { was_interrupted }

  var left = try Spool.adopt(root, spool_name)
  var printer = Printer.new(heading_line, known), waiting = Deque<Report>()
  line_up(printer.print(left.read()), edit waiting)
  var desk = Desk { root, printer, spool: left, waiting }
  desk.close(was_interrupted: true)
}

pub fn Desk.print(edit self, bytes: [u8], tell: fn(Filed)) {
  claim caught_by(self) == caught_by(old self) + bytes
  claim @filed == old @filed + told()

  if @is_spooled {
    @spool.add(bytes) catch _ { @is_spooled = false }
  }

  reports = @printer.print(bytes)
  if reports.is_empty() { return }
  line_up(reports, edit @waiting)
  @file(tell)
}

pub fn Desk.go_quiet(edit self, tell: fn(Filed)) {
  claim caught_by(self) == caught_by(old self)
  claim @filed == old @filed + told()
  claim Printer.go_quiet called and (@failure is none) == @waiting.is_empty()

  line_up(@printer.go_quiet(), edit @waiting)
  @file(tell)
}

// Whether `kept` is the whole of `caught`, but for blank paper at its end.
pub spec fn is_all_but_blank(kept: [u8], caught: [u8]) -> Bool {
  kept.is_prefix_of(caught) and is_blank(caught[kept.size..])
}

pub fn Desk.close(edit self, was_interrupted: Bool) -> Outcome {
  // What isn't filed is handed back, or else stays in the spool, and either way a failure is told.
  claim is_all_but_blank(bytes_filed(result.filed) + bytes_in(result.unsaved), caught_by(old self))
    or (result.failure is not none
      and result.unsaved.is_empty()
      and @spool.contents is some(kept)
      and bytes_filed(result.filed) + kept == caught_by(old self))
  claim if result.failure is none { result.unsaved.is_empty() } else { Spool.remove never called }
  claim before Printer.finish(_, passed) { passed == was_interrupted }

  line_up(@printer.finish(was_interrupted), edit @waiting)
  @file(_ => {})

  // If this fails, the next session finds the spool and removes it.
  if @waiting.is_empty() {
    @spool.remove(@root) catch _ {}
  }

  unsaved = if @is_spooled { [] } else { @waiting.map(report => copy report) }
  Outcome { filed: @filed, failure: @failure, unsaved }
}

fn line_up(take reports: List<Report>, edit waiting: Deque<Report>) {
  claim waiting.items() == (old waiting).items() + old reports

  for report in take reports { waiting.push_back(report) }
}

// A report leaves the spool only after it's filed, so a crash in between files it twice. `tell`
// gets each one as soon as it's filed, since the next may take long.
pub fn Desk.file(edit self, tell: fn(Filed)) {
  claim caught_by(self) == caught_by(old self) and identical(@printer, old @printer)
  claim (@failure is none) == @waiting.is_empty()
  claim @filed == old @filed + told()

  count_before = @filed.size
  @failure = none
  file_waiting(@root, edit @waiting, edit @filed, tell) catch e { @failure = e }
  if @filed.size > count_before or not @is_spooled {
    @spool.replace(unfiled(@waiting, @printer)) catch _ {
      @is_spooled = false
      return
    }

    @is_spooled = true
  }
}

fn file_waiting(
  root: io.Folder,
  edit waiting: Deque<Report>,
  edit filed: List<Filed>,
  tell: fn(Filed),
) {
  claim bytes_filed(filed) + bytes_in(waiting.items())
    == bytes_filed(old filed) + bytes_in((old waiting).items())
  claim filed.size > (old filed).size or waiting.items() == (old waiting).items()
  claim succeeds == waiting.is_empty()
  claim filed == old filed + told()

  while waiting.first() is some(report) {
    filed.push(pass_on(archive.file(root, report), tell))
    _ = waiting.pop_front()
  }
}

fn unfiled(waiting: Deque<Report>, printer: Printer) -> List<u8> {
  claim result == bytes_in(waiting.items()) + held_by(printer)

  var bytes = List<u8>()
  for at in 0..waiting.size {
    invariant bytes == bytes_in(waiting.items()[..at])

    bytes.append(waiting[at].printed())
  }

  bytes + printer.held()
}
