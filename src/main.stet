// deskprinter [OPTION]... PROGRAM [ARGUMENT]...
import cli
import exec
import io
import queue
import sockets
import system
import tasks
import ./archive { Filed }
import ./documents
import ./filing { Desk, Outcome }
import ./layouts { Layout }
import ./ledger { Ledger }
import ./relay { Ending }
import ./spool

// Only these reach the disk, so no other code can change a report that's filed.
claim never uses files except [
  files.read,
  exec.start,
  io.Folder.open_or_create,
  io.Folder.subfolder,
  io.Folder.lock,
  io.Folder.make_folders,
  archive.file,
  spool.Spool.add,
  spool.Spool.replace,
  spool.Spool.remove,
]

// Runs PROGRAM on this terminal, and files what it sends to the terminal's printer as reports.
data Options {
  reports: cli.File?,            // where to file reports, if not in ./reports
  layouts: cli.File?,            // the reports' headings and columns, for adding up their entries
  heading_line: LineNumber = 1,  // which line of words on a page is its heading
  wait: Wait = 30s,              // the pause in printing that ends a report which looks finished
  alert: Bool,                   // ring and set the window's title when a report is incomplete
  program: cli.Setting,
  arguments: cli.Rest,
}

type LineNumber = Int where it >= 1
type Wait = Duration where it > 0s

Options is cli.Cli {
  reports as "--reports FOLDER",
  layouts as "--layouts FILE",
  program as "PROGRAM",
  arguments as "ARGUMENT"
}

const bad_layouts: u8 = 2  // as for any other wrong option

// These are the codes of env and timeout, which leave the lower ones to the program that they run.
const relay_failed: u8 = 125
const not_runnable: u8 = 126
const not_found: u8 = 127

// How far the ledger may get ahead of the disk, in pieces of output.
const queue_size = 4096

// How long the last reports may take to file after a signal.
const shutdown_time = 2m

// What the relay tells the desk.
type Event = printed(List<u8>) | paused

// The desk and the relay each have a task, so that filing doesn't hold up the screen. A signal only
// cancels the relay, and the desk goes on until it has all that was printed.
fn serve(
  ledger: Ledger,
  edit desk: Desk,
  options: Options,
  signals: sockets.SignalQueue,
) -> Ending {
  // Filings have no limit, or a stalled screen could hold up the desk.
  (_, ending) = queue.Queue<Filed>.new(system.no_limit).with_handle(filings => {
    queue.Queue<Event>.new(queue_size).with_handle(
      cable => tasks.all(
        () => tasks.uncanceled(forever, () => {
          work_desk(edit desk, cable, options.wait, filed => {
            if options.alert and not ledger.has_ended() { send(filings, filed) }
          })
        }),
        () => {
          ending = relay.run(
            ledger,
            signals,
            options.wait,
            bytes => send(cable, :printed(copy bytes)),
            () => send(cable, :paused),
            filings,
          )
          queue.close(cable)
          ending
        },
      )
    )
  })

  ending
}

fn work_desk(
  edit desk: Desk,
  cable: fn(take queue.Request<Event>) -> queue.Response<Event>,
  wait: Duration,
  tell: fn(Filed),
) {
  loop {
    match tasks.limit_waits(wait, () => queue.pop_many(cable, queue_size)) {
      :ok(events) => hand_over(events, edit desk, tell)
      :not_yet => desk.file(tell)  // An earlier try may have failed.
      :done => break
    }
  }
}

fn send<T: Copy + Owned>(to: fn(take queue.Request<T>) -> queue.Response<T>, take item: T) {
  if not tasks.uncanceled(forever, () => queue.put(to, item)) {
    panic("the queue is open until the relay ends")
  }
}

// Pieces with no pause between them go together, so that the spool is synced once for them all.
fn hand_over(events: [Event], edit desk: Desk, tell: fn(Filed)) {
  for run in events.chunks_by(event => event is :paused) {
    if run[0] is :paused {
      desk.go_quiet(tell)
    } else {
      printed = run.flat_map(event => if event is :printed(bytes) { bytes[..] } else { [] })
      desk.print(printed, tell)
    }
  }
}

fn say(message: Str) { Log.line("deskprinter: {system.unquoted_line(message)}") }

// Tells the clerk what became of the reports, and returns whether they were all filed.
fn announce(outcome: Outcome, folder: Path) -> Bool {
  for filed in outcome.filed { say("filed {folder}/{filed.path}") }
  e = outcome.failure else return true
  if outcome.unsaved.is_empty() {
    say("some reports aren't filed, and are kept for the next session: {e.unquoted()}")
    return false
  }

  say("some reports can't be saved, so here they are: {e.unquoted()}")
  for report in outcome.unsaved { Stdout.write(documents.text(report)) }
  false
}

// What crashed a session is still in its spool, and mustn't keep every later one from starting.
fn recover_spools(root: io.Folder, folder: Path, heading_line: Int, known: [Layout]) {
  for name in spool.names(root) {
    found = tasks.isolated(() => filing.recover(root, name, heading_line, known)) catch e {
      reason = match e {
        io.Error(error) => "{error.unquoted()}"
        tasks.StopReport(_) => "{folder}/.spool/{name}: reading it stops this program"
      }

      say("can't recover what an earlier session printed: {reason}")
      continue
    }

    if found is some(outcome) { _ = announce(outcome, folder) }
  }
}

fn run(options: Options, folder: Path, known: [Layout]) -> u8 {
  root = io.Folder.open_or_create(folder)
  var desk = Desk.open(root, options.heading_line, known)
  recover_spools(root, folder, options.heading_line, known)

  command = exec.any_program(options.program.setting(), options.arguments.texts())
  ledger = Ledger.start(command) catch reason {
    _ = desk.close(was_interrupted: false)
    say("can't run {options.program.text()}: {reason}")
    return if reason is :missing { not_found } else { not_runnable }
  }

  ((ending, outcome), signal) = sockets.until_signal(
    [:term, :hup, :int, :quit],
    shutdown_time,
    () => {
      ending = sockets.receive_signals([:winch, :cont], signals => {
        serve(ledger, edit desk, options, signals)
      })

      (ending, tasks.uncanceled(forever, () => desk.close(was_interrupted: not ending.is_tidy)))
    },
  )

  if not announce(outcome, folder) { return relay_failed }
  if signal is some(kind) { return kind.exit_code() }
  if ending.screen_failure is some(reason) {
    say("the screen's output was lost: {reason}")
    return relay_failed
  }

  ending.exit_code
}

// Returns none if the file can't be used, after saying why.
fn read_layouts(file: cli.File) -> List<Layout>? {
  layouts.parse(io.read(file.path())) catch e {
    reason = match e {
      io.Error(error) => "{error.unquoted()}"
      layouts.BadLine(line) => "{file.text()}: {line.text()}"
    }

    say("can't read the layouts in {reason}")
    return none
  }
}

pub fn main() -> u8 {
  options = cli.read<Options>("deskprinter") catch e { return cli.report(e) }
  known = if options.layouts is some(file) {
    read_layouts(file) else return bad_layouts
  } else {
    []
  }

  run(options, options.reports?.path() else "reports", known) catch e {
    say("can't file reports in {e.unquoted()}")
    relay_failed
  }
}
