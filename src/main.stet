// deskprinter [OPTION]... PROGRAM [ARGUMENT]...
import cli
import exec
import queue
import sockets
import system
import tasks
import ./filing { Desk }
import ./ledger { Ledger }
import ./relay { Ending }

// Runs PROGRAM on this terminal, and files what it sends to the terminal's printer as reports.
data Options {
  reports: cli.File?,            // where to file reports, if not in ./reports
  heading_line: LineNumber = 1,  // which line of words on a page is its heading
  wait: Wait = 30s,              // the pause in printing that ends a report which looks finished
  program: cli.Setting,
  arguments: cli.Rest,
}

type LineNumber = Int where it >= 1
type Wait = Duration where it > 0s

Options is cli.Cli {
  reports as "--reports FOLDER", program as "PROGRAM", arguments as "ARGUMENT"
}

// These are the codes of env and timeout, which leave the lower ones to the program that they run.
const relay_failed: u8 = 125
const not_runnable: u8 = 126
const not_found: u8 = 127

// How far the ledger may get ahead of the disk, in pieces of output.
const queue_size = 4096

// How long the last reports may take to file after a signal.
const shutdown_time = 2m

// The desk and the relay each have a task, so that filing doesn't hold up the screen. A signal only
// cancels the relay, and the desk goes on until it has all that was printed.
fn serve(ledger: Ledger, edit desk: Desk, wait: Duration, signals: sockets.SignalQueue) -> Ending {
  (_, ending) = queue.Queue<List<u8>>.new(queue_size).with_handle(
    cable => tasks.all(
      () => tasks.uncanceled(forever, () => {
        loop {
          match tasks.limit_waits(wait, () => queue.pop(cable)) {
            :ok(bytes) => desk.print(bytes)
            :not_yet => desk.go_quiet()
            :done => break
          }
        }
      }),
      () => {
        ending = relay.run(ledger, signals, bytes => {
          if not tasks.uncanceled(forever, () => queue.put(cable, copy bytes)) {
            panic("the queue is open until the relay ends")
          }
        })

        queue.close(cable)
        ending
      },
    )
  )

  tasks.uncanceled(forever, () => desk.finish(was_interrupted: not ending.is_tidy))
  ending
}

fn say(message: Str) { Log.line("deskprinter: {system.unquoted_line(message)}") }

fn main() -> u8 {
  options = cli.read<Options>("deskprinter") catch e { return cli.report(e) }
  folder: Path = options.reports?.path() else "reports"
  var desk = Desk.open(folder, options.heading_line) catch e {
    say("can't file reports in {e.unquoted()}")
    return relay_failed
  }

  command = exec.any_program(options.program.setting(), options.arguments.texts())
  ledger = Ledger.start(command) catch reason {
    say("can't run {options.program.text()}: {reason}")
    return if reason is :missing { not_found } else { not_runnable }
  }

  (ending, signal) = sockets.until_signal([:term, :hup, :int, :quit], shutdown_time, () => {
    sockets.receive_signals(
      [:winch, :cont],
      signals => serve(ledger, edit desk, options.wait, signals),
    )
  })

  for filed in desk.filed { say("filed {folder}/{filed.path}") }
  if desk.failure is some(e) {
    say("couldn't file {desk.waiting.size.with_noun("report", "reports")}: {e.unquoted()}")
    return relay_failed
  }

  if signal is some(kind) { return kind.exit_code() }
  if ending.screen_failure is some(e) {
    say("the screen's output was lost: {e.unquoted()}")
    return relay_failed
  }

  ending.exit_code
}
