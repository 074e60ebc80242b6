// Runs the real main on a simulated machine, with a scripted ledger, and reads what it has filed.
import exec { Script, ScriptStep }
import system
import tasks
import server/scenarios { CommandResult, read_file, run_command }
import ./main

pub const on = "\u{1b}[5i"
pub const off = "\u{1b}[4i"

with scenarios

pub fn with_ledger(steps: [ScriptStep], code: Int = 0, scene: fn()) {
  scenarios.run(main.main, autostart: false, () => {
    Exec.register("ledger", Script { steps: copy steps, code })
    scene()
  })
}

// Runs one session, which prints each burst and then sits for `pause`. It has to file just these
// reports, in order, with all that was printed. `scene` then looks at them.
pub fn with_filed(
  bursts: [Text],
  reports: [Str],
  layouts: Str = "",
  options: Str = "",
  pause: Duration = 0s,
  scene: fn(),
) {
  steps = bursts.flat_map(burst => [ScriptStep.stdout("{on}{burst}{off}"), :sleep(pause)])
  with_ledger(steps, () => {
    var command = "{options} ledger"
    if not layouts.is_empty() {
      scenarios.write_file("layouts", layouts)
      command = "--layouts layouts {command}"
    }

    expect run_command(command.trim()) == CommandResult { stderr: listing(reports) }
    expect paths_ending(".prn") == reports.map(report => "reports/{report}/printed.prn").sorted()
    expect reports.map(report => printed(report) else "").join("") == bursts.join("")
    scene()
  })
}

// What the clerk is told at the end.
pub fn listing(reports: [Str]) -> Text {
  reports.map(report => "deskprinter: filed reports/{report}\n").join("")
}

pub fn printed(report: Str) -> Text? { read_file("reports/{report}/printed.prn") }

pub fn text_of(report: Str) -> Text {
  read_file("reports/{report}/report.txt") else panic("it was filed")
}

// Of all the machine's files, in order.
pub fn paths_ending(suffix: Str) -> List<Text> {
  paths = scenarios.main_host().edit_disk(disk => disk.files.keys())
  paths.filter(path => path.ends_with(suffix)).sorted()
}

// Each file's path below the folder, and its text.
pub fn contents_of(folder: Str) -> List<(Text, Text?)> {
  paths_ending("").filter_map(path => (copy try path.strip_prefix(folder), read_file(path)))
}

// It takes a second over each #.
type SlowScreen {}

SlowScreen is system.Stdout {
  fn write(self, data: [u8]) { Stdout.write(data) }

  fn flush(self) -> Stdout.flush { Stdout.flush() }

  fn write_unbuffered(self, data: [u8], more_ms: Int) -> Stdout.write_unbuffered {
    _ = tasks.sleep(1s * data.count(byte => byte == '#'))
    Stdout.write_unbuffered(data, more_ms)
  }
}

fn main_on_slow_screen() -> u8 {
  with Stdout = SlowScreen {} { main.main() }
}

pub fn with_slow_screen(steps: [ScriptStep], scene: fn()) {
  scenarios.run(main_on_slow_screen, autostart: false, () => {
    Exec.register("ledger", Script { steps: copy steps })
    scene()
  })
}
