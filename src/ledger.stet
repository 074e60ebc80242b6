// The program that's being run, on a pseudo-terminal of its own.
import exec
import net
import system
import tasks
import unix

const chunk_bytes = 65_536

// How soon to look again at a terminal that nobody had open. The ledger may open it again.
const retry_time = 20ms

pub type Ledger { child: exec.Child, terminal: net.ConnId }

// Its terminal starts with the size and the modes of the clerk's.
pub fn Ledger.start(command: Command) -> Ledger {
  (columns, rows) = screen_size()
  options = exec.Start {
    input: :terminal,
    output: :terminal,
    error: :terminal,
    rows,
    columns,
    terminal_modes: keyboard_modes(),
  }

  child = match exec.start(command, options) {
    :started(started) => started
    :not_runnable => fail system.FsError.invalid
    :failed(reason) => fail reason
  }

  terminal = Exec.stream(child, :input) else panic("the ledger has a terminal")
  Ledger { child, terminal }
}

fn screen_size() -> (Int, Int) {
  :ok(columns, rows) = Terminal.size(:output) else return (80, 24)
  (columns, rows)
}

fn keyboard_modes() -> exec.TerminalModes? {
  if not Terminal.is_terminal(:input) { return none }
  :ok(keyboard) = Exec.standard_stream(:input) else return none
  :ok(modes) = Exec.modes(keyboard) else return none
  modes
}

pub fn Ledger.match_screen_size(self) {
  (columns, rows) = screen_size()
  _ = Exec.resize(@terminal, rows, columns)  // This only fails if the ledger is gone.
}

// All the output that has been read from the ledger.
pub spec fn heard() -> [u8] { Ledger.receive.calls.flat_map(call => call.result else []) }

// Returns the next piece of output. It's empty if the wait ended without any.
fn Ledger.receive(self) -> List<u8> {
  claim Net.read.calls.size == 1 and any Net.read(_, into, _) returned _ { into == result }

  var piece = List<u8>()
  _ = Net.read(@terminal, edit piece, chunk_bytes)
  piece
}

// Waits for output, and loses none if it's canceled.
pub fn Ledger.read(self) -> List<u8> {
  claim result == heard()

  piece = @receive()
  if piece.is_empty() { _ = tasks.sleep(retry_time) }
  piece
}

// Sends as many keys as there's room for, and returns how many. It never waits, or a ledger that's
// busy printing and a relay that's sending it keys would each wait for the other.
pub fn Ledger.send(self, keys: [u8]) -> Int {
  if Net.write_some(@terminal, keys) is :sent(count) { count } else { 0 }
}

// Whether its terminal holds up the ledger's output after these keys, as it does from Ctrl-S until
// Ctrl-Q.
pub fn Ledger.is_stopped_after(self, keys: [u8], was_stopped: Bool) -> Bool {
  // A terminal stops by default, so assume that it does if it won't say.
  modes = if Exec.modes(@terminal) is :ok(found) { found } else { exec.TerminalModes {} }
  if not modes.has(:ixon) { return false }
  signal_keys = [modes.character(:intr), modes.character(:quit), modes.character(:susp)]
  var is_stopped = was_stopped
  for key in keys {
    if key == modes.character(:stop) {
      is_stopped = true
    } else if key == modes.character(:start)
        or modes.has(:ixany)
        or (modes.has(:isig) and signal_keys.has(key)) {
      is_stopped = false
    }
  }

  is_stopped
}

// Whether the terminal itself would put these keys in the ledger's output, with none that
// interrupts the ledger among them.
pub fn Ledger.would_only_echo(self, keys: [u8]) -> Bool {
  :ok(modes) = Exec.modes(@terminal) else return false
  interrupts = keys.has(modes.character(:intr)) or keys.has(modes.character(:quit))
  modes.has(:echo) and not (modes.has(:isig) and interrupts)
}

pub fn Ledger.has_ended(self) -> Bool { Exec.has_ended(@child) }

// Returns the exit code as a shell reports it, or none if the wait was canceled.
pub fn Ledger.wait_for_exit(self) -> u8? { exit_code(exec.wait_for_end(@child)) }

// Does what closing a terminal would, but keeps what the ledger writes on its way out. It's killed
// if it hasn't ended in that time.
pub fn Ledger.hang_up(self, time: Duration, edit output: List<u8>) -> u8 {
  claim output == old output + heard()

  _ = Exec.signal(@child, :hup, true)
  @drain(time, edit output)
  exit_code(exec.stop(@child, :hup, 1s)) else unix.SignalKind.kill.exit_code()
}

// Reads until nobody has the terminal open, or the time is up.
pub fn Ledger.drain(self, time: Duration, edit output: List<u8>) {
  claim output == old output + heard()

  tasks.limit_waits(time, () => {
    loop {
      piece = @receive()
      if piece.is_empty() { break }
      output.append(piece)
    }
  })
}

fn exit_code(end: exec.StopResult) -> u8? {
  match end {
    :exited(code) => u8(code)
    :killed(signal) => u8(128 + signal)
    :gone | :timed_out => none
  }
}
