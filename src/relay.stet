// Stands between the ledger and the clerk's terminal. Keys go one way, and the other way, output is
// divided between the screen and the printer.
import queue
import sockets
import system
import tasks
import unix
import ./alerts { Alerts, alerted, owed_in_all }
import ./archive { Filed }
import ./ledger { Ledger, heard }
import ./screen { Screen, Written, part_taken }
import ./switching { Routed, Switch, share }

// No more is read from the keyboard while this many keys are waiting for the ledger to take them.
const max_waiting_keys = 65_536
const key_retry_time = 20ms
const end_of_file: u8 = 0x04

// A ledger that's silent for this long with the printer on may be waiting for a key.
const key_hold_time = 10s

// How long the ledger, and then the screen, get to finish after a hang-up.
const hang_up_time = 3s

// How long a write to the screen may go on after a signal. What's left of it is written later.
const write_grace_time = 2s

// How long to go on reading after the ledger has ended, if something else still has its terminal.
const drain_time = 500ms

// How long the screen gets to take any alerts that are left at the end.
const last_alerts_time = 3s

// `is_tidy` means that the ledger succeeded, and left the printer off.
pub data Ending { exit_code: u8, is_tidy: Bool, screen_failure: system.FsError? }

type Relay {
  switch: Switch,
  last_output: MonotonicTime,
  // The pause that ends a report, and how much of it has passed since the last byte was printed.
  // That's none once the pause has been told.
  wait: Duration,
  paused_for: Duration? = none,
  // Whether the clerk has stopped the screen, as with Ctrl-S.
  is_stopped: Bool = false,
  keys: List<u8> = [],
  has_keyboard: Bool = true,
  unshown: List<u8> = [],
  screen_failure: system.FsError? = none,
  screen: Screen = Screen.new(),
  alerts: Alerts = Alerts.new(),
}

// All that the screen has taken of the ledger's output.
spec fn shown() -> [u8] {
  write_output.calls.flat_map(call => call.result?.taken else [])
}

// Claims tell the ledger's output from alerts by this call.
fn write_output(bytes: [u8]) -> Written {
  claim result.taken == screen.all_taken()

  screen.write(bytes, write_grace_time)
}

// All that `print` has been given.
spec fn printed() -> [u8] { pass_on.calls.flat_map(call => call.result?.bytes else []) }

data Passed { bytes: ProofOnly<List<u8>> }

// Claims can't see a call of `print`, so make each one through this.
fn pass_on(bytes: [u8], print: fn([u8])) -> Passed {
  print(bytes)
  Passed { bytes: proof_only(bytes) }
}

// All the reports that the desk has told of.
spec fn collected() -> [Filed] { collect.calls.flat_map(call => call.result else []) }

fn collect(
  filings: fn(take queue.Request<Filed>) -> queue.Response<Filed>,
  edit alerts: Alerts,
) -> List<Filed> {
  claim alerts.filings == (old alerts).filings + result and alerts.sent == (old alerts).sent

  latest = queue.drain(filings)
  for filed in latest { alerts.add(filed) }
  latest
}

// Whether all that was heard since `start` went through the switch, and on to its device.
spec fn has_relayed(start: Relay, now: Relay) -> Bool {
  now.switch.stream == start.switch.stream + heard()
    and now.switch.to_printer == start.switch.to_printer + printed()
    and start.switch.to_screen.is_prefix_of(now.switch.to_screen)
    and start.unshown + now.switch.to_screen[start.switch.to_screen.size..] == shown() + now.unshown
}

// Whether the alerts have kept count of all that was collected and sent since `start`.
spec fn has_alerted(start: Alerts, now: Alerts) -> Bool {
  now.filings == start.filings + collected() and now.sent == start.sent + alerted()
}

// Relays until the ledger ends, the screen goes away or this task is canceled. `print` gets what's
// meant for the printer, and `pause` is called when printing has paused for `wait`. The clerk is
// alerted to the incomplete reports among `filings`.
pub fn run(
  ledger: Ledger,
  signals: sockets.SignalQueue,
  wait: Duration,
  print: fn([u8]),
  pause: fn(),
  filings: concurrent fn(take queue.Request<Filed>) -> queue.Response<Filed>,
) -> Ending {
  // Each device gets its share of all that's read, once and in order. If the screen stops short of
  // that, the result says so.
  claim printed() == share(heard(), :screen, :printer)
  claim shown().is_prefix_of(share(heard(), :screen, :screen))
  claim if result.screen_failure is none { shown() == share(heard(), :screen, :screen) }

  // All else that the screen gets is one alert for each incomplete report, in order.
  claim alerted().is_prefix_of(owed_in_all(collected()))
  claim never uses Stdout except [write_output, alerts.write]

  var relay = Relay { switch: Switch.new(), last_output: Clock.monotonic(), wait }
  var exit_code: u8? = none
  mode_before = take_keyboard()
  while exit_code is none and relay.screen_failure is none and not tasks.is_canceled() {
    invariant relay.switch.stream == heard() and relay.switch.to_printer == printed()
    invariant relay.switch.to_screen == shown() + relay.unshown
    invariant relay.alerts.filings == collected() and relay.alerts.sent == alerted()

    exit_code = relay.take_turn(ledger, signals, print, filings)
    if relay.paused_for is some(time) and time >= wait {
      relay.paused_for = none
      pause()
    }
  }

  ending = tasks.uncanceled(forever, () => relay.finish(ledger, exit_code, print))
  _ = collect(filings, edit relay.alerts)
  tasks.uncanceled(last_alerts_time, () => relay.alerts.finish())
  if mode_before is some(mode) { _ = Terminal.set_input_mode(mode) }
  ending
}

// Lets every key through to the ledger, even Ctrl-C, and returns the mode to go back to.
fn take_keyboard() -> unix.InputMode? {
  if not Terminal.is_terminal(:input) { return none }
  :done(before) = Terminal.set_input_mode(:raw) else return none
  before
}

// Waits for something to happen, and deals with it. Returns the ledger's exit code if it has ended.
fn Relay.take_turn(
  edit self,
  ledger: Ledger,
  signals: sockets.SignalQueue,
  print: fn([u8]),
  filings: concurrent fn(take queue.Request<Filed>) -> queue.Response<Filed>,
) -> u8? {
  claim has_relayed(old self, self) and has_alerted(old @alerts, @alerts)

  // Only this wait counts toward a pause. The rest of a turn is where a slow screen holds it up.
  paused_for = if @switch.device is :screen and not @is_stopped { @paused_for } else { none }
  until_pause = paused_for.map(time => @wait - time) else forever
  start = Clock.monotonic()
  (output, typed, signal, exit_code, written, _) = tasks.race(
    () => ledger.read(),
    () => @wait_for_keys(),
    () => signals.next(),
    () => ledger.wait_for_exit(),
    () => @wait_on_alerts(filings),
    () => tasks.sleep(
      if @keys.is_empty() { until_pause } else { min(until_pause, key_retry_time) }
    ),
  )

  if paused_for is some(time) { @paused_for = time + (Clock.monotonic() - start) }
  if not output.is_empty() { @last_output = Clock.monotonic() }
  if written is some(part) { @alerts.note(part) }
  _ = collect(filings, edit @alerts)
  @deliver(@switch.route(output), print)
  @show()
  @take_keys(typed)
  if not @keys.is_empty() and not @holds_keys(ledger) { @send_keys(ledger) }

  // A shell resets the terminal while this program is stopped.
  if signal is some(:cont) { _ = take_keyboard() }
  if signal is not none { ledger.match_screen_size() }
  exit_code
}

// Hangs up on the ledger unless it has ended by itself, and passes on the last of its output.
fn Relay.finish(edit self, ledger: Ledger, own_exit_code: u8?, print: fn([u8])) -> Ending {
  claim old @switch.to_printer + printed() == share(old @switch.stream + heard(), :screen, :printer)
  claim (old @switch.to_screen).is_prefix_of(share(old @switch.stream + heard(), :screen, :screen))
    and old @unshown
        + share(old @switch.stream + heard(), :screen, :screen)[old @switch.to_screen.size..]
      == shown() + @unshown
  claim if result.screen_failure is none { @unshown.is_empty() }
  claim has_alerted(old @alerts, @alerts)

  var output = List<u8>()
  exit_code = own_exit_code else ledger.hang_up(hang_up_time, edit output)
  ledger.drain(drain_time, edit output)
  @deliver(@switch.route(output), print)
  @deliver(@switch.finish(), print)
  tasks.limit_waits(if own_exit_code is none { hang_up_time } else { forever }, () => @show())
  if not @unshown.is_empty() and @screen_failure is none { @screen_failure = :busy }
  is_tidy = own_exit_code == 0 and @switch.device is :screen
  Ending { exit_code, is_tidy, screen_failure: @screen_failure }
}

fn Relay.deliver(edit self, routed: Routed, print: fn([u8])) {
  if not routed.printer.is_empty() {
    _ = pass_on(routed.printer, print)
    @paused_for = 0s
  }

  @unshown.extend(routed.screen)
}

fn Relay.show(edit self) {
  claim old @unshown == shown() + @unshown and has_alerted(old @alerts, @alerts)

  if @unshown.is_empty() or @screen_failure is not none { return }

  // An alert goes first, since the screen may have part of it already.
  if @alerts.is_due(@screen) { @alerts.note(@alerts.offer()) }
  if @alerts.is_due(@screen) { return }
  match write_output(@unshown).status {
    :done => @note_shown(@unshown.size)
    :torn(count) => @note_shown(count)
    :canceled | :timed_out => {}
    :failed(reason) => @screen_failure = reason
    :malformed => @screen_failure = :other
  }
}

fn Relay.note_shown(edit self, count: Int) {
  @screen.follow(@unshown[..count])
  @unshown.remove_range(0, count)
}

// Waits for the screen to take the alerts that are due, or else for a report to be filed. This is
// part of a turn's wait, so that a stalled alert doesn't change where a pause ends a report.
fn Relay.wait_on_alerts(
  self,
  filings: concurrent fn(take queue.Request<Filed>) -> queue.Response<Filed>,
) -> Written? {
  claim alerted() == (result?.taken else [])
  claim if result is some(written) { written.taken == part_taken(@alerts.unsent, written.status) }

  if @alerts.is_due(@screen) { return @alerts.offer() }
  _ = queue.wait_for_item(filings)
  none
}

// Keys that are typed ahead wait while the printer is on, or their echo would land in the report.
fn Relay.holds_keys(self, ledger: Ledger) -> Bool {
  @switch.device is :printer
    and Clock.monotonic() - @last_output < key_hold_time
    and ledger.would_only_echo(@keys)
}

fn Relay.send_keys(edit self, ledger: Ledger) {
  count = ledger.send(@keys)
  @is_stopped = ledger.is_stopped_after(@keys[..count], @is_stopped)
  @keys.remove_range(0, count)
}

fn Relay.wait_for_keys(self) -> Stdin.read {
  if @has_keyboard and @keys.size < max_waiting_keys { return Stdin.read(max_waiting_keys) }
  _ = tasks.sleep(forever)
  :canceled
}

fn Relay.take_keys(edit self, typed: Stdin.read) {
  match typed {
    :ok(keys) => @keys.extend(keys)
    :timed_out | :canceled => {}
    :closed | :failed(_) | :malformed => {
      @keys.extend([end_of_file, end_of_file])  // The first may only end an unfinished line.
      @has_keyboard = false
    }
  }
}
