// Divides the ledger's output between the screen and the printer, as a VT100 does.
// `ESC [ 5 i` switches the printer on, and `ESC [ 4 i` switches it off.

const escape: u8 = 0x1b

pub type Device = screen | printer

// The content of some output, without its switching codes.
pub data Routed { screen: List<u8> = [], printer: List<u8> = [] }

pub type Switch {
  pub readonly device: Device = :screen,
  // The start of what may be a switching code. It's held until the next byte settles that.
  held: List<u8> = [],
  // All the output so far, and what each device has been given of it.
  pub readonly stream: ProofOnly<List<u8>> = proof_only([]),
  pub readonly to_screen: ProofOnly<List<u8>> = proof_only([]),
  pub readonly to_printer: ProofOnly<List<u8>> = proof_only([]),
}
  claim is_start_of_code(@held)

  // Wherever the stream is cut, and whatever follows, each device ends up with its share.
  claim every rest: Rest {
    share(@stream + rest.bytes, :screen, :screen)
        == @to_screen + share(@held + rest.bytes, @device, :screen)
      and share(@stream + rest.bytes, :screen, :printer)
        == @to_printer + share(@held + rest.bytes, @device, :printer)
  }

spec data Rest { bytes: List<u8> }

spec fn is_start_of_code(bytes: [u8]) -> Bool {
  bytes.size <= 3
    and (bytes.size < 1 or bytes[0] == 0x1b)
    and (bytes.size < 2 or bytes[1] == '[')
    and (bytes.size < 3 or bytes[2] == '4' or bytes[2] == '5')
}

// What `wanted` should get of a whole stream, if `device` is switched on at its start.
pub spec fn share(stream: [u8], device: Device, wanted: Device) -> [u8] {
  opaque
  if stream.size == 0 { return [] }
  if stream.size >= 4 and stream[0] == 0x1b and stream[1] == '[' and stream[3] == 'i' {
    if stream[2] == '5' { return share(stream[4..], :printer, wanted) }
    if stream[2] == '4' { return share(stream[4..], :screen, wanted) }
  }

  (if device == wanted { [stream[0]] } else { [] }) + share(stream[1..], device, wanted)
}

fn Routed.add(edit self, device: Device, bytes: [u8]) {
  match device {
    :screen => @screen.extend(bytes)
    :printer => @printer.extend(bytes)
  }
}

pub fn Switch.new() -> Switch {
  claim result.stream.is_empty() and result.to_screen.is_empty() and result.to_printer.is_empty()

  Switch {}
}

// Routes the next piece of output.
pub fn Switch.route(edit self, piece: [u8]) -> Routed {
  claim @stream == old @stream + piece
  claim @to_screen == old @to_screen + result.screen
  claim @to_printer == old @to_printer + result.printer

  var routed = Routed {}
  for at, byte in piece {
    invariant @stream == old @stream + piece[..at]
    invariant @to_screen == old @to_screen + routed.screen
    invariant @to_printer == old @to_printer + routed.printer

    @route_byte(byte, edit routed)
  }

  routed
}

fn Switch.route_byte(edit self, byte: u8, edit routed: Routed) {
  claim @stream == old @stream + [byte]
  claim (old routed).screen.is_prefix_of(routed.screen)
    and @to_screen == old @to_screen + routed.screen[(old routed).screen.size..]
  claim (old routed).printer.is_prefix_of(routed.printer)
    and @to_printer == old @to_printer + routed.printer[(old routed).printer.size..]

  prove every rest: Rest {
    share(@stream + [byte] + rest.bytes, :screen, :screen)
        == @to_screen + share(@held + [byte] + rest.bytes, @device, :screen)
      and share(@stream + [byte] + rest.bytes, :screen, :printer)
        == @to_printer + share(@held + [byte] + rest.bytes, @device, :printer)
  } by {
    keeps_shares(self, Rest { bytes: [byte] + rest.bytes })
  }

  spec earlier = routed
  match (@held.size, byte) {
    (1, '[') | (2, '4' | '5') => @held.push(byte)
    (3, 'i') => {
      @device = if @held[2] == '5' { :printer } else { :screen }
      @held.clear()
    }
    else => {
      routed.add(@device, @held)
      @held.clear()
      if byte == escape { @held.push(byte) } else { routed.add(@device, [byte]) }
    }
  }

  @stream = proof_only(@stream + [byte])
  @to_screen = proof_only(@to_screen + routed.screen[earlier.screen.size..])
  @to_printer = proof_only(@to_printer + routed.printer[earlier.printer.size..])
}

proof fn keeps_shares(switch: Switch, rest: Rest) {
  claim share(switch.stream + rest.bytes, :screen, :screen)
    == switch.to_screen + share(switch.held + rest.bytes, switch.device, :screen)
  claim share(switch.stream + rest.bytes, :screen, :printer)
    == switch.to_printer + share(switch.held + rest.bytes, switch.device, :printer)
}

// What's left when the stream ends. A code that was never finished is content like any other.
pub fn Switch.finish(self) -> Routed {
  claim @to_screen + result.screen == share(@stream, :screen, :screen)
  claim @to_printer + result.printer == share(@stream, :screen, :printer)

  proof keeps_shares(self, Rest { bytes: [] })
  var routed = Routed {}
  routed.add(@device, @held)
  routed
}
