// Divides the ledger's output between the screen and the printer, as a VT100 does.
// `ESC [ 5 i` switches the printer on, and `ESC [ 4 i` switches it off.

const escape: u8 = 0x1b

pub type Device = screen | printer

// The content of some output, without its switching codes.
pub data Routed { screen: List<u8> = [], printer: List<u8> = [] }

pub type Switch {
  pub readonly device: Device = :screen,
  // The start of what may be a switching code. It's held until the next byte settles that.
  pub readonly held: List<u8> = [],
}
  claim is_start_of_code(@held)

spec fn is_start_of_code(bytes: [u8]) -> Bool {
  bytes.size <= 3
    and (bytes.size < 1 or bytes[0] == 0x1b)
    and (bytes.size < 2 or bytes[1] == '[')
    and (bytes.size < 3 or bytes[2] == '4' or bytes[2] == '5')
}

// What `wanted` should get of a whole stream, if `device` is switched on at its start.
pub spec fn share(stream: [u8], device: Device, wanted: Device) -> [u8] {
  opaque
  if stream.size == 0 { return [] }
  if stream.size >= 4 and stream[0] == 0x1b and stream[1] == '[' and stream[3] == 'i' {
    if stream[2] == '5' { return share(stream[4..], :printer, wanted) }
    if stream[2] == '4' { return share(stream[4..], :screen, wanted) }
  }

  (if device == wanted { [stream[0]] } else { [] }) + share(stream[1..], device, wanted)
}

pub spec fn part_for(routed: Routed, wanted: Device) -> [u8] {
  if wanted == :screen { routed.screen } else { routed.printer }
}

fn Routed.add(edit self, device: Device, bytes: [u8]) {
  match device {
    :screen => @screen.extend(bytes)
    :printer => @printer.extend(bytes)
  }
}

pub fn Switch.new() -> Switch { Switch {} }

pub fn nothing() -> ProofOnly<List<u8>> { proof_only([]) }

// Routes the next piece of output. `rest` is only for the claim, and stands for whatever follows.
pub fn Switch.route(edit self, piece: [u8], rest: ProofOnly<List<u8>> = nothing()) -> Routed {
  // Wherever the stream is cut, each device ends up with its share of the whole.
  claim every wanted: Device {
    share(old @held + piece + rest, old @device, wanted)
      == part_for(result, wanted) + share(@held + rest, @device, wanted)
  }

  var routed = Routed {}
  for at, byte in piece {
    invariant every wanted: Device {
      share(old @held + piece + rest, old @device, wanted)
        == part_for(routed, wanted) + share(@held + (piece[at..] + rest), @device, wanted)
    }

    @route_byte(byte, edit routed, proof_only(piece[at + 1..] + rest))
  }

  routed
}

fn Switch.route_byte(edit self, byte: u8, edit routed: Routed, rest: ProofOnly<List<u8>>) {
  claim every wanted: Device {
    part_for(old routed, wanted) + share(old @held + [byte] + rest, old @device, wanted)
      == part_for(routed, wanted) + share(@held + rest, @device, wanted)
  }

  match (@held.size, byte) {
    (1, '[') | (2, '4' | '5') => @held.push(byte)
    (3, 'i') => {
      @device = if @held[2] == '5' { :printer } else { :screen }
      @held.clear()
    }
    else => {
      routed.add(@device, @held)
      @held.clear()
      if byte == escape { @held.push(byte) } else { routed.add(@device, [byte]) }
    }
  }
}

// Ends the stream. A code that was never finished is content like any other.
pub fn Switch.finish(edit self) -> Routed {
  claim every wanted: Device {
    part_for(result, wanted) == share(old @held, old @device, wanted)
  }

  claim @held.is_empty() and @device == old @device

  var routed = Routed {}
  routed.add(@device, @held)
  @held.clear()
  routed
}
