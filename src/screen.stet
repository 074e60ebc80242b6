// Writes to the screen, and follows the ledger's output to tell when it's partway through an escape
// sequence or a character. Anything else that was sent just then would spoil it.

// Where a terminal is in an escape sequence, by ECMA-48.
type Sequence = outside | escape | intermediates | parameters | os_command | other_string

pub type Screen {
  sequence: Sequence = :outside,
  // How many more bytes the latest character needs, if it's in UTF-8.
  bytes_due: Int = 0,
  // Whether the last character outside ASCII was. If not, a menu may well end in a byte like 0xe9.
  is_utf8: Bool = true,
}

pub fn Screen.new() -> Screen { Screen {} }

pub fn Screen.is_partway(self) -> Bool {
  @sequence is not :outside or (@bytes_due > 0 and @is_utf8)
}

pub fn Screen.follow(edit self, bytes: [u8]) {
  for byte in bytes {
    @sequence = after(@sequence, byte)
    if @bytes_due > 0 and byte is 0x80..=0xbf {
      @bytes_due -= 1
      if @bytes_due == 0 { @is_utf8 = true }
    } else {
      if @bytes_due > 0 or (byte >= 0x80 and bytes_after(byte) == 0) { @is_utf8 = false }
      @bytes_due = bytes_after(byte)
    }
  }
}

// ESC starts afresh, CAN and SUB cancel, and other control characters act without ending anything.
table after(sequence: Sequence, byte: u8) -> Sequence {
  _                         | 0x1b                     => :escape
  _                         | 0x18 or 0x1a             => :outside
  :os_command               | 0x07                     => :outside
  :os_command               | _                        => :os_command
  :other_string             | _                        => :other_string
  _                         | 0x00..=0x1f or 0x7f      => sequence
  :escape                   | '['                      => :parameters
  :escape                   | ']'                      => :os_command
  :escape                   | 'P' or 'X' or '^' or '_' => :other_string
  :escape or :intermediates | 0x20..=0x2f              => :intermediates
  :parameters               | 0x20..=0x3f              => :parameters
  _                         | _                        => :outside
}

table bytes_after(first: u8) -> Int {
  0xc2..=0xdf => 1
  0xe0..=0xef => 2
  0xf0..=0xf4 => 3
  else        => 0
}

// `taken` is the part of the bytes that reached the screen.
pub data Written { status: Stdout.write_unbuffered, taken: ProofOnly<List<u8>> }

pub spec fn part_taken(bytes: [u8], status: Stdout.write_unbuffered) -> [u8] {
  match status {
    :done => bytes
    :torn(count) => bytes[..count.clamp(0, bytes.size)]
    else => []
  }
}

// All that standard output has taken.
pub spec fn all_taken() -> [u8] {
  Stdout.write_unbuffered.calls.flat_map(call => {
    if call.result is some(status) { part_taken(call.args.data, status) } else { [] }
  })
}

// If this is canceled after a start has been made, the rest gets `grace_time`.
pub fn write(bytes: [u8], grace_time: Duration) -> Written {
  claim result.taken == all_taken() and result.taken == part_taken(bytes, result.status)

  status = Stdout.write_unbuffered(bytes, grace_time.ms())
  Written { status, taken: proof_only(part_taken(bytes, status)) }
}
