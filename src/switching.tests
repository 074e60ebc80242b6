fn route_all(pieces: [Text]) -> (Text, Text) {
  var switch = Switch {}, parts = List<Routed>()
  for piece in pieces { parts.push(switch.route(piece)) }
  parts.push(switch.finish())
  (
    parts.flat_map(part => part.screen).utf8_lossy(),
    parts.flat_map(part => part.printer).utf8_lossy(),
  )
}

test "the codes work wherever the stream is cut" {
  stream = "menu\u{1b}[5ireport\u{1b}[4idone"
  first = each(0..=stream.size)
  second = each(first..=stream.size)
  expect route_all([stream[..first], stream[first..second], stream[second..]])
    == ("menudone", "report")
}

test "escape sequences that aren't switching codes are content" {
  other = each("\u{1b}[5m", "\u{1b}[4h", "\u{1b}[55i", "\u{1b}[?5i", "\u{1b}", "\u{1b}[5")
  expect route_all([other, "\u{1b}[5i", other]) == (other, other)
}

test "a code for the device that's already on does nothing" {
  expect route_all(["a\u{1b}[4ib\u{1b}[5ic\u{1b}[5id"]) == ("ab", "cd")
}

test "a prompt is shown without waiting for more output" {
  var switch = Switch {}
  expect switch.route("\u{1b}[2JAccount? ").screen == "\u{1b}[2JAccount? ".bytes
}
