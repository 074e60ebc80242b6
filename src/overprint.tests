fn texts(line: [u8]) -> List<Text> { resolve(line).map(row => row.text()) }

// One letter for each column: b for bold, u for underlined, B for both, and a dot for neither.
fn styles(line: [u8]) -> Text {
  resolve(line)[0].spots.map(spot => style_letter(spot.is_bold(), spot.is_underlined())).join("")
}

table style_letter(is_bold: Bool, is_underlined: Bool) -> Str {
  true  | true  => "B"
  true  | false => "b"
  false | true  => "u"
  false | false => "."
}

test "bold and underlining by backspace" {
  line = "A\u{8}A_\u{8}BC\u{8}__\u{8}D\u{8}DE"
  expect texts(line) == ["ABCDE"]
  expect styles(line) == "buuB."
}

test "bold and underlining by a second pass over the line" {
  line = "NET PAY  12\r         12\r_______\r\n"
  expect texts(line) == ["NET PAY  12"]
  expect styles(line) == "uuuuuuu..bb"
  expect texts("A B\r___\r___") == ["A B"]
}

test "an underscore that underlines nothing is kept" {
  expect texts("GL_100  Signed ____") == ["GL_100  Signed ____"]
  expect texts("GL_100\r______") == ["GL_100"]
  expect styles("GL_1\rGL_1") == "bbbb"
}

test "characters that clash are all kept" { expect texts("100.00\r100.01") == ["100.00", "     1"] }

test "tabs, and a backspace at the margin" { expect texts("\u{8}a\tb  ") == ["a       b"] }

test "printer commands print nothing" {
  expect texts("\u{1b}[4wa\u{1b}(s16.67Hb\u{1b}-1c\u{1b}@\u{f}d\u{1b}") == ["abcd"]
  expect texts("\u{1b}[12 apples") == ["[12 apples"]
}

test "a move that isn't measured still parts two figures" {
  expect texts(concat(["Pens   10", [escape, '$', 180, 0], "5.00"])) == ["Pens   10 5.00"]
}

// How the head may get from one column to a later one. Columns count from 0.
type Move = spaces | forward | relative | absolute | position | pcl | pcl_relative | pcl_with_row

fn Move.command(self, from: Int, to: Int) -> Text {
  match self {
    :spaces => " ".repeat(to - from)
    :forward => "\u{1b}[{if to - from == 1 { "" } else { "{to - from}" }}C"
    :relative => "\u{1b}[{to - from}a"
    :absolute => "\u{1b}[{to + 1}G"
    :position => "\u{1b}[0{to + 1}`"
    :pcl => "\u{1b}&a{to}C"
    :pcl_relative => "\u{1b}&a+{to - from}C"
    :pcl_with_row => "\u{1b}&a{to}c+0R"
  }
}

type Gap = Int where 1 <= it <= 40

test "a line reads the same, whether spaces or moves set it out" (fields: List<(Gap, Move, u16)>) {
  var plain = "", moved = "", bold = ""
  for (gap, move, number) in fields {
    (from, to) = (plain.size, plain.size + gap)
    if to >= commands.last_column { break }  // The next test has the moves that go further.
    plain.add("{" ".repeat(gap)}{number}")
    moved.add("{move.command(from, to)}{number}")
    bold.add("{move.command(from, to)}{number}{Move.absolute.command(from, to)}{number}")
  }

  expect texts(moved) == [plain]
  expect resolve(bold) == resolve("{plain}\r{plain}")
}

test "a move past the last column leaves one space, however it gets there" {
  move = each(Move.all[1..])
  far = "{Move.absolute.command(0, 9_990)}10"
  expect texts("{far}{move.command(9_992, 9_999)}0")[0].trim() == "10       0"
  expect texts("{far}{move.command(9_992, 10_031)}0")[0].trim() == "10 0"
}

type High = u8 where it < 0x20 or it >= 0x80

test "no unmeasured move along the line lets two figures touch" (low: u8, high: High, n: u16) {
  var moves: List<List<u8>> = [
    [escape, '$', low, high],
    [escape, '\\', low, high],
    [escape, 'f', 0, low],
  ]
  for form in [
    "[#D", "[#j", "[#I", "[#Z", "[1;#H", "[1;#f", "&a#H", "&a-#C", "&a#.5C", "*p#X", "*p#x9Y",
    "[99999999999999999999#C", "[99999#G",
  ] {
    moves.push(concat([[escape], form.replace("#", "{n}")]))
  }

  for move in moves {
    expect (move, texts(concat(["10", move, "5.00"]))) == (move, ["10 5.00"])
  }
}

test "a command that only looks like a move isn't one" {
  expect texts("1\u{1b}{each("[5m", "[?5h", "&l5C", "&a5R", "(s5C", "*p5Y", "\\")}0.00")
    == ["10.00"]
}

test "an amount in double height gains no digits" {
  expect texts("\u{1b}w1500.00\u{1b}w0") == ["500.00"]
}

test "no setting of an Epson's type or spacing is printed" (first: u8, second: u8) {
  for letter in " !+-/3AIJNQRSUWaijklmpqrstwx".bytes {
    expect texts(concat(["a", [escape, letter, first], "b"])) == ["ab"]
  }

  expect texts(concat(["a", [escape, '$', first, second], "b"])) == ["a b"]
  expect texts(concat(["a", [escape, 'C', 0, first], "b"])) == ["ab"]
}

test "UTF-8 and Latin-1" {
  expect texts("€\u{8}€5") == ["€5"]
  expect texts([0xa3, '5', 0x9b]) == ["£5\u{fffd}"]
}

table Letter | text: Str {
  a          | "a"
  one        | "1"
  pound      | "£"
}

test "styled text reads the same, however it's struck" (
  letters: List<(Letter, Bool, Bool)>,
  uses_backspace: Bool,
) {
  var plain = "", second = "", third = "", backspaced = ""
  for (letter, is_bold, is_underlined) in letters {
    plain.add(letter.text)
    second.add(if is_bold { letter.text } else { " " })
    third.add(if is_underlined { "_" } else { " " })
    if is_underlined { backspaced.add("_\u{8}") }
    if is_bold { backspaced.add("{letter.text}\u{8}") }
    backspaced.add(letter.text)
  }

  line = if uses_backspace { backspaced } else { "{plain}\r{second}\r{third}" }
  expect texts(line) == [plain]
  expect styles(line) == letters.map(((_, bold, under)) => style_letter(bold, under)).join("")
}

test "any bytes give text that's safe to show" (line: List<u8>) {
  expect texts(line).all(text => text.chars.all(c => Int(c) >= 0x20 and not 0x7f <= Int(c) < 0xa0))
}
