// Things that a terminal has to get in one piece.
table Whole       | text: Str {
  letter          | "m"
  new_line        | "\n"
  bell            | "\u{7}"
  two_bytes       | "é"
  three_bytes     | "€"
  four_bytes      | "𝄞"
  save_cursor     | "\u{1b}7"
  character_set   | "\u{1b}(B"
  default_set     | "\u{1b}$(P"
  move_cursor     | "\u{1b}[12;40H"
  cursor_style    | "\u{1b}[2 q"
  hide_cursor     | "\u{1b}[?25l"
  return_inside   | "\u{1b}[1\r;2H"
  canceled        | "\u{1b}[12\u{18}"
  title_with_bell | "\u{1b}]0;Café [1]\u{7}"
  title_with_st   | "\u{1b}]2;Ledger\u{1b}\\"
  function_keys   | "\u{1b}P1;1|17/41\u{7}42\u{1b}\\"
}

test "the screen is partway just inside a sequence or a character" (wholes: List<Whole>) {
  var screen = Screen.new()
  for whole in wholes {
    for at, byte in whole.text.bytes {
      screen.follow([byte])
      expect screen.is_partway() == (at < whole.text.size - 1)
    }
  }
}

fn is_partway_after(bytes: [u8]) -> Bool {
  var screen = Screen.new()
  screen.follow(bytes)
  screen.is_partway()
}

test "a menu that isn't in UTF-8 may end in any byte" {
  latin_1: List<u8> = [0xa3, '5', ' ', 'C', 'a', 'f', 0xe9]
  ibm_box: List<u8> = [0xc0, 0xc4, 0xc4, 0xd9]
  expect not is_partway_after(each(latin_1, ibm_box))
}

test "one broken character doesn't stop later ones from being kept whole" {
  expect is_partway_after(concat(["€".bytes[..2], " é", "€".bytes[..2]]))
}

test "whatever came before, a whole sequence leaves the screen free" (earlier: List<u8>) {
  expect not is_partway_after(concat([earlier, "\u{1b}[0m"]))
}
