import ./printing { report_of, reports_of }
import ./samples { day_book, form_feed }

fn text_of(printed: Str) -> Text { text(report_of(printed)).utf8_lossy() }

fn html_of(printed: Str) -> Text { html(report_of(printed)).utf8_lossy() }

test "the text has the layout, without the overprinting" {
  expect text_of(
    "\r\n{form_feed}\r\nT\u{8}TAX  Page 1\r___\r\n\r\n  Due\r\n\r\n{form_feed}TAX  Page 2"
  ) == "\nTAX  Page 1\n\n  Due\n{form_feed}TAX  Page 2\n{form_feed}"
}

test "a report that isn't complete says so at the top" {
  expect text_of("TAX  Page 2")
    == "*** INCOMPLETE: do not rely on this report.\n*** Page 1 is missing.\n\nTAX  Page 2\n{form_feed}"
  expect text_of("Slip").starts_with("*** UNCHECKED")
  expect html_of("TAX  Page 2").contains("this report.</strong><p>Page 1 is missing.</p>")
}

test "the web page has the bold and underlining, and no markup from the ledger" {
  html = html_of("NET <i> 12\rNET\r___     __\n")
  expect html.ends_with("<pre>\n<b><u>NET</u></b> &lt;i&gt; <u>12</u>\n</pre>\n")
  expect html.contains("<title>NET &lt;I&gt; 12</title>")
}

// What the ledger may send, and the characters that it puts on paper.
table Stroke      | sent: Str        | inked: Str {
  digit           | "1"              | "1"
  letter          | "m"              | "m"
  pound           | "£"              | "£"
  bracket         | "<"              | "<"
  space           | " "              | ""
  tab             | "\t"             | ""
  backspace       | "\u{8}"          | ""
  carriage_return | "\r"             | ""
  line_feed       | "\n"             | ""
  vertical_tab    | "\u{b}"          | ""
  ansi_command    | "\u{1b}[1;4m"    | ""
  pcl_command     | "\u{1b}(s16.67H" | ""
  epson_command   | "\u{1b}E"        | ""
  epson_setting   | "\u{1b}-1"       | ""
}

// The claims take the program's word for where a font command ends, and this doesn't.
test "both documents have just the characters that were put on paper" (strokes: List<Stroke>) {
  printed = "{strokes.map(stroke => stroke.sent).join("")}\nX"
  inked = "{strokes.map(stroke => stroke.inked).join("")}X"
  in_text = text_of(printed).cut_text("\n\n").1 else panic("it has a warning")
  var in_html = copy html_of(printed).cut_text("<pre>").1 else panic("it has a page")
  for tag in ["<b>", "</b>", "</pre>"] { in_html = in_html.replace(tag, "") }
  expect in_html.replace("&lt;", "<") == "\n{in_text.trim_suffix(form_feed)}\n"

  shown = in_text.trim_suffix(form_feed).words().list().join("")
  expect Set.of(shown.char_list()) == Set.of(inked.char_list())
  if not strokes.has(:backspace) and not strokes.has(:carriage_return) { expect shown == inked }
}

// Small settings are the ones that look like a line's end or another command.
type Setting = u8 where it <= 31

type Command =
  | one(letter: u8, Setting)
  | inches(Setting)
  | position(is_relative: Bool, Setting, Setting)

const setting_letters = " !+-/3AIJNQRSUWaijklmpqrstwx"

// A terminal that isn't raw adds a carriage return to each byte 10.
fn Command.bytes(self, is_raw: Bool) -> List<u8> {
  sent: List<u8> = match self {
    :one(letter, setting) => [0x1b, setting_letters[Int(letter) % setting_letters.size], setting]
    :inches(setting) => [0x1b, 'C', 0, setting]
    // No paper is wide enough for a high byte above 3.
    :position(is_relative, low, high) => [
      0x1b,
      if is_relative { '\\' } else { '$' },
      low,
      if is_raw { high } else { high % 4 },
    ]
  }

  if is_raw { sent } else { sent.replace("\n", "\r\n") }
}

test "a command leaves a space if it's a move, or else changes nothing, whatever its settings" (
  commands: List<(u8, Command)>,
  is_raw: Bool,
  burst_size: u8,
) {
  plain = day_book()
  var sent = List<u8>(), spaced = ""
  for at, byte in plain.bytes {
    // A setting of 13 between the two bytes of a line's end can't be told from a 10.
    for (place, command) in commands {
      if Int(place) != at or byte == '\n' { continue }
      sent.extend(command.bytes(is_raw))
      if command is :position(_, _, _) { spaced.add(" ") }
    }

    sent.push(byte)
    spaced.push_char(Char(byte))
  }

  reports = reports_of(sent, burst_size: burst_size)
  expect reports.flat_map(report => report.printed()) == sent
  expect reports.map(report => text(report)) == reports_of(spaced).map(report => text(report))
}
