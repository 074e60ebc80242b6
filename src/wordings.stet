// Makes a line's wording, by which headings and column titles are compared from page to page.
import ./characters { is_alphanumeric, marks }

// Joins the words, less any "continued" and any that are only marks.
pub fn wording_of(words: [Str]) -> Text {
  var kept = List<Str>()
  for word in words {
    start = before_continued(word)
    if is_part_of_wording(start else word) { kept.push(start else word) }
    if start is not none and kept.pop() is some(last) { kept.push(last.trim_end_chars(joiners)) }
  }

  kept.join(" ")
}

// What may join "continued" to the heading before it.
const joiners = ascii_set(",;-/([<")

// The rest of a word that ends in "continued", such as "BOOK(CONT'D)" or "[CONTINUED]".
fn before_continued(word: Str) -> Str? {
  at = try word.bytes.find_last_bytes("CONT")
  start = word[..at]
  is_apart = start.bytes.last_items(1).all(byte => joiners.has(byte) or byte == '.')
  if is_apart and is_continued(word[at..].trim_end_chars(marks)) { start } else { none }
}

pub fn is_continued(word: Str) -> Bool {
  word is "CONTINUED" | "CONT" | "CONT'D" | "CONT/D" | "CONTD"
}

fn is_part_of_wording(word: Str) -> Bool { word == "&" or word.chars.any(is_alphanumeric) }
