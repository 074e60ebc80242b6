// Reads a page's number and count, as in PAGE 2, PAGE NO. 2, PAGE 2 OF 5 or PAGE 2/5.
import ./amounts
import ./characters { brackets, marks }
import ./wordings { wording_of }

// "Page 2 of 5". `stands_apart` means that it ends the line, in a column of its own.
pub data PageLabel { number: Size, of: Size?, stands_apart: Bool }

// The number comes after this word, and perhaps one of these signs.
const page_word = "PAGE"
const number_signs: List<Text> = ["NO", "NO.", "#"]

pub fn is_page_word(word: Str) -> Bool { word.trim_chars(brackets) == page_word }

// A page's number that fills its field touches its label, as in PAGE100 or PAGE NO.10.
pub fn set_apart(take text: Text) -> Text {
  if not text.contains(page_word) { return text }  // This spares most lines the search.
  var parted = "", start = 0
  for at, byte in text.bytes {
    if byte.is_digit() and ends_with_label(text[..at]) and starts_with_count(text[at..]) {
      parted.add("{text[start..at]} ")
      start = at
    }
  }

  parted + text[start..]
}

fn ends_with_label(text: Str) -> Bool {
  label = text.trim_suffix(".")
  sign = number_signs.first_where(each => label.ends_with(each))
  page = sign.map(each => label.trim_suffix(each).trim_end_chars(marks)) else label
  before = page.strip_suffix(page_word) else return false
  before.bytes.last_items(1).all(byte => marks.has(byte))
}

// As 12 is, and 12A and 12.00 aren't.
fn starts_with_count(text: Str) -> Bool {
  count = text[..text.skip(0, count_bytes)].trim_suffix(",")
  read_count(count) is not none
    and text.bytes[count.size..] is not ['A'..='Z', ..] | ['.', '0'..='9', ..]
}

const count_bytes = ascii_set("0123456789,")

// Removes each "PAGE 2" from the words, and returns the one that numbers this page, if any does.
pub fn take_label(edit words: List<Str>, text: Str) -> PageLabel? {
  if not text.contains(page_word) { return none }
  var kept = List<Str>(), label: PageLabel? = none, at = 0
  while at < words.size {
    (number, of, size) = read_at(words[at..]) else {
      kept.push(words[at])
      at += 1
      continue
    }

    at += size
    has_own_column = text.starts_with(page_word)
      or text.contains("  {page_word}")
      or (text.contains("  ({page_word}") and is_heading(kept))
    label = PageLabel { number, of, stands_apart: at == words.size and has_own_column }
  }

  words = kept
  found = try label

  // An entry may mention a page, as in "Advert, back page 2   150.00".
  if found.stands_apart or not words.any(word => amounts.is_money(word)) { found } else { none }
}

fn is_heading(words: [Str]) -> Bool {
  not wording_of(words).is_empty() and not words.any(word => amounts.is_money(word))
}

// Whether all from the text's first PAGE is a page's number.
pub fn ends_with_one(text: Str) -> Bool {
  start = text.bytes.find_bytes(page_word) else return false
  words = text[start..].words().list()
  size_at(words) == words.size
}

// How many words the page's number that starts them takes, if there is one.
pub fn size_at(words: [Str]) -> Size? { read_at(words)?.2 }

// Returns the number, any count, and how many words they take with their label.
fn read_at(words: [Str]) -> (Size, Size?, Size)? {
  if not is_page_word(words[0]) { return none }
  at = if number_signs.has(try words.get(1)) { 2 } else { 1 }
  (digits, after_slash) = (try words.get(at)).cut('/')
  number = try read_count(digits)
  if after_slash is some(touching) {
    (of, size) = try page_count_at(touching, words.get(at + 1))
    return (number, of, at + size)
  }

  link = (words.get(at + 1) else "").trim_prefix("(")
  touching = link.strip_prefix("OF") else link.strip_prefix("/") else return (number, none, at + 1)
  (of, size) = page_count_at(touching, words.get(at + 2)) else return (number, none, at + 1)
  (number, of, at + 1 + size)
}

// Reads the count that's `touching` an OF or a slash, or else is the `next` word. Also returns how
// many words the two take.
fn page_count_at(touching: Str, next: Str?) -> (Size, Size)? {
  (word, size) = if touching.is_empty() { (try next, 2) } else { (touching, 1) }

  // Punctuation mustn't hide the count, or the report's last pages could be lost unnoticed.
  (try read_count(word.trim_end_chars(marks)), size)
}

fn read_count(word: Str) -> Size? {
  digits = word.trim_chars(brackets)
  count = try Size.of(try digits.replace(",", "").parse_digits(10))
  if digits.has(',') and digits != count.with_commas() { none } else { count }
}
