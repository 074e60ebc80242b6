// Reads the labels of totals that are brought or carried forward, and the amounts beside them.
import unicode
import ./amounts { Amount, Side }
import ./characters { letters, marks }
import ./spacing { Span }

pub type Direction = brought | carried

// A label among a line's words: the first that it takes, and how many.
pub data CarryLabel { direction: Direction, at: Int, size: Int }

const label_separators = ascii_set(" -_=")
const label_punctuation = ascii_set(".,;()[]<>")

// Every label has an F, so this spares most lines the search.
fn may_have_label(text: Str) -> Bool { text.has('F') }

// The `words` are from `text`.
pub fn find_in_words(words: [Str], text: Str) -> CarryLabel? {
  if not may_have_label(text) { return none }
  for at in 0..words.size {
    (direction, size) = label_at(words[at..]) else continue
    return CarryLabel { direction, at, size }
  }

  none
}

// Also returns how many words the label takes.
fn label_at(words: [Str]) -> (Direction, Size)? {
  first = words[0].trim_chars(label_punctuation)
  if first is "B/F" | "B/FWD" { return (:brought, 1) }
  if first is "C/F" | "C/FWD" { return (:carried, 1) }
  direction: Direction = match first {
    "BROUGHT" | "BALANCE" => :brought
    "CARRIED" | "CARRY" => :carried
    else => return none
  }

  if (try words.get(1)).trim_chars(label_punctuation) is "FORWARD" | "FWD" {
    (direction, 2)
  } else {
    none
  }
}

// Finds a label that may still touch other things. `text` is spaced `for_words`.
pub fn find_in_text(text: Str) -> Span? {
  if not may_have_label(text) { return none }
  for start, byte in text.bytes {
    if byte is not 'B' | 'C' { continue }
    end = start + (label_size(text[start..]) else continue)
    (before, after) = (text[..start], text[end..])
    if is_inside_a_reference(before.cut_last(' ').1 else before, after.cut(' ').0) { continue }
    return Span { start, end }
  }

  none
}

// How many bytes the label at the start of `text` takes, if there is one.
fn label_size(text: Str) -> Int? {
  if text.starts_with("CARRY-FORWARD") { return none }  // It's a noun, as in "loss carry-forward".
  first_end = text.skip(if text.get(1) == '/' { 2 } else { 0 }, letters)
  second_at = text.skip(first_end, label_separators)
  second_end = text.skip(second_at, letters)
  (_, word_count) = try label_at([text[..first_end], text[second_at..second_end]])
  if word_count == 1 { first_end } else { second_end }
}

// As C/F is in AC/F, 12/C/F or C/F123.
fn is_inside_a_reference(before: Str, after: Str) -> Bool {
  (before.bytes.last() is some('A'..='Z' | '0'..='9' | '/') and not amounts.is_money(before))
    or (after.get(0) is some('0'..='9') and not amounts.is_money(after))
}

// Whether a field after the label is filled with stars or #, as one is when its total doesn't fit.
// If the line starts with the same mark, they only frame it.
pub fn has_overflow(text: Str, label_end: Int) -> Bool {
  if not text.contains("*****") and not text.contains("#####") { return false }
  fields = spacing.for_overflow(text, label_end)
  fields.words().any(word => {
    word.size >= 5
      and word.bytes.all(byte => byte is '*' | '#')
      and unicode.trim(text)[0] != word[0]
  })
}

// Returns none if there are no totals, or one can't be read.
pub fn read_totals(words: [Str], label: CarryLabel) -> List<Amount>? {
  // Other numbers before the label are account numbers and the like.
  start = amounts.find_money(words[..label.at]) else label.at
  var kept = List<Str>(), balances = List<Side>(), balances_before = List<Int>()
  for at, word in words {
    if balance_side(words[at..]) is some(side) {
      balances.push(side)
    } else if at >= start and not label.at <= at < label.at + label.size {
      kept.push(word)
      if amounts.has_digits(word) { balances_before.push(balances.size) }
    }
  }

  var totals = try amounts.read_all(kept)
  if totals.is_empty() { return none }
  if balances.is_empty() { return totals }

  // If there are several, each comes before its totals or else each after them, as the first does.
  for index, count in balances_before {
    nearest = if balances_before[0] > 0 { count - 1 } else { min(count, balances.size - 1) }
    if totals[index].side is :unmarked { totals[index].side = balances[nearest] }
  }

  totals
}

// The side, if the words start with DEBIT BALANCE or CREDIT BALANCE.
fn balance_side(words: [Str]) -> Side? {
  if (try words.get(1)).trim_chars(marks) != "BALANCE" { return none }
  match words[0].trim_chars(marks) {
    "DEBIT" => :debit
    "CREDIT" => :credit
    else => none
  }
}
