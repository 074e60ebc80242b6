// Finds the figures with cents on a line, whatever touches them, so that none is passed over just
// because it can't be read as an amount.
import ./amounts
import ./characters { letters, number_bytes, number_punctuation }
import ./dates

// `start` and `end` count characters, and take in only the digits and their punctuation.
pub data Figure {
  start: Int,
  end: Int,
  // The word that it's part of, and what comes before it there.
  word: Str,
  lead: Str,
}

// In a heading, V2.10 is a reference. Elsewhere, nothing tells it from R2.10.
pub fn Figure.could_be_reference(self) -> Bool { @word.find_in(letters) is not none }

// Whether all its digits are surely its own, as they aren't in INV10015.00 or 05/01/275.00.
pub fn Figure.owns_its_digits(self) -> Bool {
  digits = @word[@lead.size..][..@end - @start]
  amounts.is_money(digits) and not amounts.has_digits(@lead) and not ends_with_letters(@lead)
}

// `spaced` is in capitals, with spaces for its leaders. Cents that reach one of the `edges` end
// there, even if the next column's digits follow.
pub fn find(spaced: Str, edges: [Int] = []) -> List<Figure> {
  var found = List<Figure>(), column = 0
  for word in spaced.split(' ') {
    if word.has('.') or word.has(',') { found.append(find_in_word(word, column, edges)) }
    column += word.char_count() + 1
  }

  found
}

fn find_in_word(word: Str, column: Int, edges: [Int]) -> List<Figure> {
  var found = List<Figure>(), at = 0, start = column
  while word[at..].find_in(number_bytes) is some(gap) {
    start += word[at..at + gap].char_count()
    (lead, rest) = (word[..at + gap], word[at + gap..])
    run = rest[..rest.skip(0, number_bytes)]
    number = run.trim_end_chars(number_punctuation)
    for size in 3..=number.size {
      if size < number.size and not edges.has(start + size) { continue }
      if has_cents(lead, number[..size], rest[size..]) and not is_in_parts(number) {
        found.push(Figure { start, end: start + size, word, lead })
      }
    }

    at += gap + run.size
    start += run.size
  }

  found
}

fn has_cents(lead: Str, number: Str, after: Str) -> Bool {
  (whole, point) = (number[..number.size - 3], number[number.size - 3])
  if point is not '.' | ',' or not amounts.is_number(number.last_bytes(2)) { return false }
  if after.starts_with("%") or dates.is_am_or_pm(after) { return false }
  hours_and_minutes = lead.last_bytes("00:00:".size)
  if hours_and_minutes.count(":") == 2 and dates.is_time("{hours_and_minutes}{whole}") {
    return false
  }

  // The full stop in NO.10 or JAN.27 ends a word.
  not whole.is_empty() or (point == '.' and not ends_with_letters(lead))
}

// As the date 06.01.27 is, and the amount 1.234.56 isn't.
fn is_in_parts(number: Str) -> Bool {
  [number.split('.').list(), number.split(',').list()].any(parts => {
    parts.size >= 3
      and parts.all(part => amounts.is_number(part))
      and parts[1..parts.size - 1].all(part => part.size <= 2)
  })
}

fn ends_with_letters(text: Str) -> Bool { text.size - text.trim_end_chars(letters).size >= 2 }
