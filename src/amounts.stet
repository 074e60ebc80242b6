// Reads sums of money as ledgers print them, exactly.
import ./characters { number_bytes, number_punctuation }

pub type Money = Decimal(2)

// Ledgers disagree on which of debit and credit is negative, so the side is kept as it's printed.
// Only in adding up a column does it reverse the sign.
pub table Side | mark: Str | reverses: Bool {
  unmarked     | ""        | false
  debit        | " DR"     | false
  credit       | " CR"     | true
  overdrawn    | " OD"     | true
}

pub data Amount { money: Money, side: Side = :unmarked }

pub fn Amount.text(self) -> Text { "{@money.text().with_commas()}{@side.mark}" }

// One word that's a number. `has_cents` tells 12.00 from a count or an account number such as 12.
data Numeral { amount: Amount, has_cents: Bool }

table side_of(mark: Str) -> Side? {
  ""                             => :unmarked
  "DR" or "DB" or "D" or "DEBIT" => :debit
  "CR" or "C" or "CREDIT"        => :credit
  "OD"                           => :overdrawn
  else                           => none
}

const number_start = ascii_set("0123456789.")
const side_punctuation = ascii_set("()[].,")

fn is_sign_or_currency(char: Char) -> Bool { char is '-' | '+' | '(' | ')' | '$' | '£' | '€' | '¥' }

fn has_minus(marks: Str) -> Bool { marks.chars.any(char => char is '-' | '(' | ')') }

// Reads an upper-case word such as 1,234.56, ($5.00), 12.50-, 1.234,56 or 7.00CR.
fn read_numeral(word: Str) -> Numeral? {
  start = try word.find_in(number_start)
  end = word.skip(start, number_bytes)
  (before, after) = (word[..start], word[end..])
  var signs = copy before, letters = ""
  for char in after.chars {
    if is_sign_or_currency(char) { signs.push_char(char) } else { letters.push_char(char) }
  }

  if not signs.chars.all(is_sign_or_currency) { return none }
  side = try side_of(letters)
  (cents, has_cents) = try read_cents(word[start..end])
  money = Money.units(if has_minus(signs) { -cents } else { cents })
  Numeral { amount: Amount { money, side }, has_cents }
}

// Also says whether the cents were written out.
fn read_cents(number: Str) -> (Int, Bool)? {
  mark_at = number.size - 3
  has_cents = mark_at >= 0 and number[mark_at] is '.' | ','
  (whole, cents) = if has_cents {
    (number[..mark_at], number[mark_at + 1..])
  } else {
    (number, "00")
  }

  if has_cents and whole.has(number[mark_at]) { return none }  // It's a date, such as 06.01.27.

  groups = whole.split_in(number_punctuation).list()
  if groups.size > 1 and groups[groups.size - 1].size != 3 { return none }
  (try Int.of(try "{groups.join("")}{cents}".parse_digits(10)), has_cents)
}

// Whether the word is all digits.
pub fn is_number(word: Str) -> Bool {
  not word.is_empty() and word.bytes.all(byte => byte.is_digit())
}

// Whether the word is surely money, and not just a number.
pub fn is_money(word: Str) -> Bool { read_numeral(word) is some(numeral) and numeral.has_cents }

// Where the first sum of money starts, with any sign or side that stands just before it.
pub fn find_money(words: [Str]) -> Int? {
  first = try words.find_where(word => is_money(word))
  other = words[..first].find_last_where(word => {
    not word.chars.all(is_sign_or_currency) and lone_side(word) is none
  })

  (other else -1) + 1
}

// Reads all the amounts among some upper-case words, with any signs and sides that stand apart from
// their digits. Returns none if a word has digits and isn't an amount, since skipping it would
// leave a total unchecked, or if OD and another side follow one amount.
pub fn read_all(words: [Str]) -> List<Amount>? {
  var found = List<Amount>(), pending_signs = ""
  var pending_side: Side? = none
  are_sides_first = has_sides_first(words)
  for word in words {
    if has_digits(word) {
      var amount = (try read_numeral(word)).amount
      amount.add_signs(pending_signs)
      pending_signs.clear()
      if pending_side.take() is some(side) {
        if amount.side is not :unmarked { return none }
        amount.side = side
      }

      found.push(amount)
    } else if word.chars.all(is_sign_or_currency) {
      pending_signs.add(word)
    } else if lone_side(word) is some(side) {
      if are_sides_first {
        pending_side = side
      } else if edit found.last() is some(last) {
        if last.side is not :unmarked and (last.side is :overdrawn) != (side is :overdrawn) {
          return none
        }

        last.side = side
      }
    }
  }

  if edit found.last() is some(last) { last.add_signs(pending_signs) }
  found
}

// Reads upper-case words that are one amount, with its signs and at most one side, and nothing
// else.
pub fn read_one(words: [Str]) -> Amount? {
  is_all_amount = words.all(word => {
    has_digits(word) or word.chars.all(is_sign_or_currency) or lone_side(word) is not none
  })

  if not is_all_amount or words.count(word => word.bytes.any(byte => byte.is_letter())) > 1 {
    return none
  }

  [amount] = try read_all(words) else return none
  amount
}

// Whether the word would change the sign of an amount beside it.
pub fn is_negating(word: Str) -> Bool {
  word is "-" | "(" | ")" or lone_side(word)?.reverses == true
}

pub fn has_digits(word: Str) -> Bool { word.bytes.any(byte => byte.is_digit()) }

fn lone_side(word: Str) -> Side? {
  mark = word.trim_chars(side_punctuation)
  if mark.is_empty() { none } else { side_of(mark) }
}

// As in "DR 5.00  CR 6.00", where one comes just before the first amount, and none after the last.
fn has_sides_first(words: [Str]) -> Bool {
  first = words.find_where(word => has_digits(word)) else return false
  last = words.find_last_where(word => has_digits(word)) else return false
  first > 0
    and lone_side(words[first - 1]) is not none
    and words[last + 1..].all(word => lone_side(word) is none)
}

// A lone minus may be just a dash, so it mustn't make 5.00 and 5.00- equal.
fn Amount.add_signs(edit self, signs: Str) {
  if signs.has('(') { @money = -@money.abs() } else if signs.has('-') { @money = -@money }
}
