// Recognizes what one printed line says about its report: a heading, a page number, a total that's
// carried, that it's continued, or the end. It puts together what the modules below each read.
import unicode
import ./amounts { Amount }
import ./carry_labels
import ./characters { letters }
import ./figures
import ./overprint
import ./page_numbers { PageLabel }
import ./phrases { Phrases }
import ./promises
import ./spacing
import ./wordings { wording_of }

// The list is none if the line's amounts can't be read.
pub type Role = brought(List<Amount>?) | carried(List<Amount>?) | total | end_mark | other

pub data Line {
  // The words in capitals, less those that vary from page to page, such as the time.
  wording: Text,
  label: PageLabel?,
  role: Role,
  // The years beside its totals that could be totals themselves, as in "C/F 31 JAN 12  5.00".
  years: Text = "",
  has_money: Bool,
  // Whether it has no money, but has a figure with cents all the same, such as R5.00.
  has_figure: Bool = false,
  has_text: Bool,
  // It isn't if different characters were struck in one column, or a total has overflowed.
  is_legible: Bool = true,
  // Whether it's "Continued", "Cont'd on page 3" or the like, but for a date, a time or its label.
  says_continued: Bool = false,
}

// A line with only a page number, a date or a row of dashes has none.
pub fn Line.has_wording(self) -> Bool { not @wording.is_empty() }

pub fn Line.has_wording_or_promise(self) -> Bool { @says_continued or @has_wording() }

// A carried total is an amount even if it has no cents.
pub fn Line.has_amount(self) -> Bool {
  @has_money or @role is :brought(some(_)) | :carried(some(_))
}

pub fn read(printed: [u8]) -> Line {
  claim result.has_text == (overprint.strikes(printed).size > 0)

  rows = overprint.resolve(printed)
  has_text = not rows[0].spots.is_empty()
  text = page_numbers.set_apart(unicode.upper(rows[0].text()))
  if promises.beside_promise(text) is some(beside) {
    var rest = beside.words().list()
    return Line {
      wording: "",
      label: page_numbers.take_label(edit rest, text),
      role: :other,
      has_money: false,
      has_text,
      says_continued: true,
    }
  }

  var spaced = spacing.for_words(text)
  carry_label = carry_labels.find_in_text(spaced)
  if carry_label is some(span) { spaced = spacing.for_totals(spaced, span) }
  found = Phrases.new(spaced)
  var words = found.kept_words()
  label = page_numbers.take_label(edit words, text)
  has_money = words.any(word => amounts.is_money(word))
  wording = wording_of(words)
  is_legible = rows.size == 1 and not carry_labels.has_overflow(text, carry_label?.end else 0)
  role = role_of(spaced, words, wording, has_money, is_legible)
  has_figure = not has_money and not figures.find(spaced).is_empty()
  Line {
    wording,
    label,
    role,
    years: found.short_years(),
    has_money,
    has_figure,
    has_text,
    is_legible,
  }
}

fn role_of(text: Str, words: [Str], wording: Str, has_money: Bool, is_legible: Bool) -> Role {
  if carry_labels.find_in_words(words, text) is some(label) {
    totals = if is_legible { carry_labels.read_totals(words, label) } else { none }
    return match label.direction {
      :brought => :brought(totals)
      :carried => :carried(totals)
    }
  }

  if has_money {
    return if words.any(word => word is "TOTAL" | "TOTALS") { :total } else { :other }
  }

  if is_end_mark(text, wording) { :end_mark } else { :other }
}

// A code such as GL100 may follow it, but not more of the phrase, as in "END OF REPORT PERIOD".
fn is_end_mark(text: Str, wording: Str) -> Bool {
  words = wording.words().list()
  if words is not ["END", "OF", "REPORT" | "LISTING", ..] { return false }
  next = words.get(3) else return true
  size = next.skip(0, letters)
  size == 0 or next.get(size) is some('0'..='9') or not text.contains("{words[2]} {next}")
}
