// The kinds of character that several readers look for, in a line that's in capitals.
import unicode

pub const letters = ascii_set_where(c => c is 'A'..='Z')
pub const marks = ascii_set_where(c => c is not '0'..='9' | 'A'..='Z')

// What may part a number's thousands or cents, and all that a number is made of.
pub const number_punctuation = ascii_set(".,'")
pub const number_bytes = ascii_set("0123456789.,'")

// What may be around a word such as PAGE or a page's number, and leave it the same word.
pub const brackets = ascii_set("().")

pub fn is_alphanumeric(char: Char) -> Bool { char.is_digit() or unicode.is_letter(char) }
