// What words and names are made of, and where one ends and the next begins with nothing in between.
import unicode

type Kind = cased | caseless | mark | digit | other

fn kind_of(c: Char) -> Kind {
  match unicode.category(c) {
    :lowercase_letter | :uppercase_letter | :titlecase_letter => :cased
    // A few of these are lower case, such as the º of 1º.
    :other_letter | :modifier_letter => if unicode.is_lower(c) { :cased } else { :caseless }
    :nonspacing_mark | :spacing_mark => :mark
    else => if c.is_digit() { :digit } else { :other }
  }
}

pub fn is_word_char(c: Char) -> Bool {
  unicode.is_letter(c) or c.is_digit() or c == '_' or is_mark(c)
}

pub fn is_name_char(c: Char) -> Bool { is_word_char(c) or c is '-' | '.' }

fn is_mark(c: Char) -> Bool { kind_of(c) == :mark }

// Japanese and Chinese have no spaces, so there this is all that ends a number or a name.
table is_break(before: Kind, after: Kind) -> Bool {
  :caseless        | :cased or :digit => true
  :cased or :digit | :caseless        => true
  _                | _                => false
}

// Cuts the text at each break, and loses none of it.
pub fn split_at_breaks(text: Str) -> List<Str> {
  if text.is_ascii() { return [text] }

  var pieces = List<Str>(), rest = text
  while not rest.is_empty() {
    end = end_of_stretch(rest, _ => true)
    pieces.push(rest[..end])
    rest = rest[end..]
  }

  pieces
}

// The name that the text begins with, and any dots at its ends. It's empty if there's none.
pub fn leading_name(text: Str) -> Str { text[..end_of_stretch(text, is_name_char)] }

// The position of the first break, or of the first character that doesn't belong.
fn end_of_stretch(text: Str, belongs: fn(Char) -> Bool) -> Size {
  var before = Kind.other
  for (at, c) in unicode.char_indices(text) {
    if not belongs(c) { return at }
    kind = kind_of(c)
    if kind == :mark { continue }  // It goes with the letter before it.

    if is_break(before, kind) { return at }
    before = kind
  }

  text.size
}

// Whether a digit, an underscore, a letter with case or such a letter's mark touches that part.
pub fn is_in_longer_word(text: Str, start: Int, end: Int) -> Bool {
  if [text.get(start - 1), text.get(end)].any(byte => byte is some('0'..='9' | '_')) { return true }
  if ends_with_cased(text[..start]) { return true }

  next = text[end..].chars.first() else return false
  if is_mark(next) { ends_with_cased(text[..end]) } else { kind_of(next) == :cased }
}

const max_char_bytes = 4

// Marks may follow the letter.
fn ends_with_cased(text: Str) -> Bool {
  (unmarked, _) = unicode.split_suffix_where(text, is_mark)
  unmarked.last_bytes(max_char_bytes).chars.last() is some(c) and kind_of(c) == :cased
}
