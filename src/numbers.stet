// Tells numbers, hashes and dates from the words that stay the same from one run to the next. All
// the text here is in lower case.
import unicode

// Drops the numbers, hashes and dates from a word, or from several that are joined.
pub fn lasting_words(compound: Str) -> List<Text> {
  // "feed" is a word by itself, and hex in 4372-feed.
  min_digits = if has_digit(compound) { min_hex_digits } else { min_hash_digits }
  unicode.split_where(compound, is_joiner).filter_map(word => {
    if is_hex(word, min_digits) or calendar_words.has(word) { return none }
    if is_number(word) { word_after_digits(word) } else { lasting_part(word) }
  })
}

// These join the parts of a UUID or a network address.
pub fn is_joiner(c: Char) -> Bool { c is '-' | ':' }

const calendar_names = """
  monday tuesday wednesday thursday friday saturday sunday am pm
  january february march april may june july august september october november december
  """

const calendar_words = Set.of(
  calendar_names.words().map(name => "{name}")
    + calendar_names.words().map(name => "{name.first_bytes(3)}")
)

// The shortest part of a UUID has this many digits, and they may all be letters.
const min_hex_digits = 4

// Git shortens a hash to this many digits. Hardly any word that long is spelled with only a to f.
const min_hash_digits = 7

fn is_hex(word: Str, min_digits: Int) -> Bool {
  word.size >= min_digits and word.bytes.all(byte => byte.to_digit(16) is not none)
}

fn has_digit(text: Str) -> Bool { text.bytes.any(byte => byte.is_digit()) }

// 30s and 20270301_a3f9 count as numbers, but 2fa_login is a name.
fn is_number(word: Str) -> Bool {
  word.split('_').all(part => {
    (part.get(0) is some(first) and first.is_digit())
      or (is_hex(part, min_hex_digits) and has_digit(part))
  })
}

// Fewer letters than this after a number are taken for its unit, as in 30seconds.
const min_letters_after_digits = 8

// Keeps the letters of 001createusers, but not those of 0xdeadbeef or 25december.
fn word_after_digits(number: Str) -> Text? {
  (_, rest) = unicode.split_prefix_where(number, c => c.is_digit())
  if has_digit(rest) or rest.has('_') { return none }
  if rest.char_list().count(unicode.is_letter) < min_letters_after_digits { return none }

  is_address =
    number.starts_with("0x") and is_hex(number[2..].first_bytes(min_hex_digits), min_hex_digits)
  is_date = ["", "st", "nd", "rd", "th"].any(ending => calendar_words.has(rest.trim_prefix(ending)))
  if is_address or is_date { none } else { rest }
}

// Keeps a name such as worker17 or build_a3f9c2e without its digits and ids, if any letter is left.
fn lasting_part(name: Str) -> Text? {
  without_ids = name.split('_').map(part => if is_id(part) { "" } else { part }).join("_")
  if unicode.trim_where(without_ids, c => not unicode.is_letter(c)).is_empty() { return none }
  unicode.split_where(without_ids, c => c.is_digit()).join("")
}

// An address or a hash. `git describe` puts a g before its hash.
fn is_id(part: Str) -> Bool {
  part.starts_with("0x") or is_hex(part.trim_prefix("g"), min_hash_digits)
}
