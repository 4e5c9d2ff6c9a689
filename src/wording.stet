// Reduces an error message to the words that stay the same from one run to the next.
import unicode

// A message's lasting words, in lower case, sorted and with no repeats.
pub type Wording { pub readonly words: List<Text> }

pub fn Wording.of(message: Str, job_name: Str) -> Wording {
  // Temporary names go first, since they may have the job's name in them.
  plain = without_temporary_names(unicode.lower(without_colors(message)))
  text = without_name(plain, unicode.lower(job_name))
  var words = unicode.split_where(text, c => not is_word_char(c)).filter_map(lasting_part)
  words.sort()
  words.dedup()
  Wording { words }
}

// This keeps the job's name, so it's the same in every job.
pub fn Wording.with_names(message: Str) -> Wording { Wording.of(message, job_name: "") }

fn is_word_char(c: Char) -> Bool { unicode.is_letter(c) or c.is_digit() or c == '_' }

const calendar_words = Set.of(
  "mon tue wed thu fri sat sun jan feb mar apr may jun jul aug sep oct nov dec".words()
    .map(word => "{word}")
)

// The shortest part of a UUID has this many digits, and they may all be letters.
const min_hex_digits = 4

// Drops numbers, hashes and dates, and keeps a name such as worker17 without its digits.
fn lasting_part(word: Str) -> Text? {
  is_number = (try word.get(0)).is_digit()
  is_hash = word.size >= min_hex_digits and word.bytes.all(byte => byte.to_digit(16) is not none)
  if is_number or is_hash or calendar_words.has(word) { return none }
  unicode.split_where(word, c => c.is_digit()).join("")
}

const color_settings = ascii_set("0123456789;")

// Removes terminal codes such as ESC[1;31m, which would otherwise run into the next word.
pub fn without_colors(message: Str) -> Text {
  without_marked(message, "\u{1b}[", rest => {
    end = rest.skip(0, color_settings)
    if rest.get(end) is some(byte) and byte.is_letter() { end + 1 } else { end }
  })
}

const file_name_bytes = ascii_set_where(c => c.is_letter() or c.is_digit() or c is '_' | '-' | '.')

// Removes /tmp/ and the name after it, which is usually random.
fn without_temporary_names(message: Str) -> Text {
  without_marked(message, "/tmp/", rest => rest.skip(0, file_name_bytes))
}

// Removes each marker, along with as many of the bytes after it as `size_of` says.
fn without_marked(message: Str, marker: Str, size_of: fn(Str) -> Int) -> Text {
  var kept = ""
  for position, piece in message.split_text(marker).list() {
    kept.add(if position == 0 { piece } else { piece[size_of(piece)..] })
  }

  kept
}

// Removes the name wherever it isn't part of a longer word.
fn without_name(message: Str, name: Str) -> Text {
  var kept = "", start = 0
  while not name.is_empty() and message[start..].find_bytes(name) is some(offset) {
    found = start + offset
    end = found + name.size
    is_in_word = is_word_byte(message.get(found - 1)) or is_word_byte(message.get(end))
    kept.add(message[start..found])
    kept.add(if is_in_word { name } else { " " })
    start = end
  }

  kept + message[start..]
}

fn is_word_byte(neighbor: u8?) -> Bool {
  neighbor is some(byte) and (byte.is_letter() or byte.is_digit() or byte == '_')
}
