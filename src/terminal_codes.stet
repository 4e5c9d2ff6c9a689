// Removes the codes that a message has for a terminal, such as its colors, links and titles.

// Codes such as ESC[1;31m and ESC(B would otherwise run into the next word.
pub fn without_terminal_codes(message: Str) -> Text {
  // Links and titles go first, so that one in the middle of another code doesn't cut that short.
  var kept = ""
  for position, piece in without_closed_codes(message).split('\u{1b}').list() {
    kept.add(if position == 0 { piece } else { after_code(piece) })
  }

  kept
}

// In a code, these come before the one byte that ends it (ECMA-48).
const after_bracket = ascii_set_where(c => c is ' '..='?')
const after_escape = ascii_set_where(c => c is ' '..='/')

// Takes the text that follows an ESC.
fn after_code(text: Str) -> Str {
  end = if text.starts_with("[") { text.skip(1, after_bracket) } else { text.skip(0, after_escape) }
  if text.get(end) is some('0'..='~') { text[end + 1..] } else { text[end..] }
}

const opening: Str = "\u{1b}]"

// Removes links and titles. One that isn't closed stays, since nothing says where it ends, and
// `after_code` then takes its opening for a whole code.
fn without_closed_codes(message: Str) -> Text {
  var kept = "", rest = message
  while rest.find_bytes(opening) is some(start) {
    inside = start + opening.size
    if after_closing(rest[inside..]) is some(after) {
      kept.add(rest[..start])
      rest = after
    } else {
      kept.add(rest[..inside])
      rest = rest[inside..]
    }
  }

  kept + rest
}

const bell_or_escape = ascii_set("\u{7}\u{1b}")

// A link or a title is closed by BEL or ESC\, unless another ESC comes first.
fn after_closing(text: Str) -> Str? {
  closing = text[(try text.find_in(bell_or_escape))..]
  closing.strip_prefix("\u{7}") else closing.strip_prefix("\u{1b}\\")
}
