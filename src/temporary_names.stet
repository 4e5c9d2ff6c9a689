// Removes /tmp/ and the name after it, which is usually random.
import ./letters { is_name_char, leading_name }

pub fn without_temporary_names(message: Str) -> Text {
  var kept = ""
  for position, piece in message.split_text("/tmp/").list() {
    if position == 0 {
      kept.add(piece)
      continue
    }

    // If the name ends at a break, the next word mustn't run into the one before /tmp/.
    after = piece[leading_name(piece).size..]
    if after.chars.first() is some(c) and is_name_char(c) { kept.add(" ") }
    kept.add(after)
  }

  kept
}
