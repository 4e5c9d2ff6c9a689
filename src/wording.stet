// Reduces an error message to the words that stay the same from one run to the next.
import unicode
import ./letters { is_in_longer_word, is_word_char, split_at_breaks }
import ./numbers { is_joiner, lasting_words }
import ./patterns { Patterns }
import ./temporary_names { without_temporary_names }
import ./terminal_codes { without_terminal_codes }

// A message's lasting words, in lower case, sorted and with no repeats.
pub type Wording { pub readonly words: List<Text> }
  claim are_ascending(@words)

pub spec fn are_ascending(words: [Text]) -> Bool {
  every i in 0..words.size {
    every j in 0..i { words[j] < words[i] }
  }
}

pub fn Wording.of(message: Str, job_name: Str, ignored: Patterns) -> Wording {
  // Temporary and ignored names go first, since they may have the job's name in them.
  words_in(without_name(plain_text(message, ignored), unicode.lower(job_name)))
}

// This keeps the job's name, so it's the same in every job.
pub fn Wording.with_names(message: Str, ignored: Patterns) -> Wording {
  words_in(plain_text(message, ignored))
}

// Returns what `with_names` does, and whether `Wording.of` would find the job's name to drop.
pub fn read_in_job(message: Str, job_name: Str, ignored: Patterns) -> (Wording, Bool) {
  claim Wording.with_names(message, ignored) returns _
    and result.0.words == Wording.with_names(message, ignored).words

  text = plain_text(message, ignored)
  (words_in(text), without_name(text, unicode.lower(job_name)) != text)
}

fn words_in(text: Str) -> Wording {
  compounds = split_at_breaks(text)
    .flat_map(piece => unicode.split_where(piece, c => not is_word_char(c) and not is_joiner(c)))
  var words = compounds.flat_map(lasting_words)
  words.sort()
  words.dedup()
  Wording { words }
}

// The message in lower case, without its terminal codes, temporary names and ignored names.
fn plain_text(message: Str, ignored: Patterns) -> Text {
  // The lower case of Σ depends on the letters near it, so those names have to be gone by then.
  text = without_temporary_names(without_terminal_codes(message).lower_ascii())
  if ignored.is_empty() { unicode.lower(text) } else { unicode.lower(ignored.blank_out(text)) }
}

// Removes the name wherever it isn't part of a longer word.
fn without_name(message: Str, name: Str) -> Text {
  var kept = "", start = 0
  while not name.is_empty() and message[start..].find_bytes(name) is some(offset) {
    found = start + offset
    end = found + name.size
    kept.add(message[start..found])
    kept.add(if is_in_longer_word(message, found, end) { name } else { " " })
    start = end
  }

  kept + message[start..]
}
