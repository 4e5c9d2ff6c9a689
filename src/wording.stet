// Reduces an error message to the words that stay the same from one run to the next.
import unicode
import ./job_names { has_name, without_name }
import ./letters { is_word_char, split_at_breaks }
import ./numbers { is_joiner, lasting_words }
import ./patterns { Patterns }
import ./temporary_names { without_temporary_names }
import ./terminal_codes { without_terminal_codes }

// A message's lasting words, in lower case, sorted and with no repeats.
pub type Wording { pub readonly words: List<Text> }
  claim are_ascending(@words)

pub spec fn are_ascending(words: [Text]) -> Bool {
  every i in 0..words.size {
    every j in 0..i { words[j] < words[i] }
  }
}

// A message in lower case, without its terminal codes, temporary names and ignored names. Those go
// before the job's name does, since they may have it in them.
pub type PlainMessage { text: Text }

pub fn PlainMessage.of(message: Str, ignored: Patterns) -> PlainMessage {
  // The lower case of Σ depends on the letters near it, so those names have to be gone by then.
  text = without_temporary_names(without_terminal_codes(message).lower_ascii())
  PlainMessage {
    text: if ignored.is_empty() {
      unicode.lower(text)
    } else {
      unicode.lower(ignored.blank_out(text))
    },
  }
}

pub fn PlainMessage.wording_in_job(self, job_name: Str, keeps_name: Bool) -> Wording {
  if keeps_name {
    @wording()
  } else {
    PlainMessage { text: without_name(@text, job_name) }.wording()
  }
}

pub fn PlainMessage.names_job(self, job_name: Str) -> Bool { has_name(@text, job_name) }

pub fn PlainMessage.wording(self) -> Wording {
  compounds = split_at_breaks(@text)
    .flat_map(piece => unicode.split_where(piece, c => not is_word_char(c) and not is_joiner(c)))
  var words = compounds.flat_map(lasting_words)
  words.sort()
  words.dedup()
  Wording { words }
}
