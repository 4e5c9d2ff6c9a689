// Finds a job's name in one of its messages. Whether the name is noise there is for phrases.stet to
// decide.
import unicode
import ./letters { is_in_longer_word }

// These two take a message in lower case.
pub fn has_name(message: Str, job_name: Str) -> Bool {
  find_name(message, unicode.lower(job_name), 0) is not none
}

pub fn without_name(message: Str, job_name: Str) -> Text {
  name = unicode.lower(job_name)
  var kept = "", start = 0
  while find_name(message, name, start) is some(found) {
    kept.add(message[start..found])
    kept.add(" ")
    start = found + name.size
  }

  kept + message[start..]
}

// The next place where the name isn't part of a longer word.
fn find_name(message: Str, name: Str, from: Int) -> Int? {
  var start = from
  while not name.is_empty() and message[start..].find_bytes(name) is some(offset) {
    found = start + offset
    start = found + name.size
    if not is_in_longer_word(message, found, start) { return found }
  }

  none
}
