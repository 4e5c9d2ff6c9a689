// Finds a job's name in one of its messages. Whether the name is noise there is for phrases.stet to
// decide.
import unicode
import ./letters { is_in_longer_word }

// Removes the name wherever it isn't part of a longer word. The message has to be in lower case.
pub fn without_name(message: Str, job_name: Str) -> Text {
  name = unicode.lower(job_name)
  var kept = "", start = 0
  while not name.is_empty() and message[start..].find_bytes(name) is some(offset) {
    found = start + offset
    end = found + name.size
    kept.add(message[start..found])
    kept.add(if is_in_longer_word(message, found, end) { name } else { " " })
    start = end
  }

  kept + message[start..]
}
