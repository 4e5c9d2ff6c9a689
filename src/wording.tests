// The helpers and tables here also serve the tests of each kind of noise, which are beside the
// module that drops it.
import ./patterns { no_patterns }

fn wording_in_job(message: Str, job_name: Str, ignored: Patterns = no_patterns) -> Wording {
  PlainMessage.of(message, ignored).wording_in_job(job_name, keeps_name: false)
}

// These two drop the name of the job, which is api-arm.
pub fn words(message: Str) -> Text { wording_in_job(message, "api-arm").words.join(" ") }

pub fn words_ignoring(list: Str, message: Str) -> Text {
  wording_in_job(message, "api-arm", Patterns.parse([list])).words.join(" ")
}

pub table Piece | text: Str {
  own_name      | "api-arm"
  letters       | "XkQzp"
  digits        | "17"
  dash          | "-"
  dot           | "."
  underscore    | "_"
}

// None is a hex digit. One takes two bytes, one has a mark, and one gains a mark in lower case.
pub table Letter | text: Str {
  small          | "q"
  capital        | "Z"
  cyrillic       | "ж"
  marked         | "u\u{308}"
  dotted         | "İ"
}

// Words in alphabets that have no case. Some have a mark, or a letter that only modifies another.
pub table Caseless | text: Str {
  japanese         | "秒後にタイムアウトしました"
  lengthened       | "エラー"
  voiced           | "ヒ\u{3099}ルト\u{3099}"
  chinese          | "次"
  thai             | "ไม่ได้"
  hebrew           | "שגיאה"
}

// What may touch them: noise, and words in alphabets that have case.
pub table Neighbor | text: Str {
  number           | "30"
  marked_digit     | "3\u{fe0f}"
  unit             | "212µs"
  hash             | "3a9f0c2"
  letter_hash      | "fbadcae"
  address          | "0xdeadbeef"
  uuid             | "f47ac10b-abcd-4372-a567-0e02b2c3d479"
  month            | "March"
  pod              | "runner-xkqzp"
  accented         | "cafe\u{301}"
  cyrillic         | "Узел"
}

test "case, order, punctuation and repeats are forgotten" {
  expect words("No space: NO  space left!") == "left no space"
  expect words("‘Größe’ fehlt") == "fehlt größe"
}

test "no change of case, in a message or its job's name, changes a wording" (pieces: List<Piece>) {
  message = pieces.map(piece => piece.text).join("")
  expect wording_in_job(message.upper_ascii(), "api-ARM") == wording_in_job(message, "api-arm")
}

expect words(each("", "137", " ... ", "___", "\u{26a0}\u{fe0f}")) == ""

test "any message has a wording" (message: Text, job_name: Text) {
  expect wording_in_job(message, job_name).words.all(word => not word.is_empty())
}

test "messages that name different things have different wordings" {
  names = "feed face dead added facade cart größe कील काल".words().list()
  form = each("no NAME", "12 NAME 34", "NAME.py:12", "001_NAME", "test_NAME_2", "/src/NAME/1")
  expect Set.of(names.map(name => words(form.replace("NAME", name)))).size == names.size
}

test "a word keeps its vowel signs" { expect words("कील काल") == "काल कील" }

test "a word with no case is kept whole" (caseless: Caseless) {
  expect words(caseless.text) == caseless.text
}

test "text with no case is never dropped, whatever it's joined to" (
  before: List<Neighbor>,
  caseless: Caseless,
  after: List<Neighbor>,
) {
  message = (before.map(each => each.text) + [caseless.text] + after.map(each => each.text)).join(
    each("", "_", "-", ":", ".")
  )
  expect words(message).contains(caseless.text)
}

test "text with no case is read as if there were spaces around it" (
  pairs: List<(Neighbor, Caseless)>,
) {
  parts = pairs.flat_map(((neighbor, caseless)) => [neighbor.text, caseless.text])
  expect words(parts.join("")) == words(parts.join(" "))

  patterns = each("runner-*", "узел,caf*", "エラー,ไม*,*\u{3099}", "3*")
  expect words_ignoring(patterns, parts.join("")) == words_ignoring(patterns, parts.join(" "))
}

test "terminal codes and temporary names are dropped before the patterns are tried" {
  expect words_ignoring("runner-*", "no \u{1b}[1mrunner-\u{1b}[0mxkq") == "no"
  expect words_ignoring("tmp", "no {each("/tmp/", "/TMP/")}Xqzz/out") == "no out"
}

test "the job's name and the other noise are dropped after the patterns are tried" {
  expect words_ignoring("api-*,7-*,mon-*", "no api-arm-xkq 7-zip mon-ami") == "no"
  expect words_ignoring("worker", "API-ARM: worker17 lost 0x7f on Monday") == "lost on worker"
}

test "an ignored name counts as a space, whatever is beside it" {
  before = each("", "lost ", "ΟΔΟΣ:", "4372:", "a/..", "‘")
  after = each("", " lost", ":Σ", ":feed", "../a", "’")
  name = each("Runner-xkq", "runner-", "runner-7", "7_build", "api-arm_build", "узел.a_build")
  expect words_ignoring("runner-*,*_build", "{before}{name}{after}") == words("{before} {after}")
}

test "a pattern that matches nothing changes no wording" (pieces: List<Piece>) {
  message = "Größe /tmp/x/{pieces.map(piece => piece.text).join("")}"
  expect words_ignoring("runner-*", message) == words(message)
}
