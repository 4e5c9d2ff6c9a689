import ./patterns { no_patterns }

pub fn words(message: Str) -> Text { Wording.of(message, "api-arm", no_patterns).words.join(" ") }

test "case, order, punctuation and repeats are forgotten" {
  expect words("No space: NO  space left!") == "left no space"
  expect words("‘Größe’ fehlt") == "fehlt größe"
}

test "numbers, addresses, hashes and dates are dropped" {
  noise = each(
    "30",
    "1.5s",
    "1_000",
    "fbadcae",
    "20270301T0214_a3f9c2",
    "0x7ffe12ab",
    "10.0.3.17:5432",
    "c0ffee1",
    "f47ac10b-abcd-4372-a567-0e02b2c3d479",
    "2027-03-01T02:14:09Z",
    "Mon Mar 1 02:14:09 2027",
  )

  expect words("lost {noise} at {noise}") == "at lost"
}

test "a short word isn't taken for a hash" { expect words("bad add") == "add bad" }

test "a name keeps its letters" {
  expect words("worker17 failed test_sha256_pad") == "failed test_sha_pad worker"
}

test "the job's own name is dropped, unless it's part of a word" {
  expect words("api-arm: /work/api-arm/out is full") == "full is out work"
  expect words("api-armor xapi-arm") == "api arm armor xapi"
  expect words("api-arm64") == "api arm" and words("test_api-arm") == "arm test_api"
}

expect words(each("", "137", " ... ", "___", "\u{26a0}\u{fe0f}")) == ""

test "any message has a wording" (message: Text, job_name: Text) {
  expect Wording.of(message, job_name, no_patterns).words.all(word => not word.is_empty())
}

test "the job's own name is dropped in any case" { expect words("API-ARM crashed") == "crashed" }

pub table Piece | text: Str {
  own_name      | "api-arm"
  letters       | "XkQzp"
  digits        | "17"
  dash          | "-"
  dot           | "."
  underscore    | "_"
}

test "no change of case, in a message or its job's name, changes a wording" (pieces: List<Piece>) {
  message = pieces.map(piece => piece.text).join("")
  expect Wording.of(message.upper_ascii(), "api-ARM", no_patterns)
    == Wording.of(message, "api-arm", no_patterns)
}

test "a word isn't taken for a hash just because it's spelled with a to f" {
  expect words("02:14:09 facade: feed dead") == "dead facade feed"
}

test "a name isn't taken for a number just because it starts with a digit" {
  expect words("2fa_login 001_create_users") == "_create_users fa_login"
}

test "a word keeps its vowel signs" { expect words("कील काल") == "काल कील" }

test "messages that name different things have different wordings" {
  names = "feed face dead added facade cart größe कील काल".words().list()
  form = each("no NAME", "12 NAME 34", "NAME.py:12", "001_NAME", "test_NAME_2", "/src/NAME/1")
  expect Set.of(names.map(name => words(form.replace("NAME", name)))).size == names.size
}

test "a hash or an address is dropped from a name" {
  expect words("build_a3f9c2e obj_0x7ffe12ab v1.2-14-g3fa9c2e") == "build_ obj_ v"
}

test "a date is dropped if it's written in full" {
  expect words("expired on Monday, 1 March 2027, 11:59 PM") == "expired on"
}

// The ways that a message may write a random number.
fn spellings(id: u64) -> List<Text> {
  hex = id.hex(16)
  uuid = "{hex[8..]}-{hex[12..]}-4{hex[13..]}-a{hex[..3]}-{hex[4..]}"
  ["{id}", "0x{id.hex(1)}", hex, hex[9..], "g{hex[9..]}", uuid]
}

test "no number, address, hash or UUID changes a wording, wherever it is" (id: u64) {
  for form in ["no ID", "no build_ID", "no ID_build", "no a_ID_b", "no x-ID.log", "no /x/ID:12"] {
    for at, spelling in spellings(id) {
      expect words(form.replace("ID", spelling))
        == words(form.replace("ID", spellings(0xabcd_efab_cdef_abcd)[at]))
    }
  }
}

test "no weekday or month is a word, in full or cut short" {
  days = "Monday Tuesday Wednesday Thursday Friday Saturday Sunday"
  months = "January February March April May June July August September October November December"
  for name in "{days} {months}".words() { expect words("{name} 1st, {name[..3]} 1") == "" }
}

pub fn words_ignoring(list: Str, message: Str) -> Text {
  Wording.of(message, "api-arm", Patterns.parse([list])).words.join(" ")
}

test "terminal codes and temporary names are dropped before the patterns are tried" {
  expect words_ignoring("runner-*", "no \u{1b}[1mrunner-\u{1b}[0mxkq") == "no"
  expect words_ignoring("tmp", "no {each("/tmp/", "/TMP/")}Xqzz/out") == "no out"
}

test "the job's name and the other noise are dropped after the patterns are tried" {
  expect words_ignoring("api-*,7-*,mon-*", "no api-arm-xkq 7-zip mon-ami") == "no"
  expect words_ignoring("worker", "API-ARM: worker17 lost 0x7f on Monday") == "lost on worker"
}

test "an ignored name counts as a space, whatever is beside it" {
  before = each("", "lost ", "ΟΔΟΣ:", "4372:", "a/..", "‘")
  after = each("", " lost", ":Σ", ":feed", "../a", "’")
  name = each("Runner-xkq", "runner-", "runner-7", "7_build", "api-arm_build", "узел.a_build")
  expect words_ignoring("runner-*,*_build", "{before}{name}{after}") == words("{before} {after}")
}

test "a pattern that matches nothing changes no wording" (pieces: List<Piece>) {
  message = "Größe /tmp/x/{pieces.map(piece => piece.text).join("")}"
  expect words_ignoring("runner-*", message) == words(message)
}

// Words in alphabets that have no case. Some have a mark, or a letter that only modifies another.
pub table Caseless | text: Str {
  japanese         | "秒後にタイムアウトしました"
  lengthened       | "エラー"
  voiced           | "ヒ\u{3099}ルト\u{3099}"
  chinese          | "次"
  thai             | "ไม่ได้"
  hebrew           | "שגיאה"
}

// What may touch them: noise, and words in alphabets that have case.
pub table Neighbor | text: Str {
  number           | "30"
  marked_digit     | "3\u{fe0f}"
  unit             | "212µs"
  hash             | "3a9f0c2"
  letter_hash      | "fbadcae"
  address          | "0xdeadbeef"
  uuid             | "f47ac10b-abcd-4372-a567-0e02b2c3d479"
  month            | "March"
  pod              | "runner-xkqzp"
  accented         | "cafe\u{301}"
  cyrillic         | "Узел"
}

test "text with no case is never dropped, whatever it's joined to" (
  before: List<Neighbor>,
  caseless: Caseless,
  after: List<Neighbor>,
) {
  message = (before.map(each => each.text) + [caseless.text] + after.map(each => each.text)).join(
    each("", "_", "-", ":", ".")
  )
  expect words(message).contains(caseless.text)
}

test "text with no case is read as if there were spaces around it" (
  pairs: List<(Neighbor, Caseless)>,
) {
  parts = pairs.flat_map(((neighbor, caseless)) => [neighbor.text, caseless.text])
  expect words(parts.join("")) == words(parts.join(" "))

  patterns = each("runner-*", "узел,caf*", "エラー,ไม*,*\u{3099}", "3*")
  expect words_ignoring(patterns, parts.join("")) == words_ignoring(patterns, parts.join(" "))
}

test "a word with no case is kept whole" (caseless: Caseless) {
  expect words(caseless.text) == caseless.text
}

// None is a hex digit. One takes two bytes, one has a mark, and one gains a mark in lower case.
pub table Letter | text: Str {
  small          | "q"
  capital        | "Z"
  cyrillic       | "ж"
  marked         | "u\u{308}"
  dotted         | "İ"
}

test "after a number, eight or more letters are a word, and fewer are its unit" (
  number: u32,
  drawn: [Letter; 12],
) {
  count = each(0..=12)
  name = drawn[..count].map(letter => letter.text).join("")
  form = each("no NAME", "no x-NAME.sql", "no /db/NAME:12", "no 移行NAMEが失敗")
  expect words(form.replace("NAME", "{number}{name}"))
    == words(form.replace("NAME", if count >= 8 { name } else { "0" }))
}

test "a hash, an address, a date or an id is dropped even if it has many letters in a row" {
  noise = each(
    "1deadbeef",
    "0xdeadbeef",
    "0XFFFFFFFFUL",
    "25December",
    "1stSeptember",
    "22ndJanuary",
    "23rdFebruary",
    "04thWednesday",
    "30seconds",
    "7zip",
    "01ARZ3NDEKTSV4RRFFQ69G5FAV",
    "01ARZNDEKTSVRRFFQ69G5FAV",
  )

  expect words("lost {noise}") == "lost"
}

test "a word after a number is kept if it only begins like an address or a date" {
  expect words("0XmlParser 1MarchingCubes 2StopSeptember")
    == "marchingcubes stopseptember xmlparser"
}

// What may touch a job's name, and whether that makes it part of a longer word.
table Touch       | text: Str         | keeps_name: Bool {
  nothing         | ""                | false
  dash            | "-"               | false
  dot             | "."               | false
  quote           | "’"               | false
  japanese        | "が"              | false
  lengthener      | "ー"              | false
  marked_japanese | "か\u{3099}"      | false
  ascii           | "x"               | true
  digit           | "7"               | true
  underscore      | "_"               | true
  cyrillic        | "Ы"               | true
  four_bytes      | "\u{10428}"       | true
  marked          | "u\u{308}\u{304}" | true
}

fn keeps_name(message: Str, job_name: Str) -> Bool {
  Wording.of(message, job_name, no_patterns) == Wording.with_names(message, no_patterns)
}

test "a job's name is kept just where it's part of a longer word" (before: Touch, after: Touch) {
  name = each("api", "Тест", "cafe\u{301}", "試験", "試験a")
  expect keeps_name("no {before.text}{name}{after.text} left", name)
    == (before.keeps_name or after.keeps_name)
}

test "a mark on a job's last letter keeps the name if that letter has case" {
  expect keeps_name("no cafe\u{301}", "cafe") and keeps_name("no чаи\u{306}", "чаи")
  expect not keeps_name("no ビルト\u{3099}", "ビルト")
}
