// These take the name out wherever it can be. symptoms.tests checks when it's kept as a word
// anyway.
import ./patterns { no_patterns }
import ./wording { PlainMessage, words }

// What may touch a job's name, and whether that makes it part of a longer word.
table Touch       | text: Str         | keeps_name: Bool {
  nothing         | ""                | false
  dash            | "-"               | false
  dot             | "."               | false
  quote           | "’"               | false
  japanese        | "が"              | false
  lengthener      | "ー"              | false
  marked_japanese | "か\u{3099}"      | false
  ascii           | "x"               | true
  digit           | "7"               | true
  underscore      | "_"               | true
  cyrillic        | "Ы"               | true
  four_bytes      | "\u{10428}"       | true
  marked          | "u\u{308}\u{304}" | true
}

fn keeps_name(message: Str, job_name: Str) -> Bool {
  plain = PlainMessage.of(message, no_patterns)
  plain.wording_in_job(job_name, keeps_name: false) == plain.wording()
}

test "a job's name is taken out of a path, and not out of a longer word" {
  expect words("api-arm: /work/api-arm/out is full") == "full is out work"
  expect words("api-armor xapi-arm") == "api arm armor xapi"
  expect words("api-arm64") == "api arm" and words("test_api-arm") == "arm test_api"
}

test "a job's name is taken out in any case" { expect words("API-ARM crashed") == "crashed" }

test "a job's name is kept just where it's part of a longer word" (before: Touch, after: Touch) {
  name = each("api", "Тест", "cafe\u{301}", "試験", "試験a")
  expect keeps_name("no {before.text}{name}{after.text} left", name)
    == (before.keeps_name or after.keeps_name)
}

test "a mark on a job's last letter keeps the name if that letter has case" {
  expect keeps_name("no cafe\u{301}", "cafe") and keeps_name("no чаи\u{306}", "чаи")
  expect not keeps_name("no ビルト\u{3099}", "ビルト")
}
