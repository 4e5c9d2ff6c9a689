import ./wording { Letter, words }

// The ways that a message may write a random number.
fn spellings(id: u64) -> List<Text> {
  hex = id.hex(16)
  uuid = "{hex[8..]}-{hex[12..]}-4{hex[13..]}-a{hex[..3]}-{hex[4..]}"
  ["{id}", "0x{id.hex(1)}", hex, hex[9..], "g{hex[9..]}", uuid]
}

test "numbers, addresses, hashes and dates are dropped" {
  noise = each(
    "30",
    "1.5s",
    "1_000",
    "fbadcae",
    "20270301T0214_a3f9c2",
    "0x7ffe12ab",
    "10.0.3.17:5432",
    "c0ffee1",
    "f47ac10b-abcd-4372-a567-0e02b2c3d479",
    "2027-03-01T02:14:09Z",
    "Mon Mar 1 02:14:09 2027",
  )

  expect words("lost {noise} at {noise}") == "at lost"
}

test "no number, address, hash or UUID changes a wording, wherever it is" (id: u64) {
  for form in ["no ID", "no build_ID", "no ID_build", "no a_ID_b", "no x-ID.log", "no /x/ID:12"] {
    for at, spelling in spellings(id) {
      expect words(form.replace("ID", spelling))
        == words(form.replace("ID", spellings(0xabcd_efab_cdef_abcd)[at]))
    }
  }
}

test "a short word isn't taken for a hash" { expect words("bad add") == "add bad" }

test "a word isn't taken for a hash just because it's spelled with a to f" {
  expect words("02:14:09 facade: feed dead") == "dead facade feed"
}

test "a name keeps its letters" {
  expect words("worker17 failed test_sha256_pad") == "failed test_sha_pad worker"
}

test "a hash or an address is dropped from a name" {
  expect words("build_a3f9c2e obj_0x7ffe12ab v1.2-14-g3fa9c2e") == "build_ obj_ v"
}

test "a name isn't taken for a number just because it starts with a digit" {
  expect words("2fa_login 001_create_users") == "_create_users fa_login"
}

test "a date is dropped if it's written in full" {
  expect words("expired on Monday, 1 March 2027, 11:59 PM") == "expired on"
}

test "no weekday or month is a word, in full or cut short" {
  days = "Monday Tuesday Wednesday Thursday Friday Saturday Sunday"
  months = "January February March April May June July August September October November December"
  for name in "{days} {months}".words() { expect words("{name} 1st, {name[..3]} 1") == "" }
}

test "after a number, eight or more letters are a word, and fewer are its unit" (
  number: u32,
  drawn: [Letter; 12],
) {
  count = each(0..=12)
  name = drawn[..count].map(letter => letter.text).join("")
  form = each("no NAME", "no x-NAME.sql", "no /db/NAME:12", "no 移行NAMEが失敗")
  expect words(form.replace("NAME", "{number}{name}"))
    == words(form.replace("NAME", if count >= 8 { name } else { "0" }))
}

test "a hash, an address, a date or an id is dropped even if it has many letters in a row" {
  noise = each(
    "1deadbeef",
    "0xdeadbeef",
    "0XFFFFFFFFUL",
    "25December",
    "1stSeptember",
    "22ndJanuary",
    "23rdFebruary",
    "04thWednesday",
    "30seconds",
    "7zip",
    "01ARZ3NDEKTSV4RRFFQ69G5FAV",
    "01ARZNDEKTSVRRFFQ69G5FAV",
  )

  expect words("lost {noise}") == "lost"
}

test "a word after a number is kept if it only begins like an address or a date" {
  expect words("0XmlParser 1MarchingCubes 2StopSeptember")
    == "marchingcubes stopseptember xmlparser"
}
