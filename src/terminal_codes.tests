import ./wording { words }

// What may be on either side of a link or a title, including the halves of other codes.
table Output | text: Str {
  word       | "disk"
  accented   | "prüfung"
  space      | " "
  temporary  | "/tmp/"
  own_name   | "api-arm"
  color      | "\u{1b}[1;31m"
  half_color | "\u{1b}[1"
  link       | "\u{1b}]8;;https://gcc.gnu.org/\u{7}"
  title      | "\u{1b}]0;root@host: ~\u{1b}\\"
  bell       | "\u{7}"
  terminator | "\u{1b}\\"
}

test "colors are dropped, even one that's cut short" {
  expect words("\u{1b}[1;31m\u{1b}[Kerror\u{1b}[0m: oops\u{1b}[") == "error oops"
}

test "the codes that tput and progress bars print are dropped" {
  expect words("\u{1b}[?25l\u{1b}[38:5:196m\u{1b}7error\u{1b}(B\u{1b}[m: oops") == "error oops"
}

test "no terminal code changes a wording" {
  start = each("[", "[0", "[1;31", "[38:5:196", "[?25", "[>4;2", "[2 ", "(", ")")
  expect words("no \u{1b}{start}{each("m", "B", "l", "@", "~")}space") == "no space"
}

test "no closed code changes a wording or what's shown, wherever it is and whatever it holds" (
  before: List<Output>,
  content: Text,
  after: List<Output>,
) {
  (start, end) = (before.map(each => each.text).join(""), after.map(each => each.text).join(""))
  inside = content.replace("\u{1b}", "").replace("\u{7}", "")
  message = "{start}\u{1b}]{inside}{each("\u{7}", "\u{1b}\\")}{end}"
  expect words(message) == words(start + end)
  expect without_terminal_codes(message) == without_terminal_codes(start + end)
}

test "what lies between two codes stays" (text: Text) {
  shown = text.replace("\u{1b}", "")
  code = "\u{1b}]8;;x{each("\u{7}", "\u{1b}\\")}"
  expect without_terminal_codes("{code}{shown}{code}") == shown
}

test "a code that isn't closed before the next ESC loses only its first two bytes" {
  next = each("", "\u{1b}", "\u{1b}[0m", "\u{1b}]0;title\u{7}")
  expect without_terminal_codes("no \u{1b}]0;disk{next}") == "no 0;disk"
  expect without_terminal_codes("\u{1b}[1\u{1b}]0;disk\u{1b}]\u{7} full\u{7}") == "0;disk full\u{7}"
}
