fn blanked(list: Str, message: Str) -> Text { Patterns.parse([list]).blank_out(message) }

test "a pattern has to match a whole name" {
  expect blanked("cet", "cet,facet,cets,cet-1,a.cet,cet_") == " ,facet,cets,cet-1,a.cet,cet_"
}

test "a star stands for any characters or none" {
  expect blanked("runner-*", "runner-x.y_2/runner-/runner/my-runner-x") == " / /runner/my-runner-x"
  expect blanked("a*b*a", "aba,a-b-b.a,aa,abab") == " , ,aa,abab"
}

test "the dots at its ends aren't part of a name" {
  expect blanked("cet", "..cet... cet.") == ".. ...  ."
  expect blanked("*", "a.b, ... (") == " , ... ("
  expect blanked("cet.,.cet", "cet. .cet") == "cet. .cet"
}

test "a name can be in any alphabet, with its marks" {
  expect blanked("क*ल", "कील,काल,कीला") == " , ,कीला"
  expect blanked("cafe", "cafe\u{301}‘cafe’") == "cafe\u{301}‘ ’"
}

test "case doesn't matter, in a pattern or a name" {
  (pattern, name) = each(
    ("*_BUILD", "Api_build"),
    ("узел-*", "УЗЕЛ-юг"),
    ("ΚΟΣ*", "κοσμος"),
    ("*Σ", "κοσμος"),
    ("İz*", "İZMIR"),
  )

  expect blanked(pattern, name) == " "
}

test "spaces around a pattern are dropped, and every list counts" {
  expect Patterns.parse([" a , b", "c "]).blank_out("a/b/c/d") == " / / /d"
}

expect Patterns.parse([each("", " ", "a,", ",a", "a, ,b")]) fails :empty_pattern

expect Patterns.parse([
  "a,{each("/var/*", "a b", "a?", "a\\b", "[ab]", "a:b", "‘a’")}",
]) fails :bad_pattern

table Symbol | char: Char {
  small      | 'é'
  capital    | 'É'
  other      | 'x'
  dash       | '-'
  dot        | '.'
  star       | '*'  // In a message, this is between names.
}

type Symbols = List<Symbol> where 1 <= it.size <= 5

fn spelled(symbols: [Symbol]) -> Text { symbols.map(symbol => "{symbol.char}").join("") }

fn fits(pattern: [Symbol], name: [Symbol]) -> Bool {
  first = pattern.first() else return name.is_empty()
  if first == :star and fits(pattern[1..], name) { return true }
  next = name.first() else return false
  if first == :star { return fits(pattern, name[1..]) }
  (first == next or (first is :small | :capital and next is :small | :capital))
    and fits(pattern[1..], name[1..])
}

fn model_blanked(patterns: [Symbols], stretch: [Symbol]) -> Text {
  start = stretch.find_where(symbol => symbol != :dot) else return spelled(stretch)
  last = stretch.find_last_where(symbol => symbol != :dot) else return spelled(stretch)
  if not patterns.any(pattern => fits(pattern, stretch[start..last + 1])) {
    return spelled(stretch)
  }

  "{spelled(stretch[..start])} {spelled(stretch[last + 1..])}"
}

test "names are blanked out as in a plain model, whatever the patterns' order" (
  patterns: List<Symbols>,
  parts: List<Symbols>,
) {
  message = parts.flat_map(part => part + [Symbol.star])
  expected = message
    .split_where(symbol => symbol == :star)
    .map(stretch => model_blanked(patterns, stretch))
    .join("*")

  lists = patterns.map(pattern => spelled(pattern))
  for ordered in [lists, lists.reversed(), lists.sorted()] {
    expect Patterns.parse(ordered).blank_out(spelled(message)) == expected
  }
}
