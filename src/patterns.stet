// The names that a farm says are noise in its messages, such as runner-*.
import glob
import unicode
import ./letters { is_name_char, leading_name }
import ./settings { InvalidSetting }

// Each pattern is folded to one case.
pub type Patterns { folded: List<Text> }

// Reads any number of lists such as "runner-*, cet".
pub fn Patterns.parse(lists: [Text]) -> Patterns {
  var folded = List<Text>()
  for list in lists {
    for pattern in list.split(',').map(piece => piece.trim()) {
      if pattern.is_empty() { fail InvalidSetting.empty_pattern }
      if not pattern.chars.all(c => c == '*' or is_name_char(c)) { fail InvalidSetting.bad_pattern }

      folded.push(fold_case(pattern))
    }
  }

  Patterns { folded }
}

pub const no_patterns = Patterns { folded: [] }

pub fn Patterns.is_empty(self) -> Bool { @folded.is_empty() }

// Puts a space in place of each name that a pattern matches.
pub fn Patterns.blank_out(self, message: Str) -> Text {
  var kept = "", rest = message
  while not rest.is_empty() {
    // A name neither begins nor ends with a dot.
    (gap, after_gap) = unicode.split_prefix_where(rest, c => c == '.' or not is_name_char(c))
    name = leading_name(after_gap).trim_chars(".")
    kept.add(gap)
    kept.add(if @matches(name) { " " } else { name })
    rest = after_gap[name.size..]
  }

  kept
}

fn Patterns.matches(self, name: Str) -> Bool {
  // `parse` refuses ? and \, so * is the only character that's special here.
  key = fold_case(name)
  not name.is_empty() and @folded.any(pattern => glob.matches_wildcard(pattern, key))
}

pub proof fn order_makes_no_difference(a: Patterns, b: Patterns, name: Str) {
  require is_permutation(a.folded, b.folded)
  claim a.matches(name) == b.matches(name)
}

// Lower case alone has two forms of Σ, and would take the one before a * for the end of a word.
fn fold_case(text: Str) -> Text { unicode.fold_simple(unicode.lower(text)) }
