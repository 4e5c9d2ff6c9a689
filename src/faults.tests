import ./sketches { farm, settings_with }

// Redraws a sketch, with each failed run replaced by the number of its fault.
fn numbered(sketch: Str) -> Text {
  lines: List<Text> = sketch.words().map(line => "{line}")
  var cells = lines.map(line => line.char_list().map(symbol => "{symbol}"))
  for position, fault in find_all(farm(lines), settings_with()) {
    for sighting in fault.history { cells[sighting.job][sighting.night] = "{position + 1}" }
  }

  cells.map(line => line.join("")).join(" ")
}

test "a fault outlasts runs that are skipped, blocked or stopped first" {
  expect numbered(".b-!b.") == ".1-!1."
  expect numbered(".baBb.") == ".1231."
}

test "an error that comes back after a cure is a new fault" {
  expect numbered("b.b") == "1.2"
  expect numbered("bcb") == "123"
}

test "one fault can hit several jobs, on different nights" {
  expect numbered(".bb. ..bb") == ".11. ..11"
  expect numbered("b--- ---b") == "1--- ---1"
}

test "a job on either side of a gap can show a cure, and a bystander can't" {
  expect numbered("b.- --b") == "1.- --2"
  expect numbered("b-- -.b") == "1-- -.2"
  expect numbered("b-- --b ...") == "1-- --1 ..."
}

test "a job that never runs again doesn't join two faults" {
  expect numbered("b..b b---") == "1..2 1---"
}

test "there's no cure while a job has the fault before and after" {
  expect numbered("b..b b-ab") == "1..1 1-21"
}

expect numbered(".-! ...") == ".-! ..."

test "faults that appear on the same night are ordered by stage and then by job" {
  expect numbered("..c ..B b.b") == "..4 ..2 1.3"
}
