import ./sketches { farm, settings_with }

// Lists the covers, as in "1<2@3" when fault 1 was hidden behind fault 2 on night 3. A question
// mark follows one that isn't certain.
fn listed(lines: [Text]) -> Text {
  var words = List<Text>()
  for hidden, covers in find_all(faults.find_all(farm(lines), settings_with())) {
    for cover in covers {
      doubt = if cover.is_certain { "" } else { "?" }
      words.push("{hidden + 1}<{cover.stop.fault + 1}@{cover.stop.night}{doubt}")
    }
  }

  words.join(" ")
}

test "a fault that's seen before and after an earlier stage breaks was hidden" {
  expect listed([".caac."]) == "1<2@2 1<2@3"
}

test "a fault may have been hidden before it's first seen, or after it's last seen" {
  expect listed([".ac."]) == "2<1@1?"
  expect listed([".ca"]) == "1<2@2?"
}

test "faults can be hidden several deep" { expect listed(["abc"]) == "2<1@0? 3<1@0? 3<2@1?" }

test "nothing is hidden beyond a clear night, by another job's fault, or by a skipped run" {
  expect listed(["a.c.a"]) == ""
  expect listed(["c-!c", "aaaa"]) == ""
}

test "an error in the same stage hides a fault" { expect listed(["bBb"]) == "1<2@1 2<1@0? 2<1@2?" }

test "an error in the same stage is only a possible cover for its neighbors" {
  expect listed(["baB"]) == "1<2@1? 3<2@1?"
}

test "a cover isn't certain if a clear night separates it from one of the sightings" {
  expect listed(["b.ab", "b--b"]) == "1<2@2?"
}
