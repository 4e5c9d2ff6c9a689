import ./sketches { farm }

fn clear_around(line: Str, night: Night) -> (Night?, Night?) {
  found = find_all(farm([line]))
  sighting = found.first_where(each => each.night == night) else panic("that run didn't fail")
  (sighting.clear_before, sighting.clear_after)
}

test "a pass or a later stage's failure is a clear night" {
  expect clear_around("..b..", 2) == (1, 3)
  expect clear_around(".cbbc.", 2) == (1, 4)
}

test "a run that's skipped, blocked or stopped no later isn't one" {
  other = each("-", "!", "a", "B")
  expect clear_around(".{other}b{other}.", 2) == (0, 4)
  expect clear_around("{other}b{other}", 1) == (none, none)
}

test "sightings are in order of night and then of job" {
  found = find_all(farm([".ab", "c-a"]))
  expect found.map(each => (each.night, each.job)) == [(0, 1), (1, 0), (2, 0), (2, 1)]
}
