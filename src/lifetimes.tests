import ./sketches { farm, settings_with }

// The first fault in the second stage.
fn fault_b(lines: [Text]) -> Fault {
  found = faults.find_all(farm(lines), settings_with())
  found.first_where(fault => fault.stage() == 1) else panic("the sketch has no b")
}

test "a fault may have been there on any night between its clear ones" {
  expect possible(fault_b([".bb."])) == Bounds { clear_before: 0, clear_after: 3 }
  expect possible(fault_b(["..a-b!ac."])) == Bounds { clear_before: 1, clear_after: 7 }
  expect possible(fault_b(["ab-"])) == Bounds { clear_before: none, clear_after: none }
}

test "the possible nights allow for every job, and the likely ones follow the best observed" {
  fault = fault_b(["...b...", ".aab--.", "......."])
  expect possible(fault) == Bounds { clear_before: 0, clear_after: 6 }
  expect likely(fault) == Bounds { clear_before: 2, clear_after: 4 }
}

test "a job that passed while the fault was there doesn't narrow its likely nights" {
  expect likely(fault_b([".-bbb-.", "...b..."])) == Bounds { clear_before: 0, clear_after: 6 }
}

test "a fault is fixed once every job that it hit has got past its stage" {
  expect status(fault_b(["b.-", "b-c"]), each(false, true), awaits_a_job: false) == :fixed
  expect status(fault_b(["b..", each("b--", "b!!", "baa")]), each(false, true), awaits_a_job: true)
    == :probably_fixed
}

test "no other run is a cure" {
  fault = fault_b([each("bb-", "bb!", "bba", "bbB"), "b..", "..."])
  expect status(fault, false, awaits_a_job: true) == :open
  expect status(fault, true, awaits_a_job: true) == :hidden
}

test "a fault that isn't fixed is closed once it awaits no job" {
  fault = fault_b([each("b--", "baa", "bbb"), each("b..", "...")])
  expect status(fault, each(false, true), awaits_a_job: false) == :closed
}
