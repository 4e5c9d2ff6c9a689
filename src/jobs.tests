test "runs are kept in order, with one for each night" {
  var job = Job("api")
  for night in [5, 2, 9] { expect job.add(Run { night, outcome: :passed }) }

  expect not job.add(Run { night: each(2, 5, 9), outcome: :skipped })
  expect job.runs.map(run => run.night) == [2, 5, 9]
}

test "a failed run gets past only the stages before its error" {
  run = Run { night: 1, outcome: :failed(1, "no space left") }
  expect run.gets_past(0) and not run.gets_past(1) and not run.gets_past(2)
}

expect Run { night: 1, outcome: :passed }.gets_past(each(0..3))
expect not Run { night: 1, outcome: each(:skipped, :blocked) }.gets_past(each(0..3))
