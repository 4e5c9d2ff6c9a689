import ./jobs { Job, Run }
import ./sketches { farm }
import ./stages { Stages }

fn rendered(jobs: [Job]) -> Text {
  render(Report.of(jobs, Stages.parse("fetch,build,test"), 80))
}

// The report on a job that fails with each message in turn.
fn rendered_errors(messages: [Text]) -> Text {
  var job = Job("api")
  for night, message in messages { _ = job.add(Run { night, outcome: :failed(1, message) }) }
  rendered([job])
}

expect rendered([]) == "No faults in 0 runs of 0 jobs.\n"
expect rendered(farm([".-!"])) == "No faults in 3 runs of 1 job.\n"

test "a long list of jobs is cut short" {
  expect rendered(farm(["a", "a", "a", "a", "a"]))
    .contains("5 runs of job0, job1, job2, and 2 more\n")
}

test "nights with many gaps are counted" {
  expect rendered(farm(["aa-a-a"])).contains(" 1970-01-01 to 1970-01-02, 1970-01-04, 1970-01-06, ")
  expect rendered(farm(["aa-a-a-a", "a"])).contains(" 5 nights from 1970-01-01 to 1970-01-08, ")
}

test "a cover in the same stage is marked" {
  expect rendered(farm(["bBb"])).contains("  hidden         behind F2 (same stage) on 1970-01-02")
}

test "each wording is shown once" {
  long = "could not download the package index from mirror"
  expect rendered_errors(["{long} oslo 1", "{long} oslo 2", "{long} lima 3"])
    .contains("build: {long} oslo 1\n    also worded    {long} lima 3\n    seen")
}

test "a message takes one line, and can't control the terminal" {
  expect rendered_errors(["\u{1b}[31mno\r\n  space\u{7}"]).contains("build: no space\u{fffd}\n")
  expect rendered_errors(["é".repeat(500)]).contains("build: {"é".repeat(100)}...\n")
  expect rendered_errors([" "]).contains("build: (no message)\n")
}
