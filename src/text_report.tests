import ./jobs { Job, Run }
import ./sketches { Sketch, farm, settings_with }

fn rendered(jobs: [Job]) -> Text { render(Report.of(jobs, settings_with("fetch,build,test"))) }

// The report on a job that fails with each message in turn.
fn rendered_errors(messages: [Text]) -> Text {
  var job = Job("api")
  for night, message in messages { _ = job.add(Run { night, outcome: :failed(1, message) }) }
  rendered([job])
}

expect rendered([]) == "No faults in 0 runs of 0 jobs.\n"
expect rendered(farm([".-!"])) == "No faults in 3 runs of 1 job.\n"

test "a long list of jobs is cut short" {
  expect rendered(farm(["a", "a", "a", "a", "a"]))
    .contains("5 runs of job0, job1, job2, and 2 more\n")
}

test "nights with many gaps are counted" {
  expect rendered(farm(["aa-a-a"])).contains(" 1970-01-01 to 1970-01-02, 1970-01-04, 1970-01-06, ")
  expect rendered(farm(["aa-a-a-a", "a"])).contains(" 5 nights from 1970-01-01 to 1970-01-08, ")
}

test "a cover in the same stage is marked" {
  expect rendered(farm(["bBb"])).contains("  hidden         behind F2 (same stage) on 1970-01-02")
}

test "each wording is shown once" {
  long = "could not download the package index from mirror"
  expect rendered_errors(["{long} oslo 1", "{long} oslo 2", "{long} lima 3"])
    .contains("build: {long} oslo 1\n    also worded    {long} lima 3\n    seen")
}

test "a message takes one line, and can't control the terminal" {
  expect rendered_errors(["\u{1b}[31mno\r\n  space\u{7}"]).contains("build: no space\u{fffd}\n")
  expect rendered_errors(["é".repeat(500)]).contains("build: {"é".repeat(100)}...\n")
  expect rendered_errors([" "]).contains("build: (no message)\n")
}

test "a job's name can't add a line to the report" {
  var job = Job("api\nF2 [fixed]")
  _ = job.add(Run { night: 0, outcome: :failed(1, "no space") })
  expect not rendered([job]).contains("\nF2")
}

test "a long list of wordings is cut short" {
  long = "could not download the package index from mirror"
  errors = "oslo lima rome kyiv bern".words().map(city => "{long} {city}")
  expect rendered_errors(errors).contains("{long} kyiv\n    also worded    and 1 more\n")
}

test "the job's own name doesn't make another wording" {
  expect rendered_errors(["no space", "api: no space"]).contains("build: no space\n    seen")
}

// Reads back "A", "A to B", "A or later" or "B or earlier".
fn read_window(text: Str) -> Window {
  match text.words().list() {
    [only] => Window { earliest: Date.parse(only), latest: Date.parse(only) }
    [first, "to", last] => Window { earliest: Date.parse(first), latest: Date.parse(last) }
    [first, "or", "later"] => Window { earliest: Date.parse(first), latest: none }
    [last, "or", "earlier"] => Window { earliest: none, latest: Date.parse(last) }
    else => panic("a range of nights is in an unknown form")
  }
}

// Returns the possible nights and the likely ones.
fn read_estimate(text: Str) -> (Window, Window) {
  (possible, likely) = text.trim_suffix(")").cut_text(" (likely ")
  (read_window(possible), read_window(likely else possible))
}

fn check_nights(text: Str, nights: [Date]) {
  if text == "{nights.size} nights from {nights[0]} to {nights[nights.size - 1]}" { return }

  var shown = List<Date>()
  for range in text.split_text(", ") {
    Window { earliest: some(first), latest: some(last) } =
      read_window(range) else panic("a range has no end")
    shown.append(first.through(last))
  }

  expect shown == nights
}

// What follows the label, on each line that has it.
fn values(paragraph: Str, label: Str) -> List<Text> {
  paragraph.lines()
    .filter_map(line => line.strip_prefix("    {label}  ").map(rest => "{rest.trim()}"))
}

fn check_paragraph(paragraph: Str, entry: Entry) {
  status = entry.status.name.replace("_", " ")
  expect paragraph.lines()[0] == "{entry.id} [{status}] {entry.stage}: {entry.history[0].message}"
  expect read_estimate(values(paragraph, "first night")[0])
    == (entry.possible.first_night, entry.likely.first_night)
  expect read_estimate(values(paragraph, "last night")[0])
    == (entry.possible.last_night, entry.likely.last_night)
  expect values(paragraph, "same error as").join("") == (entry.recurrence_of else "")
  expect values(paragraph, "in front of").join("") == entry.hides.join(", ")
  expect values(paragraph, "awaiting").join("").trim_prefix("a run past {entry.stage} in ")
    == entry.awaiting.join(", ")

  seen = values(paragraph, "seen")
  (nights, runs) = seen[0].cut_text(", in ")
  check_nights(nights, Set.of(entry.history.map(run => run.night)).keys())
  expect runs == "{entry.history.size.with_noun("run")} of {entry.jobs.join(", ")}"

  check_hidings(values(paragraph, "hidden"), entry.hidden_behind.filter(each => each.is_certain))
  check_hidings(
    values(paragraph, "maybe hidden"),
    entry.hidden_behind.filter(each => not each.is_certain),
  )
}

fn check_hidings(shown: [Text], hidings: [Hiding]) {
  expect shown.size == hidings.size
  for at, hiding in hidings {
    start = "behind {hiding.fault}{if hiding.is_same_stage { " (same stage)" } else { "" }} on "
    end = ", in {hiding.jobs.join(", ")}"
    expect shown[at].starts_with(start) and shown[at].ends_with(end)
    check_nights(shown[at].trim_prefix(start).trim_suffix(end), hiding.nights)
  }
}

test "the text reads back as the report that it was made from" (sketch: Sketch) {
  findings = Report.of(farm(sketch.lines()), settings_with("fetch,build,test"))
  text = render(findings)
  paragraphs = text.split_text("\n\n").list()
  expect paragraphs.size == 1 + findings.faults.size
  for at, entry in findings.faults { check_paragraph(paragraphs[1 + at], entry) }
}

test "the job's own name makes another wording just if another job gave it in that stage" {
  (giver, night, stage) = (each("api", "web"), each(3, 9), each(1, 2))
  long = "could not download the package index from mirror"

  // The pass on night 5 puts night 9 in another fault.
  var jobs = [Job("api"), Job("web")]
  _ = jobs[0].add(Run { night: 1, outcome: :failed(1, long) })
  _ = jobs[0].add(Run { night: 2, outcome: :failed(1, "{long} api") })
  _ = jobs[0].add(Run { night: 5, outcome: :passed })
  _ = jobs[if giver == "api" { 0 } else { 1 }].add(Run {
    night,
    outcome: :failed(stage, "{long} api1"),
  })

  expect rendered(jobs).contains("also worded") == (stage == 1 and giver == "web")
}
