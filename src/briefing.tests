// Compares whole briefings with a slow model, which follows the wording of the rules. It takes the
// faults from reports, which have a model of their own, and reads the rest from the sketch.
import ./nights { date }
import ./retired { RetiredJobs, none_retired }
import ./sketches { Errors, Sketch, farm, message_of, retiring, settings_with, stage_of }

fn report_of(lines: [Text], retired: RetiredJobs) -> Report {
  Report.of(farm(lines), settings_with(retired: retired))
}

fn briefing_of(lines: [Text], since: Int, retired: RetiredJobs = none_retired) -> Briefing {
  BriefedReport.of(farm(lines), settings_with(retired: retired), date(since)).briefing
}

fn is_run(symbol: u8) -> Bool { symbol is not '-' | '!' }

// The faults that are linked to this one, directly or through others, and itself.
fn model_error(entry: Entry, faults: [Entry]) -> List<Entry> {
  var ids = Set.of([entry.id])
  for other in faults.reversed() + faults {
    if other.recurrence_of is some(previous) and (ids.has(previous) or ids.has(other.id)) {
      ids.extend([previous, other.id])
    }
  }

  faults.filter(other => ids.has(other.id))
}

fn model_is_flaky(entry: Entry, faults: [Entry], lines: [Text]) -> Bool {
  latest = lines.map(line => line.bytes.find_last_where(is_run) else -1).max() else -1
  recent = List.filled_by(30, back => date(latest - back))
  model_error(entry, faults).count(other => recent.has(other.history.reversed()[0].night)) >= 3
}

fn model_flaky_errors(flaky: [Entry], faults: [Entry]) -> List<FlakyError> {
  var errors = List<FlakyError>()
  for entry in flaky {
    ids = ids_of(model_error(entry, faults)).filter(id => flaky.any(other => other.id == id))
    if ids.last() != entry.id { continue }

    message = entry.history[0].message
    errors.push(FlakyError { stage: entry.stage, message, latest: entry.id, faults: ids })
  }

  // The sort is stable, and they're already in order of their latest faults.
  errors.sorted_by(error => -error.faults.size)
}

fn Entry.has_run(self, job: Int, night: Int) -> Bool {
  @history.any(run => run.job == "job{job}" and run.night == date(night))
}

fn model_stops(entry: Entry, lines: [Text], retired: RetiredJobs) -> List<Text> {
  var names = List<Text>()
  for job, line in lines {
    if line.bytes.find_last_where(is_run) is some(night) and entry.has_run(job, night) {
      names.push("job{job}")
    }
  }

  names.filter(name => not retired.has(name))
}

fn model_holds_up(stopper: Entry, waiter: Entry, lines: [Text], retired: RetiredJobs) -> Bool {
  stopper.id != waiter.id
    and model_stops(stopper, lines, retired).any(name => waiter.awaiting.has(name))
}

fn ids_of(faults: [Entry]) -> List<Text> { faults.map(entry => entry.id) }

fn model_uncovered_from(entry: Entry, faults: [Entry], lines: [Text]) -> List<Text> {
  first = entry.history[0].night.day_number()
  var previous_runs = List<(Int, Int)>()
  for job, line in lines {
    if not entry.has_run(job, first) { continue }
    night = line.bytes[..first].find_last_where(is_run) else return []
    if line[night] == '.' or stage_of(line[night]) > stage_of(line[first]) { return [] }
    previous_runs.push((job, night))
  }

  ids_of(faults.filter(other => previous_runs.any(((job, night)) => other.has_run(job, night))))
}

fn model_news(
  entry: Entry,
  faults: [Entry],
  earlier: Report,
  since: Date,
  lines: [Text],
  retired: RetiredJobs,
) -> News {
  read_about = entry.history.filter(run => run.night <= since)
  was = earlier.faults.first_where(
    other => read_about.last() is some(run) and other.history.has(run)
  )?.status

  News {
    fault: entry.id,
    change: if entry.history[0].night > since {
      if entry.recurrence_of is not none { :back } else { :new }
    } else if was == entry.status {
      :unchanged
    } else {
      :changed
    },
    was,
    is_flaky: model_is_flaky(entry, faults, lines),
    uncovered_from: if entry.history[0].night > since {
      model_uncovered_from(entry, faults, lines)
    } else {
      []
    },
    stops: model_stops(entry, lines, retired),
    holds_up: ids_of(faults.filter(other => model_holds_up(entry, other, lines, retired))),
    waits_on: ids_of(faults.filter(other => model_holds_up(other, entry, lines, retired))),
  }
}

fn model_briefing(lines: [Text], since: Int, retired: RetiredJobs) -> Briefing {
  faults = report_of(lines, retired).faults
  earlier = report_of(lines.map(line => "{line.first_bytes(max(since + 1, 0))}"), retired)
  news = Map.of(
    faults,
    entry => (entry.id, model_news(entry, faults, earlier, date(since), lines, retired)),
  )

  to_mend = faults.filter(entry => entry.status == :open or entry.status == :hidden)
  flaky = faults.filter(entry => not to_mend.has(entry) and news[entry.id].is_flaky)
  over = faults.filter(entry => {
    not (to_mend + flaky).has(entry)
      and (entry.history.any(run => run.night > date(since)) or news[entry.id].was != entry.status)
  })

  Briefing {
    since: date(since),
    to_mend: [3, 2, 1, 0].flat_map(count => {
      to_mend.map(entry => news[entry.id]).filter(each => each.stops.size == count)
    }),
    flaky: model_flaky_errors(flaky, faults),
    cured: over.filter(entry => entry.status != :closed).map(entry => news[entry.id]),
    closed: over.filter(entry => entry.status == :closed).map(entry => news[entry.id]),
    left_out: ids_of(faults.filter(entry => not (to_mend + flaky + over).has(entry))),
  }
}

// The night can be any from the one before the results to the one after them.
fn check_against_model(lines: [Text], choice: Int, retired: RetiredJobs = none_retired) {
  since = choice % (lines[0].size + 2) - 1
  expect briefing_of(lines, since, retired) == model_briefing(lines, since, retired)
}

test "a briefing agrees with the model" (sketch: Sketch, choice: u8) {
  check_against_model(sketch.lines(each(Errors.all)), choice)
}

test "a briefing with retired jobs agrees with the model" (
  sketch: Sketch,
  choice: u8,
  is_retired: [Bool; 3],
) {
  check_against_model(sketch.lines(), choice, retiring(is_retired))
}

// A pause of about a month puts some of the earlier faults too far back to make an error flaky.
test "a briefing agrees with the model after a pause" (sketch: Sketch, choice: u8, pause: u8) {
  check_against_model(sketch.lines().map(line => "{line}{"-".repeat(pause % 32)}c.."), choice)
}

test "an error is flaky if three faults were last seen in the 30 nights up to the latest run" {
  (gap, is_flaky) = each((24, true), (25, false))
  line = "bb.b.b{"!".repeat(gap)}.{"-".repeat(each(0, 40))}"
  expect briefing_of([line], each(-1, 3, 99)).flaky.size == if is_flaky { 1 } else { 0 }
}

test "a flaky error's line is about its latest fault that isn't to mend" {
  expect briefing_of(["x.yx.x"], 0).flaky
    == [FlakyError { stage: "b", message: message_of('y'), latest: "F2", faults: ["F1", "F2"] }]
}

test "flaky errors with as many faults go by their latest numbers" {
  expect briefing_of(["b.b.b.b.b.b.b.", "a.a.-----a.---", "-c.c.c.-------"], 0).flaky
      .map(error => (error.stage, error.latest))
    == [("b", "F13"), ("c", "F8"), ("a", "F11")]
}

test "a fault that later results join was what its later part was" {
  // Up to night 3, the first job's two failures are separate faults, and only the second is fixed.
  expect briefing_of(["c.c.-", "cbbbc"], 3).to_mend.map(news => (news.fault, news.was))
    == [("F1", some(Status.fixed))]
}

test "a fault is left out only if it wasn't seen later and its status is the same" {
  expect briefing_of(["b.."], 1).left_out == ["F1"]
  expect briefing_of(["b-.", "b.-"], 1).cured[0].was == Status.probably_fixed
  expect briefing_of(["b.--", "--b."], 1).cured[0].change == :back
  expect briefing_of(["b.b.", "b-b-"], 1).cured[0].change == :unchanged
}

test "a fault is uncovered only if all of its first jobs were stopped no later than its stage" {
  (other_job, uncovered_from) =
    each(("-Bb", "F1,F2"), ("a!b", "F1"), ("-.b", ""), ("-cb", ""), ("--b", ""), ("..-b", "F1"))
  news = briefing_of(["a-b", other_job], 1).to_mend.filter(news => news.change == :new)
  expect news[0].uncovered_from.join(",") == uncovered_from
}

test "a closed fault is news only if it was seen later, or its last awaited job has passed since" {
  retired = retiring([true])
  expect briefing_of(["b-"], 0, retired).left_out == ["F1"]
  expect briefing_of(["-b"], 0, retired).closed[0].change == :new
  expect briefing_of(["bb"], 0, retired).closed[0].was == Status.closed
  expect briefing_of(["b-", "b."], 0, retired).closed[0].was == Status.open
}

test "a retired job's past runs still cure a fault, uncover one and make an error flaky" {
  retired = retiring([true])
  expect briefing_of(["b."], 0, retired).cured[0].was == Status.closed
  expect briefing_of(["ab"], 0, retired).closed[0].uncovered_from == ["F1"]
  expect briefing_of(["b.b.b"], 0, retired).flaky[0].faults == ["F1", "F2", "F3"]
}
