// Compares whole briefings with a slow model, which follows the wording of the rules. It takes the
// faults from reports, which have a model of their own, and reads the rest from the sketch.
import ./nights { date }
import ./patterns { no_patterns }
import ./sketches { SimilarSketch, Sketch, farm }

fn report_of(lines: [Text]) -> Report {
  Report.of(farm(lines), Stages.parse("a,b,c"), 80, no_patterns)
}

fn briefing_of(lines: [Text], since: Int) -> Briefing {
  Briefing.of(report_of(lines), date(since), farm(lines), Stages.parse("a,b,c"), 80, no_patterns)
}

fn model_news(entry: Entry, earlier: Report, since: Date) -> News {
  read_about = entry.history.filter(run => run.night <= since)
  was = earlier.faults.first_where(
    other => read_about.last() is some(run) and other.history.has(run)
  )?.status

  News {
    fault: entry.id,
    change: if entry.history[0].night > since {
      if entry.recurrence_of is not none { :back } else { :new }
    } else if was == entry.status {
      :unchanged
    } else {
      :changed
    },
    was,
  }
}

fn model_briefing(lines: [Text], since: Int) -> Briefing {
  faults = report_of(lines).faults
  earlier = report_of(lines.map(line => "{line.first_bytes(max(since + 1, 0))}"))
  news = Map.of(faults, entry => (entry.id, model_news(entry, earlier, date(since))))

  to_mend = faults.filter(entry => entry.status == :open or entry.status == :hidden)
  cured = faults.filter(entry => {
    not to_mend.has(entry)
      and (entry.history.any(run => run.night > date(since)) or news[entry.id].was != entry.status)
  })

  Briefing {
    since: date(since),
    to_mend: to_mend.map(entry => news[entry.id]),
    cured: cured.map(entry => news[entry.id]),
    left_out: faults.filter(entry => not (to_mend + cured).has(entry)).map(entry => entry.id),
  }
}

// The night can be any from the one before the results to the one after them.
fn check_against_model(lines: [Text], choice: Int) {
  since = choice % (lines[0].size + 2) - 1
  expect briefing_of(lines, since) == model_briefing(lines, since)
}

test "a briefing agrees with the model" (sketch: Sketch, choice: u8) {
  check_against_model(sketch.lines(), choice)
}

test "a briefing of similar errors agrees with the model" (sketch: SimilarSketch, choice: u8) {
  check_against_model(sketch.lines(), choice)
}

test "a fault that later results join was what its later part was" {
  // Up to night 3, the first job's two failures are separate faults, and only the second is fixed.
  expect briefing_of(["c.c.-", "cbbbc"], 3).to_mend.map(news => (news.fault, news.was))
    == [("F1", some(Status.fixed))]
}

test "a fault is left out only if it wasn't seen later and its status is the same" {
  expect briefing_of(["b.."], 1).left_out == ["F1"]
  expect briefing_of(["b-.", "b.-"], 1).cured[0].was == Status.probably_fixed
  expect briefing_of(["b.--", "--b."], 1).cured[0].change == :back
  expect briefing_of(["b.b.", "b-b-"], 1).cured[0].change == :unchanged
}
