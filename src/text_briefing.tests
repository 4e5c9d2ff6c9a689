import ./jobs { Job, Run }
import ./nights { date }
import ./report { Report }
import ./sketches { Sketch, farm, settings_with }

fn rendered(jobs: [Job], since: Int, stage_names: Str = "fetch,build,test") -> Text {
  render(BriefedReport.of(jobs, settings_with(stage_names), date(since)))
}

test "every part of the news comes in its order" {
  // The last b hits both jobs, and the last a then stops the second.
  expect rendered(farm(["b.b.b.Bb-", "-----acba"]), 6)
    .contains("news           back; flaky; stops 1 job; holds up F5; waits on F8\n")
  expect rendered(farm(["b.b.b.Bb-", "------aba"]), 6).contains(
    "news           back; flaky; uncovered from F4, F5; stops 1 job; holds up F5; waits on F7\n"
  )
}

test "a long list of faults goes by number, and is cut after three" {
  lines = List.filled_by(5, job => "{".".repeat(2 * job)}b{"-".repeat(8 - 2 * job)}a")
  expect rendered(farm(lines + ["c.c.c.c.c."]), 8).contains("; holds up F1, F3, F5, and 2 more\n")
  expect rendered(farm(lines[3..] + ["c.".repeat(5), "B.".repeat(5)]), 8)
    .contains("; holds up F7, F10\n")
}

test "counts have commas for thousands" {
  expect rendered(farm(List.filled(1000, "a")), 0).contains("still open; stops 1,000 jobs\n")
  expect rendered(farm(["a.".repeat(1001)]), 0) == """
    Since 1970-01-01: 0 to mend, 1,001 flaky, 0 cured, 0 left out.

    Flaky
    fetch: crashed (1,001 faults, latest F1001)

    """
}

test "a flaky error can have just one fault in its section" {
  expect rendered(farm(["b----", "-.b.b"]), 0).ends_with("\nbuild: crashed (1 fault, latest F2)\n")
}

test "a message, a job or a stage can't add a line to the briefing" {
  var job = Job("api\nCured")
  for night in 0..5 {
    _ = job.add(Run {
      night,
      outcome: if night % 2 == 1 { :passed } else { :failed(0, "\u{1b}[31mno\r\n  space\u{7}") },
    })
  }

  text = rendered([job], 0, "unit\ntests")
  expect text.lines().size == 10
  expect text.ends_with("\nunit\u{fffd}tests: no space\u{fffd} (2 faults, latest F2)\n")
}

test "each entry has the report's own heading, seen and first night lines" (
  sketch: Sketch,
  since: u8,
) {
  (jobs, settings) = (farm(sketch.lines()), settings_with("fetch,build,test"))
  findings = Report.of(jobs, settings)
  paragraphs = text_report.render(findings).split_text("\n\n").list()
  briefed = BriefedReport.of(jobs, settings, date(since % 8))

  var expected = List<Str>()
  for news in briefed.briefing.to_mend + briefed.briefing.cured {
    for paragraph in paragraphs.filter(each => each.starts_with("{news.fault} ")) {
      expected.append(paragraph.lines().filter(is_shared_line))
    }
  }

  expect render(briefed).lines().filter(is_shared_line) == expected
}

fn is_shared_line(line: Str) -> Bool {
  line.contains("] ") or line.starts_with("    seen ") or line.starts_with("    first night ")
}
