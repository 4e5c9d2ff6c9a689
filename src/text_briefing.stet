// Lays out a briefing for a person to read, with some of the report's own lines.
import printf
import ./briefing { BriefedReport, Briefing, FlakyError, News }
import ./report { Entry, position_of }
import ./text_report { field, first_night_line, heading, one_line, seen_line, short_list }

pub fn render(briefed: BriefedReport) -> Text {
  brief = briefed.briefing
  "{summary(brief)}\n"
    + section("To mend", brief.to_mend.flat_map(news => entry_lines(news, briefed.faults())))
    + section("Flaky", brief.flaky.map(flaky_line))
    + section("Cured", brief.cured.flat_map(news => entry_lines(news, briefed.faults())))
    + section("Closed", brief.closed.flat_map(news => entry_lines(news, briefed.faults())))
}

fn summary(brief: Briefing) -> Text {
  var counts: List<Text> = [
    "{brief.to_mend.size.with_commas()} to mend",
    "{brief.flaky.sum(error => error.faults.size).with_commas()} flaky",
    "{brief.cured.size.with_commas()} cured",
  ]

  if not brief.closed.is_empty() { counts.push("{brief.closed.size.with_commas()} closed") }
  counts.push("{brief.left_out.size.with_commas()} left out")
  "Since {brief.since}: {counts.join(", ")}."
}

fn section(title: Str, lines: [Text]) -> Text {
  if lines.is_empty() { return "" }

  var text = "\n{title}\n"
  for line in lines { text.add("{printf.replace_control_chars(line)}\n") }
  text
}

fn flaky_line(error: FlakyError) -> Text {
  count = error.faults.size.with_noun("fault")
  "{error.stage}: {one_line(error.message)} ({count}, latest {error.latest})"
}

fn entry_lines(news: News, faults: [Entry]) -> List<Text> {
  entry = faults[position_of(news.fault)]
  [heading(entry), seen_line(entry), first_night_line(entry), field("news", news_text(news))]
}

fn news_text(news: News) -> Text {
  var parts: List<Text> = [change_text(news)]
  if news.is_flaky { parts.push("flaky") }
  if not news.uncovered_from.is_empty() {
    parts.push("uncovered from {short_list(news.uncovered_from)}")
  }

  if not news.stops.is_empty() { parts.push("stops {news.stops.size.with_noun("job")}") }
  if not news.holds_up.is_empty() { parts.push("holds up {short_list(news.holds_up)}") }
  if not news.waits_on.is_empty() { parts.push("waits on {short_list(news.waits_on)}") }
  parts.join("; ")
}

fn change_text(news: News) -> Text {
  was = news.was else return news.change.name
  if news.change is :unchanged { "still {was.label}" } else { "was {was.label}" }
}
