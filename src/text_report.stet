// Lays out a report for a person to read. Long messages and lists are cut short.
import printf
import time { Date }
import ./lifetimes { Status }
import ./report { Entry, Hiding, Report, Window }
import ./terminal_codes { without_terminal_codes }

const max_listed = 3
const max_message_bytes = 200

pub fn render(findings: Report) -> Text {
  var text = "{summary(findings)}\n"
  for entry in findings.faults {
    text.add("\n")
    for line in entry_lines(entry, findings.other_wordings(entry).map(one_line)) {
      text.add("{printf.replace_control_chars(line)}\n")
    }
  }

  text
}

fn summary(findings: Report) -> Text {
  scope = "{findings.runs.with_noun("run")} of {findings.jobs.with_noun("job")}"
  if findings.faults.is_empty() { return "No faults in {scope}." }

  counts = Status.all.filter_map(status => {
    count = findings.faults.count(entry => entry.status == status)
    if count > 0 { some("{count.with_commas()} {status.label}") } else { none }
  })

  "{findings.faults.size.with_noun("fault")} in {scope}: {counts.join(", ")}."
}

fn entry_lines(entry: Entry, other_wordings: [Text]) -> List<Text> {
  var lines: List<Text> = [heading(entry)]
  for message in shortened(other_wordings) { lines.push(field("also worded", message)) }
  if entry.recurrence_of is some(id) { lines.push(field("same error as", id)) }

  lines.push(seen_line(entry))
  lines.push(first_night_line(entry))
  lines.push(field("last night", estimate(entry.possible.last_night, entry.likely.last_night)))

  for hiding in entry.hidden_behind { lines.push(hiding_line(hiding)) }
  if not entry.hides.is_empty() { lines.push(field("in front of", entry.hides.join(", "))) }
  if not entry.awaiting.is_empty() {
    lines.push(field("awaiting", "a run past {entry.stage} in {short_list(entry.awaiting)}"))
  }

  lines
}

pub fn heading(entry: Entry) -> Text {
  "{entry.id} [{entry.status.label}] {entry.stage}: {one_line(entry.history[0].message)}"
}

pub fn seen_line(entry: Entry) -> Text {
  nights = night_ranges(entry.history.map(run => run.night))
  field("seen", "{nights}, in {entry.history.size.with_noun("run")} of {short_list(entry.jobs)}")
}

pub fn first_night_line(entry: Entry) -> Text {
  field("first night", estimate(entry.possible.first_night, entry.likely.first_night))
}

pub fn field(label: Str, value: Str) -> Text { "    {label.pad_end(15)}{value}" }

fn hiding_line(hiding: Hiding) -> Text {
  label = if hiding.is_certain { "hidden" } else { "maybe hidden" }
  hider = if hiding.is_same_stage { "{hiding.fault} (same stage)" } else { hiding.fault }
  field(label, "behind {hider} on {night_ranges(hiding.nights)}, in {short_list(hiding.jobs)}")
}

pub fn one_line(message: Str) -> Text {
  line = without_terminal_codes(message).words().list().join(" ")
  if line.is_empty() { return "(no message)" }
  if line.size > max_message_bytes { "{line.first_bytes(max_message_bytes)}..." } else { line }
}

pub fn short_list(names: [Text]) -> Text { shortened(names).join(", ") }

fn shortened(items: [Text]) -> List<Text> {
  var shown = copy items.first_items(max_listed)
  if items.size > max_listed {
    shown.push("and {(items.size - max_listed).with_commas()} more")
  }

  shown
}

fn estimate(possible: Window, likely: Window) -> Text {
  if likely == possible { return window_text(possible) }
  "{window_text(possible)} (likely {window_text(likely)})"
}

fn window_text(window: Window) -> Text {
  match (window.earliest, window.latest) {
    (some(earliest), some(latest)) => range_text(earliest, latest)
    (some(earliest), none) => "{earliest} or later"
    (none, some(latest)) => "{latest} or earlier"
    (none, none) => panic("a sighting sets one end of every window")
  }
}

fn range_text(first: Date, last: Date) -> Text {
  if first == last { "{first}" } else { "{first} to {last}" }
}

// Joins consecutive nights into ranges, or counts them if there are many gaps. They have to be in
// order, and may repeat.
fn night_ranges(nights: [Date]) -> Text {
  var ranges = List<Text>(), start = 0
  for end in 1..=nights.size {
    if end == nights.size or time.days_between(nights[end - 1], nights[end]) > 1 {
      ranges.push(range_text(nights[start], nights[end - 1]))
      start = end
    }
  }

  if ranges.size <= max_listed { return ranges.join(", ") }
  "{Set.of(nights).size.with_noun("night")} from {nights[0]} to {nights[nights.size - 1]}"
}
