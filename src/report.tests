// Compares whole reports with a slow model, which reads a sketch directly.
import random
import ./briefing { BriefedReport, Briefing }
import ./results { Results }
import ./sketches { Errors, Sketch, farm, message_of, retiring, settings_with, stage_of }

fn stage_name(symbol: u8) -> Str { ["a", "b", "c"][stage_of(symbol)] }

// A failure's `symptom` is the symbol of the first error in its group.
data Cell { job: Int, night: Int, symbol: u8, symptom: u8 }

table are_alike(a: u8, b: u8) -> Bool {
  'x' or 'z' | 'y'        => true
  'y'        | 'x' or 'z' => true
  _          | _          => a == b
}

fn cells_of(lines: [Text]) -> List<Cell> {
  var cells = List<Cell>(), symptoms_so_far = List<u8>()
  for night in 0..lines[0].size {
    for job, line in lines {
      symbol = line[night]
      symptom = symptoms_so_far.first_where(first => are_alike(first, symbol)) else symbol
      symptoms_so_far.push_unique(symptom)
      cells.push(Cell { job, night, symbol, symptom })
    }
  }

  cells
}

fn got_past(symbol: u8, error: u8) -> Bool {
  symbol == '.' or (symbol.is_letter() and stage_of(symbol) > stage_of(error))
}

// Whether the failure's job never got past its stage from then to that night, in either direction.
fn may_reach(lines: [Text], failure: Cell, night: Int) -> Bool {
  line = lines[failure.job].bytes
  (low, high) = (min(failure.night, night), max(failure.night, night))
  not line[max(low, 0)..min(high + 1, line.size)].any(symbol => got_past(symbol, failure.symbol))
}

// Whether two failures are directly known to be one fault.
fn are_linked(lines: [Text], earlier: Cell, later: Cell) -> Bool {
  if earlier.symptom != later.symptom { return false }
  if later.night - earlier.night <= 1 { return true }
  if earlier.job == later.job and may_reach(lines, earlier, later.night) { return true }

  cells_of(lines).filter(cell => cell.symptom == earlier.symptom).all(cell => {
    if cell.night == earlier.night { return may_reach(lines, cell, later.night - 1) }
    if cell.night == later.night { return may_reach(lines, cell, earlier.night + 1) }
    not earlier.night < cell.night < later.night
  })
}

fn model_faults(lines: [Text]) -> List<List<Cell>> {
  failures = cells_of(lines).filter(cell => cell.symbol.is_letter())
  var labels = List.filled_by(failures.size, at => at)
  for later in 0..failures.size {
    earlier =
      failures[..later].find_where(cell => are_linked(lines, cell, failures[later])) else continue
    for at in earlier..=later {
      if failures[at].symptom == failures[later].symptom { labels[at] = labels[earlier] }
    }
  }

  var by_label = Map<Int, List<Cell>>()
  for at, failure in failures { by_label.get_or_insert(labels[at], []).push(failure) }
  by_label.values().sorted_by(cells => (cells[0].night, stage_of(cells[0].symbol)))
}

// `allows` says whether the fault may have been there on a night. It's also asked about the night
// before the results and the night after them, which stand for all the unknown ones.
fn model_lifetime(night_count: Int, history: [Cell], allows: fn(Int) -> Bool) -> Lifetime {
  allowed = List.filled_by(night_count + 2, at => at - 1).filter(night => allows(night))
  (earliest, latest) = (allowed[0], allowed[allowed.size - 1])
  Lifetime {
    first_night: Window {
      earliest: if earliest < 0 { none } else { date(earliest) },
      latest: date(history[0].night),
    },
    last_night: Window {
      earliest: date(history[history.size - 1].night),
      latest: if latest == night_count { none } else { date(latest) },
    },
  }
}

data ModelCover { hider: Int, stop: Cell, is_certain: Bool }

// Returns each run that hid the fault.
fn model_covers(lines: [Text], histories: [List<Cell>], hidden: Int) -> List<ModelCover> {
  var covers = List<ModelCover>()
  for hider, history in histories {
    for stop in history {
      seen = histories[hidden].filter(
        cell => cell.job == stop.job and may_reach(lines, cell, stop.night)
      )
      if hider == hidden or seen.is_empty() { continue }

      (first, last) = (seen[0], seen[seen.size - 1])
      is_certain = first.night < stop.night < last.night
      is_neighbor = history.any(cell => {
        if cell.job != stop.job or not may_reach(lines, first, cell.night) { return false }
        line = lines[cell.job].bytes
        (cell.night < first.night and not line[cell.night + 1..first.night].any(c => c.is_letter()))
          or (cell.night > last.night
            and not line[last.night + 1..cell.night].any(c => c.is_letter()))
      })

      if stage_of(stop.symbol) < stage_of(first.symbol) or is_certain or is_neighbor {
        covers.push(ModelCover { hider, stop, is_certain })
      }
    }
  }

  covers
}

fn model_jobs(cells: [Cell]) -> List<Text> {
  Set.of(cells.map(cell => "job{cell.job}")).keys().sorted()
}

// There's one for each hider and certainty, in order of their first nights.
fn model_hidings(histories: [List<Cell>], hidden: Int, covers: [ModelCover]) -> List<Hiding> {
  var listed = List<Hiding>()
  for hider, history in histories {
    for is_certain in [true, false] {
      stops = covers
        .filter(cover => cover.hider == hider and cover.is_certain == is_certain)
        .map(cover => cover.stop)
      if stops.is_empty() { continue }

      listed.push(Hiding {
        fault: "F{hider + 1}",
        is_certain,
        is_same_stage: stage_of(history[0].symbol) == stage_of(histories[hidden][0].symbol),
        nights: Set.of(stops.map(stop => date(stop.night))).keys(),
        jobs: model_jobs(stops),
      })
    }
  }

  listed.sorted_by(hiding => hiding.nights[0])
}

// No message in a sketch has a job's name in it, so a name counts if another job gave that error.
fn model_phrasings(lines: [Text], history: [Cell]) -> List<Phrasing> {
  var phrasings = List<Phrasing>()
  for at, cell in history {
    if history[..at].any(other => other.symbol == cell.symbol) { continue }
    keeps_name = cells_of(lines).any(other => other.symbol == cell.symbol and other.job != cell.job)
    phrasings.push(Phrasing { at, keeps_name })
  }

  phrasings
}

fn model_entry(
  lines: [Text],
  histories: [List<Cell>],
  covers: [List<ModelCover>],
  at: Int,
  is_retired: [Bool],
) -> Entry {
  history = histories[at]
  (first, last) = (history[0], history[history.size - 1])
  night_count = lines[0].size
  uncured = history.filter(cell => may_reach(lines, cell, night_count))
  awaited = uncured.filter(cell => not is_retired[cell.job])
  Entry {
    id: "F{at + 1}",
    status: if uncured.is_empty() {
      :fixed
    } else if awaited.is_empty() {
      :closed
    } else if history.any(cell => cell.night == last.night and not uncured.has(cell)) {
      :probably_fixed
    } else if covers[at].any(cover => cover.stop.night > last.night) {
      :hidden
    } else {
      :open
    },
    stage: stage_name(first.symbol),
    recurrence_of: histories[..at]
      .find_last_where(cells => cells[0].symptom == first.symptom)
      .map(previous => "F{previous + 1}"),
    possible: model_lifetime(night_count, history, night => {
      history.any(cell => may_reach(lines, cell, night))
    }),
    likely: model_lifetime(night_count, history, night => {
      nearest = if night < first.night { first.night } else { min(night, last.night) }
      history.all(cell => cell.night != nearest or may_reach(lines, cell, night))
    }),
    jobs: model_jobs(history),
    awaiting: model_jobs(awaited),
    hidden_behind: model_hidings(histories, at, covers[at]),
    hides: List
      .filled_by(histories.size, other => other)
      .filter(other => covers[other].any(cover => cover.hider == at))
      .map(other => "F{other + 1}"),
    history: history.map(cell => FailedRun {
      night: date(cell.night),
      job: "job{cell.job}",
      message: message_of(cell.symbol),
    }),
    phrasings: model_phrasings(lines, history),
  }
}

// Whole entries are compared, so that a new field can't be left out.
fn check_against_model(lines: [Text], is_retired: [Bool; 3] = [false; 3]) {
  findings = Report.of(farm(lines), settings_with(retired: retiring(is_retired)))
  expect findings.jobs == lines.size and findings.runs == cells_of(lines).size

  histories = model_faults(lines)
  covers = List.filled_by(histories.size, hidden => model_covers(lines, histories, hidden))
  expect findings.faults.size == histories.size
  for at, entry in findings.faults {
    expect entry == model_entry(lines, histories, covers, at, is_retired)
  }
}

test "a report agrees with the model" (sketch: Sketch) {
  check_against_model(sketch.lines(each(Errors.all)))
}

test "a report agrees with the model for every short history of two jobs" {
  symbols = ".-abB"
  for code in 0..symbols.size.pow(6) {
    drawn =
      List.filled_by(6, place => "{Char(symbols[code / symbols.size.pow(place) % symbols.size])}")
    check_against_model([drawn[..3].join(""), drawn[3..].join("")])
  }
}

test "a report with retired jobs agrees with the model" (sketch: Sketch, is_retired: [Bool; 3]) {
  check_against_model(sketch.lines(), is_retired)
}

test "retiring jobs changes only the awaited jobs and the status" (
  sketch: Sketch,
  is_retired: [Bool; 3],
) {
  jobs = farm(sketch.lines(each(Errors.all)))
  before = Report.of(jobs, settings_with())
  var after = Report.of(jobs, settings_with(retired: retiring(is_retired)))
  for at, entry in before.faults {
    edit changed = after.faults[at]
    is_over = changed.awaiting.is_empty() and entry.status != :fixed
    expect changed.status == if is_over { :closed } else { entry.status }
    changed.status = entry.status
    changed.awaiting = entry.awaiting
  }

  expect after == before
}

fn csv_of(cells: [Cell]) -> Text {
  var text = "night,job,status,stage,message\n"
  for cell in cells {
    outcome: Text = match cell.symbol {
      '.' => "passed,,"
      // If it counted, it would join x and z.
      '-' if cell.job == 0 => "skipped,b,{message_of('y')}"
      '!' if cell.job == 0 => "blocked,b,{message_of('y')}"
      '-' => "skipped,,"
      '!' => "blocked,c,no machine"
      else => "failed,{stage_name(cell.symbol)},{message_of(cell.symbol)}"
    }

    text.add("{date(cell.night)},job{cell.job},{outcome}\n")
  }

  text
}

// The first `cut` rows go in one file, and the rest in another.
fn jobs_from_csv(cells: [Cell], cut: Int) -> List<Job> {
  stages = settings_with().stages
  var results = Results()
  results.add_csv(csv_of(cells[..cut]), stages)
  results.add_csv(csv_of(cells[cut..]), stages)
  results.into_jobs()
}

fn faults_from_csv(cells: [Cell], cut: Int = 0) -> List<Entry> {
  Report.of(jobs_from_csv(cells, cut), settings_with()).faults
}

test "leaving out the skipped and blocked runs changes no fault" (sketch: Sketch) {
  cells = cells_of(sketch.lines(each(Errors.all)))
  expect faults_from_csv(cells.filter(cell => cell.symbol is not '-' | '!'))
    == faults_from_csv(cells)
}

test "the order of the rows and files changes no fault" (sketch: Sketch, seed: u64) {
  cells = cells_of(sketch.lines(each(Errors.all)))
  var shuffled = copy cells, rng = random.new(seed)
  rng.shuffle(edit shuffled)
  expect faults_from_csv(shuffled, cut: rng.below(cells.size + 1)) == faults_from_csv(cells)
}

fn briefing_from_csv(cells: [Cell], since: Int, cut: Int = 0) -> Briefing {
  BriefedReport.of(jobs_from_csv(cells, cut), settings_with(), date(since)).briefing
}

test "skipped and blocked rows, and the order of rows, change no briefing" (
  sketch: Sketch,
  seed: u64,
) {
  // A month of skipped and blocked runs is added, which would end any flakiness if they counted.
  cells = cells_of(sketch.lines(each(Errors.all)).map(line => line + "-!".repeat(15)))
  var real = cells.filter(cell => cell.symbol is not '-' | '!'), rng = random.new(seed)
  rng.shuffle(edit real)
  since = rng.below(sketch.nights.size + 2) - 1
  expect briefing_from_csv(real, since, cut: rng.below(real.size + 1))
    == briefing_from_csv(cells, since)
}

test "the night and then the job's name decide which similar error is first, in any order of rows" {
  // When y is first, both others join it. Otherwise the far end is a fault of its own.
  (errors, fault_count) =
    each(("yxz", 1), ("yzx", 1), ("xyz", 2), ("xzy", 2), ("zxy", 2), ("zyx", 2))
  in_one_job: List<Text> = [errors]
  on_one_night: List<Text> = errors.char_list().map(error => "{error}")
  var cells = cells_of(each(in_one_job, on_one_night))
  cells.swap(0, each(0..3))
  cells.swap(1, each(1..3))
  expect faults_from_csv(cells, cut: each(0..3)).size == fault_count
}

test "a fault stays open if the only error since it was last seen isn't listed as hiding it" {
  (line, status) = each(("b-B", Status.hidden), ("baB", Status.open))
  expect Report.of(farm([line, "-b-"]), settings_with()).faults[0].status == status
}

test "the first and last dates that can be written are ordinary nights" {
  stages = settings_with().stages
  var results = Results()
  results.add_csv(
    "night,job,status,stage,message\n0000-01-01,api,passed,,\n2027-03-01,api,failed,a,\n9999-12-31,api,passed,,\n",
    stages,
  )
  possible = Report.of(results.into_jobs(), settings_with()).faults[0].possible
  expect possible.first_night.earliest == Date.of(0, 1, 2)
  expect possible.last_night.latest == Date.of(9999, 12, 30)
}
