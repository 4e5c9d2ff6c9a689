// Reads the farm's results from CSV.
import csv
import ./jobs { Job, Outcome, Run, are_in_name_order }
import ./nights
import ./stages { Stages }

data Row { night: Text, job: Text, status: Text, stage: Text, message: Text }
Row is csv.Csv

pub table Problem   | message: LogLine {
  bad_night         | "the night must be a date such as 2027-03-01"
  no_job            | "the job has no name"
  garbled_job       | "the job's name is garbled, or isn't UTF-8"
  bad_status        | "the status must be passed, failed, skipped or blocked"
  unknown_stage     | "a failed run must name one of the stages in --stages"
  passed_with_stage | "a passed run got through every stage, so it can't name one"
  second_run        | "this job already has a run on this night"
}

pub data InvalidRow { line: Int, problem: Problem }

pub InvalidRow is Shown {
  fn text(self) -> LogLine { "line {@line}: {@problem.message}" }
}

pub data InvalidHeader {}

pub InvalidHeader is Shown {
  fn text(self) -> LogLine {
    "the first row must name the columns night, job, status, stage and message"
  }
}

pub type Results { by_name: Map<Text, Job> }
  claim every name, job in @by_name { job.name == name }
  // Any invalid byte is read as U+FFFD, so a name with one could stand for several jobs.
  claim every name, _ in @by_name { not name.contains("\u{fffd}") }

pub fn Results.new() -> Results { Results { by_name: Map() } }

// Adds the rows of one file.
pub fn Results.add_csv(edit self, text: Str, stages: Stages) {
  var reader = csv.named_reader(text, ',')
  reader.rename_columns(name => name.trim())
  if not csv.column_names<Row>().all(name => reader.names.has(name)) { fail InvalidHeader {} }

  while reader.next() {
    row = reader.decode<Row>()
    @add_row(row, stages) catch problem { fail InvalidRow { line: reader.line, problem } }
  }
}

spec fn Results.has(self, name: Text, run: Run) -> Bool {
  @by_name.get(name) is some(job) and job.runs.has(run)
}

fn Results.add_row(edit self, row: Row, stages: Stages) {
  // A row that's accepted adds its own run, and neither adds nor loses any other.
  claim if succeeds {
    every job: Text {
      every run: Run {
        @has(job, run)
          == ((old self).has(job, run)
            or (job == row.job.trim()
              and nights.parse(row.night.trim()) == run.night
              and run.outcome == row.outcome(stages)))
      }
    }
  }

  night = nights.parse(row.night.trim()) else fail Problem.bad_night
  name = row.job.trim()
  if name.is_empty() { fail Problem.no_job }
  if name.contains("\u{fffd}") { fail Problem.garbled_job }
  run = Run { night, outcome: row.outcome(stages) }

  edit job = @by_name.get_or_insert_by(name, () => Job(name))
  if not job.add(run) { fail Problem.second_run }
}

fn Row.outcome(self, stages: Stages) -> Outcome {
  // A row is only evidence if it says that it passed, or which stage it failed in.
  claim if succeeds { (result is :passed) == (@status.trim() == "passed") }
  claim if succeeds { (result is :failed(_, _)) == (@status.trim() == "failed") }
  claim if succeeds and result is :failed(stage, message) {
    stages.find(@stage.trim()) == stage and message == @message
  }

  match @status.trim() {
    // "Passed at build" may mean that only the build passed, which would be no cure for a test.
    "passed" if not @stage.is_blank() => fail Problem.passed_with_stage
    "passed" => :passed
    "failed" => :failed(stages.find(@stage.trim()) else fail Problem.unknown_stage, @message)
    "skipped" => :skipped
    "blocked" => :blocked
    else => fail Problem.bad_status
  }
}

// Returns the jobs in order of their names, so that the order of the rows is forgotten.
pub fn Results.into_jobs(take self) -> List<Job> {
  claim are_in_name_order(result)
  claim is_permutation(result, (old @by_name).entry_list().map(entry => entry.value))

  var jobs = List<Job>()
  for _, job in take @by_name { jobs.push(job) }
  jobs.sort_by(job => job.name[..])
  jobs
}
