// What the farm records: each job's runs, night by night.
import ./nights { Night }

// A position in the order of stages, where the first is 0.
pub type Stage = Size

pub type Outcome = passed | failed(stage: Stage, message: Text) | skipped | blocked
pub data Run { night: Night, outcome: Outcome }

pub type Job { pub readonly name: Text, pub readonly runs: List<Run> }
  // The runs are in order, and no night has two.
  claim every i in 0..@runs.size {
    every j in 0..i { @runs[j].night < @runs[i].night }
  }

pub fn Job.new(name: Str) -> Job { Job { name, runs: [] } }

// Returns false if the job already has a run on that night.
pub fn Job.add(edit self, take run: Run) -> Bool {
  claim result == not (old @runs).any(other => other.night == (old run).night)
  claim if result { is_permutation(@runs, old @runs + [old run]) } else { @runs == old @runs }

  at = @runs.partition_point(other => other.night < run.night)
  if at < @runs.size and @runs[at].night == run.night { return false }
  @runs.insert(at, run)
  true
}

// These two leave out skipped and blocked runs.
pub fn Job.latest_run(self) -> read Run? { @runs.last_where(run => run.took_place()) }

pub fn Job.run_before(self, night: Night) -> read Run? {
  @runs[..@runs.partition_point(run => run.night < night)].last_where(run => run.took_place())
}

fn Run.took_place(self) -> Bool { @outcome is :passed | :failed(_, _) }

// The job as it was known after that night.
pub fn Job.up_to(self, last: Night) -> Job {
  Job { name: @name, runs: @runs[..@runs.partition_point(run => run.night <= last)] }
}

// No name is repeated, so a name in the report means one job.
pub spec fn are_in_name_order(jobs: [Job]) -> Bool {
  every i in 0..jobs.size {
    every j in 0..i { jobs[j].name < jobs[i].name }
  }
}

// The spec's only kind of evidence. A skipped or blocked run is never this.
pub spec fn is_evidence(run: Run, stage: Int) -> Bool {
  run.outcome is :passed or (run.outcome is :failed(later, _) and stage < later)
}

pub spec fn Job.is_clear(self, stage: Int, night: Int) -> Bool {
  any run in @runs { run.night == night and is_evidence(run, stage) }
}

pub spec fn Job.failed_on(self, night: Int) -> Bool {
  any run in @runs { run.night == night and run.outcome is :failed(_, _) }
}

// Whether the run shows that the stage was working, for that job on that night.
pub fn Run.gets_past(self, stage: Stage) -> Bool {
  claim result == is_evidence(self, stage)

  match @outcome {
    :passed => true
    :failed(stopped_at, _) => stopped_at > stage
    :skipped | :blocked => false
  }
}

// The nights on which the job got past the stage, in order.
pub fn Job.clear_nights(self, stage: Stage) -> List<Night> {
  claim every night in result { @is_clear(stage, night) }
  claim every run in @runs {
    if is_evidence(run, stage) { result.has(run.night) }
  }

  claim every i in 0..result.size {
    every j in 0..i { result[j] < result[i] }
  }

  var clear = List<Night>()
  for run in @runs {
    if run.gets_past(stage) { clear.push(run.night) }
  }

  clear
}
