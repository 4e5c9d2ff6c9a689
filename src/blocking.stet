// Finds which faults stand in the way of which jobs, and so of one another.
import time { Date }
import ./jobs { Job, Stage }
import ./nights { date }
import ./report { Entry, sorted_unique }
import ./retired { RetiredJobs }

// Each list is in order, and faults are given by their positions.
pub data Blocking { stops: List<Text> = [], holds_up: List<Size> = [], waits_on: List<Size> = [] }

// Returns one for each fault. `holders` has the fault of each failed run, by job and night.
pub fn find_all(
  faults: [Entry],
  holders: Map<(Text, Date), Size>,
  jobs: [Job],
  retired: RetiredJobs,
) -> List<Blocking> {
  claim every blocking in result {
    every name in blocking.stops { not retired.has(name) }
  }

  var found = List.filled(faults.size, Blocking {}), stopped_by = Map<Text, Size>()
  for job in jobs {
    if retired.has(job.name) { continue }
    run = job.latest_run() else continue
    stopper = holders.get((job.name, date(run.night))) else continue
    stopped_by[job.name] = stopper
    found[stopper].stops.push(job.name)
  }

  for at, entry in faults {
    for stopper in sorted_unique(entry.awaiting.filter_map(name => stopped_by.get(name))) {
      if stopper == at { continue }
      found[at].waits_on.push(stopper)
      found[stopper].holds_up.push(at)
    }
  }

  found
}

// The faults that had stopped the jobs of this one's first night, in its stage or an earlier one.
// It's empty unless that goes for the previous run of all those jobs, which are in order of name.
pub fn uncovered_from(
  entry: Entry,
  stage: Stage,
  holders: Map<(Text, Date), Size>,
  jobs: [Job],
) -> List<Size> {
  var stoppers = List<Size>()
  for seen in entry.history {
    if seen.night != entry.history[0].night { break }
    job = jobs[jobs.partition_point(other => other.name < seen.job)]
    previous = job.run_before(seen.night.day_number()) else return []
    if previous.gets_past(stage) { return [] }
    stoppers.push(holders[(job.name, date(previous.night))])
  }

  sorted_unique(stoppers)
}
