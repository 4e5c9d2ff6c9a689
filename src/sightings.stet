// Finds, for each failed run, the nearest nights on which its job got past the stage that failed.
// Those are called clear nights, and they're the only evidence that a fault was absent.
import ./jobs { Job, Stage }
import ./nights { Night }

// A failed run.
pub data Sighting {
  job: Size,  // a position in the list of jobs
  night: Night,
  stage: Stage,
  message: Text,
  clear_before: Night?,
  clear_after: Night?,
}

// Names the stretch of one job's nights between two clear ones. A fault may be there on any night
// of a spell in which it's seen.
pub data Spell { job: Size, clear_before: Night?, clear_after: Night? }

pub fn Sighting.spell(self) -> Spell {
  Spell { job: @job, clear_before: @clear_before, clear_after: @clear_after }
}

// Returns a sighting for each failed run, in order of night and then of job.
pub fn find_all(jobs: [Job]) -> List<Sighting> {
  var found = List<Sighting>()
  for position, job in jobs { found.append(find_in_job(position, job)) }
  found.sort_by_int(sighting => sighting.night)
  found
}

fn find_in_job(position: Size, job: Job) -> List<Sighting> {
  var found = List<Sighting>(), clear_by_stage = Map<Stage, List<Night>>()
  for run in job.runs {
    :failed(stage, message) = run.outcome else continue
    clear = clear_by_stage.get_or_insert_by(stage, () => job.clear_nights(stage))
    next = clear.partition_point(night => night < run.night)
    found.push(Sighting {
      job: position,
      night: run.night,
      stage,
      message,
      clear_before: clear.get(next - 1),
      clear_after: clear.get(next),
    })
  }

  found
}
