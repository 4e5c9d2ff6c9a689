// Finds, for each failed run, the nearest nights on which its job got past the stage that failed.
// Those are called clear nights, and they're the only evidence that a fault was absent.
import ./jobs { Job, Stage, is_evidence }
import ./nights { Night }

// A failed run.
pub data Sighting {
  job: Size,  // a position in the list of jobs
  run: Size,  // a position in that job's runs
  night: Night,
  stage: Stage,
  message: Text,
  clear_before: Night?,
  clear_after: Night?,
}

// Names the stretch of one job's nights between two clear ones. A fault may be there on any night
// of a spell in which it's seen.
pub data Spell { job: Size, clear_before: Night?, clear_after: Night? }

pub fn Sighting.spell(self) -> Spell {
  Spell { job: @job, clear_before: @clear_before, clear_after: @clear_after }
}

// The job really failed like this, and the clear nights are its nearest ones on either side.
pub spec fn Sighting.is_true_of(self, job: Job) -> Bool {
  (any run in job.runs {
    run.night == @night
      and run.outcome is :failed(stage, message)
      and stage == @stage
      and message == @message
  })
    and (if @clear_before is some(clear) {
      clear < @night and job.is_clear(@stage, clear)
    } else {
      true
    })
    and (if @clear_after is some(clear) {
      @night < clear and job.is_clear(@stage, clear)
    } else {
      true
    })
    and every run in job.runs { not (is_evidence(run, @stage) and @is_in_spell(run.night)) }
}

pub spec fn Sighting.is_in_spell(self, night: Int) -> Bool {
  not (@clear_before is some(before) and night <= before)
    and not (@clear_after is some(after) and after <= night)
}

pub spec fn Sighting.is_true(self, jobs: [Job]) -> Bool {
  @job < jobs.size and @is_true_of(jobs[@job])
}

pub spec fn Sighting.is_of_its_run(self, jobs: [Job]) -> Bool {
  @job < jobs.size and @is_of_its_run_in(jobs[@job])
}

spec fn Sighting.is_of_its_run_in(self, job: Job) -> Bool {
  @run < job.runs.size
    and job.runs[@run].outcome is :failed(stage, message)
    and stage == @stage
    and message == @message
}

// One job on one night, which has at most one run.
pub spec data Slot { job: Int, night: Int }

pub spec fn mentions(found: [Sighting], slot: Slot) -> Int {
  found.count(sighting => sighting.job == slot.job and sighting.night == slot.night)
}

pub spec fn failed_runs(jobs: [Job], slot: Slot) -> Int {
  if 0 <= slot.job < jobs.size and jobs[slot.job].failed_on(slot.night) { 1 } else { 0 }
}

pub spec fn are_in_order(found: [Sighting]) -> Bool {
  every i in 0..found.size {
    every j in 0..i { found[j].night <= found[i].night }
  }
}

// Whether the sightings could be those of one fault.
pub spec fn is_history(found: [Sighting]) -> Bool {
  are_in_order(found) and every sighting in found { sighting.stage == found[0].stage }
}

// Each sighting is inside its own spell, and two spells of a job are the same or don't overlap.
pub spec fn spells_are_apart(found: [Sighting]) -> Bool {
  (every seen in found { seen.is_in_spell(seen.night) }) and every a in found {
    every b in found {
      a.job != b.job
        or a.ends_before(b)
        or b.ends_before(a)
        or (a.clear_before == b.clear_before and a.clear_after == b.clear_after)
    }
  }
}

spec fn Sighting.ends_before(self, other: Sighting) -> Bool {
  @clear_after is some(end) and other.clear_before is some(start) and end <= start
}

pub proof fn true_spells_are_apart(found: [Sighting], jobs: [Job]) {
  require is_history(found), every seen in found { seen.is_true(jobs) }

  claim spells_are_apart(found)
}

// Returns a sighting for each failed run, in order of night and then of job.
pub fn find_all(jobs: [Job]) -> List<Sighting> {
  claim every sighting in result { sighting.is_true(jobs) }
  claim every sighting in result { sighting.is_of_its_run(jobs) }
  claim are_in_order(result)
  claim every slot: Slot { mentions(result, slot) == failed_runs(jobs, slot) }

  var found = List<Sighting>()
  for position, job in jobs { found.append(find_in_job(position, job)) }

  found.sort_by_int(sighting => sighting.night)
  found
}

fn find_in_job(position: Size, job: Job) -> List<Sighting> {
  claim every sighting in result { sighting.job == position and sighting.is_true_of(job) }
  claim every sighting in result { sighting.is_of_its_run_in(job) }
  claim every slot: Slot {
    mentions(result, slot) == if slot.job == position and job.failed_on(slot.night) { 1 } else { 0 }
  }

  var found = List<Sighting>(), clear_by_stage = Map<Stage, List<Night>>()
  for at, run in job.runs {
    invariant every cached, nights in clear_by_stage { nights == job.clear_nights(cached) }

    :failed(stage, message) = run.outcome else continue
    clear = clear_by_stage.get_or_insert_by(stage, () => job.clear_nights(stage))
    next = clear.partition_point(night => night < run.night)
    found.push(Sighting {
      job: position,
      run: at,
      night: run.night,
      stage,
      message,
      clear_before: clear.get(next - 1),
      clear_after: clear.get(next),
    })
  }

  found
}
