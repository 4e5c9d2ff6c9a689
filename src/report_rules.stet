// What the claims on `Report.of` mean. These read only the report, the jobs' runs, the stages
// and the retired names, and use none of the code that works out a report.
part of report

spec fn FailedRun.day(self) -> Int { time.epoch_day(@night) }

spec fn Entry.stage_in(self, stages: Stages) -> Int { stages.find(@stage) else -1 }

spec fn times_listed(entries: [Entry], job: Str, night: Int) -> Int {
  entries.sum(entry => times_in(entry.history, job, night))
}

spec fn times_in(history: [FailedRun], job: Str, night: Int) -> Int {
  history.count(listed => listed.job == job and listed.day() == night)
}

// That job failed on that night, in that stage and with that message.
spec fn FailedRun.is_real(self, stage: Int, jobs: [Job]) -> Bool {
  any job in jobs {
    job.name == @job and any run in job.runs {
      run.night == @day()
        and run.outcome is :failed(stopped_at, message)
        and stopped_at == stage
        and message == @message
    }
  }
}

spec fn Entry.has_true_history(self, stage: Int, jobs: [Job]) -> Bool {
  not @history.is_empty()
    and (every listed in @history { listed.is_real(stage, jobs) })
    and every i in 0..@history.size {
      every j in 0..i { @history[j].day() <= @history[i].day() }
    }
}

spec fn Entry.first_seen(self) -> Int {
  if @history.first() is some(listed) { listed.day() } else { 0 }
}

spec fn Entry.last_seen(self) -> Int {
  if @history.last() is some(listed) { listed.day() } else { 0 }
}

// Whether its job never got past the stage from then until that night, in either direction.
spec fn FailedRun.reaches(self, night: Int, stage: Int, jobs: [Job]) -> Bool {
  opaque
  not any job in jobs {
    job.name == @job and any run in job.runs {
      is_evidence(run, stage) and (night <= run.night < @day() or @day() < run.night <= night)
    }
  }
}

spec fn Window.has(self, night: Int) -> Bool {
  not (@earliest is some(earliest) and night < time.epoch_day(earliest))
    and not (@latest is some(latest) and time.epoch_day(latest) < night)
}

// A night is possible just when one of the failed runs reaches it.
spec fn Entry.has_true_possible_nights(self, stage: Int, jobs: [Job]) -> Bool {
  opaque
  every night: Int {
    is_reached = any listed in @history { listed.reaches(night, stage, jobs) }
    @possible.first_night.has(night) == (night <= @first_seen() and is_reached)
      and @possible.last_night.has(night) == (night >= @last_seen() and is_reached)
  }
}

// A night is likely just when all of the first failed runs reach it, or all of the last.
spec fn Entry.has_true_likely_nights(self, stage: Int, jobs: [Job]) -> Bool {
  opaque
  every night: Int {
    @likely.first_night.has(night)
        == (night <= @first_seen() and @all_reach(@first_seen(), night, stage, jobs))
      and @likely.last_night.has(night)
        == (night >= @last_seen() and @all_reach(@last_seen(), night, stage, jobs))
  }
}

spec fn Entry.all_reach(self, from: Int, night: Int, stage: Int, jobs: [Job]) -> Bool {
  every listed in @history { listed.day() != from or listed.reaches(night, stage, jobs) }
}

// Whether its job has got past the stage since.
spec fn FailedRun.is_cured(self, stage: Int, jobs: [Job]) -> Bool {
  opaque
  any job in jobs {
    job.name == @job and any run in job.runs { run.night > @day() and is_evidence(run, stage) }
  }
}

spec fn Entry.is_hidden_after(self, night: Int) -> Bool {
  any listed in @hidden_behind {
    any later in listed.nights { time.epoch_day(later) > night }
  }
}

spec fn Entry.has_true_status(self, stage: Int, jobs: [Job], retired: RetiredJobs) -> Bool {
  opaque
  if every listed in @history { listed.is_cured(stage, jobs) } {
    @status == :fixed
  } else if every listed in @history { listed.is_cured(stage, jobs) or retired.has(listed.job) } {
    @status == :closed
  } else if any listed in @history {
    listed.day() == @last_seen() and listed.is_cured(stage, jobs)
  } {
    @status == :probably_fixed
  } else if @is_hidden_after(@last_seen()) {
    @status == :hidden
  } else {
    @status == :open
  }
}

spec fn Entry.has_true_jobs(self, stage: Int, jobs: [Job], retired: RetiredJobs) -> Bool {
  opaque
  every name: Text {
    @jobs.has(name) == (any listed in @history { listed.job == name })
      and @awaiting.has(name)
        == (not retired.has(name)
          and any listed in @history { listed.job == name and not listed.is_cured(stage, jobs) })
  }
}

spec fn Hiding.has_night(self, night: Int) -> Bool {
  any listed in @nights { time.epoch_day(listed) == night }
}

spec fn is_id_of(id: Str, position: Int) -> Bool {
  opaque
  id.bytes == ['F'] + signed_decimal(position + 1)
}

// Whether the error in `seen` may have been there when this run failed.
spec fn FailedRun.may_hide(self, seen: FailedRun, stage: Int, jobs: [Job]) -> Bool {
  @job == seen.job and seen.reaches(@day(), stage, jobs)
}

// Whether its job showed that fault before and after, and never got past its stage in between.
spec fn FailedRun.is_amid(self, hidden: Entry, stage: Int, jobs: [Job]) -> Bool {
  (any seen in hidden.history { @may_hide(seen, stage, jobs) and seen.day() < @day() })
    and any seen in hidden.history { @may_hide(seen, stage, jobs) and @day() < seen.day() }
}

// It has the run's night and job, the fault may have been there then, and its certainty is right.
spec fn Hiding.rightly_lists(
  self,
  stop: FailedRun,
  hidden: Entry,
  stage: Int,
  jobs: [Job],
) -> Bool {
  opaque
  @has_night(stop.day())
    and @jobs.has(stop.job)
    and (any seen in hidden.history { stop.may_hide(seen, stage, jobs) })
    and @is_certain == stop.is_amid(hidden, stage, jobs)
}

// The hider is another fault in no later a stage, and has a run for each night and job listed.
spec fn Hiding.is_true(self, hider: Entry, hidden: Entry, jobs: [Job], stages: Stages) -> Bool {
  opaque
  stage = hidden.stage_in(stages)
  @fault == hider.id
    and @fault != hidden.id
    and hider.stage_in(stages) <= stage
    and @is_same_stage == (hider.stage_in(stages) == stage)
    and not @nights.is_empty()
    and (every night in @nights {
      any stop in hider.history {
        stop.day() == time.epoch_day(night) and @rightly_lists(stop, hidden, stage, jobs)
      }
    })
    and every name in @jobs {
      any stop in hider.history {
        stop.job == name and @rightly_lists(stop, hidden, stage, jobs)
      }
    }
}

// Whether only the hider stopped this run's job from then until that night, in either direction.
spec fn FailedRun.is_nearest_to(self, night: Int, hider: Entry, entries: [Entry]) -> Bool {
  @day() != night and every entry in entries {
    every other in entry.history {
      if other.job == @job and (@day() <= other.day() < night or night < other.day() <= @day()) {
        entry.id == hider.id
      }
    }
  }
}

// A run that may have hidden it is listed if it stopped in an earlier stage, or between two
// sightings, or is the job's nearest failure to one.
spec fn Entry.misses_no_hiding_by(
  self,
  hider: Entry,
  entries: [Entry],
  jobs: [Job],
  stages: Stages,
) -> Bool {
  opaque
  stage = @stage_in(stages)
  every stop in hider.history {
    every seen in @history {
      if stop.may_hide(seen, stage, jobs)
          and (hider.stage_in(stages) < stage
            or stop.is_amid(self, stage, jobs)
            or stop.is_nearest_to(seen.day(), hider, entries)) {
        any listed in @hidden_behind {
          listed.fault == hider.id and listed.rightly_lists(stop, self, stage, jobs)
        }
      }
    }
  }
}
