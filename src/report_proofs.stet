// Carries what's proved of sightings, faults and covers over to the report's names and dates.
part of report

spec fn FailedRun.shows(self, seen: Sighting, jobs: [Job]) -> Bool {
  seen.job < jobs.size
    and @job == jobs[seen.job].name
    and @day() == seen.night
    and @message == seen.message
}

spec fn shows_all(history: [FailedRun], sighted: [Sighting], jobs: [Job]) -> Bool {
  history.size == sighted.size and every i in 0..history.size { history[i].shows(sighted[i], jobs) }
}

proof fn names_keep_the_count(history: [FailedRun], sighted: [Sighting], jobs: [Job], slot: Slot) {
  require are_in_name_order(jobs), shows_all(history, sighted, jobs), 0 <= slot.job < jobs.size

  claim times_in(history, jobs[slot.job].name, slot.night) == mentions(sighted, slot)

  if history.size > 0 {
    names_keep_the_count(history[..history.size - 1], sighted[..history.size - 1], jobs, slot)
  }
}

// What the jobs' runs say of the listed run is what its sighting's clear nights say.
spec fn FailedRun.agrees_with(self, seen: Sighting, jobs: [Job]) -> Bool {
  seen.is_in_spell(seen.night)
    and @is_cured(seen.stage, jobs) == (seen.clear_after is not none)
    and every night: Int { @reaches(night, seen.stage, jobs) == seen.is_in_spell(night) }
}

proof fn a_true_sighting_agrees(listed: FailedRun, seen: Sighting, jobs: [Job]) {
  require are_in_name_order(jobs), seen.is_true(jobs), listed.shows(seen, jobs)

  claim listed.agrees_with(seen, jobs)
}

spec fn Entry.shows(self, fault: Fault, jobs: [Job]) -> Bool {
  shows_all(@history, fault.history, jobs)
    and every i in 0..@history.size { @history[i].agrees_with(fault.history[i], jobs) }
}

proof fn possible_nights_are_true(entry: Entry, fault: Fault, jobs: [Job]) {
  require entry.shows(fault, jobs), entry.possible == lifetime(fault, lifetimes.possible(fault))

  claim entry.has_true_possible_nights(fault.stage(), jobs)
}

proof fn likely_nights_are_true(entry: Entry, fault: Fault, jobs: [Job]) {
  require entry.shows(fault, jobs), entry.likely == lifetime(fault, lifetimes.likely(fault))

  claim entry.has_true_likely_nights(fault.stage(), jobs)
}

proof fn the_wait_ends_with_cures_or_retirement(
  entry: Entry,
  stage: Int,
  jobs: [Job],
  retired: RetiredJobs,
) {
  require entry.has_true_jobs(stage, jobs, retired)

  claim entry.awaiting.is_empty()
    == every listed in entry.history { listed.is_cured(stage, jobs) or retired.has(listed.job) }
}

proof fn the_status_is_true(
  entry: Entry,
  fault: Fault,
  is_hidden_since: Bool,
  jobs: [Job],
  retired: RetiredJobs,
) {
  require entry.shows(fault, jobs), entry.has_true_jobs(fault.stage(), jobs, retired)
  require entry.status == lifetimes.status(fault, is_hidden_since, not entry.awaiting.is_empty())
  require is_hidden_since == entry.is_hidden_after(fault.last_seen())

  claim entry.has_true_status(fault.stage(), jobs, retired)
  claim entry.awaiting.is_empty() == (entry.status == :fixed or entry.status == :closed)

  the_wait_ends_with_cures_or_retirement(entry, fault.stage(), jobs, retired)
}

proof fn the_jobs_are_true(entry: Entry, fault: Fault, jobs: [Job], retired: RetiredJobs) {
  require entry.shows(fault, jobs)
  require every name: Text {
    entry.jobs.has(name) == any seen in fault.history { is_named(seen.job, name, jobs) }
  }

  require every name: Text {
    entry.awaiting.has(name)
      == (not retired.has(name) and any seen in fault.history {
        is_named(seen.job, name, jobs) and seen.clear_after is none
      })
  }

  claim entry.has_true_jobs(fault.stage(), jobs, retired)
}

spec fn is_named(position: Int, name: Str, jobs: [Job]) -> Bool {
  0 <= position < jobs.size and jobs[position].name == name
}

proof fn ids_are_distinct() {
  claim every id: Text {
    every a: Size {
      every b: Size {
        if is_id_of(id, a) and is_id_of(id, b) { a == b }
      }
    }
  }
}

spec fn Hiding.includes(self, cover: Cover, jobs: [Job]) -> Bool {
  is_id_of(@fault, cover.stop.fault)
    and @is_certain == cover.is_certain
    and @has_night(cover.stop.night)
    and any name in @jobs { is_named(cover.stop.job, name, jobs) }
}

// All that it says is said by one of the covers.
spec fn Hiding.comes_from(self, covers: [Cover], stage: Int, jobs: [Job]) -> Bool {
  (any cover in covers {
    @includes(cover, jobs) and @is_same_stage == (cover.stop.stage == stage)
  })
    and (every night in @nights {
      any cover in covers {
        @includes(cover, jobs) and cover.stop.night == time.epoch_day(night)
      }
    })
    and every name in @jobs {
      any cover in covers {
        @includes(cover, jobs) and is_named(cover.stop.job, name, jobs)
      }
    }
}

spec fn lists_covers(all_listed: [Hiding], covers: [Cover], stage: Int, jobs: [Job]) -> Bool {
  opaque
  (every listed in all_listed { listed.comes_from(covers, stage, jobs) })
    and every cover in covers {
      any listed in all_listed { listed.includes(cover, jobs) }
    }
}

proof fn hidings_keep_the_nights(entry: Entry, covers: [Cover], fault: Fault, jobs: [Job]) {
  require lists_covers(entry.hidden_behind, covers, fault.stage(), jobs)

  claim entry.is_hidden_after(fault.last_seen())
    == any cover in covers { cover.stop.night > fault.last_seen() }
}

// Each entry has the id, the stage and the history of the fault in its position.
spec fn show_faults(entries: [Entry], found: [Fault], jobs: [Job], stages: Stages) -> Bool {
  entries.size == found.size and every at in 0..found.size {
    is_id_of(entries[at].id, at)
      and entries[at].stage_in(stages) == found[at].stage()
      and entries[at].shows(found[at], jobs)
  }
}

proof fn a_stop_agrees(run: FailedRun, stop: Stop, hidden: Entry, fault: Fault, jobs: [Job]) {
  require are_in_name_order(jobs), hidden.shows(fault, jobs)
  require is_named(stop.job, run.job, jobs), run.day() == stop.night

  claim every at in 0..fault.history.size {
    run.may_hide(hidden.history[at], fault.stage(), jobs) == stop.is_in(fault.history[at].spell())
  }

  claim run.is_amid(hidden, fault.stage(), jobs) == stop.is_amid(fault)
}

proof fn a_cover_is_rightly_listed(
  listed: Hiding,
  cover: Cover,
  run: FailedRun,
  hidden: Entry,
  fault: Fault,
  jobs: [Job],
) {
  require are_in_name_order(jobs), hidden.shows(fault, jobs), listed.includes(cover, jobs)
  require is_named(cover.stop.job, run.job, jobs), run.day() == cover.stop.night
  require cover.stop.is_during(fault), cover.is_certain == cover.stop.is_amid(fault)

  claim listed.rightly_lists(run, hidden, fault.stage(), jobs)

  a_stop_agrees(run, cover.stop, hidden, fault, jobs)
}

proof fn a_hiding_is_true(
  listed: Hiding,
  hidden: Size,
  covers: [Cover],
  entries: [Entry],
  found: [Fault],
  jobs: [Job],
  stages: Stages,
) {
  require are_in_name_order(jobs), show_faults(entries, found, jobs, stages), hidden < found.size
  require listed.comes_from(covers, found[hidden].stage(), jobs)
  require every cover in covers {
    cover.is_true(hidden, found) and cover.stop.stage <= found[hidden].stage()
  }

  claim any hider in entries { listed.is_true(hider, entries[hidden], jobs, stages) }

  stage = found[hidden].stage()
  first = covers.first_where(
    cover => listed.includes(cover, jobs) and listed.is_same_stage == (cover.stop.stage == stage)
  ) else return
  hider = first.stop.fault
  ids_are_distinct()
  prove every cover in covers {
    if listed.includes(cover, jobs) {
      any run in entries[hider].history {
        is_named(cover.stop.job, run.job, jobs)
          and run.day() == cover.stop.night
          and listed.rightly_lists(run, entries[hidden], stage, jobs)
      }
    }
  } by {
    if found[hider].history.find_where(
      seen => seen.job == cover.stop.job and seen.night == cover.stop.night
    ) is some(at) {
      a_cover_is_rightly_listed(
        listed,
        cover,
        entries[hider].history[at],
        entries[hidden],
        found[hidden],
        jobs,
      )
    }
  }

  prove listed.fault == entries[hider].id and listed.fault != entries[hidden].id
  prove listed.is_true(entries[hider], entries[hidden], jobs, stages)
}

proof fn no_hiding_is_missed(
  hider: Size,
  hidden: Size,
  covers: [Cover],
  entries: [Entry],
  found: [Fault],
  jobs: [Job],
  stages: Stages,
) {
  require are_in_name_order(jobs), show_faults(entries, found, jobs, stages)
  require hidden < found.size, hider < found.size, hider != hidden
  require lists_covers(entries[hidden].hidden_behind, covers, found[hidden].stage(), jobs)
  require every cover in covers { cover.is_true(hidden, found) }
  require every stop: Stop {
    if stop.hides(hidden, found) { hiding.is_listed(stop, covers) }
  }

  claim entries[hidden].misses_no_hiding_by(entries[hider], entries, jobs, stages)

  (entry, stage) = (entries[hidden], found[hidden].stage())
  prove every at, run in entries[hider].history {
    every seen in entry.history {
      if run.may_hide(seen, stage, jobs)
          and (found[hider].stage() < stage
            or run.is_amid(entry, stage, jobs)
            or run.is_nearest_to(seen.day(), entries[hider], entries)) {
        any listed in entry.hidden_behind {
          listed.fault == entries[hider].id and listed.rightly_lists(run, entry, stage, jobs)
        }
      }
    }
  } by {
    stop = Stop.of(found[hider].history[at], hider)
    a_stop_agrees(run, stop, entry, found[hidden], jobs)
    prove if run.is_nearest_to(seen.day(), entries[hider], entries) {
      stop.is_nearest_to(seen.day(), found)
    }

    if covers.first_where(each => each.stop == stop) is some(cover)
        and entry.hidden_behind.first_where(each => each.includes(cover, jobs)) is some(listed) {
      a_cover_is_rightly_listed(listed, cover, run, entry, found[hidden], jobs)
    }
  }
}
