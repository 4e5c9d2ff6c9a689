// Carries what's proved of sightings, faults and covers over to the report's names and dates.
part of report

spec fn FailedRun.shows(self, seen: Sighting, jobs: [Job]) -> Bool {
  seen.job < jobs.size
    and @job == jobs[seen.job].name
    and @day() == seen.night
    and @message == seen.message
}

spec fn shows_all(history: [FailedRun], sighted: [Sighting], jobs: [Job]) -> Bool {
  history.size == sighted.size and every i in 0..history.size { history[i].shows(sighted[i], jobs) }
}

proof fn names_keep_the_count(history: [FailedRun], sighted: [Sighting], jobs: [Job], slot: Slot) {
  require are_in_name_order(jobs), shows_all(history, sighted, jobs), 0 <= slot.job < jobs.size

  claim times_in(history, jobs[slot.job].name, slot.night) == mentions(sighted, slot)

  if history.size > 0 {
    names_keep_the_count(history[..history.size - 1], sighted[..history.size - 1], jobs, slot)
  }
}

// What the jobs' runs say of the listed run is what its sighting's clear nights say.
spec fn FailedRun.agrees_with(self, seen: Sighting, jobs: [Job]) -> Bool {
  seen.is_in_spell(seen.night)
    and @is_cured(seen.stage, jobs) == (seen.clear_after is not none)
    and every night: Int { @reaches(night, seen.stage, jobs) == seen.is_in_spell(night) }
}

proof fn a_true_sighting_agrees(listed: FailedRun, seen: Sighting, jobs: [Job]) {
  require are_in_name_order(jobs), seen.is_true(jobs), listed.shows(seen, jobs)

  claim listed.agrees_with(seen, jobs)

  prove every position, job in jobs {
    if job.name == listed.job { position == seen.job }
  }
}

spec fn Entry.shows(self, fault: Fault, jobs: [Job]) -> Bool {
  shows_all(@history, fault.history, jobs)
    and every i in 0..@history.size { @history[i].agrees_with(fault.history[i], jobs) }
}

proof fn possible_nights_are_true(entry: Entry, fault: Fault, jobs: [Job]) {
  require entry.shows(fault, jobs), entry.possible == lifetime(fault, lifetimes.possible(fault))

  claim entry.has_true_possible_nights(fault.stage(), jobs)
}

proof fn likely_nights_are_true(entry: Entry, fault: Fault, jobs: [Job]) {
  require entry.shows(fault, jobs), entry.likely == lifetime(fault, lifetimes.likely(fault))

  claim entry.has_true_likely_nights(fault.stage(), jobs)
}

proof fn the_status_is_true(entry: Entry, fault: Fault, is_hidden_since: Bool, jobs: [Job]) {
  require entry.shows(fault, jobs), entry.status == lifetimes.status(fault, is_hidden_since)
  require is_hidden_since == entry.is_hidden_after(fault.last_seen())

  claim entry.has_true_status(fault.stage(), jobs)
}

proof fn the_jobs_are_true(entry: Entry, fault: Fault, jobs: [Job]) {
  require entry.shows(fault, jobs)
  require every name: Text {
    entry.jobs.has(name) == any seen in fault.history { is_named(seen.job, name, jobs) }
  }

  require every name: Text {
    entry.awaiting.has(name)
      == any seen in fault.history { is_named(seen.job, name, jobs) and seen.clear_after is none }
  }

  claim entry.has_true_jobs(fault.stage(), jobs)
}

spec fn is_named(position: Int, name: Str, jobs: [Job]) -> Bool {
  0 <= position < jobs.size and jobs[position].name == name
}

spec fn is_id_of(id: Str, position: Int) -> Bool {
  opaque
  id.size > 0
    and id[0] == 'F'
    and parsed_int(id.bytes[1..]) is some(number)
    and number == position + 1
}

spec fn Hiding.includes(self, cover: Cover, jobs: [Job]) -> Bool {
  is_id_of(@fault, cover.stop.fault)
    and @is_certain == cover.is_certain
    and @has_night(cover.stop.night)
    and any name in @jobs { is_named(cover.stop.job, name, jobs) }
}

// All that it says is said by one of the covers.
spec fn Hiding.comes_from(self, covers: [Cover], stage: Int, jobs: [Job]) -> Bool {
  (any cover in covers {
    @includes(cover, jobs) and @is_same_stage == (cover.stop.stage == stage)
  })
    and (every night in @nights {
      any cover in covers {
        @includes(cover, jobs) and cover.stop.night == time.epoch_day(night)
      }
    })
    and every name in @jobs {
      any cover in covers {
        @includes(cover, jobs) and is_named(cover.stop.job, name, jobs)
      }
    }
}

spec fn lists_covers(all_listed: [Hiding], covers: [Cover], stage: Int, jobs: [Job]) -> Bool {
  opaque
  (every listed in all_listed { listed.comes_from(covers, stage, jobs) })
    and every cover in covers {
      any listed in all_listed { listed.includes(cover, jobs) }
    }
}

proof fn hidings_keep_the_nights(entry: Entry, covers: [Cover], fault: Fault, jobs: [Job]) {
  require lists_covers(entry.hidden_behind, covers, fault.stage(), jobs)

  claim entry.is_hidden_after(fault.last_seen())
    == any cover in covers { cover.stop.night > fault.last_seen() }
}
