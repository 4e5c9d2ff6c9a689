// Carries what's proved of sightings, faults and covers over to the report's names and dates.
part of report

spec fn FailedRun.shows(self, seen: Sighting, jobs: [Job]) -> Bool {
  seen.job < jobs.size
    and @job == jobs[seen.job].name
    and @day() == seen.night
    and @message == seen.message
}

spec fn shows_all(history: [FailedRun], sighted: [Sighting], jobs: [Job]) -> Bool {
  history.size == sighted.size and every i in 0..history.size { history[i].shows(sighted[i], jobs) }
}

proof fn names_keep_the_count(history: [FailedRun], sighted: [Sighting], jobs: [Job], slot: Slot) {
  require are_in_name_order(jobs), shows_all(history, sighted, jobs), 0 <= slot.job < jobs.size

  claim times_in(history, jobs[slot.job].name, slot.night) == mentions(sighted, slot)

  if history.size > 0 {
    names_keep_the_count(history[..history.size - 1], sighted[..history.size - 1], jobs, slot)
  }
}
