// Finds the runs in which one fault kept another from being seen.
import ./faults { Fault }
import ./jobs { Job, Stage }
import ./nights { Night }
import ./sightings { Sighting, Spell, is_history, spells_are_apart }

// A failed run, with its fault's position in the list of faults.
pub data Stop { job: Size, night: Night, stage: Stage, fault: Size }

pub fn Stop.of(run: Sighting, fault: Size) -> Stop {
  Stop { job: run.job, night: run.night, stage: run.stage, fault }
}

// A run that another fault stopped. It's certain to have hidden this one if that job showed this
// one both before and after, in one spell. Otherwise this one may not have been there.
pub data Cover { stop: Stop, is_certain: Bool }

pub spec fn Stop.is_true(self, faults: [Fault]) -> Bool {
  @fault < faults.size and any run in faults[@fault].history {
    run.job == @job and run.night == @night and run.stage == @stage
  }
}

pub spec fn Stop.is_in(self, spell: Spell) -> Bool {
  @job == spell.job
    and not (spell.clear_before is some(before) and @night <= before)
    and not (spell.clear_after is some(after) and after <= @night)
}

// Whether the fault may have been there, in that job on that night.
pub spec fn Stop.is_during(self, fault: Fault) -> Bool {
  any seen in fault.history { @is_in(seen.spell()) }
}

// Whether that job showed the fault both before and after, with no clear night in between.
pub spec fn Stop.is_amid(self, fault: Fault) -> Bool {
  (any seen in fault.history { @is_in(seen.spell()) and seen.night < @night })
    and any seen in fault.history { @is_in(seen.spell()) and @night < seen.night }
}

pub spec fn Cover.is_true(self, hidden: Size, faults: [Fault]) -> Bool {
  hidden < faults.size
    and @stop.fault != hidden
    and @stop.is_true(faults)
    and @stop.is_during(faults[hidden])
    and @is_certain == @stop.is_amid(faults[hidden])
}

// Whether only this run's fault stopped its job from then until that night, in either direction.
pub spec fn Stop.is_nearest_to(self, night: Int, faults: [Fault]) -> Bool {
  @night != night and every position, fault in faults {
    every run in fault.history {
      if run.job == @job and (@night <= run.night < night or night < run.night <= @night) {
        position == @fault
      }
    }
  }
}

// Whether the run has to be listed as a cover of that fault.
pub spec fn Stop.hides(self, hidden: Size, faults: [Fault]) -> Bool {
  hidden < faults.size
    and @fault != hidden
    and @is_true(faults)
    and any seen in faults[hidden].history {
      @is_in(seen.spell())
        and (@stage < seen.stage or @is_amid(faults[hidden]) or @is_nearest_to(seen.night, faults))
    }
}

// Returns the covers of each fault.
pub fn find_all(faults: [Fault]) -> List<List<Cover>> {
  proved require every fault in faults { spells_are_apart(fault.history) }
  claim result.size == faults.size
  claim every hidden, covers in result {
    every cover in covers { cover.is_true(hidden, faults) }
  }

  // No cover is missed.
  claim every hidden, covers in result {
    every stop: Stop {
      if stop.hides(hidden, faults) { is_listed(stop, covers) }
    }
  }

  stops = all_stops(faults)
  var found = List<List<Cover>>()
  for position, fault in faults {
    invariant found.size == position

    found.push(covers_of(position, fault, stops))
  }

  found
}

// No fault is blamed for hiding one that a run would have met first.
pub proof fn a_cover_is_in_no_later_stage(stop: Stop, hidden: Fault, faults: [Fault], jobs: [Job]) {
  require every fault in faults {
    every seen in fault.history { seen.is_true(jobs) }
  }

  require faults.has(hidden), stop.is_true(faults), stop.is_during(hidden)

  claim stop.stage <= hidden.stage()
}

pub spec fn is_listed(stop: Stop, covers: [Cover]) -> Bool {
  any cover in covers { cover.stop == stop }
}

// This is `is_nearest_to`, for a list of stops.
spec fn Stop.is_nearest_among(self, night: Int, stops: [Stop]) -> Bool {
  @night != night and every other in stops {
    if other.job == @job and (@night <= other.night < night or night < other.night <= @night) {
      other.fault == @fault
    }
  }
}

// This is `hides`, for one sighting and a list of stops.
spec fn Stop.obscures(self, seen: Sighting, fault: Fault, stops: [Stop]) -> Bool {
  @is_in(seen.spell())
    and (@stage < seen.stage or @is_amid(fault) or @is_nearest_among(seen.night, stops))
}

fn covers_of(hidden: Size, fault: Fault, stops: [Stop]) -> List<Cover> {
  proved require are_sorted(stops), spells_are_apart(fault.history)
  proved require every run in fault.history { stops.has(Stop.of(run, hidden)) }
  claim every cover in result { cover.is_certain == cover.stop.is_amid(fault) }
  claim every cover in result {
    cover.stop.fault != hidden and stops.has(cover.stop) and cover.stop.is_during(fault)
  }

  claim every stop in stops {
    every run in fault.history {
      if stop.fault != hidden and stop.obscures(run, fault, stops) { is_listed(stop, result) }
    }
  }

  by_spell = sightings_by_spell(fault)
  var covers = List<Cover>()
  for spell, seen in by_spell {
    invariant every cover in covers { cover.is_certain == cover.stop.is_amid(fault) }

    invariant every stop in stops {
      every run in fault.history {
        if not _rest.has(run.spell())
            and stop.fault != hidden
            and stop.obscures(run, fault, stops) {
          is_listed(stop, covers)
        }
      }
    }

    nearby = stops_within(spell, stops)
    in_spell = covers_in_spell(hidden, seen, nearby)
    prove every stop in stops {
      every run in seen {
        if stop.is_nearest_among(run.night, stops) { stop.is_nearest_among(run.night, nearby) }
      }
    }

    prove every stop in stops {
      every run in seen {
        if stop.fault != hidden and stop.obscures(run, fault, stops) { is_listed(stop, in_spell) }
      }
    }

    covers.append(in_spell)
  }

  covers
}

fn sightings_by_spell(fault: Fault) -> Map<Spell, List<Sighting>> {
  proved require spells_are_apart(fault.history)
  claim every run in fault.history { result.get(run.spell()) is some(seen) and seen.has(run) }
  claim every spell, seen in result {
    not seen.is_empty()
      and is_history(seen)
      and every run in seen { fault.history.has(run) and run.spell() == spell }
  }

  claim every spell, seen in result {
    every stop: Stop {
      if stop.is_in(spell) { stop.is_amid(fault) == stop.is_between(seen) }
    }
  }

  by_spell = fault.history.group_by(sighting => sighting.spell())
  prove every spell, seen in by_spell { is_history(seen) } by {
    a_spell_is_a_history(fault.history, spell)
  }

  prove every spell, seen in by_spell {
    every stop: Stop {
      if stop.is_in(spell) { stop.is_amid(fault) == stop.is_between(seen) }
    }
  } by {
    only_one_spell_matters(fault, spell, seen)
  }

  by_spell
}

proof fn a_spell_is_a_history(history: [Sighting], spell: Spell) {
  require is_history(history)
  claim is_history(history.filter(run => run.spell() == spell))
}

proof fn only_one_spell_matters(fault: Fault, spell: Spell, seen: [Sighting]) {
  require spells_are_apart(fault.history), not seen.is_empty()
  require every run in seen { fault.history.has(run) and run.spell() == spell }
  require every run in fault.history {
    if run.spell() == spell { seen.has(run) }
  }

  claim every stop: Stop {
    if stop.is_in(spell) { stop.is_amid(fault) == stop.is_between(seen) }
  }
}

spec fn are_sorted(stops: [Stop]) -> Bool {
  every i in 0..stops.size {
    every j in 0..i {
      (stops[j].job, stops[j].night) <= (stops[i].job, stops[i].night)
    }
  }
}

fn all_stops(faults: [Fault]) -> List<Stop> {
  claim are_sorted(result)
  claim every stop in result { stop.is_true(faults) }
  claim every stop: Stop {
    if stop.is_true(faults) { result.has(stop) }
  }

  var stops = List<Stop>()
  for position, fault in faults {
    for run in fault.history { stops.push(Stop.of(run, position)) }
  }

  stops.sort_by(stop => (stop.job, stop.night))
  stops
}

// None of these got past the spell's stage, or the spell would have ended there.
fn stops_within(spell: Spell, stops: [Stop]) -> [Stop] {
  proved require are_sorted(stops)
  claim every stop in result { stops.has(stop) and stop.is_in(spell) }
  claim are_sorted(result)
  claim every stop in stops {
    if stop.is_in(spell) { result.has(stop) }
  }

  low = (spell.job, spell.clear_before else Int.min_value())
  high = (spell.job, spell.clear_after else Int.max_value())
  start = stops.partition_point(stop => (stop.job, stop.night) <= low)
  end = stops.partition_point(stop => (stop.job, stop.night) < high)
  stops[start..end]
}

// This is `is_amid`, for the sightings in one spell.
spec fn Stop.is_between(self, seen: [Sighting]) -> Bool {
  seen.any(run => run.night < @night) and seen.any(run => @night < run.night)
}

fn covers_in_spell(hidden: Size, seen: [Sighting], stops: [Stop]) -> List<Cover> {
  proved require is_history(seen), are_sorted(stops)
  proved require every run in seen {
    stops.has(Stop.of(run, hidden)) and every stop in stops { stop.job == run.job }
  }

  claim every cover in result { cover.stop.fault != hidden and stops.has(cover.stop) }
  claim every cover in result { cover.is_certain == cover.stop.is_between(seen) }
  claim every stop in stops {
    if stop.fault != hidden
        and (stop.is_between(seen) or any run in seen {
          stop.stage < run.stage or stop.is_nearest_among(run.night, stops)
        }) {
      is_listed(stop, result)
    }
  }

  (first, last) = (seen[0], seen[seen.size - 1])
  previous = stops.last_where(stop => stop.night < first.night)?.fault
  next = stops.first_where(stop => stop.night > last.night)?.fault

  var covers = List<Cover>()
  for stop in stops {
    if stop.fault == hidden { continue }
    is_certain = first.night < stop.night < last.night

    // Of a long series of errors in one stage, any might hide any other. Listing all those pairs
    // would swamp the report, so each is linked only to its neighbors.
    is_neighbor = previous == stop.fault or next == stop.fault
    if stop.stage < first.stage or is_certain or is_neighbor {
      covers.push(Cover { stop, is_certain })
    }
  }

  covers
}
