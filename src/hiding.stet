// Finds the runs in which one fault kept another from being seen.
import ./faults { Fault }
import ./jobs { Job, Stage }
import ./nights { Night }
import ./sightings { Sighting, Spell, are_in_order, spells_are_apart }

// A failed run, with its fault's position in the list of faults.
pub data Stop { job: Size, night: Night, stage: Stage, fault: Size }

// A run that another fault stopped. It's certain to have hidden this one if that job showed this
// one both before and after. Otherwise this one may not have been there.
pub data Cover { stop: Stop, is_certain: Bool }

spec fn Stop.is_true(self, faults: [Fault]) -> Bool {
  @fault < faults.size and any run in faults[@fault].history {
    run.job == @job and run.night == @night and run.stage == @stage
  }
}

spec fn Stop.is_in_spell_of(self, seen: Sighting) -> Bool {
  seen.job == @job and seen.is_in_spell(@night)
}

// Whether the fault may have been there, in that job on that night.
spec fn Stop.is_during(self, fault: Fault) -> Bool {
  any seen in fault.history { @is_in_spell_of(seen) }
}

// Whether that job showed the fault both before and after, with no clear night in between.
spec fn Stop.is_amid(self, fault: Fault) -> Bool {
  (any seen in fault.history { @is_in_spell_of(seen) and seen.night < @night })
    and any seen in fault.history { @is_in_spell_of(seen) and @night < seen.night }
}

// Returns the covers of each fault.
pub fn find_all(faults: [Fault]) -> List<List<Cover>> {
  proved require every fault in faults { spells_are_apart(fault.history) }
  claim result.size == faults.size
  claim every hidden, covers in result {
    every cover in covers {
      cover.stop.fault != hidden
        and cover.stop.is_true(faults)
        and cover.stop.is_during(faults[hidden])
        and cover.is_certain == cover.stop.is_amid(faults[hidden])
    }
  }

  stops = all_stops(faults)
  List.filled_by(faults.size, hidden => covers_of(hidden, faults[hidden], stops))
}

// No fault is blamed for hiding one that a run would have met first.
pub proof fn a_cover_is_in_no_later_stage(stop: Stop, hidden: Fault, faults: [Fault], jobs: [Job]) {
  require every fault in faults {
    every seen in fault.history { seen.is_true(jobs) }
  }

  require faults.has(hidden), stop.is_true(faults), stop.is_during(hidden)

  claim stop.stage <= hidden.stage()
}

fn covers_of(hidden: Size, fault: Fault, stops: [Stop]) -> List<Cover> {
  proved require are_sorted(stops), spells_are_apart(fault.history)
  claim every cover in result { cover.is_certain == cover.stop.is_amid(fault) }
  claim every cover in result {
    cover.stop.fault != hidden and stops.has(cover.stop) and cover.stop.is_during(fault)
  }

  var covers = List<Cover>()
  for spell, seen in fault.history.group_by(sighting => sighting.spell()) {
    covers.append(covers_in_spell(hidden, seen, stops_within(spell, stops)))
  }

  covers
}

spec fn are_sorted(stops: [Stop]) -> Bool {
  every i in 0..stops.size {
    every j in 0..i {
      (stops[j].job, stops[j].night) <= (stops[i].job, stops[i].night)
    }
  }
}

fn all_stops(faults: [Fault]) -> List<Stop> {
  claim are_sorted(result)
  claim every stop in result { stop.is_true(faults) }

  var stops = List<Stop>()
  for position, fault in faults {
    for run in fault.history {
      stops.push(Stop { job: run.job, night: run.night, stage: run.stage, fault: position })
    }
  }

  stops.sort_by(stop => (stop.job, stop.night))
  stops
}

// None of these got past the spell's stage, or the spell would have ended there.
fn stops_within(spell: Spell, stops: [Stop]) -> [Stop] {
  proved require are_sorted(stops)
  claim every stop in result {
    stops.has(stop)
      and stop.job == spell.job
      and not (spell.clear_before is some(before) and stop.night <= before)
      and not (spell.clear_after is some(after) and after <= stop.night)
  }

  low = (spell.job, spell.clear_before else Int.min_value())
  high = (spell.job, spell.clear_after else Int.max_value())
  start = stops.partition_point(stop => (stop.job, stop.night) <= low)
  end = stops.partition_point(stop => (stop.job, stop.night) < high)
  stops[start..end]
}

fn covers_in_spell(hidden: Size, seen: [Sighting], stops: [Stop]) -> List<Cover> {
  proved require are_in_order(seen)
  claim every cover in result { cover.stop.fault != hidden and stops.has(cover.stop) }
  claim every cover in result {
    cover.is_certain
      == (seen.any(run => run.night < cover.stop.night)
        and seen.any(run => cover.stop.night < run.night))
  }

  (first, last) = (seen[0], seen[seen.size - 1])
  previous = stops.last_where(stop => stop.night < first.night)?.fault
  next = stops.first_where(stop => stop.night > last.night)?.fault

  var covers = List<Cover>()
  for stop in stops {
    if stop.fault == hidden { continue }
    is_certain = first.night < stop.night < last.night

    // Of a long series of errors in one stage, any might hide any other. Listing all those pairs
    // would swamp the report, so each is linked only to its neighbors.
    is_neighbor = previous == stop.fault or next == stop.fault
    if stop.stage < first.stage or is_certain or is_neighbor {
      covers.push(Cover { stop, is_certain })
    }
  }

  covers
}
