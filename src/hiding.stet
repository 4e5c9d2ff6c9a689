// Finds the runs in which one fault kept another from being seen.
import ./faults { Fault }
import ./jobs { Stage }
import ./nights { Night }
import ./sightings { Sighting, Spell }

// A failed run, with its fault's position in the list of faults.
pub data Stop { job: Size, night: Night, stage: Stage, fault: Size }

// A run that another fault stopped. It's certain to have hidden this one if that job showed this
// one both before and after. Otherwise this one may not have been there.
pub data Cover { stop: Stop, is_certain: Bool }

// Returns the covers of each fault.
pub fn find_all(faults: [Fault]) -> List<List<Cover>> {
  stops = all_stops(faults)
  List.filled_by(faults.size, hidden => {
    var covers = List<Cover>()
    for spell, seen in faults[hidden].history.group_by(sighting => sighting.spell()) {
      covers.append(covers_in_spell(hidden, seen, stops_within(spell, stops)))
    }

    covers
  })
}

// In order of job and then of night.
fn all_stops(faults: [Fault]) -> List<Stop> {
  var stops = List<Stop>()
  for position, fault in faults {
    for run in fault.history {
      stops.push(Stop { job: run.job, night: run.night, stage: run.stage, fault: position })
    }
  }

  stops.sort_by(stop => (stop.job, stop.night))
  stops
}

// None of these got past the spell's stage, or the spell would have ended there.
fn stops_within(spell: Spell, stops: [Stop]) -> [Stop] {
  low = (spell.job, spell.clear_before else Int.min_value())
  high = (spell.job, spell.clear_after else Int.max_value())
  start = stops.partition_point(stop => (stop.job, stop.night) <= low)
  end = stops.partition_point(stop => (stop.job, stop.night) < high)
  stops[start..end]
}

fn covers_in_spell(hidden: Size, seen: [Sighting], stops: [Stop]) -> List<Cover> {
  (first, last) = (seen[0], seen[seen.size - 1])
  previous = stops.last_where(stop => stop.night < first.night)?.fault
  next = stops.first_where(stop => stop.night > last.night)?.fault

  var covers = List<Cover>()
  for stop in stops {
    if stop.fault == hidden { continue }
    is_certain = first.night < stop.night < last.night

    // Of a long series of errors in one stage, any might hide any other. Listing all those pairs
    // would swamp the report, so each is linked only to its neighbors.
    is_neighbor = previous == stop.fault or next == stop.fault
    if stop.stage < first.stage or is_certain or is_neighbor {
      covers.push(Cover { stop, is_certain })
    }
  }

  covers
}
