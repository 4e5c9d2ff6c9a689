// Divides each symptom's failed runs into faults, since an error that's cured and comes back is a
// new fault.
import ./jobs { Job, Stage }
import ./nights { Night }
import ./phrases { Phrases, Phrasing }
import ./settings { Settings }
import ./sightings { Sighting, Slot, Spell, failed_runs, is_history, mentions, spells_are_apart }
import ./symptoms

pub type Fault {
  pub readonly symptom: Size,
  pub readonly history: List<Sighting>,    // in order of night and then of job
  pub readonly phrasings: List<Phrasing>,  // the first run of each phrase in the history
}
  claim not @history.is_empty() and is_history(@history)

pub fn Fault.stage(self) -> Stage { @history[0].stage }

pub fn Fault.first_seen(self) -> Night { @history[0].night }

pub fn Fault.last_seen(self) -> Night { @history[@history.size - 1].night }

// Returns the faults in order of the night, the stage and the job in which they were first seen.
pub fn find_all(jobs: [Job], settings: Settings) -> List<Fault> {
  // Every failed run is in exactly one fault's history, once, and no other run is in any.
  claim every slot: Slot {
    result.sum(fault => mentions(fault.history, slot)) == failed_runs(jobs, slot)
  }

  claim every fault in result {
    every sighting in fault.history { sighting.is_true(jobs) }
  }

  claim every fault in result { spells_are_apart(fault.history) } by {
    sightings.true_spells_are_apart(fault.history, jobs)
  }

  phrases = Phrases.of(jobs, settings.ignored)
  groups = symptoms.group(sightings.find_all(jobs), phrases, settings.similarity)
  var found = List<Fault>()
  for symptom, group in groups {
    invariant every slot: Slot {
      found.sum(fault => mentions(fault.history, slot))
        == groups[..symptom].sum(each => mentions(each, slot))
    }

    found.append(split_at_cures(symptom, group, phrases))
  }

  found.sort_by(fault => (fault.first_seen(), fault.stage(), fault.history[0].job))
  found
}

fn split_at_cures(symptom: Size, group: [Sighting], phrases: Phrases) -> List<Fault> {
  proved require is_history(group)
  claim every fault in result {
    every sighting in fault.history { group.has(sighting) }
  }

  claim every slot: Slot {
    result.sum(fault => mentions(fault.history, slot)) == mentions(group, slot)
  }

  returns = nights_of_return(group)
  var found = List<Fault>(), start = 0
  for at, sighting in group {
    invariant 0 <= start <= at and (at < group.size or start == at)

    invariant every slot: Slot {
      found.sum(fault => mentions(fault.history, slot)) == mentions(group[..start], slot)
    }

    end = at + 1
    is_last =
      end == group.size or (group[end].night != sighting.night and returns.has(group[end].night))
    if is_last {
      history = group[start..end]
      found.push(Fault { symptom, history, phrasings: phrases.phrasings_in(history) })
      start = end
    }
  }

  found
}

// The nights on which a symptom came back after a cure.
fn nights_of_return(group: [Sighting]) -> Set<Night> {
  var last_in_spell = Map<Spell, Night>()
  for sighting in group { last_in_spell[sighting.spell()] = sighting.night }

  by_night = group.chunks_by(sighting => sighting.night)
  var returns = Set<Night>(), uncured_until = Int.min_value()
  for next in 1..by_night.size {
    (earlier, later) = (by_night[next - 1], by_night[next])

    // A job that fails the same way again, without getting past the stage, was never cured.
    for sighting in earlier {
      uncured_until = max(uncured_until, last_in_spell[sighting.spell()])
    }

    if uncured_until < later[0].night and is_clear_between(earlier, later) {
      returns.add(later[0].night)
    }
  }

  returns
}

// Given the sightings on two nights, says whether one of those jobs got past the stage in between.
fn is_clear_between(earlier: [Sighting], later: [Sighting]) -> Bool {
  earlier.any(sighting => sighting.clear_after is some(clear) and clear < later[0].night)
    or later.any(sighting => sighting.clear_before is some(clear) and clear > earlier[0].night)
}
