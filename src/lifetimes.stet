// Works out when a fault may have begun and ended, from the clear nights around its failed runs.
import ./faults { Fault }
import ./nights { Night }

// The nights strictly between two clear ones. A side that's none has no known limit.
pub data Bounds { clear_before: Night?, clear_after: Night? }

spec fn Bounds.allow(self, night: Int) -> Bool {
  not (@clear_before is some(before) and night <= before)
    and not (@clear_after is some(after) and after <= night)
}

// All the nights on which the fault may have been there, in any of the jobs that it hit.
pub fn possible(fault: Fault) -> Bounds {
  // The bounds take in every sighting's spell, and are no wider than that needs.
  claim every seen in fault.history {
    every night: Night {
      if seen.is_in_spell(night) { result.allow(night) }
    }
  }

  claim any seen in fault.history { seen.clear_before == result.clear_before }
  claim any seen in fault.history { seen.clear_after == result.clear_after }
  claim (result.clear_before is none) == fault.history.any(seen => seen.clear_before is none)
  claim (result.clear_after is none) == fault.history.any(seen => seen.clear_after is none)

  first = fault.history[0]
  var before = first.clear_before, after = first.clear_after
  for at, sighting in fault.history {
    // Each limit takes in all the spells so far.
    invariant every seen in fault.history[..at] {
      if before is some(limit) { seen.clear_before is some(clear) and limit <= clear }
    }

    invariant every seen in fault.history[..at] {
      if after is some(limit) { seen.clear_after is some(clear) and clear <= limit }
    }

    before = earlier_limit(before, sighting.clear_before)
    after = later_limit(after, sighting.clear_after)
  }

  Bounds { clear_before: before, clear_after: after }
}

fn earlier_limit(a: Night?, b: Night?) -> Night? { min(try a, try b) }

fn later_limit(a: Night?, b: Night?) -> Night? { max(try a, try b) }

// The same, supposing that it reached its first jobs together and left its last jobs together.
// One job in hundreds that's hidden or retired makes `possible` wide, but doesn't affect this.
pub fn likely(fault: Fault) -> Bounds {
  claim if result.clear_after is not none {
    any seen in fault.history {
      seen.night == fault.last_seen() and seen.clear_after == result.clear_after
    }
  }

  claim if result.clear_before is not none {
    any seen in fault.history {
      seen.night == fault.first_seen() and seen.clear_before == result.clear_before
    }
  }

  // None of its first jobs was clear any later before it, and none of its last any sooner after.
  claim every seen in fault.history {
    if seen.night == fault.first_seen() and seen.clear_before is some(clear) {
      result.clear_before is some(limit) and clear <= limit
    }
  }

  claim every seen in fault.history {
    if seen.night == fault.last_seen() and seen.clear_after is some(clear) {
      result.clear_after is some(limit) and limit <= clear
    }
  }

  first = fault.history.filter(sighting => sighting.night == fault.first_seen())
  last = fault.history.filter(sighting => sighting.night == fault.last_seen())
  Bounds {
    clear_before: first.filter_map(sighting => sighting.clear_before).max(),
    clear_after: last.filter_map(sighting => sighting.clear_after).min(),
  }
}

pub table Status | label: Str {
  open           | "open"
  hidden         | "hidden"
  probably_fixed | "probably fixed"
  fixed          | "fixed"
  closed         | "closed"
}

// `is_hidden_since` says whether another fault has hidden it since it was last seen, and
// `awaits_a_job` whether a job that isn't retired has yet to get past it.
pub fn status(fault: Fault, is_hidden_since: Bool, awaits_a_job: Bool) -> Status {
  if possible(fault).clear_after is not none { return :fixed }

  // Retiring a job ends the wait, but shows no cure.
  if not awaits_a_job { return :closed }
  if likely(fault).clear_after is not none { return :probably_fixed }
  if is_hidden_since { :hidden } else { :open }
}
