// Works out when a fault may have begun and ended, from the clear nights around its failed runs.
import ./faults { Fault }
import ./nights { Night }

// The nights strictly between two clear ones. A side that's none has no known limit.
pub data Bounds { clear_before: Night?, clear_after: Night? }

// All the nights on which the fault may have been there, in any of the jobs that it hit.
pub fn possible(fault: Fault) -> Bounds {
  first = fault.history[0]
  var before = first.clear_before, after = first.clear_after
  for sighting in fault.history {
    before = earlier_limit(before, sighting.clear_before)
    after = later_limit(after, sighting.clear_after)
  }

  Bounds { clear_before: before, clear_after: after }
}

fn earlier_limit(a: Night?, b: Night?) -> Night? { min(try a, try b) }

fn later_limit(a: Night?, b: Night?) -> Night? { max(try a, try b) }

// The same, supposing that it reached its first jobs together and left its last jobs together.
// One job in hundreds that's hidden or retired makes `possible` wide, but doesn't affect this.
pub fn likely(fault: Fault) -> Bounds {
  first = fault.history.filter(sighting => sighting.night == fault.first_seen())
  last = fault.history.filter(sighting => sighting.night == fault.last_seen())
  Bounds {
    clear_before: first.filter_map(sighting => sighting.clear_before).max(),
    clear_after: last.filter_map(sighting => sighting.clear_after).min(),
  }
}

pub table Status | label: Str {
  open           | "open"
  hidden         | "hidden"
  probably_fixed | "probably fixed"
  fixed          | "fixed"
}

// `is_hidden_since` says whether another fault has hidden it since it was last seen.
pub fn status(fault: Fault, is_hidden_since: Bool) -> Status {
  if possible(fault).clear_after is not none { return :fixed }
  if likely(fault).clear_after is not none { return :probably_fixed }
  if is_hidden_since { :hidden } else { :open }
}
