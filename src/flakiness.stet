// Finds the errors that keep coming back. An error is a chain of faults linked by "same error as".
import ./jobs { Job }
import ./report { Entry, position_of }

const recent_nights = 30
const min_recent_faults = 3

// For each fault of a flaky error, returns the position of that error's first fault.
pub fn flaky_errors(faults: [Entry], jobs: [Job]) -> List<Size?> {
  // With no passed or failed run there are no faults either.
  latest = jobs.filter_map(job => job.latest_run()?.night).max() else return []

  var errors = List<Size>(), recent_faults = List.filled(faults.size, 0)
  for at, entry in faults {
    error = if entry.recurrence_of is some(id) { errors[position_of(id)] } else { at }
    errors.push(error)
    if latest - entry.last_run().night.day_number() < recent_nights { recent_faults[error] += 1 }
  }

  errors.map(error => if recent_faults[error] >= min_recent_faults { some(error) } else { none })
}
