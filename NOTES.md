# Notes

## Open questions about the spec
- **Whose run can show that a fault is fixed?** The spec says "a run". Here only the jobs that the
  fault hit count, since most jobs pass whether it's there or not. It's *fixed* once all of them
  have got past its stage. It's *probably fixed* once one of the last to show it has.
- **Does another error in the same stage hide a fault?** The order within a stage is unknown, so
  here it may. It's never a cure, and the report marks it "same stage".
- **Should an error that isn't listed as hiding a fault still make it *hidden*?** Here it doesn't.
  So a fault stays *open* if the only error since it was last seen is in the same stage, and too far
  from that job's sightings to be listed (see Other rules).
- **Can a job run twice in a night?** Here it can't. A second row is refused, since nothing says
  which came first.
- **Should a night in the future be refused?** Here it isn't, so a pass with a mistyped year counts
  as a cure. Refusing it would make the report depend on the clock.
- **Should a farm be able to say what's noise in its messages?** Here the rules are fixed. Random
  names that aren't right after /tmp/, time zones and units that stand alone count as words, and can
  split a fault. Names such as 7zip, ed25519 and dec don't, and so can join two.
- **Should the list of hidings have a limit?** Here it has none (rule 7). For a job that never passes
  and has a new error each night, it grows with the square of the nights.

## Rules that must always hold
1. A fault is called fixed only after each job that it hit has got past the stage where it occurred.
2. A skipped or blocked run is evidence of nothing.
3. Every failed run belongs to exactly one fault's history.
4. A night is ruled out as a fault's first or last only by runs that failed with it or got past its
   stage.
5. A fault is shown as hidden behind another only when that one stopped one of its jobs, no later
   than its stage, on a night when it may have been there.
6. The order of the rows and files makes no difference to the report.
7. A run that stopped in an earlier stage, when a fault may have been there in that job, is always
   shown as hiding it.

## Other rules
- Similar errors on two nights are separate faults if a job that failed that way on either night got
  past the stage in between, unless some job has the error before and after without getting past.
- Messages are taken in order of night and then of job name, and each joins the earliest group whose
  first message it's similar to. Case and word order don't matter. Messages with no words form one
  group for each stage.
- A message with just the same words as an earlier one in its stage joins that one's group, even if
  one of the words is the name of either job.
- A hash is four or more hex digits. It takes seven inside a name such as build_a3f9c2e, or if it's
  all letters and no - or : joins it to a digit. The job's name is kept inside a longer name.
- An error in the same stage is listed as hiding a fault only between two of its sightings in that
  job, or if it belongs to the same fault as the job's nearest failure before or after them.
- Faults are numbered by the night, the stage and the job name in which they were first seen. More
  results can join two faults, and so change the numbers.
- A night is a calendar date, so a range can include nights on which the farm didn't run.
- One invalid row stops the command, with its line and no report.
- A passed run that names a stage is invalid. A skipped or blocked run's stage and message are
  ignored, and so are extra columns and spaces around any cell but the message.
- A file in which two columns have the same name is invalid, even if they're extra ones.
- Bytes that aren't UTF-8 are read as U+FFFD. A job's name with that character in it is invalid.
