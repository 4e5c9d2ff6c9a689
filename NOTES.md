# Notes

## Open questions about the spec
None.

## Rules that must always hold
1. A fault is called fixed only after each job that it hit has got past the stage where it occurred.
   That includes retired jobs.
2. A skipped or blocked run is evidence of nothing, so such rows change no fault and no briefing.
3. Every failed run belongs to exactly one fault's history.
4. A night is ruled out as a fault's first or last only by runs that failed with it or got past its
   stage.
5. A fault is shown as hidden behind another only when that one stopped one of its jobs, no later
   than its stage, on a night when it may have been there. If that was in an earlier stage, it's
   always shown.
6. The order of the rows, the files and the patterns makes no difference to a report or a briefing.
7. Two errors in one stage that differ only in ignored names, closed terminal codes or the name
   after /tmp/ are always grouped together, whichever jobs gave them and whatever the similarity.
8. Japanese or Chinese text is never dropped as part of a number or a hash.
9. A briefing accounts for every fault exactly once, and never leaves out one that's open, hidden,
   seen after its night or changed in status.
10. A retired job is never awaited, and never counted as stopped. Retiring it changes no fault's
    number, history, nights or hidings.

## Other rules

### Input and options
- One invalid row stops the command, with its line and no report.
- A job has one run in a night. A second row is refused, since nothing says which came first.
- A passed run that names a stage is invalid. A skipped or blocked run's stage and message are
  ignored, and so are extra columns and spaces around any cell but the message.
- A file in which two columns have the same name is invalid, even if they're extra ones.
- Bytes that aren't UTF-8 are read as U+FFFD. A job's name with that character in it is invalid.
- A night is a calendar date, so a range, or the 30 nights of a flaky error, can include nights on
  which the farm didn't run.
- A night in the future is accepted, since the report never depends on the clock. So a pass with a
  mistyped year counts as a cure, and a run with one moves the 30 nights of a flaky error.
- If `--ignore` is given several times, all of its patterns count.
- The value of `--ignore` or `--retired` may begin with a dash.

### Words
- Terminal codes, and /tmp/ with the name after it, are dropped before the patterns of `--ignore`
  are tried. The job's own name and the other noise are dropped afterwards.
- A job names itself wherever its name could be dropped, even if that name is a number. It doesn't
  inside a longer word, a terminal code, a temporary name or an ignored name.
- A hash is four or more hex digits. It takes seven inside a name such as build_a3f9c2e, or if it's
  all letters and no - or : joins it to a digit.
- Marks don't count toward the eight letters after a number. Such a word is an address if it begins
  with 0x and four hex digits.
- A letter has case if Unicode calls it upper, lower or title case. So º has, and ー hasn't.
- In a name or a pattern, as in a word, the digits are 0 to 9, and ß isn't the same as ss.
- A pattern that begins or ends with a dot is accepted, but matches nothing, since no name does.

### Faults
- Messages are taken in order of night and then of job name, and each joins the earliest group whose
  first message it's similar to. Case and word order don't matter. Messages with no words form one
  group for each stage.
- Similar errors on two nights are separate faults if a job that failed that way on either night got
  past the stage in between, unless some job has the error before and after without getting past.
- Faults are numbered by the night, the stage and the job name in which they were first seen. More
  results can join two faults or part one, and so change the numbers.
- "Also worded" leaves out messages that differ only in ignored names or other noise.
- Another error in the same stage may hide a fault, since the order within a stage is unknown, and
  is never a cure. It's listed only between two of the fault's sightings in that job, or if it
  belongs to the same fault as the job's nearest failure before or after them.
- The list of hidings has no limit (rule 5). For a job that never passes and has a new error each
  night, it grows with the square of the nights.
- A job is retired for all of the results. So an unfixed fault that hit only retired jobs is closed
  even if it was seen last night, and a briefing doesn't announce an old fault that retirement alone
  has closed.

### Briefings
- If later results join two faults, "was" gives the status of the later one, so a fault that's open
  can be marked "was fixed".
- A job with no earlier run wasn't uncovered, so a fault whose first night has one never says
  "uncovered from".
- "Holds up" and "waits on" can name a fault that's only counted, as flaky or left out.
