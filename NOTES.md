# Notes

## Open questions about the spec
None.

## Rules that must always hold
1. A fault is called fixed only after each job that it hit has got past the stage where it occurred.
   That includes retired jobs.
2. A skipped or blocked run is evidence of nothing.
3. Every failed run belongs to exactly one fault's history.
4. A night is ruled out as a fault's first or last only by runs that failed with it or got past its
   stage.
5. A fault is shown as hidden behind another only when that one stopped one of its jobs, no later
   than its stage, on a night when it may have been there.
6. The order of the rows and files makes no difference to the report.
7. A run that stopped in an earlier stage, when a fault may have been there in that job, is always
   shown as hiding it.
8. Without `--ignore`, only the built-in rules say what's noise.
9. Two errors in one stage that differ only in ignored names are always grouped together, whichever
   jobs gave them and whatever the similarity.
10. The order of the patterns makes no difference.
11. A briefing accounts for every fault exactly once, and never leaves out one that's open, hidden,
    seen after its night or changed in status.
12. Skipped and blocked rows, and the order of the rows, make no difference to a briefing.
13. Without `--since`, the report and its JSON have no trace of a briefing.
14. A retired job is never awaited, and never counted as stopped.
15. Retiring a job changes no fault's number, history, nights or hidings.
16. Without `--retired`, no fault is closed, and no output has a trace of retirement.
17. Japanese or Chinese text is never dropped as part of a number or a hash.
18. Two errors in one stage that differ only in closed terminal codes, or in the name after /tmp/,
    are always grouped together.

## Other rules
- Only the jobs that a fault hit can show its cure, since most jobs pass whether it's there or not.
- Another error in the same stage may hide a fault, since the order within a stage is unknown. It's
  never a cure, and the report marks it "same stage".
- An error that isn't listed as hiding a fault leaves it *open*, and not *hidden*.
- A job has one run in a night. A second row is refused, since nothing says which came first.
- A night in the future is accepted, so a pass with a mistyped year counts as a cure. The report
  never depends on the clock.
- The list of hidings has no limit (rule 7). For a job that never passes and has a new error each
  night, it grows with the square of the nights.
- Similar errors on two nights are separate faults if a job that failed that way on either night got
  past the stage in between, unless some job has the error before and after without getting past.
- Messages are taken in order of night and then of job name, and each joins the earliest group whose
  first message it's similar to. Case and word order don't matter. Messages with no words form one
  group for each stage.
- A message with just the same words as an earlier one in its stage joins that one's group, even if
  one of the words is the name of either job.
- A job names itself wherever its name could be dropped, even if that name is a number. It doesn't
  inside a longer word, a terminal code, a temporary name or an ignored name.
- A hash is four or more hex digits. It takes seven inside a name such as build_a3f9c2e, or if it's
  all letters and no - or : joins it to a digit.
- The job's name is kept wherever a digit, _, a letter that has case or such a letter's mark touches
  it. Beside a letter with no case, a - or a ., it's dropped, since api-1 and api.log usually mean
  the job itself.
- Terminal codes, and /tmp/ with the name after it, are dropped before the patterns of `--ignore` are
  tried. The job's own name and the other noise are dropped afterwards.
- In a name or a pattern, as in a word, the digits are 0 to 9, and ß isn't the same as ss.
- Marks don't count toward the eight letters after a number. Such a word is an address if it begins
  with 0x and four hex digits.
- A letter has case if Unicode calls it upper, lower or title case. So º has, and ー hasn't.
- A pattern that begins or ends with a dot is accepted, but matches nothing, since no name does.
- If `--ignore` is given several times, all of its patterns count. Its value may begin with a dash.
- "Also worded" leaves out messages that differ only in ignored names or other noise.
- An error in the same stage is listed as hiding a fault only between two of its sightings in that
  job, or if it belongs to the same fault as the job's nearest failure before or after them.
- Faults are numbered by the night, the stage and the job name in which they were first seen. More
  results can join two faults or part one, and so change the numbers.
- A night is a calendar date, so a range can include nights on which the farm didn't run.
- One invalid row stops the command, with its line and no report.
- A passed run that names a stage is invalid. A skipped or blocked run's stage and message are
  ignored, and so are extra columns and spaces around any cell but the message.
- A file in which two columns have the same name is invalid, even if they're extra ones.
- Bytes that aren't UTF-8 are read as U+FFFD. A job's name with that character in it is invalid.
- A briefing's "was" repeats what the report on that night would have said. If later results join two
  faults, it gives the status of the later one, so a fault that's open can be marked "was fixed".
  Later runs don't make a job's name count as a word in that report.
- The 30 nights of a flaky error are calendar dates, and don't depend on `--since`. A run with a
  mistyped year in the future moves them.
- A job with no earlier run wasn't uncovered, so a fault whose first night has one never says
  "uncovered from".
- "Holds up" and "waits on" can name a fault that's only counted, as flaky or left out.
- A fault that was probably fixed is closed too, once only retired jobs are left to await.
- A job is retired for all of the results. So an unfixed fault that hit only retired jobs is closed
  even if it was seen last night, and a briefing doesn't announce an old fault that retirement alone
  has closed.
- A fault that still awaits a job stays hidden, even if it was only hidden in a retired one.
- The value of `--retired` may begin with a dash. A job with a comma in its name can't be retired.
