# Notes

## Open questions about the spec
- **Whose run can show that a fault is fixed?** The spec says "a run". Here only the jobs that the
  fault hit count, since most jobs pass whether it's there or not. It's *fixed* once all of them
  have got past its stage. It's *probably fixed* once one of the last to show it has.
- **Does another error in the same stage hide a fault?** The order within a stage is unknown, so
  here it may. It's never a cure, and the report marks it "same stage".
- **Can a job run twice in a night?** Here it can't. A second row is refused, since nothing says
  which came first.

## Rules that must always hold
1. A fault is called fixed only after each job that it hit has got past the stage where it occurred.
2. A skipped or blocked run is evidence of nothing.
3. Every failed run belongs to exactly one fault's history.
4. A night is ruled out as a fault's first or last only by runs that failed with it or got past its
   stage.
5. A fault is shown as hidden behind another only when that one stopped one of its jobs, no later
   than its stage, on a night when it may have been there.
6. The order of the rows and files makes no difference to the report.

## Other rules
