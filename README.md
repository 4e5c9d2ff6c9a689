# Failures Hidden Behind Failures

`faults` turns a test farm's nightly results into the lifetimes of separate faults. It groups
similar errors, gives the nights on which each fault may have begun and ended, and shows which were
hidden behind which.

## Running it

    stet build -o tmp/faults
    tmp/faults --stages fetch,build,boot,test example/results.csv

`--stages` gives the order of the stages. A job may leave some out. The results come from any number
of CSV files, or from standard input, with a row for each job on each night:

    night,job,status,stage,message
    2027-03-01,api,passed,,
    2027-03-02,api,failed,test,test_checkout: got HTTP 503 after 212 ms
    2027-03-02,legacy,skipped,,

The status is `passed`, `failed`, `skipped` or `blocked`. A missing row is as good as a skipped one.
The exit code is 0 for a report, whatever it finds, 1 for invalid results, 2 for a bad command line
or an unreadable file, and 3 if output was lost.

## Reading the report

These are three of the five faults in [the example's report](example/report.txt):

    F2 [fixed] test: test_checkout: got HTTP 503 after 212 ms
        seen           2027-03-02, 2027-03-05, in 2 runs of api
        first night    2027-03-02
        last night     2027-03-05 to 2027-03-06
        hidden         behind F3 on 2027-03-03 to 2027-03-04, in api

    F3 [probably fixed] boot: kernel panic at 0x7f31a0
        seen           2027-03-03 to 2027-03-04, in 5 runs of api, legacy, web
        first night    2027-03-03 or earlier (likely 2027-03-03)
        last night     2027-03-04 or later (likely 2027-03-04)
        maybe hidden   behind F1 on 2027-03-01, in legacy
        in front of    F2, F4
        awaiting       a run past boot in legacy

    F4 [hidden] test: leak of 4096 bytes in image_cache
        seen           2027-03-05 to 2027-03-06, in 2 runs of web
        first night    2027-03-03 to 2027-03-05
        last night     2027-03-06 or later
        maybe hidden   behind F3 on 2027-03-03, in web
        maybe hidden   behind F5 on 2027-03-07, in web
        awaiting       a run past test in web

| Status | Meaning |
|-|-|
| fixed | Every job that it hit has since got past its stage. |
| probably fixed | One of the last jobs to show it has, but others are still awaited. |
| hidden | None of those last jobs has, and another fault has got in the way since it was last seen. |
| open | None of those last jobs has, and nothing has got in the way. |

- **First night** and **last night** give every night on which it may have begun and ended, in any
  of its jobs. The **likely** ones suppose that it reached its first jobs together, and left its
  last jobs together.
- It was **hidden** if that job showed it both before and after, and otherwise **maybe hidden**.
  **In front of** lists the faults that it hid, or may have.
- Long lists and messages are cut short. `--json` has them whole, with every failed run.

Two errors are similar if they're in the same stage, and 80% of all their words are in both.
`--similarity PERCENT` changes that. Numbers, hashes, dates, temporary names and the job's own name
don't count as words, so errors that differ only in a code such as 404 or 503 are grouped together.

## What's proved, and what's tested

Proved, for any runs once they've been read:

- Every failed run is in exactly one fault's history, and no other run is in any. A history is in
  order, and has one stage.
- A fault is fixed exactly when each of its failed runs is followed by a run of that job that got
  past the stage. It's only probably fixed if one of its jobs did so after it was last seen. A
  skipped or blocked run never counts as getting past.
- A night is left out of a fault's possible nights only if each of its jobs got past the stage that
  night, or between then and its failures.
- A fault is hidden behind another only if that one stopped one of its jobs, in the same stage or an
  earlier one, on a night when it may have been there.

Only tested:

- Reading the CSV, and turning the findings into the report's names, dates, text and JSON.
- Which messages are similar, and where one fault ends and its recurrence begins.
- The likely nights, the choice among the statuses other than fixed, the choice between hidden and
  maybe hidden, and that no hiding is missed. Whole reports are compared with a slow model.
- That the faults stay the same when rows are reordered, or skipped and blocked rows are deleted.
- That faults planted in a simulated year of 5,000 jobs are found again, with their true nights
  inside the reported ones. Those 1.8 million runs take about 3 seconds and 300 MB.
