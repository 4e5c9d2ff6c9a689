# Failures Hidden Behind Failures

`faults` is a command for people who look after a test farm. Every night the farm runs many jobs in
stages, and each job stops at its first error, so a failure in an early stage hides any later ones.
The command reads the farm's results, groups similar errors into faults, and follows each fault from
its appearance to its cure. It calls a fault fixed only once its jobs have got past the stage where
it occurred.

Most mornings you'll want [the briefing](#the-morning-briefing), which says what to mend and what
has changed. [The full report](#the-full-report) gives each fault's whole history. Before you rely
on either, read [the limits](#limits) and [what's proved](#whats-proved-and-whats-tested).

## The morning briefing

Run these two commands from the top of the project. The first builds the program, and the second
briefs you on a small example.

    stet build -o tmp/faults
    tmp/faults --stages fetch,build,boot,test --since 2027-03-04 example/results.csv

`--stages` gives the order of the stages, though a job may leave some out. `--since` gives the last
night that you've already read about, which may lie outside the results. The command prints this:

    Since 2027-03-04: 2 to mend, 0 flaky, 2 cured, 1 left out.

    To mend
    F5 [open] fetch: mirror timed out after 30s
        seen           2027-03-07, in 1 run of web
        first night    2027-03-07
        news           back; stops 1 job; holds up F4
    F4 [hidden] test: leak of 4096 bytes in image_cache
        seen           2027-03-05 to 2027-03-06, in 2 runs of web
        first night    2027-03-03 to 2027-03-05
        news           new; uncovered from F3; waits on F5

    Cured
    F2 [fixed] test: test_checkout: got HTTP 503 after 212 ms
        seen           2027-03-02, 2027-03-05, in 2 runs of api
        first night    2027-03-02
        news           was hidden
    F3 [probably fixed] boot: kernel panic at 0x7f31a0
        seen           2027-03-03 to 2027-03-04, in 5 runs of api, legacy, web
        first night    2027-03-03 or earlier (likely 2027-03-03)
        news           was open; stops 1 job

So the mirror is the thing to mend first. It stopped the job `web` last night, and until `web` gets
further, nobody can tell whether its leak is still there. The kernel panic is only probably fixed,
because `legacy` hasn't run since it had it.

### Giving it your results

The results come from any number of CSV files, or from standard input. They have a row for each job
on each night:

    night,job,status,stage,message
    2027-03-01,api,passed,,
    2027-03-02,api,failed,test,test_checkout: got HTTP 503 after 212 ms
    2027-03-02,legacy,skipped,,

A run's status is `passed`, `failed`, `skipped` or `blocked`. A missing row is as good as a skipped
one.

The exit code is 0 for a briefing or a report, whatever it finds. It's 1 for invalid results, 2 for
a bad command line or an unreadable file, 3 if output was lost, and 141 if its reader went away, as
with `| head`.

### What a fault's status means

| Status | Meaning |
|-|-|
| fixed | Every job that it hit has since got past its stage. |
| closed | Some of its jobs haven't, but all of those are [retired](#retiring-jobs). This goes before the three below. |
| probably fixed | One of the last jobs to show it has, but others are still awaited. |
| hidden | None of those last jobs has, and it's listed as hidden or maybe hidden since it was last seen. |
| open | None of those last jobs has, and no hiding is listed since it was last seen. |

### Which section a fault is in

Faults have the same numbers and statuses as in the full report, and only passed and failed runs
count. Below, NIGHT is the date given to `--since`. Each fault goes to the first of these that fits:

1. It's **To mend** if it's open or hidden. Those that stop most jobs come first, and then lower
   numbers.
2. It's **Flaky** if its error is. Faults linked by "same error as" in the full report are one
   error, which is flaky if at least three of them were last seen within the 30 nights that end with
   the farm's latest run. Each error gets one line, such as `test: race lost (4 faults, latest F9)`,
   which is about its faults in this section. Errors with most faults come first, and then the lower
   latest number.
3. It's **Cured** if it was seen after NIGHT, or its status isn't what it was. These go by number.
   Any that are closed go under **Closed** instead, which the first line counts only if there are
   some.
4. Otherwise it's left out, and only counted.

### What the news means

| News | Meaning |
|-|-|
| new | It was first seen after NIGHT. |
| back | It was first seen after NIGHT, and an earlier fault had the same error. |
| still STATUS, was STATUS | This is the status that the results up to and including NIGHT, taken alone, give to the fault that holds its last failed run of those nights. |
| flaky | Its error is flaky. |
| uncovered from | It's new or back, and in every job of its first night the previous run failed in the same stage or an earlier one. These are those runs' faults. |
| stops | This many jobs have their latest run in its history, leaving out retired ones. |
| holds up | These other faults await a job which it stops. |
| waits on | These other faults stop a job which it awaits. |

`--similarity`, `--ignore` and `--retired`, which are described below, apply to a briefing as they
do to the report, and also decide what a fault was.

## The full report

Without `--since`, the command reports on every fault. It gives the nights on which each may have
begun and ended, and shows which were hidden behind which.

    tmp/faults --stages fetch,build,boot,test example/results.csv

These are three of the five faults in [the example's report](example/report.txt):

    F2 [fixed] test: test_checkout: got HTTP 503 after 212 ms
        seen           2027-03-02, 2027-03-05, in 2 runs of api
        first night    2027-03-02
        last night     2027-03-05 to 2027-03-06
        hidden         behind F3 on 2027-03-03 to 2027-03-04, in api

    F3 [probably fixed] boot: kernel panic at 0x7f31a0
        seen           2027-03-03 to 2027-03-04, in 5 runs of api, legacy, web
        first night    2027-03-03 or earlier (likely 2027-03-03)
        last night     2027-03-04 or later (likely 2027-03-04)
        maybe hidden   behind F1 on 2027-03-01, in legacy
        in front of    F2, F4
        awaiting       a run past boot in legacy

    F4 [hidden] test: leak of 4096 bytes in image_cache
        seen           2027-03-05 to 2027-03-06, in 2 runs of web
        first night    2027-03-03 to 2027-03-05
        last night     2027-03-06 or later
        maybe hidden   behind F3 on 2027-03-03, in web
        maybe hidden   behind F5 on 2027-03-07, in web
        awaiting       a run past test in web

- **First night** and **last night** give every night on which it may have begun and ended, in any
  of its jobs. The **likely** ones suppose that it reached its first jobs together, and left its
  last jobs together.
- It was **hidden** if that job showed it both before and after, and didn't get past its stage in
  between. Otherwise it's **maybe hidden**. **In front of** lists the faults that it hid, or may
  have.
- **Same error as** names the previous fault that had this error, and **also worded** shows the
  other messages that were grouped with the first.
- Long messages, and long lists of jobs, nights and wordings, are cut short. `--json` has them
  whole, with every failed run.

## Retiring jobs

`--retired JOBS` names jobs that will never run again, so that no fault waits for them:

    tmp/faults --stages fetch,build,boot,test --retired legacy,arm-7 example/results.csv

- Commas separate the names, and spaces around each are dropped. An empty one is a bad command line.
  If the option is given several times, all of its names count.
- A name has to match a job's whole name exactly, case included. One that isn't in the results has
  no effect.
- No fault awaits a retired job, or stops one in a briefing.
- A fault that isn't fixed and has no job left to await is **closed** (`closed` in the JSON), as F3
  is here. It's no longer to mend, but nothing shows that it has left the retired jobs, so it isn't
  called fixed or cured, and its last night stays open-ended. Every other fault keeps its status.
- A retired job's past runs still count everywhere else. No fault's number, history, nights or
  hidings change.

## How errors are grouped

Two errors are similar if they're in the same stage, and 80% of all their words are in both.
`--similarity PERCENT` changes that.

### Naming your own noise

If each error of an outage has a random name in it, as in `pod runner-xkqzp was evicted from node`,
each may be a fault of its own. `--ignore PATTERNS` leaves such names out of the comparison:

    tmp/faults --stages fetch,build,boot,test --ignore 'runner-*,*_build,cet' example/results.csv

- A *name* is a longest stretch of letters of any alphabet (with their marks), digits, `_`, `-` and
  `.`, less any dots at its two ends. One that a pattern matches counts as a space.
- A name also ends where a letter with no case touches a digit or a letter that has case. So
  `runner-*` takes only `runner-xkqzp` from `runner-xkqzpが停止しました`, and no pattern matches
  across such a place. A `_`, `-` or `.` in between joins them, so it takes all of `runner-が停止`.
- A pattern has to match the whole name. `*` stands for any characters or none, every other
  character stands for itself, and case doesn't matter.
- Commas separate the patterns, and spaces around each are dropped. One that's empty, or has a
  character other than `*` and those of names, is a bad command line.
- The report still shows messages as they were written.

### What counts as a word

Numbers, hashes, dates, terminal codes, the name after /tmp/ and usually the job's own name don't
count as words, so errors that differ only in a code such as 404 or 503 are grouped together. These
rules can't always guess right, so each is given with its limits.

- **Text with no case is a word of its own.** Wherever a letter that has no case, as in Japanese or
  Chinese, touches a digit or a letter that has case, one word or name ends and another begins.
  Marks go with the letter before them. So `30秒後にタイムアウトしました` loses only its 30.
  - Such text isn't divided any further, so a whole sentence can be one word, and two that differ at
    all share no word. Units and dates in it, such as 秒 and 月, count as words.
- **A word made of digits and then eight or more letters** loses only its digits, as
  `001CreateUsers` does, unless it's a hash, an address (`0xdeadbeef`) or an English date
  (`25December`, `25thDecember`). With fewer letters, or more digits after them, it's dropped whole,
  as are `30seconds`, `7zip` and `01ARZ3NDEKTSV4RRFFQ69G5FAV`.
  - So `001AddUser` and `001CreateUsersV2` are lost, and so is `2027_001CreateUsers`, since all of
    its parts begin with a digit. `30milliseconds` leaves a word, and so does a random id that
    happens to have this shape.
- **The job's own name** counts as a word in its message if another job, on any night of the
  results, failed in that stage with just the same words and without naming itself. Otherwise it's
  dropped. This holds for "also worded" too.
  - So `cannot connect to db` in the job `db` and `cannot connect to cache` in `cache` are one fault
    until a third job gives one of them, and that can part them on earlier nights too. A job that
    quotes another's error, such as `api crashed`, parts it from `web crashed` in `web`.
- **A job's name in a longer word** is kept, wherever a digit, `_`, a letter that has case in any
  alphabet, or such a letter's mark touches it. Beside a letter with no case, a `-` or a `.`, it's
  still dropped, since `api-1` and `api.log` usually mean the job itself.
  - So the job `api` also loses its name from `api-gateway`, and the job `試験` from `試験場`.
- **Terminal codes** are dropped, when comparing and in the text, while the JSON keeps messages as
  written. A link or title code is dropped from ESC `]` to its closing BEL or ESC `\`. What lies
  between two codes, such as a link's label, stays.
  - One that isn't closed before any other ESC, because it was cut short or has another code inside
    it, loses only its ESC `]`, and the rest counts as words.
- **The name after /tmp/** is dropped whole, in any alphabet. It ends where a name ends for
  [`--ignore`](#naming-your-own-noise), so `/tmp/xkqzpを開けません` keeps its Japanese.
  - Text with no case is taken for part of the name if it follows the slash, other such text, `_`,
    `-` or `.`, so `/tmp/が一杯です` has no words. And `/tmp/報告xkqzp` keeps its random end.

## JSON

`--json` prints the report as one object, with every failed run and nothing cut short. With
`--since` as well, that object gains a field:

    "briefing": {
      "since": "2027-03-04",
      "to_mend": [NEWS, ...],
      "flaky": [{"stage": "test", "message": "race lost", "latest": "F9", "faults": ["F6", "F9"]}],
      "cured": [NEWS, ...],
      "left_out": ["F1"]
    }

The lists are in the order of the text, and name faults by their `id` in `faults`, which has their
headings and nights. A flaky error's `message` is as it was written. Each NEWS has all these fields:

    {"fault": "F5", "change": "back", "was": null, "is_flaky": false,
     "uncovered_from": [], "stops": ["web"], "holds_up": ["F4"], "waits_on": []}

`change` is `new`, `back`, `unchanged` (for "still") or `changed` (for "was"). `was` is `open`,
`hidden`, `probably_fixed`, `fixed` or `closed`, or null if it's new or back. `stops` has the jobs'
names. If any faults are under Closed, `"closed": [NEWS, ...]` follows `cured`.

## Limits

- A job with a comma in its name can't be retired.
- Long messages, such as tracebacks, are compared whole and shown by their start. So two different
  errors can be joined, or have the same heading.
- Messages have to be in UTF-8. Those in Windows-1251, for example, lose their words and are joined.
- A probably fixed fault is listed under Cured and then left out of later briefings, even while it
  stops jobs that haven't run since.
- Many `--ignore` patterns are slow. A hundred made 50,000 errors take about fifteen times as long.
- Grouping is slow for very many different errors that are all made from the same few words, where
  the time grows with the square of their number. 40,000 errors of 20 words drawn from 300 take
  about a minute. But an outage of 40,000 errors that each have a random name takes under a second,
  even without `--ignore`.
- A briefing works out two reports, one of them up to NIGHT, so it takes up to about twice the time
  and memory of one.

## What's proved, and what's tested

`stet prove` checks the proofs, and `stet test --scripts` runs the tests. Each module's tests are
beside it in src/, those of the whole command are in src/end_to_end/, and the scripts are in test/.

The proofs hold for any runs, but they have two gaps:

- **Which failed runs make up one fault is only tested.** Nothing proves that different errors are
  kept apart, or that one error isn't split into several faults. The rules below are proved of the
  faults as the program has divided them.
- The proofs start once the files have become rows, and stop before the text or JSON is written.
  They don't rule out a panic: indexes and arithmetic are checked at run time.

These rules are proved of the input:

- Each row that's accepted adds its own run, and changes no other.
- A run counts as passed or failed only if its row says so.

These are proved of the report. The claims are on `Report.of`, and
[src/report_rules.stet](src/report_rules.stet) defines their terms.

- Every failed run is in exactly one fault's history, with its own stage and message, and no other
  run is in any. A history is in order of night, and is never empty.
- Each status is exactly as in [the table of statuses](#what-a-faults-status-means). A skipped or
  blocked run never counts as getting past a stage.
- A fault's jobs are just those that it hit. It awaits just those that haven't got past its stage
  since and aren't retired. So it awaits none if it's fixed or closed, and at least one otherwise.
- A fault's first night may be any night up to the one when it was first seen. A night is ruled out
  just when every job that it hit got past the stage on that night or later, before first showing
  the fault. For the likely nights, it's enough that one of the jobs in which it was first seen did
  so. The same goes for its last night, looking the other way.
- Each night and job listed in a hiding comes from a real run. The other fault stopped that run, in
  the same stage or an earlier one, while this one may have been there. "Hidden", "maybe hidden" and
  "same stage" are always marked rightly.
- Every such run that stopped in an earlier stage is listed. One in the same stage is listed if its
  job showed the fault both before and after, or if it's the job's nearest failure before or after
  showing it.

These are proved of the grouping, which sorts errors into groups before each group is divided into
faults:

- Two messages in one stage are always in one group if they have the same words left once the
  ignored names and the other noise are gone, whichever jobs gave them and whatever the similarity.
  Here the job's name counts as a word. That the right things are dropped is only tested.
- When two messages' words are compared, the percentage is applied exactly.
- The order of the patterns can't change whether a name matches.

These are proved of the briefing. The claims are on `BriefedReport.of`, and
[src/briefing_rules.stet](src/briefing_rules.stet) defines their terms.

- It's made from the same report that the same results and options give without `--since`.
- Each of the report's faults is in exactly one section, or else is counted as left out.
- The faults to mend are just the open and hidden ones.
- A fault is left out only if it wasn't seen after NIGHT, and its status is what it was then.
- Only fixed and probably fixed faults are listed as cured.
- No fault stops a retired job.

Everything else is only tested:

- Tests check which failed runs make up one fault. That takes in what counts as a word or a name,
  when a job's own name counts, which names a pattern matches, which group a new message joins, and
  where one fault of a group ends and its recurrence begins.
- They check that Japanese or Chinese text is never dropped with a number or a hash, and that no
  closed terminal code or name after /tmp/ changes a message's words.
- Every field of a report is compared with a slow model. That covers "same error as", "in front of",
  the totals, the order of the faults and of their other lists, that those have no repeats, and
  that errors in the same stage are otherwise left out of the hidings.
- Every field of a briefing is compared with a slow model too. That covers which faults are flaky,
  cured or under Closed, that all the others are left out, the news, and the order.
- The report's text is read back and compared with the report. Examples check "also worded", a
  briefing's text, and the JSON of both.
- Tests check how the rows of the CSV and their dates are read, which rows are refused, the options
  and the exit codes.
- They check which names `--retired` gives, and that retiring jobs changes nothing in a report but
  the awaited jobs and the statuses.
- They check that the faults and the briefing stay the same when rows are reordered or moved between
  files, or skipped and blocked rows are deleted, even where the first of several similar messages
  decides the groups.
- A script plants faults in a simulated year of 5,000 jobs, and checks that they're found again,
  with their true nights inside the reported ones. Those 1.8 million runs take about 3 seconds and
  300 MB.
- Other scripts check a briefing's speed, and that outages with random names, in many shapes, take
  about as long as errors that share no words.
