# Reviews

## 2027-01-08, at 46cd9c9

Three bugs, all in what counts as a word. None was found in the statuses, `--retired` or the
briefing.

### What was tried
- 4,000 drawn farms with shuffled rows, six similarities, `--retired` and `--since`, against a model
  written for this review. Histories, statuses, awaited jobs, sections and their order, "was",
  "stops", "holds up" and "waits on" all agreed. The model had no nights or "uncovered from".
- About 50 pairs of messages, in several alphabets, and with gcc's real output.
- Files that are empty, cut short, joined by `cat`, given twice, linked, in UTF-16 or with a BOM, the
  program's own output, the years 0000 and 9999, control characters, and odd values of each option.
  Each gave the right report or a clear refusal.
- A year of 5,000 jobs that all fail (10 s, and 13 s for a briefing), 167,000 faults, long traces
  with random names, and messages of a million words. Nothing panicked or took minutes.

### Bugs
Each input follows the header `night,job,status,stage,message`, and is run with
`--stages fetch,build,boot,test`.

**1. All the letters that follow a number are dropped, so unrelated errors become one fault, and one
that was never mended is listed as cured.** In Japanese or Chinese that can be a whole sentence.

    2027-03-01,api,failed,test,30秒後にタイムアウトしました
    2027-03-01,web,failed,test,3件のテストが失敗しました
    2027-03-02,api,passed,,
    2027-03-02,web,skipped,,

These say "timed out after 30 s" and "3 tests failed". With `--since 2027-03-01`:

- Right: two faults, with api's cured and web's open and to mend, as it is for the English messages.
  They share no word, and neither is a number, a hash or a date, which is all that README.md drops
  here. No run of web has got past its error.
- Seen: `0 to mend, 0 flaky, 1 cured, 0 left out`, with one fault, `F1 [probably fixed]`, under api's
  message. Web's message is only in the JSON. The report has no "also worded" for such a pair, and
  `--similarity 100` doesn't part them.
- These pairs are joined too: `3个测试失败` and `5次连接数据库超时`, `FAIL 3DSecureCheckout` and
  `FAIL 2FactorLogin`, and `migration 001CreateUsers failed` and `migration 002DropOrders failed`.
  The owner was once told that a name such as 7zip is dropped, and kept the built-in rules. That
  question didn't mention sentences, and neither README.md nor NOTES.md gives the rule today.

**2. A terminal's link code isn't dropped, which splits one error and joins different ones.** gcc 12
prints one in a warning's line when it writes to a terminal. Below, LINK stands for these bytes,
where `\e` is ESC and `\a` is BEL:

    \e]8;;https://gcc.gnu.org/onlinedocs/gcc/Warning-Options.html#index-Wunused-variable\a-Werror=unused-variable\e]8;;\a

    2027-03-01,api,failed,build,cart.c:1:16: error: unused variable ‘total’ [LINK]
    2027-03-01,web,failed,build,cart.c:1:16: error: unused variable ‘total’ [-Werror=unused-variable]

- Right: one fault with a clean heading. A terminal shows the two lines alike, and NOTES.md says that
  terminal codes are dropped.
- Seen: two faults. F1's heading ends in `[8;;https://gcc.gnu.org/…�-Werror=unused-variable8;;�]`.
- The other way round: with LINK in both rows, and ‘count’ for ‘total’ in web's, it gives one fault.
  Without the links those are two.
- A title code is kept too: `\e]0;root@hostxk: ~\adisk full` and the same with `hostzp` are two
  faults.

**3. A job's name is cut out of a longer word if the next letter isn't ASCII.**

    2027-03-01,тест,failed,test,тесты не найдены в каталоге
    2027-03-02,web,failed,test,тесты не найдены в этом каталоге

- Right: one fault, since five of the six words are in both, and NOTES.md says that "the job's name
  is kept inside a longer name". It is one if the first job is called `job`, and so is the same case
  in English, with a job `test` and `tests not found in folder`.
- Seen: two faults.
- The same happens before a `-`, which README.md counts as part of a name. `api-gateway refused the
  connection` in the job `api`, and the same with `again` in `web`, are two faults.

### For the owner to decide
Each of these was seen, and follows the rules as they're written or is left open by them.

- **Should a retired job that's still running get a warning?** If `legacy` fails on 03-02 and 03-03,
  `--retired legacy --since 2027-03-02` says `0 to mend` and `still closed`. So a live job's name on
  the list takes its faults out of To mend.
- **Should a briefing announce a fault that retirement has closed?** One that was to mend yesterday
  is only counted as left out on the morning that its job is first retired.
- **Should a cure in every live job be listed as Cured?** A fault hits `legacy` and `web`, and `web`
  then passes. With `legacy` retired it's under Closed, just like a fault that nobody mended.
- **Should a retired job keep a fault hidden?** If only `legacy` was stopped earlier, the fault is
  `[hidden]` and waits on nothing, though it's the latest error of the live job `web`.
- **Should there be a way to retire a job with a comma in its name?** `--retired 'build (arm, 3.9)'`
  is accepted, and does nothing. So is a list with a name on each line.
- **Should "was fixed" be said of a fault that never was?** api fails on 03-01, and next runs and
  fails on 03-06. web fails the same way on 03-02 and 03-04, and passes on 03-03 and 03-05. With
  `--since 2027-03-05` the one fault "was fixed", though api's error was never cured.
- **Should a pass with a mistyped year still be accepted?** This was settled before there were
  briefings. One pass in 2072 puts a fault that failed last night under Cured, with `0 to mend`.
- **Should a farm be able to keep words, as it can ignore them?** `test_ipv4 failed` and `test_ipv6
  failed` are one fault, and so are `cannot open /tmp/db.sock` and `cannot open /tmp/license.key`.
  The text shows only the first of each pair, even with `--similarity 100`.
- **Should more noise be built in?** MAC addresses, short parts of IPv6 addresses, `Sept`, and hashes
  joined to letters (`veth3a9f0c2`, or Rust's `main::h3a9f0c2e1b4d5a6f`) count as words. One outage
  of 40,000 errors `no dhcp lease for MAC` gave 3,007 faults.
- **Should README.md's Speed give two more limits?** 100 patterns in `--ignore` took 200,000 errors
  of 20 words from 2 s to 30 s. And a year of just 100 jobs that never pass, with a random name in
  each error and two stages, took 1.2 GB and printed 217 MB, since hidings have no limit.

## 2027-01-08, at b3ba350

One more bug, again in what counts as a word. The code hasn't changed since the review above, so its
three bugs and its questions still stand, and aren't repeated.

### What was tried
- What the last model left out: first and last nights, hidings, "in front of" and "uncovered from".
  A new model also had the grouping at any similarity, "same error as" and flakiness. It agreed on
  all 39,798 faults of 1,500 drawn farms, of up to 90 nights across a new year and a leap day.
- CSV with stray quotes, short and long rows, bare CRs, NULs, blank lines and repeated columns, and
  the line that an error names after a message of several lines. Pipes as files, a full disk, and
  closed input or output. Each gave the right report or a clear refusal.
- About 65 pairs of messages, mostly where two noise rules meet, and real Python tracebacks.
- Jobs that run on different nights, frequent flakes, and jobs that are named in others' errors.
- Three years of 5,000 jobs (7 s and 725 MB, or 20 s with the newest rows first), 5,000 files, and
  up to 180,000 errors made from a few hundred words (28 s at worst). Nothing panicked.

### Bugs
Inputs have the same header and stages as above.

**1. The name after /tmp/ is only dropped up to its first letter that isn't ASCII, so one error is a
new fault each night, and `--ignore` with that name doesn't help.**

    2027-03-01,api,failed,test,cannot open /tmp/prüfung-xkqzp
    2027-03-02,api,failed,test,cannot open /tmp/prüfung-mwvtr

- Right: one open fault, as there is with `prufung`. README.md says that the name after /tmp/ doesn't
  count as a word, and that a name has "letters of any alphabet".
- Seen: two faults, with F1 `[hidden]` behind F2. `/tmp/сборка-xkqzp` is split in the same way.
- With `--ignore 'prüfung-*'` it's still two, against rule 9 of NOTES.md, though the same messages
  with /srv/ for /tmp/ are then one. Add `--since 2027-03-01`, and it says `2 to mend`, and that F2
  is `new; uncovered from F1`.

### For the owner to decide
Each of these was seen, and follows the rules as they're written. In the first three, a briefing says
`0 to mend` while a job's latest run has an error that it has never got past.

- **Should a fault that still stops jobs be Cured, or left out?** One nightly job and 100 weekly ones
  fail the same way on 03-01, and the nightly one passes on 03-02. The fault is under Cured, with
  `stops 100 jobs`. From the next morning it's only counted as left out, until one of the 100 runs.
  If its error is flaky, the outage shows only as `mirror timed out (4 faults, latest F4)`.
- **Should a job's own name join other jobs' errors?** On 03-01, `cache` and `shop` fail with `cannot
  connect to cache`, and `db` and `web` with `cannot connect to db`. That's one fault, even at
  `--similarity 100`, and the second message isn't under "also worded". When `cache` and `shop`
  pass, it's Cured. Without the rows of `cache` and `db` there are two faults, and web's is to mend.
- **Should a message that isn't UTF-8 get a warning?** In Windows-1251, `Отказано в доступе` and
  `Недостаточно места на диске` have no words left, so they're one fault, and a pass in either job
  puts it under Cured.
- **Should a file's name be refused as a retired job?** If `$GONE` is empty, `--retired $GONE a.csv
  b.csv` takes `a.csv` for a job, and reports on `b.csv` alone with no warning.
- **Should an error that flakes every night be called flaky?** In 1,000 jobs over 30 nights, one that
  hits 0.03% of runs is Flaky. At 0.5% it's a single fault, `still open` under To mend with no mark
  of flakiness, though the jobs that it hits pass again.
- **Should a traceback be compared, and shown, by its end?** Python's tracebacks for a
  `FileNotFoundError` and a `PermissionError` from one `subprocess.run` are one fault, since their
  frames outweigh the last line. The heading and "also worded" are cut to the same 200 bytes, and
  name neither error.
- **Should `--ignore` be able to split a fault?** The jobs `unit/runner-a` and `lint/runner-b` each
  fail with their own name and `: disk full`. That's one fault, but two with `--ignore 'runner-*'`.
- **Should an ignored name end where Japanese or Chinese text begins?** `runner-*` takes the whole
  sentence from `pod runner-xkqzpが停止しました` and `pod runner-mwvtrでディスクがいっぱいです`, so
  "stopped" and "disk full" are one fault.
- **Should these be noise too?** Each splits a fault: a date in a name (`backup_31Mar2027`, though
  README.md says that dates don't count), `a.m.` and `p.m.`, a UUID with `_` for `-`, and the name
  after `/tmp//`, which a TMPDIR that ends in a slash gives.
