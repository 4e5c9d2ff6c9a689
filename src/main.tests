// These tests run the real main on a simulated machine.
import server/scenarios { CommandResult, run_command, start_command, write_file }
import ./patterns { no_patterns }
import ./retired { none_retired }

pub const header = "night,job,status,stage,message\n"
const early = "{header}2027-03-01,api,failed,build,no space\n"
const late = "{header}2027-03-02,api,failed,test,\"got 503, not 200\"\n2027-03-05,api,passed,,\n"

pub const example_results: Str = embed "../example/results.csv"
const example_report: Str = embed "../example/report.txt"

pub fn with_tool(scene: fn()) {
  scenarios.run(main, autostart: false, files: [("early", early), ("late", late)], scene)
}

// Gives the rows to the command under a header, and expects just that output.
pub fn check_output(options: Str, rows: Str, expected: Str) {
  with_tool(() => {
    expect run_command("--stages fetch,build,boot,test {options}", input: "{header}{rows}\n")
      == CommandResult { stdout: "{expected}\n" }
  })
}

test "the example gives its report" with scenarios {
  with_tool(() => {
    expect run_command("--stages fetch,build,boot,test", input: example_results)
      == CommandResult { stdout: example_report }
  })
}

test "the JSON report has each fault's lifetime, covers and history" with scenarios {
  expected = [
    `{"jobs":1,"runs":3,"faults":[`,
    `{"id":"F1","status":"fixed","stage":"build","recurrence_of":null,`,
    `"possible":{"first_night":{"earliest":null,"latest":"2027-03-01"},`,
    `"last_night":{"earliest":"2027-03-01","latest":"2027-03-01"}},`,
    `"likely":{"first_night":{"earliest":null,"latest":"2027-03-01"},`,
    `"last_night":{"earliest":"2027-03-01","latest":"2027-03-01"}},`,
    `"jobs":["api"],"awaiting":[],"hidden_behind":[],"hides":["F2"],`,
    `"history":[{"night":"2027-03-01","job":"api","message":"no space"}]},`,
    `{"id":"F2","status":"fixed","stage":"test","recurrence_of":null,`,
    `"possible":{"first_night":{"earliest":null,"latest":"2027-03-02"},`,
    `"last_night":{"earliest":"2027-03-02","latest":"2027-03-04"}},`,
    `"likely":{"first_night":{"earliest":null,"latest":"2027-03-02"},`,
    `"last_night":{"earliest":"2027-03-02","latest":"2027-03-04"}},`,
    `"jobs":["api"],"awaiting":[],"hidden_behind":[{"fault":"F1","is_certain":false,`,
    `"is_same_stage":false,"nights":["2027-03-01"],"jobs":["api"]}],"hides":[],`,
    `"history":[{"night":"2027-03-02","job":"api","message":"got 503, not 200"}]}]}`,
  ].join("")

  files = each("early late", "late early")
  with_tool(() => {
    expect run_command("--json -s build,test {files}") == CommandResult { stdout: "{expected}\n" }
  })
}

test "errors are grouped from 80% of their words, or from what --similarity says" with scenarios {
  // The second message has 5 more words, so 20 in common are 80% of them all, and 19 are 79%.
  (in_common, option, summary) = each(
    (20, "", "1 fault "),
    (20, "--similarity 81", "2 faults "),
    (19, "", "2 faults "),
    (19, "--similarity 79", "1 fault "),
  )

  words = List.filled_by(in_common + 5, at => "x".repeat(at + 1))
  (first, second) = (words[..in_common].join(" "), words.join(" "))
  input = "{header}2027-03-01,api,failed,test,{first}\n2027-03-02,api,failed,test,{second}\n"
  with_tool(() => {
    expect run_command("-s test {option}", input: input).stdout.starts_with(summary)
  })
}

test "bad results exit with 1, and say where" with scenarios {
  (arguments, input, message) = each(
    ("early early", "", "early: line 2: this job already has a run on this night"),
    ("", "", "stdin: the first row must name the columns night, job, status, stage and message"),
    (
      "",
      "night,job,status,stage,message\n2027-03-01,api\n",
      "stdin: a row has a different number of cells than the header, on line 2",
    ),
  )

  with_tool(() => {
    expect run_command("-s build {arguments}", input: input)
      == CommandResult { exit_code: 1, stderr: "faults: {message}\n" }
  })
}

test "the help gives the usage and describes the options" with scenarios {
  part = each("usage", "--ignore PATTERNS", "--retired JOBS", "--since NIGHT")
  with_tool(() => { expect run_command("--help").stdout.contains(part) })
}

test "a bad command line or a missing file exits with 2" with scenarios {
  with_tool(() => {
    expect run_command("-s build x")
      == CommandResult { exit_code: 2, stderr: "faults: \"x\": no such file or folder\n" }
    for arguments in ["early", "-s build,build early", "-s build --similarity 0 early"] {
      expect run_command(arguments).exit_code == 2
    }
  })
}

test "damaged results are refused or reported, with no panic" (position: u16, new_byte: u8?) {
  var input = copy late.bytes
  index = Int(position) % input.size
  if new_byte is some(byte) { input[index] = byte } else { input.truncate(index) }

  stages = Stages.parse("build,test")
  var results = Results()
  results.add_csv(input.utf8_lossy(), stages) catch _ { return }
  expect Report.of(results.into_jobs(), stages, 80, no_patterns, none_retired).faults.size <= 1
}

test "a reader that goes away ends the tool with 141" with scenarios {
  with_tool(() => {
    process = start_command("-s build early")
    process.close_output()
    expect process.wait_for_exit(1m) == 141
  })
}

// The first job fails, and the second passes on the next night.
fn run_on_two_names(failing: [u8], passing: [u8]) -> CommandResult {
  write_file("names", concat([
    "{header}2027-03-01,",
    failing,
    ",failed,test,oops\n2027-03-02,",
    passing,
    ",passed,,\n",
  ]))
  run_command("-s test names")
}

test "a job's name that isn't UTF-8 is refused" with scenarios {
  with_tool(() => {
    // These are two Russian words in Windows-1251.
    expect run_on_two_names([0xf2, 0xe5, 0xf1, 0xf2], [0xf1, 0xe5, 0xf2, 0xfc]) == CommandResult {
      exit_code: 1,
      stderr: "faults: names: line 2: the job's name is garbled, or isn't UTF-8\n",
    }
  })
}

table Letter   | bytes: [u8] {
  ascii        | ['e']
  utf8         | [0xc3, 0xa9]
  latin1_acute | [0xe9]
  latin1_grave | [0xe8]
  already_lost | [0xef, 0xbf, 0xbd]
}

test "a pass cures a fault only if the jobs' names are the same bytes" with scenarios {
  (failing, passing) = (each(Letter.all), each(Letter.all))
  with_tool(() => {
    ran = run_on_two_names(concat(["caf", failing.bytes]), concat(["caf", passing.bytes]))
    are_readable = failing is :ascii | :utf8 and passing is :ascii | :utf8
    expect ran.exit_code == if are_readable { 0 } else { 1 }
    expect ran.stdout.contains("[fixed]") == (are_readable and failing == passing)
  })
}

test "an error that names one of the jobs that it hit is still one fault" with scenarios {
  input = [
    header,
    "2027-03-01,api,failed,test,connection to db refused\n",
    "2027-03-01,db,failed,test,connection to db refused\n",
    "2027-03-02,api,failed,test,connection to db refused\n",
    "2027-03-02,db,passed,,\n",
  ].join("")

  with_tool(() => {
    text = run_command("-s test", input: input).stdout
    expect text.lines()[0] == "1 fault in 4 runs of 2 jobs: 1 open."
    expect not text.contains("also worded")
  })
}

test "a bad pattern exits with 2, and names --ignore" with scenarios {
  list = each("runner-*,,cet", "/var/*", "", " ", "cet,", "a b", "a?")
  with_tool(() => {
    ran = run_command("--stages boot,test --ignore '{list}'", input: header)
    expect ran.exit_code == 2 and ran.stdout == "" and ran.stderr.contains("--ignore")
  })
}

test "a night that isn't a date exits with 2, and names --since" with scenarios {
  night = each("2027-02-30", "", "yesterday", "2027-3-5", "2027-03-05T06:00:00Z", "-1")
  with_tool(() => {
    ran = run_command("--stages test --since '{night}'", input: "{header}2027-03-01,a,passed,,\n")
    expect ran.exit_code == 2 and ran.stdout == "" and ran.stderr.contains("--since")
  })
}

test "an empty name exits with 2, and names --retired" with scenarios {
  list = each("legacy,,mips", "", " ", "legacy,", ",legacy")
  input = "{header}2027-03-01,legacy,passed,,\n"
  with_tool(() => {
    ran = run_command("--stages fetch,build,boot,test --retired '{list}'", input: input)
    expect ran.exit_code == 2 and ran.stdout == "" and ran.stderr.contains("--retired")
  })
}

test "Japanese text after a number keeps two errors apart" with scenarios {
  rows = """
    2027-03-01,api,failed,test,30秒後にタイムアウトしました
    2027-03-01,db,failed,test,120秒後にタイムアウトしました
    2027-03-01,web,failed,test,3件のテストが失敗しました
    2027-03-02,api,passed,,
    2027-03-02,db,passed,,
    2027-03-02,web,skipped,,
    """

  expected = """
    Since 2027-03-01: 1 to mend, 0 flaky, 1 cured, 0 left out.

    To mend
    F2 [open] test: 3件のテストが失敗しました
        seen           2027-03-01, in 1 run of web
        first night    2027-03-01 or earlier
        news           still open; stops 1 job

    Cured
    F1 [fixed] test: 30秒後にタイムアウトしました
        seen           2027-03-01, in 2 runs of api, db
        first night    2027-03-01 or earlier
        news           was open
    """

  check_output("--since 2027-03-01", rows, expected)
}

test "a long word after a number keeps two errors apart" with scenarios {
  rows = """
    2027-03-01,api,failed,boot,migration 001CreateUsers failed
    2027-03-01,db,failed,boot,migration 002DropOrders failed
    2027-03-01,web,failed,boot,migration 003CreateUsers failed
    2027-03-01,j1,failed,test,request 01ARZ3NDEKTSV4RRFFQ69G5FAV lost at 0xdeadbeef on 25December after 30seconds
    2027-03-01,j2,failed,test,request 01BX5ZZKBKACTAV9WEVGEMMVRZ lost at 0x7f31a0 on 1May after 212µs
    """

  expected = """
    3 faults in 5 runs of 5 jobs: 3 open.

    F1 [open] boot: migration 001CreateUsers failed
        seen           2027-03-01, in 2 runs of api, web
        first night    2027-03-01 or earlier
        last night     2027-03-01 or later
        awaiting       a run past boot in api, web

    F2 [open] boot: migration 002DropOrders failed
        seen           2027-03-01, in 1 run of db
        first night    2027-03-01 or earlier
        last night     2027-03-01 or later
        awaiting       a run past boot in db

    F3 [open] test: request 01ARZ3NDEKTSV4RRFFQ69G5FAV lost at 0xdeadbeef on 25December after 30seconds
        seen           2027-03-01, in 2 runs of j1, j2
        first night    2027-03-01 or earlier
        last night     2027-03-01 or later
        awaiting       a run past test in j1, j2
    """

  check_output("--similarity 100", rows, expected)
}

test "a job's name tells errors apart if other jobs give them too" with scenarios {
  rows = """
    2027-03-01,cache,failed,test,cannot connect to cache
    2027-03-01,db,failed,test,cannot connect to db
    2027-03-01,shop,failed,test,cannot connect to cache
    2027-03-01,web,failed,test,cannot connect to db
    2027-03-02,cache,passed,,
    2027-03-02,shop,passed,,
    """

  expected = """
    Since 2027-03-01: 1 to mend, 0 flaky, 1 cured, 0 left out.

    To mend
    F2 [open] test: cannot connect to db
        seen           2027-03-01, in 2 runs of db, web
        first night    2027-03-01 or earlier
        news           still open; stops 2 jobs

    Cured
    F1 [fixed] test: cannot connect to cache
        seen           2027-03-01, in 2 runs of cache, shop
        first night    2027-03-01 or earlier
        news           was open
    """

  check_output("--since 2027-03-01", rows, expected)
}

test "a job's name counts on any night and in \"also worded\", but not if all name themselves"
    with scenarios {
  rows = """
    2027-03-01,arm-1,failed,build,arm-1: full
    2027-03-01,arm-2,failed,build,arm-2: full
    2027-03-01,mips-1,failed,build,mips-1: full
    2027-03-01,mips-2,failed,build,mips-2: full
    2027-03-01,cache,failed,test,cannot connect to cache
    2027-03-01,db,failed,test,cannot connect to db
    2027-03-02,shop,failed,test,cannot connect to cache
    2027-03-02,web,failed,test,cannot connect to db
    """

  expected = """
    2 faults in 8 runs of 8 jobs: 2 open.

    F1 [open] build: arm-1: full
        seen           2027-03-01, in 4 runs of arm-1, arm-2, mips-1, and 1 more
        first night    2027-03-01 or earlier
        last night     2027-03-01 or later
        awaiting       a run past build in arm-1, arm-2, mips-1, and 1 more

    F2 [open] test: cannot connect to cache
        also worded    cannot connect to db
        seen           2027-03-01 to 2027-03-02, in 4 runs of cache, db, shop, and 1 more
        first night    2027-03-01 or earlier
        last night     2027-03-02 or later
        awaiting       a run past test in cache, db, shop, and 1 more
    """

  check_output("--similarity 60", rows, expected)
}

test "a terminal's link and title codes neither split nor join errors" with scenarios {
  rows = """
    2027-03-01,api,failed,build,cart.c:1:16: error: unused variable ‘total’ [\u{1b}]8;;https://gcc.gnu.org/onlinedocs/gcc/Warning-Options.html#index-Wunused-variable\u{7}-Werror=unused-variable\u{1b}]8;;\u{7}]
    2027-03-01,db,failed,build,cart.c:1:16: error: unused variable ‘count’ [\u{1b}]8;;https://gcc.gnu.org/onlinedocs/gcc/Warning-Options.html#index-Wunused-variable\u{1b}\\-Werror=unused-variable\u{1b}]8;;\u{1b}\\]
    2027-03-01,web,failed,build,cart.c:1:16: error: unused variable ‘total’ [-Werror=unused-variable]
    2027-03-01,j1,failed,test,\u{1b}]0;root@hostxk: ~\u{7}disk full
    2027-03-01,j2,failed,test,\u{1b}]0;root@hostzp: ~\u{7}disk full
    """

  expected = """
    3 faults in 5 runs of 5 jobs: 3 open.

    F1 [open] build: cart.c:1:16: error: unused variable ‘total’ [-Werror=unused-variable]
        seen           2027-03-01, in 2 runs of api, web
        first night    2027-03-01 or earlier
        last night     2027-03-01 or later
        awaiting       a run past build in api, web

    F2 [open] build: cart.c:1:16: error: unused variable ‘count’ [-Werror=unused-variable]
        seen           2027-03-01, in 1 run of db
        first night    2027-03-01 or earlier
        last night     2027-03-01 or later
        awaiting       a run past build in db

    F3 [open] test: disk full
        seen           2027-03-01, in 2 runs of j1, j2
        first night    2027-03-01 or earlier
        last night     2027-03-01 or later
        awaiting       a run past test in j1, j2
    """

  check_output("", rows, expected)
}

test "the name after /tmp/ is dropped in any alphabet" with scenarios {
  rows = """
    2027-03-01,api,failed,test,cannot open /tmp/prüfung-xkqzp
    2027-03-02,api,failed,test,cannot open /tmp/prüfung-mwvtr
    2027-03-03,api,failed,test,cannot open /tmp/сборка-ghwvt
    2027-03-03,db,failed,boot,/tmp/xkqzpを開けません
    2027-03-03,web,failed,boot,/tmp/mwvtrが一杯です
    """

  expected = """
    3 faults in 5 runs of 3 jobs: 3 open.

    F1 [open] test: cannot open /tmp/prüfung-xkqzp
        seen           2027-03-01 to 2027-03-03, in 3 runs of api
        first night    2027-03-01 or earlier
        last night     2027-03-03 or later
        awaiting       a run past test in api

    F2 [open] boot: /tmp/xkqzpを開けません
        seen           2027-03-03, in 1 run of db
        first night    2027-03-03 or earlier
        last night     2027-03-03 or later
        awaiting       a run past boot in db

    F3 [open] boot: /tmp/mwvtrが一杯です
        seen           2027-03-03, in 1 run of web
        first night    2027-03-03 or earlier
        last night     2027-03-03 or later
        awaiting       a run past boot in web
    """

  check_output(each("", "--ignore 'prüfung-*'"), rows, expected)
}

test "a job's name is kept inside a longer word in any alphabet that has case" with scenarios {
  rows = """
    2027-03-01,тест,failed,test,тесты не найдены в каталоге
    2027-03-02,shop,failed,test,тесты не найдены в этом каталоге
    2027-03-01,api,failed,build,apiが停止しました
    2027-03-01,web,failed,build,webが停止しました
    2027-03-01,cache,failed,boot,container cache-1 wrote no cache.log
    2027-03-01,db,failed,boot,container db-1 wrote no db.log
    """

  expected = """
    3 faults in 6 runs of 6 jobs: 3 open.

    F1 [open] build: apiが停止しました
        seen           2027-03-01, in 2 runs of api, web
        first night    2027-03-01 or earlier
        last night     2027-03-01 or later
        awaiting       a run past build in api, web

    F2 [open] boot: container cache-1 wrote no cache.log
        seen           2027-03-01, in 2 runs of cache, db
        first night    2027-03-01 or earlier
        last night     2027-03-01 or later
        awaiting       a run past boot in cache, db

    F3 [open] test: тесты не найдены в каталоге
        also worded    тесты не найдены в этом каталоге
        seen           2027-03-01 to 2027-03-02, in 2 runs of shop, тест
        first night    2027-03-01 or earlier
        last night     2027-03-02 or later
        awaiting       a run past test in shop, тест
    """

  check_output("", rows, expected)
}

// The last row is all that shows that db and cache aren't noise in their own errors.
const self_naming_rows: List<Text> = [
  "2027-03-01,cache,failed,test,cannot connect to cache\n",
  "2027-03-01,db,failed,test,cannot connect to db\n",
  "2027-03-02,cache,passed,,\n",
  "2027-03-03,web,failed,test,cannot connect to db\n",
]

test "a job's name counts in any order of the rows and files" with scenarios {
  var rows = self_naming_rows
  rows.swap(3, each(0..4))
  cut = each(0, 2)
  with_tool(() => {
    write_file("one", header + rows[..cut].join(""))
    write_file("two", header + rows[cut..].join(""))
    expected = run_command("-s test", input: header + self_naming_rows.join(""))
    expect expected.stdout.starts_with("2 faults in 4 runs of 3 jobs: 1 open, 1 fixed.\n")
    expect run_command("-s test one two") == expected
  })
}

test "a later run that parts a fault doesn't change what it was" with scenarios {
  with_tool(() => {
    text =
      run_command("-s test --since 2027-03-02", input: header + self_naming_rows.join("")).stdout
    expect text.starts_with("Since 2027-03-02: 1 to mend, 0 flaky, 1 cured, 0 left out.\n")
    expect text.count("was probably fixed") == 2
  })
}
