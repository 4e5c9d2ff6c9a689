// These tests run the real main on a simulated machine.
import server/scenarios { CommandResult, run_command, start_command, write_file }
import ./patterns { no_patterns }
import ./retired { none_retired }

pub const header = "night,job,status,stage,message\n"
const early = "{header}2027-03-01,api,failed,build,no space\n"
const late = "{header}2027-03-02,api,failed,test,\"got 503, not 200\"\n2027-03-05,api,passed,,\n"

pub const example_results: Str = embed "../example/results.csv"
const example_report: Str = embed "../example/report.txt"

pub fn with_tool(scene: fn()) {
  scenarios.run(main, autostart: false, files: [("early", early), ("late", late)], scene)
}

// Gives the rows to the command under a header, and expects just that output.
pub fn check_output(options: Str, rows: Str, expected: Str) {
  with_tool(() => {
    expect run_command("--stages fetch,build,boot,test {options}", input: "{header}{rows}\n")
      == CommandResult { stdout: "{expected}\n" }
  })
}

test "the example gives its report" with scenarios {
  with_tool(() => {
    expect run_command("--stages fetch,build,boot,test", input: example_results)
      == CommandResult { stdout: example_report }
  })
}

test "the JSON report has each fault's lifetime, covers and history" with scenarios {
  expected = [
    `{"jobs":1,"runs":3,"faults":[`,
    `{"id":"F1","status":"fixed","stage":"build","recurrence_of":null,`,
    `"possible":{"first_night":{"earliest":null,"latest":"2027-03-01"},`,
    `"last_night":{"earliest":"2027-03-01","latest":"2027-03-01"}},`,
    `"likely":{"first_night":{"earliest":null,"latest":"2027-03-01"},`,
    `"last_night":{"earliest":"2027-03-01","latest":"2027-03-01"}},`,
    `"jobs":["api"],"awaiting":[],"hidden_behind":[],"hides":["F2"],`,
    `"history":[{"night":"2027-03-01","job":"api","message":"no space"}]},`,
    `{"id":"F2","status":"fixed","stage":"test","recurrence_of":null,`,
    `"possible":{"first_night":{"earliest":null,"latest":"2027-03-02"},`,
    `"last_night":{"earliest":"2027-03-02","latest":"2027-03-04"}},`,
    `"likely":{"first_night":{"earliest":null,"latest":"2027-03-02"},`,
    `"last_night":{"earliest":"2027-03-02","latest":"2027-03-04"}},`,
    `"jobs":["api"],"awaiting":[],"hidden_behind":[{"fault":"F1","is_certain":false,`,
    `"is_same_stage":false,"nights":["2027-03-01"],"jobs":["api"]}],"hides":[],`,
    `"history":[{"night":"2027-03-02","job":"api","message":"got 503, not 200"}]}]}`,
  ].join("")

  files = each("early late", "late early")
  with_tool(() => {
    expect run_command("--json -s build,test {files}") == CommandResult { stdout: "{expected}\n" }
  })
}

test "bad results exit with 1, and say where" with scenarios {
  (arguments, input, message) = each(
    ("early early", "", "early: line 2: this job already has a run on this night"),
    ("", "", "stdin: the first row must name the columns night, job, status, stage and message"),
    (
      "",
      "night,job,status,stage,message\n2027-03-01,api\n",
      "stdin: a row has a different number of cells than the header, on line 2",
    ),
  )

  with_tool(() => {
    expect run_command("-s build {arguments}", input: input)
      == CommandResult { exit_code: 1, stderr: "faults: {message}\n" }
  })
}

test "the help gives the usage and describes the options" with scenarios {
  part = each("usage", "--ignore PATTERNS", "--retired JOBS", "--since NIGHT")
  with_tool(() => { expect run_command("--help").stdout.contains(part) })
}

test "a bad command line or a missing file exits with 2" with scenarios {
  with_tool(() => {
    expect run_command("-s build x")
      == CommandResult { exit_code: 2, stderr: "faults: \"x\": no such file or folder\n" }
    for arguments in ["early", "-s build,build early", "-s build --similarity 0 early"] {
      expect run_command(arguments).exit_code == 2
    }
  })
}

test "damaged results are refused or reported, with no panic" (position: u16, new_byte: u8?) {
  var input = copy late.bytes
  index = Int(position) % input.size
  if new_byte is some(byte) { input[index] = byte } else { input.truncate(index) }

  stages = Stages.parse("build,test")
  var results = Results()
  results.add_csv(input.utf8_lossy(), stages) catch _ { return }
  expect Report.of(results.into_jobs(), stages, 80, no_patterns, none_retired).faults.size <= 1
}

test "a reader that goes away ends the tool with 141" with scenarios {
  with_tool(() => {
    process = start_command("-s build early")
    process.close_output()
    expect process.wait_for_exit(1m) == 141
  })
}

// The first job fails, and the second passes on the next night.
fn run_on_two_names(failing: [u8], passing: [u8]) -> CommandResult {
  write_file("names", concat([
    "{header}2027-03-01,",
    failing,
    ",failed,test,oops\n2027-03-02,",
    passing,
    ",passed,,\n",
  ]))
  run_command("-s test names")
}

test "a job's name that isn't UTF-8 is refused" with scenarios {
  with_tool(() => {
    // These are two Russian words in Windows-1251.
    expect run_on_two_names([0xf2, 0xe5, 0xf1, 0xf2], [0xf1, 0xe5, 0xf2, 0xfc]) == CommandResult {
      exit_code: 1,
      stderr: "faults: names: line 2: the job's name is garbled, or isn't UTF-8\n",
    }
  })
}

table Letter   | bytes: [u8] {
  ascii        | ['e']
  utf8         | [0xc3, 0xa9]
  latin1_acute | [0xe9]
  latin1_grave | [0xe8]
  already_lost | [0xef, 0xbf, 0xbd]
}

test "a pass cures a fault only if the jobs' names are the same bytes" with scenarios {
  (failing, passing) = (each(Letter.all), each(Letter.all))
  with_tool(() => {
    ran = run_on_two_names(concat(["caf", failing.bytes]), concat(["caf", passing.bytes]))
    are_readable = failing is :ascii | :utf8 and passing is :ascii | :utf8
    expect ran.exit_code == if are_readable { 0 } else { 1 }
    expect ran.stdout.contains("[fixed]") == (are_readable and failing == passing)
  })
}

test "a bad pattern exits with 2, and names --ignore" with scenarios {
  list = each("runner-*,,cet", "/var/*", "", " ", "cet,", "a b", "a?")
  with_tool(() => {
    ran = run_command("--stages boot,test --ignore '{list}'", input: header)
    expect ran.exit_code == 2 and ran.stdout == "" and ran.stderr.contains("--ignore")
  })
}

test "a night that isn't a date exits with 2, and names --since" with scenarios {
  night = each("2027-02-30", "", "yesterday", "2027-3-5", "2027-03-05T06:00:00Z", "-1")
  with_tool(() => {
    ran = run_command("--stages test --since '{night}'", input: "{header}2027-03-01,a,passed,,\n")
    expect ran.exit_code == 2 and ran.stdout == "" and ran.stderr.contains("--since")
  })
}

test "an empty name exits with 2, and names --retired" with scenarios {
  list = each("legacy,,mips", "", " ", "legacy,", ",legacy")
  input = "{header}2027-03-01,legacy,passed,,\n"
  with_tool(() => {
    ran = run_command("--stages fetch,build,boot,test --retired '{list}'", input: input)
    expect ran.exit_code == 2 and ran.stdout == "" and ran.stderr.contains("--retired")
  })
}
