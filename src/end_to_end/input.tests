// Runs the command on results that are in several files, invalid, damaged or not in UTF-8.
import server/scenarios { CommandResult, run_command, write_file }
import /src/main { header, late, with_tool }
import /src/report { Report }
import /src/results { Results }
import /src/settings { Settings }
import /src/stages { Stages }

// The first job fails, and the second passes on the next night.
fn run_on_two_names(failing: [u8], passing: [u8]) -> CommandResult {
  write_file("names", concat([
    "{header}2027-03-01,",
    failing,
    ",failed,test,oops\n2027-03-02,",
    passing,
    ",passed,,\n",
  ]))
  run_command("-s test names")
}

table Letter   | bytes: [u8] {
  ascii        | ['e']
  utf8         | [0xc3, 0xa9]
  latin1_acute | [0xe9]
  latin1_grave | [0xe8]
  already_lost | [0xef, 0xbf, 0xbd]
}

test "files may come in any order, with their columns in any order" with scenarios {
  first = """
    night,job,status,stage,message
    2027-03-01,api,passed,,
    2027-03-02,api,failed,test,checkout is broken
    2027-03-03,api,failed,boot,kernel panic
    2027-03-04,api,failed,test,login is refused
    """

  second = """
    job,host,message,stage,status,night
    api,m1,kernel panic,boot,failed,2027-03-08
     api ,m2,,, passed ,2027-03-07
    api,m1,no machine,test,blocked,2027-03-06
    api,m1,checkout is broken,test,failed,2027-03-05
    """

  expected = """
    4 faults in 8 runs of 1 job: 1 open, 3 fixed.

    F1 [fixed] test: checkout is broken
        seen           2027-03-02, 2027-03-05, in 2 runs of api
        first night    2027-03-02
        last night     2027-03-05 to 2027-03-06
        hidden         behind F2 on 2027-03-03, in api
        hidden         behind F3 (same stage) on 2027-03-04, in api
        in front of    F3

    F2 [fixed] boot: kernel panic
        seen           2027-03-03, in 1 run of api
        first night    2027-03-03
        last night     2027-03-03
        in front of    F1, F3

    F3 [fixed] test: login is refused
        seen           2027-03-04, in 1 run of api
        first night    2027-03-02 to 2027-03-04
        last night     2027-03-04 to 2027-03-06
        maybe hidden   behind F1 (same stage) on 2027-03-02, 2027-03-05, in api
        maybe hidden   behind F2 on 2027-03-03, in api
        in front of    F1

    F4 [open] boot: kernel panic
        same error as  F2
        seen           2027-03-08, in 1 run of api
        first night    2027-03-08
        last night     2027-03-08 or later
        awaiting       a run past boot in api
    """

  with_tool(() => {
    write_file("early.csv", "{first}\n")
    write_file("late.csv", "{second}\n")
    expect run_command("--stages fetch,build,boot,test late.csv early.csv")
      == CommandResult { stdout: "{expected}\n" }
  })
}

test "bad results exit with 1, and say where" with scenarios {
  (arguments, input, message) = each(
    ("early early", "", "early: line 2: this job already has a run on this night"),
    ("", "", "stdin: the first row must name the columns night, job, status, stage and message"),
    (
      "",
      "night,job,status,stage,message\n2027-03-01,api\n",
      "stdin: a row has a different number of cells than the header, on line 2",
    ),
  )

  with_tool(() => {
    expect run_command("-s build {arguments}", input: input)
      == CommandResult { exit_code: 1, stderr: "faults: {message}\n" }
  })
}

test "a skipped run in another file is still a second run" with scenarios {
  with_tool(() => {
    write_file("one.csv", "{header}2027-03-01,api,passed,,\n")
    write_file("two.csv", "{header}2027-03-02,api,passed,,\n2027-03-01,api,skipped,,\n")
    expect run_command("--stages fetch,build,boot,test one.csv two.csv") == CommandResult {
      exit_code: 1,
      stderr: "faults: two.csv: line 3: this job already has a run on this night\n",
    }
  })
}

test "damaged results are refused or reported, with no panic" (position: u16, new_byte: u8?) {
  var input = copy late.bytes
  index = Int(position) % input.size
  if new_byte is some(byte) { input[index] = byte } else { input.truncate(index) }

  stages = Stages.parse("build,test")
  var results = Results()
  results.add_csv(input.utf8_lossy(), stages) catch _ { return }
  expect Report.of(results.into_jobs(), Settings { stages }).faults.size <= 1
}

test "a job's name that isn't UTF-8 is refused" with scenarios {
  with_tool(() => {
    // These are two Russian words in Windows-1251.
    expect run_on_two_names([0xf2, 0xe5, 0xf1, 0xf2], [0xf1, 0xe5, 0xf2, 0xfc]) == CommandResult {
      exit_code: 1,
      stderr: "faults: names: line 2: the job's name is garbled, or isn't UTF-8\n",
    }
  })
}

test "a pass cures a fault only if the jobs' names are the same bytes" with scenarios {
  (failing, passing) = (each(Letter.all), each(Letter.all))
  with_tool(() => {
    ran = run_on_two_names(concat(["caf", failing.bytes]), concat(["caf", passing.bytes]))
    are_readable = failing is :ascii | :utf8 and passing is :ascii | :utf8
    expect ran.exit_code == if are_readable { 0 } else { 1 }
    expect ran.stdout.contains("[fixed]") == (are_readable and failing == passing)
  })
}
