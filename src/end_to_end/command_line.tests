// Runs the command for its help, and with command lines that it has to refuse.
import server/scenarios { CommandResult, run_command }
import /src/main { header, with_tool }

test "the help gives the usage and describes the options" with scenarios {
  part = each("usage", "--ignore PATTERNS", "--retired JOBS", "--since NIGHT")
  with_tool(() => { expect run_command("--help").stdout.contains(part) })
}

test "a bad command line or a missing file exits with 2" with scenarios {
  with_tool(() => {
    expect run_command("-s build x")
      == CommandResult { exit_code: 2, stderr: "faults: \"x\": no such file or folder\n" }
    for arguments in ["early", "-s build,build early", "-s build --similarity 0 early"] {
      expect run_command(arguments).exit_code == 2
    }
  })
}

test "a stage that's named twice exits with 2, and says so" with scenarios {
  with_tool(() => {
    ran = run_command("--stages 'build,test, build'", input: header)
    expect ran.exit_code == 2 and ran.stdout == ""
    expect ran.stderr.contains("--stages names a stage twice")
  })
}

test "a bad pattern exits with 2, and names --ignore" with scenarios {
  list = each("runner-*,,cet", "/var/*", "", " ", "cet,", "a b", "a?")
  with_tool(() => {
    ran = run_command("--stages boot,test --ignore '{list}'", input: header)
    expect ran.exit_code == 2 and ran.stdout == "" and ran.stderr.contains("--ignore")
  })
}

test "a night that isn't a date exits with 2, and names --since" with scenarios {
  night = each("2027-02-30", "", "yesterday", "2027-3-5", "2027-03-05T06:00:00Z", "-1")
  with_tool(() => {
    ran = run_command("--stages test --since '{night}'", input: "{header}2027-03-01,a,passed,,\n")
    expect ran.exit_code == 2 and ran.stdout == "" and ran.stderr.contains("--since")
  })
}

test "an empty name exits with 2, and names --retired" with scenarios {
  list = each("legacy,,mips", "", " ", "legacy,", ",legacy")
  input = "{header}2027-03-01,legacy,passed,,\n"
  with_tool(() => {
    ran = run_command("--stages fetch,build,boot,test --retired '{list}'", input: input)
    expect ran.exit_code == 2 and ran.stdout == "" and ran.stderr.contains("--retired")
  })
}
