// Runs the command with --since.
import server/scenarios { run_command }
import /src/main { check_output, example_results, header, with_tool }

test "the example gives its briefing" with scenarios {
  expected = """
    Since 2027-03-04: 2 to mend, 0 flaky, 2 cured, 1 left out.

    To mend
    F5 [open] fetch: mirror timed out after 30s
        seen           2027-03-07, in 1 run of web
        first night    2027-03-07
        news           back; stops 1 job; holds up F4
    F4 [hidden] test: leak of 4096 bytes in image_cache
        seen           2027-03-05 to 2027-03-06, in 2 runs of web
        first night    2027-03-03 to 2027-03-05
        news           new; uncovered from F3; waits on F5

    Cured
    F2 [fixed] test: test_checkout: got HTTP 503 after 212 ms
        seen           2027-03-02, 2027-03-05, in 2 runs of api
        first night    2027-03-02
        news           was hidden
    F3 [probably fixed] boot: kernel panic at 0x7f31a0
        seen           2027-03-03 to 2027-03-04, in 5 runs of api, legacy, web
        first night    2027-03-03 or earlier (likely 2027-03-03)
        news           was open; stops 1 job
    """

  check_output("--since 2027-03-04", example_results.trim_prefix(header), expected)
}

test "there's a briefing for any night, even with no results" with scenarios {
  night = each("0000-01-01", "2027-03-01", "9999-12-31")
  check_output("--since {night}", "", "Since {night}: 0 to mend, 0 flaky, 0 cured, 0 left out.")
}

test "a briefing after the last results is one line" with scenarios {
  rows = """
    2027-03-01,a,passed,,
    2027-03-01,b,failed,boot,kernel panic
    2027-03-02,a,failed,test,checkout is broken
    2027-03-02,b,passed,,
    2027-03-03,a,passed,,
    2027-03-03,b,passed,,
    2027-03-04,a,skipped,,
    2027-03-04,b,blocked,,
    """

  expected = """
    Since 2027-04-01: 0 to mend, 0 flaky, 0 cured, 2 left out.
    """

  check_output("--since 2027-04-01", rows, expected)
}

test "the faults that stop most jobs come first, and say what uncovered them" with scenarios {
  rows = """
    2027-03-01,a,passed,,
    2027-03-01,b,passed,,
    2027-03-01,c,passed,,
    2027-03-01,d,passed,,
    2027-03-01,e,passed,,
    2027-03-01,f,passed,,
    2027-03-01,g,passed,,
    2027-03-02,a,failed,boot,kernel panic
    2027-03-02,b,failed,boot,kernel panic
    2027-03-02,c,failed,boot,kernel panic
    2027-03-02,d,passed,,
    2027-03-02,e,passed,,
    2027-03-02,f,passed,,
    2027-03-02,g,passed,,
    2027-03-03,a,skipped,,
    2027-03-03,b,failed,boot,kernel panic
    2027-03-03,c,failed,boot,kernel panic
    2027-03-03,d,passed,,
    2027-03-03,e,failed,test,deadlock in queue
    2027-03-03,f,failed,test,search is empty
    2027-03-03,g,failed,build,linker ran out of memory
    2027-03-04,a,failed,test,checkout is broken
    2027-03-04,b,failed,test,checkout is broken
    2027-03-04,c,failed,test,leak in image cache
    2027-03-04,d,failed,test,leak in image cache
    2027-03-04,e,failed,test,login is refused
    2027-03-04,f,failed,build,linker ran out of memory
    2027-03-04,g,blocked,,
    """

  expected = """
    Since 2027-03-03: 6 to mend, 0 flaky, 1 cured, 0 left out.

    To mend
    F2 [open] build: linker ran out of memory
        seen           2027-03-03 to 2027-03-04, in 2 runs of f, g
        first night    2027-03-03
        news           still open; stops 2 jobs; holds up F4
    F5 [open] test: checkout is broken
        seen           2027-03-04, in 2 runs of a, b
        first night    2027-03-02 to 2027-03-04
        news           new; uncovered from F1; stops 2 jobs
    F6 [open] test: leak in image cache
        seen           2027-03-04, in 2 runs of c, d
        first night    2027-03-02 to 2027-03-04 (likely 2027-03-04)
        news           new; stops 2 jobs
    F7 [open] test: login is refused
        seen           2027-03-04, in 1 run of e
        first night    2027-03-03 to 2027-03-04
        news           new; uncovered from F3; stops 1 job; holds up F3
    F3 [hidden] test: deadlock in queue
        seen           2027-03-03, in 1 run of e
        first night    2027-03-03
        news           was open; waits on F7
    F4 [hidden] test: search is empty
        seen           2027-03-03, in 1 run of f
        first night    2027-03-03
        news           was open; waits on F2

    Cured
    F1 [fixed] boot: kernel panic
        seen           2027-03-02 to 2027-03-03, in 5 runs of a, b, c
        first night    2027-03-02
        news           was open
    """

  check_output("--since 2027-03-03", rows, expected)
}

test "a briefing applies --ignore, and cuts a long list of faults short" with scenarios {
  rows = """
    2027-03-01,a,passed,,
    2027-03-01,b,passed,,
    2027-03-01,c,passed,,
    2027-03-01,d,passed,,
    2027-03-01,e,passed,,
    2027-03-02,a,failed,test,checkout is broken
    2027-03-02,b,failed,test,leak in image cache
    2027-03-02,c,failed,test,deadlock in queue
    2027-03-02,d,failed,test,login is refused
    2027-03-02,e,failed,test,search is empty
    2027-03-03,a,failed,boot,pod runner-xkqzp was evicted
    2027-03-03,b,failed,boot,pod runner-ghwvt was evicted
    2027-03-03,c,failed,boot,pod runner-mnrsz was evicted
    2027-03-03,d,failed,boot,pod runner-qqlph was evicted
    2027-03-03,e,failed,boot,pod runner-zzwtk was evicted
    """

  expected = """
    Since 2027-03-02: 6 to mend, 0 flaky, 0 cured, 0 left out.

    To mend
    F6 [open] boot: pod runner-xkqzp was evicted
        seen           2027-03-03, in 5 runs of a, b, c, and 2 more
        first night    2027-03-03
        news           new; stops 5 jobs; holds up F1, F2, F3, and 2 more
    F1 [hidden] test: checkout is broken
        seen           2027-03-02, in 1 run of a
        first night    2027-03-02
        news           was open; waits on F6
    F2 [hidden] test: leak in image cache
        seen           2027-03-02, in 1 run of b
        first night    2027-03-02
        news           was open; waits on F6
    F3 [hidden] test: deadlock in queue
        seen           2027-03-02, in 1 run of c
        first night    2027-03-02
        news           was open; waits on F6
    F4 [hidden] test: login is refused
        seen           2027-03-02, in 1 run of d
        first night    2027-03-02
        news           was open; waits on F6
    F5 [hidden] test: search is empty
        seen           2027-03-02, in 1 run of e
        first night    2027-03-02
        news           was open; waits on F6
    """

  check_output("--since 2027-03-02 --ignore 'runner-*'", rows, expected)
}

test "a flaky error takes one line of the briefing, with its older faults" with scenarios {
  rows = """
    2027-02-28,a,failed,test,race lost
    2027-03-01,a,passed,,
    2027-03-01,b,failed,test,deadlock in queue
    2027-03-02,a,failed,test,race lost
    2027-03-02,b,passed,,
    2027-03-02,c,failed,test,leak in image cache
    2027-03-03,a,passed,,
    2027-03-03,b,failed,test,deadlock in queue
    2027-03-03,c,passed,,
    2027-03-04,a,failed,test,race lost
    2027-03-04,b,passed,,
    2027-03-04,c,failed,test,leak in image cache
    2027-03-05,a,passed,,
    2027-03-05,c,passed,,
    2027-03-29,a,passed,,
    2027-03-29,b,passed,,
    2027-03-29,c,failed,test,leak in image cache
    2027-03-30,a,failed,test,race lost
    2027-03-30,b,failed,test,deadlock in queue
    2027-03-30,c,passed,,
    2027-03-31,a,passed,,
    2027-03-31,b,passed,,
    2027-03-31,c,passed,,
    2027-04-01,a,skipped,,
    2027-04-01,b,skipped,,
    2027-04-01,c,blocked,,
    """

  expected = """
    Since 2027-03-30: 0 to mend, 7 flaky, 1 cured, 2 left out.

    Flaky
    test: race lost (4 faults, latest F9)
    test: leak in image cache (3 faults, latest F8)

    Cured
    F10 [fixed] test: deadlock in queue
        seen           2027-03-30, in 1 run of b
        first night    2027-03-30
        news           was open
    """

  check_output("--since 2027-03-30", rows, expected)
}

test "a flaky fault that's open is to mend" with scenarios {
  rows = """
    2027-03-01,a,failed,test,race lost
    2027-03-01,b,failed,test,deadlock in queue
    2027-03-01,c,passed,,
    2027-03-02,a,passed,,
    2027-03-02,b,passed,,
    2027-03-02,c,passed,,
    2027-03-03,a,failed,test,race lost
    2027-03-03,b,failed,test,deadlock in queue
    2027-03-03,c,passed,,
    2027-03-04,a,passed,,
    2027-03-04,b,passed,,
    2027-03-04,c,passed,,
    2027-03-05,a,failed,test,race lost
    2027-03-05,b,failed,test,deadlock in queue
    2027-03-05,c,failed,test,login is refused
    2027-03-06,a,passed,,
    2027-03-06,b,passed,,
    2027-03-06,c,passed,,
    2027-03-07,a,failed,test,race lost
    2027-03-07,b,passed,,
    2027-03-07,c,passed,,
    """

  expected = """
    Since 2027-03-04: 1 to mend, 6 flaky, 1 cured, 0 left out.

    To mend
    F8 [open] test: race lost
        seen           2027-03-07, in 1 run of a
        first night    2027-03-07
        news           back; flaky; stops 1 job

    Flaky
    test: race lost (3 faults, latest F5)
    test: deadlock in queue (3 faults, latest F6)

    Cured
    F7 [fixed] test: login is refused
        seen           2027-03-05, in 1 run of c
        first night    2027-03-05
        news           new
    """

  check_output("--since 2027-03-04", rows, expected)
}

test "a fault that later results join is still what its last run's fault was" with scenarios {
  rows = """
    2027-03-01,a,failed,test,checkout is broken
    2027-03-01,b,failed,test,checkout is broken
    2027-03-02,a,passed,,
    2027-03-02,b,failed,boot,kernel panic
    2027-03-03,a,failed,test,checkout is broken
    2027-03-03,b,failed,boot,kernel panic
    2027-03-04,a,skipped,,
    2027-03-04,b,failed,boot,kernel panic
    2027-03-05,a,skipped,,
    2027-03-05,b,failed,test,checkout is broken
    """

  expected = """
    Since 2027-03-03: 1 to mend, 0 flaky, 1 cured, 0 left out.

    To mend
    F1 [open] test: checkout is broken
        seen           2027-03-01, 2027-03-03, 2027-03-05, in 4 runs of a, b
        first night    2027-03-01 or earlier
        news           still open; stops 2 jobs

    Cured
    F2 [fixed] boot: kernel panic
        seen           2027-03-02 to 2027-03-04, in 3 runs of b
        first night    2027-03-02
        news           was open
    """

  check_output("--since 2027-03-03", rows, expected)
}

test "--similarity and --ignore also decide what a fault was" with scenarios {
  // Without the option, the second error would be a fault of its own, and already fixed.
  rows = """
    2027-03-01,a,failed,boot,pod runner-xkqzp was evicted
    2027-03-01,b,failed,boot,pod runner-ghwvt was evicted
    2027-03-02,b,passed,,
    2027-03-03,a,passed,,
    """

  expected = """
    Since 2027-03-02: 0 to mend, 0 flaky, 1 cured, 0 left out.

    Cured
    F1 [fixed] boot: pod runner-xkqzp was evicted
        seen           2027-03-01, in 2 runs of a, b
        first night    2027-03-01 or earlier
        news           was probably fixed
    """

  option = each("--similarity 60", "--ignore 'runner-*'")
  check_output("--since 2027-03-02 {option}", rows, expected)
}

// Checks that the rest of the object is the usual one, and returns its last field.
fn briefing_json(since: Str, input: Str) -> Text {
  usual = run_command("-s fetch,build,boot,test --json", input: input).stdout
  briefed = run_command("-s fetch,build,boot,test --json --since {since}", input: input).stdout
  (start, briefing) = briefed.cut_text(`,"briefing":`)
  expect "{start}}\n" == usual
  (briefing else "").trim_suffix("}\n")
}

test "with --json, the usual object gains the briefing" with scenarios {
  expected = [
    `{"since":"2027-03-04","to_mend":[`,
    `{"fault":"F5","change":"back","was":null,"is_flaky":false,`,
    `"uncovered_from":[],"stops":["web"],"holds_up":["F4"],"waits_on":[]},`,
    `{"fault":"F4","change":"new","was":null,"is_flaky":false,`,
    `"uncovered_from":["F3"],"stops":[],"holds_up":[],"waits_on":["F5"]}],"flaky":[],"cured":[`,
    `{"fault":"F2","change":"changed","was":"hidden","is_flaky":false,`,
    `"uncovered_from":[],"stops":[],"holds_up":[],"waits_on":[]},`,
    `{"fault":"F3","change":"changed","was":"open","is_flaky":false,`,
    `"uncovered_from":[],"stops":["legacy"],"holds_up":[],"waits_on":[]}],"left_out":["F1"]}`,
  ].join("")

  with_tool(() => {
    expect briefing_json("2027-03-04", example_results) == expected
  })
}

test "the briefing's JSON cuts no message or list short" with scenarios {
  long = "race  lost ".repeat(30)
  var input = "{header}"
  for day in [1, 3, 5, 7] {
    input.add("2027-03-0{day},a,failed,test,{long}\n2027-03-0{day + 1},a,passed,,\n")
  }

  for job in ["p", "q", "r", "s"] {
    input.add("2027-03-08,{job},failed,test,{job.repeat(3)}\n2027-03-09,{job},failed,test,panic\n")
  }

  flaky = `"latest":"F4","faults":["F1","F2","F3","F4"]}]`
  with_tool(() => {
    text = briefing_json("2027-03-08", input)
    expect text.contains(`"flaky":[{"stage":"test","message":"` + long + `",` + flaky)
    expect text.contains(`"uncovered_from":["F5","F6","F7","F8"],"stops":["p","q","r","s"],`)
    expect text.contains(`"holds_up":["F5","F6","F7","F8"]`)
  })
}
