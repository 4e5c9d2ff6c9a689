// Runs the command with --retired.
import server/scenarios { run_command }
import /src/main { check_output, header, with_tool }

const retirement_rows = """
  2027-03-01,api,failed,test,search is empty
  2027-03-01,legacy,failed,test,leak in image cache
  2027-03-02,api,passed,,
  2027-03-02,legacy,failed,boot,kernel panic
  """

test "a retired job isn't awaited, but its runs still count" with scenarios {
  rows = """
    2027-03-01,api,passed,,
    2027-03-01,legacy,failed,fetch,mirror timed out after 30s
    2027-03-01,web,passed,,
    2027-03-02,api,passed,,
    2027-03-02,legacy,passed,,
    2027-03-02,web,passed,,
    2027-03-03,api,failed,boot,kernel panic at 0x7f31a0
    2027-03-03,legacy,failed,boot,kernel panic at 0x7f31a0
    2027-03-03,web,failed,boot,kernel panic at 0x7f31a0
    2027-03-04,api,passed,,
    2027-03-04,web,skipped,,
    """

  expected = """
    2 faults in 11 runs of 3 jobs: 1 probably fixed, 1 fixed.

    F1 [fixed] fetch: mirror timed out after 30s
        seen           2027-03-01, in 1 run of legacy
        first night    2027-03-01 or earlier
        last night     2027-03-01

    F2 [probably fixed] boot: kernel panic at 0x7f31a0
        seen           2027-03-03, in 3 runs of api, legacy, web
        first night    2027-03-03
        last night     2027-03-03 or later (likely 2027-03-03)
        awaiting       a run past boot in web
    """

  check_output("--retired legacy", rows, expected)
}

test "every --retired counts, and its jobs go before the list is cut short" with scenarios {
  rows = """
    2027-03-01,api,passed,,
    2027-03-01,arm-7,passed,,
    2027-03-01,db,passed,,
    2027-03-01,mips,passed,,
    2027-03-01,web,passed,,
    2027-03-02,api,failed,build,undefined reference to cart_total
    2027-03-02,arm-7,failed,build,undefined reference to cart_total
    2027-03-02,db,failed,build,undefined reference to cart_total
    2027-03-02,mips,failed,build,undefined reference to cart_total
    2027-03-02,web,failed,build,undefined reference to cart_total
    2027-03-03,api,failed,build,undefined reference to cart_total
    2027-03-03,db,failed,build,undefined reference to cart_total
    2027-03-03,web,failed,build,undefined reference to cart_total
    """

  expected = """
    1 fault in 13 runs of 5 jobs: 1 open.

    F1 [open] build: undefined reference to cart_total
        seen           2027-03-02 to 2027-03-03, in 8 runs of api, arm-7, db, and 2 more
        first night    2027-03-02
        last night     2027-03-03 or later
        awaiting       a run past build in api, db, web
    """

  check_output("--retired ' arm-7 , sparc' --retired mips", rows, expected)
}

test "a name that isn't exactly a job's retires nothing" with scenarios {
  rows = """
    2027-03-01,legacy,passed,,
    2027-03-01,web,passed,,
    2027-03-02,legacy,failed,boot,kernel panic at 0x7f31a0
    2027-03-02,web,failed,boot,kernel panic at 0x7f31a0
    2027-03-03,web,failed,boot,kernel panic at 0x7f31a0
    """

  expected = """
    1 fault in 5 runs of 2 jobs: 1 open.

    F1 [open] boot: kernel panic at 0x7f31a0
        seen           2027-03-02 to 2027-03-03, in 3 runs of legacy, web
        first night    2027-03-02
        last night     2027-03-03 or later
        awaiting       a run past boot in legacy, web
    """

  check_output("--retired Legacy,leg,leg*", rows, expected)
}

test "a fault with no job left to await is closed, and never called fixed" with scenarios {
  // With no job retired, these are hidden, probably fixed and open.
  rows = """
    2027-03-01,legacy,failed,test,leak in image cache
    2027-03-02,legacy,failed,boot,kernel panic
    2027-03-02,web,failed,boot,kernel panic
    2027-03-03,legacy,failed,fetch,mirror timed out
    2027-03-03,web,passed,,
    """

  expected = """
    3 faults in 5 runs of 2 jobs: 3 closed.

    F1 [closed] test: leak in image cache
        seen           2027-03-01, in 1 run of legacy
        first night    2027-03-01 or earlier
        last night     2027-03-01 or later
        maybe hidden   behind F2 on 2027-03-02, in legacy
        maybe hidden   behind F3 on 2027-03-03, in legacy

    F2 [closed] boot: kernel panic
        seen           2027-03-02, in 2 runs of legacy, web
        first night    2027-03-02 or earlier (likely 2027-03-02)
        last night     2027-03-02 or later (likely 2027-03-02)
        maybe hidden   behind F3 on 2027-03-03, in legacy
        in front of    F1

    F3 [closed] fetch: mirror timed out
        seen           2027-03-03, in 1 run of legacy
        first night    2027-03-03
        last night     2027-03-03 or later
        in front of    F1, F2
    """

  check_output("--retired legacy", rows, expected)
}

test "a retired job doesn't count in the order of the faults to mend" with scenarios {
  rows = """
    2027-03-01,api,passed,,
    2027-03-01,arm-7,passed,,
    2027-03-01,db,passed,,
    2027-03-01,mips,passed,,
    2027-03-01,web,passed,,
    2027-03-02,api,passed,,
    2027-03-02,arm-7,failed,boot,kernel panic at 0x7f31a0
    2027-03-02,db,passed,,
    2027-03-02,mips,failed,boot,kernel panic at 0x7f31a0
    2027-03-02,web,failed,boot,kernel panic at 0x7f31a0
    2027-03-03,api,failed,test,leak of 4096 bytes in image_cache
    2027-03-03,db,failed,test,leak of 4096 bytes in image_cache
    2027-03-03,web,failed,boot,kernel panic at 0x7f31a0
    2027-03-04,api,failed,test,leak of 4096 bytes in image_cache
    2027-03-04,db,failed,test,leak of 4096 bytes in image_cache
    2027-03-04,web,failed,boot,kernel panic at 0x7f31a0
    """

  expected = """
    Since 2027-03-03: 2 to mend, 0 flaky, 0 cured, 0 left out.

    To mend
    F2 [open] test: leak of 4096 bytes in image_cache
        seen           2027-03-03 to 2027-03-04, in 4 runs of api, db
        first night    2027-03-03
        news           still open; stops 2 jobs
    F1 [open] boot: kernel panic at 0x7f31a0
        seen           2027-03-02 to 2027-03-04, in 5 runs of arm-7, mips, web
        first night    2027-03-02
        news           still open; stops 1 job
    """

  check_output("--retired arm-7,mips --since 2027-03-03", rows, expected)
}

test "no fault holds up another on a retired job's account" with scenarios {
  rows = """
    2027-03-01,api,passed,,
    2027-03-01,db,passed,,
    2027-03-01,legacy,passed,,
    2027-03-02,api,failed,test,leak of 4096 bytes in image_cache
    2027-03-02,db,passed,,
    2027-03-02,legacy,failed,test,leak of 4096 bytes in image_cache
    2027-03-03,api,failed,test,leak of 4096 bytes in image_cache
    2027-03-03,db,failed,boot,kernel panic at 0x7f31a0
    2027-03-03,legacy,failed,boot,kernel panic at 0x7f31a0
    2027-03-04,api,failed,test,leak of 4096 bytes in image_cache
    2027-03-04,db,failed,boot,kernel panic at 0x7f31a0
    2027-03-05,api,failed,test,leak of 4096 bytes in image_cache
    2027-03-05,db,failed,boot,kernel panic at 0x7f31a0
    """

  expected = """
    Since 2027-03-04: 2 to mend, 0 flaky, 0 cured, 0 left out.

    To mend
    F1 [open] test: leak of 4096 bytes in image_cache
        seen           2027-03-02 to 2027-03-05, in 5 runs of api, legacy
        first night    2027-03-02
        news           still open; stops 1 job
    F2 [open] boot: kernel panic at 0x7f31a0
        seen           2027-03-03 to 2027-03-05, in 4 runs of db, legacy
        first night    2027-03-03
        news           still open; stops 1 job
    """

  check_output("--retired legacy --since 2027-03-04", rows, expected)
}

test "a fault still holds up another in a job that isn't retired" with scenarios {
  rows = """
    2027-03-01,api,passed,,
    2027-03-01,db,passed,,
    2027-03-01,legacy,passed,,
    2027-03-01,web,passed,,
    2027-03-02,api,failed,test,leak of 4096 bytes in image_cache
    2027-03-02,db,passed,,
    2027-03-02,legacy,failed,test,leak of 4096 bytes in image_cache
    2027-03-02,web,passed,,
    2027-03-03,api,failed,fetch,mirror timed out after 30s
    2027-03-03,db,failed,boot,kernel panic at 0x7f31a0
    2027-03-03,legacy,failed,boot,kernel panic at 0x7f31a0
    2027-03-03,web,failed,boot,kernel panic at 0x7f31a0
    2027-03-04,api,failed,fetch,mirror timed out after 30s
    2027-03-04,db,skipped,,
    2027-03-04,web,passed,,
    """

  expected = """
    Since 2027-03-03: 2 to mend, 0 flaky, 1 cured, 0 left out.

    To mend
    F2 [open] fetch: mirror timed out after 30s
        seen           2027-03-03 to 2027-03-04, in 2 runs of api
        first night    2027-03-03
        news           still open; stops 1 job; holds up F1
    F1 [hidden] test: leak of 4096 bytes in image_cache
        seen           2027-03-02, in 2 runs of api, legacy
        first night    2027-03-02
        news           still hidden; waits on F2

    Cured
    F3 [probably fixed] boot: kernel panic at 0x7f31a0
        seen           2027-03-03, in 3 runs of db, legacy, web
        first night    2027-03-03
        news           was open; stops 1 job
    """

  check_output("--retired legacy --since 2027-03-03", rows, expected)
}

test "a briefing lists a closed fault neither to mend nor as cured" with scenarios {
  expected = """
    Since 2027-03-01: 0 to mend, 0 flaky, 1 cured, 1 closed, 1 left out.

    Cured
    F1 [fixed] test: search is empty
        seen           2027-03-01, in 1 run of api
        first night    2027-03-01 or earlier
        news           was open

    Closed
    F3 [closed] boot: kernel panic
        seen           2027-03-02, in 1 run of legacy
        first night    2027-03-02
        news           new
    """

  check_output("--retired legacy --since 2027-03-01", retirement_rows, expected)
}

test "--retired, --ignore and --similarity all apply to one briefing" with scenarios {
  rows = """
    2027-03-01,api,failed,test,search is empty
    2027-03-01,legacy,failed,boot,pod runner-xkqzp was evicted
    2027-03-01,web,failed,boot,pod runner-ghwvt was evicted again today
    2027-03-02,api,passed,,
    2027-03-02,web,passed,,
    """

  expected = """
    Since 2027-03-01: 0 to mend, 0 flaky, 1 cured, 1 closed, 0 left out.

    Cured
    F2 [fixed] test: search is empty
        seen           2027-03-01, in 1 run of api
        first night    2027-03-01 or earlier
        news           was open

    Closed
    F1 [closed] boot: pod runner-xkqzp was evicted
        seen           2027-03-01, in 2 runs of legacy, web
        first night    2027-03-01 or earlier
        news           was open
    """

  check_output(
    "--since 2027-03-01 --retired legacy --ignore 'runner-*' --similarity 60",
    rows,
    expected,
  )
}

test "in the JSON, a retired job is neither awaited nor stopped" with scenarios {
  rows = """
    2027-03-01,legacy,passed,,
    2027-03-01,web,passed,,
    2027-03-02,legacy,failed,boot,kernel panic at 0x7f31a0
    2027-03-02,web,failed,boot,kernel panic at 0x7f31a0
    2027-03-03,web,failed,boot,kernel panic at 0x7f31a0
    """

  expected = [
    `{"jobs":2,"runs":5,"faults":[`,
    `{"id":"F1","status":"open","stage":"boot","recurrence_of":null,`,
    `"possible":{"first_night":{"earliest":"2027-03-02","latest":"2027-03-02"},`,
    `"last_night":{"earliest":"2027-03-03","latest":null}},`,
    `"likely":{"first_night":{"earliest":"2027-03-02","latest":"2027-03-02"},`,
    `"last_night":{"earliest":"2027-03-03","latest":null}},`,
    `"jobs":["legacy","web"],"awaiting":["web"],"hidden_behind":[],"hides":[],`,
    `"history":[{"night":"2027-03-02","job":"legacy","message":"kernel panic at 0x7f31a0"},`,
    `{"night":"2027-03-02","job":"web","message":"kernel panic at 0x7f31a0"},`,
    `{"night":"2027-03-03","job":"web","message":"kernel panic at 0x7f31a0"}]}],`,
    `"briefing":{"since":"2027-03-02","to_mend":[`,
    `{"fault":"F1","change":"unchanged","was":"open","is_flaky":false,`,
    `"uncovered_from":[],"stops":["web"],"holds_up":[],"waits_on":[]}],`,
    `"flaky":[],"cured":[],"left_out":[]}}`,
  ].join("")

  check_output("--retired legacy --since 2027-03-02 --json", rows, expected)
}

test "the JSON gives the closed status, and the briefing's closed faults" with scenarios {
  ending = [
    `"closed":[{"fault":"F3","change":"new","was":null,"is_flaky":false,`,
    `"uncovered_from":[],"stops":[],"holds_up":[],"waits_on":[]}],"left_out":["F2"]}}`,
  ].join("")

  input = "{header}{retirement_rows}\n"
  with_tool(() => {
    text =
      run_command("-s boot,test --retired legacy --since 2027-03-01 --json", input: input).stdout
    expect text.contains(`"id":"F2","status":"closed"`) and text.ends_with("{ending}\n")
  })
}
