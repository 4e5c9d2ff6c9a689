// Runs the command with --ignore.
import server/scenarios { run_command }
import /src/main { check_output, header, with_tool }

test "random names split a fault without --ignore" with scenarios {
  rows = """
    2027-03-01,api,failed,test,pod runner-xkqzp was evicted from node
    2027-03-01,db,failed,test,pod runner-mwhvt was evicted from node
    2027-03-01,web,failed,test,pod runner was evicted from node
    """

  expected = """
    2 faults in 3 runs of 3 jobs: 2 open.

    F1 [open] test: pod runner-xkqzp was evicted from node
        also worded    pod runner was evicted from node
        seen           2027-03-01, in 2 runs of api, web
        first night    2027-03-01 or earlier
        last night     2027-03-01 or later
        awaiting       a run past test in api, web

    F2 [open] test: pod runner-mwhvt was evicted from node
        seen           2027-03-01, in 1 run of db
        first night    2027-03-01 or earlier
        last night     2027-03-01 or later
        awaiting       a run past test in db
    """

  check_output("", rows, expected)
}

test "an outage with a random name in its error is one fault with --ignore" with scenarios {
  rows = """
    2027-03-01,api,passed,,
    2027-03-02,api,failed,boot,pod runner-xkqzp was evicted from node
    2027-03-03,api,failed,boot,pod Runner-api-mwhvt was evicted from node
    2027-03-03,web,failed,boot,pod runner- was evicted from node
    2027-03-04,api,passed,,
    2027-03-04,web,passed,,
    """

  expected = """
    1 fault in 6 runs of 2 jobs: 1 fixed.

    F1 [fixed] boot: pod runner-xkqzp was evicted from node
        seen           2027-03-02 to 2027-03-03, in 3 runs of api, web
        first night    2027-03-02 or earlier (likely 2027-03-02)
        last night     2027-03-03
    """

  check_output("--ignore 'runner-*'", rows, expected)
}

test "--ignore takes several patterns, each for a whole name in any case" with scenarios {
  rows = """
    2027-03-01,api,failed,test,api_build stopped at 03:10 CET.
    2027-03-01,db,failed,test,db_builder stopped at 03:10 CET.
    2027-03-01,web,failed,test,web_build stopped at 04:12 CEST.
    """

  expected = """
    2 faults in 3 runs of 3 jobs: 2 open.

    F1 [open] test: api_build stopped at 03:10 CET.
        seen           2027-03-01, in 2 runs of api, web
        first night    2027-03-01 or earlier
        last night     2027-03-01 or later
        awaiting       a run past test in api, web

    F2 [open] test: db_builder stopped at 03:10 CET.
        seen           2027-03-01, in 1 run of db
        first night    2027-03-01 or earlier
        last night     2027-03-01 or later
        awaiting       a run past test in db
    """

  check_output("--ignore ' *_BUILD , cet,cest'", rows, expected)
}

test "patterns count in any order and in any --ignore, and the JSON has messages as written"
    with scenarios {
  patterns = each("-X*,pod-*", "pod-*,-X*", "pod-* --ignore -X*", "-X* --ignore pod-*")
  input = "{header}2027-03-01,api,failed,test,Pod-a -Xms\n2027-03-01,db,failed,test,pod-b -Xmx\n"
  with_tool(() => {
    text = run_command("-s test --json --ignore {patterns}", input: input).stdout
    expect text.count(`"id":`) == 1
    expect text.contains(`"message":"Pod-a -Xms"`) and text.contains(`"message":"pod-b -Xmx"`)
  })
}

test "--ignore leaves /tmp/ to the built-in rule" with scenarios {
  rows = """
    2027-03-01,api,failed,test,no file /tmp/Xqzz/out
    2027-03-01,db,failed,test,no file /tmp/Pwkk/out
    2027-03-01,web,failed,test,no file ./tmp.Rtyu/out
    """

  expected = """
    1 fault in 3 runs of 3 jobs: 1 open.

    F1 [open] test: no file /tmp/Xqzz/out
        seen           2027-03-01, in 3 runs of api, db, web
        first night    2027-03-01 or earlier
        last night     2027-03-01 or later
        awaiting       a run past test in api, db, web
    """

  check_output("--ignore 'tmp*'", rows, expected)
}

test "a message that's all ignored is like an empty one" with scenarios {
  rows = """
    2027-03-01,api,failed,test,Узел-север
    2027-03-01,db,failed,test,
    2027-03-01,web,failed,test,мой-узел-юг
    """

  expected = """
    2 faults in 3 runs of 3 jobs: 2 open.

    F1 [open] test: Узел-север
        seen           2027-03-01, in 2 runs of api, db
        first night    2027-03-01 or earlier
        last night     2027-03-01 or later
        awaiting       a run past test in api, db

    F2 [open] test: мой-узел-юг
        seen           2027-03-01, in 1 run of web
        first night    2027-03-01 or earlier
        last night     2027-03-01 or later
        awaiting       a run past test in web
    """

  check_output("--ignore 'узел-*'", rows, expected)
}

test "\"also worded\" leaves out messages that differ only in ignored names" with scenarios {
  rows = """
    2027-03-01,api,failed,test,could not download the package index from mirror oslo (req-xq)
    2027-03-01,db,failed,test,could not download the package index from mirror oslo (req-zw)
    2027-03-01,web,failed,test,could not download the package index from mirror lima (req-kp)
    """

  expected = """
    1 fault in 3 runs of 3 jobs: 1 open.

    F1 [open] test: could not download the package index from mirror oslo (req-xq)
        also worded    could not download the package index from mirror lima (req-kp)
        seen           2027-03-01, in 3 runs of api, db, web
        first night    2027-03-01 or earlier
        last night     2027-03-01 or later
        awaiting       a run past test in api, db, web
    """

  check_output("--ignore 'req-*'", rows, expected)
}

test "a hash or an ignored name ends where Japanese text begins" with scenarios {
  rows = """
    2027-03-01,j1,failed,build,3a9f0c2のビルドに失敗しました
    2027-03-01,j2,failed,build,b7e41d9のビルドに失敗しました
    2027-03-01,j3,failed,boot,pod runner-xkqzpが停止しました
    2027-03-01,j4,failed,boot,pod runner-ghwvtが停止しました
    2027-03-01,j5,failed,boot,pod runner-mwvtrでディスクがいっぱいです
    """

  expected = """
    3 faults in 5 runs of 5 jobs: 3 open.

    F1 [open] build: 3a9f0c2のビルドに失敗しました
        seen           2027-03-01, in 2 runs of j1, j2
        first night    2027-03-01 or earlier
        last night     2027-03-01 or later
        awaiting       a run past build in j1, j2

    F2 [open] boot: pod runner-xkqzpが停止しました
        seen           2027-03-01, in 2 runs of j3, j4
        first night    2027-03-01 or earlier
        last night     2027-03-01 or later
        awaiting       a run past boot in j3, j4

    F3 [open] boot: pod runner-mwvtrでディスクがいっぱいです
        seen           2027-03-01, in 1 run of j5
        first night    2027-03-01 or earlier
        last night     2027-03-01 or later
        awaiting       a run past boot in j5
    """

  check_output("--ignore 'runner-*'", rows, expected)
}
