// Runs the command on errors that have to be grouped together, or kept apart.
import server/scenarios { run_command }
import /src/main { check_output, header, with_tool }

test "errors are grouped from 80% of their words, or from what --similarity says" with scenarios {
  // The second message has 5 more words, so 20 in common are 80% of them all, and 19 are 79%.
  (in_common, option, summary) = each(
    (20, "", "1 fault "),
    (20, "--similarity 81", "2 faults "),
    (19, "", "2 faults "),
    (19, "--similarity 79", "1 fault "),
  )

  words = List.filled_by(in_common + 5, at => "x".repeat(at + 1))
  (first, second) = (words[..in_common].join(" "), words.join(" "))
  input = "{header}2027-03-01,api,failed,test,{first}\n2027-03-02,api,failed,test,{second}\n"
  with_tool(() => {
    expect run_command("-s test {option}", input: input).stdout.starts_with(summary)
  })
}

test "Japanese text after a number keeps two errors apart" with scenarios {
  rows = """
    2027-03-01,api,failed,test,30秒後にタイムアウトしました
    2027-03-01,db,failed,test,120秒後にタイムアウトしました
    2027-03-01,web,failed,test,3件のテストが失敗しました
    2027-03-02,api,passed,,
    2027-03-02,db,passed,,
    2027-03-02,web,skipped,,
    """

  expected = """
    Since 2027-03-01: 1 to mend, 0 flaky, 1 cured, 0 left out.

    To mend
    F2 [open] test: 3件のテストが失敗しました
        seen           2027-03-01, in 1 run of web
        first night    2027-03-01 or earlier
        news           still open; stops 1 job

    Cured
    F1 [fixed] test: 30秒後にタイムアウトしました
        seen           2027-03-01, in 2 runs of api, db
        first night    2027-03-01 or earlier
        news           was open
    """

  check_output("--since 2027-03-01", rows, expected)
}

test "a long word after a number keeps two errors apart" with scenarios {
  rows = """
    2027-03-01,api,failed,boot,migration 001CreateUsers failed
    2027-03-01,db,failed,boot,migration 002DropOrders failed
    2027-03-01,web,failed,boot,migration 003CreateUsers failed
    2027-03-01,j1,failed,test,request 01ARZ3NDEKTSV4RRFFQ69G5FAV lost at 0xdeadbeef on 25December after 30seconds
    2027-03-01,j2,failed,test,request 01BX5ZZKBKACTAV9WEVGEMMVRZ lost at 0x7f31a0 on 1May after 212µs
    """

  expected = """
    3 faults in 5 runs of 5 jobs: 3 open.

    F1 [open] boot: migration 001CreateUsers failed
        seen           2027-03-01, in 2 runs of api, web
        first night    2027-03-01 or earlier
        last night     2027-03-01 or later
        awaiting       a run past boot in api, web

    F2 [open] boot: migration 002DropOrders failed
        seen           2027-03-01, in 1 run of db
        first night    2027-03-01 or earlier
        last night     2027-03-01 or later
        awaiting       a run past boot in db

    F3 [open] test: request 01ARZ3NDEKTSV4RRFFQ69G5FAV lost at 0xdeadbeef on 25December after 30seconds
        seen           2027-03-01, in 2 runs of j1, j2
        first night    2027-03-01 or earlier
        last night     2027-03-01 or later
        awaiting       a run past test in j1, j2
    """

  check_output("--similarity 100", rows, expected)
}

test "a terminal's link and title codes neither split nor join errors" with scenarios {
  rows = """
    2027-03-01,api,failed,build,cart.c:1:16: error: unused variable ‘total’ [\u{1b}]8;;https://gcc.gnu.org/onlinedocs/gcc/Warning-Options.html#index-Wunused-variable\u{7}-Werror=unused-variable\u{1b}]8;;\u{7}]
    2027-03-01,db,failed,build,cart.c:1:16: error: unused variable ‘count’ [\u{1b}]8;;https://gcc.gnu.org/onlinedocs/gcc/Warning-Options.html#index-Wunused-variable\u{1b}\\-Werror=unused-variable\u{1b}]8;;\u{1b}\\]
    2027-03-01,web,failed,build,cart.c:1:16: error: unused variable ‘total’ [-Werror=unused-variable]
    2027-03-01,j1,failed,test,\u{1b}]0;root@hostxk: ~\u{7}disk full
    2027-03-01,j2,failed,test,\u{1b}]0;root@hostzp: ~\u{7}disk full
    """

  expected = """
    3 faults in 5 runs of 5 jobs: 3 open.

    F1 [open] build: cart.c:1:16: error: unused variable ‘total’ [-Werror=unused-variable]
        seen           2027-03-01, in 2 runs of api, web
        first night    2027-03-01 or earlier
        last night     2027-03-01 or later
        awaiting       a run past build in api, web

    F2 [open] build: cart.c:1:16: error: unused variable ‘count’ [-Werror=unused-variable]
        seen           2027-03-01, in 1 run of db
        first night    2027-03-01 or earlier
        last night     2027-03-01 or later
        awaiting       a run past build in db

    F3 [open] test: disk full
        seen           2027-03-01, in 2 runs of j1, j2
        first night    2027-03-01 or earlier
        last night     2027-03-01 or later
        awaiting       a run past test in j1, j2
    """

  check_output("", rows, expected)
}

test "the name after /tmp/ is dropped in any alphabet" with scenarios {
  rows = """
    2027-03-01,api,failed,test,cannot open /tmp/prüfung-xkqzp
    2027-03-02,api,failed,test,cannot open /tmp/prüfung-mwvtr
    2027-03-03,api,failed,test,cannot open /tmp/сборка-ghwvt
    2027-03-03,db,failed,boot,/tmp/xkqzpを開けません
    2027-03-03,web,failed,boot,/tmp/mwvtrが一杯です
    """

  expected = """
    3 faults in 5 runs of 3 jobs: 3 open.

    F1 [open] test: cannot open /tmp/prüfung-xkqzp
        seen           2027-03-01 to 2027-03-03, in 3 runs of api
        first night    2027-03-01 or earlier
        last night     2027-03-03 or later
        awaiting       a run past test in api

    F2 [open] boot: /tmp/xkqzpを開けません
        seen           2027-03-03, in 1 run of db
        first night    2027-03-03 or earlier
        last night     2027-03-03 or later
        awaiting       a run past boot in db

    F3 [open] boot: /tmp/mwvtrが一杯です
        seen           2027-03-03, in 1 run of web
        first night    2027-03-03 or earlier
        last night     2027-03-03 or later
        awaiting       a run past boot in web
    """

  check_output(each("", "--ignore 'prüfung-*'"), rows, expected)
}

test "a code that isn't closed counts as words, and dots around a name don't keep it"
    with scenarios {
  rows = """
    2027-03-01,a,failed,build,\u{1b}]0;hostxk disk full
    2027-03-01,b,failed,build,\u{1b}]0;hostzp disk full
    2027-03-01,c,failed,test,no /tmp/.xkqzp./out at ..CET..
    2027-03-01,d,failed,test,no /tmp/mwvtr/out at
    """

  expected = """
    3 faults in 4 runs of 4 jobs: 3 open.

    F1 [open] build: 0;hostxk disk full
        seen           2027-03-01, in 1 run of a
        first night    2027-03-01 or earlier
        last night     2027-03-01 or later
        awaiting       a run past build in a

    F2 [open] build: 0;hostzp disk full
        seen           2027-03-01, in 1 run of b
        first night    2027-03-01 or earlier
        last night     2027-03-01 or later
        awaiting       a run past build in b

    F3 [open] test: no /tmp/.xkqzp./out at ..CET..
        seen           2027-03-01, in 2 runs of c, d
        first night    2027-03-01 or earlier
        last night     2027-03-01 or later
        awaiting       a run past test in c, d
    """

  check_output("--ignore cet", rows, expected)
}
