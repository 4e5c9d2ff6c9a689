// Runs the command on errors that name the jobs which gave them.
import server/scenarios { run_command, write_file }
import /src/main { check_output, header, with_tool }

// The last row is all that shows that db and cache aren't noise in their own errors.
const self_naming_rows: List<Text> = [
  "2027-03-01,cache,failed,test,cannot connect to cache\n",
  "2027-03-01,db,failed,test,cannot connect to db\n",
  "2027-03-02,cache,passed,,\n",
  "2027-03-03,web,failed,test,cannot connect to db\n",
]

test "an error that names one of the jobs that it hit is still one fault" with scenarios {
  input = [
    header,
    "2027-03-01,api,failed,test,connection to db refused\n",
    "2027-03-01,db,failed,test,connection to db refused\n",
    "2027-03-02,api,failed,test,connection to db refused\n",
    "2027-03-02,db,passed,,\n",
  ].join("")

  with_tool(() => {
    text = run_command("-s test", input: input).stdout
    expect text.lines()[0] == "1 fault in 4 runs of 2 jobs: 1 open."
    expect not text.contains("also worded")
  })
}

test "a job's name is kept inside a longer word in any alphabet that has case" with scenarios {
  rows = """
    2027-03-01,тест,failed,test,тесты не найдены в каталоге
    2027-03-02,shop,failed,test,тесты не найдены в этом каталоге
    2027-03-01,api,failed,build,apiが停止しました
    2027-03-01,web,failed,build,webが停止しました
    2027-03-01,cache,failed,boot,container cache-1 wrote no cache.log
    2027-03-01,db,failed,boot,container db-1 wrote no db.log
    """

  expected = """
    3 faults in 6 runs of 6 jobs: 3 open.

    F1 [open] build: apiが停止しました
        seen           2027-03-01, in 2 runs of api, web
        first night    2027-03-01 or earlier
        last night     2027-03-01 or later
        awaiting       a run past build in api, web

    F2 [open] boot: container cache-1 wrote no cache.log
        seen           2027-03-01, in 2 runs of cache, db
        first night    2027-03-01 or earlier
        last night     2027-03-01 or later
        awaiting       a run past boot in cache, db

    F3 [open] test: тесты не найдены в каталоге
        also worded    тесты не найдены в этом каталоге
        seen           2027-03-01 to 2027-03-02, in 2 runs of shop, тест
        first night    2027-03-01 or earlier
        last night     2027-03-02 or later
        awaiting       a run past test in shop, тест
    """

  check_output("", rows, expected)
}

test "a job's name tells errors apart if other jobs give them too" with scenarios {
  rows = """
    2027-03-01,cache,failed,test,cannot connect to cache
    2027-03-01,db,failed,test,cannot connect to db
    2027-03-01,shop,failed,test,cannot connect to cache
    2027-03-01,web,failed,test,cannot connect to db
    2027-03-02,cache,passed,,
    2027-03-02,shop,passed,,
    """

  expected = """
    Since 2027-03-01: 1 to mend, 0 flaky, 1 cured, 0 left out.

    To mend
    F2 [open] test: cannot connect to db
        seen           2027-03-01, in 2 runs of db, web
        first night    2027-03-01 or earlier
        news           still open; stops 2 jobs

    Cured
    F1 [fixed] test: cannot connect to cache
        seen           2027-03-01, in 2 runs of cache, shop
        first night    2027-03-01 or earlier
        news           was open
    """

  check_output("--since 2027-03-01", rows, expected)
}

test "a job's name counts on any night and in \"also worded\", but not if all name themselves"
    with scenarios {
  rows = """
    2027-03-01,arm-1,failed,build,arm-1: full
    2027-03-01,arm-2,failed,build,arm-2: full
    2027-03-01,mips-1,failed,build,mips-1: full
    2027-03-01,mips-2,failed,build,mips-2: full
    2027-03-01,cache,failed,test,cannot connect to cache
    2027-03-01,db,failed,test,cannot connect to db
    2027-03-02,shop,failed,test,cannot connect to cache
    2027-03-02,web,failed,test,cannot connect to db
    """

  expected = """
    2 faults in 8 runs of 8 jobs: 2 open.

    F1 [open] build: arm-1: full
        seen           2027-03-01, in 4 runs of arm-1, arm-2, mips-1, and 1 more
        first night    2027-03-01 or earlier
        last night     2027-03-01 or later
        awaiting       a run past build in arm-1, arm-2, mips-1, and 1 more

    F2 [open] test: cannot connect to cache
        also worded    cannot connect to db
        seen           2027-03-01 to 2027-03-02, in 4 runs of cache, db, shop, and 1 more
        first night    2027-03-01 or earlier
        last night     2027-03-02 or later
        awaiting       a run past test in cache, db, shop, and 1 more
    """

  check_output("--similarity 60", rows, expected)
}

test "a job's name counts in \"also worded\" because of another fault's run" with scenarios {
  rows = """
    2027-03-01,api,failed,fetch,could not download the package index from mirror
    2027-03-02,api,failed,fetch,could not download the package index from mirror api
    2027-03-03,api,passed,,
    2027-03-05,web,failed,fetch,could not download the package index from mirror api
    """

  expected = """
    2 faults in 4 runs of 2 jobs: 1 open, 1 fixed.

    F1 [fixed] fetch: could not download the package index from mirror
        also worded    could not download the package index from mirror api
        seen           2027-03-01 to 2027-03-02, in 2 runs of api
        first night    2027-03-01 or earlier
        last night     2027-03-02

    F2 [open] fetch: could not download the package index from mirror api
        same error as  F1
        seen           2027-03-05, in 1 run of web
        first night    2027-03-05 or earlier
        last night     2027-03-05 or later
        awaiting       a run past fetch in web
    """

  check_output("", rows, expected)
}

test "a job's name counts in any order of the rows and files" with scenarios {
  var rows = self_naming_rows
  rows.swap(3, each(0..4))
  cut = each(0, 2)
  with_tool(() => {
    write_file("one", header + rows[..cut].join(""))
    write_file("two", header + rows[cut..].join(""))
    expected = run_command("-s test", input: header + self_naming_rows.join(""))
    expect expected.stdout.starts_with("2 faults in 4 runs of 3 jobs: 1 open, 1 fixed.\n")
    expect run_command("-s test one two") == expected
  })
}

test "a later run that parts a fault doesn't change what it was" with scenarios {
  expected = """
    Since 2027-03-02: 1 to mend, 0 flaky, 1 cured, 0 left out.

    To mend
    F2 [open] test: cannot connect to db
        seen           2027-03-01, 2027-03-03, in 2 runs of db, web
        first night    2027-03-01 or earlier
        news           was probably fixed; stops 2 jobs

    Cured
    F1 [fixed] test: cannot connect to cache
        seen           2027-03-01, in 1 run of cache
        first night    2027-03-01 or earlier
        news           was probably fixed
    """

  check_output("--since 2027-03-02", self_naming_rows.join(""), expected)
}
