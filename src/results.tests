const header = "night,job,status,stage,message\n"

fn read_files(files: [Text]) -> List<Job> {
  var results = Results()
  for file in files { results.add_csv(file, Stages.parse("build,test")) }
  results.into_jobs()
}

test "rows from several files are gathered by job and put in order" {
  jobs = read_files([
    "{header}1970-01-03,web,blocked,build,no machine\n1970-01-03,api,failed,test,\"a,\nb\"\n",
    "job,host,message,stage,status,night\r\n api ,m1,,, passed ,1970-01-02\r\n",
    "{header}1970-01-01,web,skipped,,\n1970-01-02,web,failed,build,",
  ])

  expect jobs.map(job => job.name).join(" ") == "api web"
  expect jobs[0].runs
    == [Run { night: 1, outcome: :passed }, Run { night: 2, outcome: :failed(1, "a,\nb") }]
  expect jobs[1].runs.map(run => run.outcome) == [:skipped, :failed(0, ""), :blocked]
}

test "spaces are ignored around every cell but the message" {
  jobs = read_files(["{header} 1970-01-02 ,api, failed , test , oops \n1970-01-03,api,passed, ,\n"])
  expect jobs[0].runs
    == [Run { night: 1, outcome: :failed(1, " oops ") }, Run { night: 2, outcome: :passed }]
}

test "a skipped or blocked run's stage and message are ignored" {
  (status, outcome) = each(("skipped", Outcome.skipped), ("blocked", Outcome.blocked))
  jobs = read_files(["{header}1970-01-02,api,{status},{each("test", "unknown")},passed\n"])
  expect jobs[0].runs == [Run { night: 1, outcome }]
}

test "a row that can't be trusted is refused, with its line" {
  (row, problem) = each(
    ("2027-02-30,api,passed,,", Problem.bad_night),
    ("2027-03-02, ,passed,,", Problem.no_job),
    ("2027-03-02,api,flaky,,", Problem.bad_status),
    ("2027-03-02,api,failed,link,oops", Problem.unknown_stage),
    ("2027-03-02,api,failed,,oops", Problem.unknown_stage),
    ("2027-03-02,api,passed,build,", Problem.passed_with_stage),
    ("2027-03-01,api,skipped,,", Problem.second_run),
  )

  _ = read_files(["{header}2027-03-01,api,passed,,\n{row}\n"]) catch InvalidRow(invalid) {
    expect invalid == InvalidRow { line: 3, problem }
    return
  }

  panic("the row was accepted")
}

expect read_files([header]).is_empty()

expect read_files([
  each("", "2027-03-01,api,failed,test,oops\n", "night,job,status\n"),
]) fails InvalidHeader {}

test "spaces are ignored around the columns' names" {
  jobs = read_files(["night, job, status, stage, message \n1970-01-02, api, failed, test,oops\n"])
  expect jobs[0].runs == [Run { night: 1, outcome: :failed(1, "oops") }]
}
