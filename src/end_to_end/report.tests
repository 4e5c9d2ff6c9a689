// Runs the command for its report, in text and in JSON.
import server/scenarios { CommandResult, run_command, start_command }
import /src/main { check_output, example_results, with_tool }

const example_report: Str = embed "../../example/report.txt"

test "the example gives its report" with scenarios {
  with_tool(() => {
    expect run_command("--stages fetch,build,boot,test", input: example_results)
      == CommandResult { stdout: example_report }
  })
}

test "long messages, and long lists of wordings and nights, are cut short" with scenarios {
  rows = """
    2027-03-01,api,failed,fetch,could not download the package index from mirror oslo
    2027-03-03,api,failed,fetch,could not download the package index from mirror lima
    2027-03-05,api,failed,fetch,could not download the package index from mirror rome
    2027-03-07,api,failed,fetch,could not download the package index from mirror kyiv
    2027-03-09,api,failed,fetch,could not download the package index from mirror bern
    2027-03-01,db,failed,build,{"too long ".repeat(30)}
    2027-03-01,web,failed,boot,
    """

  expected = """
    3 faults in 7 runs of 3 jobs: 3 open.

    F1 [open] fetch: could not download the package index from mirror oslo
        also worded    could not download the package index from mirror lima
        also worded    could not download the package index from mirror rome
        also worded    could not download the package index from mirror kyiv
        also worded    and 1 more
        seen           5 nights from 2027-03-01 to 2027-03-09, in 5 runs of api
        first night    2027-03-01 or earlier
        last night     2027-03-09 or later
        awaiting       a run past fetch in api

    F2 [open] build: {"too long ".repeat(22)}to...
        seen           2027-03-01, in 1 run of db
        first night    2027-03-01 or earlier
        last night     2027-03-01 or later
        awaiting       a run past build in db

    F3 [open] boot: (no message)
        seen           2027-03-01, in 1 run of web
        first night    2027-03-01 or earlier
        last night     2027-03-01 or later
        awaiting       a run past boot in web
    """

  check_output("", rows, expected)
}

test "the JSON report has each fault's lifetime, covers and history" with scenarios {
  expected = [
    `{"jobs":1,"runs":3,"faults":[`,
    `{"id":"F1","status":"fixed","stage":"build","recurrence_of":null,`,
    `"possible":{"first_night":{"earliest":null,"latest":"2027-03-01"},`,
    `"last_night":{"earliest":"2027-03-01","latest":"2027-03-01"}},`,
    `"likely":{"first_night":{"earliest":null,"latest":"2027-03-01"},`,
    `"last_night":{"earliest":"2027-03-01","latest":"2027-03-01"}},`,
    `"jobs":["api"],"awaiting":[],"hidden_behind":[],"hides":["F2"],`,
    `"history":[{"night":"2027-03-01","job":"api","message":"no space"}]},`,
    `{"id":"F2","status":"fixed","stage":"test","recurrence_of":null,`,
    `"possible":{"first_night":{"earliest":null,"latest":"2027-03-02"},`,
    `"last_night":{"earliest":"2027-03-02","latest":"2027-03-04"}},`,
    `"likely":{"first_night":{"earliest":null,"latest":"2027-03-02"},`,
    `"last_night":{"earliest":"2027-03-02","latest":"2027-03-04"}},`,
    `"jobs":["api"],"awaiting":[],"hidden_behind":[{"fault":"F1","is_certain":false,`,
    `"is_same_stage":false,"nights":["2027-03-01"],"jobs":["api"]}],"hides":[],`,
    `"history":[{"night":"2027-03-02","job":"api","message":"got 503, not 200"}]}]}`,
  ].join("")

  files = each("early late", "late early")
  with_tool(() => {
    expect run_command("--json -s build,test {files}") == CommandResult { stdout: "{expected}\n" }
  })
}

test "a reader that goes away ends the tool with 141" with scenarios {
  with_tool(() => {
    process = start_command("-s build early")
    process.close_output()
    expect process.wait_for_exit(1m) == 141
  })
}
