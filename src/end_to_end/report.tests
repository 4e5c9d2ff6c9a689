// Runs the command for its report, in text and in JSON.
import server/scenarios { CommandResult, run_command, start_command }
import /src/main { example_results, with_tool }

const example_report: Str = embed "../../example/report.txt"

test "the example gives its report" with scenarios {
  with_tool(() => {
    expect run_command("--stages fetch,build,boot,test", input: example_results)
      == CommandResult { stdout: example_report }
  })
}

test "the JSON report has each fault's lifetime, covers and history" with scenarios {
  expected = [
    `{"jobs":1,"runs":3,"faults":[`,
    `{"id":"F1","status":"fixed","stage":"build","recurrence_of":null,`,
    `"possible":{"first_night":{"earliest":null,"latest":"2027-03-01"},`,
    `"last_night":{"earliest":"2027-03-01","latest":"2027-03-01"}},`,
    `"likely":{"first_night":{"earliest":null,"latest":"2027-03-01"},`,
    `"last_night":{"earliest":"2027-03-01","latest":"2027-03-01"}},`,
    `"jobs":["api"],"awaiting":[],"hidden_behind":[],"hides":["F2"],`,
    `"history":[{"night":"2027-03-01","job":"api","message":"no space"}]},`,
    `{"id":"F2","status":"fixed","stage":"test","recurrence_of":null,`,
    `"possible":{"first_night":{"earliest":null,"latest":"2027-03-02"},`,
    `"last_night":{"earliest":"2027-03-02","latest":"2027-03-04"}},`,
    `"likely":{"first_night":{"earliest":null,"latest":"2027-03-02"},`,
    `"last_night":{"earliest":"2027-03-02","latest":"2027-03-04"}},`,
    `"jobs":["api"],"awaiting":[],"hidden_behind":[{"fault":"F1","is_certain":false,`,
    `"is_same_stage":false,"nights":["2027-03-01"],"jobs":["api"]}],"hides":[],`,
    `"history":[{"night":"2027-03-02","job":"api","message":"got 503, not 200"}]}]}`,
  ].join("")

  files = each("early late", "late early")
  with_tool(() => {
    expect run_command("--json -s build,test {files}") == CommandResult { stdout: "{expected}\n" }
  })
}

test "a reader that goes away ends the tool with 141" with scenarios {
  with_tool(() => {
    process = start_command("-s build early")
    process.close_output()
    expect process.wait_for_exit(1m) == 141
  })
}
