// Lets the tests in end_to_end/, which has a file for each subject, run the real main on a
// simulated machine.
import server/scenarios { CommandResult, run_command }

pub const header = "night,job,status,stage,message\n"
const early = "{header}2027-03-01,api,failed,build,no space\n"

pub const late =
  "{header}2027-03-02,api,failed,test,\"got 503, not 200\"\n2027-03-05,api,passed,,\n"

pub const example_results: Str = embed "../example/results.csv"

// The machine starts with the files "early" and "late".
pub fn with_tool(scene: fn()) {
  scenarios.run(main, autostart: false, files: [("early", early), ("late", late)], scene)
}

// Gives the rows to the command under a header, and expects just that output.
pub fn check_output(options: Str, rows: Str, expected: Str) {
  with_tool(() => {
    expect run_command("--stages fetch,build,boot,test {options}", input: "{header}{rows}\n")
      == CommandResult { stdout: "{expected}\n" }
  })
}
