// faults --stages NAMES [FILE...]
import cli
import io
import json
import system
import time { Date }
import ./briefing { BriefedReport }
import ./patterns { Patterns }
import ./report { Report }
import ./results { Results }
import ./retired { RetiredJobs }
import ./settings { Settings, default_similarity }
import ./stages { Stages }
import ./symptoms { Similarity }
import ./text_briefing
import ./text_report

// Turns nightly test results into the lifetimes of separate faults. The results are CSV, with the
// columns night, job, status (passed, failed, skipped or blocked), stage and message.
data Options {
  files: List<cli.File>,  // the results, or standard input if there are none
  stages: Text,           // the stages in order, as in fetch,build,test
  // the share of their words that similar messages have in common
  similarity: Similarity = default_similarity,
  ignore: List<cli.AnyText>,   // names to ignore in messages, as in 'runner-*,cet' (* is any text)
  retired: List<cli.AnyText>,  // jobs that will never run again, as in arm-7,mips
  since: Date?,                // print a briefing: what to mend, and what changed after this date
  json: Bool,                  // print JSON, which lists every failed run
}

Options is cli.Cli {
  files as "FILE",
  stages as "-s --stages NAMES",
  similarity as "--similarity PERCENT",
  ignore as "--ignore PATTERNS",
  retired as "--retired JOBS",
  since as "--since NIGHT"
}

fn Options.settings(self) -> Settings {
  Settings {
    stages: Stages.parse(@stages),
    similarity: @similarity,
    ignored: Patterns.parse(@ignore.map(list => list.text())),
    retired: RetiredJobs.parse(@retired.map(list => list.text())),
  }
}

const exit_bad_results: u8 = 1
const exit_unreadable: u8 = 2
const exit_output_lost: u8 = 3

fn main() -> u8 {
  options = cli.read<Options>("faults") catch e { return cli.report(e) }
  settings = options.settings() catch e { return cli.report(cli.invalid("faults", e.message)) }

  var results = Results()
  sources: List<cli.File?> = if options.files.is_empty() {
    [none]
  } else {
    options.files.map(file => some(file))
  }

  for source in sources {
    name = source?.text() else "stdin"
    bytes = io.reader_or_stdin(source?.path()).read_all() catch e {
      return io.report(exit_unreadable, "faults: {e}")
    }

    // A crash can leave any bytes in its message, and that run still counts.
    results.add_csv(bytes.utf8_lossy(), settings.stages) catch e {
      reason: Text = "{e}"
      return io.report(exit_bad_results, "faults: {name}: {system.unquoted_line(reason)}")
    }
  }

  output = match take examine(results, settings, options.since) {
    :plain(findings) if options.json => "{json.encode(findings)}\n"
    :plain(findings) => text_report.render(findings)
    :briefed(briefed) if options.json => "{json.encode(briefed)}\n"
    :briefed(briefed) => text_briefing.render(briefed)
  }

  io.with_stdout(print => print(output)) catch e {
    return io.report(exit_output_lost, "faults: the output is incomplete: {e}")
  }

  0
}

type Answer = plain(Report) | briefed(BriefedReport)

// The runs are freed when this returns, which leaves room for the output.
fn examine(take results: Results, settings: Settings, since: Date?) -> Answer {
  jobs = results.into_jobs()
  night = since else return :plain(Report.of(jobs, settings))
  :briefed(BriefedReport.of(jobs, settings, night))
}
