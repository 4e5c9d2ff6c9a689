// Sorts a report's faults for someone who has already read about the nights up to a certain one.
import format
import json { Json }
import time { Date }
import ./blocking
import ./flakiness
import ./jobs { Job, are_in_name_order }
import ./lifetimes { Status }
import ./patterns { Patterns }
import ./report { Entry, Report, fault_id }
import ./stages { Stages }
import ./symptoms { Similarity }

// Faults are named by their ids in the report.
pub data Briefing {
  since: Date,
  to_mend: List<News>,
  flaky: List<FlakyError>,
  cured: List<News>,
  left_out: List<Text>,
}

pub data News {
  fault: Text,
  change: Change,
  was: Status?,  // none if it's new or back
  is_flaky: Bool,
  uncovered_from: List<Text>,  // empty unless it's new or back
  stops: List<Text>,           // the jobs whose latest run it failed
  holds_up: List<Text>,        // the other faults that await a job which it stops
  waits_on: List<Text>,        // the other faults that stop a job which it awaits
}

pub News is Json { writes_null = true }

pub type Change = new | back | unchanged | changed

// An error's faults that aren't to mend, with the stage and first message of the latest of them.
pub data FlakyError { stage: Text, message: Text, latest: Text, faults: List<Text> }

// The report's usual JSON object, with one more field.
pub data BriefedReport { findings: format.Flat<Report>, briefing: Briefing }
pub BriefedReport is Json

// `findings` is the report that the last four arguments give.
pub fn Briefing.of(
  findings: Report,
  since: Date,
  jobs: [Job],
  stages: Stages,
  similarity: Similarity,
  ignored: Patterns,
) -> Briefing {
  proved require are_in_name_order(jobs)

  earlier = Report.of(jobs.map(job => job.up_to(since.day_number())), stages, similarity, ignored)
  errors = flakiness.flaky_errors(findings.faults, jobs)
  all_news = gather_news(findings, earlier_statuses(findings, earlier, since), errors, jobs, stages)

  var to_mend = List<News>(), cured = List<News>(), left_out = List<Text>()
  var flaky_by_error = Map<Size?, List<Size>>()
  for at, entry in findings.faults {
    news = all_news[at]
    match section_of(entry, news, since) {
      :to_mend => to_mend.push(news)
      :flaky => flaky_by_error.get_or_insert(errors[at], []).push(at)
      :cured => cured.push(news)
      :left_out => left_out.push(entry.id)
    }
  }

  to_mend.sort_by(news => -news.stops.size)
  flaky = flaky_by_error.values()
    .sorted_by(positions => (-positions.size, positions[positions.size - 1]))
    .map(positions => flaky_error(positions, findings.faults))
  Briefing { since, to_mend, flaky, cured, left_out }
}

// `statuses` says what each fault was, and `errors` which flaky error it belongs to.
fn gather_news(
  findings: Report,
  statuses: [Status?],
  errors: [Size?],
  jobs: [Job],
  stages: Stages,
) -> List<News> {
  holders = findings.faults_by_run()
  blocks = blocking.find_all(findings.faults, holders, jobs)
  List.filled_by(findings.faults.size, at => {
    (entry, was) = (findings.faults[at], statuses[at])
    stage = stages.find(entry.stage) else panic("a fault is in one of the stages")
    uncovered_from = if was is none {
      blocking.uncovered_from(entry, stage, holders, jobs)
    } else {
      []
    }

    News {
      fault: entry.id,
      change: change_of(entry, was),
      was,
      is_flaky: errors[at] is not none,
      uncovered_from: uncovered_from.map(fault_id),
      stops: blocks[at].stops,
      holds_up: blocks[at].holds_up.map(fault_id),
      waits_on: blocks[at].waits_on.map(fault_id),
    }
  })
}

fn flaky_error(positions: [Size], faults: [Entry]) -> FlakyError {
  latest = faults[positions[positions.size - 1]]
  FlakyError {
    stage: latest.stage,
    message: latest.history[0].message,
    latest: latest.id,
    faults: positions.map(at => faults[at].id),
  }
}

// What each fault was. Later results can join faults and renumber them, so one is found in the
// earlier report by its last failed run of those nights.
fn earlier_statuses(findings: Report, earlier: Report, since: Date) -> List<Status?> {
  holders = earlier.faults_by_run()
  findings.faults.map(entry => {
    run = try entry.history.last_where(run => run.night <= since)
    some(earlier.faults[holders[(run.job, run.night)]].status)
  })
}

fn change_of(entry: Entry, was: Status?) -> Change {
  match was {
    none => if entry.recurrence_of is none { :new } else { :back }
    some(status) => if status == entry.status { :unchanged } else { :changed }
  }
}

type Section = to_mend | flaky | cured | left_out

fn section_of(entry: Entry, news: News, since: Date) -> Section {
  if entry.status is :open | :hidden { return :to_mend }
  if news.is_flaky { return :flaky }
  if entry.last_run().night > since or news.was != entry.status { :cured } else { :left_out }
}
