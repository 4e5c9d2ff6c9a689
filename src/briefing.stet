// Sorts a report's faults for someone who has already read about the nights up to a certain one.
part briefing_rules

import format
import json { Json }
import time { Date }
import ./blocking
import ./flakiness
import ./jobs { Job, Run, are_in_name_order }
import ./lifetimes { Status }
import ./report { Entry, Report, fault_id, position_of }
import ./settings { Settings }

// Faults are named by their ids in the report.
pub data Briefing {
  since: Date,
  to_mend: List<News>,
  flaky: List<FlakyError>,
  cured: List<News>,
  closed: List<News> = [],  // the JSON has this only if there are any
  left_out: List<Text>,
}

pub Briefing is Json { omits_defaults = true }

pub data News {
  fault: Text,
  change: Change,
  was: Status?,  // none if it's new or back
  is_flaky: Bool,
  uncovered_from: List<Text>,  // empty unless it's new or back
  stops: List<Text>,           // the jobs whose latest run it failed, unless they're retired
  holds_up: List<Text>,        // the other faults that await a job which it stops
  waits_on: List<Text>,        // the other faults that stop a job which it awaits
}

pub News is Json { writes_null = true }

pub type Change = new | back | unchanged | changed

// An error's faults that aren't to mend, with the stage and first message of the latest of them.
pub data FlakyError { stage: Text, message: Text, latest: Text, faults: List<Text> }

// A report and its briefing. In JSON it's the report's usual object, with one more field.
pub data BriefedReport { findings: format.Flat<Report>, briefing: Briefing }
pub BriefedReport is Json

pub fn BriefedReport.faults(self) -> [Entry] { @findings.value.faults }

pub fn BriefedReport.of(jobs: [Job], settings: Settings, since: Date) -> BriefedReport {
  proved require are_in_name_order(jobs)
  claim identical(result.findings.value, Report.of(jobs, settings))

  // Every fault is accounted for exactly once, and nothing else is.
  claim every id: Text {
    result.briefing.times_listed(id) == times_in(result.faults(), id)
  }

  // The faults to mend are just the open and hidden ones, so none of those is anywhere else.
  claim every id: Text {
    result.briefing.to_mend.any(news => news.fault == id)
      == any entry in result.faults() { entry.id == id and needs_mending(entry) }
  }

  // Retiring a job never passes for a cure.
  claim every news in result.briefing.cured {
    any entry in result.faults() { entry.id == news.fault and shows_a_cure(entry) }
  }

  // No fault stops a retired job.
  claim every news in result.briefing.to_mend + result.briefing.cured + result.briefing.closed {
    every name in news.stops { not settings.retired.has(name) }
  }

  // A fault is left out only if the reader already knows all about it.
  claim every id in result.briefing.left_out {
    any entry in result.faults() {
      entry.id == id and is_old_news(entry, since, Report.of(up_to(jobs, since), settings))
    }
  }

  findings = Report.of(jobs, settings)
  earlier = Report.of(up_to(jobs, since), settings)
  errors = flakiness.flaky_errors(findings.faults, jobs)
  statuses = earlier_statuses(findings, earlier, since)
  all_news = gather_news(findings, statuses, errors, jobs, settings)
  briefing = arrange(findings.faults, all_news, errors, since)
  BriefedReport { findings: format.Flat(findings), briefing }
}

fn arrange(faults: [Entry], all_news: [News], errors: [Size?], since: Date) -> Briefing {
  proved require are_about(all_news, faults)
  claim every id: Text { result.times_listed(id) == times_in(faults, id) }
  claim every id: Text {
    result.to_mend.any(news => news.fault == id)
      == any entry in faults { entry.id == id and needs_mending(entry) }
  }

  claim every news in result.cured {
    any entry in faults { entry.id == news.fault and shows_a_cure(entry) }
  }

  claim every news in result.to_mend + result.cured + result.closed { all_news.has(news) }
  claim every id in result.left_out {
    any at in 0..faults.size {
      faults[at].id == id
        and all_news[at].was == faults[at].status
        and every run in faults[at].history { run.night <= since }
    }
  }

  var to_mend = List<News>(), cured = List<News>(), closed = List<News>()
  var left_out = List<Text>(), flaky = Map<Size?, List<Text>>()
  for at, entry in faults {
    invariant every id: Text {
      times_in(faults[..at], id)
        == to_mend.count(news => news.fault == id)
          + flaky.values().sum(ids => ids.count(listed => listed == id))
          + cured.count(news => news.fault == id)
          + closed.count(news => news.fault == id)
          + left_out.count(listed => listed == id)
    }

    news = all_news[at]
    match section_of(entry, news, since) {
      :to_mend => to_mend.push(news)
      :flaky => flaky.get_or_insert(errors[at], []).push(entry.id)
      :cured => cured.push(news)
      :closed => closed.push(news)
      :left_out => left_out.push(entry.id)
    }
  }

  to_mend.sort_by(news => -news.stops.size)
  Briefing { since, to_mend, flaky: ranked_errors(flaky.values(), faults), cured, closed, left_out }
}

// Takes the ids of each error's faults.
fn ranked_errors(groups: [List<Text>], faults: [Entry]) -> List<FlakyError> {
  claim every id: Text {
    result.sum(error => error.faults.count(listed => listed == id))
      == groups.sum(ids => ids.count(listed => listed == id))
  }

  var errors = groups.map(ids => {
    latest = faults[position_of(ids[ids.size - 1])]
    FlakyError {
      stage: latest.stage,
      message: latest.history[0].message,
      latest: latest.id,
      faults: ids,
    }
  })

  errors.sort_by(error => (-error.faults.size, position_of(error.latest)))
  errors
}

// The results up to and including that night, taken alone.
fn up_to(jobs: [Job], last: Date) -> List<Job> {
  claim result.size == jobs.size and every at, job in result {
    job.name == jobs[at].name and every run: Run {
      job.runs.has(run) == (jobs[at].runs.has(run) and run.night <= time.epoch_day(last))
    }
  }

  jobs.map(job => job.up_to(last.day_number()))
}

// `statuses` says what each fault was, and `errors` which flaky error it belongs to.
fn gather_news(
  findings: Report,
  statuses: [Status?],
  errors: [Size?],
  jobs: [Job],
  settings: Settings,
) -> List<News> {
  proved require statuses.size == findings.faults.size
  claim are_about(result, findings.faults)
  claim every at, news in result { news.was == statuses[at] }
  claim every news in result {
    every name in news.stops { not settings.retired.has(name) }
  }

  holders = findings.faults_by_run()
  blocks = blocking.find_all(findings.faults, holders, jobs, settings.retired)
  List.filled_by(findings.faults.size, at => {
    (entry, was) = (findings.faults[at], statuses[at])
    stage = settings.stages.find(entry.stage) else panic("a fault is in one of the stages")
    uncovered_from = if was is none {
      blocking.uncovered_from(entry, stage, holders, jobs)
    } else {
      []
    }

    News {
      fault: entry.id,
      change: change_of(entry, was),
      was,
      is_flaky: errors[at] is not none,
      uncovered_from: uncovered_from.map(fault_id),
      stops: blocks[at].stops,
      holds_up: blocks[at].holds_up.map(fault_id),
      waits_on: blocks[at].waits_on.map(fault_id),
    }
  })
}

// What each fault was. Later results can join, part and renumber faults, so one is found in the
// earlier report by its last failed run of those nights.
fn earlier_statuses(findings: Report, earlier: Report, since: Date) -> List<Status?> {
  claim result.size == findings.faults.size
  claim every at, entry in findings.faults {
    if result[at] == entry.status and every run in entry.history { run.night <= since } {
      is_old_news(entry, since, earlier)
    }
  }

  holders = earlier.faults_by_run()
  findings.faults.map(entry => {
    run = try entry.history.last_where(run => run.night <= since)
    some(earlier.faults[holders[(run.job, run.night)]].status)
  })
}

fn change_of(entry: Entry, was: Status?) -> Change {
  match was {
    none => if entry.recurrence_of is none { :new } else { :back }
    some(status) => if status == entry.status { :unchanged } else { :changed }
  }
}

type Section = to_mend | flaky | cured | closed | left_out

fn section_of(entry: Entry, news: News, since: Date) -> Section {
  if entry.status is :open | :hidden { return :to_mend }
  if news.is_flaky { return :flaky }
  is_seen_since = entry.history.any(run => run.night > since)
  if not is_seen_since and news.was == entry.status { return :left_out }
  if entry.status is :closed { :closed } else { :cured }
}
