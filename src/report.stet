// Gathers what's known of each fault, with names and dates in place of positions and day numbers.
part report_rules, report_proofs

import json { Json }
import time { Date }
import ./faults { Fault }
import ./hiding { Cover, Stop }
import ./jobs { Job, are_in_name_order, is_evidence }
import ./lifetimes { Bounds, Status }
import ./nights { date }
import ./patterns { Patterns, no_patterns }
import ./phrases { Phrasing }
import ./retired { RetiredJobs }
import ./settings { Settings }
import ./sightings { Sighting, Slot, failed_runs, mentions }
import ./stages { Stages }
import ./wording { PlainMessage }

pub data Report { jobs: Int, runs: Int, faults: List<Entry>, ignored: Patterns = no_patterns }
pub Report is Json { skip ignored }

pub data Entry {
  id: Text,
  status: Status,
  stage: Text,
  recurrence_of: Text?,  // the previous fault with the same symptom
  possible: Lifetime,
  likely: Lifetime,
  jobs: List<Text>,
  awaiting: List<Text>,  // the jobs that haven't got past the stage since, and aren't retired
  hidden_behind: List<Hiding>,
  hides: List<Text>,
  history: List<FailedRun>,
  phrasings: List<Phrasing> = [],  // the first run of each phrase in the history
}

pub Entry is Json {
  writes_null = true
  skip phrasings
}

// The entry's later messages, less those that differ only in noise from an earlier one. This reads
// them again, so it's left until they're wanted, and the JSON and briefings don't pay for it.
pub fn Report.other_wordings(self, entry: Entry) -> List<Text> {
  var seen = Set<List<Text>>(), messages = List<Text>()
  for phrasing in entry.phrasings {
    run = entry.history[phrasing.at]
    wording = PlainMessage.of(run.message, @ignored).wording_in_job(run.job, phrasing.keeps_name)
    if seen.add(wording.words) and phrasing.at > 0 { messages.push(run.message) }
  }

  messages
}

pub fn Entry.last_run(self) -> read FailedRun { @history[@history.size - 1] }

// The first and the last night on which a fault was there.
pub data Lifetime { first_night: Window, last_night: Window }

// Both ends are included. One that's none isn't known.
pub data Window { earliest: Date?, latest: Date? }
pub Window is Json { writes_null = true }

pub data Hiding {
  fault: Text,
  is_certain: Bool,
  is_same_stage: Bool,
  nights: List<Date>,
  jobs: List<Text>,
}

pub data FailedRun { night: Date, job: Text, message: Text }

pub fn Report.of(jobs: [Job], settings: Settings) -> Report {
  proved require are_in_name_order(jobs)

  // Every failed run is listed exactly once, and nothing else is listed.
  claim every job in jobs {
    every night: Int {
      times_listed(result.faults, job.name, night) == if job.failed_on(night) { 1 } else { 0 }
    }
  }

  claim every entry in result.faults {
    entry.has_true_history(entry.stage_in(settings.stages), jobs)
  }

  // An entry's nights, status and jobs are exactly those that the runs of its jobs call for.
  claim every entry in result.faults {
    stage = entry.stage_in(settings.stages)
    entry.has_true_possible_nights(stage, jobs)
      and entry.has_true_likely_nights(stage, jobs)
      and entry.has_true_status(stage, jobs, settings.retired)
      and entry.has_true_jobs(stage, jobs, settings.retired)
  }

  // Nobody is sent to mend a fault that no run could cure, or told to drop one that a run could.
  claim every entry in result.faults {
    entry.awaiting.is_empty() == (entry.status == :fixed or entry.status == :closed)
  }

  claim every at, entry in result.faults { is_id_of(entry.id, at) }

  // Every hiding is real, and none is missed.
  claim every entry in result.faults {
    every listed in entry.hidden_behind {
      any hider in result.faults { listed.is_true(hider, entry, jobs, settings.stages) }
    }
  }

  claim every entry in result.faults {
    every hider in result.faults {
      hider.id == entry.id or entry.misses_no_hiding_by(hider, result.faults, jobs, settings.stages)
    }
  }

  found = faults.find_all(jobs, settings)
  covers = hiding.find_all(found)
  links = find_links(found, covers)

  var entries = List<Entry>()
  for at, fault in found {
    invariant every slot: Slot {
      if 0 <= slot.job < jobs.size {
        times_listed(entries, jobs[slot.job].name, slot.night)
          == found[..at].sum(each => mentions(each.history, slot))
      }
    }

    // The lemmas about hidings, below, start from these two.
    invariant show_faults(entries, found[..at], jobs, settings.stages)
    invariant every i in 0..at {
      lists_covers(entries[i].hidden_behind, covers[i], found[i].stage(), jobs)
    }

    entries.push(
      describe(at, fault, covers[at], links[at], jobs, settings.stages, settings.retired)
    )
  }

  prove every job in 0..jobs.size {
    every night: Int {
      times_listed(entries, jobs[job].name, night) == failed_runs(jobs, Slot { job, night })
    }
  }

  prove every hidden in 0..found.size {
    every cover in covers[hidden] { cover.stop.stage <= found[hidden].stage() }
  } by {
    hiding.a_cover_is_in_no_later_stage(cover.stop, found[hidden], found, jobs)
  }

  prove every hidden, entry in entries {
    every listed in entry.hidden_behind {
      any hider in entries { listed.is_true(hider, entry, jobs, settings.stages) }
    }
  } by {
    a_hiding_is_true(listed, hidden, covers[hidden], entries, found, jobs, settings.stages)
  }

  prove every hidden in 0..found.size {
    every hider in 0..found.size {
      if hider != hidden {
        entries[hidden].misses_no_hiding_by(entries[hider], entries, jobs, settings.stages)
      }
    }
  } by {
    no_hiding_is_missed(hider, hidden, covers[hidden], entries, found, jobs, settings.stages)
  }

  Report {
    jobs: jobs.size,
    runs: jobs.sum(job => job.runs.size),
    faults: entries,
    ignored: settings.ignored,
  }
}

// The other faults that an entry refers to, by their positions.
data Links { recurrence_of: Size? = none, hides: List<Size> = [] }

fn find_links(found: [Fault], covers: [List<Cover>]) -> List<Links> {
  var links = List.filled(found.size, Links {}), latest_by_symptom = Map<Size, Size>()
  for at, fault in found {
    links[at].recurrence_of = latest_by_symptom.put(fault.symptom, at)
    for hider in sorted_unique(covers[at].map(cover => cover.stop.fault)) {
      links[hider].hides.push(at)
    }
  }

  links
}

pub fn fault_id(position: Int) -> Text {
  claim is_id_of(result, position)

  "F{position + 1}"
}

// Takes an id that's in the report.
pub fn position_of(id: Str) -> Int { (id[1..].to_int() else panic("an id is F and a number")) - 1 }

// The position of the fault that holds each failed run, by the run's job and night.
pub fn Report.faults_by_run(self) -> Map<(Text, Date), Size> {
  claim every key, at in result {
    at < @faults.size and any run in @faults[at].history { run.job == key.0 and run.night == key.1 }
  }

  var holders = Map<(Text, Date), Size>()
  for at, entry in @faults {
    for run in entry.history { holders[(run.job, run.night)] = at }
  }

  holders
}

fn describe(
  position: Int,
  fault: Fault,
  covers: [Cover],
  links: Links,
  jobs: [Job],
  stages: Stages,
  retired: RetiredJobs,
) -> Entry {
  proved require are_in_name_order(jobs), every seen in fault.history { seen.is_true(jobs) }
  claim result.stage_in(stages) == fault.stage()
  claim is_id_of(result.id, position) and result.shows(fault, jobs)
  claim lists_covers(result.hidden_behind, covers, fault.stage(), jobs)
  claim result.has_true_history(fault.stage(), jobs)
  claim every slot: Slot {
    if 0 <= slot.job < jobs.size {
      times_in(result.history, jobs[slot.job].name, slot.night) == mentions(fault.history, slot)
    }
  } by {
    names_keep_the_count(result.history, fault.history, jobs, slot)
  }

  claim result.has_true_possible_nights(fault.stage(), jobs)
  claim result.has_true_likely_nights(fault.stage(), jobs)
  claim result.has_true_status(fault.stage(), jobs, retired)
  claim result.has_true_jobs(fault.stage(), jobs, retired)
  claim result.awaiting.is_empty() == (result.status == :fixed or result.status == :closed)

  is_hidden_since = covers.any(cover => cover.stop.night > fault.last_seen())
  awaiting = awaited_jobs(fault, jobs, retired)
  entry = Entry {
    id: fault_id(position),
    status: lifetimes.status(fault, is_hidden_since, awaits_a_job: not awaiting.is_empty()),
    stage: stages.name(fault.stage()),
    recurrence_of: links.recurrence_of.map(fault_id),
    possible: lifetime(fault, lifetimes.possible(fault)),
    likely: lifetime(fault, lifetimes.likely(fault)),
    jobs: job_names(fault.history.map(sighting => sighting.job), jobs),
    awaiting,
    hidden_behind: hidings(fault, covers, jobs),
    hides: links.hides.map(fault_id),
    history: history_of(fault, jobs),
    phrasings: fault.phrasings,
  }

  prove every i in 0..entry.history.size {
    entry.history[i].agrees_with(fault.history[i], jobs)
  } by {
    a_true_sighting_agrees(entry.history[i], fault.history[i], jobs)
  }

  proof possible_nights_are_true(entry, fault, jobs)
  proof likely_nights_are_true(entry, fault, jobs)
  proof hidings_keep_the_nights(entry, covers, fault, jobs)
  proof the_jobs_are_true(entry, fault, jobs, retired)
  proof the_status_is_true(entry, fault, is_hidden_since, jobs, retired)
  entry
}

fn awaited_jobs(fault: Fault, jobs: [Job], retired: RetiredJobs) -> List<Text> {
  claim every name: Text {
    result.has(name)
      == (not retired.has(name) and any seen in fault.history {
        is_named(seen.job, name, jobs) and seen.clear_after is none
      })
  }

  uncleared = fault.history.filter(sighting => sighting.clear_after is none)
  job_names(uncleared.map(sighting => sighting.job), jobs).filter(name => not retired.has(name))
}

fn history_of(fault: Fault, jobs: [Job]) -> List<FailedRun> {
  claim shows_all(result, fault.history, jobs)

  fault.history.map(sighting => FailedRun {
    night: date(sighting.night),
    job: jobs[sighting.job].name,
    message: sighting.message,
  })
}

fn lifetime(fault: Fault, bounds: Bounds) -> Lifetime {
  claim every night: Int {
    result.first_night.has(night)
      == (night <= fault.first_seen()
        and not (bounds.clear_before is some(clear) and night <= clear))
  }

  claim every night: Int {
    result.last_night.has(night)
      == (night >= fault.last_seen() and not (bounds.clear_after is some(clear) and clear <= night))
  }

  Lifetime {
    first_night: Window {
      earliest: bounds.clear_before.map(night => date(night + 1)),
      latest: date(fault.first_seen()),
    },
    last_night: Window {
      earliest: date(fault.last_seen()),
      latest: bounds.clear_after.map(night => date(night - 1)),
    },
  }
}

fn hidings(fault: Fault, covers: [Cover], jobs: [Job]) -> List<Hiding> {
  claim lists_covers(result, covers, fault.stage(), jobs)

  in_order = covers.sorted_by(cover => (cover.stop.night, cover.stop.fault, not cover.is_certain))
  groups = in_order.group_by(cover => (cover.stop.fault, cover.is_certain))
  prove every cover in covers {
    groups.get((cover.stop.fault, cover.is_certain)) is some(group) and group.has(cover)
  }

  prove every key, group in groups {
    not group.is_empty() and every cover in group {
      covers.has(cover) and key == (cover.stop.fault, cover.is_certain)
    }
  }

  var all_listed = List<Hiding>()
  for _, group in groups {
    invariant every listed in all_listed { listed.comes_from(covers, fault.stage(), jobs) }

    all_listed.push(merged(group, fault, jobs))
  }

  all_listed
}

// Makes one hiding from covers that have the same hider and certainty.
fn merged(group: [Cover], fault: Fault, jobs: [Job]) -> Hiding {
  proved require every cover in group {
    cover.stop.fault == group[0].stop.fault and cover.is_certain == group[0].is_certain
  }

  claim every cover in group { result.includes(cover, jobs) }
  claim result.comes_from(group, fault.stage(), jobs)

  first = group[0]
  Hiding {
    fault: fault_id(first.stop.fault),
    is_certain: first.is_certain,
    is_same_stage: first.stop.stage == fault.stage(),
    nights: sorted_unique(group.map(cover => cover.stop.night)).map(date),
    jobs: job_names(group.map(cover => cover.stop.job), jobs),
  }
}

fn job_names(positions: [Size], jobs: [Job]) -> List<Text> {
  claim every name: Text {
    result.has(name) == any position in positions { is_named(position, name, jobs) }
  }

  sorted_unique(positions).map(position => jobs[position].name)
}

pub fn sorted_unique<T: Ordered + Equal + Copy>(items: [T]) -> List<T> {
  claim every item in items { result.has(item) }
  claim every item in result { items.has(item) }

  var sorted = items.sorted()
  sorted.dedup()
  sorted
}
