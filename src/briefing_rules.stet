// What the claims on `BriefedReport.of` mean. These use none of the code that works out a briefing.
part of briefing

spec fn Briefing.times_listed(self, id: Str) -> Int {
  @to_mend.count(news => news.fault == id)
    + @flaky.sum(error => error.faults.count(listed => listed == id))
    + @cured.count(news => news.fault == id)
    + @closed.count(news => news.fault == id)
    + @left_out.count(listed => listed == id)
}

spec fn times_in(faults: [Entry], id: Str) -> Int { faults.count(entry => entry.id == id) }

spec fn are_about(all_news: [News], faults: [Entry]) -> Bool {
  all_news.size == faults.size
    and every at in 0..faults.size { all_news[at].fault == faults[at].id }
}

spec fn needs_mending(entry: Entry) -> Bool { entry.status == :open or entry.status == :hidden }

spec fn shows_a_cure(entry: Entry) -> Bool {
  entry.status == :fixed or entry.status == :probably_fixed
}

// It wasn't seen after that night, and the earlier report gave its last run's fault the same
// status.
spec fn is_old_news(entry: Entry, since: Date, earlier: Report) -> Bool {
  (every run in entry.history { run.night <= since })
    and entry.history.last() is some(last)
    and any holder in earlier.faults {
      holder.status == entry.status
        and any run in holder.history { run.job == last.job and run.night == last.night }
    }
}
