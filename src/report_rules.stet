// What the claims on `Report.of` mean. These read only the report, the jobs' runs and the stages,
// and use none of the code that works out a report.
part of report

spec fn FailedRun.day(self) -> Int { time.epoch_day(@night) }

spec fn Entry.stage_in(self, stages: Stages) -> Int { stages.find(@stage) else -1 }

spec fn times_listed(entries: [Entry], job: Str, night: Int) -> Int {
  entries.sum(entry => times_in(entry.history, job, night))
}

spec fn times_in(history: [FailedRun], job: Str, night: Int) -> Int {
  history.count(listed => listed.job == job and listed.day() == night)
}

// That job failed on that night, in that stage and with that message.
spec fn FailedRun.is_real(self, stage: Int, jobs: [Job]) -> Bool {
  any job in jobs {
    job.name == @job and any run in job.runs {
      run.night == @day()
        and run.outcome is :failed(stopped_at, message)
        and stopped_at == stage
        and message == @message
    }
  }
}

spec fn Entry.has_true_history(self, stage: Int, jobs: [Job]) -> Bool {
  not @history.is_empty()
    and (every listed in @history { listed.is_real(stage, jobs) })
    and every i in 0..@history.size {
      every j in 0..i { @history[j].day() <= @history[i].day() }
    }
}
