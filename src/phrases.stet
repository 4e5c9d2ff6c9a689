// Sorts the failed runs into phrases. A phrase is the errors in one stage that have just the same
// words, with the jobs' names left in. That decides whether a job's name is noise in its own error:
// in "cannot connect to db" it isn't, if another job gives that error too.
import ./jobs { Job, Run, Stage }
import ./patterns { Patterns }
import ./sightings { Sighting }
import ./wording { PlainMessage, Wording }

// Phrases are numbered from 0, and jobs are given by their positions.
pub type Phrases {
  jobs: [Job],
  pub readonly ignored: read Patterns,
  by_words: Map<(Stage, List<Text>), Size> = Map(),
  by_run: List<List<Size?>> = [],  // for each job and each of its runs, or none if that didn't fail
  witnesses: List<Witnesses> = [],
}

// The jobs that gave a phrase without naming themselves.
type Witnesses = nobody | only(Size) | several

// The number depends only on the stage and the words.
spec fn Phrases.is_number_of(self, number: Size?, stage: Stage, message: Str) -> Bool {
  PlainMessage.of(message, @ignored) returns _
    and PlainMessage.of(message, @ignored).wording() returns _
    and number is not none
    and @by_words.get((stage, PlainMessage.of(message, @ignored).wording().words)) == number
}

spec fn Phrases.are_numbers_of(self, numbers: [Size?], runs: [Run]) -> Bool {
  runs.size <= numbers.size and every at, run in runs {
    if run.outcome is :failed(stage, message) {
      @is_number_of(numbers[at], stage, message)
    } else {
      true
    }
  }
}

pub spec fn Phrases.knows(self, sighting: Sighting) -> Bool {
  sighting.job < @by_run.size
    and sighting.run < @by_run[sighting.job].size
    and @is_number_of(@by_run[sighting.job][sighting.run], sighting.stage, sighting.message)
}

pub fn Phrases.of(jobs: [Job], ignored: Patterns) -> Phrases {
  claim identical(result.ignored, ignored)
  claim every sighting: Sighting {
    if sighting.is_of_its_run(jobs) { result.knows(sighting) }
  }

  var phrases = Phrases { jobs, ignored }
  for position, job in jobs {
    invariant identical(phrases.ignored, ignored) and phrases.by_run.size == position

    var numbers: List<Size?> = List.filled(job.runs.size, none)
    for at, run in job.runs {
      invariant every done in 0..position {
        phrases.are_numbers_of(phrases.by_run[done], jobs[done].runs)
      }

      invariant numbers.size == job.runs.size and phrases.are_numbers_of(numbers, job.runs[..at])

      :failed(stage, message) = run.outcome else continue
      numbers[at] = phrases.add(position, stage, message)
    }

    phrases.by_run.push(numbers)
  }

  phrases
}

fn Phrases.add(edit self, job: Size, stage: Stage, message: Str) -> Size {
  claim @is_number_of(result, stage, message)

  // No phrase is ever renumbered.
  claim every key, number in old @by_words { @by_words.get(key) == number }

  plain = PlainMessage.of(message, @ignored)
  phrase = @by_words.get_or_insert((stage, plain.wording().words), @witnesses.size)
  if phrase == @witnesses.size { @witnesses.push(:nobody) }
  if not plain.names_job(@jobs[job].name) {
    @witnesses[phrase] = if @has_other_witness(phrase, job) { :several } else { :only(job) }
  }

  phrase
}

fn Phrases.has_other_witness(self, phrase: Size, job: Size) -> Bool {
  match @witnesses[phrase] {
    :nobody => false
    :only(witness) => witness != job
    :several => true
  }
}

pub fn Phrases.number_of(self, sighting: Sighting) -> Size {
  @by_run[sighting.job][sighting.run] else panic("a sighting is of a failed run")
}

// The words by which that run is compared with others.
pub fn Phrases.wording_of(self, sighting: Sighting) -> Wording {
  plain = PlainMessage.of(sighting.message, @ignored)
  plain.wording_in_job(@jobs[sighting.job].name, @keeps_name(sighting))
}

fn Phrases.keeps_name(self, sighting: Sighting) -> Bool {
  @has_other_witness(@number_of(sighting), sighting.job)
}

// The first run of a phrase, as a position in a fault's history, and whether its job's name counts
// as a word there.
pub data Phrasing { at: Size, keeps_name: Bool }

pub fn Phrases.phrasings_in(self, history: [Sighting]) -> List<Phrasing> {
  var seen = Set<Size>(), phrasings = List<Phrasing>()
  for at, sighting in history {
    if seen.add(@number_of(sighting)) {
      phrasings.push(Phrasing { at, keeps_name: @keeps_name(sighting) })
    }
  }

  phrasings
}
