import random
import ./jobs { Job, Run }
import ./patterns { Patterns, no_patterns }

data JobError { job: Text, stage: Stage = 0, message: Text }

// Groups errors that were given on successive nights, and returns each group's nights.
fn grouped_in_jobs(
  errors: [JobError],
  similarity: Similarity,
  ignored: Patterns = no_patterns,
) -> List<List<Int>> {
  var by_name = Map<Text, Job>()
  for night, error in errors {
    edit job = by_name.get_or_insert(error.job, Job(error.job))
    _ = job.add(Run { night, outcome: :failed(error.stage, error.message) })
  }

  jobs = by_name.values()
  group(sightings.find_all(jobs), Phrases.of(jobs, ignored), similarity)
    .map(each => each.map(sighting => Int(sighting.night)))
}

// The same, when one job gave them all.
fn grouped(errors: [(Stage, Text)], similarity: Similarity = 80) -> List<List<Int>> {
  grouped_in_jobs(
    errors.map(((stage, message)) => JobError { job: "api", stage, message }),
    similarity,
  )
}

test "messages that differ only in noise are one symptom, within a stage" {
  expect grouped([
    (0, "timed out after 30s"),
    (1, "timed out after 30s"),
    (0, "Timed out after 9s"),
  ]) == [[0, 2], [1]]
}

test "one word matters in a short message, and not in a long one" {
  expect grouped([(0, "undefined symbol foo"), (0, "undefined symbol bar")]) == [[0], [1]]
  long = "could not download the package index from mirror"
  expect grouped([(0, "{long} oslo"), (0, "{long} lima")]) == [[0, 1]]
  expect grouped([(0, "{long} oslo"), (0, "{long} lima")], similarity: 81) == [[0], [1]]
}

test "a chain of similar messages doesn't join its two ends" {
  expect grouped([(0, "p q r"), (0, "q r s"), (0, "r s t")], similarity: 50) == [[0, 1], [2]]
}

test "messages with no words are alike, and unlike any other" {
  expect grouped([(0, ""), (0, "oops"), (0, "137")], similarity: 1) == [[0, 2], [1]]
}

test "messages that differ only in their own jobs' names are one symptom" {
  errors = ["api", "web"].map(job => JobError { job, message: "{job} crashed" })
  expect grouped_in_jobs(errors, 100).size == 1
}

type Word = disk | full | link | lost | slow | stuck
data Sample { is_late: Bool, words: List<Word> }

fn look_alike(a: Sample, b: Sample, percent: Int) -> Bool {
  in_both = Word.all.count(word => a.words.has(word) and b.words.has(word))
  in_either = Word.all.count(word => a.words.has(word) or b.words.has(word))
  a.is_late == b.is_late and in_both * 100 >= in_either * percent
}

test "the index agrees with trying every symptom" (samples: List<Sample>, similarity: Similarity) {
  var expected = List<List<Int>>()
  for night, sample in samples {
    if expected.find_where(nights => look_alike(samples[nights[0]], sample, similarity))
        is some(at) {
      expected[at].push(night)
    } else {
      expected.push([night])
    }
  }

  errors: List<(Stage, Text)> = samples.map(sample => {
    (if sample.is_late { 1 } else { 0 }, sample.words.map(word => word.name).join(" "))
  })

  expect grouped(errors, similarity) == expected
}

// Each error leaves out some of the same words, and may add names that other errors seldom have.
fn draw_error(edit rng: random.Rng, word_count: Int) -> Set<Text> {
  var words = Set.of(List.filled_by(word_count, at => "x".repeat(at + 1)))
  for _ in 0..rng.below(5) { _ = words.swap_remove("x".repeat(1 + rng.below(word_count))) }
  for _ in 0..rng.below(5) { words.add("y".repeat(1 + rng.below(30))) }
  words
}

test "the index agrees with trying every symptom, for errors with random names" (seed: u64) {
  var rng = random.new(seed)
  (word_count, similarity) = (1 + rng.below(20), 40 + rng.below(61))
  errors = List.filled_by(40, _ => draw_error(edit rng, word_count))

  var expected = List<List<Int>>()
  for night, words in errors {
    at = expected.find_where(nights => {
      first = errors[nights[0]]
      first.intersection(words).size * 100 >= first.union(words).size * similarity
    })

    if at is some(found) { expected[found].push(night) } else { expected.push([night]) }
  }

  expect grouped(errors.map(words => (0, words.keys().join(" "))), similarity) == expected
}

// The jobs are named after words that the errors have, so each job sees an error differently.
data Failure { job: Word, words: List<Word>, pod: List<Word> }

test "errors that differ only in ignored names are one symptom, in any jobs" (
  failures: List<Failure>,
  similarity: Similarity,
) {
  errors = failures.map(failure => {
    pod = failure.pod.map(word => word.name).join("-")
    words = failure.words.map(word => word.name).join(" ")
    JobError { job: failure.job.name, message: "pod-{pod}: {words}" }
  })

  var symptom_by_words = Map<List<Word>, Int>()
  for symptom, nights in grouped_in_jobs(errors, similarity, Patterns.parse(["pod-*"])) {
    for night in nights {
      expect symptom_by_words.get_or_insert(failures[night].words, symptom) == symptom
    }
  }
}

// With "1" after it, a word is the same word, but isn't the name of a job.
data Mention { word: Word, is_numbered: Bool }
type Mentions = List<Mention> where it.size <= 2
data Complaint { job: Word, is_late: Bool, mentions: Mentions }

fn Complaint.as_written(self) -> Sample {
  Sample { is_late: @is_late, words: @mentions.map(mention => mention.word) }
}

fn Complaint.names_itself(self) -> Bool {
  @mentions.has(Mention { word: @job, is_numbered: false })
}

fn Complaint.as_compared(self, all: [Complaint]) -> Sample {
  name_counts = all.any(other => {
    other.job != @job
      and not other.names_itself()
      and look_alike(other.as_written(), @as_written(), 100)
  })

  kept = @mentions.filter(mention => name_counts or mention.is_numbered or mention.word != @job)
  Sample { is_late: @is_late, words: kept.map(mention => mention.word) }
}

fn Complaint.error(self) -> JobError {
  words = @mentions.map(each => "{each.word.name}{if each.is_numbered { "1" } else { "" }}")
  JobError { job: @job.name, stage: if @is_late { 1 } else { 0 }, message: words.join(" ") }
}

test "a job's name counts just where a plain model says so" (
  complaints: List<Complaint>,
  similarity: Similarity,
) {
  compared = complaints.map(complaint => complaint.as_compared(complaints))
  var expected = List<List<Int>>()
  for night, complaint in complaints {
    same = expected.find_where(nights => {
      nights.any(other => look_alike(complaints[other].as_written(), complaint.as_written(), 100))
    })

    similar =
      expected.find_where(nights => look_alike(compared[nights[0]], compared[night], similarity))
    if (same else similar) is some(at) { expected[at].push(night) } else { expected.push([night]) }
  }

  expect grouped_in_jobs(complaints.map(each => each.error()), similarity) == expected
}

test "no job's name joins different errors that another job gives too" (
  complaints: List<Complaint>,
) {
  // The last job gives every error too, unless it's named there.
  echoes = complaints.map(each => Complaint { ..each, job: :stuck })
  all = complaints + echoes.filter(echo => not echo.names_itself())
  for nights in grouped_in_jobs(all.map(each => each.error()), 100) {
    shared = nights.map(night => all[night]).filter(each => {
      each.job != :stuck and not each.as_written().words.has(:stuck)
    })

    expect shared.all(each => look_alike(each.as_written(), shared[0].as_written(), 100))
  }
}
