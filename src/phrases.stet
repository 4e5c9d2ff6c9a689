// Decides whether a job's name is noise in its own error. In "cannot connect to db" it isn't, if
// another job gives that error too.
import ./patterns { Patterns }
import ./wording { PlainMessage, Wording }

// A phrase is the errors in one stage that have just the same words, with the jobs' names left in.
// Phrases are numbered from 0, and S is whatever tells the stages apart.
pub type Phrases<S: Key + Copy + Owned> {
  numbers: Map<(S, List<Text>), Size>,
  witnesses: List<Witnesses>,
}

// The jobs that gave a phrase without naming themselves.
type Witnesses = nobody | only(Text) | several

pub fn Phrases.new() -> Phrases<S> { Phrases { numbers: Map(), witnesses: [] } }

pub spec fn Phrases.number_of(self, stage: S, words: List<Text>) -> Size? {
  @numbers.get((stage, words))
}

// Notes a failed run, and returns the number of its phrase.
pub fn Phrases.add(edit self, stage: S, message: Str, job_name: Str, ignored: Patterns) -> Size {
  claim PlainMessage.of(message, ignored).wording() returns _
    and @number_of(stage, PlainMessage.of(message, ignored).wording().words) == result

  // No phrase is ever renumbered.
  claim every key, number in old @numbers { @numbers.get(key) == number }

  plain = PlainMessage.of(message, ignored)
  phrase = @numbers.get_or_insert((stage, plain.wording().words), @witnesses.size)
  if phrase == @witnesses.size { @witnesses.push(:nobody) }
  if not plain.names_job(job_name) {
    @witnesses[phrase] = if @has_other_witness(phrase, job_name) {
      :several
    } else {
      :only(job_name)
    }
  }

  phrase
}

// The words by which a run of that phrase is compared. Every failed run has to be added first.
pub fn Phrases.wording(
  self,
  phrase: Size,
  message: Str,
  job_name: Str,
  ignored: Patterns,
) -> Wording {
  plain = PlainMessage.of(message, ignored)
  if @has_other_witness(phrase, job_name) { return plain.wording() }
  plain.without_job_name(job_name).wording()
}

fn Phrases.has_other_witness(self, phrase: Size, job_name: Str) -> Bool {
  match @witnesses[phrase] {
    :nobody => false
    :only(witness) => witness != job_name
    :several => true
  }
}
