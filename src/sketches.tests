// Lets a test draw a farm's results, with a line for each job and a character for each night.
// The first night is 0. A dot is a pass, - a skipped run and ! a blocked one. The letters a, b and
// c are an error in the first, second or third stage, and a capital is another error in that stage.
// x, y and z are more errors in the second stage. y is similar to both, but x isn't similar to z.
import ./jobs { Job, Outcome, Run, Stage }
import ./retired { RetiredJobs }

pub table Mark | symbol: u8 {
  passed       | '.'
  skipped      | '-'
  blocked      | '!'
  first        | 'a'
  second       | 'b'
  other_second | 'B'
  third        | 'c'
}

// These two take the symbol of an error.
pub fn stage_of(symbol: u8) -> Stage {
  if symbol is 'x'..='z' { 1 } else { symbol.lower_ascii() - 'a' }
}

pub table message_of(symbol: u8) -> Str {
  'x'       => "could not download package index from https mirror oslo"
  'y'       => "could not download package index from https mirror lima"
  'z'       => "could not download package index from rsync mirror lima"
  'A'..='C' => "timed out"
  else      => "crashed"
}

fn outcome(symbol: u8) -> Outcome {
  match symbol {
    '.' => :passed
    '-' => :skipped
    '!' => :blocked
    'a'..='c' | 'A'..='C' | 'x'..='z' => :failed(stage_of(symbol), message_of(symbol))
    else => panic("a sketch has an unknown character")
  }
}

pub fn farm(lines: [Text]) -> List<Job> {
  var drawn = List<Job>()
  for position, line in lines {
    var job = Job("job{position}")
    for night, symbol in line.bytes { _ = job.add(Run { night, outcome: outcome(symbol) }) }
    drawn.push(job)
  }

  drawn
}

// Retires the jobs whose lines are marked true.
pub fn retiring(is_retired: [Bool]) -> RetiredJobs {
  var names = List<Text>()
  for position, is_marked in is_retired {
    if is_marked { names.push("job{position}") }
  }

  RetiredJobs.parse(names)
}

// A generated farm. Each item is one night's results for three jobs.
pub data Sketch { nights: List<[Mark; 3]> }

pub fn Sketch.lines(self) -> List<Text> {
  List.filled_by(3, job => @nights.map(marks => "{Char(marks[job].symbol)}").join(""))
}

pub table SimilarMark | symbol: u8 {
  passed              | '.'
  skipped             | '-'
  blocked             | '!'
  first               | 'a'
  one_end             | 'x'
  middle              | 'y'
  other_end           | 'z'
}

// A generated farm whose errors are mostly x, y and z, so that its groups depend on which is first.
pub data SimilarSketch { nights: List<[SimilarMark; 3]> }

pub fn SimilarSketch.lines(self) -> List<Text> {
  List.filled_by(3, job => @nights.map(marks => "{Char(marks[job].symbol)}").join(""))
}
