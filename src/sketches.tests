// Lets a test draw a farm's results, with a line for each job and a character for each night.
// The first night is 0. A dot is a pass, - a skipped run and ! a blocked one. The letters a, b and
// c are an error in the first, second or third stage, and a capital is another error in that stage.
// x, y and z are more errors in the second stage. y is similar to both, but x isn't similar to z.
import ./jobs { Job, Outcome, Run, Stage }
import ./retired { RetiredJobs, none_retired }
import ./settings { Settings }
import ./stages { Stages }

// These two take the symbol of an error.
pub fn stage_of(symbol: u8) -> Stage {
  if symbol is 'x'..='z' { 1 } else { symbol.lower_ascii() - 'a' }
}

pub table message_of(symbol: u8) -> Str {
  'x'       => "could not download package index from https mirror oslo"
  'y'       => "could not download package index from https mirror lima"
  'z'       => "could not download package index from rsync mirror lima"
  'A'..='C' => "timed out"
  else      => "crashed"
}

fn outcome(symbol: u8) -> Outcome {
  match symbol {
    '.' => :passed
    '-' => :skipped
    '!' => :blocked
    'a'..='c' | 'A'..='C' | 'x'..='z' => :failed(stage_of(symbol), message_of(symbol))
    else => panic("a sketch has an unknown character")
  }
}

pub fn farm(lines: [Text]) -> List<Job> {
  var drawn = List<Job>()
  for position, line in lines {
    var job = Job("job{position}")
    for night, symbol in line.bytes { _ = job.add(Run { night, outcome: outcome(symbol) }) }
    drawn.push(job)
  }

  drawn
}

// The usual settings, with the three stages that a sketch has.
pub fn settings_with(stage_names: Str = "a,b,c", retired: RetiredJobs = none_retired) -> Settings {
  Settings { stages: Stages.parse(stage_names), retired }
}

// Retires the jobs whose lines are marked true.
pub fn retiring(is_retired: [Bool]) -> RetiredJobs {
  var names = List<Text>()
  for position, is_marked in is_retired {
    if is_marked { names.push("job{position}") }
  }

  RetiredJobs.parse(names)
}

// A generated farm. Each item is one night's results for three jobs.
pub data Sketch { nights: List<[Mark; 3]> }

// A generated result has a symbol for each kind of errors.
pub table Mark | unlike_symbol: u8 | similar_symbol: u8 {
  passed       | '.'               | '.'
  skipped      | '-'               | '-'
  blocked      | '!'               | '!'
  first_error  | 'a'               | 'a'
  second_error | 'b'               | 'x'
  third_error  | 'B'               | 'y'
  fourth_error | 'c'               | 'z'
}

// Unlike errors are in all three stages. The groups of similar ones depend on which is first.
pub type Errors = unlike | similar

pub fn Sketch.lines(self, errors: Errors = :unlike) -> List<Text> {
  List.filled_by(3, job => @nights.map(marks => "{Char(marks[job].symbol(errors))}").join(""))
}

fn Mark.symbol(self, errors: Errors) -> u8 {
  match errors {
    :unlike => @unlike_symbol
    :similar => @similar_symbol
  }
}
