// What the command line says about how results are read and judged.
import ./patterns { Patterns, no_patterns }
import ./retired { RetiredJobs, none_retired }
import ./stages { Stages }
import ./symptoms { Similarity }

pub const default_similarity: Similarity = 80

pub data Settings {
  stages: Stages,
  similarity: Similarity = default_similarity,
  ignored: Patterns = no_patterns,
  retired: RetiredJobs = none_retired,
}

pub table InvalidSetting | message: LogLine {
  blank_stage            | "--stages has a blank name"
  repeated_stage         | "--stages names a stage twice"
  empty_pattern          | "--ignore has an empty pattern"
  bad_pattern            | "--ignore takes only letters, digits and _ - . * in a pattern"
  empty_job              | "--retired has an empty name"
}
