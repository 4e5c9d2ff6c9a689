// The order of the stages. A job may leave some out, but runs the rest in this order.
import ./jobs { Stage }
import ./settings { InvalidSetting }

pub type Stages { names: List<Text> }
  claim every i in 0..@names.size {
    every j in 0..i { @names[j] != @names[i] }
  }

// Reads a list such as "fetch,build,test".
pub fn Stages.parse(list: Str) -> Stages {
  var names = List<Text>()
  for name in list.split(',') {
    if name.is_blank() { fail InvalidSetting.blank_stage }
    if names.has(name.trim()) { fail InvalidSetting.repeated_stage }
    names.push(name.trim())
  }

  Stages { names }
}

pub fn Stages.find(self, name: Str) -> Stage? { @names.find_where(known => known == name) }

pub fn Stages.name(self, stage: Stage) -> Str {
  claim @find(result) == stage

  @names[stage]
}

test "stages are numbered in the order that they're listed" {
  stages = Stages.parse("fetch, build ,unit tests")
  expect stages.find("build") == 1 and stages.name(2) == "unit tests"
  expect stages.find("Build") is none
}

expect Stages.parse(each("", "a,", "a, ,b")) fails :blank_stage
expect Stages.parse("a,b, a") fails :repeated_stage
