// The jobs that a farm says will never run again.
import ./settings { InvalidSetting }

pub type RetiredJobs { names: Set<Text> }

// Reads any number of lists such as "arm-7, mips".
pub fn RetiredJobs.parse(lists: [Text]) -> RetiredJobs {
  var names = Set<Text>()
  for list in lists {
    for name in list.split(',') {
      if name.is_blank() { fail InvalidSetting.empty_job }
      _ = names.add(name.trim())
    }
  }

  RetiredJobs { names }
}

pub const none_retired = RetiredJobs { names: Set() }

pub fn RetiredJobs.has(self, job: Str) -> Bool { @names.has(job) }

test "every list counts, and a name has to match exactly" {
  retired = RetiredJobs.parse([" arm-7 , unit tests", "mips,arm-7"])
  expect retired.has(each("arm-7", "unit tests", "mips"))
  expect not retired.has(each("Mips", "mip", "mips64", "arm", "unit", ""))
}

expect RetiredJobs.parse(["a", each("", " ", "b,", ",b", "b, ,c")]) fails :empty_job
