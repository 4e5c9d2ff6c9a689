// A night is named by its date, and kept as a count of days so that the next one is `night + 1`.
import time

pub type Night = time.DayNumber

// Reads a date such as 2027-03-01.
pub fn parse(text: Str) -> Night? { (try time.Date.parse(text)).day_number() }

pub fn date(night: Night) -> time.Date {
  claim time.epoch_day(result) == night

  time.Date.from_day_number(night)
}

expect parse("2028-02-28").map(night => "{date(night + 2)}") == "2028-03-01"
expect parse(each("", "7", "2027-02-29", "2027-03-01T02:00:00Z")) is none
