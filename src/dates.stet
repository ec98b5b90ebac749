// The dates of a meeting, and how they're read from a list.
import time { Date }

// A date as its number of days since 1970-01-01. The range is that of Python's dates, from
// 0001-01-01 to 9999-12-31.
pub type Day = Int where -719_162 <= it <= 2_932_896

pub fn date_of(day: Day) -> Date { Date.from_day_number(day) }

// Sorting the days as they come in is what keeps their first order from reaching the writer.
pub type Dates { pub readonly days: List<Day> }
  claim @days.strictly_sorted((a, b) => a < b)

pub fn Dates.of(listed: [Day]) -> Dates {
  claim every day: Day { result.days.has(day) == listed.has(day) }

  var days = listed.sorted()
  days.dedup()
  Dates { days }
}

pub fn Dates.between(self, first: Int, last: Int) -> [Day] {
  @days[@days.partition_point(day => day < first)..@days.partition_point(day => day <= last)]
}

pub fn Dates.list(self) -> List<Date> { @days.map(day => date_of(day)) }

// Spreadsheets put this at the start of the files that they export.
const byte_order_mark = "\u{feff}"

pub data NotADate { line_number: Int }

pub fn parse_day(text: [u8]) -> Day? { Day.of((try Date.parse(text)).day_number()) }

// Reads one YYYY-MM-DD from each line that isn't blank.
pub fn parse_list(input: [u8]) -> List<Day> {
  var days = List<Day>(), line_number = 0
  for line in (input.strip_prefix(byte_order_mark) else input).split('\n') {
    line_number += 1
    text = line.trim()
    if not text.is_empty() {
      days.push(parse_day(text) else fail NotADate { line_number })
    }
  }

  days
}
