// The dates of a meeting, and how they're read from a list.
import time { Date }

// A date as its number of days since 1970-01-01. The range is that of Python's dates, from
// 0001-01-01 to 9999-12-31.
pub type Day = Int where -719_162 <= it <= 2_932_896

pub fn date_of(day: Day) -> Date { Date.from_day_number(day) }

// Sorting the days as they come in is what keeps their first order from reaching the writer.
pub type Dates { pub readonly days: List<Day> }
  claim @days.strictly_sorted((a, b) => a < b)

pub fn Dates.of(listed: [Day]) -> Dates {
  claim every day: Day { result.days.has(day) == listed.has(day) }

  var days = listed.sorted()
  days.dedup()
  Dates { days }
}

pub fn Dates.between(self, first: Int, last: Int) -> [Day] {
  @days[@days.partition_point(day => day < first)..@days.partition_point(day => day <= last)]
}

pub fn Dates.spans(self, day: Day) -> Bool {
  not @days.is_empty() and @days[0] <= day <= @days[@days.size - 1]
}

pub fn Dates.list(self) -> List<Date> {
  claim result.map(date => time.epoch_day(date)) == @days.map(day => Int(day))

  @days.map(day => date_of(day))
}

// Spreadsheets put this at the start of the files that they export.
pub const byte_order_mark = "\u{feff}"

pub data NotADate { line_number: Int }

// These say what a list means. They go by std's definition of YYYY-MM-DD, and call none of the code
// that reads one.
spec fn lines_of(input: [u8]) -> [[u8]] {
  (if input.starts_with([0xef, 0xbb, 0xbf]) { input[3..] } else { input }).parts('\n')
}

spec fn day_on(line: [u8]) -> Day? {
  date = try time.parsed_date(line.trim())
  if date.year >= 1 { Day.of(time.epoch_day(date)) } else { none }
}

spec fn is_bad(line: [u8]) -> Bool { line.trim().size > 0 and day_on(line) is none }

pub spec fn has_bad_line(input: [u8]) -> Bool { lines_of(input).any(line => is_bad(line)) }

pub spec fn is_first_bad_line(input: [u8], line_number: Int) -> Bool {
  lines_of(input).find_where(line => is_bad(line)) == line_number - 1
}

pub spec fn lists(input: [u8], day: Int) -> Bool {
  lines_of(input).any(line => day_on(line) is some(listed) and listed == day)
}

pub fn parse_day(text: [u8]) -> Day? { Day.of((try Date.parse(text)).day_number()) }

// Reads one YYYY-MM-DD from each line that isn't blank.
pub fn parse_list(input: [u8]) -> List<Day> {
  // No line is skipped or guessed at, and no good list is refused.
  claim fails == has_bad_line(input)
  claim if succeeds {
    every day: Day { result.has(day) == lists(input, day) }
  }

  // An error names the first bad line.
  claim if fails NotADate { line_number } { is_first_bad_line(input, line_number) }

  var days = List<Day>(), line_number = 0
  for line in (input.strip_prefix(byte_order_mark) else input).split('\n') {
    invariant 0 <= line_number <= lines_of(input).size
      and _rest.remaining() == lines_of(input)[line_number..]
    invariant every done in lines_of(input)[..line_number] { not is_bad(done) }
    invariant every day: Day {
      days.has(day) == lines_of(input)[..line_number].any(done => day_on(done) == day)
    }

    line_number += 1
    text = line.trim()
    if not text.is_empty() {
      days.push(parse_day(text) else fail NotADate { line_number })
    }
  }

  days
}
