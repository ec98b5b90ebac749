// A series is one repeating pattern between two dates, such as every other Monday and Wednesday of
// a term. legacy/roomcode.py defines how one is written, and what it means.
import time
import ./dates { Day, date_of }
import ./notation

// What an interval counts.
pub table Unit | letter: Str {
  week         | "W"
  month        | "M"
  day          | "D"
}

// Returns the number of the week, month or day that holds `day`. Such a stretch is a *period*.
pub fn Unit.period_of(self, day: Day) -> Int {
  match self {
    :week => (day - first_monday).floor_div(7)
    :month => {
      date = date_of(day)
      date.year * 12 + date.month - 1
    }
    :day => day
  }
}

pub const first_monday = -719_162  // 0001-01-01

pub type Weekday = Int where 0 <= it <= 6  // Monday is 0.
pub type Ordinal = Int where 1 <= it <= 5

const weekday_letters: [Str; 7] = ["m", "t", "w", "r", "f", "s", "u"]

pub fn weekday_of(day: Day) -> Weekday { (day - first_monday) % 7 }

// A way to pick one day of a period.
pub type Slot =
  | whole_day
  | weekday(Weekday)
  | day_of_month(time.Day)
  | last_day
  | nth_weekday(Ordinal, Weekday)
  | last_weekday(Weekday)

pub fn Slot.unit(self) -> Unit {
  match self {
    :whole_day => :day
    :weekday(_) => :week
    :day_of_month(_) | :last_day | :nth_weekday(_, _) | :last_weekday(_) => :month
  }
}

// Returns all the slots of a unit, in the order that a code lists them.
pub fn slots_of(unit: Unit) -> List<Slot> {
  weekdays = List.filled_by(7, at => Weekday(at))
  match unit {
    :day => [:whole_day]
    :week => weekdays.map(weekday => Slot.weekday(weekday))
    :month => {
      var slots = List.filled_by(31, at => Slot.day_of_month(time.Day(at + 1)))
      slots.push(:last_day)
      for nth in 1..=5 {
        slots.append(weekdays.map(day => Slot.nth_weekday(Ordinal(nth), day)))
      }

      slots + weekdays.map(weekday => Slot.last_weekday(weekday))
    }
  }
}

pub fn Slot.picks(self, day: Day) -> Bool {
  match self {
    :whole_day => true
    :weekday(weekday) => weekday_of(day) == weekday
    :day_of_month(number) => date_of(day).day == number
    :last_day => days_left_in_month(day) == 0
    :nth_weekday(nth, weekday) => weekday_of(day) == weekday and date_of(day).day.ceil_div(7) == nth
    :last_weekday(weekday) => weekday_of(day) == weekday and days_left_in_month(day) < 7
  }
}

fn days_left_in_month(day: Day) -> Int {
  date = date_of(day)
  time.days_in_month(date.year, date.month) - date.day
}

pub fn Slot.spelling(self) -> Text {
  claim match @unit() {
    :day => result.size == 0
    :week => result.size == 1 and self is :weekday(day) and notation.weekday_named(result[0]) == day
    :month => result.size > 1
      and result[0] == '@'
      and notation.position_named(result.bytes[1..]) == self
      and not result.bytes[1..].has('@')
  }

  claim not result.has(',') and not result.has('!')

  match self {
    :whole_day => ""
    :weekday(weekday) => weekday_letters[weekday]
    :day_of_month(number) => "@{number}"
    :last_day => "@L"
    :nth_weekday(nth, weekday) => "@{nth}{weekday_letters[weekday]}"
    :last_weekday(weekday) => "@L{weekday_letters[weekday]}"
  }
}

// The length of the slot's spelling, which the search asks for too often to spell it each time.
pub fn Slot.size(self) -> Int {
  claim result == @spelling().size

  match self {
    :whole_day => 0
    :weekday(_) => 1
    :day_of_month(number) => if number < 10 { 2 } else { 3 }
    :last_day => 2
    :nth_weekday(_, _) | :last_weekday(_) => 3
  }
}

pub type Interval = Int where 1 <= it <= 9_999_999  // The old reader takes seven digits.

pub data Pattern { unit: Unit, interval: Interval, slots: List<Slot> }
  where not slots.is_empty() and slots.all(slot => slot.unit() == unit)

pub fn Pattern.spelling(self) -> Text {
  claim notation.reads_as_pattern(result, self)
  claim not result.has(',') and not result.has('!')

  "{@unit.letter}{interval_spelling(@interval)}{@slots_spelling()}"
}

pub fn interval_spelling(interval: Interval) -> Text {
  claim notation.interval_named(result) == interval
  claim result.bytes.all(byte => byte.is_digit())

  if interval == 1 { "" } else { "{interval}" }
}

fn Pattern.slots_spelling(self) -> Text {
  claim notation.reads_as_slots(result, @unit, @slots)
  claim result.size == 0 or not result[0].is_digit()
  claim not result.has(',') and not result.has('!')

  var text = ""
  for slot in @slots { text.add(slot.spelling()) }
  text
}

pub data Series { first: Day, last: Day, pattern: Pattern } where first <= last

pub fn Series.meets(self, day: Day) -> Bool {
  unit = @pattern.unit
  @first <= day <= @last
    and (unit.period_of(day) - unit.period_of(@first)) % @pattern.interval == 0
    and @pattern.slots.any(slot => slot.picks(day))
}

pub fn Series.days(self) -> List<Day> {
  claim every day: Day { result.has(day) == @meets(day) }
  claim result.strictly_sorted((a, b) => a < b)

  var days = List<Day>()
  for day in @first..@last + 1 {
    if @meets(day) { days.push(day) }
  }

  days
}

pub fn Series.spelling(self) -> Text {
  claim notation.reads_as_series(result, self)
  claim not result.has(',') and not result.has('!')

  "{day_spelling(@first)}-{day_spelling(@last)}{@pattern.spelling()}"
}

pub fn day_spelling(day: Day) -> Text {
  claim result.size == 8
  claim notation.day_named(result) == day
  claim not result.has(',') and not result.has('!')

  date = date_of(day)
  "{date.year.zero_pad(4)}{date.month.zero_pad(2)}{date.day.zero_pad(2)}"
}
