// Goes from a period to its days, which is the reverse of the way that series.stet defines a
// series. The search uses this to step over the days in between.
import time { Date }
import ./dates { Day }
import ./series { Interval, Pattern, Series, Slot, Unit, Weekday, first_monday, weekday_of }

pub data Period { start: Day, length: Int }

// Returns none outside the calendar. This undoes `Unit.period_of`.
pub fn Period.numbered(unit: Unit, number: Int) -> Period? {
  match unit {
    :week => Period { start: try Day.of(first_monday + 7 * number), length: 7 }
    :month => {
      first = try Date.of(number.floor_div(12), number.floor_mod(12) + 1, 1)
      Period {
        start: try Day.of(first.day_number()),
        length: time.days_in_month(first.year, first.month),
      }
    }
    :day => Period { start: try Day.of(number), length: 1 }
  }
}

// Returns none if the period has no such day, as February has no 30th.
pub fn Period.day_at(self, slot: Slot) -> Day? {
  offset = match slot {
    :whole_day => 0
    :weekday(weekday) => Int(weekday)
    :day_of_month(number) => number - 1
    :last_day => @length - 1
    :nth_weekday(nth, weekday) => @offset_of_first(weekday) + 7 * (nth - 1)
    :last_weekday(weekday) => {
      first = @offset_of_first(weekday)
      first + (@length - 1 - first) / 7 * 7
    }
  }

  if offset < @length { Day.of(@start + offset) } else { none }
}

fn Period.offset_of_first(self, weekday: Weekday) -> Int {
  (weekday - weekday_of(@start)).floor_mod(7)
}

// Returns the intervals at which a series can meet in two periods that are `gap` apart. The longest
// isn't always the best, since M@5f is shorter than M3@5f and may give the same days.
pub fn intervals_that_span(gap: Int) -> List<Interval> {
  var intervals: List<Interval> = [1]
  for interval in 2..=gap {
    if gap % interval == 0 { intervals.push(interval) }
  }

  intervals
}

// Every `interval`th period from `first` through `last`, by their numbers.
pub data Window { unit: Unit, interval: Interval, first: Int, last: Int }

pub fn Window.widened(self) -> Window {
  Window { ..self, first: @first - @interval, last: @last + @interval }
}

pub fn Window.periods(self) -> List<Period> {
  var periods = List<Period>()
  for number in @first..=@last by @interval {
    if Period.numbered(@unit, number) is some(period) { periods.push(period) }
  }

  periods
}

// Returns the days that any of the slots picks, in order, each of them once.
pub fn Window.days(self, slots: [Slot]) -> List<Day> {
  var days = List<Day>()
  for period in @periods() {
    // A bit for each day of the period puts them in order far more quickly than a sort.
    var picked: u32 = 0
    for slot in slots {
      if period.day_at(slot) is some(day) { picked |= 1 << (day - period.start) }
    }

    while picked != 0 {
      days.push(Day(period.start + picked.trailing_zeros()))
      picked &= picked - 1
    }
  }

  days
}

pub fn Window.of(series: Series) -> Window {
  Pattern { unit, interval, .. } = series.pattern
  Window { unit, interval, first: unit.period_of(series.first), last: unit.period_of(series.last) }
}

// Gives the same days as `Series.days`, without trying each day in between.
pub fn days_of(series: Series) -> List<Day> {
  Window.of(series).days(series.pattern.slots).filter(day => series.first <= day <= series.last)
}
