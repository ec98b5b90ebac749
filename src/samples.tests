// Builds the dates and the series that other tests use.
import ./dates { Dates, Day, parse_day }
import ./old_module { OldModule }
import ./series { Pattern, Series, Slot }

pub fn day_at(text: Str) -> Day { parse_day(text) else panic("{text} isn't a date") }

// Returns the dates that the old reader finds in a code.
pub fn dates_in(code: Str) -> Dates {
  Dates.of(OldModule.expand(code).map(date => Day(date.day_number())))
}

pub type Offset = Int where 0 <= it <= 800
pub type SmallInterval = Int where 1 <= it <= 13

// Generated series begin near one of these, so that they overlap each other, and meet leap days,
// the negative day numbers and both ends of the calendar.
pub table Era  | start: Str {
  present      | "2027-01-01"
  earliest     | "0001-01-01"
  before_epoch | "1969-01-01"
  no_leap_day  | "2099-06-01"
  latest       | "9997-10-22"
}

pub fn Era.day(self, offset: Offset) -> Day { day_at(@start) + offset }

// Generated parts, which always make a valid series.
pub data Sketch { from: Offset, to: Offset, interval: SmallInterval, slot: Slot, more: List<Slot> }

pub fn Sketch.series(self, era: Era) -> Series {
  unit = @slot.unit()
  var slots: List<Slot> = [@slot]
  for slot in @more {
    if slot.unit() == unit { slots.push_unique(slot) }
  }

  Series {
    first: era.day(min(@from, @to)),
    last: era.day(max(@from, @to)),
    pattern: Pattern { unit, interval: @interval, slots },
  }
}
