// Builds the dates and the series that other tests use.
import ./booking
import ./code { Sharing }
import ./dates { Dates, Day, parse_day }
import ./field { Capacity, Width }
import ./layout { Layout }
import ./old_module { OldModule }
import ./periods { Period }
import ./series { Pattern, Series, Slot, Unit }

pub fn day_at(text: Str) -> Day { parse_day(text) else panic("{text} isn't a date") }

// Returns the dates that the old reader finds in a code.
pub fn dates_in(code: Str) -> Dates {
  Dates.of(OldModule.expand(code).map(date => Day(date.day_number())))
}

// Returns the first day of the period that's `count` after the one that holds `day`.
pub fn start_of_later(unit: Unit, day: Day, count: Int) -> Day {
  Period.numbered(unit, unit.period_of(day) + count)?.start else panic("that's in the calendar")
}

pub fn mondays(first: Str, last: Str) -> Series {
  pattern = Pattern { unit: :week, interval: 1, slots: [:weekday(0)] }
  Series { first: day_at(first), last: day_at(last), pattern }
}

pub fn firsts_of_months(first: Str, last: Str) -> Series {
  pattern = Pattern { unit: :month, interval: 1, slots: [:day_of_month(1)] }
  Series { first: day_at(first), last: day_at(last), pattern }
}

pub const working_days =
  "20270101-20271231Wmtwrf!20270101!20270118!20270215!20270531!20270618!20270705"
    + "!20270906!20271011!20271111!20271125!20271126!20271224!20271231"

pub type Offset = Int where 0 <= it <= 800
pub type SmallInterval = Int where 1 <= it <= 13

// Generated series begin near one of these, so that they overlap each other, and meet leap days,
// the negative day numbers and both ends of the calendar.
pub table Era  | start: Str {
  present      | "2027-01-01"
  earliest     | "0001-01-01"
  before_epoch | "1969-01-01"
  no_leap_day  | "2099-06-01"
  latest       | "9997-10-22"
}

pub fn Era.day(self, offset: Offset) -> Day { day_at(@start) + offset }

// Generated parts, which always make a valid series.
pub data Sketch { from: Offset, to: Offset, interval: SmallInterval, slot: Slot, more: List<Slot> }

pub fn Sketch.series(self, era: Era) -> Series {
  unit = @slot.unit()
  var slots: List<Slot> = [@slot]
  for slot in @more {
    if slot.unit() == unit { slots.push_unique(slot) }
  }

  Series {
    first: era.day(min(@from, @to)),
    last: era.day(max(@from, @to)),
    pattern: Pattern { unit, interval: @interval, slots },
  }
}

// Few drawn monthly sketches have just one position, though most real meetings do.
pub fn Sketch.with_one_position(self) -> Sketch {
  if @slot.unit() is :month { Sketch { ..self, more: [] } } else { self }
}

// Returns the days of some series, with a few added and a few dropped, in no order.
pub fn disturbed(era: Era, series: [Series], added: [Offset], dropped: [Offset]) -> List<Day> {
  var days = series.flat_map(one => one.days()) + added.map(offset => era.day(offset))
  for offset in dropped {
    if not days.is_empty() { _ = days.swap_remove(offset % days.size) }
  }

  days
}

// Checks the rules in README.md about a code's terms. It goes by the text and the old reader alone.
pub fn expect_tidy(code: Str) {
  if code.is_empty() { return }
  terms = code.split(',').list()
  expect terms.map(term => (term.size == 8, term[..8])).is_sorted()

  var terms_giving = Map<Day, Int>()
  for day in terms.flat_map(term => dates_in(term).days) { terms_giving.increment(day) }
  for term in terms {
    days = dates_in(term).days
    sole_days = days.count(day => terms_giving.get(day) == 1)
    if term.size == 8 {
      expect sole_days == 1
    } else {
      expect dates_in("{term[..8]},{term[9..17]}").days == [days[0], days[days.size - 1]]
      expect ",{term}".size < ",YYYYMMDD".size * sole_days
    }
  }
}

// Says whether the old reader finds some date in two of a code's terms.
pub fn gives_a_date_twice(code: Str) -> Bool {
  code.split(',').list().sum(term => dates_in(term).days.size) > dates_in(code).days.size
}

// Checks the rules in README.md about the codes for a width, again by the text and the old module.
pub fn expect_well_split(codes: [Text], dates: Dates, width: Int, spare: Int = 0) {
  each_codes_days = codes.map(code => dates_in(code).days)
  expect each_codes_days.flat_map(days => copy days).sorted() == dates.days
  expect each_codes_days.map(days => days[0]).is_sorted()
  for code in codes {
    expect 0 < code.size <= width and code.size <= OldModule.write(dates_in(code).list()).size
    if code.has('-') { expect code.size + spare <= width }
    if spare > 0 { expect not gives_a_date_twice(code) }
    expect_tidy(code)
  }

  if codes.map(code => code.size).sorted() is [shortest, next, ..] {
    expect shortest + ",".size + next + spare > width
  }

  var old_fields = 0, room = 0
  for _ in dates.days {
    if room >= ",YYYYMMDD".size {
      room -= ",YYYYMMDD".size
    } else {
      old_fields += 1
      room = width - "YYYYMMDD".size
    }
  }

  expect codes.size <= old_fields
}

// A width that most generated schedules overflow.
pub type NarrowWidth = Int where 8 <= it <= 120

// Returns a field in which a code may take `usable` characters, with a spare if sharing is
// forbidden.
pub fn capacity_for(usable: Width, sharing: Sharing) -> Capacity {
  spare = if sharing is :forbidden { 1 } else { 0 }
  Capacity { width: usable + spare, spare }
}

// Checks that a layout drafts each date once, and that its codes are no more, and no longer, than
// it priced them. But if it has more fields than the old writer needs, the codes have to be plain
// lists.
pub fn expect_as_priced(layout: Layout, dates: Dates, usable: Width, sharing: Sharing) {
  expect layout.drafts.flat_map(draft => copy draft.days).sorted() == dates.days

  bookings = booking.split(dates, capacity_for(usable, sharing), layout.drafts)
  codes = bookings.map(each => each.code.text)
  listed = dates.list()
  old_fields = listed.chunks((usable + 1) / ",YYYYMMDD".size).list()
  if layout.drafts.size > old_fields.size {
    expect codes == old_fields.map(field => OldModule.write(field))
  } else {
    expect codes.size <= layout.drafts.size and codes.sum(code => code.size + 1) <= layout.cost
  }
}
