// Says how a code's text is read, by the grammar at the top of legacy/roomcode.py. This is only for
// claims. It takes the text apart as a reader does, and has to share no code with the spelling that
// it judges.
import time
import ./code { Term }
import ./dates { Day }
import ./series { Interval, Ordinal, Pattern, Series, Slot, Unit, Weekday }

// code = [term {"," term}]
pub spec fn reads_as(text: [u8], terms: [Term]) -> Bool {
  if text.size == 0 { return terms.size == 0 }
  pieces = text.parts(',')
  pieces.size == terms.size and every at, term in terms { reads_as_term(pieces[at], term) }
}

// term = date | date "-" date pattern {"!" date}
pub spec fn reads_as_term(text: [u8], term: Term) -> Bool {
  match term {
    :single(day) => day_named(text) == day
    :repeating(series, exceptions) => {
      pieces = text.parts('!')
      reads_as_series(pieces[0], series)
        and pieces.size == exceptions.size + 1
        and every at, day in exceptions { day_named(pieces[at + 1]) == day }
    }
  }
}

pub spec fn reads_as_series(text: [u8], series: Series) -> Bool {
  text.size > 17
    and day_named(text[..8]) == series.first
    and text[8] == '-'
    and day_named(text[9..17]) == series.last
    and reads_as_pattern(text[17..], series.pattern)
}

const digits = ascii_set("0123456789")

// pattern = "D" [interval] | "W" [interval] weekday {weekday} | "M" [interval] position {position}
pub spec fn reads_as_pattern(text: [u8], pattern: Pattern) -> Bool {
  if text.size == 0 { return false }
  end = text.skip(1, digits)
  unit_named(text[0]) == pattern.unit
    and interval_named(text[1..end]) == pattern.interval
    and reads_as_slots(text[end..], pattern.unit, pattern.slots)
}

spec fn unit_named(letter: u8) -> Unit? {
  match letter {
    'D' => Unit.day
    'W' => Unit.week
    'M' => Unit.month
    else => none
  }
}

pub spec fn interval_named(text: [u8]) -> Interval? {
  if text.size == 0 { return 1 }
  Interval.of(try number_named(text))
}

pub spec fn reads_as_slots(text: [u8], unit: Unit, slots: [Slot]) -> Bool {
  match unit {
    :day => text.size == 0
    :week => text.size == slots.size
      and every at, slot in slots { slot is :weekday(day) and weekday_named(text[at]) == day }
    :month => {
      pieces = text.parts('@')
      pieces[0].size == 0
        and pieces.size == slots.size + 1
        and every at, slot in slots { position_named(pieces[at + 1]) == slot }
    }
  }
}

// position = "@" (day of the month | "L") | "@" ("1".."5" | "L") weekday
pub spec fn position_named(text: [u8]) -> Slot? {
  if text.size == 2 and weekday_named(text[1]) is some(weekday) {
    if text[0] == 'L' { return Slot.last_weekday(weekday) }
    return Slot.nth_weekday(try Ordinal.of(Int(text[0]) - '0'), weekday)
  }

  if text == "L" { return Slot.last_day }
  Slot.day_of_month(try time.Day.of(try number_named(text)))
}

pub spec fn weekday_named(letter: u8) -> Weekday? {
  match letter {
    'm' => 0
    't' => 1
    'w' => 2
    'r' => 3
    'f' => 4
    's' => 5
    'u' => 6
    else => none
  }
}

// The old reader refuses a leading zero.
spec fn number_named(text: [u8]) -> Int? {
  if text.size == 0 or text[0] == '0' { none } else { text.parse_digits(10) }
}

// date = YYYYMMDD
pub spec fn day_named(text: [u8]) -> Day? {
  if text.size != 8 { return none }
  date = try time.parsed_date(text[..4] + "-" + text[4..6] + "-" + text[6..])
  Day.of(time.epoch_day(date))
}

// A text has only one meaning, so a claim about the terms that it reads as is about the text.
pub proof fn has_one_meaning(text: [u8], a: [Term], b: [Term], day: Day) {
  require reads_as(text, a), reads_as(text, b)
  claim a.any(term => term.stands_for(day)) == b.any(term => term.stands_for(day))

  prove every at in 0..a.size { a[at].stands_for(day) == b[at].stands_for(day) } by {
    term_has_one_meaning(text.parts(',')[at], a[at], b[at], day)
  }
}

proof fn term_has_one_meaning(text: [u8], a: Term, b: Term, day: Day) {
  require reads_as_term(text, a), reads_as_term(text, b)
  claim a.stands_for(day) == b.stands_for(day)

  if a is :repeating(first, first_exceptions) and b is :repeating(second, second_exceptions) {
    prove first_exceptions == second_exceptions
    series_has_one_meaning(text.parts('!')[0], first, second, day)
  }
}

proof fn series_has_one_meaning(text: [u8], a: Series, b: Series, day: Day) {
  require reads_as_series(text, a), reads_as_series(text, b)
  claim a.meets(day) == b.meets(day)

  prove a.pattern.unit == b.pattern.unit and a.pattern.interval == b.pattern.interval
  prove a.pattern.unit is :day or a.pattern.slots == b.pattern.slots
  prove a.pattern.slots.any(slot => slot.picks(day)) == b.pattern.slots.any(slot => slot.picks(day))
}
