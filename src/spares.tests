// Tests what the writer does with a spare.
import ./dates { Day }
import ./field { Capacity }
import ./samples { Era, NarrowWidth, Offset, Sketch, dates_in, disturbed, working_days }
import ./series { day_spelling }
import ./writer { write_fields }
import ./writing { expect_rules_kept, split_up }

test "a series is cut to leave room for a cancellation" {
  codes = split_up(working_days, 89, spare: 9)
  expect codes.size == 2 and codes.all(code => code.size <= 80)
}

test "a short series that can't leave the room is listed, even where the list can't either" {
  expect split_up("20270104-20270118Wm", 28, spare: 9) == ["20270104-20270118Wm"]
  expect split_up("20270104-20270118Wm", 27, spare: 9) == ["20270104,20270111,20270118"]
  expect split_up("20270104-20270118Wm", 25, spare: 9) == ["20270104,20270111", "20270118"]
}

const board = "20270112-20291113M@2t!20270810!20271214!20280808!20281212!20290814"

// With no width, these dates get a shorter code, two of whose series give 13 July 2027.
test "a spare keeps a board's meetings from being given by two series" {
  expect split_up(board, each(75, 80), spare: 9) == [board]
}

test "with a spare, a series begins after a date that another gives" {
  expect split_up("20270901-20280601M@1,20271101-20280228Wm", 49, spare: 9)
    == ["20270901-20280601M@1,20271108-20280228Wm"]
}

test "with no spare, a code's series may share a date" {
  code = "20270901-20280601M@1,20270906-20271227Wm"
  expect split_up(code, 40, spare: 0) == [code]
}

// Makes the edit that staff would, to the first term that gives the day.
fn called_off(code: Str, day: Day) -> Text {
  var terms = code.split(',').map(term => "{term}")
  at = terms.find_where(term => dates_in(term).days.has(day)) else panic("a term gives the day")
  if terms[at].has('-') { terms[at].add("!{day_spelling(day)}") } else { _ = terms.remove(at) }
  terms.join(",")
}

type DayInCycle = Int where 2 <= it <= 13

test "with 9 to spare, one edit calls off any meeting and no other, and the code still fits" (
  era: Era,
  sketch: Sketch,
  every_few_days: DayInCycle,
  dropped: List<Offset>,
  usable: NarrowWidth,
) {
  // Few drawn series have a date in common, so one that runs through all the weekdays is added.
  crossing = Sketch { from: 0, to: 200, interval: every_few_days, slot: :whole_day, more: [] }
  beside = Sketch { ..sketch, from: sketch.from % 100, to: 100 + sketch.to % 100 }
  days = disturbed(era, [crossing.series(era), beside.series(era)], [], dropped)
  for booking in write_fields(days, Capacity { width: usable + 9, spare: 9 }) {
    for day in booking.dates.days {
      edited = called_off(booking.code.text, day)
      expect dates_in(edited).days == booking.dates.days.filter(other => other != day)
      expect edited.size <= usable + 9
    }
  }
}

type SmallSpare = Int where 1 <= it <= 40

test "any schedule's codes keep the rules for a spare, and are the same in any order" (
  era: Era,
  sketch: Sketch,
  added: List<Offset>,
  dropped: List<Offset>,
  usable: NarrowWidth,
  spare: SmallSpare,
  seed: u64,
) {
  days = disturbed(era, [sketch.series(era)], added, dropped)
  expect_rules_kept(days, usable + spare, spare, seed)
}
