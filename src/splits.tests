// Tests how the writer splits dates among codes that fit a width.
import ./field { Capacity }
import ./samples { Era, NarrowWidth, Offset, Sketch, disturbed, working_days }
import ./series { Slot, Weekday }
import ./writer { write_fields }
import ./writing { expect_rules_kept, split_up }

test "a series with too many exceptions is cut into shorter ones" {
  expect split_up(working_days, 80).size == 2
}

test "patterns that run side by side stay patterns" {
  rota = "20270101-20271231D8,20270102-20271231D8,20270103-20271231D8,20270104-20271231D8"
  expect split_up(rota, 40)
    == ["20270101-20271227D8,20270102-20271228D8", "20270103-20271229D8,20270104-20271230D8"]
  expect split_up("20270104-20270414W2mw,20270112-20270422W2tr", 21)
    == ["20270104-20270414W2mw", "20270112-20270422W2tr"]
}

test "a date that two codes' series would share is left out of one" {
  expect split_up("20270901-20280601M@1,20270906-20271227Wm", 28)
    == ["20270901-20280601M@1", "20270906-20271227Wm!20271101"]
}

test "the exception for a shared date goes to the series that has room for it" {
  expect split_up("20270901-20280301M@1,20270906-20280502W2mt", 29)
    == ["20270901-20280301M@1!20271101", "20270906-20280502W2mt"]
}

test "a pattern that's too long for the field is shared among several series" {
  expect split_up("20270101-20271231Wmwf", 19)
    == ["20270101-20271231Wf", "20270104-20271227Wm", "20270106-20271229Ww"]
  expect split_up("20270101-20271231Wmtwrf", 20).size == 3
  expect split_up("20270101-20271231M@1@15@L", 22).size == 2
}

test "a field that's too narrow for the whole code's series gets others" {
  expect split_up("20270104-20270122Wmtwrf", 18)
    == ["20270104-20270108D", "20270111-20270115D", "20270118-20270122D"]
  expect split_up("20270405-20270705M@1m,20270410-20271009M@2s", 21)
    == ["20270405-20270705M@1m", "20270410-20271009M@2s"]
}

test "weekdays are grouped so that their exceptions fit" {
  expect split_up("20270101-20271231Wmtwf!20270315!20270616", 29).size == 2
}

// The search once panicked here, on a series that it had left with no days.
expect split_up(
  "20270101-20270923D5!20270210!20270918,20271003-20280624D5!20271202!20280111",
  37,
).size == 2

type DaysOff = Int where 0 <= it <= 6

test "a weekly series takes no more codes than cutting it at each exception that doesn't fit" (
  weekdays: [Weekday; 3],
  dropped: [Offset; 12],
  per_code: DaysOff,
) {
  more = weekdays.map(weekday => Slot.weekday(weekday))
  series = Sketch { from: 0, to: 800, interval: 1, slot: more[0], more }.series(:present)
  days = disturbed(:present, [series], [], dropped)
  width = series.spelling().size + "!YYYYMMDD".size * per_code
  expect write_fields(days, Capacity { width }).size <= (dropped.size + 1).ceil_div(per_code + 1)
}

test "any schedule's codes keep the rules for a width, and are the same in any order" (
  era: Era,
  sketches: [Sketch; 3],
  added: List<Offset>,
  dropped: List<Offset>,
  width: NarrowWidth,
  seed: u64,
) {
  days = disturbed(era, sketches.map(sketch => sketch.series(era)), added, dropped)
  expect_rules_kept(days, width, spare: 0, seed: seed)
}
