import ./periods { days_of }
import ./samples { Era, Sketch, dates_in, day_at }

fn first_quarter(interval: Interval, slots: [Slot]) -> Series {
  Series {
    first: day_at("2027-01-04"),
    last: day_at("2027-03-31"),
    pattern: Pattern { unit: slots[0].unit(), interval, slots },
  }
}

expect first_quarter(10, [:whole_day]).spelling() == "20270104-20270331D10"
expect first_quarter(1, [:weekday(0), :weekday(3)]).spelling() == "20270104-20270331Wmr"
expect first_quarter(2, [:day_of_month(15), :last_day]).spelling() == "20270104-20270331M2@15@L"

expect first_quarter(1, [:nth_weekday(2, 1), :last_weekday(6)]).spelling()
  == "20270104-20270331M@2t@Lu"

test "a series means to the old reader what it means here" (era: Era, sketch: Sketch) {
  series = sketch.series(era)
  expect series.days() == dates_in(series.spelling()).days
}

test "each slot means to the old reader what it means here, over two years" (era: Era, slot: Slot) {
  series = Sketch { from: 0, to: 800, interval: 1, slot, more: [] }.series(era)
  expect series.days() == dates_in(series.spelling()).days
}

// `days_of` stands in for `Series.days`, which would try millions of days.
test "any interval means to the old reader what it means here, anywhere in the calendar" (
  a: Day,
  b: Day,
  interval: Interval,
  slot: Slot,
) {
  first = min(a, b)
  last = min(max(a, b), first + 100 * interval)
  series = Series { first, last, pattern: Pattern { unit: slot.unit(), interval, slots: [slot] } }
  days = dates_in(series.spelling()).days
  expect days == days_of(series) and days.all(day => series.meets(day))
}
