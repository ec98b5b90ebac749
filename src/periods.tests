import ./samples { Era, Sketch }

test "stepping through periods finds the days that a series meets on" (era: Era, sketch: Sketch) {
  series = sketch.series(era)
  expect days_of(series) == series.days()
}

test "stepping through periods finds each slot's days, over two years" (era: Era, slot: Slot) {
  series = Sketch { from: 0, to: 800, interval: 1, slot, more: [] }.series(era)
  expect days_of(series) == series.days()
}
