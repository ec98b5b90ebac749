import ./samples { Era, Sketch }

test "a series costs its spelling and a comma, and never less than the least" (
  era: Era,
  sketch: Sketch,
) {
  series = sketch.series(era)
  expect series_cost(series.pattern) == "{series.spelling()},".size
  expect series_cost(series.pattern) >= least_series_cost
}

expect least_series_cost == room_in("20270104-20270108D".size)
