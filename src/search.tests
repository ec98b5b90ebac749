import ./code { Code }
import ./samples { Era, Offset, Sketch, dates_in, disturbed }

test "when the effort runs out, the first choice stands" {
  dates = dates_in("20270104-20271231Wmtf,20270106-20271215M@1w@3w")
  expect Code.of(dates, propose(dates, effort: 0)).text
    == "20270104-20271231M@1m@1t@1w@1f@2m@2t@2f@3m@3t@3w@3f@4m@4t@4f@Lm@Lt@Lf"
  expect Code.of(dates, propose(dates)).text == "20270104-20271231Wmtf,20270106-20271215M@1w@3w"
}

test "when the effort runs out, the code is still no longer than a series for each season" {
  code = "20270322-20270521Wmwf,20270531-20270804Wmtw"
  expect Code.of(dates_in(code), propose(dates_in(code), effort: 0)).text == code
}

// `Code.of` would leave out any other, and the code would be longer with nothing to show why.
test "every series that's proposed begins and ends on a meeting" (
  era: Era,
  sketches: [Sketch; 3],
  added: List<Offset>,
  dropped: List<Offset>,
) {
  dates = Dates.of(disturbed(era, sketches.map(sketch => sketch.series(era)), added, dropped))
  for series in propose(dates) {
    expect [series.first, series.last].all(day => series.meets(day) and dates.days.has(day))
  }
}

// The claims would allow `Code.of` to leave out every series.
test "leaving out series never makes a code longer than the search priced it" (
  era: Era,
  sketches: [Sketch; 3],
  added: List<Offset>,
  dropped: List<Offset>,
) {
  dates = Dates.of(disturbed(era, sketches.map(sketch => sketch.series(era)), added, dropped))
  proposals = propose(dates, effort: 0)
  var chart = Chart.of(dates)
  for series in proposals { chart.state(series) }
  expect Code.of(dates, proposals).text.size <= max(chart.cost - 1, 0)
}
