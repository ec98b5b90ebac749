import ./code { Code }
import ./samples { Era, Offset, Sketch, dates_in, disturbed }

fn coded(dates: Dates) -> Text { Code.of(dates, shortest(dates)).text }

test "seasons are told apart, and the dates between them are listed" {
  code = each(
    "",
    "20270104,20270111",
    "20270104-20270329W2m,20270401-20270406D,20270531-20280131M@L,20270420",
    "20270101-20270131D,20270201-20270329Wm",
    "00010101-00010326Wm,99991001-99991231Wf",
  )
  expect coded(dates_in(code)).size == code.size
}

test "an interval can be less than the gaps, if the months between lack the position" {
  code = each("20270129-20270730M@5f", "20270131-20270531M@31", "20280229-20360229M12@29")
  expect coded(dates_in(code)).size <= code.size
}

test "whatever the dates, the seasons follow one another, and need no exceptions" (
  era: Era,
  sketches: [Sketch; 3],
  added: List<Offset>,
  dropped: List<Offset>,
) {
  dates = Dates.of(disturbed(era, sketches.map(sketch => sketch.series(era)), added, dropped))
  seasons = shortest(dates)
  for at, season in seasons {
    expect season.days() == dates.between(season.first, season.last)
    expect season.meets(season.first) and season.meets(season.last)
    expect at == 0 or seasons[at - 1].last < season.first
  }
}
