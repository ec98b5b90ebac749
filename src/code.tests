import ./old_module { OldModule }
import ./samples {
  Era, Offset, Sketch, dates_in, disturbed, expect_tidy, firsts_of_months, gives_a_date_twice,
  mondays,
}
import ./series { Pattern, Slot }

fn coded(listed: Str, proposals: [Series]) -> Text { Code.of(dates_in(listed), proposals).text }

expect coded("", []) == ""
expect coded("20270111,20270104", []) == "20270104,20270111"

test "a series is given its exceptions, and the other dates are listed" {
  expect coded("20270101,20270104,20270111,20270125,20270201", [
    mondays("2027-01-04", "2027-02-01"),
  ]) == "20270104-20270201Wm!20270118,20270101"
}

test "a series that's longer than the dates it would replace is left out" {
  january = mondays("2027-01-04", "2027-01-25")
  expect coded("20270104,20270111,20270125", [january]) == "20270104,20270111,20270125"
  expect coded("20270104-20270125Wm", [january, january]) == "20270104-20270125Wm"
  expect coded("", [january]) == ""
}

test "a series is left out if later ones leave it too few dates of its own" {
  spring = mondays("2027-01-25", "2027-03-29")
  expect coded("20270111-20270329Wm", [mondays("2027-01-11", "2027-02-22"), spring])
    == "20270125-20270329Wm,20270111,20270118"
  expect coded("20270104-20270329Wm", [mondays("2027-01-04", "2027-02-22"), spring])
    == "20270104-20270222Wm,20270125-20270329Wm"
}

test "a series that only ties with a list is left out" {
  proposal = mondays("2027-01-04", "2027-01-18")
  slots = List.filled(8, Slot.weekday(0))
  padded = Series { ..proposal, pattern: Pattern { ..proposal.pattern, slots } }
  expect padded.spelling().size == 26
  expect coded("20270104-20270118Wm", [padded]) == "20270104,20270111,20270118"
}

test "series are put in order, however they're proposed" {
  proposals = [mondays("2027-06-07", "2027-06-28"), mondays("2027-01-04", "2027-01-25")]
  expect coded("20270607-20270628Wm,20270104-20270125Wm,20270303,20270101", proposals)
    == "20270104-20270125Wm,20270607-20270628Wm,20270101,20270303"
}

test "a series that doesn't begin and end on a meeting of its own is left out" {
  proposal = each(
    mondays("2026-12-28", "2027-01-25"),
    mondays("2027-01-04", "2027-02-01"),
    mondays("2027-01-03", "2027-01-25"),
    mondays("2027-01-04", "2027-01-26"),
  )
  listed = "20270103,20270104,20270111,20270118,20270125,20270126"
  expect coded(listed, [proposal]) == listed
}

fn coded_apart(listed: Str, proposals: [Series]) -> Text {
  Code.of(dates_in(listed), proposals, :forbidden).text
}

test "where sharing is forbidden, the later series has an exception for a shared date" {
  proposals = [mondays("2027-09-06", "2027-12-27"), firsts_of_months("2027-09-01", "2028-06-01")]
  expect coded_apart("20270901-20280601M@1,20270906-20271227Wm", proposals)
    == "20270901-20280601M@1,20270906-20271227Wm!20271101"
}

test "where sharing is forbidden, a series that begins or ends on a shared date is cut back" {
  autumn = mondays("2027-09-06", "2027-11-01")
  winter = mondays("2027-11-01", "2028-02-28")
  firsts = firsts_of_months("2027-10-01", "2028-06-01")
  expect coded_apart("20271001-20280601M@1,20270906-20271101Wm", [autumn, firsts])
    == "20270906-20271025Wm,20271001-20280601M@1"
  expect coded_apart("20271001-20280601M@1,20271101-20280228Wm", [winter, firsts])
    == "20271001-20280601M@1,20271108-20280228Wm"
}

test "whatever is proposed, the code is exact, tidy and no longer than the old writer's" (
  era: Era,
  sketches: List<Sketch>,
  added: List<Offset>,
  dropped: List<Offset>,
) {
  drawn = sketches.map(sketch => sketch.series(era))
  dates = Dates.of(disturbed(era, drawn, added, dropped))

  // Few drawn series begin and end on a meeting, so each is also proposed cut down to its meetings.
  proposals = drawn + drawn.filter_map(series => {
    meetings = series.days().filter(day => dates.days.has(day))
    Series { ..series, first: try meetings.first(), last: try meetings.last() }
  })

  sharing = each(Sharing.all)
  text = Code.of(dates, proposals, sharing).text
  if sharing is :forbidden { expect not gives_a_date_twice(text) }
  expect OldModule.expand(text) == dates.list()
  expect text.size <= OldModule.write(dates.list()).size
  expect_tidy(text)
}

test "the length that the claims go by is the old writer's" (days: List<Day>) {
  dates = Dates.of(days)
  old_code = OldModule.write(dates.list())
  expect old_code.size == max(9 * dates.days.size - 1, 0)
  expect Code.of(dates, []).text == old_code
}
