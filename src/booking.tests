import ./samples {
  Era, NarrowWidth, Offset, Sketch, capacity_for, dates_in, disturbed, expect_well_split,
  firsts_of_months, gives_a_date_twice, mondays,
}

fn texts(dates: Dates, width: Width, drafts: [Draft], sharing: Sharing = :allowed) -> List<Text> {
  split(dates, capacity_for(width, sharing), drafts).map(booking => booking.code.text)
}

fn listing(code: Str) -> Draft { Draft { days: dates_in(code).days } }

fn stating(series: Series) -> Draft { Draft { days: series.days(), series: [series] } }

test "the dates of a draft that doesn't fit are listed" {
  dates = dates_in("20270104-20270118Wm")
  drafts = [stating(mondays("2027-01-04", "2027-01-18"))]
  expect texts(dates, 19, drafts) == ["20270104-20270118Wm"]
  expect texts(dates, 18, drafts) == ["20270104,20270111", "20270118"]
}

test "a date that two drafts have is left out of the second" {
  drafts = [listing("20270101,20270118,20270301"), stating(mondays("2027-01-04", "2027-02-01"))]
  expect texts(dates_in("20270101,20270104-20270201Wm,20270301"), 28, drafts)
    == ["20270101,20270118,20270301", "20270104-20270201Wm!20270118"]
}

test "two codes that would fit in one field are joined, and lose an exception that's not needed" {
  dates = dates_in("20270104-20270201Wm")
  drafts = [listing("20270118"), stating(mondays("2027-01-04", "2027-02-01"))]
  expect texts(dates, 36, drafts) == ["20270104-20270201Wm!20270118", "20270118"]
  expect texts(dates, 37, drafts) == ["20270104-20270201Wm"]
}

test "where sharing is forbidden, joined codes keep the exception for a shared date" {
  firsts = firsts_of_months("2027-09-01", "2028-06-01")
  drafts = [stating(firsts), stating(mondays("2027-09-06", "2027-12-27"))]
  code = "20270901-20280601M@1,20270906-20271227Wm"
  expect texts(dates_in(code), 49, drafts, :allowed) == [code]
  expect texts(dates_in(code), 49, drafts, :forbidden) == ["{code}!20271101"]
}

test "drafts that take more codes than the old writer needs are dropped" {
  drafts = [listing("20270101,20270102"), listing("20270103,20270104")]
  expect texts(dates_in("20270101-20270106D"), 26, drafts)
    == ["20270101,20270102,20270103", "20270104,20270105,20270106"]
}

fn texts_with_spare(code: Str, width: Width, spare: Size, drafts: [Draft] = []) -> List<Text> {
  dates = dates_in(code)
  capacity = Capacity { width, spare }
  relist_if_too_many(split(dates, capacity, drafts), dates, capacity)
    .map(booking => booking.code.text)
}

test "lists leave the spare room, if that takes no more codes than the old writer needs" {
  expect texts_with_spare("20270101-20270104D", 28, 9) == ["20270101,20270102", "20270103,20270104"]
}

test "where lists have to use the spare room, as few of them as possible do" {
  expect texts_with_spare("20270101,20270102", 20, 12) == ["20270101,20270102"]
  expect texts_with_spare("20270101-20270107D", 28, 9)
    == ["20270101,20270102,20270103", "20270104,20270105", "20270106,20270107"]
}

test "a series keeps its code and its room when lists use theirs" {
  drafts = [stating(mondays("2027-02-01", "2027-02-15"))]
  expect texts_with_spare("20270101-20270103D,20270201-20270215Wm", 28, 9, drafts)
    == ["20270101,20270102,20270103", "20270201-20270215Wm"]
}

test "a series with fewer dates than a full list is listed too, when lists use the spare room" {
  drafts = [stating(mondays("2027-02-01", "2027-02-15"))]
  expect texts_with_spare("20270101,20270201-20270215Wm", 35, 9, drafts)
    == ["20270101,20270201,20270208,20270215"]
}

data DraftSketch { sketches: [Sketch; 2], added: List<Offset> }

test "whatever is drafted, the codes keep all the rules for a width" (
  era: Era,
  sketches: [DraftSketch; 4],
  dropped: List<Offset>,
  width: NarrowWidth,
) {
  drafts = sketches.map(drawn => {
    // Few drawn series begin and end on a meeting, so each is cut down to its meetings.
    series = drawn.sketches.map(sketch => sketch.series(era)).filter_map(whole => {
      meetings = whole.days()
      Series { ..whole, first: try meetings.first(), last: try meetings.last() }
    })

    Draft { days: disturbed(era, series, drawn.added, []), series }
  })

  dates = Dates.of(disturbed(era, drafts.flat_map(draft => copy draft.series), [], dropped))
  sharing = each(Sharing.all)
  codes = texts(dates, width, drafts, sharing)
  expect_well_split(codes, dates, width)
  if sharing is :forbidden { expect not codes.any(code => gives_a_date_twice(code)) }
}
