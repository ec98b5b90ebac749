import ./booking
import ./samples { Era, NarrowWidth, Offset, Sketch, dates_in, disturbed }

fn codes(code: Str, width: Width) -> List<Text> {
  dates = dates_in(code)
  layout = kept_whole(dates, width) else return []
  booking.split(dates, width, layout.drafts, :forbidden).map(each => each.code.text)
}

test "a meeting that just fits a field is kept whole" {
  code = each(
    "20270104-20270630Wmw!20270118!20270531",
    "20270105-20270624W2tr",
    "20270112-20271214M@2t!20270810",
    "20270104-20271231M@1m@Lf",
    "20270122-20271224M@4f",
    "20270129-20291130M@5f",
    "20270129-20281124M2@Lf",
  )
  expect codes(code, code.size) == [code]
}

test "meetings share fields in the way that takes the fewest" {
  (monday, tuesday) = ("20270104-20270628Wm", "20270202-20271130Wt")
  (wednesday, thursday) = ("20270303-20271020M@1w@3w", "20270408-20271223M@2r@4r")
  expect codes("{monday},{tuesday},{wednesday},{thursday}", 44).map(code => code.size) == [44, 44]
}

expect codes("20270104-20270628Wm!20270118", 27) == []

test "the codes are no more, and no longer, than they were priced" (
  era: Era,
  sketches: [Sketch; 2],
  dropped: List<Offset>,
  width: NarrowWidth,
) {
  dates = Dates.of(disturbed(era, sketches.map(sketch => sketch.series(era)), [], dropped))
  layout = kept_whole(dates, width) else return
  expect layout.drafts.flat_map(draft => copy draft.days).sorted() == dates.days

  texts = booking.split(dates, width, layout.drafts, :forbidden).map(each => each.code.text)
  expect texts.size <= layout.drafts.size and texts.sum(text => text.size + 1) <= layout.cost
}
