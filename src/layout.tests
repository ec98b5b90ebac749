import ./booking
import ./code { Sharing }
import ./samples { Era, NarrowWidth, Offset, Sketch, capacity_for, disturbed }

// The claims would allow `booking.split` to drop every draft.
test "the codes are no more, and no longer, than the layout priced them" (
  era: Era,
  sketches: [Sketch; 3],
  added: List<Offset>,
  dropped: List<Offset>,
  width: NarrowWidth,
) {
  order = sketches.map(sketch => sketch.series(era))
  dates = Dates.of(disturbed(era, order, added, dropped))
  capacity = capacity_for(width, each(Sharing.all))
  layout = fill(dates, capacity, order).layout
  expect layout.drafts.flat_map(draft => copy draft.days).sorted() == dates.days

  codes = booking.split(dates, capacity, layout.drafts).map(each => each.code)
  expect codes.size <= layout.drafts.size and codes.sum(code => code.text.size + 1) <= layout.cost
}
