import ./code { Sharing }
import ./samples {
  Era, NarrowWidth, Offset, Sketch, capacity_for, disturbed, expect_as_priced, mondays,
}

// The claims would allow `booking.split` to drop every draft.
test "the codes are no more, and no longer, than the layout priced them" (
  era: Era,
  sketches: [Sketch; 3],
  added: List<Offset>,
  dropped: List<Offset>,
  width: NarrowWidth,
) {
  order = sketches.map(sketch => sketch.series(era))
  dates = Dates.of(disturbed(era, order, added, dropped))
  sharing = each(Sharing.all)
  layout = fill(dates, capacity_for(width, sharing), order).layout
  expect_as_priced(layout, dates, width, sharing)
}

test "short series that take more fields than the old writer's give way to its lists" {
  order = ["01", "02", "03", "11"].map(month => mondays("2027-{month}-01", "2027-{month}-21"))
  dates = Dates.of(order.flat_map(series => series.days()))
  layout = fill(dates, Capacity { width: 36 }, order).layout
  expect layout.drafts.size == 4
  expect_as_priced(layout, dates, 36, :allowed)
}
