// Drafts the codes of a split, by the best of three searches. Nothing in them is trusted:
// `booking.split` makes exact codes of whatever is drafted, so a mistake can only cost more codes.
import ./booking { Draft }
import ./chart { Chart, best_first }
import ./dates { Dates }
import ./field { Capacity }
import ./layout { Layout, fill }
import ./price { least_series_cost, room_in }
import ./reshaping { as_weekly, narrowed }
import ./rotas
import ./series { Series, Unit }
import ./shuffle
import ./side_by_side

// `whole` are the series of the code that didn't fit, or shared a date.
pub fn propose(dates: Dates, capacity: Capacity, whole: [Series]) -> List<Draft> {
  if room_in(capacity.usable()) < least_series_cost { return [] }

  var layouts: List<Layout> = [shuffle.best_layout(dates, capacity, whole)]

  // A rota's series only pay when they all replace the others, which a small change seldom does.
  for unit in Unit.all { layouts.push(as_rota(dates, capacity, unit)) }

  // The whole code may have merged meetings that no order of its series tells apart again.
  if side_by_side.kept_whole(dates, capacity.usable()) is some(plain) { layouts.push(plain) }

  layouts.min_by(each => each.score())?.drafts else panic("the shuffle gives a layout")
}

// In a split, just one series fewer can save a code, so the rota's cycle needn't be clear.
fn as_rota(dates: Dates, capacity: Capacity, unit: Unit) -> Layout {
  found = rotas.candidates(Chart.of(dates), dates.days, unit, :slight)
  order = best_first(found).map(series => as_weekly(series))
  fill(dates, capacity, narrowed(order, capacity.usable())).layout
}
