// Chooses the series for a split booking, and the order in which the fields take them. Those of the
// whole code are only a start, since a narrow field may need shorter patterns or fewer exceptions.
// Nothing here is trusted either.
import random { Rng }
import ./booking { Draft }
import ./chart { Chart, best_first, series_cost }
import ./dates { Dates }
import ./field { Capacity, Width }
import ./layout { fill }
import ./periods { Window, days_of }
import ./rotas
import ./search
import ./series { Pattern, Series, Slot, Unit, weekday_of }
import ./side_by_side

// The search for a better order stops after this many tries, or once they've looked at this many
// days, which is about a second's work. Neither is a time, and the tries' seed is fixed, so that
// the same dates always get the same codes.
const max_tries = 2_000
const max_effort = 10_000_000

// `whole` are the series of the code that didn't fit, or shared a date.
pub fn propose(dates: Dates, capacity: Capacity, whole: [Series]) -> List<Draft> {
  width = capacity.usable()
  if width < "YYYYMMDD-YYYYMMDDD".size { return [] }  // No series fits.

  spares = search.all_candidates(dates).map(series => as_weekly(series))
  longest_first = whole.sorted_by(series => -days_of(series).size)
  first = fill(dates, capacity, narrowed(longest_first + spares, width))
  var best = first.layout, order = first.used, effort = 0
  var shuffler = Shuffler { dates, width, whole, spares, rng: random.new(0) }
  for _ in 0..max_tries {
    if effort > max_effort { break }
    tried = fill(dates, capacity, shuffler.varied(order))
    effort += tried.effort

    // A change that gains nothing may open the way for one that does.
    if tried.layout.score() <= best.score() { order = tried.used }
    if tried.layout.score() < best.score() { best = tried.layout }
  }

  // A rota's series only pay when they all replace the others, which a small change seldom does.
  // Here just one series fewer can save a code, so the cycle needn't be clear.
  for unit in Unit.all {
    found = rotas.candidates(Chart.of(dates), dates.days, unit, :slight)
    rota = best_first(found).map(series => as_weekly(series))
    layout = fill(dates, capacity, narrowed(rota, width)).layout
    if layout.score() < best.score() { best = layout }
  }

  // The whole code may have merged meetings that no order of its series tells apart again.
  if side_by_side.kept_whole(dates, width) is some(plain) and plain.score() < best.score() {
    best = plain
  }

  best.drafts
}

// Makes random changes to an order. The best of the `spares` are first.
type Shuffler { dates: read Dates, width: Width, whole: [Series], spares: [Series], rng: Rng }

// Moves or adds some series, once or twice. They may be lengthened or regrouped on the way.
fn Shuffler.varied(edit self, take order: List<Series>) -> List<Series> {
  for _ in 0..@rng.between(1, 2) {
    var moved = @pick(edit order)
    if @rng.chance(0.3) { moved = moved.map(series => lengthened(series, @dates)) }
    if @rng.chance(0.3) {
      moved = moved.flat_map(series => regrouped(series, edit @rng))
    }

    at = if @rng.chance(0.5) { 0 } else { @rng.between(0, order.size) }
    order = order[..at] + narrowed(moved, @width) + order[at..]
  }

  order
}

// Takes a series out of the order, or else finds some to add to it.
fn Shuffler.pick(edit self, edit order: List<Series>) -> List<Series> {
  if not order.is_empty() and @rng.chance(0.4) { return [order.remove(@rng.below(order.size))] }
  if @rng.chance(0.3) and @rng.choice(@whole) is some(series) { return [series] }
  if @spares.is_empty() { return [] }
  among = @rng.between(1, @spares.size)
  spare = @spares[@rng.below(among)]
  if @rng.chance(0.5) { return [spare] }

  // A rota's series only pay when they come together.
  Pattern { unit, interval, .. } = spare.pattern
  @spares.filter(other => other.pattern.unit == unit and other.pattern.interval == interval)
}

// Shares each pattern's slots among as many series as it takes for them to fit in a field.
fn narrowed(list: [Series], width: Width) -> List<Series> {
  list.flat_map(series => {
    var parts = List<Series>()
    for slot in series.pattern.slots {
      if edit parts.last() is some(part) and series_cost(part.pattern) + slot.size() <= width + 1 {
        part = with_slots(series, copy part.pattern.slots + [slot])
      } else {
        parts.push(with_slots(series, [slot]))
      }
    }

    parts
  })
}

// Shares a pattern's slots among several series at random, and its exceptions go with them.
fn regrouped(series: Series, edit rng: Rng) -> List<Series> {
  var places = List.filled_by(series.pattern.slots.size, at => at)
  rng.shuffle(edit places)
  places.chunks(rng.between(1, places.size)).map(group => {
    with_slots(series, group.sorted().map(at => series.pattern.slots[at]))
  })
}

fn with_slots(series: Series, slots: [Slot]) -> Series {
  Series { ..series, pattern: Pattern { ..series.pattern, slots } }
}

// Continues a series for its own length each way, but not beyond the first date or the last.
fn lengthened(series: Series, dates: Dates) -> Series {
  window = Window.of(series)
  reach = window.last - window.first + window.interval
  wider = Window { ..window, first: window.first - reach, last: window.last + reach }
  days = wider.days(series.pattern.slots).filter(day => dates.spans(day))

  // Regrouping can leave a series with only slots that its months lack.
  if days.is_empty() { return series }
  Series { ..series, first: days[0], last: days[days.size - 1] }
}

// Every other Monday is W2m and not D14, as in a whole code, unless that's longer.
fn as_weekly(series: Series) -> Series {
  Pattern { unit, interval, .. } = series.pattern
  if unit is not :day or interval % 7 != 0 { return series }
  pattern = Pattern {
    unit: :week,
    interval: interval / 7,
    slots: [:weekday(weekday_of(series.first))],
  }

  if series_cost(pattern) <= series_cost(series.pattern) {
    Series { ..series, pattern }
  } else {
    series
  }
}
