// Searches at random for the series of a split, and the order in which the fields take them. Those
// of the whole code are only a start, since a narrow field may need shorter patterns or fewer
// exceptions.
import random { Rng }
import ./dates { Dates }
import ./field { Capacity, Width }
import ./layout { Layout, fill }
import ./periods { days_of }
import ./reshaping { as_weekly, lengthened, narrowed, regrouped }
import ./search
import ./series { Pattern, Series }

// The search for a better order stops after this many tries, or once they've looked at this many
// days, which is about a second's work. Neither is a time, and the tries' seed is fixed, so that
// the same dates always get the same codes.
const max_tries = 2_000
const max_effort = 10_000_000

// `whole` are the series of the whole code.
pub fn best_layout(dates: Dates, capacity: Capacity, whole: [Series]) -> Layout {
  width = capacity.usable()
  alternatives = search.all_candidates(dates).map(series => as_weekly(series))
  longest_first = whole.sorted_by(series => -days_of(series).size)
  first = fill(dates, capacity, narrowed(longest_first + alternatives, width))
  var best = first.layout, order = first.used, effort = 0
  var shuffler = Shuffler { dates, width, whole, alternatives, rng: random.new(0) }
  for _ in 0..max_tries {
    if effort > max_effort { break }
    tried = fill(dates, capacity, shuffler.varied(order))
    effort += tried.effort

    // A change that gains nothing may open the way for one that does.
    if tried.layout.score() <= best.score() { order = tried.used }
    if tried.layout.score() < best.score() { best = tried.layout }
  }

  best
}

// Makes random changes to an order. `alternatives` are other series to try, with the best first.
type Shuffler { dates: read Dates, width: Width, whole: [Series], alternatives: [Series], rng: Rng }

// Moves or adds some series, once or twice. They may be lengthened or regrouped on the way.
fn Shuffler.varied(edit self, take order: List<Series>) -> List<Series> {
  for _ in 0..@rng.between(1, 2) {
    var moved = @pick(edit order)
    if @rng.chance(0.3) { moved = moved.map(series => lengthened(series, @dates)) }
    if @rng.chance(0.3) {
      moved = moved.flat_map(series => regrouped(series, edit @rng))
    }

    at = if @rng.chance(0.5) { 0 } else { @rng.between(0, order.size) }
    order = order[..at] + narrowed(moved, @width) + order[at..]
  }

  order
}

// Takes a series out of the order, or else finds some to add to it.
fn Shuffler.pick(edit self, edit order: List<Series>) -> List<Series> {
  if not order.is_empty() and @rng.chance(0.4) { return [order.remove(@rng.below(order.size))] }
  if @rng.chance(0.3) and @rng.choice(@whole) is some(series) { return [series] }
  if @alternatives.is_empty() { return [] }
  among = @rng.between(1, @alternatives.size)
  picked = @alternatives[@rng.below(among)]
  if @rng.chance(0.5) { return [picked] }

  // A rota's series only pay when they come together.
  Pattern { unit, interval, .. } = picked.pattern
  @alternatives.filter(other => other.pattern.unit == unit and other.pattern.interval == interval)
}
