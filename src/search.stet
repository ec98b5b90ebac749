// Chooses the series for a code. Nothing here is trusted: `Code.of` makes an exact code of whatever
// is chosen, so a mistake can only make the code longer than it might have been.
import ./chart { Candidate, Chart, Reward, best_first, is_better }
import ./dates { Dates, Day }
import ./discovery
import ./periods { days_of }
import ./price { date_cost }
import ./rotas
import ./seasons
import ./series { Series, Unit }

// One stage of a search, which offers some kinds of series and takes the best until none pays.
type Stage =
  // Listing a date takes nine characters, but another series can often state it for far less. At a
  // low reward only long, clean series pay. That keeps one sprawling series, full of exceptions,
  // from being chosen over the two that it overlaps.
  | clean
  // Five monthly slots can spell a weekday, so one monthly series can swallow a weekly one.
  | clean_weekly
  | seasons(Unit)
  | rota(Unit)
  // Every search ends with this stage, which takes whatever makes the code shorter.
  | all_that_pay

// What the stage counts a date as worth.
fn Stage.reward(self) -> Reward {
  match self {
    :clean | :clean_weekly => 3
    :seasons(_) | :rota(_) | :all_that_pay => date_cost
  }
}

fn Stage.candidates(self, chart: Chart, open_days: [Day]) -> List<Candidate> {
  match self {
    :clean | :all_that_pay => discovery.candidates(chart, open_days, Unit.all)
    :clean_weekly => discovery.candidates(chart, open_days, [:week, :day])
    :seasons(unit) => seasons.candidates(chart, open_days, unit)
    :rota(unit) => rotas.candidates(chart, open_days, unit, :clear)
  }
}

const first_strategy: List<Stage> = [:clean, :all_that_pay]

// What these stages find only pays as a whole, and replaces more series than a review reconsiders
// together. So the search is begun again with each of them.
const fresh_starts: List<Stage> =
  Unit.all.map(unit => Stage.seasons(unit)) + Unit.all.map(unit => Stage.rota(unit))

// No one way to search is best for all dates, so a series is reconsidered in each of these.
const strategies: List<List<Stage>> = [
  [:all_that_pay],
  first_strategy,
  [:clean_weekly, :all_that_pay],
]

// How many dates may be searched again, in all, to shorten a code. That's a few seconds' work, and
// more than years of meetings need. It's counted in dates and not in time, so that the same dates
// always get the same code.
const default_effort = 100_000

// Each pass takes about as long as the one before it, and gains much less.
const max_passes = 3

// How many of the series that begin after it each one is reconsidered with.
const neighbors = 3

pub fn propose(dates: Dates, effort: Int = default_effort) -> List<Series> {
  var chart = Chart.of(dates)
  var chosen = cover(edit chart, dates.days, first_strategy)
  var review = Review { dates, chart, effort_left: effort }
  chosen = review.settle(chosen)
  if dates.days.size <= effort { chosen = review.start_afresh() else chosen }

  // Every stage takes the best series first, even one that straddles two seasons and spoils both.
  // This comes last, and whatever the effort, so no code is longer than a series for each season.
  review.adopt_all(seasons.shortest(dates)) else chosen
}

// Returns the series that any stage would begin by choosing among, with the best first. At the full
// reward, the clean stages would only repeat `all_that_pay`.
pub fn all_candidates(dates: Dates) -> List<Series> {
  chart = Chart.of(dates)
  var found = Stage.all_that_pay.candidates(chart, dates.days)
  for stage in fresh_starts { found.append(stage.candidates(chart, dates.days)) }
  Set.of(best_first(found)).keys()
}

// A second look at the chosen series, now that all of them are known. That joins the pieces of one
// pattern, and trims or drops a series that later ones overlap.
type Review { dates: read Dates, chart: Chart, effort_left: Int }

// Begins the search again in other ways. Returns the best series, if they make the code shorter.
fn Review.start_afresh(edit self) -> List<Series>? {
  days = @dates.days
  var best: List<Series>? = none
  for stage in fresh_starts {
    var fresh = Chart.of(@dates)
    var other = cover(edit fresh, days, [stage])

    // If the stage saves less than a quarter, covering the rest mostly repeats the first search.
    if 4 * fresh.cost > 3 * date_cost * days.size { continue }
    other.append(cover(edit fresh, days, first_strategy))
    best = @adopt(fresh, other) else best
  }

  @adopt_all(seasons.of_best_position(Chart.of(@dates), days)) else best
}

fn Review.adopt_all(edit self, take chosen: List<Series>) -> List<Series>? {
  var chart = Chart.of(@dates)
  for series in chosen { chart.state(series) }
  @adopt(chart, chosen)
}

// Goes on from another search's chart and series, if they make the code shorter.
fn Review.adopt(edit self, take chart: Chart, take chosen: List<Series>) -> List<Series>? {
  if chart.cost >= @chart.cost { return none }
  @chart = chart
  @settle(chosen)
}

// Makes passes over the series that the chart states, until one gains nothing.
fn Review.settle(edit self, take chosen: List<Series>) -> List<Series> {
  for _ in 0..max_passes {
    cost = @chart.cost
    chosen = @improve(chosen)
    if @chart.cost == cost { break }
  }

  chosen
}

// Makes one pass over the series. It ends, since each change shortens the code.
fn Review.improve(edit self, chosen: [Series]) -> List<Series> {
  var waiting = latest_first(chosen), settled = List<Series>()
  while waiting.pop() is some(series) {
    if @reconsider(series, edit waiting) is some(better) {
      waiting.append(latest_first(better))
    } else {
      settled.push(series)
    }
  }

  settled
}

fn latest_first(list: [Series]) -> List<Series> { list.sorted_by(series => -series.first) }

// Returns what should replace a series, if anything. That may replace one of the last few in
// `waiting` too, which is then removed.
fn Review.reconsider(edit self, series: Series, edit waiting: List<Series>) -> List<Series>? {
  if @cover_afresh([series]) is some(better) { return better }
  for at in reverse max(waiting.size - neighbors, 0)..waiting.size {
    if @cover_afresh([copy series, waiting[at]]) is some(better) {
      _ = waiting.remove(at)
      return better
    }
  }

  none
}

// Withdraws a group of series, and searches their dates again. Returns the new series if they make
// the code shorter, and otherwise puts the group back.
fn Review.cover_afresh(edit self, group: [Series]) -> List<Series>? {
  first = group.map(series => series.first).min() else return none
  last = group.map(series => series.last).max() else return none
  margin = (last - first) / 2  // This lets a series grow to take in the dates beside it.
  days = @dates.between(first - margin, last + margin)
  if days.size > @effort_left { return none }
  @effort_left -= days.size

  cost = @chart.cost
  for series in group { @chart.withdraw(series) }
  for stages in strategies {
    fresh = cover(edit @chart, days, stages)
    if @chart.cost < cost { return fresh }
    for series in fresh { @chart.withdraw(series) }
  }

  for series in group { @chart.state(series) }
  none
}

// States series for the open dates among `days`, in each stage in turn, until no more would pay.
fn cover(edit chart: Chart, days: [Day], stages: [Stage]) -> List<Series> {
  var chosen = List<Series>()
  for stage in stages {
    chart.reward = stage.reward()
    loop {
      more = choose_round(edit chart, days, stage)
      if more.is_empty() { break }
      chosen.append(more)
    }
  }

  chosen
}

// States the best candidates, one after another. It stops at those that are less than half as good
// as the first, since the dates that are left by then may show better ones.
fn choose_round(edit chart: Chart, days: [Day], stage: Stage) -> List<Series> {
  open_days = days.filter(day => chart.is_open(day))
  var queue = Heap.of(stage.candidates(chart, open_days), is_better)
  var chosen = List<Series>()
  least = (queue.peek()?.saving else 0) / 2
  while queue.pop(is_better) is some(best) and best.saving >= least {
    // An earlier choice may have taken some of its dates.
    now = chart.best_stretches(best.series.pattern, days_of(best.series))
    if now == [best] {
      chart.state(best.series)
      chosen.push(best.series)
    } else {
      for candidate in now { queue.push(candidate, is_better) }
    }
  }

  chosen
}
