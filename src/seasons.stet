// Finds the seasons of a meeting with long breaks, as between school terms, and a series for each.
// The general search misses them, since each saves less than one series with a longer interval that
// happens to step over the breaks. There are three ways to look, and the search tries them all.
// - `shortest` keeps the rule that no code is longer than a series for each season. It takes any
//   patterns, but no exceptions and no overlaps.
// - `candidates` and `of_best_position` promise nothing. They add seasons that have exceptions or
//   run beside other meetings, for patterns with no interval.
import ./chart { Candidate, Chart }
import ./dates { Dates, Day }
import ./discovery
import ./periods { Period, Window, intervals_that_span }
import ./price { date_cost, series_cost_of_parts }
import ./series { Interval, Pattern, Series, Unit, slots_of }
import ./slot_choice { SlotChoice }

// Returns only series that meet in every day, week or month, so none has an interval to step over a
// break with.
pub fn candidates(chart: Chart, open_days: [Day], unit: Unit) -> List<Candidate> {
  discovery.candidates(chart, open_days, [unit], only: 1)
}

// Returns a series for each season of the one position in the month whose seasons save the most in
// all. Choosing among `candidates` one at a time can miss those, since M@5w steps over the breaks
// in M@Lw with no interval. `days` have to be in order.
pub fn of_best_position(chart: Chart, days: [Day]) -> List<Series> {
  [first, .., last] = days else return []
  unit = Unit.month
  window = Window { unit, interval: 1, first: unit.period_of(first), last: unit.period_of(last) }
  months = window.periods()
  choices = slots_of(unit).map(slot => {
    meetings = months.filter_map(month => month.day_at(slot))
    chart.best_stretches(Pattern { unit, interval: 1, slots: [slot] }, meetings)
  })

  best = choices.max_by(seasons => seasons.sum(season => season.saving))
    else panic("a month has positions")
  best.map(season => season.series)
}

// The best way that's known to write the first so many dates: its cost, and its last term. That's a
// season that begins with date number `start`, or else a single date.
type Best { cost: Int, start: Size, rhythm: (Unit, Interval)? = none }

// Cuts the dates into seasons that follow one another, each of which is one series with no
// exceptions. Returns the seasons of the shortest such code, in order. The dates between them are
// to be listed.
pub fn shortest(dates: Dates) -> List<Series> {
  days = dates.days
  var best = List.filled(days.size + 1, Best { cost: Int.max_value(), start: 0 })
  best[0].cost = 0
  for start in 0..days.size {
    // If this date is had for nothing, any season might as well begin after it. That's what keeps a
    // long season from being followed again from each of its dates.
    so_far = best[start].cost
    if best[start + 1].cost <= so_far { continue }

    if so_far + date_cost < best[start + 1].cost {
      best[start + 1] = Best { cost: so_far + date_cost, start }
    }

    for unit in Unit.all {
      for interval in possible_intervals(days[start..], unit) {
        var season = Season(days[start..], unit, interval)
        while season.grow() {
          cost = so_far + season.cost()
          edit known = best[start + season.count]
          if cost < known.cost { known = Best { cost, start, rhythm: (unit, interval) } }
        }
      }
    }
  }

  var seasons = List<Series>(), end = days.size
  while end > 0 {
    start = best[end].start
    if best[end].rhythm is some((unit, interval)) {
      var season = Season(days[start..end], unit, interval)
      while season.grow() {}
      seasons.push(season.series())
    }

    end = start
  }

  seasons.reversed()
}

// A season that begins with the first of `days` has to reach the next period that has any.
fn possible_intervals(days: [Day], unit: Unit) -> List<Interval> {
  first = unit.period_of(days[0])
  next = days.first_where(day => unit.period_of(day) > first) else days[0]
  intervals_that_span(unit.period_of(next) - first)
}

// The shortest series, at one interval, that gives exactly the first `count` of `days`.
type Season { days: [Day], count: Size, unit: Unit, interval: Interval, choice: SlotChoice }

fn Season.new(days: [Day], unit: Unit, interval: Interval) -> Season {
  Season { days, count: 0, unit, interval, choice: SlotChoice(unit) }
}

// Takes in the next date. Returns false if there's none, or no series gives it too. The season is
// of no more use after that, unless it has all of its `days`.
fn Season.grow(edit self) -> Bool {
  date = @days.get(@count) else return false
  previous = @days[max(@count - 1, 0)]
  (from, to) = (@unit.period_of(previous), @unit.period_of(date))
  if (to - from) % @interval != 0 { return false }

  unseen = if @count == 0 { date } else { previous + 1 }
  for number in from..=to by @interval {
    period = Period.numbered(@unit, number) else panic("a period between two dates exists")
    for day in max(period.start, unseen)..min(period.start + period.length, date + 1) {
      if not @choice.add(period, day, day == date) { return false }
    }
  }

  @count += 1
  true
}

fn Season.cost(self) -> Int { series_cost_of_parts(@unit, @interval, @choice.size()) }

fn Season.series(self) -> Series {
  pattern = Pattern { unit: @unit, interval: @interval, slots: @choice.slots() }
  Series { first: @days[0], last: @days[@count - 1], pattern }
}
