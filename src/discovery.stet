// Finds the series that might be worth stating. It looks for windows in which one slot repeats, and
// then asks which slots would pay for themselves in each window.
import ./chart { Candidate, Chart, Run }
import ./dates { Day }
import ./periods { Period, Window }
import ./positions
import ./price { least_series_cost }
import ./series { Interval, Pattern, Series, Slot, Unit, slots_of }

// How many later dates each date is paired with, to guess at intervals. A pattern that has more
// dates than this between its own shows up in a later round, if those belong to patterns too.
const lookahead = 6

// Returns series for some of the chart's open dates, which have to be in order. The series may
// overlap. If `only` is given, they all have that interval.
pub fn candidates(
  chart: Chart,
  open_days: [Day],
  units: [Unit],
  only: Interval? = none,
) -> List<Candidate> {
  var found = List<Candidate>()
  for unit in units {
    slots = slots_of(unit)
    for window in promising_windows(chart, open_days, unit, only) {
      found.append(candidates_in(chart, window, slots))
    }
  }

  found
}

fn promising_windows(chart: Chart, open_days: [Day], unit: Unit, only: Interval?) -> Set<Window> {
  var windows = Set<Window>(), busy = List<(Int, Period)>()
  for days in open_days.chunks_by(day => unit.period_of(day)) {
    number = unit.period_of(days[0])
    busy.push((number, Period.numbered(unit, number) else panic("a date's period exists")))

    // Three dates can pay for a series even if nothing repeats, and one may be in the next period
    // or the one before.
    if days.size >= 2 {
      windows.add(Window { unit, interval: only else 1, first: number, last: number })
    }
  }

  for slot in slots_of(unit) {
    hits = busy.filter_map(((number, period)) => {
      if period.day_at(slot) is some(day) and chart.is_open(day) { number } else { none }
    })

    windows.extend(repeats(chart, slot, hits, only))
  }

  windows
}

// Returns windows in which a slot repeats. `hits` are the periods in which it has an open date.
fn repeats(chart: Chart, slot: Slot, hits: [Int], only: Interval?) -> List<Window> {
  unit = slot.unit()

  // How far each interval has been followed in each phase, so that no stretch is followed twice.
  var followed = Map<(Int, Int), Int>(), windows = List<Window>()
  for at, first in hits {
    for interval in likely_intervals(unit, first, hits[at + 1..].first_items(lookahead), only) {
      cycle = (Int(interval), first.floor_mod(interval))
      if followed.get(cycle) is some(reached) and reached >= first { continue }
      (last, reached) =
        follow(chart, slot, Window { unit, interval, first, last: hits[hits.size - 1] })
      if last == first { continue }
      followed[cycle] = reached
      windows.push(Window { unit, interval, first, last })
    }
  }

  windows
}

fn likely_intervals(unit: Unit, first: Int, later: [Int], only: Interval?) -> List<Interval> {
  if only is some(interval) { return [interval] }
  var intervals = later.map(number => Interval(number - first))

  // Many months have no fifth Friday, so the gap between two can be a multiple of the interval.
  if unit is :month and later.first() is some(next) {
    for months in 1..=12 {
      if (next - first) % months == 0 { intervals.push_unique(Interval(months)) }
    }
  }

  intervals
}

// Follows a slot through a window until it stops paying. Returns the best period to end with, and
// the last one that was looked at.
fn follow(chart: Chart, slot: Slot, window: Window) -> (Int, Int) {
  var run = Run(), last = window.first
  for number in window.first..=window.last by window.interval {
    day = Period.numbered(window.unit, number)?.day_at(slot) else continue
    if run.add(chart.worth(day)) { last = number }
    if run.is_over(least_series_cost) { return (last, number) }
  }

  (last, window.last)
}

// Over more periods than this, the first and the last hardly affect which slots pay.
const few_periods = 10

fn candidates_in(chart: Chart, window: Window, slots: [Slot]) -> List<Candidate> {
  // The other slots may begin a period before the one that was followed, or end a period after it.
  wider = window.widened()
  periods = wider.periods()
  var choices = List<List<Slot>>()
  if periods.size <= few_periods {
    open_days = chart.open_days_in(periods)
    if chart.reward * open_days.size < least_series_cost { return [] }

    // A series that begins or ends partway through a period needs no exceptions for the rest of it.
    choices.push(paying_slots(periods, slots, day => {
      if open_days[0] <= day <= open_days[open_days.size - 1] { chart.worth(day) } else { 0 }
    }))
  }

  choices.push_unique(paying_slots(window.periods(), slots, day => chart.worth(day)))
  choices.filter(chosen => not chosen.is_empty()).flat_map(chosen => {
    pattern = Pattern { unit: window.unit, interval: window.interval, slots: chosen }
    chart.best_stretches(pattern, wider.days(chosen))
  })
}

// Returns the slots that save more than they cost in some periods.
fn paying_slots(periods: [Period], slots: [Slot], worth: fn(Day) -> Int) -> List<Slot> {
  if slots[0].unit() is :month { return positions.paying(periods, worth) }
  slots.filter(slot => {
    periods.sum(period => period.day_at(slot).map(day => worth(day)) else 0) > slot.size()
  })
}
