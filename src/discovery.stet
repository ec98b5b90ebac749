// Finds the series that might be worth stating. It looks for windows in which one slot repeats, and
// then asks which slots would pay for themselves in each window.
import time
import ./chart { Candidate, Chart, Run }
import ./code { date_cost }
import ./dates { Day }
import ./periods { Period, Window }
import ./series {
  Interval, Ordinal, Pattern, Series, Slot, Unit, Weekday, first_monday, weekday_of,
}

// How many later dates each date is paired with, to guess at intervals. A pattern that has more
// dates than this between its own shows up in a later round, if those belong to patterns too.
const lookahead = 6

// Returns series for some of the chart's open dates, which have to be in order. The series may
// overlap. If `only` is given, they all have that interval.
pub fn candidates(
  chart: Chart,
  open_days: [Day],
  units: [Unit],
  only: Interval? = none,
) -> List<Candidate> {
  var found = List<Candidate>()
  for unit in units {
    slots = slots_of(unit)
    for window in promising_windows(chart, open_days, unit, only) {
      found.append(candidates_in(chart, window, slots))
    }
  }

  found
}

// Returns a series for each season of the one position in the month whose seasons save the most in
// all. `days` have to be in order.
pub fn seasons_of_best_position(chart: Chart, days: [Day]) -> List<Series> {
  [first, .., last] = days else return []
  unit = Unit.month
  window = Window { unit, interval: 1, first: unit.period_of(first), last: unit.period_of(last) }
  months = window.periods()
  choices = month_slots.map(slot => {
    meetings = months.filter_map(month => month.day_at(slot))
    chart.best_stretches(Pattern { unit, interval: 1, slots: [slot] }, meetings)
  })

  best = choices.max_by(seasons => seasons.sum(season => season.saving))
    else panic("a month has positions")
  best.map(season => season.series)
}

// In the order that a code lists them.
pub fn slots_of(unit: Unit) -> List<Slot> {
  weekdays = List.filled_by(7, at => Weekday(at))
  match unit {
    :day => [:whole_day]
    :week => weekdays.map(weekday => Slot.weekday(weekday))
    :month => {
      var slots = List.filled_by(31, at => Slot.day_of_month(time.Day(at + 1)))
      slots.push(:last_day)
      for nth in 1..=5 {
        slots.append(weekdays.map(day => Slot.nth_weekday(Ordinal(nth), day)))
      }

      slots + weekdays.map(weekday => Slot.last_weekday(weekday))
    }
  }
}

fn promising_windows(chart: Chart, open_days: [Day], unit: Unit, only: Interval?) -> Set<Window> {
  var windows = Set<Window>(), busy = List<(Int, Period)>()
  for days in open_days.chunks_by(day => unit.period_of(day)) {
    number = unit.period_of(days[0])
    busy.push((number, Period.numbered(unit, number) else panic("a date's period exists")))

    // Three dates can pay for a series even if nothing repeats, and one may be in the next period
    // or the one before.
    if days.size >= 2 {
      windows.add(Window { unit, interval: only else 1, first: number, last: number })
    }
  }

  for slot in slots_of(unit) {
    hits = busy.filter_map(((number, period)) => {
      if period.day_at(slot) is some(day) and chart.is_open(day) { number } else { none }
    })

    windows.extend(repeats(chart, slot, hits, only))
  }

  windows
}

// Returns windows in which a slot repeats. `hits` are the periods in which it has an open date.
fn repeats(chart: Chart, slot: Slot, hits: [Int], only: Interval?) -> List<Window> {
  unit = slot.unit()

  // How far each interval has been followed in each phase, so that no stretch is followed twice.
  var followed = Map<(Int, Int), Int>(), windows = List<Window>()
  for at, first in hits {
    for interval in likely_intervals(unit, first, hits[at + 1..].first_items(lookahead), only) {
      cycle = (Int(interval), first.floor_mod(interval))
      if followed.get(cycle) is some(reached) and reached >= first { continue }
      (last, reached) =
        follow(chart, slot, Window { unit, interval, first, last: hits[hits.size - 1] })
      if last == first { continue }
      followed[cycle] = reached
      windows.push(Window { unit, interval, first, last })
    }
  }

  windows
}

fn likely_intervals(unit: Unit, first: Int, later: [Int], only: Interval?) -> List<Interval> {
  if only is some(interval) { return [interval] }
  var intervals = later.map(number => Interval(number - first))

  // Many months have no fifth Friday, so the gap between two can be a multiple of the interval.
  if unit is :month and later.first() is some(next) {
    for months in 1..=12 {
      if (next - first) % months == 0 { intervals.push_unique(Interval(months)) }
    }
  }

  intervals
}

// Follows a slot through a window until it stops paying. Returns the best period to end with, and
// the last one that was looked at.
fn follow(chart: Chart, slot: Slot, window: Window) -> (Int, Int) {
  var run = Run(), last = window.first
  for number in window.first..=window.last by window.interval {
    day = Period.numbered(window.unit, number)?.day_at(slot) else continue
    if run.add(chart.worth(day)) { last = number }
    if run.is_over(2 * date_cost + 1) { return (last, number) }
  }

  (last, window.last)
}

// Over more periods than this, the first and the last hardly affect which slots pay.
const few_periods = 10

fn candidates_in(chart: Chart, window: Window, slots: [Slot]) -> List<Candidate> {
  // The other slots may begin a period before the one that was followed, or end a period after it.
  wider = window.widened()
  periods = wider.periods()
  var choices = List<List<Slot>>()
  if periods.size <= few_periods {
    open_days = chart.open_days_in(periods)
    if chart.reward * open_days.size <= 2 * date_cost { return [] }  // No series is that short.

    // A series that begins or ends partway through a period needs no exceptions for the rest of it.
    choices.push(paying_slots(periods, slots, day => {
      if open_days[0] <= day <= open_days[open_days.size - 1] { chart.worth(day) } else { 0 }
    }))
  }

  choices.push_unique(paying_slots(window.periods(), slots, day => chart.worth(day)))
  choices.filter(chosen => not chosen.is_empty()).flat_map(chosen => {
    pattern = Pattern { unit: window.unit, interval: window.interval, slots: chosen }
    chart.best_stretches(pattern, wider.days(chosen))
  })
}

// Returns the slots that save more than they cost in some periods.
fn paying_slots(periods: [Period], slots: [Slot], worth: fn(Day) -> Int) -> List<Slot> {
  if slots[0].unit() is :month { return paying_positions(periods, worth) }
  slots.filter(slot => {
    periods.sum(period => period.day_at(slot).map(day => worth(day)) else 0) > slot.size()
  })
}

const month_slots = slots_of(:month)

// Where a slot falls in a month, counting from 0, or `lacking` if the month has no such day.
type Place = u8 where it <= lacking
const lacking = 31

// A month's length and its first weekday, which are all that a slot's place depends on.
const shapes = 4 * 7
type Shape = Int where 0 <= it < shapes

// The search spends most of its time on months, so each slot's places are worked out beforehand.
const places_by_slot: List<[Place; shapes]> = month_slots.map(slot => {
  var places: [Place; shapes] = [lacking; shapes]
  for shape in 0..shapes {
    month = Period { start: Day(first_monday + shape % 7), length: 28 + shape / 7 }
    if month.day_at(slot) is some(day) { places[shape] = Place(day - month.start) }
  }

  places
})

// For each place in a month, what its day is worth, and how many of the paying slots pick it.
type Month { shape: Shape, worths: [i8; 32], picks: [u8; 32] = [0; 32] }

fn Month.of(period: Period, worth: fn(Day) -> Int) -> Month {
  var worths = [i8(0); 32]
  for place in 0..period.length { worths[place] = i8(worth(Day(period.start + place))) }
  Month { shape: Shape(7 * (period.length - 28) + weekday_of(period.start)), worths }
}

// Two of a month's slots can pick the same day, as the 4th Friday and the last often do. This drops
// each slot that isn't paid for by the days that it alone picks. It begins with those that need the
// most exceptions, and among equals, with those that are worth the least.
fn paying_positions(periods: [Period], worth: fn(Day) -> Int) -> List<Slot> {
  var months = periods.map(period => Month.of(period, worth)), order = List<(Int, Int, Int)>()
  for at, places in places_by_slot {
    var exceptions = 0, gain = -month_slots[at].size()
    for month in months {
      exceptions += Int(month.worths[places[month.shape]] < 0)
      gain += month.worths[places[month.shape]]
    }

    if gain <= 0 { continue }
    for edit month in months { month.picks[places[month.shape]] += 1 }
    order.push((-exceptions, gain, at))
  }

  var kept = List<Int>()
  for (_, _, at) in order.sorted() {
    places = places_by_slot[at]
    gain = months.sum(month => {
      place = places[month.shape]
      Int(month.picks[place] == 1) * month.worths[place]  // An `if` here takes longer.
    })

    if gain > month_slots[at].size() {
      kept.push(at)
    } else {
      for edit month in months { month.picks[places[month.shape]] -= 1 }
    }
  }

  kept.sorted().map(at => month_slots[at])
}

// The longest rota that's looked for, in days, weeks or months. It takes in a year of weeks.
const max_cycle = 60

// A rota's length, such as 5 for four weeks on and one off. It's clear if it takes far fewer series
// than one for each turn.
pub data Cycle { length: Interval, is_clear: Bool }

// Returns the number of periods after which the open dates repeat best, unless that's one.
pub fn likely_cycle(chart: Chart, open_days: [Day], unit: Unit) -> Cycle? {
  // A date has several positions in its month. It's judged by the one that the most dates share.
  var slots = slots_of(unit)
  slots.sort_by_int(slot => -open_days.count(day => slot.picks(day)))

  // For each interval, how many of the dates don't follow on from an earlier one.
  var starts = List.filled(max_cycle + 1, 0)
  for day in open_days {
    slot = slots.first_where(each => each.picks(day)) else panic("some slot picks every day")
    number = unit.period_of(day)
    for interval in 1..=max_cycle {
      if not follows_on(chart, slot, number, interval) { starts[interval] += 1 }
    }
  }

  var best: Interval = 1
  for interval in 2..=max_cycle {
    if starts[interval] < starts[best] { best = interval }
  }

  if best == 1 { return none }
  Cycle { length: best, is_clear: 4 * starts[best] < 3 * starts[1] }
}

// Says whether a series that meets in period `number` would last have met on an open date.
fn follows_on(chart: Chart, slot: Slot, number: Int, interval: Interval) -> Bool {
  var earlier = number - interval
  while Period.numbered(slot.unit(), earlier) is some(period) {
    if period.day_at(slot) is some(day) { return chart.is_open(day) }
    earlier -= interval
  }

  false
}
