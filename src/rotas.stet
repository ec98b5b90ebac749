// Finds a rota, such as four weeks on and one off. It's written as a series for each period of its
// cycle that has meetings. Each of those saves less than one series with all the breaks as
// exceptions, so they're only chosen when they're offered by themselves.
import ./chart { Candidate, Chart }
import ./dates { Day }
import ./discovery
import ./periods { Period }
import ./series { Interval, Slot, Unit, slots_of }

// How plainly the dates have to repeat for a cycle to be tried.
pub type Evidence =
  | clear   // it takes far fewer series than one for each turn
  | slight  // it takes fewer at all

// Returns series at the interval of the open dates' cycle in this unit, if they seem to have one.
pub fn candidates(chart: Chart, open_days: [Day], unit: Unit, needed: Evidence) -> List<Candidate> {
  length = likely_cycle(chart, open_days, unit, needed) else return []
  discovery.candidates(chart, open_days, [unit], only: length)
}

// The longest rota that's looked for, in days, weeks or months. It takes in a year of weeks.
const max_cycle = 60

// Returns the number of periods after which the open dates repeat best, unless that's one.
fn likely_cycle(chart: Chart, open_days: [Day], unit: Unit, needed: Evidence) -> Interval? {
  // A date has several positions in its month. It's judged by the one that the most dates share.
  var slots = slots_of(unit)
  slots.sort_by_int(slot => -open_days.count(day => slot.picks(day)))

  // For each interval, how many of the dates don't follow on from an earlier one.
  var starts = List.filled(max_cycle + 1, 0)
  for day in open_days {
    slot = slots.first_where(each => each.picks(day)) else panic("some slot picks every day")
    number = unit.period_of(day)
    for interval in 1..=max_cycle {
      if not follows_on(chart, slot, number, interval) { starts[interval] += 1 }
    }
  }

  var best: Interval = 1
  for interval in 2..=max_cycle {
    if starts[interval] < starts[best] { best = interval }
  }

  is_enough = match needed {
    :clear => 4 * starts[best] < 3 * starts[1]
    :slight => starts[best] < starts[1]
  }

  if is_enough { best } else { none }
}

// Says whether a series that meets in period `number` would last have met on an open date.
fn follows_on(chart: Chart, slot: Slot, number: Int, interval: Interval) -> Bool {
  var earlier = number - interval
  while Period.numbered(slot.unit(), earlier) is some(period) {
    if period.day_at(slot) is some(day) { return chart.is_open(day) }
    earlier -= interval
  }

  false
}
