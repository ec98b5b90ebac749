// Lays out meetings that run side by side on different weekdays, with each kept whole as one
// series. Seven weekdays can be grouped in few enough ways to try them all. Nothing here is
// trusted.
import ./booking { Draft }
import ./dates { Dates, Day, date_of }
import ./field { Width }
import ./layout { Layout }
import ./periods { days_of, intervals_that_span }
import ./price { date_cost, room_in, series_cost }
import ./series { Ordinal, Pattern, Series, Slot, Unit, slots_of, weekday_of }

// Some of the weekdays, with a bit for each.
type Weekdays = u8
const whole_week: Weekdays = 0b111_1111

fn days_on(weekdays: Weekdays, dates: Dates) -> List<Day> {
  dates.days.filter(day => (weekdays >> weekday_of(day)) & 1 == 1)
}

// A way to write all the dates on some weekdays. Those that no series gives are listed.
type Wording { series: List<Series>, cost: Int }

// Returns the layout with the fewest fields, or none if some weekday's dates don't fit in one.
pub fn kept_whole(dates: Dates, width: Width) -> Layout? {
  wordings = shortest_wordings(dates, width)

  // For each set of weekdays, the best way to share them among fields.
  var plans: List<List<Weekdays>> = [[]]
  for weekdays in 1..=whole_week {
    choices = parts_of(weekdays)
      .filter(part => wordings[part].cost <= room_in(width))
      .map(part => copy plans[weekdays - part] + [part])
    plans.push(try choices.min_by(plan => (plan.size, plan.sum(part => wordings[part].cost))))
  }

  fields = plans[whole_week]
  Layout {
    drafts: fields.map(part => Draft { days: days_on(part, dates), series: wordings[part].series }),
    cost: fields.sum(part => wordings[part].cost),
  }
}

// Returns each way to take some of the weekdays, or all of them.
fn parts_of(weekdays: Weekdays) -> List<Weekdays> {
  List.filled_by(weekdays, at => Weekdays(at + 1)).filter(part => part & weekdays == part)
}

// Returns a wording for each set of weekdays, in which no weekday is shared by two series.
fn shortest_wordings(dates: Dates, width: Width) -> List<Wording> {
  var wordings: List<Wording> = [Wording { series: [], cost: 0 }]
  var too_long = List<Weekdays>()  // No one series fits for these, so nor would one for more.
  for weekdays in 1..=whole_week {
    days = days_on(weekdays, dates)
    var choices: List<Wording> = [Wording { series: [], cost: date_cost * days.size }]
    if not too_long.any(part => part & weekdays == part) and one_series(days) is some(whole) {
      if whole.cost <= room_in(width) { choices.push(whole) } else { too_long.push(weekdays) }
    }

    for part in parts_of(weekdays).filter(part => part != weekdays) {
      (a, b) = (wordings[part], wordings[weekdays - part])
      choices.push(Wording { series: a.series + b.series, cost: a.cost + b.cost })
    }

    wordings.push(choices.min_by(choice => choice.cost) else panic("the dates can be listed"))
  }

  wordings
}

// Returns the shortest series that goes by weekdays and meets on all of `days`, whatever exceptions
// it needs, or none if there are no days.
fn one_series(days: [Day]) -> Wording? {
  (first, last) = (try days.first(), try days.last())
  var choices = List<Wording>()
  for unit in [Unit.week, Unit.month] {
    var gap = 0
    for day in days { gap = gap.gcd(unit.period_of(day) - unit.period_of(first)) }
    for interval in intervals_that_span(gap) {
      // Two weekdays never fall on the same day, so each one's slots are chosen by themselves.
      var chosen = List<Slot>()
      for _, alike in days.group_by(day => weekday_of(day)) {
        ways = ways_to_pick(alike, unit).sorted_by(slots => {
          cost_of(Series { first, last, pattern: Pattern { unit, interval, slots } }, alike)
        })

        chosen.extend(ways[0])
      }

      slots = slots_of(unit).filter(slot => chosen.has(slot))
      series = Series { first, last, pattern: Pattern { unit, interval, slots } }
      choices.push(Wording { series: [series], cost: cost_of(series, days) })
    }
  }

  choices.min_by(choice => choice.cost)
}

// `days` all fall on one weekday. The last of a month can be picked as that, or by its number.
fn ways_to_pick(days: [Day], unit: Unit) -> List<List<Slot>> {
  weekday = weekday_of(days[0])
  if unit is :week { return [[:weekday(weekday)]] }

  var by_number = List<Slot>(), by_last = List<Slot>()
  for day in days {
    nth = Slot.nth_weekday(Ordinal(date_of(day).day.ceil_div(7)), weekday)
    last = Slot.last_weekday(weekday)
    by_number.push_unique(nth)
    by_last.push_unique(if last.picks(day) { last } else { nth })
  }

  [by_number, by_last]
}

// The series has to meet on all of `days`, and needs an exception for any other.
fn cost_of(series: Series, days: [Day]) -> Int {
  series_cost(series.pattern) + date_cost * (days_of(series).size - days.size)
}
