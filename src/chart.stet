// Keeps track of the dates that the search has yet to state, and prices a series against them.
import ./code { Sharing }
import ./dates { Dates, Day }
import ./periods { Period, days_of }
import ./price { date_cost, series_cost }
import ./series { Pattern, Series }

// What the search counts a date as worth, in characters. The most is what it takes to list one.
pub type Reward = Int where 1 <= it <= date_cost

// For each day from the first date through the last, `counts` has how many series state it, or none
// if it isn't one of the dates. A date that no series states is *open*.
pub type Chart {
  start: Int,
  counts: List<u32?>,
  sharing: Sharing,
  pub readonly cost: Int,  // the length of the code as it stands, and one more comma
  pub reward: Reward = date_cost,
}

pub fn Chart.of(dates: Dates, sharing: Sharing = :allowed) -> Chart {
  start = dates.days.first() else return Chart { start: 0, counts: [], sharing, cost: 0 }
  var counts = List<u32?>()
  for day in dates.days {
    counts.grow_to(day - start, none)
    counts.push(0)
  }

  Chart { start, counts, sharing, cost: date_cost * dates.days.size }
}

fn Chart.count(self, day: Day) -> u32? { try @counts.get(day - @start) }

pub fn Chart.is_open(self, day: Day) -> Bool { @count(day) == 0 }

pub fn Chart.open_days_in(self, periods: [Period]) -> List<Day> {
  var days = List<Day>()
  for period in periods {
    for number in period.start..period.start + period.length {
      // The last week runs past the end of the calendar.
      if Day.of(number) is some(day) and @is_open(day) { days.push(day) }
    }
  }

  days
}

// What it gains a series to meet on a day. One that isn't a date needs an exception.
pub fn Chart.worth(self, day: Day) -> Int {
  count = @count(day) else return -date_cost
  if count == 0 { @reward } else { -@cost_to_share() }
}

// Where sharing is forbidden, a date that another series states needs an exception too.
fn Chart.cost_to_share(self) -> Int {
  if @sharing is :forbidden { date_cost } else { 0 }
}

pub fn Chart.state(edit self, series: Series) {
  cost_to_share = @cost_to_share()
  @cost += series_cost(series.pattern)
  for day in days_of(series) {
    if edit @counts[day - @start] is some(count) {
      @cost += if count == 0 { -date_cost } else { cost_to_share }
      count += 1
    } else {
      @cost += date_cost
    }
  }
}

// Undoes `state`.
pub fn Chart.withdraw(edit self, series: Series) {
  cost_to_share = @cost_to_share()
  @cost -= series_cost(series.pattern)
  for day in days_of(series) {
    if edit @counts[day - @start] is some(count) {
      count -= 1
      @cost -= if count == 0 { -date_cost } else { cost_to_share }
    } else {
      @cost -= date_cost
    }
  }
}

// Takes off dates that another code has, so that a series needs an exception to meet on one. `cost`
// goes on counting them.
pub fn Chart.remove(edit self, days: [Day]) {
  for day in days { @counts[day - @start] = none }
}

// A series, and how many characters it would take off the code, after paying for its exceptions.
pub data Candidate { series: Series, saving: Int }

// A tie goes to the unit that's listed first, so that every other Monday is W2m and not D14.
pub fn is_better(a: Candidate, b: Candidate) -> Bool {
  (-a.saving, Int(a.series.pattern.unit), a.series.first)
    < (-b.saving, Int(b.series.pattern.unit), b.series.first)
}

pub fn best_first(take candidates: List<Candidate>) -> List<Series> {
  candidates.sort_with(is_better)
  candidates.map(candidate => candidate.series)
}

// Returns the stretches of `days` that together save the most, where `days` are those that
// `pattern` meets on. This is what decides which exceptions are worth stating: a gap is bridged
// only while its exceptions cost less than beginning another series would.
pub fn Chart.best_stretches(self, pattern: Pattern, days: [Day]) -> List<Candidate> {
  cost = series_cost(pattern)
  var found = List<Candidate>(), at = 0
  while at < days.size {
    first = days[at]
    var run = Run(), last = first
    while at < days.size {
      if run.add(@worth(days[at])) { last = days[at] }
      at += 1
      if run.is_over(cost) { break }
    }

    if run.best > cost {
      found.push(Candidate { series: Series { first, last, pattern }, saving: run.best - cost })
    }
  }

  found
}

// The worth of some meetings in a row, and the most that it has been.
pub type Run { total: Int, pub readonly best: Int }

pub fn Run.new() -> Run { Run { total: 0, best: 0 } }

// Returns true if this is the best place so far to end the run.
pub fn Run.add(edit self, worth: Int) -> Bool {
  @total += worth
  if @total <= @best { return false }
  @best = @total
  true
}

// Says whether a new series, at this cost, would now do at least as well as going on.
pub fn Run.is_over(self, cost: Int) -> Bool { @total <= max(@best - cost, 0) }
