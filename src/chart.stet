// Keeps track of the dates that the search has yet to state, and prices a series against them.
import ./code { date_cost }
import ./dates { Dates, Day }
import ./periods { days_of }
import ./series { Pattern, Series }

// What it saves, in characters, for a series to meet on a day.
pub table Mark | worth: Int {
  open         | date_cost   // a date that would otherwise be listed
  stated       | 0           // a date that another series has
  absent       | -date_cost  // not a date, so it needs an exception
}

// `marks` has one for each day from the first date through the last.
pub type Chart { start: Int, marks: List<Mark> }

pub fn Chart.of(dates: Dates) -> Chart {
  start = dates.days.first() else return Chart { start: 0, marks: [] }
  var marks = List<Mark>()
  for day in dates.days {
    marks.grow_to(day - start, :absent)
    marks.push(:open)
  }

  Chart { start, marks }
}

pub fn Chart.mark(self, day: Day) -> Mark { @marks.get(day - @start) else :absent }

pub fn Chart.state(edit self, series: Series) {
  for day in days_of(series) {
    if @mark(day) is :open { @marks[day - @start] = :stated }
  }
}

// A series, and how many characters it would take off the code, after paying for its exceptions.
pub data Candidate { series: Series, saving: Int }

// Two dates, a dash and a comma, besides the pattern.
pub fn series_cost(pattern: Pattern) -> Int { 2 * date_cost + pattern.spelling().size }

// Returns the stretches of `days` that together save the most, where `days` are those that
// `pattern` meets on. This is what decides which exceptions are worth stating: a gap is bridged
// only while its exceptions cost less than beginning another series would.
pub fn Chart.best_stretches(self, pattern: Pattern, days: [Day]) -> List<Candidate> {
  cost = series_cost(pattern)
  var found = List<Candidate>(), at = 0
  while at < days.size {
    first = days[at]
    var run = Run {}, last = first
    while at < days.size {
      if run.add(@mark(days[at])) { last = days[at] }
      at += 1
      if run.is_over(cost) { break }
    }

    if run.best > cost {
      found.push(Candidate { series: Series { first, last, pattern }, saving: run.best - cost })
    }
  }

  found
}

// The worth of some meetings in a row, and the most that it has been.
pub type Run { total: Int = 0, pub readonly best: Int = 0 }

// Returns true if this is the best place so far to end the run.
pub fn Run.add(edit self, mark: Mark) -> Bool {
  @total += mark.worth
  if @total <= @best { return false }
  @best = @total
  true
}

// Says whether a new series, at this cost, would now do at least as well as going on.
pub fn Run.is_over(self, cost: Int) -> Bool { @total <= max(@best - cost, 0) }
