// Builds a code from any series that are proposed. The code is exact, and no longer than a plain
// list, however bad the proposals are.
import ./dates { Dates, Day }
import ./notation
import ./series { Series, day_spelling }

// A date takes eight digits and a separator, whether it's listed or is an exception.
pub const date_cost = 9

pub type Term = single(Day) | repeating(Series, exceptions: List<Day>)

pub spec fn Term.stands_for(self, day: Day) -> Bool {
  match self {
    :single(only) => day == only
    :repeating(series, exceptions) => series.meets(day) and not exceptions.has(day)
  }
}

// Series come first, by their first dates, and then single dates, in order.
spec fn Term.may_precede(self, later: Term) -> Bool {
  match (self, later) {
    (:repeating(a, _), :repeating(b, _)) => a.first <= b.first
    (:repeating(_, _), :single(_)) => true
    (:single(_), :repeating(_, _)) => false
    (:single(a), :single(b)) => a < b
  }
}

spec fn Term.meets_at_both_ends(self) -> Bool {
  if self is :repeating(series, _) {
    @stands_for(series.first) and @stands_for(series.last)
  } else {
    true
  }
}

fn Term.spelling(self) -> Text {
  claim notation.reads_as_term(result, self)
  claim result.size > 0 and not result.has(',')

  match self {
    :single(day) => day_spelling(day)
    :repeating(series, exceptions) => {
      var text = series.spelling()
      for day in exceptions { text.add("!{day_spelling(day)}") }
      text
    }
  }
}

pub type Code { pub readonly terms: List<Term> = [], pub readonly text: Text = "" }
  // The text, which is what a user gets, reads back as exactly these terms.
  claim notation.reads_as(@text, @terms)
  claim every at, term in @terms {
    every earlier in @terms[..at] { earlier.may_precede(term) }
  }
  claim every term in @terms { term.meets_at_both_ends() }

pub spec fn Code.stands_for(self, day: Day) -> Bool { @terms.any(term => term.stands_for(day)) }

// The old writer's length: eight digits for each date, with commas between them.
pub spec fn listed_size(count: Int) -> Int { max(9 * count - 1, 0) }

pub fn Code.of(dates: Dates, proposals: [Series]) -> Code {
  claim every day: Day { result.stands_for(day) == dates.days.has(day) }
  claim result.text.size <= listed_size(dates.days.size)

  wanted = Set.of(dates.days)
  var code = Code {}, unstated = copy wanted
  usable = proposals
    .filter(series => is_bounded_by_meetings(series, wanted))
    .sorted_by(series => series.first)
  for at, series in usable {
    invariant every term in code.terms {
      term is :repeating(earlier, _)
        and every later in usable[at..] { earlier.first <= later.first }
    }

    invariant every day: Day {
      wanted.has(day) == (code.stands_for(day) or unstated.has(day))
    }

    invariant code.cost() + date_cost * unstated.size <= date_cost * wanted.size

    days = series.days()
    term = Term.repeating(series, days.filter(day => not wanted.has(day)))
    newly_stated = days.filter(day => unstated.has(day))
    if term.spelling().size + 1 < date_cost * newly_stated.size {
      code.add(term)
      remove_each(edit unstated, newly_stated)
    }
  }

  code.add_singles(unstated.keys().sorted())
  code
}

fn is_bounded_by_meetings(series: Series, wanted: Set<Day>) -> Bool {
  wanted.has(series.first)
    and series.meets(series.first)
    and wanted.has(series.last)
    and series.meets(series.last)
}

// Unlike `Set.remove_all`, this doesn't visit the days that stay.
fn remove_each(edit set: Set<Day>, days: [Day]) {
  proved require days.all_distinct(day => day) and days.all(day => set.has(day))
  claim every day: Day { set.has(day) == ((old set).has(day) and not days.has(day)) }
  claim set.size == (old set).size - days.size

  for day in days { set.swap_remove(day) }
}

// Counts a comma after the last term too, so that every term adds the same way.
spec fn Code.cost(self) -> Int {
  if @terms.is_empty() { 0 } else { @text.size + 1 }
}

fn Code.add(edit self, term: Term) {
  proved require term.meets_at_both_ends(), every earlier in @terms { earlier.may_precede(term) }
  claim @terms == old @terms + [term]
  claim every day: Day {
    @stands_for(day) == ((old self).stands_for(day) or term.stands_for(day))
  }

  claim @cost() == (old self).cost() + term.spelling().size + 1

  if not @terms.is_empty() { @text.push(',') }
  @text.add(term.spelling())
  @terms.push(term)
}

fn Code.add_singles(edit self, days: [Day]) {
  proved require days.strictly_sorted((a, b) => a < b),
    every term in @terms { term is :repeating(_, _) }
  claim @terms == old @terms + days.map(day => Term.single(day))
  claim every day: Day {
    @stands_for(day) == ((old self).stands_for(day) or days.has(day))
  }

  claim @cost() == (old self).cost() + date_cost * days.size

  for day in days { @add(:single(day)) }
}
