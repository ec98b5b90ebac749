// Why no term of a code is idle. Each series that's kept has days of its own, which pay for it, and
// no term that's added after it gives one of them.
part of code

// `owned` has, for each term, enough days that it alone gives.
spec fn Code.is_paid_for_by(self, owned: [[Day]]) -> Bool {
  opaque
  owned.size == @terms.size and @term_texts().size == @terms.size and every at, days in owned {
    days.strictly_sorted((a, b) => a < b)
      and @term_texts()[at].size < listed_size(days.size)
      and every day in days { @only_one_gives(at, day) }
  }
}

// Says that no offer from `at` on meets on an owned day.
spec fn are_settled(owned: [[Day]], last_to_meet: Map<Day, Size>, at: Int) -> Bool {
  every days in owned {
    every day in days { last_to_meet.get(day) is some(last) and last < at }
  }
}

spec fn Code.has_only_series_before(self, offers: [Offer]) -> Bool {
  every term in @terms {
    term is :repeating(series, _) and every later in offers { series.first <= later.series.first }
  }
}

proof fn one_more_paid_for(
  before: Code,
  after: Code,
  term: Term,
  owned: [[Day]],
  own: [Day],
  last_to_meet: Map<Day, Size>,
  at: Int,
) {
  require before.is_paid_for_by(owned), are_settled(owned, last_to_meet, at)
  require every day: Day {
    if term.stands_for(day) { last_to_meet.get(day) is some(last) and at <= last }
  }

  require after.terms == before.terms + [term]
  require after.term_texts().size == after.terms.size,
    before.term_texts().is_prefix_of(after.term_texts())
  require after.term_texts()[before.terms.size].size < listed_size(own.size)
  require own.strictly_sorted((a, b) => a < b)
  require every day in own { term.stands_for(day) and not before.stands_for(day) }
  claim after.is_paid_for_by(owned + [own])
}

proof fn none_is_idle(before: Code, after: Code, owned: [[Day]], singles: [Day], days: [Day]) {
  require before.is_paid_for_by(owned), every term in before.terms { term is :repeating(_, _) }
  require after.terms == before.terms + singles.map(day => Term.single(day))
  require before.term_texts().is_prefix_of(after.term_texts())
  require singles.strictly_sorted((a, b) => a < b),
    every day in singles { not before.stands_for(day) }
  require days.strictly_sorted((a, b) => a < b),
    every day: Day { not before.stands_for(day) or days.has(day) }
  claim after.has_no_idle_term(days)

  prove every at, own in owned { own.size <= days.count(day => after.only_one_gives(at, day)) } by {
    counts_at_least(own, days, day => after.only_one_gives(at, day))
  }
}

proof fn counts_at_least(few: [Day], many: [Day], passes: fn(Day) -> Bool) {
  require few.strictly_sorted((a, b) => a < b), many.strictly_sorted((a, b) => a < b)
  require every day in few { many.has(day) and passes(day) }
  claim few.size <= many.count(passes)
  decreases many.size

  if few.size > 0 {
    rest = many[..many.size - 1]
    if few[few.size - 1] == many[many.size - 1] {
      counts_at_least(few[..few.size - 1], rest, passes)
    } else {
      counts_at_least(few, rest, passes)
    }
  }
}

proof fn filter_stays_sorted(days: [Day], passes: fn(Day) -> Bool) {
  require days.strictly_sorted((a, b) => a < b)
  claim days.filter(passes).strictly_sorted((a, b) => a < b)
}
