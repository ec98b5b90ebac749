// Builds a code from any series that are proposed. The code is exact, in order, no longer than a
// plain list and free of idle terms, however bad the proposals are.
import ./dates { Dates, Day }
import ./notation
import ./periods { days_of }
import ./price { date_cost }
import ./series { Series, day_spelling }

part proofs/code

// Whether two series of a code may give the same date. If they do, calling off that meeting takes
// an exception in each.
pub type Sharing = allowed | forbidden

pub type Term = single(Day) | repeating(Series, exceptions: List<Day>)

pub spec fn Term.stands_for(self, day: Day) -> Bool {
  match self {
    :single(only) => day == only
    :repeating(series, exceptions) => series.meets(day) and not exceptions.has(day)
  }
}

pub fn Term.gives(self, day: Day) -> Bool {
  claim result == @stands_for(day)

  if self is :repeating(series, exceptions) {
    series.meets(day) and not exceptions.has(day)
  } else {
    self == :single(day)
  }
}

// Series come first, by their first dates, and then single dates, in order.
spec fn Term.may_precede(self, later: Term) -> Bool {
  match (self, later) {
    (:repeating(a, _), :repeating(b, _)) => a.first <= b.first
    (:repeating(_, _), :single(_)) => true
    (:single(_), :repeating(_, _)) => false
    (:single(a), :single(b)) => a < b
  }
}

spec fn Term.meets_at_both_ends(self) -> Bool {
  if self is :repeating(series, _) {
    @stands_for(series.first) and @stands_for(series.last)
  } else {
    true
  }
}

fn Term.spelling(self) -> Text {
  claim notation.reads_as_term(result, self)
  claim result.size > 0 and not result.has(',')

  match self {
    :single(day) => day_spelling(day)
    :repeating(series, exceptions) => {
      var text = series.spelling()
      for day in exceptions { text.add("!{day_spelling(day)}") }
      text
    }
  }
}

pub type Code { pub readonly terms: List<Term> = [], pub readonly text: Text = "" }
  // The text, which is what a user gets, reads back as exactly these terms.
  claim notation.reads_as(@text, @terms)
  claim every at, term in @terms {
    every earlier in @terms[..at] { earlier.may_precede(term) }
  }
  claim every term in @terms { term.meets_at_both_ends() }

pub spec fn Code.stands_for(self, day: Day) -> Bool { @terms.any(term => term.stands_for(day)) }

pub spec fn Code.times_given(self, day: Day) -> Int { @terms.count(term => term.stands_for(day)) }

pub spec fn Code.shares_no_date(self) -> Bool {
  every day: Day { @times_given(day) <= 1 }
}

pub spec fn Code.is_plain_list(self) -> Bool { @terms.all(term => term is :single(_)) }

pub fn Code.series(self) -> List<Series> {
  @terms.filter_map(term => if term is :repeating(series, _) { series } else { none })
}

spec fn Code.term_texts(self) -> [[u8]] {
  if @terms.is_empty() { [] } else { @text.bytes.parts(',') }
}

spec fn Code.only_one_gives(self, at: Int, day: Day) -> Bool {
  every other, term in @terms { term.stands_for(day) == (other == at) }
}

// Says that each series is shorter than a list of the days that no other term gives, and that no
// other term gives a listed day.
pub spec fn Code.has_no_idle_term(self, days: [Day]) -> Bool {
  opaque
  every at, term in @terms {
    match term {
      :single(day) => @only_one_gives(at, day)
      :repeating(_, _) =>
        @term_texts()[at].size < listed_size(days.count(day => @only_one_gives(at, day)))
    }
  }
}

// The old writer's length: eight digits for each date, with commas between them.
pub spec fn listed_size(count: Int) -> Int { max(9 * count - 1, 0) }

// Where sharing is forbidden, a series has an exception for each date that an earlier one gives.
pub fn Code.of(dates: Dates, proposals: [Series], sharing: Sharing = :allowed) -> Code {
  claim every day: Day { result.stands_for(day) == dates.days.has(day) }
  claim result.text.size <= listed_size(dates.days.size)
  claim result.has_no_idle_term(dates.days)
  claim if proposals.is_empty() { result.is_plain_list() }
  claim if sharing is :forbidden { result.shares_no_date() }

  wanted = Set.of(dates.days)
  var code = Code {}, unstated = copy wanted
  offers = match sharing {
    :allowed => usable_offers(proposals, wanted)
    :forbidden => usable_offers(with_own_ends(proposals, wanted), wanted)
  }

  last_to_meet = last_offers(offers)
  spec var owned: [[Day]] = []
  for at, offer in offers {
    invariant every day: Day {
      wanted.has(day) == (code.stands_for(day) or unstated.has(day))
    }

    invariant every day in unstated { not code.stands_for(day) }
    invariant code.cost() + date_cost * unstated.size <= date_cost * wanted.size
    invariant code.has_only_series_before(offers[at..])
    invariant code.is_paid_for_by(owned) and are_settled(owned, last_to_meet, at)
    invariant if sharing is :forbidden { code.shares_no_date() }

    available = if sharing is :allowed { wanted } else { unstated }
    if not is_bounded_by_meetings(offer.series, available) { continue }
    term = offer.term(available)
    newly_stated = offer.days.filter(day => unstated.has(day))

    // A series is paid for only by the days that no other gives. Leaving one out can only add to
    // the others' own days, so those that were kept still pay.
    own = newly_stated.filter(day => last_to_meet.get(day) == at)
    if term.spelling().size + 1 < date_cost * own.size {
      spec before = code
      code.add(term)
      proof filter_stays_sorted(newly_stated, day => last_to_meet.get(day) == at)
      proof one_more_paid_for(before, code, term, owned, own, last_to_meet, at)
      spec owned = owned + [own]
      remove_each(edit unstated, newly_stated)
    }
  }

  singles = unstated.keys().sorted()
  spec with_series = code
  code.add_singles(singles)
  proof none_is_idle(with_series, code, owned, singles, dates.days)
  code
}

// A series with its days, which are slow to work out.
type Offer { series: Series, days: List<Day> }
  claim every day: Day { @days.has(day) == @series.meets(day) }
  claim @days.strictly_sorted((a, b) => a < b)

fn Offer.term(self, wanted: Set<Day>) -> Term {
  claim result is :repeating(series, _) and series == @series
  claim every day: Day {
    result.stands_for(day) == (@days.has(day) and wanted.has(day))
  }

  Term.repeating(@series, @days.filter(day => not wanted.has(day)))
}

// Returns the proposals that begin and end on a meeting, by their first dates.
fn usable_offers(proposals: [Series], wanted: Set<Day>) -> List<Offer> {
  claim every offer in result { is_bounded_by_meetings(offer.series, wanted) }
  claim every at, offer in result {
    every later in result[at..] { offer.series.first <= later.series.first }
  }

  proposals
    .filter(series => is_bounded_by_meetings(series, wanted))
    .sorted_by(series => series.first)
    .map(series => Offer { series, days: series.days() })
}

// Cuts each series back until it begins and ends on dates that no other meets on. That saves an
// exception for each shared date that's cut off, and no series needs one for its first or last.
fn with_own_ends(proposals: [Series], wanted: Set<Day>) -> List<Series> {
  var series_meeting = Map<Day, Int>(), trimmed = List<Series>()
  for day in proposals.flat_map(series => days_of(series)) { series_meeting.increment(day) }
  for series in proposals {
    var lost = days_of(series)
    if lost.filter(day => wanted.has(day) and series_meeting.get(day) == 1) is [first, .., last] {
      trimmed.push(Series { ..series, first, last })
      lost.retain(day => day < first or day > last)
    }

    for day in lost { series_meeting.get_or_insert(day, 0) -= 1 }
  }

  trimmed
}

fn is_bounded_by_meetings(series: Series, wanted: Set<Day>) -> Bool {
  [series.first, series.last].all(day => wanted.has(day) and series.meets(day))
}

// For each day, returns the position of the last offer that meets on it.
fn last_offers(offers: [Offer]) -> Map<Day, Size> {
  claim every at, offer in offers {
    every day in offer.days { result.get(day) is some(last) and at <= last }
  }

  claim every day, last in result { last < offers.size and offers[last].days.has(day) }

  var latest = Map<Day, Size>()
  for at, offer in offers {
    for day in offer.days { latest[day] = at }
  }

  latest
}

// Unlike `Set.remove_all`, this doesn't visit the days that stay.
pub fn remove_each(edit set: Set<Day>, days: [Day]) {
  proved require days.all_distinct(day => day) and days.all(day => set.has(day))
  claim every day: Day { set.has(day) == ((old set).has(day) and not days.has(day)) }
  claim set.size == (old set).size - days.size

  for day in days { set.swap_remove(day) }
}

// Counts a comma after the last term too, so that every term adds the same way.
spec fn Code.cost(self) -> Int {
  if @terms.is_empty() { 0 } else { @text.size + 1 }
}

fn Code.add(edit self, term: Term) {
  proved require term.meets_at_both_ends(), every earlier in @terms { earlier.may_precede(term) }
  claim @terms == old @terms + [term]
  claim @term_texts() == (old self).term_texts() + [term.spelling().bytes]
  claim every day: Day {
    @stands_for(day) == ((old self).stands_for(day) or term.stands_for(day))
  }

  claim @cost() == (old self).cost() + term.spelling().size + 1

  if not @terms.is_empty() { @text.push(',') }
  @text.add(term.spelling())
  @terms.push(term)
}

fn Code.add_singles(edit self, days: [Day]) {
  proved require days.strictly_sorted((a, b) => a < b),
    every term in @terms { term is :repeating(_, _) }
  claim @terms == old @terms + days.map(day => Term.single(day))
  claim (old self).term_texts().is_prefix_of(@term_texts())
  claim every day: Day {
    @stands_for(day) == ((old self).stands_for(day) or days.has(day))
  }

  claim every day: Day {
    @times_given(day) == (old self).times_given(day) + Int(days.has(day))
  }

  claim @cost() == (old self).cost() + date_cost * days.size

  for day in days { @add(:single(day)) }
}
