// The new writer, which uses no ports.
import ./arrangement
import ./booking
import ./code { Code, listed_size }
import ./dates { Dates, Day }
import ./field { Width }
import ./search

pub fn write(listed: [Day]) -> Code {
  // No meeting is added, and none is lost.
  claim every day: Day { result.stands_for(day) == listed.has(day) }
  claim result.text.size <= listed_size(Dates.of(listed).days.size)
  claim result.has_no_idle_term(Dates.of(listed).days)

  dates = Dates.of(listed)
  Code.of(dates, search.propose(dates))
}

// Returns one code if that fits, or if there's no width, and otherwise one for each field.
pub fn write_fields(listed: [Day], width: Width?) -> List<Code> {
  whole = write(listed)
  if width is some(most) and whole.text.size > most {
    dates = Dates.of(listed)
    booking.split(dates, most, arrangement.propose(dates, most, whole.series()))
  } else {
    [whole]
  }
}

// Neither the order of the dates nor their repeats make any difference to the code.
pub proof fn order_is_ignored(a: [Day], b: [Day]) {
  require every day: Day { a.has(day) == b.has(day) }
  claim if write(a) returns first and write(b) returns second { first.text == second.text }

  same_members_sorted(Dates.of(a).days, Dates.of(b).days, (x, y) => x < y)
}

pub proof fn two_dates_are_listed(a: Day, b: Day) {
  claim if write([a, b]) returns code { code.terms.all(term => term is :single(_)) }
}
