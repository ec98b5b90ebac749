// The new writer, which uses no ports.
import ./arrangement
import ./booking { Booking, all_fit, are_in_order, no_two_fit, times_booked }
import ./code { Code, listed_size }
import ./dates { Dates, Day }
import ./field { Width, dates_that_fit }
import ./search

pub fn write(listed: [Day]) -> Code {
  // No meeting is added, and none is lost.
  claim every day: Day { result.stands_for(day) == listed.has(day) }
  claim result.text.size <= listed_size(Dates.of(listed).days.size)
  claim result.has_no_idle_term(Dates.of(listed).days)

  dates = Dates.of(listed)
  Code.of(dates, search.propose(dates))
}

// Returns one booking if its code fits, or if there's no width, and otherwise one for each field.
pub fn write_fields(listed: [Day], width: Width?) -> List<Booking> {
  // No meeting is added or lost, and the room is never booked twice.
  claim every day: Day { times_booked(result, day) == Int(listed.has(day)) }
  claim if width is some(most) {
    every each in result { each.code.text.size <= most }
  }

  // A code that fits is left as it is.
  claim if write(listed) returns whole {
    if width is some(most) and whole.text.size > most {
      all_fit(result, most) and no_two_fit(result, most) and are_in_order(result)
    } else {
      result.size == 1 and result[0].code.text == whole.text
    }
  }

  // The old writer's fields, which hold as many dates as fit, would be no fewer.
  claim if width is some(most) and not listed.is_empty() {
    result.size <= Dates.of(listed).days.size.ceil_div(dates_that_fit(most))
  }

  dates = Dates.of(listed)
  whole = write(listed)
  if width is some(most) and whole.text.size > most {
    booking.split(dates, most, arrangement.propose(dates, most, whole.series()))
  } else {
    [Booking(dates, whole)]
  }
}

// Neither the order of the dates nor their repeats make any difference to the code.
pub proof fn order_is_ignored(a: [Day], b: [Day]) {
  require every day: Day { a.has(day) == b.has(day) }
  claim if write(a) returns first and write(b) returns second { first.text == second.text }

  same_members_sorted(Dates.of(a).days, Dates.of(b).days, (x, y) => x < y)
}

pub proof fn order_is_ignored_at_any_width(a: [Day], b: [Day], width: Width?) {
  require every day: Day { a.has(day) == b.has(day) }
  claim if write_fields(a, width) returns first and write_fields(b, width) returns second {
    first.map(each => each.code.text) == second.map(each => each.code.text)
  }

  same_members_sorted(Dates.of(a).days, Dates.of(b).days, (x, y) => x < y)
}

pub proof fn two_dates_are_listed(a: Day, b: Day) {
  claim if write([a, b]) returns code { code.terms.all(term => term is :single(_)) }
}
