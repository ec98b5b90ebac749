// The new writer, which uses no ports.
import ./arrangement
import ./booking {
  Booking, all_fit, are_in_order, no_two_fit, none_shares_a_date, series_leave_room, times_booked,
}
import ./code { Code, listed_size }
import ./dates { Dates, Day }
import ./field { Capacity, dates_that_fit }
import ./search

pub fn write(listed: [Day]) -> Code {
  // No meeting is added, and none is lost.
  claim every day: Day { result.stands_for(day) == listed.has(day) }
  claim result.text.size <= listed_size(Dates.of(listed).days.size)
  claim result.has_no_idle_term(Dates.of(listed).days)

  dates = Dates.of(listed)
  Code.of(dates, search.propose(dates))
}

// Returns one booking for each field, or just one if there's no width.
pub fn write_fields(listed: [Day], capacity: Capacity?) -> List<Booking> {
  // No meeting is added or lost, and the room is never booked twice.
  claim every day: Day { times_booked(result, day) == Int(listed.has(day)) }
  claim if capacity is some(limit) {
    every each in result { each.code.text.size <= limit.width }
  }

  // With 9 to spare an exception always fits, so a cancellation never means booking again.
  claim if capacity is some(limit) { series_leave_room(result, limit) }

  // With a spare, a meeting that's taken out of one term is gone, since no other term gives it.
  claim if capacity is some(limit) and limit.spare > 0 {
    every each in result { each.code.shares_no_date() }
  }

  // A code that leaves the room is left as it is, unless there's a spare and it shares a date.
  claim if write(listed) returns whole {
    if capacity is some(limit)
        and (whole.text.size + limit.spare > limit.width
          or (limit.spare > 0 and not whole.shares_no_date())) {
      all_fit(result, limit.width)
        and no_two_fit(result, limit.width - limit.spare)
        and are_in_order(result)
    } else {
      result.size == 1 and result[0].code.text == whole.text
    }
  }

  // The old writer's fields, which hold as many dates as fit, would be no fewer.
  claim if capacity is some(limit) and not listed.is_empty() {
    result.size <= Dates.of(listed).days.size.ceil_div(dates_that_fit(limit.width))
  }

  dates = Dates.of(listed)
  whole = Booking(dates, write(listed))
  limit = capacity else return [whole]
  if dates.days.is_empty() { return [whole] }  // The empty code suits any field.

  // The width: a code that's too long is split, as it would be for a narrower field with no spare.
  var bookings: List<Booking> = if whole.code.text.size <= limit.usable() {
    [copy whole]
  } else {
    split(whole, limit.without_spare())
  }

  // The spare: one exception has to call off a meeting, so no code may give a date twice. Splitting
  // by that rule can find other codes, so it's only done where these break it, even if that means a
  // second split. Wherever they keep it, a spare gives just the codes of the narrower field.
  if shares_a_forbidden_date(bookings, limit) { bookings = split(whole, limit) }

  // The count: leaving the spare room must never take more codes than the old writer needs.
  booking.relist_if_too_many(bookings, dates, limit)
}

fn split(whole: Booking, capacity: Capacity) -> List<Booking> {
  drafts = arrangement.propose(whole.dates, capacity, whole.code.series())
  booking.split(whole.dates, capacity, drafts)
}

// Says whether two terms of some code give the same date, though the capacity forbids it.
fn shares_a_forbidden_date(bookings: [Booking], capacity: Capacity) -> Bool {
  claim result == (capacity.spare > 0 and not none_shares_a_date(bookings))

  capacity.sharing() is :forbidden and bookings.any(each => each.shares_a_date())
}

// Spare room gives the codes of a field that's so much narrower, unless one of them shares a date,
// or they'd be more than the old writer needs.
pub proof fn spare_narrows_the_field(listed: [Day], limit: Capacity) {
  claim if write_fields(listed, limit) returns spared
      and write_fields(listed, Capacity { width: limit.width - limit.spare }) returns narrow
      and none_shares_a_date(narrow)
      and narrow.size <= Dates.of(listed).days.size.ceil_div(dates_that_fit(limit.width)) {
    spared.map(each => each.code.text) == narrow.map(each => each.code.text)
  }
}

// Neither the order of the dates nor their repeats make any difference, with a width or without.
pub proof fn order_is_ignored_at_any_width(a: [Day], b: [Day], capacity: Capacity?) {
  require every day: Day { a.has(day) == b.has(day) }
  claim if write_fields(a, capacity) returns first and write_fields(b, capacity) returns second {
    first.map(each => each.code.text) == second.map(each => each.code.text)
  }

  same_members_sorted(Dates.of(a).days, Dates.of(b).days, (x, y) => x < y)
}

pub proof fn two_dates_are_listed(a: Day, b: Day) {
  claim if write([a, b]) returns code { code.terms.all(term => term is :single(_)) }
}
