// Splits dates among codes that each fit a field, going by any drafts that are proposed. Each date
// is booked once, in no more codes than the old writer needs, however bad the drafts are.
import ./code { Code, Sharing, listed_size, remove_each }
import ./dates { Dates, Day }
import ./field { Capacity, Width, dates_that_fit }
import ./series { Series }

// What's proposed for one field: its dates, in any order, and the series to state them with.
pub data Draft { days: List<Day> = [], series: List<Series> = [] }

// A code, with the dates that it's for.
pub type Booking { pub readonly dates: Dates, pub readonly code: Code }
  claim every day: Day { @code.stands_for(day) == @dates.days.has(day) }
  claim @code.text.size <= listed_size(@dates.days.size)
  claim @code.has_no_idle_term(@dates.days)

pub fn Booking.new(take dates: Dates, take code: Code) -> Booking {
  proved require every day: Day { code.stands_for(day) == dates.days.has(day) }
  proved require code.text.size <= listed_size(dates.days.size), code.has_no_idle_term(dates.days)

  Booking { dates, code }
}

fn Booking.of(days: [Day], proposals: [Series], sharing: Sharing) -> Booking {
  claim every day: Day { result.dates.days.has(day) == days.has(day) }
  claim if proposals.is_empty() { result.code.is_plain_list() }
  claim if sharing is :forbidden { result.code.shares_no_date() }

  dates = Dates.of(days)
  code = Code.of(dates, proposals, sharing)
  Booking(dates, code)
}

fn Booking.listing(days: [Day]) -> Booking { Booking.of(days, [], :forbidden) }

pub fn Booking.shares_a_date(self) -> Bool {
  claim result == not @code.shares_no_date()

  @dates.days.any(day => @code.terms.count(term => term.gives(day)) > 1)
}

fn Booking.fits(self, width: Width) -> Bool { @dates.days.size > 0 and @code.text.size <= width }

spec fn Booking.first_day(self) -> Int { @dates.days.first() else 0 }

pub spec fn times_booked(bookings: [Booking], day: Day) -> Int {
  bookings.count(booking => booking.code.stands_for(day))
}

pub spec fn all_fit(bookings: [Booking], width: Int) -> Bool {
  every booking in bookings {
    booking.dates.days.size > 0 and 0 < booking.code.text.size <= width
  }
}

// A cancellation shortens a code that only lists dates, so only one with a series needs the room.
pub spec fn series_leave_room(bookings: [Booking], capacity: Capacity) -> Bool {
  every booking in bookings {
    booking.code.text.size + capacity.spare <= capacity.width or booking.code.is_plain_list()
  }
}

pub spec fn none_shares_a_date(bookings: [Booking]) -> Bool {
  every booking in bookings { booking.code.shares_no_date() }
}

// Says that no two codes would fit in one field with a comma between them.
pub spec fn no_two_fit(bookings: [Booking], width: Int) -> Bool {
  every at, booking in bookings {
    every earlier in bookings[..at] { earlier.code.text.size + 1 + booking.code.text.size > width }
  }
}

pub spec fn are_in_order(bookings: [Booking]) -> Bool {
  every at, booking in bookings {
    every earlier in bookings[..at] { earlier.first_day() <= booking.first_day() }
  }
}

// Returns bookings that all leave the spare room, in the order of their earliest dates.
pub fn split(dates: Dates, capacity: Capacity, drafts: [Draft]) -> List<Booking> {
  claim every day: Day { times_booked(result, day) == Int(dates.days.has(day)) }
  claim all_fit(result, capacity.usable())
  claim result.size <= dates.days.size.ceil_div(dates_that_fit(capacity.usable()))
  claim no_two_fit(result, capacity.usable())
  claim are_in_order(result)
  claim if capacity.spare > 0 { none_shares_a_date(result) }

  width = capacity.usable()
  var bookings = from_drafts(dates, capacity, drafts)
  if bookings.size > dates.days.size.ceil_div(dates_that_fit(width)) {
    bookings = listed(dates.days, width)
  }

  join_short_ones(edit bookings, capacity)
  bookings.sort_by(booking => booking.dates.days[0])
  bookings
}

// Codes that all leave the spare room can be more than the old writer needs, since it leaves none.
// If so, this lists the dates of the emptier ones again, and fills fields until they're few enough.
pub fn relist_if_too_many(
  take roomy: List<Booking>,
  dates: Dates,
  capacity: Capacity,
) -> List<Booking> {
  proved require all_fit(roomy, capacity.usable()),
    no_two_fit(roomy, capacity.usable()),
    are_in_order(roomy)
  proved require every day: Day { times_booked(roomy, day) == Int(dates.days.has(day)) }
  claim every day: Day { times_booked(result, day) == Int(dates.days.has(day)) }
  claim all_fit(result, capacity.width) and series_leave_room(result, capacity)
  claim result.size <= dates.days.size.ceil_div(dates_that_fit(capacity.width))
  claim no_two_fit(result, capacity.usable())
  claim are_in_order(result)
  claim if capacity.spare > 0 and none_shares_a_date(old roomy) { none_shares_a_date(result) }
  claim if (old roomy).size <= dates.days.size.ceil_div(dates_that_fit(capacity.width)) {
    identical(result, old roomy)
  }

  per_field = dates_that_fit(capacity.width)
  most = dates.days.size.ceil_div(per_field)
  if roomy.size <= most { return roomy }

  var bookings = List<Booking>(), unbooked = Set.of(dates.days)
  for at, booking in roomy {
    invariant every day: Day {
      times_booked(bookings, day) + Int(unbooked.has(day)) == Int(dates.days.has(day))
    }

    invariant every day: Day {
      times_booked(bookings, day) <= times_booked(roomy[..at], day)
    }

    invariant all_fit(bookings, capacity.usable())
    invariant if none_shares_a_date(roomy) { none_shares_a_date(bookings) }
    invariant bookings.size * per_field + unbooked.size <= dates.days.size

    if booking.dates.days.size >= per_field {
      remove_each(edit unbooked, booking.dates.days)
      bookings.push(booking)
    }
  }

  bookings.append(listed_within(unbooked.keys().sorted(), capacity, most - bookings.size))
  join_short_ones(edit bookings, capacity)
  bookings.sort_by(booking => booking.dates.days[0])
  bookings
}

// Gives each date to the first draft that has it and fits, and lists the dates that are left.
fn from_drafts(dates: Dates, capacity: Capacity, drafts: [Draft]) -> List<Booking> {
  claim every day: Day { times_booked(result, day) == Int(dates.days.has(day)) }
  claim all_fit(result, capacity.usable())
  claim if capacity.spare > 0 { none_shares_a_date(result) }

  width = capacity.usable()
  var bookings = List<Booking>(), unbooked = Set.of(dates.days)
  for draft in drafts {
    invariant every day: Day {
      times_booked(bookings, day) + Int(unbooked.has(day)) == Int(dates.days.has(day))
    }

    invariant all_fit(bookings, width)

    days = draft.days.filter(day => unbooked.has(day))
    booking = Booking.of(days, draft.series, capacity.sharing())
    if booking.fits(width) {
      remove_each(edit unbooked, booking.dates.days)
      bookings.push(booking)
    }
  }

  bookings + listed(unbooked.keys().sorted(), width)
}

fn listed(days: [Day], width: Width) -> List<Booking> {
  proved require days.strictly_sorted((a, b) => a < b)
  claim every day: Day { times_booked(result, day) == Int(days.has(day)) }
  claim all_fit(result, width) and none_shares_a_date(result)
  claim result.size == days.size.ceil_div(dates_that_fit(width))

  per_field = dates_that_fit(width)
  var bookings = List<Booking>(), done = 0
  while done < days.size {
    invariant 0 <= done <= days.size and bookings.size == done.ceil_div(per_field)
    invariant done == days.size or done == bookings.size * per_field

    // The days that are done are booked once each, and no others are.
    invariant every day: Day { times_booked(bookings, day) == Int(days[..done].has(day)) }

    end = min(done + per_field, days.size)
    bookings.push(Booking.listing(days[done..end]))
    done = end
  }

  bookings
}

// Lists days in at most `most` codes, of which as few as possible use the spare room.
fn listed_within(days: [Day], capacity: Capacity, most: Int) -> List<Booking> {
  proved require days.strictly_sorted((a, b) => a < b)
  proved require days.size <= most * dates_that_fit(capacity.width)
  claim every day: Day { times_booked(result, day) == Int(days.has(day)) }
  claim all_fit(result, capacity.width) and series_leave_room(result, capacity)
  claim none_shares_a_date(result)
  claim result.size <= most

  var filled = List<Booking>(), done = 0
  while filled.size + (days.size - done).ceil_div(dates_that_fit(capacity.usable())) > most {
    invariant 0 <= done <= days.size
    invariant days.size - done <= (most - filled.size) * dates_that_fit(capacity.width)
    invariant every day: Day { times_booked(filled, day) == Int(days[..done].has(day)) }
    invariant all_fit(filled, capacity.width) and series_leave_room(filled, capacity)

    end = min(done + dates_that_fit(capacity.width), days.size)
    filled.push(Booking.listing(days[done..end]))
    done = end
  }

  filled + listed(days[done..], capacity.usable())
}

// Joins the two shortest codes, for as long as they'd leave the spare room with a comma between
// them.
fn join_short_ones(edit bookings: List<Booking>, capacity: Capacity) {
  proved require all_fit(bookings, capacity.width), series_leave_room(bookings, capacity)
  proved require every day: Day { times_booked(bookings, day) <= 1 }
  claim every day: Day {
    times_booked(bookings, day) == times_booked(old bookings, day)
  }

  claim all_fit(bookings, capacity.width) and series_leave_room(bookings, capacity)
  claim if all_fit(old bookings, capacity.usable()) { all_fit(bookings, capacity.usable()) }
  claim no_two_fit(bookings, capacity.usable())
  claim bookings.size <= (old bookings).size
  claim if capacity.spare > 0 and none_shares_a_date(old bookings) { none_shares_a_date(bookings) }

  width = capacity.usable()
  while bookings.size > 1 {
    bookings.sort_by(booking => -booking.code.text.size)
    a = bookings[bookings.size - 1]
    b = bookings[bookings.size - 2]
    if a.code.text.size + 1 + b.code.text.size > width { return }

    // The joined code is written afresh, since one's dates may be the other's exceptions.
    proposals = a.code.series() + b.code.series()
    joined = Booking.of(a.dates.days + b.dates.days, proposals, capacity.sharing())
    if not joined.fits(width) { panic("joining two codes adds no more than a comma") }
    bookings.truncate(bookings.size - 2)
    bookings.push(joined)
  }
}
