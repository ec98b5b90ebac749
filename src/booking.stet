// Splits dates among codes that each fit a field, going by any drafts that are proposed. Each date
// is booked once, in no more codes than the old writer needs, however bad the drafts are.
import ./code { Code, listed_size, remove_each }
import ./dates { Dates, Day }
import ./field { Width, dates_that_fit }
import ./series { Series }

// What's proposed for one field: its dates, in any order, and the series to state them with.
pub data Draft { days: List<Day> = [], series: List<Series> = [] }

// A code, with the dates that it's for.
pub type Booking { pub readonly dates: Dates, pub readonly code: Code }
  claim every day: Day { @code.stands_for(day) == @dates.days.has(day) }
  claim @code.text.size <= listed_size(@dates.days.size)
  claim @code.has_no_idle_term(@dates.days)

fn Booking.of(days: [Day], proposals: [Series]) -> Booking {
  dates = Dates.of(days)
  code = Code.of(dates, proposals)
  Booking { dates, code }
}

fn Booking.fits(self, width: Width) -> Bool { @dates.days.size > 0 and @code.text.size <= width }

// Returns the codes in the order of their earliest dates.
pub fn split(dates: Dates, width: Width, drafts: [Draft]) -> List<Code> {
  var bookings = from_drafts(dates, width, drafts)
  if bookings.size > dates.days.size.ceil_div(dates_that_fit(width)) {
    bookings = listed(dates.days, width)
  }

  join_short_ones(edit bookings, width)
  bookings.sort_by(booking => booking.dates.days[0])
  bookings.map(booking => booking.code)
}

// Gives each date to the first draft that has it and fits, and lists the dates that are left.
fn from_drafts(dates: Dates, width: Width, drafts: [Draft]) -> List<Booking> {
  var bookings = List<Booking>(), unbooked = Set.of(dates.days)
  for draft in drafts {
    booking = Booking.of(draft.days.filter(day => unbooked.has(day)), draft.series)
    if booking.fits(width) {
      remove_each(edit unbooked, booking.dates.days)
      bookings.push(booking)
    }
  }

  bookings + listed(unbooked.keys().sorted(), width)
}

fn listed(days: [Day], width: Width) -> List<Booking> {
  days.chunks(dates_that_fit(width)).map(chunk => Booking.of(chunk, []))
}

// Joins the two shortest codes, for as long as they'd fit with a comma between them.
fn join_short_ones(edit bookings: List<Booking>, width: Width) {
  while bookings.size > 1 {
    bookings.sort_by(booking => -booking.code.text.size)
    a = bookings[bookings.size - 1]
    b = bookings[bookings.size - 2]
    if a.code.text.size + 1 + b.code.text.size > width { return }

    // The joined code is written afresh, since one's dates may be the other's exceptions.
    joined = Booking.of(a.dates.days + b.dates.days, a.code.series() + b.code.series())
    if not joined.fits(width) { panic("joining two codes adds no more than a comma") }
    bookings.truncate(bookings.size - 2)
    bookings.push(joined)
  }
}
