import ./periods { Window }
import ./samples { Offset, dates_in, day_at }

// Returns the slots for the dates of some whole months, or none if there are none.
fn chosen_for(days: [Day], months: Window) -> List<Slot>? {
  var choice = SlotChoice(:month)
  for month in months.periods() {
    for day in month.start..month.start + month.length {
      if not choice.add(month, day, days.has(day)) { return none }
    }
  }

  chosen = choice.slots()
  expect choice.size() == chosen.sum(slot => slot.spelling().size)
  chosen
}

fn months_from(day: Day, count: Int) -> Window {
  first = Unit.month.period_of(day)
  Window { unit: :month, interval: 1, first, last: first + count - 1 }
}

fn spelled(code: Str, months: Int) -> Text {
  chosen = chosen_for(dates_in(code).days, months_from(day_at("2027-01-01"), months))
  chosen?.map(slot => slot.spelling()).join("") else "nothing"
}

expect spelled("20270131", 1) == "@L"
expect spelled("20270131,20270331", 3) == "@31"
expect spelled("20270129,20270226", 2) == "@Lf"
expect spelled("20270104,20270201,20270204", 2) == "@4@1m"
expect spelled("20270104,20270209", 2) == "nothing"

type MonthCount = Int where 1 <= it <= 6

test "whichever slots gave the dates, those that are chosen give the same, and are no longer" (
  from: Offset,
  count: MonthCount,
  drawn: List<u8>,
) {
  // A month's last days can be picked in the most ways, so they're also tried by themselves.
  months = months_from(day_at("2027-01-01") + from, count)
  among = each(slots_of(:month), copy parts_by_unit[Int(Unit.month)][3])
  given = Set.of(drawn.map(at => among[at % among.size])).keys()
  days = months.days(given)

  chosen = chosen_for(days, months) else panic("the given slots will do")
  expect months.days(chosen) == days
  expect chosen.sum(slot => slot.size()) <= given.sum(slot => slot.size())
}
