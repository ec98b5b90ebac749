// Tests what the writer makes of a rota, which is on for some days, weeks or months and then off.
import ./samples { Era, Offset, Sketch, day_at, start_of_later }
import ./series { Pattern, Series, Weekday }
import ./writing { rewritten, split_up }

// Returns a series for each of the `on` periods of a cycle. The rota begins with the period that
// holds `from`, and lasts for `length` periods in all.
fn rota_terms(slots: [Slot], from: Day, on: Int, off: Int, length: Int) -> List<Text> {
  unit = slots[0].unit()
  pattern = Pattern { unit, interval: on + off, slots }
  last = start_of_later(unit, from, length) - 1
  List.filled_by(on, at => {
    Series { first: start_of_later(unit, from, at), last, pattern }.spelling()
  })
}

test "four weeks on and one off doesn't need exceptions for each week off" {
  code = "20270104-20291128W5mw,20270111-20291205W5mw,20270118-20291212W5mw,20270125-20291219W5mw"
  expect rewritten(code).size <= code.size
}

type PeriodsOn = Int where 2 <= it <= 20
type PeriodsOff = Int where 1 <= it <= 10

// Over a few cycles it can be as short to state the breaks, so this takes enough to tell.
const cycles = 40

// Checks the code of a rota that begins where the sketch does, and has its slots.
fn expect_rota_found(sketch: Sketch, on: PeriodsOn, off: PeriodsOff) {
  series = sketch.series(:present)
  code = rota_terms(series.pattern.slots, series.first, on, off, cycles * (on + off)).join(",")
  expect rewritten(code).size <= code.size
}

// A rota's series overlap, so they aren't seasons, and the search doesn't try every way to pick
// their days with several positions in the month.
test "a rota takes no more than a series for each period of its cycle that has meetings" (
  sketch: Sketch,
  on: PeriodsOn,
  off: PeriodsOff,
) {
  expect_rota_found(sketch.with_one_position(), on, off)
}

test "a monthly rota is found though some months lack its position, or its dates have others too" {
  (slot, on, off) = each(
    (Slot.last_day, 6, 1),
    (Slot.last_day, 12, 1),
    (Slot.day_of_month(29), 14, 2),
    (Slot.nth_weekday(5, 0), 5, 2),
  )
  expect_rota_found(
    Sketch { from: each(0, 31, 425), to: 800, interval: 1, slot, more: [] },
    on,
    off,
  )
}

test "twelve days on and twelve off for a year takes six codes, of two series each" {
  terms = rota_terms([:whole_day], day_at("2027-03-07"), on: 12, off: 12, length: 366)
  expect split_up(terms.join(","), 41).size <= 6
}

type LongTurn = Int where 6 <= it <= 14
type ExtraCycles = Int where 1 <= it <= 5
type SeriesPerCode = Int where 1 <= it <= 3

// It has only a few more cycles than a turn has periods, so a series for each turn is nearly as
// short.
test "a rota takes no more codes than a series for each period of its cycle that has meetings" (
  from: Offset,
  weekday: Weekday,
  on: LongTurn,
  off: LongTurn,
  extra: ExtraCycles,
  per_code: SeriesPerCode,
) {
  slot = each(Slot.whole_day, Slot.weekday(weekday))
  terms = rota_terms([slot], Era.present.day(from), on, off, (on + extra) * (on + off))
  width = terms[..per_code].join(",").size
  expect split_up(terms.join(","), width).size <= on.ceil_div(per_code)
}
