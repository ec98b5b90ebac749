// What the parts of a code cost, in characters. Each term is priced with a comma after it, even the
// last, so that a code costs the sum of its terms, in any order.
import ./series { Interval, Pattern, Unit, interval_spelling }

// A date takes eight digits and a separator, whether it's listed or is an exception.
pub const date_cost = 9

// The most that a code may cost in a field. The comma after its last term is never written.
pub fn room_in(width: Int) -> Int { width + 1 }

// The cost of a series before its exceptions.
pub fn series_cost(pattern: Pattern) -> Int {
  series_cost_of_parts(pattern.unit, pattern.interval, pattern.slots.sum(slot => slot.size()))
}

// Two dates, with a dash and a comma, and the pattern. Its slots take `slots_size` characters.
pub fn series_cost_of_parts(unit: Unit, interval: Interval, slots_size: Int) -> Int {
  2 * date_cost + unit.letter.size + interval_spelling(interval).size + slots_size
}

// No series costs less than a daily one, which spells no interval and no slots.
pub const least_series_cost = series_cost_of_parts(:day, 1, 0)
