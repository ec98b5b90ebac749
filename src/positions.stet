// Chooses the positions in the month, such as @15 or @Lf, that pay for themselves in some months.
import ./dates { Day }
import ./periods { Period }
import ./series { Slot, first_monday, slots_of, weekday_of }

const month_slots = slots_of(:month)

// Where a slot falls in a month, counting from 0, or `lacking` if the month has no such day.
type Place = u8 where it <= lacking
const lacking = 31

// A month's length and its first weekday, which are all that a slot's place depends on.
const shapes = 4 * 7
type Shape = Int where 0 <= it < shapes

// The search spends most of its time on months, so each slot's places are worked out beforehand.
const places_by_slot: List<[Place; shapes]> = month_slots.map(slot => {
  var places: [Place; shapes] = [lacking; shapes]
  for shape in 0..shapes {
    month = Period { start: Day(first_monday + shape % 7), length: 28 + shape / 7 }
    if month.day_at(slot) is some(day) { places[shape] = Place(day - month.start) }
  }

  places
})

// For each place in a month, what its day is worth, and how many of the paying slots pick it.
type Month { shape: Shape, worths: [i8; 32], picks: [u8; 32] = [0; 32] }

fn Month.of(period: Period, worth: fn(Day) -> Int) -> Month {
  var worths = [i8(0); 32]
  for place in 0..period.length { worths[place] = i8(worth(Day(period.start + place))) }
  Month { shape: Shape(7 * (period.length - 28) + weekday_of(period.start)), worths }
}

// Two of a month's slots can pick the same day, as the 4th Friday and the last often do. This drops
// each slot that isn't paid for by the days that it alone picks. It begins with those that need the
// most exceptions, and among equals, with those that are worth the least.
pub fn paying(periods: [Period], worth: fn(Day) -> Int) -> List<Slot> {
  var months = periods.map(period => Month.of(period, worth)), order = List<(Int, Int, Int)>()
  for at, places in places_by_slot {
    var exceptions = 0, gain = -month_slots[at].size()
    for month in months {
      exceptions += Int(month.worths[places[month.shape]] < 0)
      gain += month.worths[places[month.shape]]
    }

    if gain <= 0 { continue }
    for edit month in months { month.picks[places[month.shape]] += 1 }
    order.push((-exceptions, gain, at))
  }

  var kept = List<Int>()
  for (_, _, at) in order.sorted() {
    places = places_by_slot[at]
    gain = months.sum(month => {
      place = places[month.shape]
      Int(month.picks[place] == 1) * month.worths[place]  // An `if` here takes longer.
    })

    if gain > month_slots[at].size() {
      kept.push(at)
    } else {
      for edit month in months { month.picks[places[month.shape]] -= 1 }
    }
  }

  kept.sorted().map(at => month_slots[at])
}
