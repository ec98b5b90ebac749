// Chooses the slots that pick exactly some dates in the fewest characters, as the days go by. A day
// of a month can be picked in up to four ways, such as @28, @L, @4f and @Lf.
import ./dates { Day }
import ./periods { Period }
import ./series { Slot, Unit, slots_of }

// A slot always falls in the same part of its period: the first seven days, the second, the third
// or the rest. So each part's slots are chosen by themselves, which keeps the search small.
fn part_at(place: Int) -> Int { min(place / 7, 3) }

fn part_of(slot: Slot) -> Int {
  match slot {
    :whole_day | :weekday(_) => 0
    :day_of_month(number) => part_at(number - 1)
    :nth_weekday(nth, _) => part_at(7 * (nth - 1))
    :last_day | :last_weekday(_) => 3
  }
}

// For each unit, the slots of each part, with the shortest first.
const parts_by_unit: List<List<List<Slot>>> = Unit.all.map(unit => {
  slots = slots_of(unit).sorted_by(slot => slot.size())
  List.filled_by(4, part => slots.filter(slot => part_of(slot) == part))
})

// Some of a part's slots, with a bit for each. The last part of a month has the most, which is 32.
type SlotSet = u64

type Part {
  slots: [Slot],
  needs: List<SlotSet> = [],  // for each date, the slots that pick it
  ruled_out: SlotSet = 0,     // those that pick a day that isn't a date
  chosen: SlotSet = 0,
  size: Int = 0,  // the characters that the chosen ones take
}

pub type SlotChoice { unit: Unit, parts: List<Part> }

pub fn SlotChoice.new(unit: Unit) -> SlotChoice {
  var parts = List<Part>()
  for slots in parts_by_unit[Int(unit)] { parts.push(Part { slots }) }
  SlotChoice { unit, parts }
}

pub fn SlotChoice.size(self) -> Int { @parts.sum(part => part.size) }

// In the order that a code lists them.
pub fn SlotChoice.slots(self) -> List<Slot> {
  slots_of(@unit).filter(slot => {
    part = @parts[part_of(slot)]
    part.chosen & part.slots_where(each => each == slot) != 0
  })
}

// Takes in one more day of a period. Returns false if no slots pick exactly the dates any more.
pub fn SlotChoice.add(edit self, period: Period, day: Day, is_date: Bool) -> Bool {
  edit part = @parts[part_at(day - period.start)]
  pickers = part.slots_where(slot => period.day_at(slot) == day)
  if is_date { part.needs.push_unique(pickers) } else { part.ruled_out |= pickers }
  if is_date == (part.chosen & pickers != 0) { return true }
  if part.needs.any(need => need & ~part.ruled_out == 0) { return false }

  // One more day never makes the choice shorter, so the first size that will do is the least.
  loop {
    if part.completed(0, part.ruled_out, part.size) is some(chosen) {
      part.chosen = chosen
      return true
    }

    part.size += 1
  }
}

fn Part.slots_where(self, passes: fn(Slot) -> Bool) -> SlotSet {
  var set: SlotSet = 0
  for at, slot in @slots {
    if passes(slot) { set |= 1 << at }
  }

  set
}

// Adds slots to `chosen` until it meets every need, if that can be done in `room` characters
// without any that are `barred`.
fn Part.completed(self, chosen: SlotSet, barred: SlotSet, room: Int) -> SlotSet? {
  // Needs that have no slot in common take one each, which shows early that the room is too small.
  var fewest: SlotSet = 0, counted: SlotSet = 0, least_size = 0
  for need in @needs {
    if need & chosen != 0 { continue }
    options = need & ~barred
    if options == 0 { return none }
    if fewest == 0 or options.count_ones() < fewest.count_ones() { fewest = options }
    if options & counted == 0 {
      counted |= options
      least_size += @slots[options.trailing_zeros()].size()
    }
  }

  if least_size > room { return none }
  if fewest == 0 { return chosen }

  var tried: SlotSet = 0
  while tried != fewest {
    at = (fewest & ~tried).trailing_zeros()
    found = @completed(chosen | (1 << at), barred | tried, room - @slots[at].size())
    if found is not none { return found }
    tried |= 1 << at
  }

  none
}
