// The calendar's field, which holds one code.
import ./code { Sharing, listed_size }
import ./price { date_cost, room_in }

// The most characters that a field holds.
pub type Width = Int where 8 <= it <= 1_000_000, "has to be from 8 to 1000000"

// A field's width, and how many of its characters to leave free for later edits.
pub data Capacity { width: Width, spare: Size = 0 } where spare <= width - 8

// The longest code that leaves the spare room.
pub fn Capacity.usable(self) -> Width { @width - @spare }

// A field of just the usable width, which has no spare and so none of its rules.
pub fn Capacity.without_spare(self) -> Capacity { Capacity { width: @usable() } }

// The spare room is for one exception, which has to be enough to call off a meeting.
pub fn Capacity.sharing(self) -> Sharing {
  if @spare > 0 { :forbidden } else { :allowed }
}

// How many dates can be listed in some characters.
pub fn dates_that_fit(width: Width) -> Int {
  claim result >= 1 and listed_size(result) <= width < listed_size(result + 1)

  room_in(width) / date_cost
}
