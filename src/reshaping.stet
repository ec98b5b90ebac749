// Makes other series out of those that were found, for a split to try.
import random { Rng }
import ./dates { Dates }
import ./field { Width }
import ./periods { Window }
import ./price { room_in, series_cost }
import ./series { Pattern, Series, Slot, weekday_of }

// Shares each pattern's slots among as many series as it takes for them to fit in a field.
pub fn narrowed(list: [Series], width: Width) -> List<Series> {
  list.flat_map(series => {
    var parts = List<Series>()
    for slot in series.pattern.slots {
      if edit parts.last() is some(part)
          and series_cost(part.pattern) + slot.size() <= room_in(width) {
        part = with_slots(series, copy part.pattern.slots + [slot])
      } else {
        parts.push(with_slots(series, [slot]))
      }
    }

    parts
  })
}

// Shares a pattern's slots among several series at random, and its exceptions go with them.
pub fn regrouped(series: Series, edit rng: Rng) -> List<Series> {
  var places = List.filled_by(series.pattern.slots.size, at => at)
  rng.shuffle(edit places)
  places.chunks(rng.between(1, places.size)).map(group => {
    with_slots(series, group.sorted().map(at => series.pattern.slots[at]))
  })
}

fn with_slots(series: Series, slots: [Slot]) -> Series {
  Series { ..series, pattern: Pattern { ..series.pattern, slots } }
}

// Continues a series for its own length each way, but not beyond the first date or the last.
pub fn lengthened(series: Series, dates: Dates) -> Series {
  window = Window.of(series)
  reach = window.last - window.first + window.interval
  wider = Window { ..window, first: window.first - reach, last: window.last + reach }
  days = wider.days(series.pattern.slots).filter(day => dates.spans(day))

  // Regrouping can leave a series with only slots that its months lack.
  if days.is_empty() { return series }
  Series { ..series, first: days[0], last: days[days.size - 1] }
}

// Every other Monday is W2m and not D14, as in a whole code, unless that's longer.
pub fn as_weekly(series: Series) -> Series {
  Pattern { unit, interval, .. } = series.pattern
  if unit is not :day or interval % 7 != 0 { return series }
  pattern = Pattern {
    unit: :week,
    interval: interval / 7,
    slots: [:weekday(weekday_of(series.first))],
  }

  if series_cost(pattern) <= series_cost(series.pattern) {
    Series { ..series, pattern }
  } else {
    series
  }
}
