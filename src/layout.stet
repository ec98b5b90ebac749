// Fills fields, one after another, with pieces of some series. Nothing here is trusted.
import ./booking { Draft }
import ./chart { Chart, Run }
import ./dates { Dates, Day }
import ./field { Capacity, Width }
import ./periods { days_of }
import ./price { date_cost, least_series_cost, room_in, series_cost }
import ./series { Series }

// How many series may be tried in a field, and have no piece that fits, before it's closed. Without
// a limit, a long list would take time for each series in each field.
const max_misfits = 30

// `cost` is the length of all the codes, with a comma after each.
pub data Layout { drafts: List<Draft>, cost: Int }

// The lower, the better. Fewer codes matter more than shorter ones.
pub fn Layout.score(self) -> (Int, Int) { (@drafts.size, @cost) }

// A layout, with what the shuffle needs to know about how it was filled.
pub data Filling {
  layout: Layout,
  effort: Int,         // about how many days were looked at
  used: List<Series>,  // those that gave a piece, in the order that they were offered
}

// Each field takes what it can of the first series, then of the second, and so on. The dates that
// no piece gives are listed in the room that's left, and then in fields of their own.
pub fn fill(dates: Dates, capacity: Capacity, order: [Series]) -> Filling {
  width = capacity.usable()
  var chart = Chart.of(dates, capacity.sharing()), fields = List<Field>(), used = List<Series>()
  var begun = List<Track>(), next = 0  // The track to go on with is last.
  var effort = (dates.days.last() else 0) - (dates.days.first() else 0)
  while not begun.is_empty() or next < order.size {
    var field = Field(width), misfits = List<Track>()
    while misfits.size < max_misfits and field.room >= least_series_cost {
      if begun.is_empty() {
        if next == order.size { break }
        begun.push(Track { series: order[next], days: days_of(order[next]) })
        next += 1
        effort += begun[0].days.size
      }

      var track = begun.remove(begun.size - 1)
      was_used = track.is_used
      field.take_pieces(edit track, edit chart)
      if track.is_used and not was_used { used.push(track.series) }
      if track.at < track.days.size { misfits.push(track) }
    }

    if field.draft.days.is_empty() { break }
    while misfits.pop() is some(track) { begun.push(track) }
    chart.remove(field.draft.days)
    fields.push(field)
  }

  list_in(edit fields, dates.days.filter(day => chart.is_open(day)), width)
  cost = fields.sum(field => room_in(width) - field.room)
  Filling { layout: Layout { drafts: fields.map(field => field.draft), cost }, effort, used }
}

// A series that's being cut into pieces, from its start. The days from `at` on are still to come.
type Track { series: Series, days: List<Day>, at: Size = 0, is_used: Bool = false }

// `room` is what more terms may cost.
type Field { draft: Draft, room: Int }

fn Field.new(width: Width) -> Field { Field { draft: Draft {}, room: room_in(width) } }

// Takes pieces from the start of a track for as long as they fit. It passes over the days that
// begin no piece that pays, unless an emptier field might have room for one.
fn Field.take_pieces(edit self, edit track: Track, edit chart: Chart) {
  cost = series_cost(track.series.pattern)
  while track.at < track.days.size {
    rest = track.days[track.at..]
    (count, is_cut_short) = best_piece(chart, rest, cost, @room)
    if count > 0 {
      piece = Series { ..track.series, first: rest[0], last: rest[count - 1] }
      @room -= cost + date_cost * rest[..count].count(day => chart.worth(day) < 0)
      @draft.days.append(rest[..count].filter(day => chart.is_open(day)))
      chart.state(piece)
      @draft.series.push(piece)
      track.is_used = true
    } else if is_cut_short and not @draft.days.is_empty() {
      return
    }

    track.at += max(count, 1)
  }
}

// Returns how many of `days` are in the piece that begins with the first and saves the most, or 0
// if none pays in `room`. It also says whether the room ran out. A date that's in an earlier field
// has left the chart, so it needs an exception.
fn best_piece(chart: Chart, days: [Day], cost: Int, room: Int) -> (Size, Bool) {
  var run = Run(), count = 0, size = cost
  for at, day in days {
    worth = chart.worth(day)
    if worth < 0 { size += date_cost }
    if size > room { break }
    if run.add(worth) { count = at + 1 }
    if run.is_over(cost) { break }
  }

  (if run.best > cost { count } else { 0 }, size > room)
}

fn list_in(edit fields: List<Field>, days: [Day], width: Width) {
  var at = 0
  for day in days {
    while at < fields.size and fields[at].room < date_cost { at += 1 }
    if at == fields.size { fields.push(Field(width)) }
    fields[at].draft.days.push(day)
    fields[at].room -= date_cost
  }
}
