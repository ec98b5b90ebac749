import random
import ./booking
import ./samples {
  Era, NarrowWidth, Offset, Sketch, capacity_for, dates_in, disturbed, expect_as_priced,
}
import ./series { Weekday, day_spelling }
import ./writing { split_up }

fn codes(code: Str, width: Width) -> List<Text> {
  dates = dates_in(code)
  layout = kept_whole(dates, width) else return []
  booking.split(dates, capacity_for(width, :forbidden), layout.drafts).map(each => each.code.text)
}

test "a meeting that just fits a field is kept whole" {
  code = each(
    "20270104-20270630Wmw!20270118!20270531",
    "20270105-20270624W2tr",
    "20270112-20271214M@2t!20270810",
    "20270104-20271231M@1m@Lf",
    "20270122-20271224M@4f",
    "20270129-20291130M@5f",
    "20270129-20281124M2@Lf",
  )
  expect codes(code, code.size) == [code]
}

test "meetings share fields in the way that takes the fewest" {
  (monday, tuesday) = ("20270104-20270628Wm", "20270202-20271130Wt")
  (wednesday, thursday) = ("20270303-20271020M@1w@3w", "20270408-20271223M@2r@4r")
  expect codes("{monday},{tuesday},{wednesday},{thursday}", 44).map(code => code.size) == [44, 44]
}

expect codes("20270104-20270628Wm!20270118", 27) == []

test "the codes are no more, and no longer, than they were priced" (
  era: Era,
  sketches: [Sketch; 2],
  dropped: List<Offset>,
  width: NarrowWidth,
) {
  dates = Dates.of(disturbed(era, sketches.map(sketch => sketch.series(era)), [], dropped))
  layout = kept_whole(dates, width) else return
  expect_as_priced(layout, dates, width, :forbidden)
}

test "whole weekdays that take more fields than the old writer's give way to its lists" {
  dates = dates_in("20270131-20270430M@L,20270916-20271008D2")
  layout = kept_whole(dates, 35) else panic("each weekday fits a field")
  expect layout.drafts.size == 5
  expect_as_priced(layout, dates, 35, :forbidden)
}

// The tests from here on run the whole writer.

test "a weekly meeting and a monthly one beside it get a code each" {
  expect split_up("20270106-20271229Ww,20270108-20271224M@2f@4f", 25)
    == ["20270106-20271229Ww", "20270108-20271224M@2f@4f"]
}

test "four meetings side by side take no more codes than their series need" {
  with_days_off = "20270102-20311227Ws!20271002!20300803,20270114-20311225M@2r@4r"
    + ",20270125-20311222M@4m!20310224,20270205-20311226Wf"
  expect split_up(with_days_off, 50).size <= 3
  expect split_up(with_days_off, 60).size <= 2

  plain = "20270104-20281218W2m,20270105-20281226Wt,20270120-20281220W2w,20270305-20281215M@1f@3f"
  expect split_up(plain, 30).size <= 4
  expect split_up(plain, 39, spare: 9).size <= 4
}

type Week = Int where 1 <= it <= 6  // which of a month's Mondays, say, or 6 for the last
type Rhythm = weekly | fortnightly | monthly([Week; 3])
data Meeting { rhythm: Rhythm, from: Offset, to: Offset, days_off: [Offset?; 2] }

// Returns the series that a person would write, with its exceptions.
fn Meeting.term(self, weekdays: [Weekday]) -> Text {
  slots = weekdays.flat_map(day => match @rhythm {
    :weekly | :fortnightly => [Slot.weekday(day)].map(slot => slot)
    :monthly(weeks) => weeks.map(week => {
      if week == 6 { Slot.last_weekday(day) } else { Slot.nth_weekday(week, day) }
    })
  })

  interval = if @rhythm is :fortnightly { 2 } else { 1 }
  sketch = Sketch { from: @from % 200, to: 800 - @to % 400, interval, slot: slots[0], more: slots }
  series = sketch.series(:present)
  days = series.days()
  days_off = @days_off.filter_map(offset => days.get(try offset))
  series.spelling() + days_off.map(day => "!{day_spelling(day)}").join("")
}

// Tries each term in each field. `rooms` has what's left of those that are begun.
fn fewest_fields(terms: [Text], width: Int, rooms: [Int] = []) -> Int {
  term = terms.first() else return rooms.size
  var fewest = fewest_fields(terms[1..], width, rooms + [width - term.size])
  for at, room in rooms {
    if ",{term}".size > room { continue }
    fuller = rooms[..at] + [room - ",{term}".size] + rooms[at + 1..]
    fewest = min(fewest, fewest_fields(terms[1..], width, fuller))
  }

  fewest
}

type MeetingCount = Int where 2 <= it <= 4
type Slack = Int where 0 <= it <= 40

test "meetings on different weekdays take no more codes than their series need when kept whole" (
  meetings: [Meeting; 4],
  count: MeetingCount,
  seed: u64,
  slack: Slack,
  has_spare: Bool,
) {
  var weekdays = List.filled_by(7, at => Weekday(at)), rng = random.new(seed)
  rng.shuffle(edit weekdays)
  terms = List.filled_by(count, at => {
    meetings[at].term(weekdays[2 * at..].first_items(rng.between(1, 2)))
  })

  usable = (terms.map(term => term.size).max() else panic("there are terms")) + slack
  spare = if has_spare { 9 } else { 0 }
  expect split_up(terms.join(","), usable + spare, spare).size <= fewest_fields(terms, usable)
}
