import random
import ./old_module { OldModule }
import ./samples { Era, NarrowWidth, Offset, Sketch, disturbed, expect_tidy, working_days }
import ./series { Slot, Weekday, day_spelling }
import ./writing { expect_rules_kept, rewritten, split_up }

test "a schedule's dates give back the code that a person would write" {
  code = each(
    "",
    "20270104,20270111",
    "20270104-20270621W2m",
    "20270104-20270630Wmw!20270118!20270531",
    "20270104-20270331Wmw,20270504-20270729Wtr",
    "20270112-20271214M@2t!20270810,20270819",
    "20270101-20271231M@L@1f",
    "00010101-00010326Wm,99991001-99991231Wf",
  )
  expect rewritten(code) == code
}

test "overlapping schedules are told apart" {
  code = each(
    "20270316-20271123Wt!20270622,20270421-20280407Wwf!20270526",
    "20270104-20271231Wmtf,20270106-20271215M@1w@3w",
    "20270104-20271231Wmtwrf,20270109-20271211M@2s",
    "20270105-20271229Wtw,20270107-20271223D10",
  )
  expect rewritten(code) == code
}

test "a short break is stated as exceptions, and a long one splits the series" {
  expect rewritten("20270104-20270222Wm,20270315-20270531Wm")
    == "20270104-20270531Wm!20270301!20270308"
  expect rewritten("20270104-20270531Wm!20270301!20270308!20270315")
    == "20270104-20270222Wm,20270322-20270531Wm"
}

test "a short course that begins or ends partway through a week or a month gets one series" {
  code = each(
    "20270227-20270306Wtsu",
    "20270611-20270621Wmf",
    "20270106-20270127Wmw!20270118",
    "20270429-20270503Wmrf",
    "20270216-20270315W2mt",
    "20270622-20270818M@4@18@4t",
  )
  expect rewritten(code) == code
}

test "any schedule's code is exact, tidy, no longer than the old one, and the same in any order" (
  era: Era,
  sketches: [Sketch; 3],
  added: List<Offset>,
  dropped: List<Offset>,
  seed: u64,
) {
  var days = disturbed(era, sketches.map(sketch => sketch.series(era)), added, dropped)
  text = write(days).text
  dates = Dates.of(days).list()
  expect OldModule.expand(text) == dates
  expect text.size <= OldModule.write(dates).size
  expect_tidy(text)

  var rng = random.new(seed)
  rng.shuffle(edit days)
  expect write(days).text == text
}

// In these months the 28th is always a last Monday, Tuesday or Friday.
expect rewritten("19690101-19690501M@1m@Lm@Lt@Lf") == "19690106-19690429M@1m@Lm@Lt@Lf"

// Here the 26th to the 31st are nearly always among the last weekdays, but need exceptions.
expect rewritten("20990601-21000301M@1@4m@5f@Lm@Lt@Lw@Lr@Ls").size <= 41

test "a series with no exceptions never gets a longer code than its own" (
  era: Era,
  sketch: Sketch,
) {
  series = each(sketch, sketch.with_one_position()).series(era)
  expect write(series.days()).text.size <= series.spelling().size
}

type CourseDays = Int where 0 <= it <= 42

test "a short weekly course, with a day off or none, never gets a longer code than its own" (
  era: Era,
  from: Offset,
  length: CourseDays,
  weekdays: [Weekday; 5],
  day_off: Offset?,
) {
  more = weekdays[..each(2..=5)].map(weekday => Slot.weekday(weekday))
  course =
    Sketch { from, to: min(from + length, 800), interval: 1, slot: more[0], more }.series(era)
  days_off: List<Offset> = if day_off is some(offset) { [offset] } else { [] }
  days = disturbed(era, [course], [], days_off)
  expect write(days).text.size <= course.spelling().size + "!YYYYMMDD".size * days_off.size
}

test "a series with too many exceptions is cut into shorter ones" {
  expect split_up(working_days, 80).size == 2
}

test "patterns that run side by side stay patterns" {
  rota = "20270101-20271231D8,20270102-20271231D8,20270103-20271231D8,20270104-20271231D8"
  expect split_up(rota, 40)
    == ["20270101-20271227D8,20270102-20271228D8", "20270103-20271229D8,20270104-20271230D8"]
  expect split_up("20270104-20270414W2mw,20270112-20270422W2tr", 21)
    == ["20270104-20270414W2mw", "20270112-20270422W2tr"]
}

test "a weekly meeting and a monthly one beside it get a code each" {
  expect split_up("20270106-20271229Ww,20270108-20271224M@2f@4f", 25)
    == ["20270106-20271229Ww", "20270108-20271224M@2f@4f"]
}

test "four meetings side by side take no more codes than their series need" {
  with_days_off = "20270102-20311227Ws!20271002!20300803,20270114-20311225M@2r@4r"
    + ",20270125-20311222M@4m!20310224,20270205-20311226Wf"
  expect split_up(with_days_off, 50).size <= 3
  expect split_up(with_days_off, 60).size <= 2

  plain = "20270104-20281218W2m,20270105-20281226Wt,20270120-20281220W2w,20270305-20281215M@1f@3f"
  expect split_up(plain, 30).size <= 4
  expect split_up(plain, 39, spare: 9).size <= 4
}

test "a date that two codes' series would share is left out of one" {
  expect split_up("20270901-20280601M@1,20270906-20271227Wm", 28)
    == ["20270901-20280601M@1", "20270906-20271227Wm!20271101"]
}

test "the exception for a shared date goes to the series that has room for it" {
  expect split_up("20270901-20280301M@1,20270906-20280502W2mt", 29)
    == ["20270901-20280301M@1!20271101", "20270906-20280502W2mt"]
}

test "a pattern that's too long for the field is shared among several series" {
  expect split_up("20270101-20271231Wmwf", 19)
    == ["20270101-20271231Wf", "20270104-20271227Wm", "20270106-20271229Ww"]
  expect split_up("20270101-20271231Wmtwrf", 20).size == 3
  expect split_up("20270101-20271231M@1@15@L", 22).size == 2
}

test "a field that's too narrow for the whole code's series gets others" {
  expect split_up("20270104-20270122Wmtwrf", 18)
    == ["20270104-20270108D", "20270111-20270115D", "20270118-20270122D"]
  expect split_up("20270405-20270705M@1m,20270410-20271009M@2s", 21)
    == ["20270405-20270705M@1m", "20270410-20271009M@2s"]
}

test "weekdays are grouped so that their exceptions fit" {
  expect split_up("20270101-20271231Wmtwf!20270315!20270616", 29).size == 2
}

// The search once panicked here, on a series that it had left with no days.
expect split_up(
  "20270101-20270923D5!20270210!20270918,20271003-20280624D5!20271202!20280111",
  37,
).size == 2

type Week = Int where 1 <= it <= 6  // which of a month's Mondays, say, or 6 for the last
type Rhythm = weekly | fortnightly | monthly([Week; 3])
data Meeting { rhythm: Rhythm, from: Offset, to: Offset, days_off: [Offset?; 2] }

// Returns the series that a person would write, with its exceptions.
fn Meeting.term(self, weekdays: [Weekday]) -> Text {
  slots = weekdays.flat_map(day => match @rhythm {
    :weekly | :fortnightly => [Slot.weekday(day)].map(slot => slot)
    :monthly(weeks) => weeks.map(week => {
      if week == 6 { Slot.last_weekday(day) } else { Slot.nth_weekday(week, day) }
    })
  })

  interval = if @rhythm is :fortnightly { 2 } else { 1 }
  sketch = Sketch { from: @from % 200, to: 800 - @to % 400, interval, slot: slots[0], more: slots }
  series = sketch.series(:present)
  days = series.days()
  days_off = @days_off.filter_map(offset => days.get(try offset))
  series.spelling() + days_off.map(day => "!{day_spelling(day)}").join("")
}

// Tries each term in each field. `rooms` has what's left of those that are begun.
fn fewest_fields(terms: [Text], width: Int, rooms: [Int] = []) -> Int {
  term = terms.first() else return rooms.size
  var fewest = fewest_fields(terms[1..], width, rooms + [width - term.size])
  for at, room in rooms {
    if ",{term}".size > room { continue }
    fuller = rooms[..at] + [room - ",{term}".size] + rooms[at + 1..]
    fewest = min(fewest, fewest_fields(terms[1..], width, fuller))
  }

  fewest
}

type MeetingCount = Int where 2 <= it <= 4
type Slack = Int where 0 <= it <= 40

test "meetings on different weekdays take no more codes than their series need when kept whole" (
  meetings: [Meeting; 4],
  count: MeetingCount,
  seed: u64,
  slack: Slack,
  has_spare: Bool,
) {
  var weekdays = List.filled_by(7, at => Weekday(at)), rng = random.new(seed)
  rng.shuffle(edit weekdays)
  terms = List.filled_by(count, at => {
    meetings[at].term(weekdays[2 * at..].first_items(rng.between(1, 2)))
  })

  usable = (terms.map(term => term.size).max() else panic("there are terms")) + slack
  spare = if has_spare { 9 } else { 0 }
  expect split_up(terms.join(","), usable + spare, spare).size <= fewest_fields(terms, usable)
}

type DaysOff = Int where 0 <= it <= 6

test "a weekly series takes no more codes than cutting it at each exception that doesn't fit" (
  weekdays: [Weekday; 3],
  dropped: [Offset; 12],
  per_code: DaysOff,
) {
  more = weekdays.map(weekday => Slot.weekday(weekday))
  series = Sketch { from: 0, to: 800, interval: 1, slot: more[0], more }.series(:present)
  days = disturbed(:present, [series], [], dropped)
  width = series.spelling().size + "!YYYYMMDD".size * per_code
  expect write_fields(days, Capacity { width }).size <= (dropped.size + 1).ceil_div(per_code + 1)
}

test "any schedule's codes keep the rules for a width, and are the same in any order" (
  era: Era,
  sketches: [Sketch; 3],
  added: List<Offset>,
  dropped: List<Offset>,
  width: NarrowWidth,
  seed: u64,
) {
  days = disturbed(era, sketches.map(sketch => sketch.series(era)), added, dropped)
  expect_rules_kept(days, width, spare: 0, seed: seed)
}
