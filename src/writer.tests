// Tests whole codes, with no width. Seasons, rotas, splits, meetings side by side and spares each
// have a file of their own.
import random
import ./old_module { OldModule }
import ./samples { Era, Offset, Sketch, disturbed, expect_tidy }
import ./series { Slot, Weekday }
import ./writing { rewritten }

test "a schedule's dates give back the code that a person would write" {
  code = each(
    "",
    "20270104,20270111",
    "20270104-20270621W2m",
    "20270104-20270630Wmw!20270118!20270531",
    "20270104-20270331Wmw,20270504-20270729Wtr",
    "20270112-20271214M@2t!20270810,20270819",
    "20270101-20271231M@L@1f",
    "00010101-00010326Wm,99991001-99991231Wf",
  )
  expect rewritten(code) == code
}

test "overlapping schedules are told apart" {
  code = each(
    "20270316-20271123Wt!20270622,20270421-20280407Wwf!20270526",
    "20270104-20271231Wmtf,20270106-20271215M@1w@3w",
    "20270104-20271231Wmtwrf,20270109-20271211M@2s",
    "20270105-20271229Wtw,20270107-20271223D10",
  )
  expect rewritten(code) == code
}

test "a short break is stated as exceptions, and a long one splits the series" {
  expect rewritten("20270104-20270222Wm,20270315-20270531Wm")
    == "20270104-20270531Wm!20270301!20270308"
  expect rewritten("20270104-20270531Wm!20270301!20270308!20270315")
    == "20270104-20270222Wm,20270322-20270531Wm"
}

test "a short course that begins or ends partway through a week or a month gets one series" {
  code = each(
    "20270227-20270306Wtsu",
    "20270611-20270621Wmf",
    "20270106-20270127Wmw!20270118",
    "20270429-20270503Wmrf",
    "20270216-20270315W2mt",
    "20270622-20270818M@4@18@4t",
  )
  expect rewritten(code) == code
}

test "any schedule's code is exact, tidy, no longer than the old one, and the same in any order" (
  era: Era,
  sketches: [Sketch; 3],
  added: List<Offset>,
  dropped: List<Offset>,
  seed: u64,
) {
  var days = disturbed(era, sketches.map(sketch => sketch.series(era)), added, dropped)
  text = write(days).text
  dates = Dates.of(days).list()
  expect OldModule.expand(text) == dates
  expect text.size <= OldModule.write(dates).size
  expect_tidy(text)

  var rng = random.new(seed)
  rng.shuffle(edit days)
  expect write(days).text == text
}

// In these months the 28th is always a last Monday, Tuesday or Friday.
expect rewritten("19690101-19690501M@1m@Lm@Lt@Lf") == "19690106-19690429M@1m@Lm@Lt@Lf"

// Here the 26th to the 31st are nearly always among the last weekdays, but need exceptions.
expect rewritten("20990601-21000301M@1@4m@5f@Lm@Lt@Lw@Lr@Ls").size <= 41

test "a series with no exceptions never gets a longer code than its own" (
  era: Era,
  sketch: Sketch,
) {
  series = each(sketch, sketch.with_one_position()).series(era)
  expect write(series.days()).text.size <= series.spelling().size
}

type CourseDays = Int where 0 <= it <= 42

test "a short weekly course, with a day off or none, never gets a longer code than its own" (
  era: Era,
  from: Offset,
  length: CourseDays,
  weekdays: [Weekday; 5],
  day_off: Offset?,
) {
  more = weekdays[..each(2..=5)].map(weekday => Slot.weekday(weekday))
  course =
    Sketch { from, to: min(from + length, 800), interval: 1, slot: more[0], more }.series(era)
  days_off: List<Offset> = if day_off is some(offset) { [offset] } else { [] }
  days = disturbed(era, [course], [], days_off)
  expect write(days).text.size <= course.spelling().size + "!YYYYMMDD".size * days_off.size
}
