import ./code { Code }
import ./samples { Era, Offset, Sketch, dates_in, disturbed, start_of_later }
import ./series { Slot, Weekday }
import ./writer { write }
import ./writing { rewritten, split_up }

fn coded(dates: Dates) -> Text { Code.of(dates, shortest(dates)).text }

test "seasons are told apart, and the dates between them are listed" {
  code = each(
    "",
    "20270104,20270111",
    "20270104-20270329W2m,20270401-20270406D,20270531-20280131M@L,20270420",
    "20270101-20270131D,20270201-20270329Wm",
    "00010101-00010326Wm,99991001-99991231Wf",
  )
  expect coded(dates_in(code)).size == code.size
}

test "an interval can be less than the gaps, if the months between lack the position" {
  code = each("20270129-20270730M@5f", "20270131-20270531M@31", "20280229-20360229M12@29")
  expect coded(dates_in(code)).size <= code.size
}

test "whatever the dates, the seasons follow one another, and need no exceptions" (
  era: Era,
  sketches: [Sketch; 3],
  added: List<Offset>,
  dropped: List<Offset>,
) {
  dates = Dates.of(disturbed(era, sketches.map(sketch => sketch.series(era)), added, dropped))
  seasons = shortest(dates)
  for at, season in seasons {
    expect season.days() == dates.between(season.first, season.last)
    expect season.meets(season.first) and season.meets(season.last)
    expect at == 0 or seasons[at - 1].last < season.first
  }
}

// The tests from here on run the whole writer.

test "plain seasons get a series each" {
  code = each(
    "20270107-20270320Wrfs,20270408-20270522Wrfs,20270610-20270821Wrfs,20270916-20271204Wrfs",
    "20270121-20270201Wmrs,20270213-20270222Wmrs",
    "20270731-20280531M2@L,20290131-20290930M2@L",
  )
  expect rewritten(code) == code
}

test "a class that changes its weekdays each term gets a series for each, in one field" {
  code = "20270322-20270521Wmwf,20270531-20270804Wmtw"
  expect rewritten(code) == code
  expect split_up(code, 43) == [code]
}

test "seasons that mislead a greedy search take no more than a series for each" {
  code = each(
    // Many last Wednesdays are fifth ones. Most months have none, so M@5w steps over the breaks,
    // and saves more than any one of the seasons that it overlaps.
    "20270101-20270228M@Lw,20270601-20270930M@Lw,20271101-20271231M@Lw,20280401-20291031M@Lw"
      + ",20300301-20300430M@Lw,20300601-20300731M@Lw,20301101-20310430M@Lw,20310901-20320131M@Lw"
      + ",20320601-20320930M@Lw,20321201-20330331M@Lw,20330801-20330930M@Lw,20340201-20340630M@Lw",

    // These are so short that a series for each saves little.
    "20911031-20911231M@L,20920331-20920531M@L,20920930-20921130M@L",
    "20700325-20700527M@Lt,20701028-20701230M@Lt,20710428-20710630M@Lt",
    "20770928-20771128M@28,20780828-20781028M@28,20790328-20790528M@28",
    "20421015-20421217M@3w,20430415-20430617M@3w,20431118-20440120M@3w",

    // These have several weekdays or positions, or an interval.
    "20271016-20271027Wtws,20271109-20271124Wtws,20271218-20280101Wtws,20280125-20280226Wtws",
    "20270630-20271015M@15@L,20271215-20280315M@15@L,20280815-20290131M@15@L,20290715-20290930M@15@L",
    "20280628-20281025M2@Lw,20300227-20300626M2@Lw,20311231-20320428M2@Lw",
  )
  expect rewritten(code).size <= code.size
}

type Rounds = Int where 2 <= it <= 20
type Pause = Int where 0 <= it <= 90

// How many times a season's pattern comes round, how early the last round stops, and how long it is
// until the next season.
data SeasonSketch { rounds: Rounds, cut_short: Pause, pause: Pause }

type Edges =
  | whole_periods  // no round is cut short, and each break is one to four periods
  | any_day        // a season has half its rounds, and stops and pauses by the day

// Checks the code of seasons that follow one another. They take the patterns in turn.
fn expect_seasons_found(patterns: [Pattern], sketches: [SeasonSketch], from: Day, edges: Edges) {
  var seasons = List<Series>(), first = from
  for at, sketch in sketches {
    pattern = patterns[at % patterns.size]
    Pattern { unit, interval, .. } = pattern
    (last, next) = match edges {
      :whole_periods => {
        end = start_of_later(unit, first, sketch.rounds * interval)
        (end - 1, start_of_later(unit, end, 1 + sketch.pause % 4))
      }
      :any_day => {
        round = start_of_later(unit, first, interval) - start_of_later(unit, first, 0)
        end = first + sketch.rounds / 2 * round - sketch.cut_short % round
        (end, Day(end + 1 + sketch.pause))
      }
    }

    seasons.push(Series { first, last, pattern })
    first = next
  }

  expect write(seasons.flat_map(season => season.days())).text.size
    <= seasons.map(season => season.spelling()).join(",").size
}

// Few drawn sketches have several weekdays or a month's last days, so those are always tried too.
type Shape = as_drawn | weekly | last_day | last_weekday

fn Shape.pattern(self, sketch: Sketch, weekdays: [Weekday], interval: ShortInterval) -> Pattern {
  weekly = weekdays.map(weekday => Slot.weekday(weekday))
  shaped = match self {
    :as_drawn => sketch
    :weekly => Sketch { ..sketch, interval, slot: weekly[0], more: weekly }
    :last_day => Sketch { ..sketch, interval, slot: :last_day }
    :last_weekday => Sketch { ..sketch, interval, slot: :last_weekday(weekdays[0]), more: [] }
  }

  shaped.series(:present).pattern
}

test "a pattern that stops and starts takes no more than a series for each season" (
  sketch: Sketch,
  weekdays: [Weekday; 5],
  seasons: [SeasonSketch; 12],
) {
  pattern =
    each(Shape.all).pattern(Sketch { ..sketch.with_one_position(), interval: 1 }, weekdays, 1)
  from = start_of_later(pattern.unit, Era.present.day(sketch.from), 0)
  expect_seasons_found([pattern], seasons, from, :whole_periods)
}

type ShortInterval = Int where 1 <= it <= 3
type SeasonCount = Int where 1 <= it <= 4

test "seasons of any patterns, the same or different, take no more than a series for each" (
  from: Offset,
  sketches: [Sketch; 4],
  weekdays: [[Weekday; 3]; 4],
  interval: ShortInterval,
  seasons: [SeasonSketch; 4],
  count: SeasonCount,
) {
  shape = each(Shape.all)
  patterns = List.filled_by(each(1, 4), at => shape.pattern(sketches[at], weekdays[at], interval))
  expect_seasons_found(patterns, seasons[..count], Era.present.day(from), :any_day)
}
