import ./code { Code }
import ./samples { day_at }

fn daily() -> Pattern { Pattern { unit: :day, interval: 1, slots: [:whole_day] } }

// Each character of `picture` is a day from 2027-01-01 on, and is an x if it's one of the dates.
fn pictured(picture: Str) -> Dates {
  Dates.of(days_for(picture).filter(day => picture[day - day_at("2027-01-01")] == 'x'))
}

fn days_for(picture: Str) -> List<Day> {
  List.filled_by(picture.size, at => Day(day_at("2027-01-01") + at))
}

fn stretches(picture: Str) -> List<Candidate> {
  Chart.of(pictured(picture)).best_stretches(daily(), days_for(picture))
}

fn coded(picture: Str) -> Text {
  Code.of(pictured(picture), stretches(picture).map(found => found.series)).text
}

expect coded("xx") == "20270101,20270102"
expect coded(".xxx.") == "20270102-20270104D"
expect coded("xxxx..xxxx") == "20270101-20270110D!20270105!20270106"
expect coded("xxxx...xxxx") == "20270101-20270104D,20270108-20270111D"
expect coded("xxxx..x") == "20270101-20270104D,20270107"

test "a date that's already stated saves nothing, and needs no exception" {
  var chart = Chart.of(pictured("xxxxxxxx"))
  chart.state(Series { first: day_at("2027-01-03"), last: day_at("2027-01-07"), pattern: daily() })
  found = chart.best_stretches(daily(), days_for("xxxxxxxx"))
  expect found.map(each => (each.series.spelling(), each.saving)) == [("20270101-20270108D", 8)]
}

test "where sharing is forbidden, a date that's already stated needs an exception" {
  var chart = Chart.of(pictured("xxxxxxxx"), :forbidden)
  chart.state(Series { first: day_at("2027-01-04"), last: day_at("2027-01-05"), pattern: daily() })
  found = chart.best_stretches(daily(), days_for("xxxxxxxx"))
  expect found.map(each => (each.series.spelling(), each.saving)) == [("20270101-20270108D", 17)]
  chart.state(found[0].series)
  expect chart.cost == "20270101-20270108D!20270104!20270105,20270104-20270105D,".size
}

test "the cost is the code's length, and withdrawing a series restores it" {
  var chart = Chart.of(pictured("xxxx.xxx.x"))
  series = Series { first: day_at("2027-01-01"), last: day_at("2027-01-08"), pattern: daily() }
  chart.state(series)
  expect chart.cost == "20270101-20270108D!20270105,20270110,".size
  chart.withdraw(series)
  expect chart == Chart.of(pictured("xxxx.xxx.x"))
}

// Tries every way to cover the picture. A date or an exception takes 9 characters with its
// separator, and a daily series takes 19.
fn least_cost(picture: Str) -> Int {
  var least: List<Int> = [0]
  for end in 1..=picture.size {
    var best = least[end - 1] + 9 * picture[end - 1..end].count("x")
    for start in 0..end {
      best = min(best, least[start] + 19 + 9 * picture[start..end].count("."))
    }

    least.push(best)
  }

  least[picture.size]
}

test "no other choice of series and exceptions is shorter" (is_date: [Bool; 40]) {
  picture = "x" + is_date.map(each => if each { "x" } else { "." }).join("")
  expect coded(picture).size + 1 == least_cost(picture)
}
