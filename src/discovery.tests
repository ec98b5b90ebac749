import ./samples { dates_in }

fn best_for(code: Str) -> Text {
  dates = dates_in(code)
  found = candidates(Chart.of(dates), dates.days, Unit.all)
  found.max_by(candidate => candidate.saving)?.series.spelling() else "nothing"
}

test "each kind of pattern is found" {
  code = each(
    "20270104-20270131D",
    "20270104-20270414D10",
    "20270104-20270108Wmtf",
    "20270106-20270628Wmw",
    "20270105-20270624W2tr",
    "20270101-20271215M@1@15",
    "20270131-20271231M@31",
    "20270131-20271231M@L",
    "20270112-20271228M@2t@4t",
    "20270129-20281124M2@Lf",
    "20270129-20291130M@5f",
    "20280229-20480229M48@L",
  )
  expect best_for(code) == code
}

expect best_for("") == "nothing"
expect best_for("20270104,20270111") == "nothing"

test "a pattern is found across its holidays, and among stray dates" {
  expect best_for("20270104-20270628Wm!20270118!20270531,20270106,20270319")
    == "20270104-20270628Wm"
}
