import ./code { Code }
import ./samples { dates_in }

test "when the effort runs out, the first choice stands" {
  dates = dates_in("20270104-20271231Wmtf,20270106-20271215M@1w@3w")
  expect Code.of(dates, propose(dates, effort: 0)).text
    == "20270104-20271231M@1m@1t@1w@1f@2m@2t@2f@3m@3t@3w@3f@4m@4t@4f@Lm@Lt@Lf"
  expect Code.of(dates, propose(dates)).text == "20270104-20271231Wmtf,20270106-20271215M@1w@3w"
}
