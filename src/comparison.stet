// Has the old reader expand both writers' codes. It's the reader that the calendar runs, so it has
// the last word on what a code means.
import time { Date }
import ./field { Width, dates_that_fit }
import ./old_module { OldModule }

// Both writers' codes, which have passed the comparison. Only this module can make one.
pub type Comparison { pub readonly old_codes: List<Text>, pub readonly new_codes: List<Text> }
  claim total_size(@new_codes) <= total_size(@old_codes) and @new_codes.size <= @old_codes.size

pub table Mismatch | message: LogLine {
  old_code_differs | "the old writer's code doesn't expand to the dates"
  new_code_differs | "the new code doesn't expand to the dates"
  new_code_longer  | "the new code is longer than the old writer's"
  more_new_codes   | "there are more new codes than the old writer needs"
}

// `dates` have to be in order, with no repeats, as the old reader gives them.
pub fn Comparison.of(dates: [Date], new_codes: [Text], width: Width? = none) -> Comparison {
  claim if succeeds {
    result.new_codes == new_codes
      and (any old_fields(given, most) returned codes {
        given == dates and most == width and codes == result.old_codes
      })
      and (any read_back(codes) returned back { codes == result.old_codes and back == dates })
      and (any read_back(codes) returned back { codes == new_codes and back == dates })
  }

  // Good codes aren't refused.
  claim if fails {
    read_back failed _
      or (any read_back(_) returned back { back != dates })
      or (any old_fields(_, _) returned codes {
        total_size(new_codes) > total_size(codes) or new_codes.size > codes.size
      })
  }

  old_codes = old_fields(dates, width)
  if not expand_to(old_codes, dates) { fail Mismatch.old_code_differs }
  if not expand_to(new_codes, dates) { fail Mismatch.new_code_differs }
  if is_longer(new_codes, old_codes) { fail Mismatch.new_code_longer }
  if new_codes.size > old_codes.size { fail Mismatch.more_new_codes }
  Comparison { old_codes, new_codes }
}

// The old writer lists the dates in order, and fills each field with as many as fit.
fn old_fields(dates: [Date], width: Width?) -> List<Text> {
  claim OldModule.write.calls.filter_map(call => call.result) == result
  claim OldModule.write.calls.flat_map(call => call.args.dates) == dates
  claim if width is some(most) and not dates.is_empty() {
    result.size == dates.size.ceil_div(dates_that_fit(most))
  } else {
    result.size == 1
  }

  if width is some(most) and not dates.is_empty() {
    dates.chunks(dates_that_fit(most)).map(chunk => OldModule.write(chunk))
  } else {
    [OldModule.write(dates)]
  }
}

// Codes are measured as if each had a comma after it.
spec fn total_size(codes: [Text]) -> Int { codes.sum(code => code.size + 1) }

fn is_longer(a: [Text], b: [Text]) -> Bool {
  claim result == (total_size(a) > total_size(b))

  a.sum(code => code.size + 1) > b.sum(code => code.size + 1)
}

// Codes that the reader refuses expand to no list at all.
fn expand_to(codes: [Text], dates: [Date]) -> Bool {
  expanded = read_back(codes) catch _ { return false }
  expanded == dates
}

// Returns the codes' dates in order. One that's in two codes comes twice.
fn read_back(codes: [Text]) -> List<Date> {
  claim fails == (OldModule.expand failed _)
  claim if succeeds {
    OldModule.expand.calls.map(call => call.args.code) == codes
      and is_permutation(
        result,
        OldModule.expand.calls.flat_map(call => call.result else List<Date>()),
      )
  }

  codes.flat_map(code => OldModule.expand(code)).sorted()
}
