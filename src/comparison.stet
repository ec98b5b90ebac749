// Has the old reader expand both writers' codes. It's the reader that the calendar runs, so it has
// the last word on what a code means.
import time { Date }
import ./old_module { OldModule }

// Two codes that have passed the comparison. Only this module can make one.
pub type Comparison { pub readonly old_code: Text, pub readonly new_code: Text }
  claim @new_code.size <= @old_code.size

pub table Mismatch | message: LogLine {
  old_code_differs | "the old writer's code doesn't expand to the dates"
  new_code_differs | "the new code doesn't expand to the dates"
  new_code_longer  | "the new code is longer than the old writer's"
}

// `dates` have to be in order, with no repeats, as the old reader gives them.
pub fn Comparison.of(dates: [Date], new_code: Str) -> Comparison {
  claim if succeeds {
    result.new_code == new_code
      and (any OldModule.write(given) returned code { given == dates and code == result.old_code })
      and (any OldModule.expand(code) returned back { code == result.old_code and back == dates })
      and (any OldModule.expand(code) returned back { code == new_code and back == dates })
  }

  // A good code isn't refused.
  claim if fails {
    OldModule.expand failed _
      or (any OldModule.expand(_) returned back { back != dates })
      or (any OldModule.write(_) returned code { code.size < new_code.size })
  }

  old_code = OldModule.write(dates)
  if not expands_to(old_code, dates) { fail Mismatch.old_code_differs }
  if not expands_to(new_code, dates) { fail Mismatch.new_code_differs }
  if new_code.size > old_code.size { fail Mismatch.new_code_longer }
  Comparison { old_code, new_code }
}

// A code that the reader refuses expands to no list at all.
fn expands_to(code: Str, dates: [Date]) -> Bool {
  expanded = OldModule.expand(code) catch _ { return false }
  expanded == dates
}
