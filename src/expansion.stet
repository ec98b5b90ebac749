// Reads a list of codes back to dates, with the old reader.
import time { Date }
import ./dates { byte_order_mark }
import ./old_module { OldModule }

// The reason is the old reader's.
pub data NotACode { line_number: Int, reason: Text }

// Reads one code from each line that isn't blank. Returns all their dates in order, each once.
pub fn expand_lines(input: [u8]) -> List<Date> {
  var dates = Set<Date>()
  for at, line in (input.strip_prefix(byte_order_mark) else input).split('\n').list() {
    // A blank line is the empty code, which has no dates.
    found = OldModule.expand(line.trim().utf8_lossy()) catch bad {
      fail NotACode { line_number: at + 1, reason: bad.reason }
    }

    dates.extend(found)
  }

  dates.keys().sorted()
}
