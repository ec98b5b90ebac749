// Runs the whole writer, for the tests of each subject.
import random
import ./dates { Dates, Day }
import ./field { Capacity, Width }
import ./samples { dates_in, expect_well_split, gives_a_date_twice }
import ./writer { write, write_fields }

pub fn rewritten(code: Str) -> Text { write(dates_in(code).days).text }

fn codes_for(days: [Day], capacity: Capacity) -> List<Text> {
  write_fields(days, capacity).map(each => each.code.text)
}

// Returns the codes for a code's dates, once it has checked them.
pub fn split_up(code: Str, width: Width, spare: Size = 0) -> List<Text> {
  dates = dates_in(code)
  texts = codes_for(dates.days, Capacity { width, spare })
  expect_well_split(texts, dates, width, spare)
  texts
}

// Checks the rules for a width and a spare, and that the days' order makes no difference.
pub fn expect_rules_kept(take days: List<Day>, width: Width, spare: Size, seed: u64) {
  texts = codes_for(days, Capacity { width, spare })
  whole = write(days).text
  if whole.size + spare <= width and (spare == 0 or not gives_a_date_twice(whole)) {
    expect texts == [whole]
  } else {
    expect_well_split(texts, Dates.of(days), width, spare)
  }

  var rng = random.new(seed)
  rng.shuffle(edit days)
  expect codes_for(days, Capacity { width, spare }) == texts
}
