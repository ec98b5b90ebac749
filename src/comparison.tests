import ./samples { dates_in }

fn two_mondays() -> List<Date> { dates_in("20270104,20270111").list() }

test "a code that's exact and no longer passes" {
  expect Comparison.of(two_mondays(), "20270111,20270104").old_code == "20270104,20270111"
}

test "a code that loses a date, adds one or can't be read is refused" {
  code = each("20270104", "20270104-20270118Wm", "20270104,20270112", "mondays")
  expect Comparison.of(two_mondays(), code) fails Mismatch.new_code_differs
}

test "a code that's exact but longer is refused" {
  expect Comparison.of(two_mondays(), "20270104-20270111Wm") fails Mismatch.new_code_longer
}

test "a mistake of the old writer's is reported" {
  OldModule.write.answer_next("20270104,20270112")
  expect Comparison.of(two_mondays(), "20270104,20270111") fails Mismatch.old_code_differs
}
