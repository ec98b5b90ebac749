import ./samples { dates_in }

fn two_mondays() -> List<Date> { dates_in("20270104,20270111").list() }

test "a code that's exact and no longer passes" {
  expect Comparison.of(two_mondays(), ["20270111,20270104"]).old_codes == ["20270104,20270111"]
}

test "a code that loses a date, adds one or can't be read is refused" {
  code = each("20270104", "20270104-20270118Wm", "20270104,20270112", "mondays")
  expect Comparison.of(two_mondays(), [code]) fails Mismatch.new_code_differs
}

test "a code that's exact but longer is refused" {
  expect Comparison.of(two_mondays(), ["20270104-20270111Wm"]) fails Mismatch.new_code_longer
}

test "a mistake of the old writer's is reported" {
  OldModule.write.answer_next("20270104,20270112")
  expect Comparison.of(two_mondays(), ["20270104,20270111"]) fails Mismatch.old_code_differs
}

fn five_mondays() -> List<Date> { dates_in("20270104-20270201Wm").list() }

test "the old writer fills each field with as many dates as fit" {
  new_codes: List<Text> = ["20270104-20270201Wm"]
  expect Comparison.of(five_mondays(), new_codes, 25).old_codes
    == ["20270104,20270111", "20270118,20270125", "20270201"]
  expect Comparison.of(five_mondays(), new_codes, 26).old_codes
    == ["20270104,20270111,20270118", "20270125,20270201"]
  expect Comparison.of([], [""], 8).old_codes == [""]
}

test "codes pass only if they give each date exactly once, though their dates may interleave" {
  first: Text = "20270104-20270201W2m"
  expect Comparison.of(five_mondays(), [first, "20270111,20270125"], 20).new_codes.size == 2

  second = each("20270111-20270125Wm", "20270111", "20270111,20270118", "20270111,soon")
  expect Comparison.of(five_mondays(), [first, second], 20) fails Mismatch.new_code_differs
}

test "a date in two of the old writer's fields is reported" {
  OldModule.write.answer_next("20270104,20270111")
  expect Comparison.of(two_mondays(), ["20270104", "20270111"], 8) fails Mismatch.old_code_differs
}

test "more codes than the old writer needs are refused" {
  expect Comparison.of(two_mondays(), ["20270104", "20270111"], 17) fails Mismatch.more_new_codes
}
