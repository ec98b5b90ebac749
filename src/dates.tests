fn listed(input: Str) -> Text {
  Dates.of(parse_list(input)).list().map(date => "{date}").join(" ")
}

expect listed("") == ""
expect listed("2027-03-01\n2027-01-04\n2027-03-01") == "2027-01-04 2027-03-01"
expect listed("\u{feff}2027-01-04\r\n\r\n  2028-02-29\t\r\n") == "2027-01-04 2028-02-29"
expect listed("9999-12-31\n0001-01-01\n") == "0001-01-01 9999-12-31"

test "a line that isn't one date is reported by its number" {
  line = each("2027-02-29", "0000-12-31", "2027-1-4", "20270104", "2027-01-04 2027-01-05", "soon")
  expect parse_list("2027-01-04\n\n{line}\n2027-01-05\n") fails NotADate { line_number: 3 }
}

test "every day reads back from its text" (day: Day) {
  expect parse_list("{date_of(day)}") == [day]
}

test "a date with anything else on its line is refused, and not cut down to the date" {
  line = each(
    "2027-01-04x",
    "2027-01-045",
    "2027-01-04,",
    "2027-01-04T09:00",
    "2027-01-04\r2027-01-05",
    "2027-01-04\u{0}",
    "+2027-01-04",
    "12027-01-04",
    "# 2027-01-04",
    "\u{a0}2027-01-04",
    "\u{feff}2027-01-04",
  )
  expect parse_list("2027-01-03\n{line}") fails NotADate { line_number: 2 }
}

test "a heading isn't skipped, and nor is a line that isn't UTF-8" {
  expect parse_list("Date\n2027-01-04\n") fails NotADate { line_number: 1 }
  expect parse_list(concat(["2027-01-04\n", [0xff]])) fails NotADate { line_number: 2 }
}

table Padding | text: Str {
  nothing     | ""
  spaces      | "  "
  tab         | "\t"
  return_key  | "\r"
}

// A line with no day is blank.
data Line { before: Padding, day: Day?, after: Padding }

fn Line.text(self) -> Text {
  date = @day.map(day => "{date_of(day)}") else ""
  "{@before.text}{date}{@after.text}"
}

test "every line of a list is read, and a bad one anywhere is reported" (
  lines: List<Line>,
  has_mark: Bool,
  place: u8,
) {
  start = if has_mark { "\u{feff}" } else { "" }
  var texts = lines.map(line => line.text())
  expect parse_list(start + texts.join("\n")) == lines.filter_map(line => line.day)

  at = place % (texts.size + 1)
  texts.insert(at, "2027-04-31")
  texts.push("another bad line")
  expect parse_list(start + texts.join("\n")) fails NotADate(bad) and bad.line_number == at + 1
}
