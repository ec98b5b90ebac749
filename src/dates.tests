fn listed(input: Str) -> Text {
  Dates.of(parse_list(input)).list().map(date => "{date}").join(" ")
}

expect listed("") == ""
expect listed("2027-03-01\n2027-01-04\n2027-03-01") == "2027-01-04 2027-03-01"
expect listed("\u{feff}2027-01-04\r\n\r\n  2028-02-29\t\r\n") == "2027-01-04 2028-02-29"
expect listed("9999-12-31\n0001-01-01\n") == "0001-01-01 9999-12-31"

test "a line that isn't one date is reported by its number" {
  line = each("2027-02-29", "0000-12-31", "2027-1-4", "20270104", "2027-01-04 2027-01-05", "soon")
  expect parse_list("2027-01-04\n\n{line}\n2027-01-05\n") fails NotADate { line_number: 3 }
}

test "every day reads back from its text" (day: Day) {
  expect parse_list("{date_of(day)}") == [day]
}
