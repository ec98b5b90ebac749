// These tests call the real Python. Their dates were read from a wall calendar.

fn expanded(code: Str) -> Text { OldModule.expand(code).map(date => "{date}").join(" ") }

test "the old writer lists each date once, in order" {
  early = Date { year: 987, month: 6, day: 5 }
  late = Date { year: 2027, month: 1, day: 4 }
  expect OldModule.write([late, early, late]) == "09870605,20270104"
  expect OldModule.write([]) == ""
}

test "a code stands for the dates of all its terms" {
  expect expanded("") == ""
  expect expanded("20270301,20270104-20270106D,20270105")
    == "2027-01-04 2027-01-05 2027-01-06 2027-03-01"
}

test "an interval counts from the day, week or month of the first date" {
  expect expanded("20270125-20270220D10") == "2027-01-25 2027-02-04 2027-02-14"
  expect expanded("20270106-20270201W2mu") == "2027-01-10 2027-01-18 2027-01-24 2027-02-01"
  expect expanded("20271120-20280601M3@15") == "2028-02-15 2028-05-15"
}

test "a position counts days or weekdays, or names the last" {
  expect expanded("20270101-20270228M@2t@Lf") == "2027-01-12 2027-01-29 2027-02-09 2027-02-26"
  expect expanded("20280101-20280430M@L") == "2028-01-31 2028-02-29 2028-03-31 2028-04-30"
}

test "a month that lacks a position is passed over" {
  expect expanded("20270101-20270430M@31") == "2027-01-31 2027-03-31"
  expect expanded("20270101-20270430M@5f") == "2027-01-29 2027-04-30"
  expect expanded("20960229-21040229M12@29") == "2096-02-29 2104-02-29"
}

test "an exception takes a date out of its own term only" {
  expect expanded("20270104-20270125Wm!20270111!20270118") == "2027-01-04 2027-01-25"
  expect expanded("20270111,20270104-20270111Wm!20270111") == "2027-01-04 2027-01-11"
}

test "a series can reach either end of the calendar" {
  expect expanded("00010101-00010108Wm") == "0001-01-01 0001-01-08"
  expect expanded("99991224-99991231Wfu") == "9999-12-24 9999-12-26 9999-12-31"
}

test "text that isn't a code is refused" {
  code = each(
    ",",
    "2027011",
    "20270230",
    "00000101",
    "20270105-20270104D",
    "20270104-20270111",
    "20270104-20270111D0",
    "20270104-20270111Dm",
    "20270104-20270111W",
    "20270104-20270111Wx",
    "20270104-20270111M@32",
    "20270104-20270111M@6m",
    "20270104-20270111D!2027",
  )
  expect OldModule.expand(code) fails BadCode { .. }
}
