// These tests run the real main, and the real Python, on a simulated machine.
import system { FakeDisk, FakeEnv, FakeLog, FakeStdout }
import ./old_module { OldModule }
import ./samples { dates_in }

with Env = FakeEnv.new(),
  Fs, Disk = FakeDisk.new(),
  Log = FakeLog.new(),
  Stdout, Console = FakeStdout.new()

// Runs a command on a file that holds `input`, and returns its exit code.
fn run_on(command: Str, input: Str) -> u8 {
  Fs.files["in"] = copy input.bytes
  Env.arguments = "{command} in".words().map(word => "{word}")
  main()
}

test "write prints the code" {
  expect run_on("write", "2027-03-01\n2027-01-04\n2027-03-01\n") == 0
  expect Stdout.out == "20270104,20270301\n"
}

test "write ignores a byte-order mark, blank lines and the spaces around a date" {
  expect run_on("write", "\u{feff}2027-03-01\r\n\r\n  2027-01-04\t\r\n2027-03-01") == 0
  expect Stdout.out == "20270104,20270301\n"
}

test "write takes dates from both ends of the calendar" {
  expect run_on("write", "9999-12-31\n0001-01-03\n0001-01-01\n0001-01-04\n0001-01-02\n") == 0
  expect Stdout.out == "00010101-00010104D,99991231\n"
}

const mondays = "2027-01-25\n2027-01-04\n2027-01-18\n2027-01-11\n"

test "write finds a pattern" {
  expect run_on("write", mondays) == 0 and Stdout.out == "20270104-20270125Wm\n"
}

test "compare prints both codes" {
  expect run_on("compare", mondays) == 0
  expect Stdout.out == "old 35 20270104,20270111,20270118,20270125\nnew 19 20270104-20270125Wm\n"
}

test "compare finds the last days of the months of a leap year" {
  expect run_on("compare", "2028-04-30\n2028-02-29\n2028-01-31\n2028-03-31\n") == 0
  expect Stdout.out == "old 35 20280131,20280229,20280331,20280430\nnew 20 20280131-20280430M@L\n"
}

test "expand prints a code's dates" {
  expect run_on("expand", "20270104-20270125Wm!20270111\n") == 0
  expect Stdout.out == "2027-01-04\n2027-01-18\n2027-01-25\n"
}

test "expand prints a date that's one series' exception, if another gives it" {
  expect run_on("expand", "20270901-20271201M@1,20271025-20271108Wm!20271101\n") == 0
  expect Stdout.out == "2027-09-01\n2027-10-01\n2027-10-25\n2027-11-01\n2027-11-08\n2027-12-01\n"
}

test "expand refuses what isn't a code" {
  expect run_on("expand", "20270104,soon\n") == 1 and Stdout.out == ""
  expect Log.lines == ["roomcode: line 1: 'soon' is neither a date nor a series"]
}

test "expand prints the dates of several codes in order, each of them once" {
  expect run_on("expand", "\u{feff}20270201-20270401M@1\r\n\n  20270125-20270208Wm \n20270104") == 0
  expect Stdout.out == "2027-01-04\n2027-01-25\n2027-02-01\n2027-02-08\n2027-03-01\n2027-04-01\n"
}

test "expand prints nothing for no codes" {
  expect run_on("expand", each("", "\n", "\u{feff} \r\n\t\n")) == 0 and Stdout.out == ""
}

test "expand names the first bad line, and prints no dates" {
  expect run_on("expand", "20270104-20270118Wm\n\n20270230\nsoon\n") == 1 and Stdout.out == ""
  expect Log.lines == ["roomcode: line 3: '20270230' isn't a date"]
}

test "no dates have the empty code" { expect run_on("write", "\n") == 0 and Stdout.out == "\n" }

test "a line that isn't a date gives an error, and no code" {
  expect run_on("write", "2027-01-04\n2027-02-30\n") == 1 and Stdout.out == ""
  expect Log.lines == ["roomcode: line 2: expected a date from 0001-01-01 to 9999-12-31"]
}

test "write names the first of two bad lines, and counts blank ones" {
  expect run_on("write", "2027-01-04\n\n2027-02-29\nsoon\n") == 1 and Stdout.out == ""
  expect Log.lines == ["roomcode: line 3: expected a date from 0001-01-01 to 9999-12-31"]
}

test "a missing file is reported" {
  Env.arguments = ["write", "lost"]
  expect main() == 2 and Log.lines == ["roomcode: \"lost\": no such file or folder"]
  expect Stdout.out == ""
}

test "no code is printed if the old reader disagrees" {
  OldModule.expand.answer_next([])
  expect run_on(each("write", "compare"), "2027-01-04\n") == 3 and Stdout.out == ""
}

test "no code is printed if the old reader disagrees about the new code alone" {
  OldModule.expand.answer_next(dates_in("20270104-20270125Wm").list())
  OldModule.expand.answer_next([])
  expect run_on(each("write", "compare"), mondays) == 3 and Stdout.out == ""
  expect Log.lines == ["roomcode: the new code doesn't expand to the dates"]
}

test "compare prints neither code if the last line isn't a date" {
  expect run_on("compare", "{mondays}2027-02-0") == 1 and Stdout.out == ""
  expect Log.lines == ["roomcode: line 5: expected a date from 0001-01-01 to 9999-12-31"]
}

test "a code that fits the width is printed as it is without one" {
  list = "2027-01-04\n2027-01-06\n2027-01-11\n2027-01-13\n2027-01-20\n2027-01-25\n2027-01-27\n"
  expect run_on("write --width {each(29, 1_000_000)}", list) == 0
  expect Stdout.out == "20270104-20270127Wmw!20270118\n"
}

test "no dates have the empty code at any width" {
  (command, output) = each(("write", "\n"), ("compare", "old 0 \nnew 0 \n"))
  expect run_on("{command} {each("", "--width 8")}", "") == 0 and Stdout.out == output
}

test "the narrowest field holds one date" {
  expect run_on("write --width 8", "2027-01-18\n2027-01-04\n2027-01-11\n2027-01-04\n") == 0
  expect Stdout.out == "20270104\n20270111\n20270118\n"
}

test "a width that isn't a whole number from 8 to 1000000 is a wrong command line" {
  width = each("7", "0", "-8", "1000001", "8.0", "1e3", "0x10", "1_000", "wide", "9".repeat(30), "")
  expect run_on("{each("write", "compare")} --width {width}", mondays) == 2 and Stdout.out == ""
}

test "expand takes no width" {
  expect run_on("expand --width 8", "20270104\n") == 2 and Stdout.out == ""
}

test "no code is printed if the old reader finds the last one's date in another" {
  // It reads the old writer's two codes, and then the two new ones.
  answers = ["20270104", "20270111", "20270104,20270111"].map(code => dates_in(code).list())
  for answer in answers { OldModule.expand.answer_next(answer) }

  expect run_on("{each("write", "compare")} --width 8", "2027-01-04\n2027-01-11\n") == 3
  expect Stdout.out == "" and Log.lines == ["roomcode: the new code doesn't expand to the dates"]
}

const mondays_with_a_break =
  "2027-01-04\n2027-01-11\n2027-01-18\n2027-02-01\n2027-02-08\n2027-02-15\n2027-02-22\n"

test "compare prints a line for each of either writer's codes" {
  expect run_on("compare --width 19", mondays_with_a_break) == 0
  expect Stdout.out == """
    old 17 20270104,20270111
    old 17 20270118,20270201
    old 17 20270208,20270215
    old 8 20270222
    new 19 20270104-20270118Wm
    new 19 20270201-20270222Wm

    """
}

test "a code that leaves the spare room is the only one" {
  (options, code) = each(
    ("--width 38 --spare 9", "20270104-20270127Wmw!20270118"),
    ("--width 20 --spare 12", "20270104"),
    ("--width 1000000 --spare 999992", "20270104"),
    ("--width 40 --spare 9", ""),
  )
  list = dates_in(code).list().map(date => "{date}\n").join("")
  expect run_on("write {options}", list) == 0 and Stdout.out == "{code}\n"
}

test "a spare changes the new codes, and not the old writer's" {
  expect run_on("compare --width 28 --spare 9", mondays_with_a_break) == 0
  expect Stdout.out == """
    old 26 20270104,20270111,20270118
    old 26 20270201,20270208,20270215
    old 8 20270222
    new 19 20270104-20270118Wm
    new 19 20270201-20270222Wm

    """
}

test "a spare of 0 is the same as none" {
  expect run_on("write --width 28 {each("", "--spare 0")}", mondays_with_a_break) == 0
  expect Stdout.out == "20270104-20270222Wm!20270125\n"
}

test "the spare may come before the width, and the dates in any order" {
  dates = dates_in("20270104-20270414W2mw,20270112-20270422W2tr").list().reversed()
  expect run_on("write --spare 18 --width 43", dates.map(date => "{date}\n").join("")) == 0
  expect Stdout.out == "20270104-20270414W2mw\n20270112-20270422W2tr\n"
}

test "a spare never takes more codes than the old writer needs" {
  expect run_on("compare --width 28 --spare 9", "2027-01-04\n2027-03-19\n2027-11-30\n") == 0
  expect Stdout.out == "old 26 20270104,20270319,20271130\nnew 26 20270104,20270319,20271130\n"
}

test "the first list uses the spare room, so that the others can leave it" {
  list = "2027-01-04\n2027-02-19\n2027-03-09\n2027-05-27\n2027-06-16\n2027-09-25\n2027-11-30\n"
  expect run_on("compare --width 28 --spare 9", list) == 0
  expect Stdout.out == """
    old 26 20270104,20270219,20270309
    old 26 20270527,20270616,20270925
    old 8 20271130
    new 26 20270104,20270219,20270309
    new 17 20270527,20270616
    new 17 20270925,20271130

    """
}

test "a spare that isn't a whole number from 0 to the width less 8 is a wrong command line" {
  spare = each("13", "20", "-1", "9.0", "1e1", "0x9", "some", "9".repeat(30), "")
  expect run_on("{each("write", "compare")} --width 20 --spare {spare}", mondays) == 2
  expect Stdout.out == ""
}

test "a spare without a width is a wrong command line" {
  list = each("", "2027-01-04\n")
  expect run_on("{each("write", "compare", "expand")} --spare {each(0, 9)}", list) == 2
  expect Stdout.out == ""
}
