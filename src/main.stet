// roomcode: writes the room calendar's code for a list of dates.
import cli
import io
import system
import time
import ./comparison { Comparison, Mismatch }
import ./dates { Dates, Day, NotADate, has_bad_line, is_first_bad_line, lists, parse_list }
import ./expansion { NotACode, expand_lines }
import ./field { Capacity, Width }
import ./writer

// Writes the room calendar's code for a repeating meeting. Each command reads FILE, or standard
// input if there's none.
type Command =
  | write(Listing)    // print the code for a list of dates, one YYYY-MM-DD on each line
  | compare(Listing)  // print both writers' codes for a list of dates, with their lengths
  | expand(Source)    // print the dates that the old reader finds in codes, one on each line

data Source { file: cli.File? }

data Listing {
  file: cli.File?,
  width: Width?,  // split the dates among codes of at most N characters, one on each line
  // leave N characters of the width free, from 0 to the width less 8. A plain list of dates uses
  // them if there'd be more codes than the old writer's
  spare: Int?,
}
  where spare is none or width is not none, "--spare needs --width",
    if width is some(most) and spare is some(free) { 0 <= free <= most - 8 },
    "--spare has to be from 0 to the width less 8"

Command is cli.Cli
Source is cli.Cli { file as "FILE" }
Listing is cli.Cli { file as "FILE", width as "--width N" }

fn Listing.capacity(self) -> Capacity? {
  claim result?.width == @width
  claim if result is some(limit) { limit.spare == (@spare else 0) }

  Capacity { width: try @width, spare: @spare else 0 }
}

fn read_input(file: cli.File?) -> List<u8> {
  claim if succeeds {
    any io.Reader.read_all(_, _) returned all { result == all }
  }

  input = io.reader_or_stdin(file?.path())
  input.read_all()
}

fn compare_writers(input: [u8], capacity: Capacity?) -> Comparison {
  claim (fails NotADate { .. }) == has_bad_line(input)
  claim if fails NotADate { line_number } { is_first_bad_line(input, line_number) }

  // A good list is only refused if its codes fail the check.
  claim if fails { has_bad_line(input) or Comparison.of failed _ }

  // The new codes are the writer's, for this width and spare, and the dates on the input's lines.
  claim if succeeds {
    any writer.write_fields(listed, limit) returned bookings {
      limit == capacity
        and result.new_codes == bookings.map(booking => booking.code.text)
        and every day: Day { listed.has(day) == lists(input, day) }
    }
  }

  // The old reader has expanded both writers' codes to those dates, each of them once.
  claim if succeeds {
    any Comparison.of(dates, _, most) returned both {
      both == result
        and most == capacity?.width
        and dates.map(date => time.epoch_day(date)).strictly_sorted((a, b) => a < b)
        and every date: time.Date { dates.has(date) == lists(input, time.epoch_day(date)) }
    }
  }

  listed = parse_list(input)
  new_codes = writer.write_fields(listed, capacity).map(booking => booking.code.text)
  Comparison.of(Dates.of(listed).list(), new_codes, capacity?.width)
}

// Returns all that the command prints, so that nothing is printed if it fails.
fn run(command: Command) -> Text {
  claim before read_input(file) {
    match command {
      :write(listing) | :compare(listing) => file == listing.file
      :expand(source) => file == source.file
    }
  }

  // It makes up no failure of its own, and hides none.
  claim if fails and command is not :expand(_) { read_input failed _ or compare_writers failed _ }
  claim if compare_writers failed NotADate { .. } { fails NotADate { .. } }
  claim if compare_writers failed Mismatch(_) { fails Mismatch(_) }
  claim if read_input failed _ { fails io.Error { .. } }
  claim if succeeds and command is :write(listing) | :compare(listing) {
    any read_input(_) returned input {
      any compare_writers(given, capacity) returned both {
        given == input
          and capacity == listing.capacity()
          and result
            == if command is :write(_) {
              both.new_codes.map(code => "{code}\n").join("")
            } else {
              both.old_codes.map(code => "old {code.size} {code}\n").join("")
                + both.new_codes.map(code => "new {code.size} {code}\n").join("")
            }
      }
    }
  }

  match command {
    :write(listing) => {
      both = compare_writers(read_input(listing.file), listing.capacity())
      both.new_codes.map(code => "{code}\n").join("")
    }
    :compare(listing) => {
      both = compare_writers(read_input(listing.file), listing.capacity())
      both.old_codes.map(code => "old {code.size} {code}\n").join("")
        + both.new_codes.map(code => "new {code.size} {code}\n").join("")
    }
    :expand(source) => expand_lines(read_input(source.file)).map(date => "{date}\n").join("")
  }
}

fn main() -> u8 {
  // Apart from the help, all that's printed is the whole output of a command that has succeeded.
  claim before io.write_stdout(output) {
    any run(_) returned text { output == text.bytes }
  }

  claim never uses Stdout except [io.write_stdout, cli.read, cli.report]

  // The command that was asked for is run, and the exit code is 0 only if its output was written.
  claim cli.read<Command> failed _
    or any cli.read<Command>(_, _, _, _, _) returned asked { run(command: asked) called }
  claim if run failed _ { result != 0 }
  claim if run failed NotADate { .. } or run failed NotACode { .. } { result == 1 }
  claim if run failed io.Error { .. } or io.write_stdout failed _ { result == 2 }
  claim if run failed Mismatch(_) { result == 3 }
  claim if run returned _ {
    io.write_stdout.calls.size == 1 and (result == 0) == (io.write_stdout returned _)
  }

  command = cli.read<Command>("roomcode") catch e { return cli.report(e) }
  output = run(command) catch e {
    return match e {
      NotADate(bad) => io.report(
        1,
        "roomcode: line {bad.line_number}: expected a date from 0001-01-01 to 9999-12-31",
      )
      NotACode(bad) =>
        io.report(1, "roomcode: line {bad.line_number}: {system.unquoted_line(bad.reason)}")
      io.Error(error) => io.report(2, "roomcode: {error}")
      Mismatch(mismatch) => io.report(3, "roomcode: {mismatch.message}")
    }
  }

  io.write_stdout(output) catch e { return io.report(2, "roomcode: the output was lost: {e}") }

  0
}
