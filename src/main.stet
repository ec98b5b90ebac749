// roomcode: writes the room calendar's code for a list of dates.
import cli
import io
import system
import ./comparison { Comparison, Mismatch }
import ./dates { Dates, NotADate, parse_list }
import ./old_module { BadCode, OldModule }
import ./writer

// Writes the room calendar's code for a repeating meeting. Each command reads FILE, or standard
// input if there's none.
type Command =
  | write(Source)    // print the code for a list of dates, one YYYY-MM-DD on each line
  | compare(Source)  // print both writers' codes for a list of dates, with their lengths
  | expand(Source)   // print the dates that the old reader finds in a code

data Source { file: cli.File? }

Command is cli.Cli
Source is cli.Cli { file as "FILE" }

fn Source.read(self) -> List<u8> {
  input = io.reader_or_stdin(@file?.path())
  input.read_all()
}

fn compare_writers(source: Source) -> Comparison {
  listed = parse_list(source.read())
  Comparison.of(Dates.of(listed).list(), writer.write(listed).text)
}

// Returns all that the command prints, so that nothing is printed if it fails.
fn run(command: Command) -> Text {
  match command {
    :write(source) => "{compare_writers(source).new_code}\n"
    :compare(source) => {
      both = compare_writers(source)
      "old {both.old_code.size} {both.old_code}\nnew {both.new_code.size} {both.new_code}\n"
    }
    :expand(source) => {
      code = source.read().trim().utf8_lossy()
      OldModule.expand(code).map(date => "{date}\n").join("")
    }
  }
}

fn main() -> u8 {
  command = cli.read<Command>("roomcode") catch e { return cli.report(e) }
  output = run(command) catch e {
    return match e {
      NotADate(bad) => io.report(
        1,
        "roomcode: line {bad.line_number}: expected a date from 0001-01-01 to 9999-12-31",
      )
      BadCode(bad) => io.report(1, "roomcode: {system.unquoted_line(bad.reason)}")
      io.Error(error) => io.report(2, "roomcode: {error}")
      Mismatch(mismatch) => io.report(3, "roomcode: {mismatch.message}")
    }
  }

  io.write_stdout(output) catch e { return io.report(2, "roomcode: the output was lost: {e}") }

  0
}
