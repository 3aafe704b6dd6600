// margins layout FILE
//
// Lays out pages with the old Rust engine and with its replacement, and shows where they disagree.
import cli
import io
import system
import ./comparison { Comparison }
import ./page { Page }
import ./page_file
import ./report

// Compares two ways of merging vertical margins: in pairs, and in whole groups.
data Options { command: Command }

type Command =
  | layout(file: cli.FileOrDash)  // show where both versions put a page's blocks

Options is cli.Cli { command as "COMMAND" }

type BadInput { message: Text }

fn read_page(file: cli.FileOrDash) -> Page {
  bytes = io.reader_or_stdin(file.path()).read_all() catch e { fail BadInput { message: "{e}" } }
  text = bytes.utf8() else fail BadInput { message: "{file.text()}: it isn't UTF-8 text" }
  page_file.parse(text) catch e { fail BadInput { message: "{file.text()}: {e.message()}" } }
}

fn run(command: Command) -> Text {
  match command {
    :layout(file) => {
      comparison = Comparison.of(read_page(file))
      report.annotated(comparison) + report.verdict(comparison)
    }
  }
}

fn main() -> u8 {
  options = cli.read<Options>("margins") catch e { return cli.report(e) }
  output = run(options.command) catch e {
    return io.report(2, "margins: {system.unquoted_line(e.message)}")
  }

  io.with_stdout(add => add(output)) catch e {
    return io.report(3, "margins: the output is incomplete: {e}")
  }

  0
}
