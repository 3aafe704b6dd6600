// margins compare [--pages N] [--seed N] [--blocks N] [--extended]
// margins generate NUMBER [--seed N] [--blocks N] [--extended]
// margins layout FILE
// margins prune FILE
//
// Lays out pages with the old Rust engine and with its replacement, and shows where they disagree.
import cli
import io
import system
import ./comparison { Comparison, Mismatch }
import ./generate { BlockCount, Count, default_blocks }
import ./last_gap
import ./page { Page }
import ./page_file
import ./prune
import ./report
import ./survey

// Compares two ways of merging vertical margins: in pairs, and in whole groups.
data Options { command: Command }

type Command =
  | compare(Compare)  // try generated pages, and prune each mismatch to a test case
  | generate(number: Count, Generate)  // print one of the pages that compare tries
  | layout(file: cli.FileOrDash)  // show where both versions put a page's blocks
  | prune(file: cli.FileOrDash)  // cut a page on which they disagree down to a test case

const default_seed = 1

data Compare {
  pages: Count = 1000,                  // how many pages to try
  seed: Int = default_seed,             // the same seed gives the same pages
  blocks: BlockCount = default_blocks,  // the most blocks on a page
  extended: Bool,                       // use height, min-height and flow-root too
}

data Generate {
  seed: Int = default_seed,             // the seed that compare was given
  blocks: BlockCount = default_blocks,  // the most blocks that compare was given
  extended: Bool,                       // use height, min-height and flow-root too
}

Options is cli.Cli { command as "COMMAND" }
Compare is cli.Cli
Generate is cli.Cli

type Refusal { exit_code: u8 = 2, message: Text }

fn read_page(file: cli.FileOrDash) -> Page {
  // The page is made from all that was read.
  claim before page_file.parse(text) {
    last io.Reader.read_all returned contents and contents == text.bytes
  }

  claim if succeeds { page_file.parse returned _ }

  // No command gets a page without blocks, and any other page is passed on whole.
  claim if succeeds { not result.blocks.is_empty() }
  claim every page_file.parse returned page {
    if page.blocks.is_empty() {
      fails Refusal { exit_code: 2, .. }
    } else {
      succeeds and result == page
    }
  }

  bytes = io.reader_or_stdin(file.path()).read_all() catch e { fail Refusal { message: "{e}" } }
  text = bytes.utf8() else fail Refusal { message: "{file.text()}: it isn't UTF-8 text" }
  page = page_file.parse(text) catch e { fail Refusal { message: "{file.text()}: {e.message()}" } }
  if page.blocks.is_empty() {
    fail Refusal { message: "{file.text()}: the page has no blocks" }
  }

  page
}

fn run_compare(options: Compare) -> Text {
  // The report is of all that was found, on just the pages that were asked for.
  claim last report.findings returned text and text == result
  claim before report.findings(pages, examples) {
    pages == options.pages
      and last survey.run(options.seed, pages, options.blocks, options.extended) returned found
      and found == examples
  }

  examples = survey.run(options.seed, options.pages, options.blocks, options.extended)
  report.findings(options.pages, examples)
}

fn run_generate(number: Count, options: Generate) -> Text {
  // What's shown is the page that has this number and these options.
  claim last generate.numbered_page(
    options.seed, number, options.blocks, options.extended,
  ) returned asked and last page_file.text_for(asked) returned result

  page = generate.numbered_page(options.seed, number, options.blocks, options.extended)
  page_file.text_for(page)
}

fn run_layout(take page: Page) -> Text {
  proved require not page.blocks.is_empty()

  // What's shown is this page, then the note on its last gap if that's wrong, and then the verdict
  // on the whole page.
  claim last report.annotated(compared) returned text
    and Comparison.of(page) returned compared
    and last last_gap.find_wrong(compared) returned found
    and last report.verdict(compared) returned verdict
    and if found is some(gap) {
      last report.last_gap_note(gap) returned note
        and result.bytes == text.bytes + note.bytes + verdict.bytes
    } else {
      result.bytes == text.bytes + verdict.bytes
    }

  comparison = Comparison.of(page)
  note = last_gap.find_wrong(comparison).map(gap => report.last_gap_note(gap)) else ""
  report.annotated(comparison) + note + report.verdict(comparison)
}

fn run_prune(take page: Page) -> Text {
  // What's shown was pruned from this page, and still disagrees.
  claim if succeeds {
    last prune.prune(found) returned pruned
      and found.comparison.page == page
      and last report.annotated(shown) returned text
      and shown == pruned.comparison
      and shown.old_positions != shown.new_positions
      and text == result
  }

  mismatch = Mismatch.find(page) else fail Refusal {
    exit_code: 1,
    message: "the two versions agree, so there's nothing to prune",
  }

  report.annotated(prune.prune(mismatch).comparison)
}

fn run(command: Command) -> Text {
  // The output is from the command that was asked for, given its options or the page that was read.
  claim if succeeds {
    match command {
      :compare(options) => last run_compare(options) returned result
      :generate(number, options) => last run_generate(number, options) returned result
      :layout(_) => last read_page returned page and last run_layout(page) returned result
      :prune(_) => last read_page returned page and last run_prune(page) returned result
    }
  }

  claim if command is :compare(_) { succeeds }
  claim if command is :layout(_) { succeeds or read_page failed _ }

  match command {
    :compare(options) => run_compare(options)
    :generate(number, options) => run_generate(number, options)
    :layout(file) => run_layout(read_page(file))
    :prune(file) => run_prune(read_page(file))
  }
}

fn main() -> u8 {
  claim run called or cli.read<Options> failed _
  claim before run(command) {
    last cli.read<Options> returned asked and asked.command == command
  }

  // Once a command has its output, it either writes all of that and exits with 0, or exits with 3.
  claim every run returned output {
    result == 3 or (result == 0 and io.printed() == output.bytes)
  }

  // Whatever was asked for, 0 means that the answer was written, and nothing else ends the program.
  claim Exit.quit never called
  claim if result == 0 { io.write_stdout returned _ }

  claim run never returned _ or io.write_stdout called
  claim if io.write_stdout failed _ { result == 3 }
  claim if io.write_stdout returned _ { result == 0 }

  // Help is output like any other, so it's printed here.
  options = cli.read<Options>("margins", prints_help: false) catch e {
    if e.reason is not :help { return cli.report(with_limit(e)) }
    return print(e.help.map(line => "{line.unquoted()}\n").join(""))
  }

  output = run(options.command) catch e {
    return io.report(e.exit_code, "margins: {system.unquoted_line(e.message)}")
  }

  print(output)
}

// Of a number that's too long for an Int, cli would only say that it's "out of range".
fn with_limit(take error: cli.Error) -> cli.Error {
  // Only the wording changes, so this can't become a request for help, which would exit with 0.
  claim result.reason == (old error).reason

  if error.reason is not :invalid or error.name != "--blocks" { return error }
  cli.invalid("margins", "--blocks must be from 1 to {generate.block_limit}")
}

// Returns the exit code.
fn print(output: Str) -> u8 {
  io.write_stdout(output) catch e {
    if e.reason is :closed { return 3 }  // A reader such as `head` has seen enough, so say nothing.
    return io.report(3, "margins: the output is incomplete: {e}")
  }

  0
}
