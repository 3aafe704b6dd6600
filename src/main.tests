// These tests run the real main, and the real Rust code, on a simulated machine. This file has the
// command line and lost output. Those in end_to_end/ have a subject each, and share these helpers.
import server/scenarios { CommandResult, run_command, start_command }

const article = """
  block padding-top=4
    block text=30 margin-bottom=20
    block margin-top=-15
    block margin-top=12 text=10
  """

pub fn with_tool(scene: fn()) {
  scenarios.run(main, autostart: false, files: [("article", article)], scene)
}

// This and the next two take the output without its last line end, as a `"""` string gives it.
pub fn success(output: Str) -> CommandResult { CommandResult { stdout: "{output}\n" } }

pub fn expect_layout(page: Str, expected: Str) {
  with_tool(() => {
    expect run_command("layout -", input: page) == success(expected)
  })
}

pub fn expect_pruned(page: Str, expected: Str) {
  with_tool(() => {
    expect run_command("prune -", input: page) == success(expected)
  })
}

pub fn expect_nothing_to_prune(page: Str) {
  with_tool(() => {
    expect run_command("prune -", input: page) == CommandResult {
      exit_code: 1,
      stderr: "margins: the two versions agree, so there's nothing to prune\n",
    }
  })
}

pub fn refusal(message: Str) -> CommandResult {
  CommandResult { exit_code: 2, stderr: "margins: {message}\n" }
}

// What most pages prune to.
pub const usual_example = """
  block margin-top=1 margin-bottom=-1  # both 1..1
  block margin-top=1                   # old 1..1, new 0..0
  # Margins 1, -1, 1 merge into 0.
  """

test "a count below one is refused" with scenarios {
  option = each("--pages 0", "--blocks 0", "--blocks=-1", "--pages many")
  with_tool(() => {
    refused = run_command("compare {option}")
    expect refused.exit_code == 2 and refused.stdout == ""
  })
}

test "more than a million blocks are refused" with scenarios {
  command = each("generate 1", "compare --pages 1")
  blocks = each("1000001", "10000000000", "99999999999999999999")
  with_tool(() => {
    expect run_command("{command} --blocks {blocks}")
      == refusal("--blocks must be from 1 to 1000000 (see --help)")
  })
}

test "the help gives the limit on --blocks" with scenarios {
  command = each("generate", "compare")
  with_tool(() => {
    help = run_command("{command} --help").stdout
    expect help.lines().any(line => line.contains("--blocks") and line.contains("(1 to 1000000)"))
  })
}

test "help is printed for the command that it's asked of" with scenarios {
  asked = each("help prune", "prune --help", "prune -h")
  expected = """
    usage: margins prune FILE
    cut a page on which they disagree down to a test case
      -h, --help
    """
  with_tool(() => { expect run_command(asked) == success(expected) })
}

test "output that nobody is left to read is lost, and the exit code says so" with scenarios {
  with_tool(() => {
    tool = start_command("layout -")
    tool.close_output()
    tool.type_text(article)
    tool.close_input()
    expect tool.wait_for_exit(1s) == 3
    expect tool.stderr() == ""
  })
}
