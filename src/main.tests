// These tests run the real main, and the real Rust code, on a simulated machine.
import server/scenarios { CommandResult, run_command, start_command, write_file }
import ./css_model
import ./old_engine { OldEngine }
import ./samples { Sketch, nested, page_of }

const article = """
  block padding-top=4
    block text=30 margin-bottom=20
    block margin-top=-15
    block margin-top=12 text=10
  """

fn with_tool(scene: fn()) {
  scenarios.run(main, autostart: false, files: [("article", article)], scene)
}

// These take the expected output without its last line end, which is how a `"""` string gives it.
fn success(output: Str) -> CommandResult { CommandResult { stdout: "{output}\n" } }

fn expect_layout(page: Str, expected: Str) {
  with_tool(() => {
    expect run_command("layout -", input: page) == success(expected)
  })
}

fn expect_pruned(page: Str, expected: Str) {
  with_tool(() => {
    expect run_command("prune -", input: page) == success(expected)
  })
}

fn expect_nothing_to_prune(page: Str) {
  with_tool(() => {
    expect run_command("prune -", input: page) == CommandResult {
      exit_code: 1,
      stderr: "margins: the two versions agree, so there's nothing to prune\n",
    }
  })
}

fn refusal(message: Str) -> CommandResult {
  CommandResult { exit_code: 2, stderr: "margins: {message}\n" }
}

// What most pages prune to.
const usual_example = """
  block margin-top=1 margin-bottom=-1  # both 1..1
  block margin-top=1                   # old 1..1, new 0..0
  # Margins 1, -1, 1 merge into 0.
  """

test "layout shows both versions' positions" with scenarios {
  expected = """
    block padding-top=4               # old 0..56, new 0..49
      block text=30 margin-bottom=20  # both 4..34
      block margin-top=-15            # both 39..39
      block margin-top=12 text=10     # old 46..56, new 39..49
    # Margins 20, -15, 12 merge into 5.
    # The two versions disagree.
    """
  with_tool(() => {
    expect run_command("layout article") == success(expected)
    expect run_command("layout -", input: "{expected}\n") == success(expected)
  })
}

test "layout says when the versions agree" with scenarios {
  expected = """
    block margin-top=-3 text=5  # both -3..2
    # The two versions agree.
    """
  expect_layout("block margin-top=-3 text=5", expected)
}

test "the versions disagree even if only an outer block's bottom differs" with scenarios {
  page = """
    block padding-bottom=1
      block text=10 margin-bottom=20
      block margin-top=-15 margin-bottom=12

    """
  expected = """
    block padding-bottom=1                   # old 0..23, new 0..16
      block text=10 margin-bottom=20         # both 0..10
      block margin-top=-15 margin-bottom=12  # both 15..15
    # Margins 20, -15, 12 merge into 5.
    # The two versions disagree.
    """
  expect_layout(page, expected)
}

test "a block isn't marked as both if only its top differs" with scenarios {
  page = """
    block margin-top=20 margin-bottom=-15
    block margin-top=12 text=10 padding-bottom=1
      block margin-top=-20 margin-bottom=15
      block margin-top=-12 text=30

    """
  expected = """
    block margin-top=20 margin-bottom=-15         # both 20..20
    block margin-top=12 text=10 padding-bottom=1  # old 12..41, new 5..41
      block margin-top=-20 margin-bottom=15       # old 2..2, new -5..-5
      block margin-top=-12 text=30                # both 10..40
    # Margins 20, -15, 12 merge into 5.
    # Margins -20, 15, -12 merge into -5.
    # The two versions disagree.
    """
  expect_layout(page, expected)
}

// The old engine makes the gap below these blocks 12 pixels, where it should be 5.
const wrong_last_gap = "block text=10 margin-bottom=20\nblock margin-top=-15 margin-bottom=12\n"

test "the gap below the last block is only compared if a bare block follows it" with scenarios {
  with_tool(() => {
    expect run_command("layout -", input: wrong_last_gap).stdout
      .ends_with("# The two versions agree.\n")

    lines =
      run_command("layout -", input: "{wrong_last_gap}block\n").stdout.lines().map(line => "{line}")
    expect lines[2].ends_with("# old 22..22, new 15..15")
    expect lines.last() == "# The two versions disagree."
  })
}

test "prune has nothing to prune if only the gap below the last block is wrong" with scenarios {
  expect_nothing_to_prune(wrong_last_gap)
}

test "layout mentions a wrong gap below the last block, and the versions still agree"
    with scenarios {
  expected = """
    block text=10 margin-bottom=20         # both 0..10
    block margin-top=-15 margin-bottom=12  # both 15..15
    # Margins 20, -15, 12 merge into 5.
    # The gap below the last block isn't compared. A bare block there would be at old 22, new 15.
    # The two versions agree.
    """
  expect_layout(wrong_last_gap, expected)
}

test "layout mentions a wrong gap that comes out of a block with a minimum" with scenarios {
  page = """
    block margin-bottom=12 min-height=2000
      block text=10 margin-bottom=20
      block margin-top=-15
    """
  expected = """
    block margin-bottom=12 min-height=2000  # both 0..2000
      block text=10 margin-bottom=20        # both 0..10
      block margin-top=-15                  # both 15..15
    # Margins 20, -15, 12 merge into 5.
    # The gap below the last block isn't compared. A bare block there would be at old 2012, new 2005.
    # The two versions agree.
    """
  expect_layout(page, expected)
}

test "layout mentions a wrong gap that's above the page's top" with scenarios {
  page = """
    block margin-top=-20
    block margin-top=15 margin-bottom=-12
    """
  expected = """
    block margin-top=-20                   # both -20..-20
    block margin-top=15 margin-bottom=-12  # both -5..-5
    # Margins -20, 15, -12 merge into -5.
    # The gap below the last block isn't compared. A bare block there would be at old -12, new -5.
    # The two versions agree.
    """
  expect_layout(page, expected)
}

test "layout doesn't mention a last gap that both versions get right" with scenarios {
  page = """
    block text=10 margin-bottom=20
    block margin-top=12 margin-bottom=-15
    """
  expected = """
    block text=10 margin-bottom=20         # both 0..10
    block margin-top=12 margin-bottom=-15  # both 30..30
    # Margins 20, 12, -15 merge into 5.
    # The two versions agree.
    """
  expect_layout(page, expected)
}

test "layout doesn't mention a wrong gap that a height hides" with scenarios {
  page = """
    block height=40
      block text=10 margin-bottom=20
      block margin-top=-15 margin-bottom=12
    """
  expected = """
    block height=40                          # both 0..40
      block text=10 margin-bottom=20         # both 0..10
      block margin-top=-15 margin-bottom=12  # both 15..15
    # Margins 20, -15, 12 merge into 5.
    # The two versions agree.
    """
  expect_layout(page, expected)
}

test "layout doesn't mention the last gap of a page that already disagrees" with scenarios {
  page = """
    block margin-top=20 margin-bottom=-15
    block margin-top=12 text=10 margin-bottom=20
    block margin-top=-15 margin-bottom=12
    """
  expected = """
    block margin-top=20 margin-bottom=-15         # both 20..20
    block margin-top=12 text=10 margin-bottom=20  # old 12..22, new 5..15
    block margin-top=-15 margin-bottom=12         # old 27..27, new 20..20
    # Margins 20, -15, 12 merge into 5.
    # Margins 20, -15, 12 merge into 5.
    # The two versions disagree.
    """
  expect_layout(page, expected)
}

// A longer page nearly always disagrees before it gets to its last gap.
type FewSketches = List<Sketch> where 1 <= it.size <= 4

// This asks the Rust code afresh, and uses the model in place of the new layout.
fn expected_ending(blocks: [Block]) -> Text {
  if OldEngine.lay_out(blocks) != css_model.lay_out(blocks) {
    return "# The two versions disagree.\n"
  }

  followed = blocks + [Block {}]
  (by_old, by_new) = (OldEngine.lay_out(followed), css_model.lay_out(followed))
  if by_old == by_new { return "# The two versions agree.\n" }

  "# The gap below the last block isn't compared. A bare block there would be at "
    + "old {by_old[blocks.size].top}, new {by_new[blocks.size].top}.\n"
    + "# The two versions agree.\n"
}

test "layout only agrees without a hint if a bare block at the end would agree too" (
  sketches: FewSketches,
  loose: [Block; 2],
  seed: Int,
) with scenarios {
  set_time_limit(120s)

  pages = [page_of(sketches), generate.numbered_page(seed, 1, 12, extended: true), nested(loose)]
  with_tool(() => {
    for page in pages {
      expected = report.annotated(Comparison.of(page)) + expected_ending(page.blocks)
      expect run_command("layout -", input: page_file.text_for(page))
        == CommandResult { stdout: expected }
    }
  })
}

test "a flow root keeps its children's margins in, and is never empty" with scenarios {
  page = """
    block text=10 margin-bottom=20
    block flow-root margin-top=-8 margin-bottom=4
      block margin-top=20 text=24 margin-bottom=12
    block flow-root margin-top=16 margin-bottom=7
    block margin-top=3 text=10
    """
  expected = """
    block text=10 margin-bottom=20                  # both 0..10
    block margin-top=-8 margin-bottom=4 flow-root   # both 22..78
      block margin-top=20 text=24 margin-bottom=12  # both 42..66
    block margin-top=16 margin-bottom=7 flow-root   # both 94..94
    block margin-top=3 text=10                      # both 101..111
    # Margins 20, -8 merge into 12.
    # Margins 4, 16 merge into 16.
    # Margins 7, 3 merge into 7.
    # The two versions agree.
    """
  expect_layout(page, expected)
}

test "empty children merge with one margin of a block with a minimum, not both" with scenarios {
  page = """
    block margin-top=5 min-height=10 margin-bottom=3
      block margin-top=8 margin-bottom=30
    block padding-top=1 min-height=10 margin-bottom=3
      block margin-top=8 margin-bottom=30
    block text=1
    """
  expected = """
    block margin-top=5 margin-bottom=3 min-height=10   # both 30..40
      block margin-top=8 margin-bottom=30              # both 30..30
    block padding-top=1 margin-bottom=3 min-height=10  # both 43..54
      block margin-top=8 margin-bottom=30              # both 52..52
    block text=1                                       # both 84..85
    # Margins 5, 8, 30 merge into 30.
    # Margins 8, 30, 3 merge into 30.
    # The two versions agree.
    """
  expect_layout(page, expected)
}

test "what follows a height starts from its bottom edge, whatever overflows" with scenarios {
  page = """
    block margin-top=10 height=30 padding-bottom=2 margin-bottom=5
      block margin-top=16 text=50 margin-bottom=40
    block height=20 margin-bottom=6
      block text=8 margin-bottom=30
    block margin-top=4 text=10
    """
  expected = """
    block margin-top=10 padding-bottom=2 margin-bottom=5 height=30  # both 16..48
      block margin-top=16 text=50 margin-bottom=40                  # both 16..66
    block margin-bottom=6 height=20                                 # both 53..73
      block text=8 margin-bottom=30                                 # both 53..61
    block margin-top=4 text=10                                      # both 79..89
    # Margins 10, 16 merge into 16.
    # Margins 6, 4 merge into 6.
    # The two versions agree.
    """
  expect_layout(page, expected)
}

test "a minimum lets its last child's margin out, and beats a smaller height" with scenarios {
  page = """
    block min-height=100 margin-bottom=5
      block text=20 margin-bottom=16
    block min-height=10 margin-bottom=5
      block text=20 margin-bottom=16
    block min-height=25 height=10 border-top=1
      block text=4 margin-bottom=50
    block text=1
    """
  expected = """
    block margin-bottom=5 min-height=100        # both 0..100
      block text=20 margin-bottom=16            # both 0..20
    block margin-bottom=5 min-height=10         # both 116..136
      block text=20 margin-bottom=16            # both 116..136
    block border-top=1 height=10 min-height=25  # both 152..178
      block text=4 margin-bottom=50             # both 153..157
    block text=1                                # both 178..179
    # Margins 16, 5 merge into 16.
    # Margins 16, 5 merge into 16.
    # The two versions agree.
    """
  expect_layout(page, expected)
}

test "margins merge through a height of zero only if the block is empty" with scenarios {
  page = """
    block text=10 margin-bottom=20
    block min-height=0 height=0
      block margin-top=-15
    block margin-top=12 text=10 height=0 margin-bottom=3
    block text=5
    """
  expected = """
    block text=10 margin-bottom=20                        # both 0..10
    block height=0                                        # both 15..15
      block margin-top=-15                                # both 15..15
    block margin-top=12 text=10 margin-bottom=3 height=0  # old 22..22, new 15..15
    block text=5                                          # old 25..30, new 18..23
    # Margins 20, -15, 12 merge into 5.
    # The two versions disagree.
    """
  expect_layout(page, expected)
}

test "a height hides a wrong gap inside it, and a low minimum doesn't" with scenarios {
  page = """
    block flow-root height=40
      block text=10 margin-bottom=20
      block margin-top=-15 margin-bottom=12
    block flow-root min-height=18
      block text=10 margin-bottom=20
      block margin-top=-15 margin-bottom=12
    """
  expected = """
    block height=40 flow-root                # both 0..40
      block text=10 margin-bottom=20         # both 0..10
      block margin-top=-15 margin-bottom=12  # both 15..15
    block min-height=18 flow-root            # old 40..62, new 40..58
      block text=10 margin-bottom=20         # both 40..50
      block margin-top=-15 margin-bottom=12  # both 55..55
    # Margins 20, -15, 12 merge into 5.
    # Margins 20, -15, 12 merge into 5.
    # The two versions disagree.
    """
  expect_layout(page, expected)
}

test "with border-box, a height takes in the borders and padding" with scenarios {
  page = """
    block border-box height=64 padding-top=12 padding-bottom=12 border-bottom=1
      block margin-top=4 text=32
    block height=64 padding-top=12 padding-bottom=12 border-bottom=1
      block margin-top=4 text=32
    """
  expected = """
    block padding-top=12 padding-bottom=12 border-bottom=1 height=64 border-box  # both 0..64
      block margin-top=4 text=32                                                 # both 16..48
    block padding-top=12 padding-bottom=12 border-bottom=1 height=64             # both 64..153
      block margin-top=4 text=32                                                 # both 80..112
    # The two versions agree.
    """
  expect_layout(page, expected)
}

test "a border box's minimum does too, and lets its last child's margin out" with scenarios {
  page = """
    block border-box min-height=100 padding-top=10 margin-bottom=5
      block text=20 margin-bottom=16
    block border-box min-height=25 padding-top=10 margin-bottom=5
      block text=20 margin-bottom=16
    block text=1
    """
  expected = """
    block padding-top=10 margin-bottom=5 min-height=100 border-box  # both 0..100
      block text=20 margin-bottom=16                                # both 10..30
    block padding-top=10 margin-bottom=5 min-height=25 border-box   # both 116..146
      block text=20 margin-bottom=16                                # both 126..146
    block text=1                                                    # both 162..163
    # Margins 16, 5 merge into 16.
    # Margins 16, 5 merge into 16.
    # The two versions agree.
    """
  expect_layout(page, expected)
}

test "a border box's larger height wins, and its children aren't border boxes" with scenarios {
  page = """
    block border-box height=30 min-height=40 border-top=2 margin-bottom=6
      block height=50 padding-top=5 margin-bottom=30
    block border-box height=40 min-height=30 margin-top=4 padding-bottom=8
      block margin-top=9 text=60
    block text=1
    """
  expected = """
    block border-top=2 margin-bottom=6 height=30 min-height=40 border-box   # both 0..40
      block padding-top=5 margin-bottom=30 height=50                        # both 2..57
    block margin-top=4 padding-bottom=8 height=40 min-height=30 border-box  # both 49..89
      block margin-top=9 text=60                                            # both 49..109
    block text=1                                                            # both 89..90
    # Margins 6, 4, 9 merge into 9.
    # The two versions agree.
    """
  expect_layout(page, expected)
}

test "border-box moves nothing without a height, or with an empty one of zero" with scenarios {
  page = """
    block border-box padding-top=3 text=10 margin-bottom=20
    block border-box height=0 margin-top=-15
    block border-box margin-top=12 height=10
    """
  expected = """
    block padding-top=3 text=10 margin-bottom=20 border-box  # both 0..13
    block margin-top=-15 height=0 border-box                 # both 18..18
    block margin-top=12 height=10 border-box                 # old 25..35, new 18..28
    # Margins 20, -15, 12 merge into 5.
    # The two versions disagree.
    """
  expect_layout(page, expected)
}

test "a border box's minimum can hold it open in just one version" with scenarios {
  page = """
    block border-box flow-root min-height=22 padding-top=4
      block text=10 margin-bottom=20
      block margin-top=-15 margin-bottom=12
    """
  expected = """
    block padding-top=4 min-height=22 flow-root border-box  # old 0..26, new 0..22
      block text=10 margin-bottom=20                        # both 4..14
      block margin-top=-15 margin-bottom=12                 # both 19..19
    # Margins 20, -15, 12 merge into 5.
    # The two versions disagree.
    """
  expect_layout(page, expected)
}

test "a border box is never shorter than its borders and padding" with scenarios {
  page = """
    block border-box height=5 padding-top=8 border-bottom=2 text=30
    block border-box min-height=5 padding-top=8
      block margin-top=-50 text=1
    block text=1
    """
  expected = """
    block padding-top=8 text=30 border-bottom=2 height=5 border-box  # both 0..10
    block padding-top=8 min-height=5 border-box                      # both 10..18
      block margin-top=-50 text=1                                    # both -32..-31
    block text=1                                                     # both 18..19
    # The two versions agree.
    """
  expect_layout(page, expected)
}

test "a page that can't be read is refused" with scenarios {
  with_tool(() => {
    write_file("binary", [0xff])
    write_file("typo", "block\nblock padding-top=-1")
    expect run_command("layout missing") == refusal("\"missing\": no such file or folder")
    expect run_command("layout binary") == refusal("binary: it isn't UTF-8 text")
    expect run_command("layout typo")
      == refusal("typo: line 2: padding-top needs a whole number from 0 to 4294967295")
  })
}

test "a wrong height or bare word is refused, with its line" with scenarios {
  (words, reason): (Text, Text) = each(
    ("flow-root=1", "flow-root takes no value"),
    ("flow-root flow-root", "flow-root is given twice"),
    ("border-box=1", "border-box takes no value"),
    ("border-box height=20 border-box", "border-box is given twice"),
    ("height=1 height=1", "height is given twice"),
    ("height=-1", "height needs a whole number from 0 to 4294967295"),
    ("min-height", "min-height needs a whole number from 0 to 4294967295"),
    (
      "max-height=1",
      "max-height isn't one of margin-top, border-top, padding-top, text, padding-bottom, "
        + "border-bottom, margin-bottom, height, min-height, flow-root, border-box",
    ),
  )
  (lead_in, line): (Text, Int) = each(("\n  ", 2), ("\n\n", 3))
  page = "block height=4294967295 min-height=0 flow-root border-box{lead_in}block {words}\n"
  with_tool(() => {
    expect run_command("layout -", input: page) == refusal("-: line {line}: {reason}")
  })
}

test "a page with no blocks is refused" with scenarios {
  command = each("layout", "prune")
  text =
    each("", "\u{feff}", " \r\n\r", "# Compared 1 page, and the two versions always agree.\n\n")
  with_tool(() => {
    write_file("page", text)
    expect run_command("{command} page") == refusal("page: the page has no blocks")
    expect run_command("{command} -", input: text) == refusal("-: the page has no blocks")
  })
}

test "a comment ends with its line, even at a CR alone" with scenarios {
  expected = """
    block margin-top=20 margin-bottom=-15  # both 20..20
    block margin-top=12                    # old 12..12, new 5..5
    # Margins 20, -15, 12 merge into 5.
    # The two versions disagree.
    """
  with_tool(() => {
    write_file("page", "block margin-top=20 margin-bottom=-15 # intro\rblock margin-top=12\r")
    expect run_command("layout page") == success(expected)
  })
}

test "LF, CR LF and CR each count as one line end in an error" with scenarios {
  mixed = "# A page.\r\nblock text=5\r\r\n  block text=3\nblock padding-top=-1\r"
  with_tool(() => {
    expect run_command("layout -", input: mixed)
      == refusal("-: line 5: padding-top needs a whole number from 0 to 4294967295")
  })
}

test "prune prints a test case that layout can read back" with scenarios {
  with_tool(() => {
    expect run_command("prune article") == success(usual_example)
  })

  expect_layout("{usual_example}\n", "{usual_example}\n# The two versions disagree.")
}

test "a generated page that only just disagrees prunes to a tiny one too" with scenarios {
  with_tool(() => {
    original = run_command("generate 248274 --blocks 30").stdout
    example = run_command("prune -", input: original).stdout
    expect example.count("block") == 2
    expect example.ends_with("# Margins 1, -1, 1 merge into 0.\n")
  })
}

test "a page that only just disagrees above a bottom border prunes to a tiny one" with scenarios {
  page = "block border-bottom=1\n" + "  block text=1\n".repeat(6) + """
      block margin-bottom=1
        block margin-bottom=-107
          block text=1 margin-bottom=100

    """
  expected = """
    block margin-top=1                     # old 1..1, new 0..0
      block margin-top=-1 margin-bottom=1  # old 1..1, new 0..0
    # Margins 1, -1, 1 merge into 0.
    """
  expect_pruned(page, expected)
}

test "a short group that only just disagrees is pruned by small steps alone" with scenarios {
  page = "block text=10 margin-bottom=3\nblock\n  block margin-top=4\n"
    + "  block margin-top=-1\n".repeat(5)
  expected = """
    block margin-top=1 margin-bottom=-1  # both 1..1
    block margin-top=-1                  # old -1..-1, new 0..0
    # Margins 1, -1, -1 merge into 0.
    """
  expect_pruned(page, expected)
}

test "a page of 12 blocks is pruned by small steps alone, and one of 13 is cut first"
    with scenarios {
  twelve = "block text=10 margin-bottom=7\nblock\n  block margin-top=8\n"
    + "  block margin-top=-1\n".repeat(9)
  thirteen = "block text=10 margin-bottom=8\nblock\n  block margin-top=9\n"
    + "  block margin-top=-1\n".repeat(10)
  by_small_steps = """
    block margin-top=1 margin-bottom=-1  # both 1..1
    block margin-top=-1                  # old -1..-1, new 0..0
    # Margins 1, -1, -1 merge into 0.
    """
  cut_first = """
    block margin-top=1     # both 1..1
    block margin-top=1     # old 1..1, new 0..0
      block margin-top=-1  # old 1..1, new 0..0
    # Margins 1, 1, -1 merge into 0.
    """
  expect_pruned(twelve, by_small_steps)
  expect_pruned(thirteen, cut_first)
}

test "prune removes the heights and flow-root that a disagreement doesn't need" with scenarios {
  page = """
    block margin-top=20 margin-bottom=-15 height=0
    block margin-top=12 text=10 height=7 min-height=30 flow-root
    """
  expect_pruned(page, usual_example)
}

test "prune removes a border-box that a disagreement doesn't need" with scenarios {
  page = """
    block border-box margin-top=20 margin-bottom=-15
    block border-box margin-top=12 padding-top=4 text=10 height=30
    """
  expect_pruned(page, usual_example)
}

test "prune prints no test case if the versions agree" with scenarios {
  expect_nothing_to_prune("block margin-top=5")
}

test "compare prints a summary and its examples" with scenarios {
  expected = """
    # Compared 6 pages. The two versions disagree on 3, pruned to 2 examples.

    # Example 1, from 2 pages, first seen on page 4.
    {usual_example}

    # Example 2, from 1 page, first seen on page 5.
    block margin-top=-1 margin-bottom=1  # both -1..-1
    block margin-top=-1                  # old -1..-1, new 0..0
    # Margins -1, 1, -1 merge into 0.
    """
  with_tool(() => {
    expect run_command("compare --pages 6") == success(expected)
    expect run_command("compare --pages 6 --seed 2").stdout != "{expected}\n"
    expect run_command("compare --blocks 1")
      == success("# Compared 1,000 pages, and the two versions always agree.")
  })
}

test "every example that compare prints still disagrees when it's read back" with scenarios {
  options = each("", "--extended")
  with_tool(() => {
    sections =
      run_command("compare --pages 100 {options}").stdout.split_text("\n\n").map(part => "{part}")
    expect sections.size > 3
    for example in sections[1..] {
      expect run_command("layout -", input: example).stdout.ends_with("versions disagree.\n")
    }
  })
}

test "a count below one is refused" with scenarios {
  option = each("--pages 0", "--blocks 0", "--blocks=-1", "--pages many")
  with_tool(() => {
    refused = run_command("compare {option}")
    expect refused.exit_code == 2 and refused.stdout == ""
  })
}

test "more than a million blocks are refused" with scenarios {
  command = each("generate 1", "compare --pages 1")
  blocks = each("1000001", "10000000000", "99999999999999999999")
  with_tool(() => {
    expect run_command("{command} --blocks {blocks}")
      == refusal("--blocks must be from 1 to 1000000 (see --help)")
  })
}

test "the help gives the limit on --blocks" with scenarios {
  command = each("generate", "compare")
  with_tool(() => {
    help = run_command("{command} --help").stdout
    expect help.lines().any(line => line.contains("--blocks") and line.contains("(1 to 1000000)"))
  })
}

test "generate prints the page that an example came from" with scenarios {
  options = each("", "--seed 7 --blocks 30", "--extended", "--extended --seed 7 --blocks 30")
  with_tool(() => {
    findings = run_command("compare --pages 10 {options}").stdout
    (_, some(rest)) = findings.cut_text("first seen on page ") else panic("there's no example")
    (number, some(after_heading)) = rest.cut_text(".\n") else panic("the heading doesn't end")
    (example, _) = after_heading.cut_text("\n\n")

    original = run_command("generate {number} {options}").stdout
    expect run_command("prune -", input: original).stdout.trim() == example.trim()
  })
}

test "output that nobody is left to read is lost, and the exit code says so" with scenarios {
  with_tool(() => {
    tool = start_command("layout -")
    tool.close_output()
    tool.type_text(article)
    tool.close_input()
    expect tool.wait_for_exit(1s) == 3
    expect tool.stderr() == ""
  })
}

test "help is printed for the command that it's asked of" with scenarios {
  asked = each("help prune", "prune --help", "prune -h")
  expected = """
    usage: margins prune FILE
    cut a page on which they disagree down to a test case
      -h, --help

    """
  with_tool(() => {
    expect run_command(asked) == CommandResult { stdout: expected }
  })
}

test "compare goes by --extended" with scenarios {
  with_tool(() => {
    expected = report.findings(100, survey.run(1, 100, 12, extended: true))
    expect run_command("compare --pages 100 --extended") == CommandResult { stdout: expected }
    expect run_command("compare --pages 100").stdout != expected
  })
}

test "generate goes by its number and all of its options" with scenarios {
  (number, seed, blocks): (Count, Int, BlockCount) = each((1, 1, 12), (2000, -7, 300), (3, 9, 1))
  flag = each("", "--extended")
  page = generate.numbered_page(seed, number, blocks, extended: flag != "")
  with_tool(() => {
    expect run_command("generate {number} --seed={seed} --blocks {blocks} {flag}")
      == CommandResult { stdout: page_file.text_for(page) }
  })
}
