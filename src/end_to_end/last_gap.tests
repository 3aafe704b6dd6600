// The gap below a page's last block, which isn't compared, though `layout` mentions a wrong one.
import server/scenarios { CommandResult, run_command }
import ../comparison { Comparison }
import ../css_model
import ../generate
import ../main { expect_layout, expect_nothing_to_prune, with_tool }
import ../old_engine { OldEngine }
import ../page { Block }
import ../page_file
import ../report
import ../samples { Sketch, disagree, nested, page_of }

// The old engine makes the gap below these blocks 12 pixels, where it should be 5.
const wrong_last_gap = "block text=10 margin-bottom=20\nblock margin-top=-15 margin-bottom=12\n"

test "the gap below the last block is only compared if a bare block follows it" with scenarios {
  with_tool(() => {
    expect run_command("layout -", input: wrong_last_gap).stdout
      .ends_with("# The two versions agree.\n")

    lines =
      run_command("layout -", input: "{wrong_last_gap}block\n").stdout.lines().map(line => "{line}")
    expect lines[2].ends_with("# old 22..22, new 15..15")
    expect lines.last() == "# The two versions disagree."
  })
}

test "prune has nothing to prune if only the gap below the last block is wrong" with scenarios {
  expect_nothing_to_prune(wrong_last_gap)
}

test "layout mentions a wrong gap below the last block, and the versions still agree"
    with scenarios {
  expected = """
    block text=10 margin-bottom=20         # both 0..10
    block margin-top=-15 margin-bottom=12  # both 15..15
    # Margins 20, -15, 12 merge into 5.
    # The gap below the last block isn't compared. A bare block there would be at old 22, new 15.
    # The two versions agree.
    """
  expect_layout(wrong_last_gap, expected)
}

test "layout mentions a wrong gap that comes out of a block with a minimum" with scenarios {
  page = """
    block margin-bottom=12 min-height=2000
      block text=10 margin-bottom=20
      block margin-top=-15
    """
  expected = """
    block margin-bottom=12 min-height=2000  # both 0..2000
      block text=10 margin-bottom=20        # both 0..10
      block margin-top=-15                  # both 15..15
    # Margins 20, -15, 12 merge into 5.
    # The gap below the last block isn't compared. A bare block there would be at old 2012, new 2005.
    # The two versions agree.
    """
  expect_layout(page, expected)
}

test "layout mentions a wrong gap that's above the page's top" with scenarios {
  page = """
    block margin-top=-20
    block margin-top=15 margin-bottom=-12
    """
  expected = """
    block margin-top=-20                   # both -20..-20
    block margin-top=15 margin-bottom=-12  # both -5..-5
    # Margins -20, 15, -12 merge into -5.
    # The gap below the last block isn't compared. A bare block there would be at old -12, new -5.
    # The two versions agree.
    """
  expect_layout(page, expected)
}

test "layout doesn't mention a last gap that both versions get right" with scenarios {
  page = """
    block text=10 margin-bottom=20
    block margin-top=12 margin-bottom=-15
    """
  expected = """
    block text=10 margin-bottom=20         # both 0..10
    block margin-top=12 margin-bottom=-15  # both 30..30
    # Margins 20, 12, -15 merge into 5.
    # The two versions agree.
    """
  expect_layout(page, expected)
}

test "layout doesn't mention a wrong gap that a height hides" with scenarios {
  page = """
    block height=40
      block text=10 margin-bottom=20
      block margin-top=-15 margin-bottom=12
    """
  expected = """
    block height=40                          # both 0..40
      block text=10 margin-bottom=20         # both 0..10
      block margin-top=-15 margin-bottom=12  # both 15..15
    # Margins 20, -15, 12 merge into 5.
    # The two versions agree.
    """
  expect_layout(page, expected)
}

test "layout doesn't mention the last gap of a page that already disagrees" with scenarios {
  page = """
    block margin-top=20 margin-bottom=-15
    block margin-top=12 text=10 margin-bottom=20
    block margin-top=-15 margin-bottom=12
    """
  expected = """
    block margin-top=20 margin-bottom=-15         # both 20..20
    block margin-top=12 text=10 margin-bottom=20  # old 12..22, new 5..15
    block margin-top=-15 margin-bottom=12         # old 27..27, new 20..20
    # Margins 20, -15, 12 merge into 5.
    # Margins 20, -15, 12 merge into 5.
    # The two versions disagree.
    """
  expect_layout(page, expected)
}

// A longer page nearly always disagrees before it gets to its last gap.
type FewSketches = List<Sketch> where 1 <= it.size <= 4

// This asks the Rust code afresh, and uses the model in place of the new layout.
fn expected_ending(blocks: [Block]) -> Text {
  if disagree(blocks) { return "# The two versions disagree.\n" }

  followed = blocks + [Block {}]
  (by_old, by_new) = (OldEngine.lay_out(followed), css_model.lay_out(followed))
  if by_old == by_new { return "# The two versions agree.\n" }

  "# The gap below the last block isn't compared. A bare block there would be at "
    + "old {by_old[blocks.size].top}, new {by_new[blocks.size].top}.\n"
    + "# The two versions agree.\n"
}

test "layout only agrees without a hint if a bare block at the end would agree too" (
  sketches: FewSketches,
  loose: [Block; 2],
  seed: Int,
) with scenarios {
  set_time_limit(120s)

  pages = [page_of(sketches), generate.numbered_page(seed, 1, 12, extended: true), nested(loose)]
  with_tool(() => {
    for page in pages {
      expected = report.annotated(Comparison.of(page)) + expected_ending(page.blocks)
      expect run_command("layout -", input: page_file.text_for(page))
        == CommandResult { stdout: expected }
    }
  })
}
