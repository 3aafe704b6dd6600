// The examples that `prune` prints.
import server/scenarios { run_command }
import ../main {
  expect_layout, expect_nothing_to_prune, expect_pruned, success, usual_example, with_tool,
}

test "prune prints a test case that layout can read back" with scenarios {
  with_tool(() => {
    expect run_command("prune article") == success(usual_example)
  })

  expect_layout("{usual_example}\n", "{usual_example}\n# The two versions disagree.")
}

test "a generated page that only just disagrees prunes to a tiny one too" with scenarios {
  with_tool(() => {
    original = run_command("generate 248274 --blocks 30").stdout
    example = run_command("prune -", input: original).stdout
    expect example.count("block") == 2
    expect example.ends_with("# Margins 1, -1, 1 merge into 0.\n")
  })
}

test "a page that only just disagrees above a bottom border prunes to a tiny one" with scenarios {
  page = "block border-bottom=1\n" + "  block text=1\n".repeat(6) + """
      block margin-bottom=1
        block margin-bottom=-107
          block text=1 margin-bottom=100

    """
  expected = """
    block margin-top=1                     # old 1..1, new 0..0
      block margin-top=-1 margin-bottom=1  # old 1..1, new 0..0
    # Margins 1, -1, 1 merge into 0.
    """
  expect_pruned(page, expected)
}

test "a short group that only just disagrees is pruned by small steps alone" with scenarios {
  page = "block text=10 margin-bottom=3\nblock\n  block margin-top=4\n"
    + "  block margin-top=-1\n".repeat(5)
  expected = """
    block margin-top=1 margin-bottom=-1  # both 1..1
    block margin-top=-1                  # old -1..-1, new 0..0
    # Margins 1, -1, -1 merge into 0.
    """
  expect_pruned(page, expected)
}

test "a page of 12 blocks is pruned by small steps alone, and one of 13 is cut first"
    with scenarios {
  twelve = "block text=10 margin-bottom=7\nblock\n  block margin-top=8\n"
    + "  block margin-top=-1\n".repeat(9)
  thirteen = "block text=10 margin-bottom=8\nblock\n  block margin-top=9\n"
    + "  block margin-top=-1\n".repeat(10)
  by_small_steps = """
    block margin-top=1 margin-bottom=-1  # both 1..1
    block margin-top=-1                  # old -1..-1, new 0..0
    # Margins 1, -1, -1 merge into 0.
    """
  cut_first = """
    block margin-top=1     # both 1..1
    block margin-top=1     # old 1..1, new 0..0
      block margin-top=-1  # old 1..1, new 0..0
    # Margins 1, 1, -1 merge into 0.
    """
  expect_pruned(twelve, by_small_steps)
  expect_pruned(thirteen, cut_first)
}

test "prune removes the heights and flow-root that a disagreement doesn't need" with scenarios {
  page = """
    block margin-top=20 margin-bottom=-15 height=0
    block margin-top=12 text=10 height=7 min-height=30 flow-root
    """
  expect_pruned(page, usual_example)
}

test "prune removes a border-box that a disagreement doesn't need" with scenarios {
  page = """
    block border-box margin-top=20 margin-bottom=-15
    block border-box margin-top=12 padding-top=4 text=10 height=30
    """
  expect_pruned(page, usual_example)
}

test "prune prints no test case if the versions agree" with scenarios {
  expect_nothing_to_prune("block margin-top=5")
}
