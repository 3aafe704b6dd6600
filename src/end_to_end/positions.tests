// What `layout` says of each block, and of the whole page.
import server/scenarios { run_command }
import ../main { expect_layout, success, with_tool }

test "layout shows both versions' positions" with scenarios {
  expected = """
    block padding-top=4               # old 0..56, new 0..49
      block text=30 margin-bottom=20  # both 4..34
      block margin-top=-15            # both 39..39
      block margin-top=12 text=10     # old 46..56, new 39..49
    # Margins 20, -15, 12 merge into 5.
    # The two versions disagree.
    """
  with_tool(() => {
    expect run_command("layout article") == success(expected)
    expect run_command("layout -", input: "{expected}\n") == success(expected)
  })
}

test "layout says when the versions agree" with scenarios {
  expected = """
    block margin-top=-3 text=5  # both -3..2
    # The two versions agree.
    """
  expect_layout("block margin-top=-3 text=5", expected)
}

test "the versions disagree even if only an outer block's bottom differs" with scenarios {
  page = """
    block padding-bottom=1
      block text=10 margin-bottom=20
      block margin-top=-15 margin-bottom=12

    """
  expected = """
    block padding-bottom=1                   # old 0..23, new 0..16
      block text=10 margin-bottom=20         # both 0..10
      block margin-top=-15 margin-bottom=12  # both 15..15
    # Margins 20, -15, 12 merge into 5.
    # The two versions disagree.
    """
  expect_layout(page, expected)
}

test "a block isn't marked as both if only its top differs" with scenarios {
  page = """
    block margin-top=20 margin-bottom=-15
    block margin-top=12 text=10 padding-bottom=1
      block margin-top=-20 margin-bottom=15
      block margin-top=-12 text=30

    """
  expected = """
    block margin-top=20 margin-bottom=-15         # both 20..20
    block margin-top=12 text=10 padding-bottom=1  # old 12..41, new 5..41
      block margin-top=-20 margin-bottom=15       # old 2..2, new -5..-5
      block margin-top=-12 text=30                # both 10..40
    # Margins 20, -15, 12 merge into 5.
    # Margins -20, 15, -12 merge into -5.
    # The two versions disagree.
    """
  expect_layout(page, expected)
}
