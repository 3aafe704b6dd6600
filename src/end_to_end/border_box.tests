// How `layout` places blocks that have `border-box`.
import server/scenarios
import ../main { expect_layout }

test "with border-box, a height takes in the borders and padding" with scenarios {
  page = """
    block border-box height=64 padding-top=12 padding-bottom=12 border-bottom=1
      block margin-top=4 text=32
    block height=64 padding-top=12 padding-bottom=12 border-bottom=1
      block margin-top=4 text=32
    """
  expected = """
    block padding-top=12 padding-bottom=12 border-bottom=1 height=64 border-box  # both 0..64
      block margin-top=4 text=32                                                 # both 16..48
    block padding-top=12 padding-bottom=12 border-bottom=1 height=64             # both 64..153
      block margin-top=4 text=32                                                 # both 80..112
    # The two versions agree.
    """
  expect_layout(page, expected)
}

test "a border box's minimum does too, and lets its last child's margin out" with scenarios {
  page = """
    block border-box min-height=100 padding-top=10 margin-bottom=5
      block text=20 margin-bottom=16
    block border-box min-height=25 padding-top=10 margin-bottom=5
      block text=20 margin-bottom=16
    block text=1
    """
  expected = """
    block padding-top=10 margin-bottom=5 min-height=100 border-box  # both 0..100
      block text=20 margin-bottom=16                                # both 10..30
    block padding-top=10 margin-bottom=5 min-height=25 border-box   # both 116..146
      block text=20 margin-bottom=16                                # both 126..146
    block text=1                                                    # both 162..163
    # Margins 16, 5 merge into 16.
    # Margins 16, 5 merge into 16.
    # The two versions agree.
    """
  expect_layout(page, expected)
}

test "a border box's larger height wins, and its children aren't border boxes" with scenarios {
  page = """
    block border-box height=30 min-height=40 border-top=2 margin-bottom=6
      block height=50 padding-top=5 margin-bottom=30
    block border-box height=40 min-height=30 margin-top=4 padding-bottom=8
      block margin-top=9 text=60
    block text=1
    """
  expected = """
    block border-top=2 margin-bottom=6 height=30 min-height=40 border-box   # both 0..40
      block padding-top=5 margin-bottom=30 height=50                        # both 2..57
    block margin-top=4 padding-bottom=8 height=40 min-height=30 border-box  # both 49..89
      block margin-top=9 text=60                                            # both 49..109
    block text=1                                                            # both 89..90
    # Margins 6, 4, 9 merge into 9.
    # The two versions agree.
    """
  expect_layout(page, expected)
}

test "border-box moves nothing without a height, or with an empty one of zero" with scenarios {
  page = """
    block border-box padding-top=3 text=10 margin-bottom=20
    block border-box height=0 margin-top=-15
    block border-box margin-top=12 height=10
    """
  expected = """
    block padding-top=3 text=10 margin-bottom=20 border-box  # both 0..13
    block margin-top=-15 height=0 border-box                 # both 18..18
    block margin-top=12 height=10 border-box                 # old 25..35, new 18..28
    # Margins 20, -15, 12 merge into 5.
    # The two versions disagree.
    """
  expect_layout(page, expected)
}

test "a border box's minimum can hold it open in just one version" with scenarios {
  page = """
    block border-box flow-root min-height=22 padding-top=4
      block text=10 margin-bottom=20
      block margin-top=-15 margin-bottom=12
    """
  expected = """
    block padding-top=4 min-height=22 flow-root border-box  # old 0..26, new 0..22
      block text=10 margin-bottom=20                        # both 4..14
      block margin-top=-15 margin-bottom=12                 # both 19..19
    # Margins 20, -15, 12 merge into 5.
    # The two versions disagree.
    """
  expect_layout(page, expected)
}

test "a border box's bottom margin merges with those that follow it" with scenarios {
  page = """
    block border-box margin-top=8 padding-top=12 padding-bottom=12 border-bottom=1 margin-bottom=24 height=64
      block text=32
    block margin-top=-10 margin-bottom=16
    block text=20
    """
  expected = """
    block margin-top=8 padding-top=12 padding-bottom=12 border-bottom=1 margin-bottom=24 height=64 border-box  # both 8..72
      block text=32                        # both 20..52
    block margin-top=-10 margin-bottom=16  # both 86..86
    block text=20                          # old 88..108, new 86..106
    # Margins 24, -10, 16 merge into 14.
    # The two versions disagree.
    """
  expect_layout(page, expected)
}

test "a border box is never shorter than its borders and padding" with scenarios {
  page = """
    block border-box height=5 padding-top=8 border-bottom=2 text=30
    block border-box min-height=5 padding-top=8
      block margin-top=-50 text=1
    block text=1
    """
  expected = """
    block padding-top=8 text=30 border-bottom=2 height=5 border-box  # both 0..10
    block padding-top=8 min-height=5 border-box                      # both 10..18
      block margin-top=-50 text=1                                    # both -32..-31
    block text=1                                                     # both 18..19
    # The two versions agree.
    """
  expect_layout(page, expected)
}
