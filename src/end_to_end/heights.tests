// How `layout` places blocks that have `height`, `min-height` or `flow-root`.
import server/scenarios
import ../main { expect_layout }

test "a flow root keeps its children's margins in, and is never empty" with scenarios {
  page = """
    block text=10 margin-bottom=20
    block flow-root margin-top=-8 margin-bottom=4
      block margin-top=20 text=24 margin-bottom=12
    block flow-root margin-top=16 margin-bottom=7
    block margin-top=3 text=10
    """
  expected = """
    block text=10 margin-bottom=20                  # both 0..10
    block margin-top=-8 margin-bottom=4 flow-root   # both 22..78
      block margin-top=20 text=24 margin-bottom=12  # both 42..66
    block margin-top=16 margin-bottom=7 flow-root   # both 94..94
    block margin-top=3 text=10                      # both 101..111
    # Margins 20, -8 merge into 12.
    # Margins 4, 16 merge into 16.
    # Margins 7, 3 merge into 7.
    # The two versions agree.
    """
  expect_layout(page, expected)
}

test "empty children merge with one margin of a block with a minimum, not both" with scenarios {
  page = """
    block margin-top=5 min-height=10 margin-bottom=3
      block margin-top=8 margin-bottom=30
    block padding-top=1 min-height=10 margin-bottom=3
      block margin-top=8 margin-bottom=30
    block text=1
    """
  expected = """
    block margin-top=5 margin-bottom=3 min-height=10   # both 30..40
      block margin-top=8 margin-bottom=30              # both 30..30
    block padding-top=1 margin-bottom=3 min-height=10  # both 43..54
      block margin-top=8 margin-bottom=30              # both 52..52
    block text=1                                       # both 84..85
    # Margins 5, 8, 30 merge into 30.
    # Margins 8, 30, 3 merge into 30.
    # The two versions agree.
    """
  expect_layout(page, expected)
}

test "what follows a height starts from its bottom edge, whatever overflows" with scenarios {
  page = """
    block margin-top=10 height=30 padding-bottom=2 margin-bottom=5
      block margin-top=16 text=50 margin-bottom=40
    block height=20 margin-bottom=6
      block text=8 margin-bottom=30
    block margin-top=4 text=10
    """
  expected = """
    block margin-top=10 padding-bottom=2 margin-bottom=5 height=30  # both 16..48
      block margin-top=16 text=50 margin-bottom=40                  # both 16..66
    block margin-bottom=6 height=20                                 # both 53..73
      block text=8 margin-bottom=30                                 # both 53..61
    block margin-top=4 text=10                                      # both 79..89
    # Margins 10, 16 merge into 16.
    # Margins 6, 4 merge into 6.
    # The two versions agree.
    """
  expect_layout(page, expected)
}

test "a minimum lets its last child's margin out, and beats a smaller height" with scenarios {
  page = """
    block min-height=100 margin-bottom=5
      block text=20 margin-bottom=16
    block min-height=10 margin-bottom=5
      block text=20 margin-bottom=16
    block min-height=25 height=10 border-top=1
      block text=4 margin-bottom=50
    block text=1
    """
  expected = """
    block margin-bottom=5 min-height=100        # both 0..100
      block text=20 margin-bottom=16            # both 0..20
    block margin-bottom=5 min-height=10         # both 116..136
      block text=20 margin-bottom=16            # both 116..136
    block border-top=1 height=10 min-height=25  # both 152..178
      block text=4 margin-bottom=50             # both 153..157
    block text=1                                # both 178..179
    # Margins 16, 5 merge into 16.
    # Margins 16, 5 merge into 16.
    # The two versions agree.
    """
  expect_layout(page, expected)
}

test "margins merge through a height of zero only if the block is empty" with scenarios {
  page = """
    block text=10 margin-bottom=20
    block min-height=0 height=0
      block margin-top=-15
    block margin-top=12 text=10 height=0 margin-bottom=3
    block text=5
    """
  expected = """
    block text=10 margin-bottom=20                        # both 0..10
    block height=0                                        # both 15..15
      block margin-top=-15                                # both 15..15
    block margin-top=12 text=10 margin-bottom=3 height=0  # old 22..22, new 15..15
    block text=5                                          # old 25..30, new 18..23
    # Margins 20, -15, 12 merge into 5.
    # The two versions disagree.
    """
  expect_layout(page, expected)
}

test "a height hides a wrong gap inside it, and a low minimum doesn't" with scenarios {
  page = """
    block flow-root height=40
      block text=10 margin-bottom=20
      block margin-top=-15 margin-bottom=12
    block flow-root min-height=18
      block text=10 margin-bottom=20
      block margin-top=-15 margin-bottom=12
    """
  expected = """
    block height=40 flow-root                # both 0..40
      block text=10 margin-bottom=20         # both 0..10
      block margin-top=-15 margin-bottom=12  # both 15..15
    block min-height=18 flow-root            # old 40..62, new 40..58
      block text=10 margin-bottom=20         # both 40..50
      block margin-top=-15 margin-bottom=12  # both 55..55
    # Margins 20, -15, 12 merge into 5.
    # Margins 20, -15, 12 merge into 5.
    # The two versions disagree.
    """
  expect_layout(page, expected)
}
