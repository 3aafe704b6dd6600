// How a page is read from a file or standard input, and when it's refused.
import server/scenarios { run_command, write_file }
import ../main { refusal, success, with_tool }

test "a page that can't be read is refused" with scenarios {
  with_tool(() => {
    write_file("binary", [0xff])
    write_file("typo", "block\nblock padding-top=-1")
    expect run_command("layout missing") == refusal("\"missing\": no such file or folder")
    expect run_command("layout binary") == refusal("binary: it isn't UTF-8 text")
    expect run_command("layout typo")
      == refusal("typo: line 2: padding-top needs a whole number from 0 to 4294967295")
  })
}

test "a wrong height or bare word is refused, with its line" with scenarios {
  (words, reason): (Text, Text) = each(
    ("flow-root=1", "flow-root takes no value"),
    ("flow-root flow-root", "flow-root is given twice"),
    ("border-box=1", "border-box takes no value"),
    ("border-box height=20 border-box", "border-box is given twice"),
    ("height=1 height=1", "height is given twice"),
    ("height=-1", "height needs a whole number from 0 to 4294967295"),
    ("min-height", "min-height needs a whole number from 0 to 4294967295"),
    (
      "max-height=1",
      "max-height isn't one of margin-top, border-top, padding-top, text, padding-bottom, "
        + "border-bottom, margin-bottom, height, min-height, flow-root, border-box",
    ),
  )
  (lead_in, line): (Text, Int) = each(("\n  ", 2), ("\n\n", 3))
  page = "block height=4294967295 min-height=0 flow-root border-box{lead_in}block {words}\n"
  with_tool(() => {
    expect run_command("layout -", input: page) == refusal("-: line {line}: {reason}")
  })
}

test "a repeated word with a wrong value is refused for just one of its faults" with scenarios {
  with_tool(() => {
    expect run_command("layout -", input: "block\n  block text=0 text=x\n")
      == refusal("-: line 2: text is given twice")
    expect run_command("prune -", input: "block flow-root flow-root=1\n")
      == refusal("-: line 1: flow-root takes no value")
  })
}

test "a page with no blocks is refused" with scenarios {
  command = each("layout", "prune")
  text =
    each("", "\u{feff}", " \r\n\r", "# Compared 1 page, and the two versions always agree.\n\n")
  with_tool(() => {
    write_file("page", text)
    expect run_command("{command} page") == refusal("page: the page has no blocks")
    expect run_command("{command} -", input: text) == refusal("-: the page has no blocks")
  })
}

test "a comment ends with its line, even at a CR alone" with scenarios {
  expected = """
    block margin-top=20 margin-bottom=-15  # both 20..20
    block margin-top=12                    # old 12..12, new 5..5
    # Margins 20, -15, 12 merge into 5.
    # The two versions disagree.
    """
  with_tool(() => {
    write_file("page", "block margin-top=20 margin-bottom=-15 # intro\rblock margin-top=12\r")
    expect run_command("layout page") == success(expected)
  })
}

test "LF, CR LF and CR each count as one line end in an error" with scenarios {
  mixed = "# A page.\r\nblock text=5\r\r\n  block text=3\nblock padding-top=-1\r"
  with_tool(() => {
    expect run_command("layout -", input: mixed)
      == refusal("-: line 5: padding-top needs a whole number from 0 to 4294967295")
  })
}
