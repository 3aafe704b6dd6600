// What `compare` reports of generated pages, and how `generate` prints them.
import server/scenarios { CommandResult, run_command }
import ../generate { BlockCount, Count }
import ../main { success, usual_example, with_tool }
import ../page_file
import ../report
import ../survey

test "compare prints a summary and its examples" with scenarios {
  expected = """
    # Compared 6 pages. The two versions disagree on 3, pruned to 2 examples.

    # Example 1, from 2 pages, first seen on page 4.
    {usual_example}

    # Example 2, from 1 page, first seen on page 5.
    block margin-top=-1 margin-bottom=1  # both -1..-1
    block margin-top=-1                  # old -1..-1, new 0..0
    # Margins -1, 1, -1 merge into 0.
    """
  with_tool(() => {
    expect run_command("compare --pages 6") == success(expected)
    expect run_command("compare --pages 6 --seed 2").stdout != "{expected}\n"
    expect run_command("compare --blocks 1")
      == success("# Compared 1,000 pages, and the two versions always agree.")
  })
}

test "compare's report on extended pages, some of them long, is fixed" with scenarios {
  expected = """
    # Compared 12 pages. The two versions disagree on 9, pruned to 5 examples.

    # Example 1, from 4 pages, first seen on page 5.
    block margin-top=-1 margin-bottom=1  # both -1..-1
    block margin-top=1                   # old 1..1, new 0..0
    # Margins -1, 1, 1 merge into 0.

    # Example 2, from 2 pages, first seen on page 1.
    block margin-top=1 margin-bottom=-1  # both 1..1
    block margin-top=1                   # old 1..1, new 0..0
    # Margins 1, -1, 1 merge into 0.

    # Example 3, from 1 page, first seen on page 2.
    block margin-top=1                     # old 1..1, new 0..0
      block margin-top=-1 margin-bottom=1  # old 1..1, new 0..0
    # Margins 1, -1, 1 merge into 0.

    # Example 4, from 1 page, first seen on page 11.
    block margin-top=-1                   # old 1..1, new 0..0
      block margin-top=1 margin-bottom=1  # old 1..1, new 0..0
    # Margins -1, 1, 1 merge into 0.

    # Example 5, from 1 page, first seen on page 12.
    block margin-top=-1 margin-bottom=1  # both -1..-1
    block margin-top=-1                  # old -1..-1, new 0..0
    # Margins -1, 1, -1 merge into 0.
    """
  with_tool(() => {
    expect run_command("compare --pages 12 --seed 7 --blocks 20 --extended") == success(expected)
  })
}

test "every example that compare prints still disagrees when it's read back" with scenarios {
  options = each("", "--extended")
  with_tool(() => {
    sections =
      run_command("compare --pages 100 {options}").stdout.split_text("\n\n").map(part => "{part}")
    expect sections.size > 3
    for example in sections[1..] {
      expect run_command("layout -", input: example).stdout.ends_with("versions disagree.\n")
    }
  })
}

test "generate prints the page that an example came from" with scenarios {
  options = each("", "--seed 7 --blocks 30", "--extended", "--extended --seed 7 --blocks 30")
  with_tool(() => {
    findings = run_command("compare --pages 10 {options}").stdout
    (_, some(rest)) = findings.cut_text("first seen on page ") else panic("there's no example")
    (number, some(after_heading)) = rest.cut_text(".\n") else panic("the heading doesn't end")
    (example, _) = after_heading.cut_text("\n\n")

    original = run_command("generate {number} {options}").stdout
    expect run_command("prune -", input: original).stdout.trim() == example.trim()
  })
}

test "compare goes by --extended" with scenarios {
  with_tool(() => {
    expected = report.findings(100, survey.run(1, 100, 12, extended: true))
    expect run_command("compare --pages 100 --extended") == CommandResult { stdout: expected }
    expect run_command("compare --pages 100").stdout != expected
  })
}

test "an extended page from a negative seed is fixed" with scenarios {
  expected = """
    block margin-top=-6 text=25 border-bottom=3 margin-bottom=-11
    block margin-top=25 margin-bottom=9
      block padding-top=14 text=33 margin-bottom=-16
        block border-bottom=3 margin-bottom=15 height=29 min-height=50 flow-root
          block margin-bottom=4
            block margin-top=-3 text=20 margin-bottom=6
    """
  with_tool(() => {
    expect run_command("generate 4 --seed=-7 --blocks 6 --extended") == success(expected)
  })
}

test "generate goes by its number and all of its options" with scenarios {
  (number, seed, blocks): (Count, Int, BlockCount) = each((1, 1, 12), (2000, -7, 300), (3, 9, 1))
  flag = each("", "--extended")
  page = generate.numbered_page(seed, number, blocks, extended: flag != "")
  with_tool(() => {
    expect run_command("generate {number} --seed={seed} --blocks {blocks} {flag}")
      == CommandResult { stdout: page_file.text_for(page) }
  })
}
