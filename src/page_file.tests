import ./page { Side }
import ./samples { block, nested }

expect parse("").blocks == []

test "each length goes to its own place" {
  line = "block margin-top=-1 border-top=2 padding-top=3 text=4 padding-bottom=5 border-bottom=6"
    + " margin-bottom=7"
  top = Side { margin: -1, border: 2, padding: 3 }
  bottom = Side { margin: 7, border: 6, padding: 5 }
  expect parse(line).blocks == [Block { top, text: 4, bottom }]
}

test "indents nest blocks, and comments and blank lines are skipped" {
  expect parse("# A page\nblock\r\n\n  block text=3 # note\n    block\n \t\nblock").blocks
    == [block(), block(text: 3, depth: 1), block(depth: 2), block()]
}

test "a page reads back as it was written" (loose: [Block]) {
  page = nested(loose)
  expect parse(text_for(page)) == page
}

test "a wrong indent is refused" {
  expect parse("  block") fails BadLine { number: 1, problem: :bad_indent }
  indented = each(" block", "   block", "    block", "\tblock", "  \tblock")
  expect parse("block\n{indented}") fails BadLine { number: 2, problem: :bad_indent }
}

test "a wrong word is refused" {
  expect parse("\ndiv") fails BadLine { number: 2, problem: :not_a_block }
  expect parse("block width=3") fails BadLine { problem: :unknown_word("width"), .. }
  expect parse("block text=0 text=1") fails BadLine { problem: :repeated(:length(:text)), .. }
}

test "the heights and flow-root are printed last, and a height of zero is printed" {
  expect text_for(parse("block flow-root min-height=4294967295 height=0 margin-bottom=1"))
    == "block margin-bottom=1 height=0 min-height=4294967295 flow-root\n"
  expect parse("block height=0 height=0") fails BadLine { problem: :repeated(:length(:height)), .. }
}

test "a minimum of zero is the same as none, but still can't be given twice" {
  expect text_for(parse("block min-height=0")) == "block\n"
  expect parse("block min-height=0 min-height=1") fails BadLine {
    problem: :repeated(:length(:min_height)),
    ..,
  }
}

test "flow-root is a bare word, which is given once" {
  expect parse("block flow-root text=1").blocks == [Block { text: 1, is_flow_root: true }]
  expect parse("block flow-root flow-root") fails BadLine {
    problem: :repeated(:flag(:flow_root)),
    ..,
  }

  word = each("flow-root=", "flow-root=0", "flow-root=true")
  expect parse("block {word}") fails BadLine { problem: :flag_with_value(:flow_root), .. }
}

test "border-box is printed after flow-root, and the heights are printed as they were given" {
  expect text_for(parse("block border-box flow-root min-height=3 height=1 padding-top=8"))
    == "block padding-top=8 height=1 min-height=3 flow-root border-box\n"
}

test "a wrong number is refused" {
  word = each(
    "text",
    "text=",
    "text=1.5",
    "text=3px",
    "padding-top=-1",
    "text=4294967296",
    "height",
    "height=auto",
    "height=-1",
    "height=4294967296",
    "min-height",
    "min-height=-1",
    "min-height=4294967296",
    "margin-top=2147483648",
    "margin-bottom=-2147483649",
    "text=99999999999999999999",
  )
  expect parse("block {word}") fails BadLine { problem: :bad_number(_), .. }
}

test "any text is read or refused, without a panic" (before: Text, after: Text) {
  _ = parse("{before}block {after}") catch bad { expect bad.message().starts_with("line ") }
}

table LineEnd | text: Str {
  lf          | "\n"
  cr_lf       | "\r\n"
  cr          | "\r"
}

table Remark | text: Str {
  nothing    | ""
  spaces     | " \t"
  bare       | "#"
  words      | " # block text=1 # déjà vu"
}

data Line { block: Block?, remark: Remark, end: LineEnd }

// Returns a file with these lines, and the page that it stands for.
fn written(lines: [Line]) -> (Text, Page) {
  page = nested(lines.filter_map(line => line.block))
  var text = "", blocks_written = 0
  for line in lines {
    if line.block is not none {
      text.add(line_for(page.blocks[blocks_written]))
      blocks_written += 1
    }

    text.add(line.remark.text)
    if line.end is :lf and text.ends_with("\r") { text.add(" ") }  // Or they'd be one CR LF.
    text.add(line.end.text)
  }

  (text, page)
}

test "every block is read, with any comments and any mixture of line ends" (lines: [Line]) {
  (text, page) = written(lines)
  expect parse(text) == page
  expect parse(text.trim_end()) == page
  expect parse("\u{feff}{text}") == page
}

test "an error has its line's number, with any mixture of line ends" (
  above: [Line],
  end: LineEnd,
  below: [Line],
) {
  expect parse("{written(above).0}div{end.text}{written(below).0}") fails BadLine {
    number: above.size + 1,
    problem: :not_a_block,
  }
}
