import ./page { Side }
import ./samples { block, nested }

expect parse("").blocks == []

test "each length goes to its own place" {
  line = "block margin-top=-1 border-top=2 padding-top=3 text=4 padding-bottom=5 border-bottom=6"
    + " margin-bottom=7"
  top = Side { margin: -1, border: 2, padding: 3 }
  bottom = Side { margin: 7, border: 6, padding: 5 }
  expect parse(line).blocks == [Block { top, text: 4, bottom }]
}

test "indents nest blocks, and comments and blank lines are skipped" {
  expect parse("# A page\nblock\r\n\n  block text=3 # note\n    block\n \t\nblock").blocks
    == [block(), block(text: 3, depth: 1), block(depth: 2), block()]
}

test "a page reads back as it was written" (loose: [Block]) {
  page = nested(loose)
  expect parse(text_for(page)) == page
}

test "a wrong indent is refused" {
  expect parse("  block") fails BadLine { number: 1, problem: :bad_indent }
  indented = each(" block", "   block", "    block", "\tblock", "  \tblock")
  expect parse("block\n{indented}") fails BadLine { number: 2, problem: :bad_indent }
}

test "a wrong word is refused" {
  expect parse("\ndiv") fails BadLine { number: 2, problem: :not_a_block }
  expect parse("block width=3") fails BadLine { problem: :unknown_length("width"), .. }
  expect parse("block text=0 text=1") fails BadLine { problem: :repeated(:text), .. }
}

test "a wrong number is refused" {
  word = each(
    "text",
    "text=",
    "text=1.5",
    "text=3px",
    "padding-top=-1",
    "text=4294967296",
    "margin-top=2147483648",
    "margin-bottom=-2147483649",
    "text=99999999999999999999",
  )
  expect parse("block {word}") fails BadLine { problem: :bad_number(_), .. }
}

test "any text is read or refused, without a panic" (before: Text, after: Text) {
  _ = parse("{before}block {after}") catch bad { expect bad.message().starts_with("line ") }
}
