// Pages as text. Each block is a line, indented by two spaces for each block that it's inside:
//
//   block margin-top=20 padding-bottom=1  # Most lengths are zero if they're left out.
//     block margin-top=-5 text=16 flow-root
import ./page { Block, Flag, Length, Page, deepest_after }

const indent = "  "

// What may follow "block" on a line. A length takes a value, and a flag doesn't.
pub type Word = length(Length) | flag(Flag)

// These are in the order that they're printed.
const all_words: List<Word> =
  Length.all.map(length => Word.length(length)) + Flag.all.map(flag => Word.flag(flag))

fn Word.spelling(self) -> Str {
  match self {
    :length(length) => length.word
    :flag(flag) => flag.word
  }
}

pub type Problem =
  | bad_indent
  | not_a_block
  | unknown_word(Text)
  | repeated(Word)
  | bad_number(Length)
  | flag_with_value(Flag)

pub data BadLine { number: Int, problem: Problem }

pub fn BadLine.message(self) -> Text {
  reason: Text = match @problem {
    :bad_indent => "indent a block by two spaces more than the block that it's inside"
    :not_a_block => "expected the word block"
    :unknown_word(name) => "{name} isn't one of {all_words.map(word => word.spelling()).join(", ")}"
    :repeated(word) => "{word.spelling()} is given twice"
    :bad_number(length) if length is :margin_top | :margin_bottom =>
      "{length.word} needs a whole number from {i32.min_value()} to {i32.max_value()}"
    :bad_number(length) => "{length.word} needs a whole number from 0 to {u32.max_value()}"
    :flag_with_value(flag) => "{flag.word} takes no value"
  }

  "line {@number}: {reason}"
}

pub fn parse(text: Str) -> Page {
  // No block is dropped. There's one for each line that has anything before its comment.
  claim if succeeds {
    result.blocks.size == lines_of(text).count(line => not line.cut('#').0.is_blank())
  }

  var blocks = List<Block>()
  for index, line in lines_of(text) {
    (code, _) = line.cut('#')
    if code.is_blank() { continue }

    block = parse_block(code, deepest_after(blocks)) catch problem {
      fail BadLine { number: index + 1, problem }
    }

    blocks.push(block)
  }

  Page { blocks }
}

// A line ends at LF, at CR LF or at CR alone. `lines` only knows the first two.
fn lines_of(text: Str) -> List<Str> {
  // No line holds a line end, so a comment can't run on into the next one.
  claim every line in result { not line.has('\n') and not line.has('\r') }

  var found = List<Str>()
  for part in text.lines() {
    for line in part.split('\r') { found.push(line) }
  }

  found
}

fn parse_block(line: Str, deepest: Int) -> Block {
  spaces = line.skip(0, " ")
  depth = spaces / indent.size
  if spaces % indent.size != 0 or depth > deepest or line[spaces].is_space() {
    fail Problem.bad_indent
  }

  parts = line.words().list()
  ["block", ..] = parts else fail Problem.not_a_block

  var block = Block { depth }
  var given = 0  // A bit for each of all_words, which saves making a list for every line.
  for part in parts[1..] {
    (name, value) = part.cut('=')
    at = all_words.find_where(word => word.spelling() == name) else fail Problem.unknown_word(name)
    word = all_words[at]
    if word is :flag(flag) and value is not none { fail Problem.flag_with_value(flag) }
    if (given & (1 << at)) != 0 { fail Problem.repeated(word) }
    given |= 1 << at

    block = match word {
      :flag(flag) => block.with_flag(flag, true)
      :length(length) => {
        pixels = value?.to_int() else fail Problem.bad_number(length)
        block.with_length(length, pixels) else fail Problem.bad_number(length)
      }
    }
  }

  block
}

pub fn text_for(page: Page) -> Text { page.blocks.map(block => "{line_for(block)}\n").join("") }

// Returns the block's line, without a line end.
pub fn line_for(block: Block) -> Text {
  var line = "{indent.repeat(block.depth)}block"
  for length in Length.all {
    if block.has(length) { line.add(" {length.word}={block.get(length)}") }
  }

  for flag in Flag.all {
    if block.has_flag(flag) { line.add(" {flag.word}") }
  }

  line
}
