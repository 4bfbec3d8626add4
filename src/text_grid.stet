// Grids as text: a line for each row, with spaces, tabs or commas between its color numbers.
import ./grid { Grid, Length }

pub type TextError =
  | empty
  | too_large
  | bad_color(line: Int, column: Int)
  | uneven_row(line: Int, found: Int, expected: Int)

pub TextError is Shown {
  fn text(self) -> LogLine {
    match self {
      :empty => "it has no color numbers"
      :too_large => "it has a side of over {grid.max_length} pixels"
      :bad_color(line, column) =>
        "line {line}, column {column}: expected a color number from 0 to 255"
      :uneven_row(line, found, expected) =>
        "line {line}: the row's width is {found}, but the first row's is {expected}"
    }
  }
}

const byte_order_mark: [u8; 3] = [0xef, 0xbb, 0xbf]

// Blank lines are skipped, and so is the rest of a line after a #.
pub fn parse(input: [u8]) -> Grid {
  var pixels = List<u8>(), width = 0, line_number = 0
  for line in (input.strip_prefix(byte_order_mark) else input).split('\n') {
    line_number += 1
    row_start = pixels.size
    parse_row(line.cut('#').0, line_number, edit pixels)
    found = pixels.size - row_start
    if width == 0 { width = found }
    if found != 0 and found != width { fail TextError.uneven_row(line_number, found, width) }
  }

  if width == 0 { fail TextError.empty }
  Grid(
    Length.of(width) else fail TextError.too_large,
    Length.of(pixels.size / width) else fail TextError.too_large,
    pixels,
  )
}

// A comma has to follow a number, or a spreadsheet's empty cell would shift the rest of its row.
fn parse_row(line: [u8], line_number: Int, edit pixels: List<u8>) {
  var at: Size = 0, allows_comma = false
  while at < line.size {
    match line[at] {
      ' ' | '\t' | '\r' => at += 1
      ',' if allows_comma => {
        allows_comma = false
        at += 1
      }
      '0'..='9' => {
        start = at
        var color = 0
        while at < line.size and line[at].is_digit() {
          color = color * 10 + (line[at] - '0')
          if color > 255 { fail TextError.bad_color(line_number, start + 1) }
          at += 1
        }

        pixels.push(u8(color))
        allows_comma = true
      }
      else => fail TextError.bad_color(line_number, at + 1)
    }
  }
}

// A color's digits and the space after them, packed so that one store writes them all.
data Word { bytes: u32, size: u8 }

fn word_for(color: Int) -> Word {
  text = "{color} "
  Word { bytes: u32(text.bytes.load_le64_padded()), size: u8(text.size) }
}

const words: List<Word> = List.filled_by(256, word_for)

pub fn append_row(row: [u8], edit out: List<u8>) {
  require row.size > 0

  var end = out.size
  out.grow_by(4 * row.size, 0)
  for color in row {
    word = words[color]
    out.store_le32(end, word.bytes)
    end += word.size
  }

  out[end - 1] = '\n'
  out.truncate(end)
}
