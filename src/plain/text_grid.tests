// A plain version of src/text_grid.stet's parser, which is given a whole text at once.
import ../grid { Length }
import ../text_grid { TextError }
import ./bitmap { Bitmap }

const byte_order_mark: [u8; 3] = [0xef, 0xbb, 0xbf]

// Blank lines are skipped, and so is a comment, whose # is followed by a space, a tab or nothing.
pub fn parse(input: [u8]) -> Bitmap {
  var pixels = List<u8>(), width = 0, line_number = 0
  text = (input.strip_prefix(byte_order_mark) else input).replace("\r\n", "\n").replace("\r", "\n")
  for line in text.split('\n') {
    line_number += 1
    row_start = pixels.size
    (numbers, comment) = line.cut('#')
    parse_row(if comment is none { numbers } else { numbers.trim_end() }, line_number, edit pixels)
    if comment is some(words)
        and not (words.is_empty() or words.starts_with(" ") or words.starts_with("\t")) {
      fail TextError.bad_comment(line_number, line.size - words.size)
    }

    found = pixels.size - row_start
    if width == 0 { width = found }
    if found != 0 and found != width { fail TextError.uneven_row(line_number, found, width) }
  }

  if width == 0 { fail TextError.empty }
  Bitmap(
    Length.of(width) else fail TextError.too_large,
    Length.of(pixels.size / width) else fail TextError.too_large,
    pixels,
  )
}

// A comma or a tab has to follow a number, or a spreadsheet's empty cell would shift the rest of
// its row.
fn parse_row(line: [u8], line_number: Int, edit pixels: List<u8>) {
  var at: Size = 0, allows_comma = false, allows_tab = false
  while at < line.size {
    match line[at] {
      ' ' => at += 1
      '\t' if allows_tab => {
        allows_tab = false
        at += 1
      }
      ',' if allows_comma => {
        allows_comma = false
        at += 1
      }
      '0'..='9' => {
        start = at
        var color = 0
        while at < line.size and line[at].is_digit() {
          color = color * 10 + (line[at] - '0')
          if color > 255 { fail TextError.bad_color(line_number, start + 1) }
          at += 1
        }

        pixels.push(u8(color))
        (allows_comma, allows_tab) = (true, true)
      }
      else => fail TextError.bad_color(line_number, at + 1)
    }
  }
}
