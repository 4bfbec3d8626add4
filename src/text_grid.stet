// Grids as text: a line for each row, with spaces, tabs or commas between its color numbers.
import masks
import ./grid { Builder, Grid, Length }
import ./sequences { copies, copies_cycle }

pub type TextError =
  | empty
  | too_large
  | bad_color(line: Int, column: Int)
  | bad_comment(line: Int, column: Int)
  | uneven_row(line: Int, found: Int, expected: Int)

pub TextError is Shown {
  fn text(self) -> LogLine {
    match self {
      :empty => "it has no color numbers"
      :too_large => "it has a side of over {grid.max_length} pixels"
      :bad_color(line, column) =>
        "line {line}, column {column}: expected a color number from 0 to 255"
      :bad_comment(line, column) => "line {line}, column {column}: expected a color number, or a comment, which needs a space after its #"
      :uneven_row(line, found, expected) =>
        "line {line}: the row's width is {found}, but the first row's is {expected}"
    }
  }
}

const byte_order_mark: [u8; 3] = [0xef, 0xbb, 0xbf]

// Returns how many bytes at a file's start aren't part of its first line.
pub fn header_size(input: [u8]) -> Size {
  if input.starts_with(byte_order_mark) { byte_order_mark.size } else { 0 }
}

// A line ends at LF, CR or CR LF.
pub const line_ends = ascii_set("\r\n")

// Takes text in pieces that may be cut anywhere.
pub type Parser {
  line_number: Int = 0,
  width: Size = 0,            // The first row's, once there is one.
  rows: Builder? = none,      // There's none until then, or if that row is too wide.
  unfinished: List<u8> = [],  // The start of a line that the next piece goes on with.
  last_end: u8 = '\n',        // The byte that ended the line before it.
  pixels: List<u8> = [],      // Scratch space for a row.
}

pub fn Parser.new() -> Parser { Parser {} }

pub fn Parser.add(edit self, piece: [u8]) {
  var at: Size = 0
  while piece[at..].find_in(line_ends) is some(size) {
    (line, end) = (piece[at..at + size], piece[at + size])
    if not @unfinished.is_empty() {
      @unfinished.extend(line)
      @add_unfinished()
    } else if not (@last_end == '\r' and line.is_empty() and end == '\n') {
      @add_line(line)
    }

    @last_end = end
    at += size + 1
  }

  // A file that isn't text may have no line ends at all, so its start is looked at right away.
  if @line_number == 0 and @unfinished.is_empty() { _ = @parse(piece.trim_end(), 1) }
  @unfinished.extend(piece[at..])
}

// Returns none if there were no color numbers.
pub fn Parser.finish(take self) -> Grid? {
  @add_unfinished()
  if @width == 0 { return none }
  rows = @rows.take() else fail TextError.too_large
  if rows.height() > grid.max_length { fail TextError.too_large }
  rows.finish()
}

fn Parser.add_unfinished(edit self) {
  var line = @unfinished.take()
  @add_line(line)
  line.clear()
  @unfinished = line
}

// Blank lines are skipped.
fn Parser.add_line(edit self, line: [u8]) {
  @line_number += 1
  found = @parse(line, @line_number)
  if found == 0 { return }
  if @width == 0 {
    @width = found
    @rows = Length.of(found).map(width => Builder(width))
  }

  if found != @width { fail TextError.uneven_row(@line_number, found, @width) }
  if edit @rows is some(rows) { rows.add_row(@pixels[..found]) }
}

// Leaves the row at the start of `pixels`, and returns its width.
fn Parser.parse(edit self, line: [u8], line_number: Int) -> Size {
  @pixels.grow_to(line.size / 2 + 1, 0)
  parse_row(line, line_number, edit @pixels)
}

// Returns the row's width. A comment is skipped. A comma or a tab has to follow a number, or a
// spreadsheet's empty cell would shift the rest of its row.
simd fn parse_row(line: [u8], line_number: Int, edit pixels: [u8]) -> Size {
  require pixels.size > line.size / 2

  var at: Size = 0, count: Size = 0, allows_comma = false, allows_tab = false
  while at < line.size {
    if not line[at].is_digit() {
      match line[at] {
        ' ' => {}
        ',' if allows_comma => allows_comma = false
        '\t' if allows_tab => allows_tab = false
        '\t' | '#' if line[at..].trim_start().starts_with("#") => {
          check_comment(line, line_number)
          break
        }
        else => fail TextError.bad_color(line_number, at + 1)
      }

      at += 1
      continue
    }

    start = at
    var color = 0
    while at < line.size and line[at].is_digit() {
      color = color * 10 + (line[at] - '0')
      if color > 255 { fail TextError.bad_color(line_number, start + 1) }
      at += 1
    }

    pixels[count] = u8(color)
    count += 1
    (allows_comma, allows_tab) = (true, true)
    if at < line.size and line[at] is ' ' | ',' | '\t' {
      (allows_comma, allows_tab) = (line[at] != ',', line[at] != '\t')
      at += 1

      // In a flat shape, the same number and separator come again and again.
      if at + 8 <= line.size and line.load_le64(start) == line.load_le64(at) {
        word_size = at - start
        words =
          repeated_bytes(line[start..], word_size, u8(color), edit pixels[count..]) / word_size
        count += words
        at += words * word_size
      }
    }
  }

  count
}

// A spreadsheet's errors, such as #N/A, begin with # too, but have no space after it.
fn check_comment(line: [u8], line_number: Int) {
  at = line.find_or_end('#')
  if line.get(at + 1) is some(next) and next is not ' ' | '\t' {
    fail TextError.bad_comment(line_number, at + 1)
  }
}

// Returns how far the text goes on repeating its first word, short of its last block. It paints at
// least a pixel for each copy, since no word is under two bytes.
inline fn repeated_bytes(text: [u8], word_size: Size, color: u8, edit pixels: [u8]) -> Size {
  var size: Size = 0
  while size + word_size + 64 <= text.size {
    edit block = pixels[size / 2..size / 2 + 32]
    for k in 0..32 { block[k] = color }
    changes = masks.bitmask_x64(k => text[size + k] != text[size + word_size + k])
    if changes != 0 { return size + masks.first_set_bit(changes) }
    size += 64
  }

  size
}

// A color's digits, and the space after them.
spec fn word_for(color: u8) -> [u8] {
  opaque

  claim 2 <= result.size <= max_word_size and result[result.size - 1] == ' '

  signed_decimal(color) + " "
}

pub spec fn spelled(pixels: [u8]) -> [u8] { pixels.flat_map(color => word_for(color)) }

pub proof fn spelling_copies(unit: [u8], count: Int) {
  claim spelled(copies(unit, count)) == copies(spelled(unit), count)

  if count > 0 { spelling_copies(unit, count - 1) }
}

proof fn spelling_one_color(pixels: [u8], color: u8) {
  require every pixel in pixels { pixel == color }
  claim spelled(pixels) == copies(word_for(color), pixels.size)

  if pixels.size > 0 { spelling_one_color(pixels[..pixels.size - 1], color) }
}

// The pixels that are spelled at once, if they have the same color.
const group = 16
const max_word_size = 4
const group_bytes = group * max_word_size

// A color's digits and the space after them, over and over.
data Words { bytes: [u8; group_bytes], word_size: u8 }

spec fn Words.spell(self, color: u8) -> Bool {
  @word_size == word_for(color).size
    and every k in 0..group_bytes { @bytes[k] == word_for(color)[k % @word_size] }
}

fn words_for(color: u8) -> Words {
  claim result.spell(color)

  word = "{color} "
  var bytes = [u8(0); group_bytes]
  for k in 0..group_bytes { bytes[k] = word[k % word.size] }
  Words { bytes, word_size: u8(word.size) }
}

type WordTable { by_color: List<Words> }
  claim @by_color.size == 256 and every color: u8 { @by_color[color].spell(color) }

fn WordTable.new() -> WordTable {
  WordTable { by_color: List.filled_by(256, color => words_for(u8(color))) }
}

const word_table = WordTable()

// Writes each number and a space at the start of `out`, and returns how many bytes that took.
pub simd fn spell(pixels: [u8], edit out: List<u8>) -> Size {
  claim result <= out.size and out[..result] == spelled(pixels)

  out.grow_to(max_word_size * pixels.size, 0)
  var end: Size = 0
  for left in 0..pixels.size by group {
    invariant end <= out.size and out[..end] == spelled(pixels[..min(left, pixels.size)])

    colors = pixels[left..min(left + group, pixels.size)]
    if colors.size == group and masks.bitmask_x16(k => colors[k] != colors[0]) == 0 {
      words = word_table.by_color[colors[0]]
      prove words.spell(colors[0])
      proof spelling_one_color(colors, colors[0])
      proof copies_cycle(word_for(colors[0]), group)
      out[end..end + group_bytes].copy_from(words.bytes)
      end += group * Int(words.word_size)
    } else {
      for done, color in colors {
        invariant end <= out.size and out[..end] == spelled(pixels[..left + done])

        out.store_le32(end, word_table.by_color[color].bytes.load_le32(0))
        end += word_table.by_color[color].word_size
      }
    }
  }

  end
}
