import random
import system { FakeDisk, FakeStdin }
import ./formats { Format }
import ./plain/pgm as plain_pgm
import ./plain/text_grid as plain_text
import ./samples { Picture, as_bitmap, encoded, shapes }

with Fs, Disk, FileInfo, FileControl = FakeDisk.new(), Stdin = FakeStdin.new("")

// The grid that's read, or else the complaint, has to be the plain version's.
fn compare_with_plain(file: [u8], band_bytes: Size) {
  Fs.files["art"] = copy file
  found = "{as_bitmap(read_grid(open("art"), band_bytes)).described()}" catch e { "{e}" }
  expected = {
    bitmap = if file.starts_with("P") { plain_pgm.parse(copy file) } else { plain_text.parse(file) }
    bitmap.described()
  } catch e {
    "{e}"
  }

  expect found == expected
}

test "a file reads the same in bands, damaged or not" (picture: Picture, format: Format, band: u8) {
  var rng = random.new(picture.seed)
  for original in [picture.grid(), shapes(3 * picture.width, picture.height, picture.seed)] {
    var file = encoded(original, format)
    band_bytes = 1 + 8 * Int(band)
    for _ in 0..3 {
      compare_with_plain(file, band_bytes)
      compare_with_plain(file[..rng.below(file.size)], band_bytes)
      file[rng.below(file.size)] = " ,\n#x9"[rng.below(6)]
    }
  }
}

const line_ends = ["\n", "\r\n", "\r"]

// This starts from the answer, so it doesn't share a parser's idea of what a line is.
test "any mix of line ends keeps each row, and each line's number" (picture: Picture, band: u8) {
  var rng = random.new(picture.seed), file = "", line_count = 0
  original = picture.grid()
  separator = [" ", ",", "\t"][rng.below(3)]
  for y in 0..original.height {
    row = original.row(y).pixels().map(color => "{color}").join(separator)
    for line in [row, "{row} # 1\n ", "# 1\n{row}"][rng.below(3)].lines() {
      file += line + line_ends[rng.below(line_ends.size)]
      line_count += 1
    }
  }

  band_bytes = 1 + 8 * Int(band)
  Fs.files["art"] = copy file.bytes
  expect read_grid(open("art"), band_bytes) == original
  Fs.files["art"] = concat([file, "x"])
  expect read_grid(open("art"), band_bytes) fails text_grid.TextError.bad_color(line_count + 1, 1)
}

type Count = Int where 1 <= it <= 4
type Mark = Int where 0x21 <= it <= 0x7e

// What's typed in one cell. It often begins with #, as a spreadsheet's errors do.
data Entry { at: u8, first: Mark?, rest: List<Mark> }

// A comma would end the cell, and a # at its end would begin a comment.
fn Entry.text(self) -> Text {
  typed = ([@first else '#'].list() + @rest).map(mark => "{Char(u8(mark))}").join("")
  typed.replace(",", ".") + if typed.ends_with("#") { "!" } else { "" }
}

// This starts from the cells, so it doesn't share a parser's idea of what a comment is.
test "each of a spreadsheet's cells is read as its color, or the first that isn't one is refused" (
  width: Count,
  height: Count,
  entries: List<Entry>,
  band: u8,
) {
  separator = each(",", "\t", " ", ", ")
  var cells = List.filled_by(width * height, i => "{i}")
  for entry in entries { cells[Int(entry.at) % cells.size] = entry.text() }
  rows = cells.chunks(width).map(row => row.join(separator))
  Fs.files["art"] = concat(["# cells\n", rows.join("\n")])
  colors = cells.filter_map(cell => u8.of(try cell.parse_digits(10)))
  found = read_grid(open("art"), 1 + Int(band)) catch text_grid.TextError(e) {
    first = cells.find_where(cell => not (cell.parse_digits(10) is some(color) and color <= 255))
    expect first is some(at) and "{e}".starts_with("line {2 + at / width}, column ")
    return
  }

  expect colors.size == cells.size and found == Grid(width, height, colors)
}

test "a file's bands may be cut anywhere" {
  for file in [
    "\u{feff}1 2\r\n\n\n# only a comment\n\n3,4\n5 6",
    "1 2\n\u{feff}3 4\n",
    "1 2\n3 4\n5\n6\n7 x\n",
    "\n\n# nothing\n\n",
    "P5 2 3 98 abbaab",
    "P5 2 3 98 abbacb",
    "P5 2 3 98 abcaabab",
  ] {
    for band_bytes in 1..file.size { compare_with_plain(file, band_bytes) }
  }
}

test "a sound file is read in bands, with no help from the reader" {
  Fs.files["art"] = copy "1 2\n\n\n# a comment\n3 4\n1 2".bytes
  whole = Span { start: 0, end: 25 }
  expect read_bands(io.open("art"), :text, whole, each(1..9)) == Grid(2, 3, [1, 2, 3, 4, 1, 2])
}

test "in whatever order the bands are read, and whichever reads fail, no grid is wrong" {
  original = shapes(40, 12, 3)
  Fs.files["art"] = encoded(original, each(Format.all))
  simulate(() => {
    found = read_grid(open("art"), 100) catch io.Error(_) { return }
    expect found == original
  })
}

test "a header may be longer than the first read" {
  for padding in [240, 241, 242, 243, 244, 4080, 4081, 4082, 4083, 4084, 4085, 9000] {
    compare_with_plain("P5 #{"-".repeat(padding)}\n2 1 255 ab", 1)
    compare_with_plain("P5 #{"-".repeat(padding)}\n2 1 99999999999 ab", 1)
  }
}

// Flat artwork may have no byte that looks like a line's end.
fn is_refused_early(start: [u8]) -> Bool {
  Stdin.input = concat([start, List.filled(200_000, u8(0))])
  _ = read_grid(none) catch _ { return Stdin.input.size > 100_000 }
  false
}

test "a PPM, a 16-bit PGM or a TIFF is refused without being read through" {
  expect is_refused_early(each("P6\n500 400\n255\n", "P5\n500 200\n65535\n", "II*"))
}

test "whatever is wrong with a file's start, the rest isn't loaded" (
  picture: Picture,
  format: Format,
  at: u8,
) {
  // No format allows a zero byte in place of one of its header's, or in a first line of text.
  file = encoded(picture.grid(), format)
  size = match format {
    :pgm => pgm.header(picture.width, picture.height).size
    :text => file.find_or_end('\n')
  }

  expect is_refused_early(file[..Int(at) % size])
}
