// Binary PGM files, for large artwork. Each gray level stands for the color with that number.
import ./grid { Builder, Grid, Length }

pub table PgmError | message: LogLine {
  not_binary_pgm   | "of the Netpbm formats, only binary PGM (P5) can be read"
  bad_header       | "its PGM header is damaged"
  too_deep         | "its color numbers go above 255"
  wrong_size       | "it doesn't have as many pixels as its header says"
  above_maximum    | "it has a color number above its header's maximum"
}

pub PgmError is Shown {
  fn text(self) -> LogLine { @message }
}

// A text grid can't begin with a letter.
pub fn is_netpbm(input: [u8]) -> Bool { input.starts_with("P") }

pub fn header(width: Length, height: Length) -> Text { "P5\n{width} {height}\n255\n" }

// `size` is the header's own, in bytes.
pub data Header { width: Length, height: Length, maximum: u8, size: Size }

// Returns none if the input ends before the header does.
pub fn parse_header(input: [u8]) -> Header? {
  if not input.starts_with("P5") { fail PgmError.not_binary_pgm }
  var at: Size = 2
  width = try read_field(input, edit at)
  height = try read_field(input, edit at)
  maximum = try read_field(input, edit at)

  // Just one byte ends the header, since the first pixels may look like spaces too.
  if not blank.has(input[at]) { fail PgmError.bad_header }
  if maximum > 255 { fail PgmError.too_deep }
  Header { width, height, maximum: u8(maximum), size: at + 1 }
}

const blank = ascii_set(" \t\r\n")
const digits = ascii_set("0123456789")
const line_ends = ascii_set("\r\n")

// Reads a positive number, and the spaces and comments that have to come before it. Returns none
// if the input ends first, or right after the number, which may then be cut short.
fn read_field(input: [u8], edit at: Size) -> Length? {
  require at <= input.size

  var start = input.skip(at, blank)
  while input.get(start) == '#' {
    start = input.skip(start + input[start..].find_in_or_end(line_ends), blank)
  }

  end = input.skip(start, digits)
  if end == input.size { return none }
  if start == at { fail PgmError.bad_header }
  at = end
  number = input[start..end].parse_digits(10) else fail PgmError.bad_header
  some(Length.of(number) else fail PgmError.bad_header)
}

// Takes the pixels that follow a header, in pieces that may be cut anywhere.
pub type Parser {
  header: Header,
  rows: Builder,
  unfinished: List<u8> = [],  // The start of a row that the next piece goes on with.
  is_above_maximum: Bool = false,
}

pub fn Parser.new(header: Header) -> Parser { Parser { header, rows: Builder(header.width) } }

pub fn Parser.add(edit self, piece: [u8]) {
  width = @header.width
  room = (@header.height - @rows.height()) * width - @unfinished.size
  if piece.size > room { fail PgmError.wrong_size }
  if @header.maximum < 255 and highest(piece) > @header.maximum { @is_above_maximum = true }

  var at: Size = 0
  if not @unfinished.is_empty() {
    at = min(piece.size, width - @unfinished.size)
    @unfinished.extend(piece[..at])
    if @unfinished.size < width { return }
    @rows.add_row(@unfinished)
    @unfinished.clear()
  }

  while at + width <= piece.size {
    @rows.add_row(piece[at..at + width])
    at += width
  }

  @unfinished.extend(piece[at..])
}

pub fn Parser.finish(take self) -> Grid {
  if @rows.height() != @header.height { fail PgmError.wrong_size }
  if @is_above_maximum { fail PgmError.above_maximum }
  (take @rows).finish()
}

simd fn highest(colors: [u8]) -> u8 {
  var found: u8 = 0
  for color in colors { found = max(found, color) }
  found
}
