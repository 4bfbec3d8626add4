// A plain version of src/pgm.stet's parser, which is given a whole file at once.
import ../grid { Length }
import ../pgm { PgmError }
import ./bitmap { Bitmap }

// The grid keeps the input's memory.
pub fn parse(take input: List<u8>) -> Bitmap {
  if not input.starts_with("P5") { fail PgmError.not_binary_pgm }
  var at: Size = 2
  width = read_field(input, edit at)
  height = read_field(input, edit at)
  maximum = read_field(input, edit at)

  // Just one byte ends the header, since the first pixels may look like spaces too.
  if not (input.get(at) is some(byte) and blank.has(byte)) { fail PgmError.bad_header }
  if maximum > 255 { fail PgmError.too_deep }
  input.remove_range(0, at + 1)
  if input.size != width * height { fail PgmError.wrong_size }
  if maximum < 255 and input.any(color => color > maximum) { fail PgmError.above_maximum }
  Bitmap(width, height, input)
}

const blank = ascii_set(" \t\r\n")
const digits = ascii_set("0123456789")
const line_ends = ascii_set("\r\n")

// Reads a positive number, and the spaces and comments that have to come before it.
fn read_field(input: [u8], edit at: Size) -> Length {
  require at <= input.size

  var start = input.skip(at, blank)
  while input.get(start) == '#' {
    start = input.skip(start + input[start..].find_in_or_end(line_ends), blank)
  }

  if start == at { fail PgmError.bad_header }
  at = input.skip(start, digits)
  number = input[start..at].parse_digits(10) else fail PgmError.bad_header
  Length.of(number) else fail PgmError.bad_header
}
