// Reads a grid a piece at a time, so that a file never has to fit in memory.
import cores
import io
import system { Stat }
import ./grid { Builder, Grid, max_length }
import ./pgm
import ./text_grid

// What follows a file's header.
type Body = text | pgm(pgm.Header)

// Opens standard input if there's no path. Returns none if that has to be read in order, which is
// so of a pipe, but also of a file that's partly read or open both ways.
pub fn open(path: Path?) -> io.File? {
  if path is some(name) { io.open(name) } else { io.open_stdin() }
}

const stdin_path: Path = "/dev/stdin"

// Describes the input if it's an ordinary file, however that was opened.
pub fn stat(path: Path?) -> Stat? {
  found = try io.stat(path else stdin_path)
  if found.kind is :file { found } else { none }
}

// Follows any links to the input. Returns none if that has no path, as a pipe hasn't, or if its
// path can't be looked up.
pub fn real_path(path: Path?) -> Text? {
  io.real_path(path else stdin_path) catch _ { none }
}

// Reads standard input if there's no file. A large file is cut into bands of whole rows, of about
// `band_bytes` each, which are read on all cores.
pub fn read_grid(opened: io.File?, band_bytes: Size = 1 << 20) -> Grid {
  var reader = if opened is some(file) { file.reader() } else { io.stdin() }
  body = read_header(edit reader)
  if opened is some(file) and reader.size() is some(end) and end - reader.position() > band_bytes {
    // A band doesn't know its line numbers, or whether its mistake is the file's first. So if
    // anything is wrong, it's left for the reader to find.
    whole = Span { start: reader.position(), end }
    if (read_bands(file, body, whole, band_bytes) catch _ { none }) is some(found) { return found }
  }

  var parser = body.parser()
  while reader.next() is some(piece) { parser.add(piece) }
  parser.finish() else fail text_grid.TextError.empty
}

fn read_header(edit reader: io.Reader) -> Body {
  var wanted = 256
  loop {
    has_ended = reader.fill(wanted) < wanted
    if not pgm.is_netpbm(reader.buffered()) {
      reader.skip(text_grid.header_size(reader.buffered()))
      return :text
    }

    // Comments can make a header any length.
    header = pgm.parse_header(reader.buffered()) else {
      if has_ended { fail pgm.PgmError.bad_header }
      wanted *= 2
      continue
    }

    reader.skip(header.size)
    return :pgm(header)
  }
}

type Parser = text(text_grid.Parser) | pgm(pgm.Parser)

fn Body.parser(self) -> Parser {
  match self {
    :text => :text(text_grid.Parser())
    :pgm(header) => :pgm(pgm.Parser(header))
  }
}

fn Parser.add(edit self, piece: [u8]) {
  match edit self {
    :text(parser) => parser.add(piece)
    :pgm(parser) => parser.add(piece)
  }
}

// Returns none for text that has no color numbers.
fn Parser.finish(take self) -> Grid? {
  match take self {
    :text(parser) => parser.finish()
    :pgm(parser) => parser.finish()
  }
}

// A range of a file's bytes.
data Span { start: Size, end: Size }

// The file was cut short while it was read, or its bands don't make a grid.
data Misfit {}

fn read_bands(file: io.File, body: Body, whole: Span, band_bytes: Size) -> Grid? {
  if body is :pgm(header) and whole.end - whole.start != header.width * header.height {
    fail Misfit {}
  }

  nothing: Builder? = none
  rows = cores.fold(
    cut_into_bands(file, body, whole, band_bytes),
    :in_order,
    nothing,
    span => read_band(file, body, span),
    (edit above, take band) => if band is some(found) { stack(edit above, found) },
  )

  (try rows).finish()
}

fn cut_into_bands(file: io.File, body: Body, whole: Span, band_bytes: Size) -> List<Span> {
  var spans = List<Span>(), start = whole.start
  while start < whole.end {
    end = match body {
      :text => next_line_start(file, start + band_bytes)
      :pgm(header) => start + band_bytes.round_up(header.width)
    }

    spans.push(Span { start, end: min(end, whole.end) })
    start = end
  }

  spans
}

// This may be between a CR and its LF, which only gives the next band a blank line.
fn next_line_start(file: io.File, from: Size) -> Size {
  var at = from, buffer = [u8(0); 8192]
  loop {
    count = file.read_at(at, edit buffer)
    if buffer[..count].find_in(text_grid.line_ends) is some(offset) { return at + offset + 1 }
    at += count
    if count < buffer.size { return at }
  }
}

// A piece this small is still in the core's cache when it's parsed.
const piece_bytes = 1 << 16

fn read_band(file: io.File, body: Body, span: Span) -> Grid? {
  size = span.end - span.start
  part: Body = match body {
    :text => :text
    :pgm(header) => :pgm(pgm.Header { ..header, height: size / header.width })
  }

  var parser = part.parser(), buffer = List.filled(min(size, piece_bytes), u8(0))
  for at in span.start..span.end by piece_bytes {
    edit piece = buffer[..min(piece_bytes, span.end - at)]
    if file.read_at(at, edit piece) < piece.size { fail Misfit {} }
    parser.add(piece)
  }

  parser.finish()
}

fn stack(edit above: Builder?, band: Grid) {
  var rows = above.take() else Builder(band.width)
  if band.width != rows.width or rows.height() + band.height > max_length { fail Misfit {} }
  rows.add_rows(band)
  above = rows
}
