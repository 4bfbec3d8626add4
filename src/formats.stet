// Writes a grid or a whole cylinder in either file format.
import ./grid { Grid, Length }
import ./pattern { pattern_row }
import ./pgm
import ./render { Renderer }
import ./screens { View }
import ./sequences { copies, cycled, cycling_copies }
import ./text_grid { spelled }

pub type Format = text | pgm

pub fn for_file_name(name: Str) -> Format {
  if name.bytes.ends_with_no_case_ascii(".pgm") { :pgm } else { :text }
}

// The bytes of a file that has these rows.
pub spec fn file_for(format: Format, width: Length, height: Length, rows: [List<u8>]) -> [u8] {
  header = if format is :pgm { "P5\n{width} {height}\n255\n".bytes } else { [] }
  header + rows.flat_map(row => line_for(format, row))
}

// In text, the space after a row's last number is a line break instead.
spec fn line_for(format: Format, row: [u8]) -> [u8] {
  opaque
  if format is :pgm { return row }
  text = spelled(row)
  text[..max(text.size - 1, 0)] + "\n"
}

// Each of the next two functions passes a file to `add` in pieces. It returns, for proofs only, all
// that it has passed.
pub fn encode_grid<E>(format: Format, grid: Grid, add: fn([u8]) fails E) -> ProofOnly<List<u8>> {
  claim if succeeds {
    result == file_for(format, grid.width, grid.height, grid.rows())
  }

  var encoder = Encoder(format, grid.width, grid.height), pixels = List.filled(grid.width, u8(0))
  for y in 0..grid.height {
    invariant encoder.format == format
      and encoder.batch.all() == file_for(format, grid.width, grid.height, grid.rows()[..y])

    grid.row(y).unpack(0, edit pixels)
    encoder.add_row(pixels, grid.width, 1, add)
  }

  encoder.batch.finish(add)
}

// A narrow repeat is drawn several times over, so that it's copied in long pieces.
const min_drawn_width = 1024

// Only the first few repeats of each row are drawn, and they're encoded once.
pub fn encode_cylinder<E>(
  format: Format,
  edit renderer: Renderer,
  circumference: Length,
  height: Length,
  view: View,
  add: fn([u8]) fails E,
) -> ProofOnly<List<u8>> {
  require renderer.layout.closes(circumference)
  spec motif = (old renderer).motif
  spec layout = (old renderer).layout
  spec rows =
    range_list(0, height).map(y => view.shown(pattern_row(motif, layout, y, circumference)))
  claim if succeeds { result == file_for(format, circumference, height, rows) }

  width: Length = renderer.layout.repeat_width()
  repeats = circumference / width
  drawn = min(repeats, min_drawn_width.ceil_div(width))
  prove circumference == width * repeats and drawn > 0
  var pixels = List.filled(drawn * width, u8(0))
  var encoder = Encoder(format, circumference, height)
  for y in 0..height {
    invariant pixels.size == drawn * width
    invariant encoder.format == format
      and encoder.batch.all() == file_for(format, circumference, height, rows[..y])

    renderer.fill_row(y, edit pixels)
    prove pixels == pattern_row(motif, layout, y, width * drawn)
    prove pixels[..width] == pattern_row(motif, layout, y, width)
    proof pattern.rows_are_whole_repeats(motif, layout, y, drawn)
    proof pattern.rows_are_whole_repeats(motif, layout, y, repeats)
    view.convert(edit pixels)
    spec repeat = pattern_row(motif, layout, y, width)
    proof screens.showing_copies(view, repeat, drawn)
    proof screens.showing_copies(view, repeat, repeats)
    prove pixels[..width] == view.shown(repeat)
    prove pixels == copies(pixels[..width], drawn) and pixels.size / width == drawn
    prove rows[y] == copies(pixels[..width], repeats)
    encoder.add_row(pixels, width, repeats, add)
  }

  encoder.batch.finish(add)
}

type Encoder {
  format: Format,
  batch: Batch,
  text: List<u8> = [],  // Scratch space for a row.
}

fn Encoder.new(format: Format, width: Length, height: Length) -> Encoder {
  claim result.format == format and result.batch.all() == file_for(format, width, height, [])

  var batch = Batch {}
  if format is :pgm { batch.bytes.extend(pgm.header(width, height)) }
  Encoder { format, batch }
}

// Adds a row of so many repeats, given the first few.
fn Encoder.add_row<E>(
  edit self,
  pixels: [u8],
  repeat_width: Length,
  repeats: Length,
  add: fn([u8]) fails E,
) {
  require pixels.size >= repeat_width
  spec repeat = pixels[..repeat_width]
  proved require pixels == copies(repeat, pixels.size / repeat_width)
  claim @format == old @format
  claim if succeeds {
    @batch.all() == (old @batch).all() + line_for(@format, copies(repeat, repeats))
  }

  drawn = pixels.size / repeat_width
  match @format {
    :pgm => {
      proof cycling_copies(repeat, drawn, repeats)
      @batch.append_copies(pixels, repeat_width * repeats, add)
    }
    :text => {
      size = text_grid.spell(pixels, edit @text)
      proof {
        text_grid.spelling_copies(repeat, drawn)
        prove size / drawn == spelled(repeat).size
        cycling_copies(spelled(repeat), drawn, repeats)
      }

      @batch.append_copies(@text[..size], size / drawn * repeats, add)
      @batch.bytes[@batch.bytes.size - 1] = '\n'
    }
  }
}

const batch_bytes = 1 << 18

// The end of a file, which hasn't been passed on yet. Only `pass_on` may call `add` or change
// `passed`, since the proofs take its word that they agree.
type Batch { bytes: List<u8> = [], passed: ProofOnly<List<u8>> = proof_only([]) }

spec fn Batch.all(self) -> [u8] { @passed + @bytes }

inline fn Batch.pass_on<E>(edit self, add: fn([u8]) fails E) {
  add(@bytes)
  @passed = proof_only(@passed + @bytes)
  @bytes.clear()
}

fn Batch.finish<E>(edit self, add: fn([u8]) fails E) -> ProofOnly<List<u8>> {
  claim if succeeds { result == (old self).all() }

  @pass_on(add)
  @passed
}

// Appends `size` bytes in all, so the last copy may be cut short. A full batch is only passed on
// when more follows, so the last byte can still be changed.
inline fn Batch.append_copies<E>(edit self, piece: [u8], size: Size, add: fn([u8]) fails E) {
  proved require piece.size > 0
  claim if succeeds { @all() == (old self).all() + cycled(piece, size) }

  var missing = size, at: Size = 0
  while missing > 0 {
    invariant 0 <= missing <= size and at == (size - missing) % piece.size

    if @bytes.size == batch_bytes { @pass_on(add) }
    part = piece[at..].first_items(min(missing, batch_bytes - @bytes.size))
    @bytes.extend(part)
    missing -= part.size
    at = if at + part.size == piece.size { 0 } else { at + part.size }
  }
}
