// Chooses between the file formats.
import ./grid { Grid, Length }
import ./layout { Position }
import ./pgm
import ./text_grid

pub type Format = text | pgm

pub fn for_file_name(name: Str) -> Format {
  if name.bytes.ends_with_no_case_ascii(".pgm") { :pgm } else { :text }
}

const batch_bytes = 1 << 18

// A narrow repeat is drawn several times over, so that it's copied in long pieces.
const min_drawn_width = 1024

// Passes a file to `add` in pieces. Each row has `repeats` equal parts, so `fill_row` is only asked
// for the first few, which are encoded once.
pub fn encode<E>(
  format: Format,
  repeat_width: Length,
  repeats: Length,
  height: Length,
  fill_row: fn(Position, edit [u8]),
  add: fn([u8]) fails E,
) {
  drawn = min(repeats, min_drawn_width.ceil_div(repeat_width))
  var pixels = List.filled(drawn * repeat_width, u8(0)), text = List<u8>(), batch = List<u8>()
  if format is :pgm { batch.extend(pgm.header(repeat_width * repeats, height)) }
  for y in 0..height {
    fill_row(y, edit pixels)
    match format {
      :pgm => append_copies(edit batch, pixels, repeat_width * repeats, add)
      :text => {
        size = text_grid.spell(pixels, edit text)
        append_copies(edit batch, text[..size], size / drawn * repeats, add)
        batch[batch.size - 1] = '\n'
      }
    }
  }

  add(batch)
}

// Appends `size` bytes in all, so the last copy may be cut short. A full batch is only passed on
// when more follows, so the last byte can still be changed.
inline fn append_copies<E>(edit batch: List<u8>, piece: [u8], size: Size, add: fn([u8]) fails E) {
  var missing = size, at: Size = 0
  while missing > 0 {
    if batch.size == batch_bytes {
      add(batch)
      batch.clear()
    }

    part = piece[at..].first_items(min(missing, batch_bytes - batch.size))
    batch.extend(part)
    missing -= part.size
    at = if at + part.size == piece.size { 0 } else { at + part.size }
  }
}
