// Chooses between the file formats.
import ./grid { Grid, Length }
import ./layout { Position }
import ./pgm
import ./text_grid

pub type Format = text | pgm

pub fn for_file_name(name: Str) -> Format {
  if name.bytes.ends_with_no_case_ascii(".pgm") { :pgm } else { :text }
}

const batch_bytes = 1 << 18

// Passes a file to `add` in pieces, asking `fill_row` for each row in turn.
pub fn encode<E>(
  format: Format,
  width: Length,
  height: Length,
  fill_row: fn(Position, edit [u8]),
  add: fn([u8]) fails E,
) {
  var row = List.filled(width, u8(0)), batch = List<u8>()
  if format is :pgm { batch.extend(pgm.header(width, height)) }
  for y in 0..height {
    fill_row(y, edit row)
    match format {
      :text => text_grid.append_row(row, edit batch)
      :pgm => batch.extend(row)
    }

    if batch.size >= batch_bytes or y == height - 1 {
      add(batch)
      batch.clear()
    }
  }
}
