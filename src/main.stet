import io
import ./text_grid

// For now, this reads a grid and writes it back.
fn main() {
  artwork = text_grid.parse(io.read_stdin())
  var text = List<u8>()
  for y in 0..artwork.height { text_grid.append_row(artwork.row(y), edit text) }
  io.write_stdout(text)
}
