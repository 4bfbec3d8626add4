import ./model { Job }
import ./samples { pixels_of }

test "the check of artwork finds any one wrong pixel" (job: Job, position: u16) {
  artwork = job.artwork(7)
  expect first_mismatch(job.motif(), job.layout(), artwork) is none

  at = Int(position) % pixels_of(artwork).size
  var pixels = pixels_of(artwork)
  pixels[at] ^= 1
  expect first_mismatch(job.motif(), job.layout(), Grid(artwork.width, 7, pixels))
    == Point { x: at % artwork.width, y: at / artwork.width }
}

// The check passes over rows that it has seen, so they're where a mistake could hide.
test "the check of artwork finds a row that belongs somewhere else" (job: Job, from: u8, to: u8) {
  artwork = job.artwork(40)
  (width, y) = (artwork.width, Int(to) % 40)
  misplaced = artwork.row(Int(from) % 40).pixels()
  var pixels = pixels_of(artwork)
  pixels.chunk(y, width).copy_from(misplaced)
  x = misplaced.common_prefix(artwork.row(y).pixels()).size
  expect first_mismatch(job.motif(), job.layout(), Grid(width, 40, pixels))
    == if x < width { Point { x, y } } else { none }
}
