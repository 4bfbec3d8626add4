// A plain stand-in for src/grid.stet's Grid, with a byte for every pixel.
import codec
import ../grid { Length }
import ../kernels

// The pixels are stored row by row, from the top left.
pub type Bitmap {
  pub readonly width: Length,
  pub readonly height: Length,
  pub readonly pixels: List<u8>,
} where pixels.size == width * height

pub fn Bitmap.new(width: Length, height: Length, take pixels: List<u8>) -> Bitmap {
  require pixels.size == width * height

  Bitmap { width, height, pixels }
}

pub fn Bitmap.at(self, x: Int, y: Int) -> u8 {
  require 0 <= x < @width, 0 <= y < @height

  @pixels[y * @width + x]
}

pub fn Bitmap.row(self, y: Int) -> [u8] {
  require 0 <= y < @height
  claim result.size == @width

  @pixels[y * @width..(y + 1) * @width]
}

// Returns a row's color if it has only one.
pub fn Bitmap.plain_color(self, y: Int) -> u8? {
  row = @row(y)
  if row[1..] == row[..@width - 1] { row[0] } else { none }
}

pub fn Bitmap.transposed(self) -> Bitmap {
  var pixels = List.filled(@pixels.size, u8(0))
  kernels.transpose(@pixels, @width, @height, edit pixels)
  Bitmap(@height, @width, pixels)
}

// Copies a rectangle out. Past the right or the bottom edge, it wraps around.
pub fn Bitmap.window(self, left: Int, top: Int, width: Length, height: Length) -> Bitmap {
  require 0 <= left < @width, 0 <= top < @height, width <= @width

  before_edge = min(width, @width - left)
  var pixels = List<u8>()
  pixels.reserve(width * height)
  for y in top..top + height {
    row = @row(y % @height)
    pixels.extend(row[left..left + before_edge])
    pixels.extend(row[..width - before_edge])
  }

  Bitmap(width, height, pixels)
}

pub fn Bitmap.described(self) -> Text { "{@width} x {@height}: {codec.hex(@pixels)}" }
