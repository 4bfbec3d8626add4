// A rectangle of color numbers: a motif, a repeat or a whole cylinder's artwork.
import ./kernels

// This keeps the product of any two lengths inside an Int.
pub const max_length = 1_000_000_000

// A width, a height or a circumference, in pixels.
pub type Length = Int where 1 <= it <= max_length

// The pixels are stored row by row, from the top left.
pub type Grid {
  pub readonly width: Length,
  pub readonly height: Length,
  pub readonly pixels: List<u8>,
} where pixels.size == width * height

pub fn Grid.new(width: Length, height: Length, take pixels: List<u8>) -> Grid {
  require pixels.size == width * height

  Grid { width, height, pixels }
}

pub fn Grid.at(self, x: Int, y: Int) -> u8 {
  require 0 <= x < @width, 0 <= y < @height

  @pixels[y * @width + x]
}

pub fn Grid.row(self, y: Int) -> [u8] {
  require 0 <= y < @height
  claim result.size == @width

  @pixels[y * @width..(y + 1) * @width]
}

// Returns a row's color if it has only one.
pub fn Grid.plain_color(self, y: Int) -> u8? {
  row = @row(y)
  if row[1..] == row[..@width - 1] { row[0] } else { none }
}

pub fn Grid.transposed(self) -> Grid {
  var pixels = List.filled(@pixels.size, u8(0))
  kernels.transpose(@pixels, @width, @height, edit pixels)
  Grid(@height, @width, pixels)
}

// Copies a rectangle out. Past the right or the bottom edge, it wraps around.
pub fn Grid.window(self, left: Int, top: Int, width: Length, height: Length) -> Grid {
  require 0 <= left < @width, 0 <= top < @height, width <= @width

  before_edge = min(width, @width - left)
  var pixels = List<u8>()
  pixels.reserve(width * height)
  for y in top..top + height {
    row = @row(y % @height)
    pixels.extend(row[left..left + before_edge])
    pixels.extend(row[..width - before_edge])
  }

  Grid(width, height, pixels)
}

// Centers the grid in a larger one. A pixel that's left over goes to the right or below.
pub fn Grid.padded(take self, width: Length, height: Length, ground: u8) -> Grid {
  require width >= @width, height >= @height

  if width == @width and height == @height { return self }
  (left, top) = ((width - @width) / 2, (height - @height) / 2)
  var pixels = List.filled(width * height, ground)
  for y in 0..@height {
    at = (top + y) * width + left
    pixels[at..at + @width].copy_from(@row(y))
  }

  Grid(width, height, pixels)
}

test "rows are stored from the top left" {
  grid = Grid(3, 2, [1, 2, 3, 4, 5, 6])
  expect grid.at(2, 0) == 3 and grid.at(0, 1) == 4
  expect grid.row(1) == [4, 5, 6]
  expect grid.transposed() == Grid(2, 3, [1, 4, 2, 5, 3, 6])
}

test "padding centers a grid" {
  expect Grid(1, 3, [1, 2, 3]).padded(3, 3, 9).pixels == [9, 1, 9, 9, 2, 9, 9, 3, 9]
  expect Grid(2, 1, [1, 2]).padded(2, 2, 9).pixels == [1, 2, 9, 9]
}

test "a window wraps around both edges" {
  expect Grid(3, 2, [1, 2, 3, 4, 5, 6]).window(2, 1, 2, 2) == Grid(2, 2, [6, 4, 3, 1])
}
