// The vector loops over pixels: reversals, rotations, repeats, signatures and transposes.
import ./grid { Length }

pub simd fn reverse_row(from: [u8], edit to: [u8]) {
  require from.size == to.size
  claim every x in 0..to.size { to[x] == from[from.size - 1 - x] }

  for x in 0..to.size { to[x] = from[from.size - 1 - x] }
}

// Moves each pixel `distance` to the right. Those that leave on the right come back on the left.
pub simd fn rotate_row(from: [u8], distance: Int, edit to: [u8]) {
  require from.size == to.size, 0 <= distance < from.size
  claim every x in 0..to.size { to[x] == from[(x - distance).floor_mod(from.size)] }

  kept = from.size - distance
  to[distance..].copy_from(from[..kept])
  to[..distance].copy_from(from[kept..])
}

// Fills `row` with copies of its first `width` pixels, doubling what's done at each pass.
pub fn repeat_start(edit row: [u8], width: Size) {
  require 0 < width <= row.size
  claim every x, color in row { color == (old row)[x % width] }

  var done = width
  while done < row.size {
    invariant width <= done <= row.size and (done == row.size or done % width == 0)

    count = min(done, row.size - done)
    row.copy_items(0, done, count)
    done += count
  }
}

// Sets some bit of `changes` wherever the two rows differ.
pub simd fn mark_changes(before: [u8], after: [u8], edit changes: [u8]) {
  require before.size == changes.size, after.size == changes.size

  for x in 0..changes.size { changes[x] |= before[x] ^ after[x] }
}

// Hashes a row so that reversing or rotating it makes no difference. It adds up a hash of each two
// neighbors, in either order, counting the two ends as neighbors.
pub simd fn signature(row: [u8]) -> u32 {
  require row.size > 0

  var total = pair_hash(row[0], row[row.size - 1])
  for x in 1..row.size { total = total +% pair_hash(row[x - 1], row[x]) }
  total
}

pub inline fn pair_hash(a: u8, b: u8) -> u32 { scrambled((u32(min(a, b)) << 8) | u32(max(a, b))) }

pub inline fn scrambled(bits: u32) -> u32 {
  mixed = bits *% 0x9e37_79b1
  mixed ^ (mixed >> 15)
}

const tile_side = 16
type Tile = [[u8; tile_side]; tile_side]

// Tiles are taken from this many rows at a time, so that each cache line of the output is filled
// before it's evicted.
const band_height = 64

// The pixel in column x and row y of `from` is in row x and column y of `to`.
spec fn is_moved(from: [u8], to: [u8], width: Length, height: Length, x: Int, y: Int) -> Bool {
  opaque
  to.get(x * height + y) == from.get(y * width + x)
}

spec fn are_moved(
  from: [u8],
  to: [u8],
  width: Length,
  height: Length,
  right: Int,
  bottom: Int,
) -> Bool {
  every y in 0..min(bottom, height) {
    every x in 0..min(right, width) { is_moved(from, to, width, height, x, y) }
  }
}

// `from` has `height` rows of `width` pixels, and `to` gets its columns as rows.
pub simd fn transpose(from: [u8], width: Length, height: Length, edit to: [u8]) {
  require from.size == width * height, to.size == from.size
  claim every y in 0..height {
    every x in 0..width { to[x * height + y] == from[y * width + x] }
  }

  if width < tile_side or height < tile_side {
    for y in 0..height {
      for x in 0..width { to[x * height + y] = from[y * width + x] }
    }

    return
  }

  // The last tile of a row or column is moved back to fit, and overlaps the one before it.
  for band in 0..height by band_height {
    invariant are_moved(from, to, width, height, width, band)

    for left in 0..width by tile_side {
      invariant are_moved(from, to, width, height, left, band + band_height)

      x = min(left, width - tile_side)
      for top in band..min(band + band_height, height) by tile_side {
        invariant are_moved(from, to, width, height, width, band)
        invariant are_moved(from, to, width, height, left, band + band_height)
        invariant are_moved(from, to, width, height, left + tile_side, top)

        move_tile(from, width, height, x, min(top, height - tile_side), edit to)
      }
    }
  }

  prove every y in 0..height {
    every x in 0..width { to[x * height + y] == from[y * width + x] }
  } by {
    prove is_moved(from, to, width, height, x, y)
  }
}

inline fn move_tile(
  from: [u8],
  width: Length,
  height: Length,
  left: Size,
  top: Size,
  edit to: [u8],
) {
  require from.size == width * height, to.size == from.size
  require left + tile_side <= width, top + tile_side <= height
  claim every y in 0..height {
    every x in 0..width {
      if (left <= x < left + tile_side and top <= y < top + tile_side)
          or is_moved(from, old to, width, height, x, y) {
        is_moved(from, to, width, height, x, y)
      }
    }
  }

  tile = load_tile(from[top * width + left..], width)
  store_tile(transposed_tile(tile), edit to[left * height + top..], height)
}

// A pixel's place in a tile is four bits of row and four of column. Each interleave rotates those
// eight bits by one, so four of them swap the row and the column.
inline fn transposed_tile(tile: Tile) -> Tile {
  claim every row in 0..tile_side {
    every k in 0..tile_side { result[row][k] == tile[k][row] }
  }

  interleave(interleave(interleave(interleave(tile))))
}

// Zips each row of the top half with its partner in the bottom half. Each inner loop compiles to
// one unpack instruction.
inline fn interleave(tile: Tile) -> Tile {
  claim every row in 0..tile_side {
    every k in 0..tile_side {
      result[row][k] == tile[row / 2 + 8 * (k % 2)][k / 2 + 8 * (row % 2)]
    }
  }

  var zipped = [[u8(0); tile_side]; tile_side]
  for row in 0..8 {
    for k in 0..16 {
      zipped[2 * row][k] = if k % 2 == 0 { tile[row][k / 2] } else { tile[row + 8][k / 2] }
    }

    for k in 0..16 {
      zipped[2 * row + 1][k] = if k % 2 == 0 {
        tile[row][8 + k / 2]
      } else {
        tile[row + 8][8 + k / 2]
      }
    }
  }

  zipped
}

inline fn load_tile(pixels: [u8], stride: Length) -> Tile {
  require 15 * stride + tile_side <= pixels.size
  claim every row in 0..tile_side {
    every k in 0..tile_side { result[row][k] == pixels[row * stride + k] }
  }

  var tile = [[u8(0); tile_side]; tile_side]
  for row in 0..tile_side {
    for k in 0..tile_side { tile[row][k] = pixels[row * stride + k] }
  }

  tile
}

// The tile's first `rows` rows have been stored, and nothing else has changed.
spec fn is_stored(tile: Tile, before: [u8], after: [u8], stride: Length, rows: Int) -> Bool {
  after.size == before.size and every at in 0..after.size {
    (row, k) = (at / stride, at % stride)
    after[at]
      == if row < min(rows, tile_side) and k < tile_side { tile[row][k] } else { before[at] }
  }
}

inline fn store_tile(tile: Tile, edit pixels: [u8], stride: Length) {
  require 15 * stride + tile_side <= pixels.size, stride >= tile_side
  claim is_stored(tile, old pixels, pixels, stride, tile_side)

  for row in 0..tile_side {
    for k in 0..tile_side { pixels[row * stride + k] = tile[row][k] }
  }
}
