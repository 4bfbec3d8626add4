// A rectangle of color numbers: a motif, a repeat or a whole cylinder's artwork. Each different row
// is packed and kept once, as a line, so a cylinder takes about as much memory as its repeat.
import crc
import parallel
import ./bands
import ./kernels
import ./packed { ColumnHashes, Line }

// This keeps the product of any two lengths inside an Int.
pub const max_length = 1_000_000_000

// A width, a height or a circumference, in pixels.
pub type Length = Int where 1 <= it <= max_length

// Lines are numbered in the order that they first appear, so equal grids are stored alike.
pub type Grid {
  pub readonly width: Length,
  pub readonly height: Length,
  pub readonly line_ids: List<u32>,  // Two rows have the same id just when their pixels are equal.
  lines: Lines,
} where line_ids.size == height

// The packed lines, end to end.
type Lines { bytes: List<u8> = [], bounds: List<Size> = [0], hashes: List<u32> = [] }

fn Lines.get(self, id: Int) -> [u8] { @bytes[@bounds[id]..@bounds[id + 1]] }

// Collects a grid's rows, from the top.
pub type Builder {
  pub readonly width: Length,
  line_ids: List<u32> = [],
  lines: Lines = Lines {},
  ids_by_hash: Map<u32, u32> = Map(),  // If a line's hash is taken, it has the next that's free.
  scratch: List<u8>,
}

pub fn Builder.new(width: Length) -> Builder {
  Builder { width, scratch: packed.scratch_for(width) }
}

pub fn Builder.height(self) -> Size { @line_ids.size }

pub fn Builder.add_row(edit self, row: [u8]) {
  require row.size == @width

  var scratch = @scratch.take()
  @add_packed(if packed.pack(row, edit scratch) is some(size) { scratch[..size] } else { row })
  @scratch = scratch
}

fn Builder.add_packed(edit self, bytes: [u8]) {
  id = @id_for(bytes, crc.crc32c(0, bytes))
  @line_ids.push(id)
}

pub fn Builder.add_rows(edit self, band: Grid) {
  require band.width == @width

  var ids = List<u32>()
  for id, hash in band.lines.hashes { ids.push(@id_for(band.lines.get(id), hash)) }
  for id in band.line_ids { @line_ids.push(ids[id]) }
}

// Adds the line if it's new.
fn Builder.id_for(edit self, bytes: [u8], hash: u32) -> u32 {
  var key = hash
  while @ids_by_hash.get(key) is some(id) {
    if @lines.get(id) == bytes { return id }
    key = key +% 1
  }

  id = u32(@lines.hashes.size)
  @ids_by_hash[key] = id
  @lines.bytes.extend(bytes)
  @lines.bounds.push(@lines.bytes.size)
  @lines.hashes.push(hash)
  id
}

pub fn Builder.finish(take self) -> Grid {
  require 1 <= @height() <= max_length

  Grid { width: @width, height: @height(), line_ids: take @line_ids, lines: take @lines }
}

// Makes a grid on all cores. `add_band` adds the given number of rows, from the given one down.
fn Grid.from_bands(
  width: Length,
  height: Length,
  add_band: pure fn(Size, Length, edit Builder),
) -> Grid {
  var whole = Builder(width)

  // Only a few bands are held at once.
  step = bands.height_for(width)
  for first in 0..height by 16 * step {
    drawn = parallel.filled_by(min(16, (height - first).ceil_div(step)), index => {
      top = first + index * step
      var band = Builder(width)
      add_band(top, min(step, height - top), edit band)
      band.finish()
    })

    for band in take drawn { whole.add_rows(band) }
  }

  whole.finish()
}

// The pixels are given row by row, from the top left.
pub fn Grid.new(width: Length, height: Length, pixels: [u8]) -> Grid {
  require pixels.size == width * height

  var rows = Builder(width)
  for row in pixels.chunks(width) { rows.add_row(row) }
  rows.finish()
}

pub fn Grid.line_count(self) -> Length { @lines.hashes.size }

pub fn Grid.line(self, id: Int) -> Line { Line { bytes: @lines.get(id), width: @width } }

pub fn Grid.row(self, y: Int) -> Line {
  require 0 <= y < @height
  claim result.width == @width

  @line(@line_ids[y])
}

pub fn Grid.at(self, x: Int, y: Int) -> u8 { @row(y).at(x) }

// Returns the row in which each line first appears.
pub fn Grid.first_rows(self) -> List<u32> {
  var rows = List<u32>()
  for y, id in @line_ids {
    if id == rows.size { rows.push(u32(y)) }
  }

  rows
}

// Hashes each column's colors, with a salt for each line. The lines' order makes no difference.
pub fn Grid.column_hashes(self, salts: [u32]) -> List<u32> {
  parallel
    .fold(
      @line_count(),
      min(4, 1 + @lines.bytes.size / (1 << 20)),
      ColumnHashes(@width),
      (edit hashes, id) => hashes.add(@line(id), salts[id]),
      (edit hashes, take more) => hashes.merge(more),
    )
    .finish()
}

// Returns the color of each column that has only one.
pub fn Grid.plain_columns(self) -> List<u8?> {
  top = @line(0).pixels()
  var row = List.filled(@width, u8(0)), changes = List.filled(@width, u8(0))
  for id in 1..@line_count() {
    @line(id).unpack(0, edit row)
    kernels.mark_changes(top, row, edit changes)
  }

  List.filled_by(@width, x => if changes[x] == 0 { top[x] } else { none })
}

// Returns the color of each row that has only one.
pub fn Grid.plain_rows(self) -> List<u8?> {
  colors = List.filled_by(@line_count(), id => @line(id).plain_color())
  @line_ids.map(id => colors[id])
}

// Only a strip of columns is unpacked at a time.
pub fn Grid.transposed(self) -> Grid {
  Grid.from_bands(@height, @width, (left, count, edit band) => {
    var strip = List.filled(count * @height, u8(0)), columns = List.filled(strip.size, u8(0))
    for y in 0..@height { @row(y).unpack(left, edit strip.chunk(y, count)) }
    kernels.transpose(strip, count, @height, edit columns)
    for column in columns.chunks(@height) { band.add_row(column) }
  })
}

// Copies a rectangle out. Past the right or the bottom edge, it wraps around.
pub fn Grid.window(self, left: Int, top: Int, width: Length, height: Length) -> Grid {
  require 0 <= left < @width, 0 <= top < @height, width <= @width

  if (left, top, width, height) == (0, 0, @width, @height) { return self }

  // Each line that the window shows is cut just once.
  var shown = List<u32>(), places = List<u32?>.filled(@line_count(), none), y = top
  var line_ids = List.filled(height, u32(0))
  for edit id in line_ids {
    edit place = places[@line_ids[y]]
    id = place else u32(shown.size)
    if place is none { shown.push(@line_ids[y]) }
    place = id
    y = if y + 1 == @height { 0 } else { y + 1 }
  }

  cut = Grid.from_bands(width, shown.size, (first, count, edit band) => {
    var runs = packed.scratch_for(width), row = List<u8>()
    for id in shown[first..first + count] {
      if @line(id).pack_part(left, width, edit runs) is some(size) {
        band.add_packed(runs[..size])
      } else {
        row.grow_to(width, 0)
        @line(id).unpack_around(left, edit row)
        band.add_row(row)
      }
    }
  })

  for edit id in line_ids { id = cut.line_ids[id] }
  Grid { width, height, line_ids, lines: take cut.lines }
}

// Centers the grid in a larger one. A pixel that's left over goes to the right or below.
pub fn Grid.padded(take self, width: Length, height: Length, ground: u8) -> Grid {
  require width >= @width, height >= @height

  if width == @width and height == @height { return self }
  (left, top) = ((width - @width) / 2, (height - @height) / 2)
  Grid.from_bands(width, height, (first, count, edit band) => {
    var row = List.filled(width, ground)
    for y in first - top..first - top + count {
      edit middle = row[left..left + @width]
      if 0 <= y < @height { @row(y).unpack(0, edit middle) } else { middle.fill(ground) }
      band.add_row(row)
    }
  })
}
