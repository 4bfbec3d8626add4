// A rectangle of color numbers: a motif, a repeat or a whole cylinder's artwork. Each different row
// is packed and kept once, as a line, so a cylinder takes about as much memory as its repeat.
import crc
import parallel
import ./bands
import ./kernels
import ./packed { ColumnHashes, Line, is_line, part_around, unpacked }

// This keeps the product of any two lengths inside an Int.
pub const max_length = 1_000_000_000

// A width, a height or a circumference, in pixels.
pub type Length = Int where 1 <= it <= max_length

// Lines are numbered in the order that they first appear, so equal grids are stored alike.
pub type Grid {
  pub readonly width: Length,
  pub readonly height: Length,
  pub readonly line_ids: List<u32>,
  lines: Lines,
} where line_ids.size == height
  // Each line is a packed row of the grid's width, no two are the same, and each id names one.
  claim are_different_lines(@lines.all(), @width) and are_hashed(@lines)
  claim every id in @line_ids { id < @lines.all().size }

// The pixels that a grid stands for, row by row.
pub spec fn Grid.rows(self) -> [List<u8>] {
  claim result.size == @height and every row in result { row.size == @width }

  @line_ids.map(id => @colors_of(id))
}

pub spec fn Grid.colors_of(self, id: Int) -> [u8] { unpacked(@lines.all().get(id) else [], @width) }

// Two rows have the same id just when their pixels are equal.
pub proof fn ids_tell_rows_apart(grid: Grid, y: Int, other: Int) {
  require 0 <= y < grid.height, 0 <= other < grid.height
  claim (grid.line_ids[y] == grid.line_ids[other]) == (grid.rows()[y] == grid.rows()[other])

  lines = grid.lines.all()
  if grid.rows()[y] == grid.rows()[other] {
    packed.equal_rows_pack_alike(
      lines[grid.line_ids[y]],
      lines[grid.line_ids[other]],
      grid.rows()[y],
    )
  }
}

spec fn are_different_lines(lines: [List<u8>], width: Length) -> Bool {
  (every line in lines { is_line(line, width) }) and every id in 0..lines.size {
    every earlier in 0..id { lines[earlier] != lines[id] }
  }
}

// The packed lines, end to end.
type Lines { bytes: List<u8> = [], bounds: List<Size> = [0], hashes: List<u32> = [] }
  claim @bounds.size == @hashes.size + 1 and @bounds[@hashes.size] == @bytes.size
  claim every id in 1..@bounds.size { @bounds[id - 1] <= @bounds[id] <= @bytes.size }

spec fn Lines.all(self) -> [List<u8>] {
  opaque

  claim result.size == @hashes.size

  range_list(0, @hashes.size).map(id => @bytes[@bounds[id]..@bounds[id + 1]])
}

fn Lines.get(self, id: Int) -> [u8] {
  claim 0 <= id < @all().size and result == @all()[id]

  @bytes[@bounds[id]..@bounds[id + 1]]
}

fn Lines.push(edit self, bytes: [u8], hash: u32) {
  claim @all() == (old self).all() + [bytes] and @hashes == old @hashes + [hash]

  @bytes.extend(bytes)
  @bounds.push(@bytes.size)
  @hashes.push(hash)
}

// Collects a grid's rows, from the top.
pub type Builder {
  pub readonly width: Length,
  line_ids: List<u32> = [],
  lines: Lines = Lines {},
  ids_by_hash: Map<u32, u32> = Map(),  // If a line's hash is taken, it has the next that's free.
  keys: ProofOnly<List<u32>> = proof_only([]),  // Each line's key in that map.
  scratch: List<u8>,
}
  claim are_different_lines(@lines.all(), @width) and are_hashed(@lines)
  claim every id in @line_ids { id < @lines.all().size }
  // A search from a line's hash reaches that line before it reaches a free key.
  claim @keys.size == @lines.hashes.size
  claim every id, key in @keys { @ids_by_hash.get(key) is some(found) and found == id }
  claim every id, key in @keys { are_taken(@ids_by_hash, @lines.hashes[id], key) }

spec fn are_hashed(lines: Lines) -> Bool {
  every id, line in lines.all() { lines.hashes[id] == hash_of(line) }
}

spec fn hash_of(line: [u8]) -> u32 {
  opaque
  crc.crc32c_of(0, line)
}

// The keys wrap around, so `end` may be below `first`.
spec fn are_taken(ids: Map<u32, u32>, first: u32, end: u32) -> Bool {
  every key: u32 {
    if key -% first < end -% first { ids.has(key) }
  }
}

pub spec fn Builder.rows(self) -> [List<u8>] {
  claim result.size == @height()

  @line_ids.map(id => unpacked(@lines.all()[id], @width))
}

pub fn Builder.new(width: Length) -> Builder {
  claim result.width == width and result.rows().is_empty()

  Builder { width, scratch: packed.scratch_for(width) }
}

pub fn Builder.height(self) -> Size { @line_ids.size }

pub fn Builder.add_row(edit self, row: [u8]) {
  require row.size == @width
  claim @width == old @width and @rows() == (old self).rows() + [row]

  var scratch = @scratch.take()
  bytes = if packed.pack(row, edit scratch) is some(size) { scratch[..size] } else { row }
  proof packed.unpacks_to_the_row(bytes, row)
  @add_packed(bytes)
  @scratch = scratch
}

fn Builder.add_packed(edit self, bytes: [u8]) {
  proved require is_line(bytes, @width)
  claim @width == old @width and @rows() == (old self).rows() + [unpacked(bytes, @width)]

  id = @id_for(bytes, crc.crc32c(0, bytes))
  @line_ids.push(id)
}

pub fn Builder.add_rows(edit self, band: Grid) {
  require band.width == @width
  claim @width == old @width and @rows() == (old self).rows() + band.rows()

  var ids = List<u32>()
  for id, hash in band.lines.hashes {
    invariant ids.size == id
      and every done in 0..id { @lines.all().get(ids[done]) == band.lines.all()[done] }

    ids.push(@id_for(band.lines.get(id), hash))
  }

  for y, id in band.line_ids {
    invariant @rows() == (old self).rows() + band.rows()[..y]

    @line_ids.push(ids[id])
  }
}

// Adds the line if it's new.
fn Builder.id_for(edit self, bytes: [u8], hash: u32) -> u32 {
  proved require is_line(bytes, @width), hash == hash_of(bytes)
  claim result < @lines.all().size and @lines.all()[result] == bytes
  claim @lines.all() == (old @lines).all() or @lines.all() == (old @lines).all() + [bytes]
  claim @width == old @width and @line_ids == old @line_ids and @rows() == (old self).rows()

  var key = hash
  while @ids_by_hash.get(key) is some(id) {
    invariant are_taken(@ids_by_hash, hash, key)
    invariant every same, line in @lines.all() {
      if line == bytes { key -% hash <= @keys[same] -% hash }
    }

    if @lines.get(id) == bytes { return id }
    key = key +% 1
  }

  id = u32(@lines.hashes.size)
  @ids_by_hash[key] = id
  @keys = proof_only(@keys + [key])
  @lines.push(bytes, hash)
  id
}

pub fn Builder.finish(take self) -> Grid {
  require 1 <= @height() <= max_length
  claim result.width == @width and result.rows() == @rows()

  Grid { width: @width, height: @height(), line_ids: take @line_ids, lines: take @lines }
}

// Makes a grid on all cores. `draw_band` returns the given number of rows, from the given one down,
// and `rows` says what they'll be.
fn Grid.from_bands(
  width: Length,
  height: Length,
  rows: ProofOnly<List<List<u8>>>,
  draw_band: pure fn(Size, Length) -> Grid,
) -> Grid {
  proved require rows.size == height
  proved require every top in 0..height {
    every count in 1..=height - top {
      if draw_band(top, count) returns band { band.rows() == rows[top..top + count] }
    }
  }

  claim result.width == width and result.rows() == rows

  var whole = Builder(width)

  // Only a few bands are held at once.
  band_height = bands.height_for(width)
  for first in 0..height by 16 * band_height {
    invariant whole.width == width and whole.rows() == rows[..min(first, height)]

    drawn = parallel.filled_by(min(16, (height - first).ceil_div(band_height)), index => {
      top = first + index * band_height
      draw_band(top, min(band_height, height - top))
    })

    for index, band in drawn {
      invariant whole.width == width
        and whole.rows() == rows[..min(first + index * band_height, height)]

      whole.add_rows(band)
    }
  }

  whole.finish()
}

// The pixels are given row by row, from the top left.
pub fn Grid.new(width: Length, height: Length, pixels: [u8]) -> Grid {
  require pixels.size == width * height
  claim result.width == width and result.height == height
  claim every y in 0..height { result.rows()[y] == pixels[y * width..(y + 1) * width] }

  var rows = Builder(width)
  for y in 0..height {
    invariant rows.width == width and rows.height() == y
    invariant every above in 0..y {
      rows.rows()[above] == pixels[above * width..(above + 1) * width]
    }

    rows.add_row(pixels.chunk(y, width))
  }

  rows.finish()
}

pub fn Grid.line_count(self) -> Length { @lines.hashes.size }

pub fn Grid.line(self, id: Int) -> Line {
  claim result.width == @width and result.colors() == @colors_of(id)

  Line(@lines.get(id), @width)
}

pub fn Grid.row(self, y: Int) -> Line {
  require 0 <= y < @height
  claim result.colors() == @rows()[y]

  @line(@line_ids[y])
}

pub fn Grid.at(self, x: Int, y: Int) -> u8 {
  claim 0 <= y < @height and 0 <= x < @width and result == @rows()[y][x]

  @row(y).at(x)
}

pub spec fn Grid.has_lines_at(self, rows: [u32]) -> Bool {
  every id, y in rows { y < @height and @line_ids[y] == id }
}

// Returns the row in which each line first appears.
pub fn Grid.first_rows(self) -> List<u32> {
  claim @has_lines_at(result)

  var rows = List<u32>()
  for y, id in @line_ids {
    if id == rows.size { rows.push(u32(y)) }
  }

  rows
}

// Hashes each column's colors, with a salt for each line. The lines' order makes no difference.
pub fn Grid.column_hashes(self, salts: [u32]) -> List<u32> {
  parallel
    .fold(
      @line_count(),
      min(4, 1 + @lines.bytes.size / (1 << 20)),
      ColumnHashes(@width),
      (edit hashes, id) => hashes.add(@line(id), salts[id]),
      (edit hashes, take more) => hashes.merge(more),
    )
    .finish()
}

// Returns the color of each column that has only one.
pub fn Grid.plain_columns(self) -> List<u8?> {
  top = @line(0).pixels()
  var row = List.filled(@width, u8(0)), changes = List.filled(@width, u8(0))
  for id in 1..@line_count() {
    @line(id).unpack(0, edit row)
    kernels.mark_changes(top, row, edit changes)
  }

  List.filled_by(@width, x => if changes[x] == 0 { top[x] } else { none })
}

// Returns the color of each row that has only one.
pub fn Grid.plain_rows(self) -> List<u8?> {
  colors = List.filled_by(@line_count(), id => @line(id).plain_color())
  @line_ids.map(id => colors[id])
}

pub spec fn Grid.has_color(self, color: u8) -> Bool {
  any row in @rows() { row.has(color) }
}

// Returns each color that the grid has, apart from the ground's, from the lowest.
pub fn Grid.inks(self, ground: u8) -> List<u8> {
  claim every color: u8 { result.has(color) == (color != ground and @has_color(color)) }
  claim every later in 0..result.size {
    every i in 0..later { result[i] < result[later] }
  }

  var is_found = [false; 256], is_read = List.filled(@line_count(), false)
  var row = List.filled(@width, u8(0))
  for y, id in @line_ids {
    invariant every color: u8 {
      if is_found[color] { @has_color(color) }
    }

    invariant every above in 0..y { is_read[@line_ids[above]] }
    invariant every line, done in is_read {
      if done {
        every color in @colors_of(line) { is_found[color] }
      }
    }

    if is_read[id] { continue }
    is_read[id] = true
    @line(id).unpack(0, edit row)
    mark_colors(row, edit is_found)
  }

  var inks = List<u8>()
  for number in 0..256 {
    invariant every color: u8 {
      inks.has(color) == (color < number and color != ground and is_found[color])
    }

    if is_found[number] and number != ground { inks.push(u8(number)) }
  }

  inks
}

fn mark_colors(row: [u8], edit is_found: [Bool; 256]) {
  claim every color: u8 { is_found[color] == ((old is_found)[color] or row.has(color)) }

  for color in row { is_found[color] = true }
}

pub spec fn Grid.columns(self) -> [List<u8>] {
  opaque

  claim result.size == @width
  claim every x, column in result {
    column.size == @height and every y in 0..@height { column[y] == @rows()[y][x] }
  }

  range_list(0, @width).map(x => @rows().map(row => row[x]))
}

pub fn Grid.transposed(self) -> Grid {
  claim result.width == @height and result.rows() == @columns()

  Grid.from_bands(
    @height,
    @width,
    proof_only(@columns()),
    (left, count) => @transposed_strip(left, count),
  )
}

// Only a strip of columns is unpacked at a time.
fn Grid.transposed_strip(self, left: Size, count: Length) -> Grid {
  require left + count <= @width
  claim result.rows() == @columns()[left..left + count]

  var strip = List.filled(count * @height, u8(0)), columns = List.filled(strip.size, u8(0))
  for y in 0..@height {
    invariant every above in 0..y {
      every x in 0..count { strip[above * count + x] == @rows()[above][left + x] }
    }

    @row(y).unpack(left, edit strip.chunk(y, count))
  }

  kernels.transpose(strip, count, @height, edit columns)
  Grid(@height, count, columns)
}

// Returns the grid with each row reversed.
pub fn Grid.mirrored(self) -> Grid {
  claim result.width == @width and result.rows() == @reversed_rows()

  Grid.from_bands(
    @width,
    @height,
    proof_only(@reversed_rows()),
    (first, count) => @mirrored_band(first, count),
  )
}

pub spec fn Grid.reversed_rows(self) -> [List<u8>] { @rows().map(row => row.reversed()) }

fn Grid.mirrored_band(self, first: Size, count: Length) -> Grid {
  require first + count <= @height
  claim result.rows() == @reversed_rows()[first..first + count]

  var band = Builder(@width)
  var row = List.filled(@width, u8(0))
  var reversed = List.filled(@width, u8(0))
  for y in first..first + count {
    invariant band.width == @width and band.rows() == @reversed_rows()[first..y]

    @row(y).unpack(0, edit row)
    kernels.reverse_row(row, edit reversed)
    band.add_row(reversed)
  }

  band.finish()
}

// Copies a rectangle out. Past the right or the bottom edge, it wraps around.
pub fn Grid.window(self, left: Int, top: Int, width: Length, height: Length) -> Grid {
  require 0 <= left < @width, 0 <= top < @height, width <= @width
  claim result.width == width and result.height == height
  claim every y, row in result.rows() {
    row == part_around(@rows()[(top + y) % @height], left, width)
  }

  if (left, top, width, height) == (0, 0, @width, @height) { return self }

  // Each line that the window shows is cut just once.
  var shown = List<u32>(), places = List<u32?>.filled(@line_count(), none), y = top
  var line_ids = List.filled(height, u32(0))
  for done, edit id in line_ids {
    invariant y == (top + done) % @height
    invariant every line, place in places {
      if place is some(at) { shown.get(at) is some(found) and found == line }
    }

    invariant every row in 0..done { shown.get(line_ids[row]) == @line_ids[(top + row) % @height] }

    edit place = places[@line_ids[y]]
    id = place else u32(shown.size)
    if place is none { shown.push(@line_ids[y]) }
    place = id
    y = if y + 1 == @height { 0 } else { y + 1 }
  }

  cut = Grid.from_bands(
    width,
    shown.size,
    proof_only(@parts_of(shown, left, width)),
    (first, count) => @cut_lines(shown[first..first + count], left, width),
  )

  spec positions = line_ids
  for done, edit id in line_ids {
    invariant every row in 0..height {
      line_ids[row] == if row < done { cut.line_ids[positions[row]] } else { positions[row] }
    }

    id = cut.line_ids[id]
  }

  Grid { width, height, line_ids, lines: take cut.lines }
}

spec fn Grid.parts_of(self, ids: [u32], left: Int, width: Length) -> [List<u8>] {
  require 0 <= left < @width, width <= @width

  ids.map(id => part_around(@colors_of(id), left, width))
}

// Returns a row for each of these lines, with `width` of its pixels.
fn Grid.cut_lines(self, ids: [u32], left: Size, width: Length) -> Grid {
  require left < @width, width <= @width
  claim result.rows() == @parts_of(ids, left, width)

  var band = Builder(width), runs = packed.scratch_for(width), row = List<u8>()
  for done, id in ids {
    invariant band.width == width and band.rows() == @parts_of(ids[..done], left, width)

    if @line(id).pack_part(left, width, edit runs) is some(size) {
      proof packed.unpacks_to_the_row(runs[..size], part_around(@colors_of(id), left, width))
      band.add_packed(runs[..size])
    } else {
      row.grow_to(width, 0)
      @line(id).unpack_around(left, edit row)
      band.add_row(row)
    }
  }

  band.finish()
}

// The grid's rows, in the center of a larger grid. A pixel that's left over goes to the right or
// below.
pub spec fn Grid.centered(self, width: Length, height: Length, ground: u8) -> [List<u8>] {
  (left, top) = ((width - @width) / 2, (height - @height) / 2)
  range_list(0, height).map(y => range_list(0, width).map(x => {
    if 0 <= y - top < @height and 0 <= x - left < @width {
      @rows()[y - top][x - left]
    } else {
      ground
    }
  }))
}

pub fn Grid.padded(take self, width: Length, height: Length, ground: u8) -> Grid {
  require width >= @width, height >= @height
  claim result.width == width and result.rows() == @centered(width, height, ground)

  if width == @width and height == @height { return self }
  Grid.from_bands(
    width,
    height,
    proof_only(@centered(width, height, ground)),
    (first, count) => @padded_band(width, height, ground, first, count),
  )
}

fn Grid.padded_band(
  self,
  width: Length,
  height: Length,
  ground: u8,
  first: Size,
  count: Length,
) -> Grid {
  require width >= @width, height >= @height, first + count <= height
  spec rows = @centered(width, height, ground)
  claim result.rows() == rows[first..first + count]

  (left, top) = ((width - @width) / 2, (height - @height) / 2)
  var band = Builder(width), row = List.filled(width, ground)
  for y in first..first + count {
    invariant band.width == width and band.rows() == rows[first..y]
    invariant row.size == width
      and every x in 0..width { left <= x < left + @width or row[x] == ground }

    edit middle = row[left..left + @width]
    if 0 <= y - top < @height { @row(y - top).unpack(0, edit middle) } else { middle.fill(ground) }
    band.add_row(row)
  }

  band.finish()
}
