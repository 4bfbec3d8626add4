// A row of pixels in little memory. Flat shapes take four bytes for each run of one color, and a
// speckled row keeps a byte for each pixel. Equal rows always pack to equal bytes.
part proofs/packed

import masks
import ./grid { Length, max_length }
import ./kernels

// `bytes` has the pixels themselves if it's as long as the line, and otherwise its runs.
pub type Line { bytes: [u8], pub readonly width: Length }
  claim is_line(@bytes, @width)

pub fn Line.new(bytes: [u8], width: Length) -> Line {
  proved require is_line(bytes, width)

  Line { bytes, width }
}

pub spec fn Line.colors(self) -> [u8] { unpacked(@bytes, @width) }

// A run lasts from the end of the one before it. Its color is stored in the low byte.
data Run { end: Size, color: u8 }

inline fn Run.word(self) -> u32 { u32(@end * 256 + @color) }

const run_bytes = 4
const max_run_end = (1 << 24) - 1

// Runs that are shorter than this on average save little, and are slow to unpack.
const min_mean_run = 8

// The pixels that one pass of a vector loop looks at, and that one paints.
const block = 64
const brush = 32

// Returns the most bytes that a line of this width may take as runs.
fn max_runs_size(width: Size) -> Size {
  if width > max_run_end { 0 } else { run_bytes * (width / min_mean_run) }
}

// The runs that end in the row's first `count` pixels.
spec fn runs_before(row: [u8], count: Int) -> [Run] {
  if count <= 0 or count > row.size or count > max_run_end { return [] }
  x = count - 1
  runs_before(row, x) + if ends_run(row, x) { [Run { end: count, color: row[x] }] } else { [] }
}

spec fn ends_run(row: [u8], x: Int) -> Bool { row.get(x + 1) != row.get(x) }

// The runs that these bytes store.
spec fn runs_in(bytes: [u8]) -> [Run] {
  opaque

  claim result.size == bytes.size / run_bytes

  range_list(0, bytes.size / run_bytes).map(index => stored_run(bytes, index))
}

spec fn stored_run(bytes: [u8], index: Int) -> Run {
  require 0 <= index < bytes.size / run_bytes

  at = run_bytes * index
  Run {
    end: bytes[at + 1] + 256 * Int(bytes[at + 2]) + 65_536 * Int(bytes[at + 3]),
    color: bytes[at],
  }
}

spec fn suits_runs(row: [u8]) -> Bool {
  0 < row.size <= max_run_end and runs_before(row, row.size).size <= row.size / min_mean_run
}

// These bytes are the row's packed form.
pub spec fn packs(bytes: [u8], row: [u8]) -> Bool {
  opaque
  if suits_runs(row) {
    bytes.size % run_bytes == 0 and runs_in(bytes) == runs_before(row, row.size)
  } else {
    bytes == row
  }
}

// The pixels that a line's bytes stand for.
pub spec fn unpacked(bytes: [u8], width: Length) -> [u8] {
  opaque

  claim result.size == width

  if bytes.size == width { return bytes }
  range_list(0, width).map(x => color_at(runs_in(bytes), x))
}

pub spec fn is_line(bytes: [u8], width: Length) -> Bool { packs(bytes, unpacked(bytes, width)) }

spec fn color_at(runs: [Run], x: Int) -> u8 {
  if runs.find_where(run => run.end > x) is some(index) { runs[index].color } else { 0 }
}

// Returns scratch space for packing rows of this width, with room for a block's runs too many.
pub fn scratch_for(width: Length) -> List<u8> {
  List.filled(max_runs_size(width) + run_bytes * block, u8(0))
}

// Writes the row's runs to `scratch` and returns their size, unless it's best left as pixels.
pub simd fn pack(row: [u8], edit scratch: [u8]) -> Size? {
  claim match result {
    some(size) => size <= scratch.size and packs(scratch[..size], row)
    none => packs(row, row)
  }

  max_size = max_runs_size(row.size)
  if max_size == 0 { return none }
  var size: Size = 0
  for left in 0..row.size by block {
    // The scratch space has the runs that end before this block.
    invariant size <= max_size and holds(scratch, size, runs_before(row, min(left, row.size)))

    var ends = run_ends(row[left..])
    spec var done = left
    spec block_end = min(left + block, row.size)
    while ends != 0 {
      invariant left <= done <= block_end and holds(scratch, size, runs_before(row, done))
      invariant every k in 0..block {
        has_bit(ends, k) == (done <= left + k < block_end and ends_run(row, left + k))
      }

      x = left + masks.first_set_bit(ends)

      proof no_run_ends(row, done, x)
      store_run(Run { end: x + 1, color: row[x] }, size, edit scratch)
      size += run_bytes
      ends = masks.clear_first_set_bit(ends)
      spec done = x + 1
    }

    proof no_run_ends(row, done, block_end)
    proof runs_only_grow(row, block_end, row.size)
    if size > max_size { return none }
  }

  size
}

// The first `size` bytes store these runs.
spec fn holds(bytes: [u8], size: Int, runs: [Run]) -> Bool {
  size == run_bytes * runs.size and size <= bytes.size and runs_in(bytes[..size]) == runs
}

inline fn store_run(run: Run, at: Size, edit bytes: [u8]) {
  proved require at % run_bytes == 0
  claim holds(bytes, at + run_bytes, runs_in((old bytes)[..at]) + [run])

  bytes.store_le32(at, run.word())
}

// Returns a bit for each pixel of the first block that's the last of its run.
inline fn run_ends(pixels: [u8]) -> u64 {
  claim every k in 0..block {
    has_bit(result, k) == (k < pixels.size and ends_run(pixels, k))
  }

  if pixels.size > block { return masks.bitmask_x64(k => pixels[k] != pixels[k + 1]) }

  var ends: u64 = 0
  for k in 0..pixels.size {
    if k + 1 == pixels.size or pixels[k] != pixels[k + 1] { ends |= u64(1) << k }
  }

  ends
}

fn Line.has_runs(self) -> Bool { @bytes.size != @width }

fn Line.run_count(self) -> Size { @bytes.size / run_bytes }

inline fn Line.run(self, index: Size) -> Run {
  claim index < runs_in(@bytes).size and result == runs_in(@bytes)[index]

  word = @bytes.load_le32(run_bytes * index)
  Run { end: word >> 8, color: u8.wrap(word) }
}

fn Line.run_index_at(self, x: Int) -> Size {
  proved require @has_runs(), 0 <= x < @width
  spec runs = runs_in(@bytes)
  claim result < runs.size and start_of(runs, result) <= x < runs[result].end

  proof runs_cover_the_row(@bytes, @colors())
  var first: Size = 0, count = @run_count()
  while count > 1 {
    invariant start_of(runs, first) <= x < start_of(runs, first + count)

    half = count / 2
    first += half * Int(@run(first + half - 1).end <= x)
    count -= half
  }

  first
}

pub fn Line.at(self, x: Int) -> u8 {
  require 0 <= x < @width
  claim result == @colors()[x]

  proof if @has_runs() { runs_cover_the_row(@bytes, @colors()) }
  if @has_runs() { @run(@run_index_at(x)).color } else { @bytes[x] }
}

// These two return the first such pixel's place from `left` on, or else the width. Ink is any color
// but the ground's.
pub fn Line.next_ink(self, left: Size, ground: u8) -> Size { @next(left, ground, wants_ink: true) }

pub fn Line.next_ground(self, left: Size, ground: u8) -> Size {
  @next(left, ground, wants_ink: false)
}

inline fn Line.next(self, left: Size, ground: u8, wants_ink: Bool) -> Size {
  require left <= @width
  claim left <= result <= @width
    and if result < @width { (@colors()[result] != ground) == wants_ink }
  claim every x in left..result { (@colors()[x] != ground) != wants_ink }

  if left == @width { return left }
  if not @has_runs() {
    passed = @bytes[left..].find_where(color => (color != ground) == wants_ink) else return @width
    return left + passed
  }

  spec runs = runs_in(@bytes)
  proof runs_cover_the_row(@bytes, @colors())
  var x = left, index = @run_index_at(left)
  while x < @width and (@run(index).color != ground) != wants_ink {
    invariant if x < @width {
      index < runs.size and start_of(runs, index) <= x < runs[index].end
    }

    (x, index) = (@run(index).end, index + 1)
  }

  x
}

// Fills `out` with the pixels from `left` on.
pub simd fn Line.unpack(self, left: Size, edit out: [u8]) {
  require left + out.size <= @width
  claim out == @colors()[left..left + out.size]

  if not @has_runs() {
    out.copy_from(@bytes[left..left + out.size])
    return
  }

  if out.is_empty() { return }
  spec runs = runs_in(@bytes)
  proof runs_cover_the_row(@bytes, @colors())
  var index = if left == 0 { 0 } else { @run_index_at(left) }, done: Size = 0
  while done < out.size {
    invariant done <= out.size and every x in 0..done { out[x] == @colors()[left + x] }
    invariant if done < out.size {
      0 <= index < runs.size and start_of(runs, index) <= left + done < runs[index].end
    }

    run = @run(index)
    end = min(run.end - left, out.size)

    // Whole vectors are quickest, and the next run paints over what they spill.
    spec start = done
    while done < end and done + brush <= out.size {
      invariant start <= done <= out.size
        and every x in 0..min(done, end) { out[x] == @colors()[left + x] }

      for k in 0..brush { out[done + k] = run.color }
      done += brush
    }

    if done < end { out[done..end].fill(run.color) }
    (index, done) = (index + 1, end)
  }
}

// `count` of a row's pixels, from `left` on. Past its right end, they carry on from the left.
pub spec fn part_around(row: [u8], left: Int, count: Int) -> [u8] {
  require 0 <= left < row.size, 0 <= count <= row.size
  claim result.size == count

  (row + row)[left..left + count]
}

// Like `unpack`, but past the line's right end it carries on from the left.
pub fn Line.unpack_around(self, left: Size, edit out: [u8]) {
  require left < @width, out.size <= @width
  claim out == part_around(@colors(), left, out.size)

  before_end = min(out.size, @width - left)
  @unpack(left, edit out[..before_end])
  @unpack(0, edit out[before_end..])
}

// Packs the pixels that `unpack_around` would give, straight from the line's runs. Returns none if
// it has none, or if they're too many for that width.
pub fn Line.pack_part(self, left: Size, width: Length, edit scratch: [u8]) -> Size? {
  require left < @width, width <= @width
  spec part = part_around(@colors(), left, width)
  claim if result is some(size) { size <= scratch.size and packs(scratch[..size], part) }

  if not @has_runs() { return none }
  spec runs = runs_in(@bytes)
  proof runs_cover_the_row(@bytes, @colors())
  var index = @run_index_at(left), shift = -left, size: Size = 0, end = 0
  while end < width {
    invariant 0 <= end <= width and size <= max_runs_size(width)

    // The last run is stored as if it ended here, and is taken back if the row's first goes on with
    // it.
    invariant if end == 0 {
      size == 0
    } else {
      holds(scratch, size, runs_before(part, end - 1) + [Run { end, color: part[end - 1] }])
    }

    invariant if 0 < end < width and index != runs.size { ends_run(part, end - 1) }
    invariant shift == -left or shift == @width - left
    invariant end > 0 or index < runs.size
    invariant if end < width {
      if index == runs.size {
        shift == -left and end == @width - left
      } else {
        0 <= index < runs.size and start_of(runs, index) <= end - shift < runs[index].end
      }
    }

    if index == @run_count() {
      // The last run and the first become one if they have the same color.
      if @run(index - 1).color == @run(0).color { size -= run_bytes }
      (index, shift) = (0, shift + @width)
    }

    prove holds(scratch, size, runs_before(part, end))
    if size == max_runs_size(width) { return none }
    run = @run(index)
    spec start = end
    end = min(run.end + shift, width)
    prove every x in start..end { part[x] == run.color } by {
      prove part[x] == @colors()[x - shift]
    }

    proof no_run_ends(part, start, end - 1)
    store_run(Run { ..run, end }, size, edit scratch)
    size += run_bytes
    index += 1
  }

  size
}

pub fn Line.pixels(self) -> List<u8> {
  claim result == @colors()

  var out = List.filled(@width, u8(0))
  @unpack(0, edit out)
  out
}

// Returns the line's color if it has only one.
pub fn Line.plain_color(self) -> u8? {
  is_plain = if @has_runs() { @run_count() == 1 } else { @bytes[1..] == @bytes[..@width - 1] }
  if is_plain { @at(0) } else { none }
}

// This is `kernels.signature` of the line's pixels.
pub fn Line.signature(self) -> u32 {
  if not @has_runs() { return kernels.signature(@bytes) }

  var total: u32 = 0, before = Run { ..@run(@run_count() - 1), end: 0 }
  for index in 0..@run_count() {
    run = @run(index)
    inside = u32(run.end - before.end - 1) *% kernels.pair_hash(run.color, run.color)
    total = total +% inside +% kernels.pair_hash(before.color, run.color)
    before = run
  }

  total
}

// Adds up a hash of each column's pixels. A run only adds to `changes`, which has the change from
// the column before, so that it takes the same time however long it is.
pub type ColumnHashes { totals: List<u32>, changes: List<u32> }

pub fn ColumnHashes.new(width: Length) -> ColumnHashes {
  ColumnHashes { totals: List.filled(width, u32(0)), changes: List.filled(width, u32(0)) }
}

pub simd fn ColumnHashes.add(edit self, line: Line, salt: u32) {
  if not line.has_runs() {
    edit totals = @totals[..line.bytes.size]
    for x in 0..totals.size { totals[x] = totals[x] +% salted(line.bytes[x], salt) }
    return
  }

  var left: Size = 0, before: u32 = 0
  for index in 0..line.run_count() {
    run = line.run(index)
    hash = salted(run.color, salt)
    @changes[left] = @changes[left] +% hash -% before
    (left, before) = (run.end, hash)
  }
}

inline fn salted(color: u8, salt: u32) -> u32 { kernels.scrambled(u32(color) *% (salt | 1)) }

pub fn ColumnHashes.merge(edit self, other: ColumnHashes) {
  for x in 0..@totals.size {
    @totals[x] = @totals[x] +% other.totals[x]
    @changes[x] = @changes[x] +% other.changes[x]
  }
}

pub fn ColumnHashes.finish(take self) -> List<u32> {
  var level: u32 = 0
  for x in 0..@totals.size {
    level = level +% @changes[x]
    @totals[x] = @totals[x] +% level
  }

  take @totals
}
