// A plain version of src/symmetry.stet, which finds the moves that leave one repeat unchanged. A
// repeat wraps around at all four of its edges.
import ./bitmap { Bitmap }
import ../kernels
import ../layout { Point }
import ./periods

// A move that may reverse each direction, and takes the top left pixel to `corner`.
pub data Move { corner: Point, reverses_x: Bool = false, reverses_y: Bool = false }

fn Move.apply(self, point: Point, repeat: Bitmap) -> Point {
  x = if @reverses_x { @corner.x - point.x } else { @corner.x + point.x }
  y = if @reverses_y { @corner.y - point.y } else { @corner.y + point.y }
  Point { x: x.floor_mod(repeat.width), y: y.floor_mod(repeat.height) }
}

pub type Finder {
  repeat: read Bitmap,
  // The pixels can only have a reflection that their lines' signatures have too, and there are
  // seldom more than a few of those.
  column_reflections: List<Int>,
  row_reflections: List<Int>,
  // Pixels that have ruled a move out. They're tried first, so that artwork that's nearly symmetric
  // isn't read through for each of its many near misses.
  probes: List<Point> = [],
}

pub fn Finder.new(repeat: Bitmap) -> Finder {
  Finder {
    repeat,
    column_reflections: likely_reflections(repeat.transposed()),
    row_reflections: likely_reflections(repeat),
  }
}

fn likely_reflections(lines: Bitmap) -> List<Int> {
  signatures = List.filled_by(lines.height, y => signature(lines.row(y)))
  periods.reflections(signatures, signatures)
}

// Each of the next four methods returns the moves of its kind that leave the repeat unchanged.
pub fn Finder.shifts(edit self, x: Int, y: Int) -> List<Move> {
  @symmetries([Move { corner: Point { x, y } }])
}

// Mirrors from left to right, each followed by this drop.
pub fn Finder.mirrors(edit self, drop: Int) -> List<Move> {
  @symmetries(@column_reflections.map(x => Move { corner: Point { x, y: drop }, reverses_x: true }))
}

// Mirrors from top to bottom.
pub fn Finder.flips(edit self) -> List<Move> {
  @symmetries(@row_reflections.map(y => Move { corner: Point { x: 0, y }, reverses_y: true }))
}

pub fn Finder.half_turns(edit self) -> List<Move> {
  if @column_reflections.is_empty() { return [] }

  // If all lines have the same signature, pairing every two reflections would try every pixel. So
  // one row that isn't plain is matched with its partner instead.
  anchor = first_patterned_row(@repeat) else 0
  var found = List<Move>()
  for y in copy @row_reflections {
    partner = @repeat.row((y - anchor).floor_mod(@repeat.height))
    moves = periods.reflections(@repeat.row(anchor), partner)
      .map(x => Move { corner: Point { x, y }, reverses_x: true, reverses_y: true })
    found.append(@symmetries(moves))
  }

  found
}

fn first_patterned_row(repeat: Bitmap) -> Int? {
  for y in 0..repeat.height {
    if repeat.plain_color(y) is none { return y }
  }

  none
}

fn Finder.symmetries(edit self, moves: [Move]) -> List<Move> {
  var found = List<Move>()
  for move in moves {
    if @probes.any(probe => changes(move, probe, @repeat)) { continue }
    if first_changed(move, @repeat) is some(point) {
      // Either of the two pixels that disagree may be the unusual one.
      @probes.extend([point, move.apply(point, @repeat)])
    } else {
      found.push(move)
    }
  }

  found
}

fn changes(move: Move, point: Point, repeat: Bitmap) -> Bool {
  moved = move.apply(point, repeat)
  repeat.at(point.x, point.y) != repeat.at(moved.x, moved.y)
}

// Returns the first pixel that the move takes to one of another color.
fn first_changed(move: Move, repeat: Bitmap) -> Point? {
  width = repeat.width
  var reversed = List.filled(width, u8(0)), targets = List.filled(width, u8(0))
  for y in 0..repeat.height {
    // Line the row that this one moves to up with it.
    start = move.apply(Point { x: 0, y }, repeat)
    if move.reverses_x {
      kernels.reverse_row(repeat.row(start.y), edit reversed)
      kernels.rotate_row(reversed, (start.x + 1) % width, edit targets)
    } else {
      kernels.rotate_row(repeat.row(start.y), (width - start.x) % width, edit targets)
    }

    x = targets.common_prefix(repeat.row(y)).size
    if x < width { return Point { x, y } }
  }

  none
}

// Hashes a row so that reversing or rotating it makes no difference. It adds up a hash of each two
// neighbors, in either order, counting the two ends as neighbors.
fn signature(row: [u8]) -> u32 {
  require row.size > 0

  var total = pair_hash(row[0], row[row.size - 1])
  for x in 1..row.size { total = total +% pair_hash(row[x - 1], row[x]) }
  total
}

fn pair_hash(a: u8, b: u8) -> u32 {
  mixed = ((u32(min(a, b)) << 8) | u32(max(a, b))) *% 0x9e37_79b1
  mixed ^ (mixed >> 15)
}
