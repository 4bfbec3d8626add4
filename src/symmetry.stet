// Finds the moves that leave one repeat unchanged. A repeat wraps around at all four of its edges.
import ./bands
import ./grid { Grid }
import ./kernels { scrambled }
import ./layout { Point }
import ./periods

// A move that may reverse each direction, and takes the top left pixel to `corner`.
pub data Move { corner: Point, reverses_x: Bool = false, reverses_y: Bool = false }

fn Move.apply(self, point: Point, repeat: Grid) -> Point {
  x = if @reverses_x { @corner.x - point.x } else { @corner.x + point.x }
  y = if @reverses_y { @corner.y - point.y } else { @corner.y + point.y }
  Point { x: x.floor_mod(repeat.width), y: y.floor_mod(repeat.height) }
}

pub type Finder {
  repeat: read Grid,
  first_rows: List<u32>,
  // The pixels can only have a reflection that their lines' signatures have too, and there are
  // seldom more than a few of those.
  column_reflections: List<Int>,
  row_reflections: List<Int>,
  // Pixels that have ruled a move out. They're tried first, so that artwork that's nearly symmetric
  // isn't read through for each of its many near misses.
  probes: List<Point> = [],
}

pub fn Finder.new(repeat: Grid) -> Finder {
  lines = List.filled_by(repeat.line_count(), id => repeat.line(id).signature())
  rows = repeat.line_ids.map(id => lines[id])

  // A symmetry takes each line to one that has the same signature and is in as many rows. So with
  // salts that depend on nothing else, it takes each column to one that has the same hash.
  var counts = List.filled(lines.size, u32(0))
  for id in repeat.line_ids { counts[id] += 1 }
  salts = List.filled_by(lines.size, id => scrambled(lines[id] +% scrambled(counts[id])))
  columns = repeat.column_hashes(salts)
  Finder {
    repeat,
    first_rows: repeat.first_rows(),
    column_reflections: periods.reflections(columns, columns),
    row_reflections: periods.reflections(rows, rows),
  }
}

// Each of the next four methods returns the moves of its kind that leave the repeat unchanged.
pub fn Finder.shifts(edit self, x: Int, y: Int) -> List<Move> {
  @symmetries([Move { corner: Point { x, y } }])
}

// Mirrors from left to right, each followed by this drop.
pub fn Finder.mirrors(edit self, drop: Int) -> List<Move> {
  @symmetries(@column_reflections.map(x => Move { corner: Point { x, y: drop }, reverses_x: true }))
}

// Mirrors from top to bottom.
pub fn Finder.flips(edit self) -> List<Move> {
  @symmetries(@row_reflections.map(y => Move { corner: Point { x: 0, y }, reverses_y: true }))
}

pub fn Finder.half_turns(edit self) -> List<Move> {
  if @column_reflections.is_empty() { return [] }

  // If all lines have the same signature, pairing every two reflections would try every pixel. So
  // one row that isn't plain is matched with its partner instead.
  anchor = first_patterned_row(@repeat) else 0
  var found = List<Move>()
  for y in copy @row_reflections {
    partner = @repeat.row((y - anchor).floor_mod(@repeat.height))
    moves = periods.reflections(@repeat.row(anchor).pixels(), partner.pixels())
      .map(x => Move { corner: Point { x, y }, reverses_x: true, reverses_y: true })
    found.append(@symmetries(moves))
  }

  found
}

fn first_patterned_row(repeat: Grid) -> Int? {
  for y in 0..repeat.height {
    if repeat.row(y).plain_color() is none { return y }
  }

  none
}

fn Finder.symmetries(edit self, moves: [Move]) -> List<Move> {
  var found = List<Move>()
  for move in moves {
    if @probes.any(probe => changes(move, probe, @repeat)) { continue }
    if first_changed(move, @repeat, @first_rows) is some(point) {
      // Either of the two pixels that disagree may be the unusual one.
      @probes.extend([point, move.apply(point, @repeat)])
    } else {
      found.push(move)
    }
  }

  found
}

fn changes(move: Move, point: Point, repeat: Grid) -> Bool {
  moved = move.apply(point, repeat)
  repeat.at(point.x, point.y) != repeat.at(moved.x, moved.y)
}

// Returns the first pixel that the move takes to one of another color.
fn first_changed(move: Move, repeat: Grid, first_rows: [u32]) -> Point? {
  width = repeat.width
  bands.first_found<Point>(width, repeat.height, (top, end) => {
    var row = List.filled(width, u8(0)), targets = List.filled(width, u8(0))
    for y in top..end {
      // An earlier row may stand for this one, if the same two lines meet there.
      earlier = first_rows[repeat.line_ids[y]]
      target = move.target_line(y, repeat)
      if earlier < y and move.target_line(earlier, repeat) == target { continue }

      // Line the row that this one moves to up with it.
      if move.reverses_x {
        repeat.line(target).unpack_around((move.corner.x + 1).floor_mod(width), edit row)
        kernels.reverse_row(row, edit targets)
      } else {
        repeat.line(target).unpack_around(move.corner.x.floor_mod(width), edit targets)
      }

      repeat.row(y).unpack(0, edit row)
      if row != targets { return Point { x: row.common_prefix(targets).size, y } }
    }

    none
  })
}

// Returns the id of the line that the move takes row y to.
fn Move.target_line(self, y: Int, repeat: Grid) -> u32 {
  repeat.line_ids[@apply(Point { x: 0, y }, repeat).y]
}
