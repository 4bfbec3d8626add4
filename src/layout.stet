// Where every copy of a motif goes. Unless they nest, `Layout.source` defines the pattern a pixel
// at a time, and the lemmas at the end say why it's fit to print.
import ./arrangement { Arrangement, Pose }
import ./closing { Design, Spacing }
import ./grid { Length, max_length }

// x runs around the cylinder, and y down along it.
pub data Point { x: Int, y: Int }

// A distance from the join or from the top edge.
pub type Position = Int where 0 <= it <= max_length

// The copies along one direction: each one's size, the gap after it, and where the first begins.
pub data Axis { size: Length, spacing: Spacing = 0, start: Position = 0 } where size + spacing >= 1

// The distance from the start of one copy to the start of the next.
pub fn Axis.step(self) -> Int { @size + @spacing }

pub data Layout { arrangement: Arrangement, across: Axis, down: Axis, ground: u8 = 0 }
  where is_exact(arrangement, across, down)

// Returns true if every copy lands on whole pixels, and fits its place however it's turned.
pub fn is_exact(arrangement: Arrangement, across: Axis, down: Axis) -> Bool {
  down.step() % arrangement.drop.parts == 0 and match arrangement.style {
    :brick => across.step() % 2 == 0
    :quarter_turn => across.size == down.size and across.spacing == down.spacing
    :straight | :mirror | :mirror_rows | :mirror_both | :half_turn => true
  }
}

pub fn Layout.design(self) -> Design {
  Design { arrangement: @arrangement, motif_width: @across.size }
}

pub fn Layout.closes(self, circumference: Length) -> Bool {
  @design().closes(@across.spacing, circumference)
}

// Returns true if a spacing is negative, so that the copies' rectangles may overlap.
pub fn Layout.nests(self) -> Bool { @across.spacing < 0 or @down.spacing < 0 }

pub fn Layout.repeat_width(self) -> Int { @arrangement.columns() * @across.step() }

pub fn Layout.repeat_height(self) -> Int { @arrangement.style.rows * @down.step() }

// The cloth that one copy takes up, with its share of the gaps.
pub fn Layout.area_per_copy(self) -> Int { @across.step() * @down.step() }

// The x at which a row's first copy begins. Each other row of bricks is shifted by half a step.
pub fn Layout.row_start(self, row: Int) -> Int {
  is_shifted = @arrangement.style is :brick and row.floor_mod(2) == 1
  @across.start + if is_shifted { @across.step() / 2 } else { 0 }
}

// The x at which a copy begins.
pub fn Layout.left_edge(self, column: Int, row: Int) -> Int {
  @row_start(row) + column * @across.step()
}

// The y at which a column's first copy begins.
pub fn Layout.column_start(self, column: Int) -> Int {
  drop = @arrangement.drop
  @down.start + column.floor_mod(drop.parts) * drop.numerator * (@down.step() / drop.parts)
}

// Returns the first of a column's rows whose copy reaches y, and the one after the last. They're
// equal in a gap.
pub fn Layout.rows_over(self, column: Int, y: Int) -> (Int, Int) {
  claim every slot: Slot {
    if slot.column == column {
      (result.0 <= slot.row < result.1) == (0 <= y - @corner(slot).y < @down.size)
    }
  }

  along_column = y - @column_start(column)
  prove every slot: Slot {
    if slot.column == column {
      y - @corner(slot).y == along_column - slot.row * @down.step()
        and (slot.row <= along_column.floor_div(@down.step())) == (y - @corner(slot).y >= 0)
        and (slot.row > (along_column - @down.size).floor_div(@down.step()))
          == (y - @corner(slot).y < @down.size)
    }
  } by {
    adding_a_multiple(along_column, -slot.row, @down.step())
    adding_a_multiple(along_column - @down.size, -slot.row, @down.step())
  }

  (
    (along_column - @down.size).floor_div(@down.step()) + 1,
    along_column.floor_div(@down.step()) + 1,
  )
}

// A pixel of the pattern, as a copy and a point from that copy's top left. It may be in the gap.
data Place { column: Int, row: Int, inside: Point }

fn Layout.place(self, x: Int, y: Int) -> Place {
  // Only bricks shift their rows, and they have no drop, so this row is right wherever it matters.
  along_row = x - @row_start((y - @down.start).floor_div(@down.step()))
  column = along_row.floor_div(@across.step())
  along_column = y - @column_start(column)
  Place {
    column,
    row: along_column.floor_div(@down.step()),
    inside: Point {
      x: along_row.floor_mod(@across.step()),
      y: along_column.floor_mod(@down.step()),
    },
  }
}

// Returns the motif's pixel that the pattern shows at (x, y), or none if it shows the ground.
pub fn Layout.source(self, x: Int, y: Int) -> Point? {
  place = @place(x, y)
  if place.inside.x >= @across.size or place.inside.y >= @down.size { return none }
  @posed_source(@arrangement.pose(place.column, place.row), place.inside)
}

// Returns the motif's pixel that a copy in this pose shows at `inside`.
fn Layout.posed_source(self, pose: Pose, inside: Point) -> Point {
  x = if pose.reverses_x { @across.size - 1 - inside.x } else { inside.x }
  y = if pose.reverses_y { @down.size - 1 - inside.y } else { inside.y }
  if pose.transposes { Point { x: y, y: x } } else { Point { x, y } }
}

// A copy's column and row, and a pixel, anywhere in the endless pattern.
pub spec data Slot { column: Int, row: Int }
pub spec data Spot { x: Int, y: Int }

// The copy whose place, gaps included, has this pixel.
pub spec fn Layout.slot_at(self, x: Position, y: Position) -> Slot {
  Slot { column: @place(x, y).column, row: @place(x, y).row }
}

// A copy's top left.
pub spec fn Layout.corner(self, slot: Slot) -> Spot {
  Spot {
    x: @row_start(slot.row.floor_mod(2)) + slot.column * @across.step(),
    y: @column_start(slot.column.floor_mod(@arrangement.drop.parts)) + slot.row * @down.step(),
  }
}

pub spec fn Layout.slot_pose(self, slot: Slot) -> Pose {
  @arrangement.pose(slot.column.floor_mod(2), slot.row.floor_mod(2))
}

// The motif's pixel that one copy has at a spot, or none if its rectangle isn't there.
pub spec fn Layout.copy_source(self, slot: Slot, spot: Spot) -> Point? {
  (x, y) = (spot.x - @corner(slot).x, spot.y - @corner(slot).y)
  if not (0 <= x < @across.size and 0 <= y < @down.size) { return none }
  @posed_source(@slot_pose(slot), Point { x, y })
}

// What row y shows of a column, at this distance from the left edge of its copies.
pub spec fn Layout.column_source(self, column: Position, offset: Int, y: Position) -> Point? {
  along_column = y - @column_start(column)
  depth = along_column.floor_mod(@down.step())
  if not (0 <= offset < @across.size and depth < @down.size) { return none }
  pose = @arrangement.pose(column, along_column.floor_div(@down.step()))
  @posed_source(pose, Point { x: offset, y: depth })
}

// A row of the pattern is its first repeat's columns over and over, from where its first copy
// begins.
pub proof fn shows_the_first_repeat(layout: Layout, x: Position, y: Position) {
  spec start = layout.row_start((y - layout.down.start).floor_div(layout.down.step()))
  spec at = (x - start).floor_mod(layout.repeat_width())
  spec step = layout.across.step()
  claim at / step < layout.arrangement.columns()
    and layout.source(x, y) == layout.column_source(at / step, at % step, y)

  repeats = (x - start).floor_div(layout.repeat_width())
  columns = repeats * layout.arrangement.columns()
  column = at / step
  adding_a_multiple(at, columns, step)
  columns_come_round(layout, column, repeats, layout.place(x, y).row)
  prove layout.place(x, y).column == column + columns and layout.place(x, y).inside.x == at % step
}

// Moving whole repeats along leaves the drop and the pose as they were.
proof fn columns_come_round(layout: Layout, column: Int, repeats: Int, row: Int) {
  spec moved = column + repeats * layout.arrangement.columns()
  spec parts = layout.arrangement.drop.parts

  require every n in [column, row, moved] { Int.min_value() <= n <= Int.max_value() }

  claim moved.floor_mod(parts) == column.floor_mod(parts)
  claim layout.arrangement.pose(moved, row) == layout.arrangement.pose(column, row)
}

// Going once around a cylinder that closes leads back to the same pixel of the motif.
pub proof fn continues_across_the_join(layout: Layout, circumference: Length, x: Int, y: Int) {
  require layout.closes(circumference), 0 <= x <= max_length, 0 <= y <= max_length
  claim layout.source(x + circumference, y) == layout.source(x, y)

  // A lap moves a whole number of columns along, which leaves the drop and the pose as they were.
  step = layout.across.step()
  parts = layout.arrangement.drop.parts
  repeats = circumference / layout.repeat_width()
  columns = repeats * layout.arrangement.columns()
  prove circumference == columns * step
  along_row = x - layout.row_start((y - layout.down.start).floor_div(layout.down.step()))
  column = along_row.floor_div(step)
  prove (column + columns).floor_mod(parts) == column.floor_mod(parts)
  prove layout.place(x + circumference, y)
    == Place { ..layout.place(x, y), column: column + columns }
  row = layout.place(x, y).row
  prove layout.arrangement.pose(column + columns, row) == layout.arrangement.pose(column, row)
}

// The pattern starts again after a repeat's height.
pub proof fn repeats_downward(layout: Layout, x: Position, y: Position) {
  require y >= layout.repeat_height()
  claim layout.source(x, y) == layout.source(x, y - layout.repeat_height())

  (rows, step) = (layout.arrangement.style.rows, layout.down.step())
  above = y - layout.repeat_height()
  place = layout.place(x, above)
  adding_a_multiple(above - layout.down.start, rows, step)
  adding_a_multiple(above - layout.column_start(place.column), rows, step)
  prove layout.place(x, y) == Place { ..place, row: place.row + rows }
  prove layout.arrangement.pose(place.column, place.row + rows)
    == layout.arrangement.pose(place.column, place.row)
}

// Unless they nest, every copy shows all of its pixels, so none covers another.
pub proof fn every_copy_is_whole(layout: Layout, column: Int, row: Int, inside: Point, at: Point) {
  require not layout.nests(), 0 <= at.x <= max_length, 0 <= at.y <= max_length
  require 0 <= inside.x < layout.across.size, 0 <= inside.y < layout.down.size
  require at.x == layout.row_start(row) + column * layout.across.step() + inside.x
  require at.y == layout.column_start(column) + row * layout.down.step() + inside.y
  claim layout.source(at.x, at.y)
    == layout.posed_source(layout.arrangement.pose(column, row), inside)

  adding_a_multiple(inside.x, column, layout.across.step())
  adding_a_multiple(inside.y, row, layout.down.step())
  prove layout.place(at.x, at.y) == Place { column, row, inside }
}

spec fn squared_distance(a: Point, b: Point) -> Int {
  (a.x - b.x) * (a.x - b.x) + (a.y - b.y) * (a.y - b.y)
}

// Any two pixels of a copy are as far apart as they are in the motif.
pub proof fn no_pose_stretches(layout: Layout, pose: Pose, a: Point, b: Point) {
  claim squared_distance(layout.posed_source(pose, a), layout.posed_source(pose, b))
    == squared_distance(a, b)
}

// A copy never shows a pixel from outside the motif, even when it's turned.
pub proof fn stays_inside_the_motif(layout: Layout, x: Int, y: Int) {
  claim if layout.source(x, y) is some(point) {
    0 <= point.x < layout.across.size and 0 <= point.y < layout.down.size
  }
}

proof fn adding_a_multiple(n: Int, count: Int, step: Int) {
  require step > 0
  claim (n + count * step).floor_div(step) == n.floor_div(step) + count
  claim (n + count * step).floor_mod(step) == n.floor_mod(step)
}
