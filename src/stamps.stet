// Copies that nest. Their rectangles overlap, so each is a stamp that prints only its ink, which is
// every pixel that isn't the ground's color.
import ./arrangement { Style }
import ./clues { Clues, drift }
import ./grid { Grid, max_length }
import ./kernels
import ./layout { Layout, Point, Position, Slot, Spot }
import ./nesting { first_copy_meets, has_ink, ink_at, ink_stays_apart, meet, printed_by }
import ./packed { Line }
import ./pattern { color_at }

// A motif's lines, in each direction that a style's copies run in.
pub type Stamps {
  pub readonly motif: Grid,
  pub readonly style: Style,
  mirrored: Grid?,
  transposed: Grid?,
  clockwise: Grid?,
}
  claim if @mirrored is some(lines) {
    lines.width == @motif.width and lines.rows() == @motif.reversed_rows()
  }
  claim if @transposed is some(lines) {
    lines.width == @motif.height and lines.rows() == @motif.columns()
  }
  claim if @clockwise is some(lines) {
    @transposed is some(turned)
      and lines.width == turned.width
      and lines.rows() == turned.reversed_rows()
  }

pub fn Stamps.new(take motif: Grid, style: Style) -> Stamps {
  claim result.motif == motif and result.style == style

  mirrored: Grid? = if style.reverses_x() { motif.mirrored() } else { none }
  transposed: Grid? = if style.transposes() { motif.transposed() } else { none }
  clockwise = transposed.map(lines => lines.mirrored())
  Stamps { motif, style, mirrored, transposed, clockwise }
}

pub spec fn Stamps.fit(self, layout: Layout) -> Bool {
  @motif.width == layout.across.size
    and @motif.height == layout.down.size
    and @style == layout.arrangement.style
}

// Returns the line that one copy has in the pattern's row y.
fn Stamps.line(self, layout: Layout, column: Int, row: Int, y: Int) -> Line {
  proved require @fit(layout)
  spec slot = Slot { column, row }
  spec left = layout.corner(slot).x
  claim result.width == @motif.width and every spot: Spot {
    if spot.y == y {
      printed_by(slot, spot, @motif.rows(), layout)
        == (result.colors().get(spot.x - left) else layout.ground)
    }
  }

  pose = layout.arrangement.pose(column, row)
  depth = y - layout.column_start(column) - row * layout.down.step()
  index = if pose.reverses_y { @motif.height - 1 - depth } else { depth }
  prove pose == layout.slot_pose(slot) and depth == y - layout.corner(slot).y
  lines = match (pose.transposes, pose.reverses_x) {
    (false, false) => return @motif.row(index)
    (false, true) => @mirrored
    (true, false) => @transposed
    (true, true) => @clockwise
  }

  (lines else panic("the style has no such pose")).row(index)
}

// Returns the motif's topmost, then leftmost, pixel that meets other ink in the endless pattern.
// Every copy is surrounded in the same way, so only the first is looked at.
pub fn Stamps.first_meeting(self, layout: Layout) -> Point? {
  proved require @fit(layout)
  spec motif = @motif.rows()
  claim (result is none) == ink_stays_apart(motif, layout)
  claim if result is some(pixel) {
    first_copy_meets(pixel.x, pixel.y, motif, layout) and every y in 0..=pixel.y {
      every x in 0..(if y == pixel.y { pixel.x } else { @motif.width }) {
        not first_copy_meets(x, y, motif, layout)
      }
    }
  }

  for y in 0..@motif.height {
    x = @first_meeting_in_line(layout, y)
    if x < @motif.width { return Point { x, y } }
  }

  proof nesting.the_first_copy_decides(motif, layout)
  none
}

// Returns any of the motif's rows that meets other ink. One row is enough to rule a spacing out, so
// this begins where the clues point, and only goes through them all if it has to.
pub fn Stamps.meeting_row(self, layout: Layout, clues: Clues) -> Size? {
  proved require @fit(layout)
  claim (result is none) == ink_stays_apart(@motif.rows(), layout)

  for row in clues.rows {
    if @meeting_row_near(layout, row, drift) is some(found) { return found }
  }

  latest = clues.rows.first() else 0
  found = @meeting_row_near(layout, latest, max(latest, @motif.height - latest))
  proof if found is none { nesting.the_first_copy_decides(@motif.rows(), layout) }
  found
}

// Looks at `reach` rows on each side of the middle row's top edge, the nearest first.
fn Stamps.meeting_row_near(self, layout: Layout, middle: Size, reach: Size) -> Size? {
  proved require @fit(layout)
  spec motif = @motif.rows()
  claim if result is not none { not ink_stays_apart(motif, layout) }
  claim if result is none {
    every y in 0..@motif.height {
      if middle - reach <= y < middle + reach {
        every x in 0..@motif.width { not first_copy_meets(x, y, motif, layout) }
      }
    }
  }

  for distance in 0..reach {
    for y in [middle + distance, middle - distance - 1] {
      if 0 <= y < @motif.height and @first_meeting_in_line(layout, y) < @motif.width { return y }
    }
  }

  none
}

// Returns the motif's width if no other ink meets this line of the first copy.
fn Stamps.first_meeting_in_line(self, layout: Layout, depth: Size) -> Size {
  proved require @fit(layout), depth < @motif.height
  spec motif = @motif.rows()
  claim result <= @motif.width
    and if result < @motif.width { first_copy_meets(result, depth, motif, layout) }
  claim every x in 0..result { not first_copy_meets(x, depth, motif, layout) }

  y = layout.down.start + depth
  line = @line(layout, 0, 0, y)
  var first: Size = line.width
  if line.next_ink(0, layout.ground) == line.width { return first }

  reach = line.width.ceil_div(layout.across.step())
  for column in -reach..reach + 1 {
    invariant first <= line.width
      and if first < line.width { first_copy_meets(first, depth, motif, layout) }
    invariant every other: Slot {
      if -reach <= other.column < column { misses(other, first, y, motif, layout) }
    }

    (top_row, end_row) = layout.rows_over(column, y)
    for row in top_row..end_row {
      invariant first <= line.width
        and if first < line.width { first_copy_meets(first, depth, motif, layout) }
      invariant every other: Slot {
        if -reach <= other.column < column
            or (other.column == column and top_row <= other.row < row) {
          misses(other, first, y, motif, layout)
        }
      }

      if (column, row) == (0, 0) { continue }
      shift = layout.left_edge(column, row) - layout.across.start
      first = first_shared_ink(line, @line(layout, column, row, y), shift, first, layout.ground)
      prove misses(Slot { column, row }, first, y, motif, layout)
    }
  }

  prove every other: Slot { misses(other, first, y, motif, layout) } by {
    if not -reach <= other.column <= reach {
      prove reach * layout.across.step() >= line.width
      prove not -line.width < layout.corner(other).x - layout.across.start < line.width
    }
  }

  first
}

// This copy's ink misses that of the first copy's first `count` pixels in row y.
spec fn misses(other: Slot, count: Int, y: Int, motif: [List<u8>], layout: Layout) -> Bool {
  every spot: Spot {
    if spot.y == y and 0 <= spot.x - layout.across.start < count {
      not meet(Slot { column: 0, row: 0 }, other, spot, motif, layout)
    }
  }
}

// `other` begins `shift` pixels along `line`. Returns the first place before `end` where both have
// ink, or else `end`. Each line in turn leaps to its next ink, so flat shapes take few steps.
fn first_shared_ink(line: Line, other: Line, shift: Int, end: Size, ground: u8) -> Size {
  require end <= line.width
  claim result <= end and if result < end { share_ink(line, other, shift, result, ground) }
  claim every x in 0..result { not share_ink(line, other, shift, x, ground) }

  overlap_end = min(end, shift + other.width)
  var x = max(shift, 0)
  while x < overlap_end {
    theirs = shift + other.next_ink(x - shift, ground)
    if theirs >= overlap_end { break }
    x = line.next_ink(theirs, ground)
    if x == theirs { return x }
  }

  end
}

spec fn share_ink(line: Line, other: Line, shift: Int, x: Int, ground: u8) -> Bool {
  (line.colors().get(x) else ground) != ground
    and (other.colors().get(x - shift) else ground) != ground
}

// Fills `out` with row y of the pattern, starting at the join. It has to hold at least one repeat.
pub fn Stamps.fill_row(self, layout: Layout, y: Position, edit out: [u8]) {
  require layout.repeat_width() <= out.size <= max_length
  proved require layout.nests(), @fit(layout), ink_stays_apart(@motif.rows(), layout)
  claim every x, color in out { color == color_at(@motif, layout, x, y) }

  width = layout.repeat_width()
  @fill_repeat(layout, y, edit out[..width])
  kernels.repeat_start(edit out, width)
  prove every x, color in out { color == color_at(@motif, layout, x, y) } by {
    nesting.ink_comes_round(Spot { x: x % width, y }, x / width, @motif.rows(), layout)
  }
}

// Fills `out` with the first repeat of that row.
fn Stamps.fill_repeat(self, layout: Layout, y: Position, edit out: [u8]) {
  require out.size == layout.repeat_width()
  spec motif = @motif.rows()
  proved require @fit(layout), ink_stays_apart(motif, layout)
  claim every x, color in out { color == ink_at(Spot { x, y }, motif, layout) }

  out.fill(layout.ground)
  for column in 0..layout.arrangement.columns() {
    invariant has_no_other_ink(out, y, motif, layout)
    invariant every slot: Slot {
      if 0 <= slot.column < column { shows_ink(out, slot, y, motif, layout) }
    }

    (top_row, end_row) = layout.rows_over(column, y)
    for row in top_row..end_row {
      invariant has_no_other_ink(out, y, motif, layout)
      invariant every slot: Slot {
        if 0 <= slot.column < column or (slot.column == column and top_row <= slot.row < row) {
          shows_ink(out, slot, y, motif, layout)
        }
      }

      @print_copy(layout, column, row, y, edit out)
    }
  }

  proof is_the_whole_row(out, y, motif, layout)
}

// Prints one copy's ink in a repeat of row y. What passes the end of `out` carries on from its
// start, as often as it has to.
fn Stamps.print_copy(self, layout: Layout, column: Int, row: Int, y: Position, edit out: [u8]) {
  spec motif = @motif.rows()
  proved require @fit(layout),
    ink_stays_apart(motif, layout),
    has_no_other_ink(out, y, motif, layout)
  claim has_no_other_ink(out, y, motif, layout)
    and shows_ink(out, Slot { column, row }, y, motif, layout)
  claim every at, color in old out { color == layout.ground or out[at] != layout.ground }

  (line, left, ground) =
    (@line(layout, column, row, y), layout.left_edge(column, row), layout.ground)
  prove left == layout.corner(Slot { column, row }).x
  var x = line.next_ink(0, ground)
  while x < line.width {
    invariant has_no_other_ink(out, y, motif, layout)
    invariant x <= line.width and every done in 0..x {
      line.colors()[done] == ground or out[(left + done).floor_mod(out.size)] != ground
    }

    at = (left + x).floor_mod(out.size)
    count = min(line.next_ground(x, ground) - x, out.size - at)
    line.unpack(x, edit out[at..at + count])
    prove every i in x..x + count { (left + i).floor_mod(out.size) == at + i - x }
    prove every i in at..at + count {
      out[i] != ground and out[i] == ink_at(Spot { x: i, y }, motif, layout)
    } by {
      spot = Spot { x: left + x + i - at, y }
      prove out[i] == line.colors()[x + i - at]
      nesting.ink_shows(Slot { column, row }, spot, motif, layout)
      nesting.ink_comes_round(Spot { x: i, y }, (left + x).floor_div(out.size), motif, layout)
    }

    x = line.next_ink(x + count, ground)
  }
}

spec fn has_no_other_ink(repeat: [u8], y: Int, motif: [List<u8>], layout: Layout) -> Bool {
  repeat.size == layout.repeat_width() and every x, color in repeat {
    color == layout.ground or color == ink_at(Spot { x, y }, motif, layout)
  }
}

spec fn shows_ink(repeat: [u8], slot: Slot, y: Int, motif: [List<u8>], layout: Layout) -> Bool {
  every spot: Spot {
    if spot.y == y and has_ink(slot, spot, motif, layout) {
      (repeat.get(spot.x.floor_mod(layout.repeat_width())) else layout.ground) != layout.ground
    }
  }
}

// The first repeat's copies stand for all the others.
proof fn is_the_whole_row(repeat: [u8], y: Int, motif: [List<u8>], layout: Layout) {
  spec columns = layout.arrangement.columns()

  require has_no_other_ink(repeat, y, motif, layout)
  require every slot: Slot {
    if 0 <= slot.column < columns { shows_ink(repeat, slot, y, motif, layout) }
  }

  claim every x, color in repeat { color == ink_at(Spot { x, y }, motif, layout) }

  prove every x, color in repeat {
    every slot: Slot {
      if has_ink(slot, Spot { x, y }, motif, layout) { color != layout.ground }
    }
  } by {
    repeats = -slot.column.floor_div(columns)
    nesting.copies_come_round(slot, Spot { x, y }, repeats, motif, layout)
    moved = Slot { ..slot, column: slot.column + repeats * columns }
    prove shows_ink(repeat, moved, y, motif, layout)
    prove (x + repeats * layout.repeat_width()).floor_mod(layout.repeat_width()) == x
  }
}
