// Copies that nest. Their rectangles overlap, so each is a stamp that prints only its ink, which is
// every pixel that isn't the ground's color.
import ./arrangement { Pose, Style }
import ./grid { Grid }
import ./layout { Layout, Point, Position }
import ./packed { Line }

// A motif's lines, in each direction that a style's copies run in.
pub type Stamps {
  pub readonly motif: Grid,
  pub readonly style: Style,
  mirrored: Grid?,
  transposed: Grid?,
  clockwise: Grid?,
}

pub fn Stamps.new(take motif: Grid, style: Style) -> Stamps {
  mirrored: Grid? = if style.reverses_x() { motif.mirrored() } else { none }
  transposed: Grid? = if style is :quarter_turn { motif.transposed() } else { none }
  clockwise = transposed.map(lines => lines.mirrored())
  Stamps { motif, style, mirrored, transposed, clockwise }
}

// Returns the line that a copy in this pose shows, `depth` below its top.
fn Stamps.line(self, pose: Pose, depth: Int) -> Line {
  y = if pose.reverses_y { @motif.height - 1 - depth } else { depth }
  lines = match (pose.transposes, pose.reverses_x) {
    (false, false) => return @motif.row(y)
    (false, true) => @mirrored
    (true, false) => @transposed
    (true, true) => @clockwise
  }

  (lines else panic("the style has no such pose")).row(y)
}

// Returns the motif's topmost, then leftmost, pixel that meets other ink in the endless pattern.
// Every copy is surrounded in the same way, so only the first is looked at.
pub fn Stamps.first_meeting(self, layout: Layout) -> Point? {
  for y in 0..@motif.height {
    x = @first_meeting_in_line(layout, y)
    if x < @motif.width { return Point { x, y } }
  }

  none
}

// Returns the motif's width if no other ink meets this line of the first copy.
fn Stamps.first_meeting_in_line(self, layout: Layout, depth: Size) -> Size {
  line = @motif.row(depth)
  var first: Size = line.width
  if line.next_ink(0, layout.ground) == line.width { return first }

  reach = line.width.ceil_div(layout.across.pitch())
  for column in -reach..reach + 1 {
    along_column = layout.down.start + depth - layout.column_start(column)
    (top_row, end_row) = layout.down.copies_over(along_column)
    for row in top_row..end_row {
      if (column, row) == (0, 0) { continue }
      other = @line(layout.arrangement.pose(column, row), along_column - row * layout.down.pitch())
      shift = layout.left_edge(column, row) - layout.across.start
      first = first_shared_ink(line, other, shift, first, layout.ground)
    }
  }

  first
}

// `other` begins `shift` pixels along `line`. Returns the first place before `end` where both have
// ink, or else `end`. Each line in turn leaps to its next ink, so flat shapes take few steps.
fn first_shared_ink(line: Line, other: Line, shift: Int, end: Size, ground: u8) -> Size {
  require end <= line.width

  overlap_end = min(end, shift + other.width)
  var x = max(shift, 0)
  while x < overlap_end {
    theirs = shift + other.next_ink(x - shift, ground)
    if theirs >= overlap_end { break }
    x = line.next_ink(theirs, ground)
    if x == theirs { return x }
  }

  end
}

// Fills `out` with the first repeat of the pattern's row y, starting at the join.
pub fn Stamps.fill_repeat(self, layout: Layout, y: Position, edit out: [u8]) {
  require out.size == layout.repeat_width()

  out.fill(layout.ground)
  for column in 0..layout.arrangement.columns() {
    along_column = y - layout.column_start(column)
    (top_row, end_row) = layout.down.copies_over(along_column)
    for row in top_row..end_row {
      line = @line(layout.arrangement.pose(column, row), along_column - row * layout.down.pitch())
      print_ink(line, layout.left_edge(column, row), layout.ground, edit out)
    }
  }
}

// Ink that passes the end of `out` carries on from its start, as often as it has to.
fn print_ink(line: Line, left: Int, ground: u8, edit out: [u8]) {
  require out.size > 0

  var x = line.next_ink(0, ground)
  while x < line.width {
    at = (left + x).floor_mod(out.size)
    count = min(line.next_ground(x, ground) - x, out.size - at)
    line.unpack(x, edit out[at..at + count])
    x = line.next_ink(x + count, ground)
  }
}
