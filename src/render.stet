// Builds the pattern a row at a time, so that a cylinder never has to fit in memory.
import ./arrangement { Pose }
import ./bands
import ./grid { Grid }
import ./kernels
import ./layout { Layout, Point, Position }

pub type Renderer {
  layout: Layout,
  motif: read Grid,
  transposed: Grid?,  // The motif's columns, if some copies are turned onto their sides.
}

pub fn Renderer.new(motif: Grid, layout: Layout) -> Renderer {
  require motif.width == layout.across.size, motif.height == layout.down.size

  is_turned = layout.arrangement.style.poses.any(pose => pose.transposes)
  Renderer { layout, motif, transposed: if is_turned { motif.transposed() } else { none } }
}

// Returns scratch space for `fill_row`: one repeat of a row, from its first copy's left edge. The
// gaps beside the copies are never drawn over.
pub fn Renderer.blank_repeat(self) -> List<u8> {
  List.filled(@layout.repeat_width(), @layout.ground)
}

// Fills `out` with row y of the pattern, starting at the join. It has to hold at least one repeat.
pub fn Renderer.fill_row(self, y: Position, edit unrotated: [u8], edit out: [u8]) {
  require out.size >= unrotated.size

  for column in 0..@layout.arrangement.columns() {
    left = column * @layout.across.pitch()
    @draw(@stroke(column, y), edit unrotated[left..left + @motif.width], edit out[..@motif.width])
  }

  kernels.rotate_row(unrotated, @rotation(y), edit out[..unrotated.size])
  repeat_start(edit out, unrotated.size)
}

// What a row shows of one column: a line of the motif or its transpose, or the gap below a copy.
type Stroke = line(id: u32, pose: Pose) | gap

fn Renderer.stroke(self, column: Int, y: Position) -> Stroke {
  along_column = y - @layout.column_start(column)
  depth = along_column.floor_mod(@layout.down.pitch())
  if depth >= @motif.height { return :gap }
  pose = @layout.arrangement.pose(column, along_column.floor_div(@layout.down.pitch()))
  row = if pose.reverses_y { @motif.height - 1 - depth } else { depth }
  :line(@lines_for(pose).line_ids[row], pose)
}

fn Renderer.lines_for(self, pose: Pose) -> read Grid {
  if pose.transposes and @transposed is some(turned) { turned } else { @motif }
}

// Columns are in different rows only if they're dropped, and then all rows start alike.
fn Renderer.rotation(self, y: Position) -> Int {
  row = (y - @layout.down.start).floor_div(@layout.down.pitch())
  @layout.row_start(row) % @layout.repeat_width()
}

fn Renderer.draw(self, stroke: Stroke, edit out: [u8], edit scratch: [u8]) {
  match stroke {
    :gap => out.fill(@layout.ground)
    :line(id, pose) if pose.reverses_x => {
      @lines_for(pose).line(id).unpack(0, edit scratch)
      kernels.reverse_row(scratch, edit out)
    }
    :line(id, pose) => @lines_for(pose).line(id).unpack(0, edit out)
  }
}

// Returns true if two rows are drawn in just the same way.
fn Renderer.draws_alike(self, y: Position, other: Position) -> Bool {
  @rotation(y) == @rotation(other) and @layout.arrangement.columns()
    .all_below(column => { @stroke(column, y) == @stroke(column, other) })
}

// Fills `row` with copies of its first `width` pixels, doubling what's done at each pass.
fn repeat_start(edit row: [u8], width: Size) {
  require 0 < width <= row.size

  var done = width
  while done < row.size {
    count = min(done, row.size - done)
    row.copy_items(0, done, count)
    done += count
  }
}

// Rebuilds the artwork, and returns the first pixel that comes out differently.
pub fn first_mismatch(motif: Grid, layout: Layout, artwork: Grid) -> Point? {
  renderer = Renderer(motif, layout)
  first_rows = artwork.first_rows()
  bands.first_found<Point>(artwork.width, artwork.height, (top, end) => {
    var built = List.filled(artwork.width, u8(0)), row = List.filled(artwork.width, u8(0))
    var unrotated = renderer.blank_repeat()
    for y in top..end {
      // An earlier row stands for this one if they're the same, both in the artwork and as drawn.
      id = artwork.line_ids[y]
      if artwork.line_ids.get(y - layout.repeat_height()) == id { continue }
      if first_rows[id] < y and renderer.draws_alike(y, first_rows[id]) { continue }

      renderer.fill_row(y, edit unrotated, edit built)
      artwork.line(id).unpack(0, edit row)
      if built != row { return Point { x: built.common_prefix(row).size, y } }
    }

    none
  })
}
