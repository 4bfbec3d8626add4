// A plain version of src/tiles.stet and src/mismatch.stet, which draw a pattern and check artwork.
import ./bitmap { Bitmap }
import ../kernels
import ../layout { Layout, Point, Position }

pub type Renderer {
  layout: Layout,
  motif: read Bitmap,
  transposed: Bitmap?,  // The motif's columns, if some copies are turned onto their sides.
  unrotated: List<u8>,  // One repeat of the current row, from its first copy's left edge.
}

pub fn Renderer.new(motif: Bitmap, layout: Layout) -> Renderer {
  require motif.width == layout.across.size, motif.height == layout.down.size

  is_turned = layout.arrangement.style.poses.any(pose => pose.transposes)
  Renderer {
    layout,
    motif,
    transposed: if is_turned { motif.transposed() } else { none },
    unrotated: List.filled(layout.repeat_width(), layout.ground),
  }
}

// Fills `out` with row y of the pattern, starting at the join. It has to hold at least one repeat.
pub fn Renderer.fill_row(edit self, y: Position, edit out: [u8]) {
  require out.size >= @unrotated.size

  layout = @layout
  var row = 0
  for column in 0..layout.arrangement.columns() {
    along_column = y - layout.column_start(column)
    row = along_column.floor_div(layout.down.step())
    @draw_copy(column, row, along_column.floor_mod(layout.down.step()))
  }

  // Columns are in different rows only if they're dropped, and then all rows start alike.
  width = @unrotated.size
  kernels.rotate_row(@unrotated, layout.row_start(row) % width, edit out[..width])
  repeat_start(edit out, width)
}

// Draws one line of a copy, or of the gap below it. The gap beside it is never drawn over.
fn Renderer.draw_copy(edit self, column: Int, row: Int, line: Int) {
  left = column * @layout.across.step()
  edit out = @unrotated[left..left + @motif.width]
  if line >= @motif.height {
    out.fill(@layout.ground)
    return
  }

  pose = @layout.arrangement.pose(column, row)
  y = if pose.reverses_y { @motif.height - 1 - line } else { line }
  pixels = if pose.transposes and @transposed is some(turned) {
    turned.row(y)
  } else {
    @motif.row(y)
  }

  if pose.reverses_x { kernels.reverse_row(pixels, edit out) } else { out.copy_from(pixels) }
}

// Fills `row` with copies of its first `width` pixels, doubling what's done at each pass.
fn repeat_start(edit row: [u8], width: Size) {
  require 0 < width <= row.size

  var done = width
  while done < row.size {
    count = min(done, row.size - done)
    row.copy_items(0, done, count)
    done += count
  }
}

// Rebuilds the artwork, and returns the first pixel that comes out differently.
pub fn first_mismatch(motif: Bitmap, layout: Layout, artwork: Bitmap) -> Point? {
  var renderer = Renderer(motif, layout), row = List.filled(artwork.width, u8(0))
  for y in 0..artwork.height {
    renderer.fill_row(y, edit row)
    x = row.common_prefix(artwork.row(y)).size
    if x < artwork.width { return Point { x, y } }
  }

  none
}
