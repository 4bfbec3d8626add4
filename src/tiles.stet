// Copies that don't nest. Each has a rectangle to itself, so its lines are copied whole.
import ./arrangement { Pose }
import ./grid { Grid, max_length }
import ./kernels
import ./layout { Layout, Position, shows_the_first_repeat }
import ./pattern { color_at, color_of }

pub type Tiles {
  pub readonly layout: Layout,
  pub readonly motif: read Grid,
  transposed: Grid?,  // The motif's columns, if some copies are turned onto their sides.
}
  claim not @layout.nests()
  claim @motif.width == @layout.across.size and @motif.height == @layout.down.size
  claim (@transposed is not none) == (@layout.arrangement.style is :quarter_turn)
  claim if @transposed is some(turned) {
    turned.width == @motif.height and turned.rows() == @motif.columns()
  }

pub fn Tiles.new(motif: Grid, layout: Layout) -> Tiles {
  require motif.width == layout.across.size, motif.height == layout.down.size, not layout.nests()
  claim result.motif == motif and result.layout == layout

  transposed: Grid? = if layout.arrangement.style.transposes() { motif.transposed() } else { none }
  Tiles { layout, motif, transposed }
}

pub spec fn Tiles.has_blank_gaps(self, unrotated: [u8]) -> Bool {
  unrotated.size == @layout.repeat_width() and every at, color in unrotated {
    at % @layout.across.step() < @motif.width or color == @layout.ground
  }
}

// Returns scratch space for `fill_row`: one repeat of a row, from its first copy's left edge. The
// gaps beside the copies are never drawn over.
pub fn Tiles.blank_repeat(self) -> List<u8> {
  claim @has_blank_gaps(result)

  List.filled(@layout.repeat_width(), @layout.ground)
}

// Fills `out` with row y of the pattern, starting at the join. It has to hold at least one repeat.
pub fn Tiles.fill_row(self, y: Position, edit unrotated: [u8], edit out: [u8]) {
  require unrotated.size <= out.size <= max_length
  proved require @has_blank_gaps(unrotated)
  claim every x, color in out { color == color_at(@motif, @layout, x, y) }
  claim @has_blank_gaps(unrotated)

  spec step = @layout.across.step()
  for column in 0..@layout.arrangement.columns() {
    invariant @has_blank_gaps(unrotated)
    invariant every at, color in unrotated {
      if at / step < column { color == @unrotated_color(at, y) }
    }

    left = column * @layout.across.step()
    spec before = unrotated
    @draw(@stroke(column, y), edit unrotated[left..left + @motif.width], edit out[..@motif.width])
    prove every at, color in unrotated {
      if at / step == column { color == @unrotated_color(at, y) } else { color == before[at] }
    } by {
      prove (at / step == column) == (left <= at < left + step)
    }
  }

  kernels.rotate_row(unrotated, @rotation(y), edit out[..unrotated.size])
  kernels.repeat_start(edit out, unrotated.size)
  prove every x, color in out { color == color_at(@motif, @layout, x, y) } by {
    draws_the_pattern(self, x, y)
    size = unrotated.size
    prove (x % size - @rotation(y)).floor_mod(size) == (x - @rotation(y)).floor_mod(size)
  }
}

spec fn Tiles.unrotated_color(self, at: Int, y: Position) -> u8 {
  require 0 <= at < @layout.repeat_width()

  step = @layout.across.step()
  @stroke_color(@stroke(at / step, y), at % step)
}

spec fn Tiles.stroke_color(self, stroke: Stroke, offset: Int) -> u8 {
  opaque
  :line(id, pose) = stroke else return @layout.ground
  colors = @lines_for(pose).colors_of(id)
  colors.get(if pose.reverses_x { colors.size - 1 - offset } else { offset }) else @layout.ground
}

// A row's rotation and its strokes decide all of its colors.
proof fn draws_the_pattern(tiles: Tiles, x: Position, y: Position) {
  spec layout = tiles.layout
  spec at = (x - tiles.rotation(y)).floor_mod(layout.repeat_width())
  claim color_at(tiles.motif, layout, x, y) == tiles.unrotated_color(at, y)

  shows_the_first_repeat(layout, x, y)
  start = layout.row_start((y - layout.down.start).floor_div(layout.down.step()))
  prove at == (x - start).floor_mod(layout.repeat_width())
  strokes_show_the_column(tiles, at / layout.across.step(), at % layout.across.step(), y)
}

proof fn strokes_show_the_column(tiles: Tiles, column: Position, offset: Size, y: Position) {
  spec layout = tiles.layout
  claim tiles.stroke_color(tiles.stroke(column, y), offset)
    == color_of(layout.column_source(column, offset, y), tiles.motif, layout)

  unfold tiles.stroke_color(tiles.stroke(column, y), offset)
}

// What a row shows of one column: a line of the motif or its transpose, or the gap below a copy.
type Stroke = line(id: u32, pose: Pose) | gap

fn Tiles.stroke(self, column: Int, y: Position) -> Stroke {
  along_column = y - @layout.column_start(column)
  depth = along_column.floor_mod(@layout.down.step())
  if depth >= @motif.height { return :gap }
  pose = @layout.arrangement.pose(column, along_column.floor_div(@layout.down.step()))
  row = if pose.reverses_y { @motif.height - 1 - depth } else { depth }
  :line(@lines_for(pose).line_ids[row], pose)
}

fn Tiles.lines_for(self, pose: Pose) -> read Grid {
  if pose.transposes and @transposed is some(turned) { turned } else { @motif }
}

// Columns are in different rows only if they're dropped, and then all rows start alike.
fn Tiles.rotation(self, y: Position) -> Int {
  row = (y - @layout.down.start).floor_div(@layout.down.step())
  @layout.row_start(row) % @layout.repeat_width()
}

fn Tiles.draw(self, stroke: Stroke, edit out: [u8], edit scratch: [u8]) {
  proved require out.size == @motif.width, scratch.size == out.size
  claim every offset, color in out { color == @stroke_color(stroke, offset) }

  match stroke {
    :gap => out.fill(@layout.ground)
    :line(id, pose) if pose.reverses_x => {
      @lines_for(pose).line(id).unpack(0, edit scratch)
      kernels.reverse_row(scratch, edit out)
    }
    :line(id, pose) => @lines_for(pose).line(id).unpack(0, edit out)
  }
}

// Returns true if two rows are drawn in just the same way.
pub fn Tiles.draws_alike(self, y: Position, other: Position) -> Bool {
  claim if result {
    every x in 0..=max_length {
      color_at(@motif, @layout, x, y) == color_at(@motif, @layout, x, other)
    }
  } by {
    prove every x in 0..=max_length {
      color_at(@motif, @layout, x, y) == color_at(@motif, @layout, x, other)
    } by {
      draws_the_pattern(self, x, y)
      draws_the_pattern(self, x, other)
    }
  }

  @rotation(y) == @rotation(other) and @layout.arrangement.columns()
    .all_below(column => { @stroke(column, y) == @stroke(column, other) })
}
