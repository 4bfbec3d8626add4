// Builds the pattern a row at a time, so that a cylinder never has to fit in memory.
import ./arrangement { Pose }
import ./grid { Grid, max_length }
import ./kernels
import ./layout { Layout, Position, Spot, shows_the_first_repeat }
import ./nesting { ink_stays_apart }
import ./pattern { color_at, color_of }
import ./stamps { Stamps }

pub type Renderer {
  pub readonly layout: Layout,
  pub readonly motif: read Grid,
  transposed: Grid?,  // The motif's columns, if some copies are turned onto their sides.
  stamps: Stamps?,    // These draw the copies instead, if they nest.
}
  claim @motif.width == @layout.across.size and @motif.height == @layout.down.size
  claim (@stamps is not none) == @layout.nests()
  claim if @stamps is some(stamps) {
    stamps.motif == @motif and stamps.fit(@layout) and ink_stays_apart(@motif.rows(), @layout)
  }
  claim (@transposed is not none)
    == (@layout.arrangement.style is :quarter_turn and not @layout.nests())
  claim if @transposed is some(turned) {
    turned.width == @motif.height and turned.rows() == @motif.columns()
  }

pub fn Renderer.new(motif: Grid, layout: Layout) -> Renderer {
  require motif.width == layout.across.size, motif.height == layout.down.size
  proved require if layout.nests() { ink_stays_apart(motif.rows(), layout) }
  claim result.motif == motif and result.layout == layout

  if layout.nests() {
    stamps = Stamps(motif, layout.arrangement.style)
    return Renderer { layout, motif, transposed: none, stamps }
  }

  is_turned = layout.arrangement.style.poses.any(pose => pose.transposes)
  Renderer {
    layout,
    motif,
    transposed: if is_turned { motif.transposed() } else { none },
    stamps: none,
  }
}

pub spec fn Renderer.has_blank_gaps(self, unrotated: [u8]) -> Bool {
  unrotated.size == @layout.repeat_width() and every at, color in unrotated {
    at % @layout.across.step() < @motif.width or color == @layout.ground
  }
}

// Returns scratch space for `fill_row`: one repeat of a row, from its first copy's left edge. The
// gaps beside the copies are never drawn over.
pub fn Renderer.blank_repeat(self) -> List<u8> {
  claim @has_blank_gaps(result)

  List.filled(@layout.repeat_width(), @layout.ground)
}

// Fills `out` with row y of the pattern, starting at the join. It has to hold at least one repeat.
pub fn Renderer.fill_row(self, y: Position, edit unrotated: [u8], edit out: [u8]) {
  require unrotated.size <= out.size <= max_length
  proved require @has_blank_gaps(unrotated)
  claim every x, color in out { color == color_at(@motif, @layout, x, y) }
  claim @has_blank_gaps(unrotated)

  if @stamps is some(stamps) {
    stamps.fill_repeat(@layout, y, edit out[..unrotated.size])
    repeat_start(edit out, unrotated.size)
    prove every x, color in out { color == color_at(@motif, @layout, x, y) } by {
      size = unrotated.size
      nesting.ink_comes_round(Spot { x: x % size, y }, x / size, @motif.rows(), @layout)
    }

    return
  }

  spec step = @layout.across.step()
  for column in 0..@layout.arrangement.columns() {
    invariant @has_blank_gaps(unrotated)
    invariant every at, color in unrotated {
      if at / step < column { color == @unrotated_color(at, y) }
    }

    left = column * @layout.across.step()
    spec before = unrotated
    @draw(@stroke(column, y), edit unrotated[left..left + @motif.width], edit out[..@motif.width])
    prove every at, color in unrotated {
      if at / step == column { color == @unrotated_color(at, y) } else { color == before[at] }
    } by {
      prove (at / step == column) == (left <= at < left + step)
    }
  }

  kernels.rotate_row(unrotated, @rotation(y), edit out[..unrotated.size])
  repeat_start(edit out, unrotated.size)
  prove every x, color in out { color == color_at(@motif, @layout, x, y) } by {
    draws_the_pattern(self, x, y)
    size = unrotated.size
    prove (x % size - @rotation(y)).floor_mod(size) == (x - @rotation(y)).floor_mod(size)
  }
}

spec fn Renderer.unrotated_color(self, at: Int, y: Position) -> u8 {
  require 0 <= at < @layout.repeat_width()

  step = @layout.across.step()
  @stroke_color(@stroke(at / step, y), at % step)
}

spec fn Renderer.stroke_color(self, stroke: Stroke, offset: Int) -> u8 {
  opaque
  :line(id, pose) = stroke else return @layout.ground
  colors = @lines_for(pose).colors_of(id)
  colors.get(if pose.reverses_x { colors.size - 1 - offset } else { offset }) else @layout.ground
}

// A row's rotation and its strokes decide all of its colors.
proof fn draws_the_pattern(renderer: Renderer, x: Position, y: Position) {
  require not renderer.layout.nests()

  spec layout = renderer.layout
  spec at = (x - renderer.rotation(y)).floor_mod(layout.repeat_width())
  claim color_at(renderer.motif, layout, x, y) == renderer.unrotated_color(at, y)

  shows_the_first_repeat(layout, x, y)
  start = layout.row_start((y - layout.down.start).floor_div(layout.down.step()))
  prove at == (x - start).floor_mod(layout.repeat_width())
  strokes_show_the_column(renderer, at / layout.across.step(), at % layout.across.step(), y)
}

proof fn strokes_show_the_column(renderer: Renderer, column: Position, offset: Size, y: Position) {
  require not renderer.layout.nests()

  spec layout = renderer.layout
  claim renderer.stroke_color(renderer.stroke(column, y), offset)
    == color_of(layout.column_source(column, offset, y), renderer.motif, layout)

  unfold renderer.stroke_color(renderer.stroke(column, y), offset)
}

// What a row shows of one column: a line of the motif or its transpose, or the gap below a copy.
type Stroke = line(id: u32, pose: Pose) | gap

fn Renderer.stroke(self, column: Int, y: Position) -> Stroke {
  along_column = y - @layout.column_start(column)
  depth = along_column.floor_mod(@layout.down.step())
  if depth >= @motif.height { return :gap }
  pose = @layout.arrangement.pose(column, along_column.floor_div(@layout.down.step()))
  row = if pose.reverses_y { @motif.height - 1 - depth } else { depth }
  :line(@lines_for(pose).line_ids[row], pose)
}

fn Renderer.lines_for(self, pose: Pose) -> read Grid {
  if pose.transposes and @transposed is some(turned) { turned } else { @motif }
}

// Columns are in different rows only if they're dropped, and then all rows start alike.
fn Renderer.rotation(self, y: Position) -> Int {
  row = (y - @layout.down.start).floor_div(@layout.down.step())
  @layout.row_start(row) % @layout.repeat_width()
}

fn Renderer.draw(self, stroke: Stroke, edit out: [u8], edit scratch: [u8]) {
  proved require out.size == @motif.width, scratch.size == out.size
  claim every offset, color in out { color == @stroke_color(stroke, offset) }

  match stroke {
    :gap => out.fill(@layout.ground)
    :line(id, pose) if pose.reverses_x => {
      @lines_for(pose).line(id).unpack(0, edit scratch)
      kernels.reverse_row(scratch, edit out)
    }
    :line(id, pose) => @lines_for(pose).line(id).unpack(0, edit out)
  }
}

// Returns true if two rows are drawn in just the same way.
pub fn Renderer.draws_alike(self, y: Position, other: Position) -> Bool {
  proved require not @layout.nests()
  claim if result {
    every x in 0..=max_length {
      color_at(@motif, @layout, x, y) == color_at(@motif, @layout, x, other)
    }
  } by {
    prove every x in 0..=max_length {
      color_at(@motif, @layout, x, y) == color_at(@motif, @layout, x, other)
    } by {
      draws_the_pattern(self, x, y)
      draws_the_pattern(self, x, other)
    }
  }

  @rotation(y) == @rotation(other) and @layout.arrangement.columns()
    .all_below(column => { @stroke(column, y) == @stroke(column, other) })
}

// Fills `row` with copies of its first `width` pixels, doubling what's done at each pass.
fn repeat_start(edit row: [u8], width: Size) {
  require 0 < width <= row.size
  claim every x, color in row { color == (old row)[x % width] }

  var done = width
  while done < row.size {
    invariant width <= done <= row.size and (done == row.size or done % width == 0)

    count = min(done, row.size - done)
    row.copy_items(0, done, count)
    done += count
  }
}
