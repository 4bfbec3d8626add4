// Builds the pattern a row at a time, so that a cylinder never has to fit in memory.
import parallel
import ./arrangement { Pose }
import ./bands
import ./grid { Grid, Length, max_length }
import ./kernels
import ./layout {
  Layout, Point, Position, Slot, Spot, continues_across_the_join, repeats_downward,
  shows_the_first_repeat,
}
import ./nesting { has_ink, ink_at, ink_stays_apart, printed_by }
import ./sequences { copies, copies_cycle }
import ./stamps { Stamps }

// The color that the pattern has at (x, y). This is what build has to write.
pub spec fn color_at(motif: Grid, layout: Layout, x: Int, y: Int) -> u8 {
  opaque
  if not (0 <= x <= 2 * max_length and 0 <= y <= max_length) { return layout.ground }
  if layout.nests() { return ink_at(Spot { x, y }, motif.rows(), layout) }
  color_of(layout.source(x, y), motif, layout)
}

// Each copy shows every pixel of its ink, and the cloth has no other ink, whether or not they nest.
pub proof fn shows_just_the_ink(motif: Grid, layout: Layout, x: Position, y: Position) {
  spec spot = Spot { x, y }
  spec color = color_at(motif, layout, x, y)

  require motif.width == layout.across.size, motif.height == layout.down.size
  require ink_stays_apart(motif.rows(), layout)

  claim every slot: Slot {
    if has_ink(slot, spot, motif.rows(), layout) {
      color == printed_by(slot, spot, motif.rows(), layout)
    }
  }

  claim color == layout.ground
    or any slot: Slot { color == printed_by(slot, spot, motif.rows(), layout) }

  if not layout.nests() {
    owner = layout.slot_at(x, y)
    prove layout.copy_source(owner, spot) == layout.source(x, y)
    prove color == printed_by(owner, spot, motif.rows(), layout)
  }

  prove every slot: Slot {
    if has_ink(slot, spot, motif.rows(), layout) {
      color == printed_by(slot, spot, motif.rows(), layout)
    }
  } by {
    nesting.ink_shows(slot, spot, motif.rows(), layout)
    if not layout.nests() {
      prove layout.copy_source(slot, spot) is not none
      prove slot.row == layout.slot_at(x, y).row or layout.arrangement.style is not :brick
      prove slot.column == layout.slot_at(x, y).column
      prove slot == layout.slot_at(x, y)
    }
  }
}

// The cloth has no color but the ground's and the motif's.
pub proof fn shows_the_motifs_colors(motif: Grid, layout: Layout, x: Position, y: Position) {
  spec color = color_at(motif, layout, x, y)
  claim color == layout.ground or motif.has_color(color)
}

// By `layout.stays_inside_the_motif`, no source is outside a motif of the layout's size.
spec fn color_of(source: Point?, motif: Grid, layout: Layout) -> u8 {
  if source is some(point) and 0 <= point.x < motif.width and 0 <= point.y < motif.height {
    motif.rows()[point.y][point.x]
  } else {
    layout.ground
  }
}

pub spec fn pattern_row(motif: Grid, layout: Layout, y: Int, width: Int) -> [u8] {
  range_list(0, width).map(x => color_at(motif, layout, x, y))
}

// It's enough to draw one repeat of a row, and copy that.
pub proof fn rows_are_whole_repeats(motif: Grid, layout: Layout, y: Position, repeats: Length) {
  spec width = layout.repeat_width()

  require width * repeats <= max_length

  claim pattern_row(motif, layout, y, width * repeats)
    == copies(pattern_row(motif, layout, y, width), repeats)

  copies_cycle(pattern_row(motif, layout, y, width), repeats)
  prove every x in 0..width * repeats {
    color_at(motif, layout, x, y) == color_at(motif, layout, x % width, y)
  } by {
    if x >= width {
      prove layout.closes(x - x % width)
      colors_cross_the_join(motif, layout, x - x % width, x % width, y)
    }
  }
}

// On a cylinder that closes, the colors that follow the join are those that the row began with.
pub proof fn colors_cross_the_join(
  motif: Grid,
  layout: Layout,
  circumference: Length,
  x: Position,
  y: Position,
) {
  require layout.closes(circumference)
  claim color_at(motif, layout, x + circumference, y) == color_at(motif, layout, x, y)

  continues_across_the_join(layout, circumference, x, y)
  nesting.ink_comes_round(
    Spot { x, y },
    circumference / layout.repeat_width(),
    motif.rows(),
    layout,
  )
}

pub type Renderer {
  pub readonly layout: Layout,
  pub readonly motif: read Grid,
  transposed: Grid?,  // The motif's columns, if some copies are turned onto their sides.
  stamps: Stamps?,    // These draw the copies instead, if they nest.
}
  claim @motif.width == @layout.across.size and @motif.height == @layout.down.size
  claim (@stamps is not none) == @layout.nests()
  claim if @stamps is some(stamps) {
    stamps.motif == @motif and stamps.fit(@layout) and ink_stays_apart(@motif.rows(), @layout)
  }
  claim (@transposed is not none)
    == (@layout.arrangement.style is :quarter_turn and not @layout.nests())
  claim if @transposed is some(turned) {
    turned.width == @motif.height and turned.rows() == @motif.columns()
  }

pub fn Renderer.new(motif: Grid, layout: Layout) -> Renderer {
  require motif.width == layout.across.size, motif.height == layout.down.size
  proved require if layout.nests() { ink_stays_apart(motif.rows(), layout) }
  claim result.motif == motif and result.layout == layout

  if layout.nests() {
    stamps = Stamps(motif, layout.arrangement.style)
    return Renderer { layout, motif, transposed: none, stamps }
  }

  is_turned = layout.arrangement.style.poses.any(pose => pose.transposes)
  Renderer {
    layout,
    motif,
    transposed: if is_turned { motif.transposed() } else { none },
    stamps: none,
  }
}

pub spec fn Renderer.has_blank_gaps(self, unrotated: [u8]) -> Bool {
  unrotated.size == @layout.repeat_width() and every at, color in unrotated {
    at % @layout.across.step() < @motif.width or color == @layout.ground
  }
}

// Returns scratch space for `fill_row`: one repeat of a row, from its first copy's left edge. The
// gaps beside the copies are never drawn over.
pub fn Renderer.blank_repeat(self) -> List<u8> {
  claim @has_blank_gaps(result)

  List.filled(@layout.repeat_width(), @layout.ground)
}

// Fills `out` with row y of the pattern, starting at the join. It has to hold at least one repeat.
pub fn Renderer.fill_row(self, y: Position, edit unrotated: [u8], edit out: [u8]) {
  require unrotated.size <= out.size <= max_length
  proved require @has_blank_gaps(unrotated)
  claim every x, color in out { color == color_at(@motif, @layout, x, y) }
  claim @has_blank_gaps(unrotated)

  if @stamps is some(stamps) {
    stamps.fill_repeat(@layout, y, edit out[..unrotated.size])
    repeat_start(edit out, unrotated.size)
    prove every x, color in out { color == color_at(@motif, @layout, x, y) } by {
      size = unrotated.size
      nesting.ink_comes_round(Spot { x: x % size, y }, x / size, @motif.rows(), @layout)
    }

    return
  }

  spec step = @layout.across.step()
  for column in 0..@layout.arrangement.columns() {
    invariant @has_blank_gaps(unrotated)
    invariant every at, color in unrotated {
      if at / step < column { color == @unrotated_color(at, y) }
    }

    left = column * @layout.across.step()
    spec before = unrotated
    @draw(@stroke(column, y), edit unrotated[left..left + @motif.width], edit out[..@motif.width])
    prove every at, color in unrotated {
      if at / step == column { color == @unrotated_color(at, y) } else { color == before[at] }
    } by {
      prove (at / step == column) == (left <= at < left + step)
    }
  }

  kernels.rotate_row(unrotated, @rotation(y), edit out[..unrotated.size])
  repeat_start(edit out, unrotated.size)
  prove every x, color in out { color == color_at(@motif, @layout, x, y) } by {
    draws_the_pattern(self, x, y)
    size = unrotated.size
    prove (x % size - @rotation(y)).floor_mod(size) == (x - @rotation(y)).floor_mod(size)
  }
}

spec fn Renderer.unrotated_color(self, at: Int, y: Position) -> u8 {
  require 0 <= at < @layout.repeat_width()

  step = @layout.across.step()
  @stroke_color(@stroke(at / step, y), at % step)
}

spec fn Renderer.stroke_color(self, stroke: Stroke, offset: Int) -> u8 {
  opaque
  :line(id, pose) = stroke else return @layout.ground
  colors = @lines_for(pose).colors_of(id)
  colors.get(if pose.reverses_x { colors.size - 1 - offset } else { offset }) else @layout.ground
}

// A row's rotation and its strokes decide all of its colors.
proof fn draws_the_pattern(renderer: Renderer, x: Position, y: Position) {
  require not renderer.layout.nests()

  spec layout = renderer.layout
  spec at = (x - renderer.rotation(y)).floor_mod(layout.repeat_width())
  claim color_at(renderer.motif, layout, x, y) == renderer.unrotated_color(at, y)

  shows_the_first_repeat(layout, x, y)
  start = layout.row_start((y - layout.down.start).floor_div(layout.down.step()))
  prove at == (x - start).floor_mod(layout.repeat_width())
  strokes_show_the_column(renderer, at / layout.across.step(), at % layout.across.step(), y)
}

proof fn strokes_show_the_column(renderer: Renderer, column: Position, offset: Size, y: Position) {
  require not renderer.layout.nests()

  spec layout = renderer.layout
  claim renderer.stroke_color(renderer.stroke(column, y), offset)
    == color_of(layout.column_source(column, offset, y), renderer.motif, layout)

  unfold renderer.stroke_color(renderer.stroke(column, y), offset)
}

// What a row shows of one column: a line of the motif or its transpose, or the gap below a copy.
type Stroke = line(id: u32, pose: Pose) | gap

fn Renderer.stroke(self, column: Int, y: Position) -> Stroke {
  along_column = y - @layout.column_start(column)
  depth = along_column.floor_mod(@layout.down.step())
  if depth >= @motif.height { return :gap }
  pose = @layout.arrangement.pose(column, along_column.floor_div(@layout.down.step()))
  row = if pose.reverses_y { @motif.height - 1 - depth } else { depth }
  :line(@lines_for(pose).line_ids[row], pose)
}

fn Renderer.lines_for(self, pose: Pose) -> read Grid {
  if pose.transposes and @transposed is some(turned) { turned } else { @motif }
}

// Columns are in different rows only if they're dropped, and then all rows start alike.
fn Renderer.rotation(self, y: Position) -> Int {
  row = (y - @layout.down.start).floor_div(@layout.down.step())
  @layout.row_start(row) % @layout.repeat_width()
}

fn Renderer.draw(self, stroke: Stroke, edit out: [u8], edit scratch: [u8]) {
  proved require out.size == @motif.width, scratch.size == out.size
  claim every offset, color in out { color == @stroke_color(stroke, offset) }

  match stroke {
    :gap => out.fill(@layout.ground)
    :line(id, pose) if pose.reverses_x => {
      @lines_for(pose).line(id).unpack(0, edit scratch)
      kernels.reverse_row(scratch, edit out)
    }
    :line(id, pose) => @lines_for(pose).line(id).unpack(0, edit out)
  }
}

// Returns true if two rows are drawn in just the same way.
fn Renderer.draws_alike(self, y: Position, other: Position) -> Bool {
  proved require not @layout.nests()
  claim if result {
    every x in 0..=max_length {
      color_at(@motif, @layout, x, y) == color_at(@motif, @layout, x, other)
    }
  } by {
    prove every x in 0..=max_length {
      color_at(@motif, @layout, x, y) == color_at(@motif, @layout, x, other)
    } by {
      draws_the_pattern(self, x, y)
      draws_the_pattern(self, x, other)
    }
  }

  @rotation(y) == @rotation(other) and @layout.arrangement.columns()
    .all_below(column => { @stroke(column, y) == @stroke(column, other) })
}

// Fills `row` with copies of its first `width` pixels, doubling what's done at each pass.
fn repeat_start(edit row: [u8], width: Size) {
  require 0 < width <= row.size
  claim every x, color in row { color == (old row)[x % width] }

  var done = width
  while done < row.size {
    invariant width <= done <= row.size and (done == row.size or done % width == 0)

    count = min(done, row.size - done)
    row.copy_items(0, done, count)
    done += count
  }
}

// The artwork's first `height` rows are the pattern's, pixel for pixel.
pub spec fn shows_pattern(artwork: Grid, height: Int, motif: Grid, layout: Layout) -> Bool {
  every y in 0..min(height, artwork.height) {
    every x in 0..artwork.width { artwork.rows()[y][x] == color_at(motif, layout, x, y) }
  }
}

spec fn differs_at(point: Point, artwork: Grid, motif: Grid, layout: Layout) -> Bool {
  0 <= point.x < artwork.width
    and 0 <= point.y < artwork.height
    and artwork.rows()[point.y][point.x] != color_at(motif, layout, point.x, point.y)
}

// Rebuilds the artwork, and returns the first pixel that comes out differently.
pub fn first_mismatch(motif: Grid, layout: Layout, artwork: Grid) -> Point? {
  require motif.width == layout.across.size, motif.height == layout.down.size, not layout.nests()
  claim match result {
    some(point) => differs_at(point, artwork, motif, layout)
    none => shows_pattern(artwork, artwork.height, motif, layout)
  }

  renderer = Renderer(motif, layout)
  first_rows = artwork.first_rows()

  // This is `bands.first_found` written out, since each band's proof rests on those above it.
  band_height = bands.height_for(artwork.width)
  var first: Size = 0
  while first < artwork.height {
    // The earlier rounds' rows are all right.
    invariant shows_pattern(artwork, first, motif, layout)

    results = parallel.filled_by(bands.round_size(first, band_height, artwork.height), band => {
      top = first + band * band_height
      renderer.first_mismatch_in(artwork, first_rows, top, min(top + band_height, artwork.height))
    })

    for band, found in results {
      invariant shows_pattern(artwork, first + band * band_height, motif, layout)

      if found is not none { return found }
    }

    first += results.size * band_height
  }

  none
}

// Looks at the rows from `top` to just before `end`, and relies on those above being right.
fn Renderer.first_mismatch_in(
  self,
  artwork: Grid,
  first_rows: [u32],
  top: Size,
  end: Size,
) -> Point? {
  proved require not @layout.nests()
  spec is_right_above =
    shows_pattern(artwork, top, @motif, @layout) and artwork.has_lines_at(first_rows)
  claim match result {
    some(point) => differs_at(point, artwork, @motif, @layout)
    none => if is_right_above { shows_pattern(artwork, end, @motif, @layout) }
  }

  var built = List.filled(artwork.width, u8(0)), row = List.filled(artwork.width, u8(0))
  var unrotated = @blank_repeat()
  for y in top..end {
    // The rows above are right, which is why one of them can stand for this one.
    invariant if is_right_above { shows_pattern(artwork, y, @motif, @layout) }

    // An earlier row stands for this one if they're the same, both in the artwork and as drawn.
    id = artwork.line_ids[y]
    if artwork.line_ids.get(y - @layout.repeat_height()) == id {
      spec above = y - @layout.repeat_height()
      prove every x in 0..artwork.width {
        color_at(@motif, @layout, x, y) == color_at(@motif, @layout, x, above)
      } by {
        repeats_downward(@layout, x, y)
      }

      continue
    }

    if first_rows[id] < y and @draws_alike(y, first_rows[id]) { continue }

    @fill_row(y, edit unrotated, edit built)
    artwork.line(id).unpack(0, edit row)
    if built != row { return Point { x: built.common_prefix(row).size, y } }
  }

  none
}
