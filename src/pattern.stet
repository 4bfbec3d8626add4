// The color of every pixel of the pattern, in words for claims, and what follows from that.
import ./grid { Grid, Length, max_length }
import ./layout { Layout, Point, Position, Slot, Spot, continues_across_the_join }
import ./nesting { has_ink, ink_at, ink_stays_apart, printed_by }
import ./sequences { copies, copies_cycle }

// The color that the pattern has at (x, y). This is what build has to write.
pub spec fn color_at(motif: Grid, layout: Layout, x: Int, y: Int) -> u8 {
  opaque
  if not (0 <= x <= 2 * max_length and 0 <= y <= max_length) { return layout.ground }
  if layout.nests() { return ink_at(Spot { x, y }, motif.rows(), layout) }
  color_of(layout.source(x, y), motif, layout)
}

// Each copy shows every pixel of its ink, and the cloth has no other ink, whether or not they nest.
pub proof fn shows_just_the_ink(motif: Grid, layout: Layout, x: Position, y: Position) {
  spec spot = Spot { x, y }
  spec color = color_at(motif, layout, x, y)

  require motif.width == layout.across.size, motif.height == layout.down.size
  require ink_stays_apart(motif.rows(), layout)

  claim every slot: Slot {
    if has_ink(slot, spot, motif.rows(), layout) {
      color == printed_by(slot, spot, motif.rows(), layout)
    }
  }

  claim color == layout.ground
    or any slot: Slot { color == printed_by(slot, spot, motif.rows(), layout) }

  if not layout.nests() {
    owner = layout.slot_at(x, y)
    prove layout.copy_source(owner, spot) == layout.source(x, y)
    prove color == printed_by(owner, spot, motif.rows(), layout)
  }

  prove every slot: Slot {
    if has_ink(slot, spot, motif.rows(), layout) {
      color == printed_by(slot, spot, motif.rows(), layout)
    }
  } by {
    nesting.ink_shows(slot, spot, motif.rows(), layout)
    if not layout.nests() {
      prove layout.copy_source(slot, spot) is not none
      prove slot.row == layout.slot_at(x, y).row or layout.arrangement.style is not :brick
      prove slot.column == layout.slot_at(x, y).column
      prove slot == layout.slot_at(x, y)
    }
  }
}

// The cloth has no color but the ground's and the motif's.
pub proof fn shows_the_motifs_colors(motif: Grid, layout: Layout, x: Position, y: Position) {
  spec color = color_at(motif, layout, x, y)
  claim color == layout.ground or motif.has_color(color)
}

// By `layout.stays_inside_the_motif`, no source is outside a motif of the layout's size.
pub spec fn color_of(source: Point?, motif: Grid, layout: Layout) -> u8 {
  if source is some(point) and 0 <= point.x < motif.width and 0 <= point.y < motif.height {
    motif.rows()[point.y][point.x]
  } else {
    layout.ground
  }
}

pub spec fn pattern_row(motif: Grid, layout: Layout, y: Int, width: Int) -> [u8] {
  range_list(0, width).map(x => color_at(motif, layout, x, y))
}

// It's enough to draw one repeat of a row, and copy that.
pub proof fn rows_are_whole_repeats(motif: Grid, layout: Layout, y: Position, repeats: Length) {
  spec width = layout.repeat_width()

  require width * repeats <= max_length

  claim pattern_row(motif, layout, y, width * repeats)
    == copies(pattern_row(motif, layout, y, width), repeats)

  copies_cycle(pattern_row(motif, layout, y, width), repeats)
  prove every x in 0..width * repeats {
    color_at(motif, layout, x, y) == color_at(motif, layout, x % width, y)
  } by {
    if x >= width {
      prove layout.closes(x - x % width)
      colors_cross_the_join(motif, layout, x - x % width, x % width, y)
    }
  }
}

// On a cylinder that closes, the colors that follow the join are those that the row began with.
pub proof fn colors_cross_the_join(
  motif: Grid,
  layout: Layout,
  circumference: Length,
  x: Position,
  y: Position,
) {
  require layout.closes(circumference)
  claim color_at(motif, layout, x + circumference, y) == color_at(motif, layout, x, y)

  continues_across_the_join(layout, circumference, x, y)
  nesting.ink_comes_round(
    Spot { x, y },
    circumference / layout.repeat_width(),
    motif.rows(),
    layout,
  )
}

// The artwork's first `height` rows are the pattern's, pixel for pixel.
pub spec fn shows_pattern(artwork: Grid, height: Int, motif: Grid, layout: Layout) -> Bool {
  every y in 0..min(height, artwork.height) {
    every x in 0..artwork.width { artwork.rows()[y][x] == color_at(motif, layout, x, y) }
  }
}
