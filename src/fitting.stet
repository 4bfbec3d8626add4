// Finds the layouts that fill one repeat exactly.
import random
import ./arrangement { Arrangement, Drop, catalog }
import ./grid { Grid, Length }
import ./layout { Axis, Layout, is_exact }
import ./mismatch
import ./symmetry { Finder }

// Returns the arrangements whose copies divide a repeat of this size, those with most copies first.
pub fn arrangements_for(width: Length, height: Length) -> List<Arrangement> {
  var candidates = catalog.map(((_, named)) => named)

  // Any lattice of plain copies is a drop, whose fraction has to divide both sides.
  common = width.gcd(height)
  for parts in 2..=common {
    if common % parts != 0 { continue }
    for numerator in 1..parts {
      dropped = Arrangement { style: :straight, drop: Drop { numerator, parts } }
      is_named = catalog.any(((_, named)) => named == dropped)
      if numerator.gcd(parts) == 1 and not is_named { candidates.push(dropped) }
    }
  }

  candidates.retain(each => width % each.columns() == 0 and height % each.style.rows == 0)
  candidates.sorted_by(each => -each.copies())
}

// Returns the layout's first copy, which stands upright.
pub fn cut_motif(repeat: Grid, layout: Layout) -> Grid {
  repeat.window(layout.across.start, layout.down.start, layout.across.size, layout.down.size)
}

pub fn fills(repeat: Grid, layout: Layout) -> Bool {
  mismatch.first_mismatch(cut_motif(repeat, layout), layout, repeat) is none
}

// Returns all the ways in which an arrangement fills the repeat, and perhaps some in which it
// nearly does, which `fills` tells apart. It has to be an arrangement that divides the repeat.
pub fn likely_layouts(repeat: Grid, arrangement: Arrangement, edit finder: Finder) -> List<Layout> {
  style = arrangement.style
  step_x = repeat.width / arrangement.columns()
  step_y = repeat.height / style.rows
  drop = arrangement.drop.numerator * step_y / arrangement.drop.parts

  // The arrangement needs a symmetry that takes its first copy to a neighbor.
  moves = match style {
    :straight => finder.shifts(step_x, drop)
    :brick => finder.shifts(step_x / 2, step_y)
    :mirror => finder.mirrors(drop)
    :mirror_rows => finder.flips()
    :half_turn | :mirror_both | :quarter_turn => finder.half_turns()
  }

  // A neighbor that runs right to left is in the next column. One that's upside down is in the next
  // row, or else in the next column, which may be dropped.
  offset_y = if style.rows == 2 { step_y } else { drop }
  var found = List<Layout>()
  for move in moves {
    for across in axes(move.reverses_x, move.corner.x - step_x, step_x, repeat.width) {
      for down in axes(move.reverses_y, move.corner.y - offset_y, step_y, repeat.height) {
        if fitted(repeat, arrangement, across, down) is some(layout) { found.push(layout) }
      }
    }
  }

  found
}

// Returns each place for the first copy along one direction. If no copy runs backward, any place
// will do. Otherwise its first and last lines have to add up to `sum`, modulo the period, which may
// take a gap of one line. Wider gaps are found by trimming.
fn axes(is_reversed: Bool, sum: Int, step: Length, period: Length) -> List<Axis> {
  if not is_reversed { return [Axis { size: step }] }

  var found = List<Axis>()
  for spacing in 0..min(2, step) {
    size = step - spacing
    twice_start = (sum - (size - 1)).floor_mod(period)
    for twice in [twice_start, twice_start + period] {
      if twice % 2 == 0 { found.push(Axis { size, spacing, start: twice / 2 }) }
    }
  }

  found
}

// Returns the layout with these axes, unless a sample of the pixels rules it out.
fn fitted(repeat: Grid, arrangement: Arrangement, across: Axis, down: Axis) -> Layout? {
  if not is_exact(arrangement, across, down) { return none }

  // If there's any gap, the far corner of the first copy's place is in it.
  right = (across.start + across.step() - 1) % repeat.width
  bottom = (down.start + down.step() - 1) % repeat.height
  layout = Layout { arrangement, across, down, ground: repeat.at(right, bottom) }
  var rng = random.new(0)
  for _ in 0..min(sample_size, repeat.width * repeat.height) {
    (x, y) = (rng.below(repeat.width), rng.below(repeat.height))
    if repeat.at(x, y) != rebuilt_color(repeat, layout, x, y) { return none }
  }

  layout
}

// This only affects the time, and not the answer.
const sample_size = 200

fn rebuilt_color(repeat: Grid, layout: Layout, x: Int, y: Int) -> u8 {
  point = layout.source(x, y) else return layout.ground
  repeat.at(
    (layout.across.start + point.x) % repeat.width,
    (layout.down.start + point.y) % repeat.height,
  )
}
