// Finds the layouts that fill one repeat exactly. A repeat wraps around at all four of its edges.
import ./arrangement { Arrangement, Drop, catalog }
import ./grid { Grid, Length }
import ./kernels
import ./layout { Axis, Layout, Point, is_exact }
import ./periods
import ./render

// Returns the arrangements whose copies divide a repeat of this size, those with most copies first.
pub fn arrangements_for(width: Length, height: Length) -> List<Arrangement> {
  var candidates = catalog.map(((_, named)) => named)

  // Any lattice of plain copies is a drop, whose fraction has to divide both sides.
  common = width.gcd(height)
  for parts in 2..=common {
    if common % parts != 0 { continue }
    for steps in 1..parts {
      dropped = Arrangement { style: :straight, drop: Drop { steps, parts } }
      is_named = catalog.any(((_, named)) => named == dropped)
      if steps.gcd(parts) == 1 and not is_named { candidates.push(dropped) }
    }
  }

  candidates.retain(each => width % each.columns() == 0 and height % each.style.rows == 0)
  candidates.sorted_by(each => -each.copies())
}

// Returns the layout's first copy, which stands upright.
pub fn cut_motif(repeat: Grid, layout: Layout) -> Grid {
  repeat.window(layout.across.start, layout.down.start, layout.across.size, layout.down.size)
}

// A repeat's columns or its rows, and the reflections that they may have. The pixels can only have
// a reflection that the lines' signatures have too, and there are seldom more than a few of those.
type Lines { count: Length, reflections: List<Int> }

fn Lines.of_rows(lines: Grid) -> Lines {
  signatures = List.filled_by(lines.height, y => kernels.signature(lines.row(y)))
  Lines { count: lines.height, reflections: periods.reflections(signatures) }
}

// Returns each place for a first copy that a reflection takes to a backward copy, which starts
// `offset` further on. If the reflection's axis runs through a line and not between two, that line
// has to be a gap.
fn Lines.centered_axes(self, pitch: Length, offset: Int) -> List<Axis> {
  var axes = List<Axis>()
  for sum in @reflections {
    for spacing in 0..min(2, pitch) {
      // The first copy's first line, `start`, is paired with `start + offset + size - 1`.
      size = pitch - spacing
      twice_start = (sum - offset - size + 1).floor_mod(@count)
      for twice in [twice_start, twice_start + @count] {
        if twice % 2 == 0 { axes.push(Axis { size, spacing, start: twice / 2 }) }
      }
    }
  }

  axes
}

pub type Search {
  repeat: read Grid,
  across: Lines,
  down: Lines,
  // Pixels that have ruled a layout out. They're tried first, so that artwork that's nearly
  // symmetric isn't rebuilt for each of its many near misses.
  probes: List<Point> = [],
}

pub fn Search.new(repeat: Grid) -> Search {
  Search { repeat, across: Lines.of_rows(repeat.transposed()), down: Lines.of_rows(repeat) }
}

// Returns the ways in which this arrangement fills the repeat. It has to be one that divides it.
pub fn Search.layouts(edit self, arrangement: Arrangement) -> List<Layout> {
  style = arrangement.style
  pitch_x = @repeat.width / arrangement.columns()
  pitch_y = @repeat.height / style.rows

  // A copy that's upside down is in the next row, or else in the next column, which may be dropped.
  offset_y = if style.rows == 2 {
    pitch_y
  } else {
    arrangement.drop.steps * pitch_y / arrangement.drop.parts
  }

  across_axes = if style.reverses_x() {
    @across.centered_axes(pitch_x, pitch_x)
  } else {
    [Axis { size: pitch_x }]
  }

  down_axes = if style.reverses_y() {
    @down.centered_axes(pitch_y, offset_y)
  } else {
    [Axis { size: pitch_y }]
  }

  var found = List<Layout>()
  for across in across_axes {
    for down in down_axes {
      if not is_exact(arrangement, across, down) { continue }

      // If there's any gap, the far corner of the first copy's place is in it.
      ground = @repeat.at(
        (across.start + pitch_x - 1) % @repeat.width,
        (down.start + pitch_y - 1) % @repeat.height,
      )
      layout = Layout { arrangement, across, down, ground }
      if @fits(layout) { found.push(layout) }
    }
  }

  found
}

fn Search.fits(edit self, layout: Layout) -> Bool {
  for probe in reverse @probes {
    if @repeat.at(probe.x, probe.y) != @predicted(layout, probe) { return false }
  }

  wrong = render.first_mismatch(cut_motif(@repeat, layout), layout, @repeat) else return true

  // Either of the two pixels that disagree may be the unusual one.
  if @original(layout, wrong) is some(original) { @probes.push(original) }
  @probes.push(wrong)
  false
}

// Returns the pixel of the first copy that the layout repeats at `point`, or none for a gap.
fn Search.original(self, layout: Layout, point: Point) -> Point? {
  source = try layout.source(point.x, point.y)
  Point {
    x: (layout.across.start + source.x) % @repeat.width,
    y: (layout.down.start + source.y) % @repeat.height,
  }
}

fn Search.predicted(self, layout: Layout, point: Point) -> u8 {
  original = @original(layout, point) else return layout.ground
  @repeat.at(original.x, original.y)
}
