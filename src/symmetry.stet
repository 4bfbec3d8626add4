// Finds the layouts that fill one repeat exactly. A repeat wraps around at all four of its edges.
import ./arrangement { Arrangement, Drop, catalog }
import ./grid { Grid, Length }
import ./layout { Axis, Layout, Point, is_exact }
import ./render

// Returns the arrangements whose copies divide a repeat of this size, those with most copies first.
pub fn arrangements_for(width: Length, height: Length) -> List<Arrangement> {
  var candidates = catalog.map(((_, named)) => named)

  // Any lattice of plain copies is a drop, whose fraction has to divide both sides.
  common = width.gcd(height)
  for parts in 2..=common {
    if common % parts != 0 { continue }
    for steps in 1..parts {
      dropped = Arrangement { style: :straight, drop: Drop { steps, parts } }
      is_named = catalog.any(((_, named)) => named == dropped)
      if steps.gcd(parts) == 1 and not is_named { candidates.push(dropped) }
    }
  }

  candidates.retain(each => width % each.columns() == 0 and height % each.style.rows == 0)
  candidates.sorted_by(each => -each.copies())
}

// Returns the layout's first copy, which stands upright.
pub fn cut_motif(repeat: Grid, layout: Layout) -> Grid {
  repeat.window(layout.across.start, layout.down.start, layout.across.size, layout.down.size)
}

pub type Search {
  repeat: read Grid,
  // Pixels that have ruled a layout out. They're tried first, so that artwork that's nearly
  // symmetric isn't rebuilt for each of its many near misses.
  probes: List<Point> = [],
}

pub fn Search.new(repeat: Grid) -> Search { Search { repeat } }

// Returns the ways in which this arrangement fills the repeat. It has to be one that divides it.
pub fn Search.layouts(edit self, arrangement: Arrangement) -> List<Layout> {
  across = Axis { size: @repeat.width / arrangement.columns() }
  down = Axis { size: @repeat.height / arrangement.style.rows }
  if not is_exact(arrangement, across, down) { return [] }
  layout = Layout { arrangement, across, down }
  if @fits(layout) { [layout] } else { [] }
}

fn Search.fits(edit self, layout: Layout) -> Bool {
  for probe in reverse @probes {
    if @repeat.at(probe.x, probe.y) != @predicted(layout, probe) { return false }
  }

  wrong = render.first_mismatch(cut_motif(@repeat, layout), layout, @repeat) else return true

  // Either of the two pixels that disagree may be the unusual one.
  if @original(layout, wrong) is some(original) { @probes.push(original) }
  @probes.push(wrong)
  false
}

// Returns the pixel of the first copy that the layout repeats at `point`, or none for a gap.
fn Search.original(self, layout: Layout, point: Point) -> Point? {
  source = try layout.source(point.x, point.y)
  Point {
    x: (layout.across.start + source.x) % @repeat.width,
    y: (layout.down.start + source.y) % @repeat.height,
  }
}

fn Search.predicted(self, layout: Layout, point: Point) -> u8 {
  original = @original(layout, point) else return layout.ground
  @repeat.at(original.x, original.y)
}
