// A slow, plain model of the pattern, which stamps copies onto a cylinder as a printer would. It
// goes by the arrangement's name, and uses none of the program's tables or kernels.
import ./grid { Grid, Length }
import ./layout { Axis, Layout, Point }
import ./samples { as_bitmap, named, noise, shapes, specks }

pub table Kind     | title: Str         | columns: Int | drop_numerator: Int = 0 {
  straight         | "straight"         | 1
  half_drop        | "half-drop"        | 2            | 1
  third_drop       | "third-drop"       | 3            | 1
  quarter_drop     | "quarter-drop"     | 4            | 1
  two_fifths_drop  | "2/5-drop"         | 5            | 2
  brick            | "brick"            | 1
  mirror           | "mirror"           | 2
  mirror_rows      | "mirror-rows"      | 1
  mirror_both      | "mirror-both"      | 2
  half_turn        | "half-turn"        | 2
  half_drop_mirror | "half-drop-mirror" | 2            | 1
  half_drop_turn   | "half-drop-turn"   | 2            | 1
  quarter_turn     | "quarter-turn"     | 2
}

// Which of the motif's pixels a copy shows in each place, both counted row by row.
data Stamp { width: Length, height: Length, sources: List<Int> }

fn Stamp.at(self, x: Int, y: Int) -> Int { @sources[y * @width + x] }

fn drawn(width: Length, height: Length, source: fn(Int, Int) -> Int) -> Stamp {
  Stamp {
    width,
    height,
    sources: List.filled_by(width * height, i => source(i % width, i / width)),
  }
}

fn upright(motif: Grid) -> Stamp {
  drawn(motif.width, motif.height, (x, y) => y * motif.width + x)
}

fn mirrored(motif: Stamp) -> Stamp {
  drawn(motif.width, motif.height, (x, y) => motif.at(motif.width - 1 - x, y))
}

fn turned_clockwise(motif: Stamp, times: Int) -> Stamp {
  if times == 0 { return motif }
  once = drawn(motif.height, motif.width, (x, y) => motif.at(y, motif.height - 1 - x))
  turned_clockwise(once, times - 1)
}

fn stamp(kind: Kind, motif: Stamp, is_odd_column: Bool, is_odd_row: Bool) -> Stamp {
  match kind {
    :mirror | :half_drop_mirror if is_odd_column => mirrored(motif)
    :half_turn | :half_drop_turn if is_odd_column => turned_clockwise(motif, 2)
    :mirror_rows if is_odd_row => turned_clockwise(mirrored(motif), 2)
    :mirror_both =>
      stamp(:mirror_rows, stamp(:mirror, motif, is_odd_column, false), false, is_odd_row)
    :quarter_turn if is_odd_row => turned_clockwise(motif, if is_odd_column { 2 } else { 3 })
    :quarter_turn if is_odd_column => turned_clockwise(motif, 1)
    else => motif
  }
}

// Returns which of the motif's pixels have ink at each pixel of the cloth, both counted row by row.
fn stamped(motif: Grid, layout: Layout, circumference: Length, height: Length) -> List<List<Int>> {
  // An arrangement with no name is a plain drop.
  known = Kind.all.first_where(each => each.title == "{layout.arrangement}")
  kind = known else :straight
  numerator = known?.drop_numerator else layout.arrangement.drop.numerator
  parts = known?.columns else layout.arrangement.drop.parts
  colors = as_bitmap(motif).pixels
  step_x = motif.width + layout.across.spacing
  step_y = motif.height + layout.down.spacing
  var cloth = List.filled(circumference * height, List<Int>())
  for column in 0..circumference / step_x {
    first_top = layout.down.start + column * numerator * step_y / parts
    for row in -(first_top + motif.height) / step_y - 1..(height - first_top) / step_y + 1 {
      shift = if kind is :brick and row % 2 != 0 { step_x / 2 } else { 0 }
      left = layout.across.start + column * step_x + shift
      shown = stamp(kind, upright(motif), column % 2 != 0, row % 2 != 0)
      for i, source in shown.sources {
        y = first_top + row * step_y + i / shown.width
        if 0 <= y < height and colors[source] != layout.ground {
          cloth[y * circumference + (left + i % shown.width) % circumference].push(source)
        }
      }
    }
  }

  cloth
}

pub fn printed(motif: Grid, layout: Layout, circumference: Length, height: Length) -> Grid {
  colors = as_bitmap(motif).pixels
  pixels = stamped(motif, layout, circumference, height).map(sources => match sources {
    [] => layout.ground
    [source] => colors[source]
    else => panic("ink landed on other ink")
  })

  Grid(circumference, height, pixels)
}

// Prints a whole repeat, and returns the motif's first pixel that shares a place with other ink.
pub fn first_meeting(motif: Grid, layout: Layout) -> Point? {
  circumference = 2 * layout.arrangement.drop.parts * (motif.width + layout.across.spacing)
  cloth = stamped(motif, layout, circumference, 2 * (motif.height + layout.down.spacing))
  first = try cloth.filter(sources => sources.size > 1).flatten().min()
  Point { x: first % motif.width, y: first / motif.width }
}

// Rounds steps up until a brick's shift, or a drop, is a whole number of pixels.
fn Kind.whole_steps(self, across: Int, down: Int) -> (Int, Int) {
  (
    across.round_up(if self is :brick { 2 } else { 1 }),
    down.round_up(if @drop_numerator > 0 { @columns } else { 1 }),
  )
}

pub type Few = Int where 1 <= it <= 3
pub type Small = Int where 1 <= it <= 6
pub type Gap = Int where 0 <= it <= 3
pub type Start = Int where 0 <= it <= 20

// A generated job. Its own spacings are gaps. For others, a test draws them beside the job, and
// asks for its `nested_layout` or its `order`.
pub data Job {
  kind: Kind,
  width: Small,
  height: Small,
  spacing: Gap,
  row_spacing: Gap,
  start_x: Start,
  start_y: Start,
  repeats: Few,
  variety: Small,  // How many colors its motif has, or how many specks if that's sparse.
  ground: Gap,
  seed: u16,
}

// A quarter turn is the same both ways, so it has no use for `down`.
fn Job.layout_with(self, across: Axis, down: Axis) -> Layout {
  Layout {
    arrangement: named(@kind.title),
    across: Axis { ..across, start: @start_x },
    down: Axis { ..(if @kind is :quarter_turn { across } else { down }), start: @start_y },
    ground: u8(@ground),
  }
}

// The motif grows to fill its steps.
pub fn Job.layout(self) -> Layout {
  (step_x, step_y) = @kind.whole_steps(@width + @spacing, @height + @row_spacing)
  @layout_with(
    Axis { size: step_x - @spacing, spacing: @spacing },
    Axis { size: step_y - @row_spacing, spacing: @row_spacing },
  )
}

// With few colors, this often has symmetries and plain edges of its own.
pub fn Job.motif(self) -> Grid {
  noise(@layout().across.size, @layout().down.size, @variety, @seed)
}

pub fn Job.circumference(self) -> Length { @repeats * @kind.columns * @layout().across.step() }

pub fn Job.artwork(self, height: Length) -> Grid {
  printed(@motif(), @layout(), @circumference(), height)
}

// The job's layout at a larger scale, filled with flat shapes as a mill's designs are.
pub fn Job.flat_artwork(self, scale: Few, extra_rows: Start) -> Grid {
  small = @layout()
  across = Axis { ..small.across, size: 8 * scale * small.across.step() - small.across.spacing }
  taller = if @kind is :quarter_turn { 8 * scale } else { scale }
  down = Axis { ..small.down, size: taller * small.down.step() - small.down.spacing }
  layout = Layout { ..small, across, down }
  motif = shapes(across.size, down.size, @seed)
  printed(motif, layout, @repeats * layout.repeat_width(), layout.repeat_height() + extra_rows)
}

pub type Step = Int where 1 <= it <= 7
pub data Steps { across: Step, down: Step }

// The job with these steps in place of its gaps, so that its copies usually overlap.
pub fn Job.nested_layout(self, steps: Steps, scale: Int = 1) -> Layout {
  (width, height) = (scale * @width + 1, scale * @height + 1)
  (step_x, step_y) = @kind.whole_steps(scale * steps.across, scale * steps.down)
  @layout_with(
    Axis { size: width, spacing: step_x - width },
    Axis { size: height, spacing: step_y - height },
  )
}

// A motif for that layout. Its ink is sparse, so that it often doesn't meet.
pub fn Job.sparse_motif(self, layout: Layout) -> Grid {
  specks(layout.across.size, layout.down.size, @variety, layout.ground, @seed)
}

pub type Bound = Int where -9 <= it <= 9
pub type Circumference = Int where 1 <= it <= 24

// The job with a sparse motif and any range of spacings. Nothing is adjusted, so it may be refused.
pub fn Job.order(self, bounds: (Bound, Bound), row_spacing: Bound?) -> Order {
  Order {
    kind: @kind,
    motif: specks(@width, @height, @variety, u8(@ground), @seed),
    low: min(bounds.0, bounds.1),
    high: max(bounds.0, bounds.1),
    row_spacing,
    start_x: @start_x,
    start_y: @start_y,
    ground: u8(@ground),
  }
}

// What a planner asks for. Its methods work out the rules by trying everything.
pub data Order {
  kind: Kind,
  motif: Grid,
  low: Bound,
  high: Bound,
  row_spacing: Bound? = none,
  start_x: Start = 0,
  start_y: Start = 0,
  ground: u8 = 0,
}

// The motif, or its square for a quarter turn.
pub fn Order.placed(self) -> Grid {
  side = max(@motif.width, @motif.height)
  if @kind is :quarter_turn { @motif.padded(side, side, @ground) } else { @motif }
}

fn Order.drops_evenly(self, row_spacing: Int) -> Bool {
  @kind.drop_numerator == 0 or (@motif.height + row_spacing) % @kind.columns == 0
}

pub fn Order.has_bad_row_spacing(self) -> Bool {
  given = @row_spacing else return false
  @placed().height + given < 1
    or not @drops_evenly(given)
    or (@kind is :quarter_turn and not @low <= given <= @high)
}

pub fn Order.layout(self, spacing: Int) -> Layout {
  var row_spacing = @row_spacing else if @kind is :quarter_turn { spacing } else { max(spacing, 0) }
  while not @drops_evenly(row_spacing) { row_spacing += 1 }
  Layout {
    arrangement: named(@kind.title),
    across: Axis { size: @placed().width, spacing, start: @start_x },
    down: Axis { size: @placed().height, spacing: row_spacing, start: @start_y },
    ground: @ground,
  }
}

pub fn Order.closing(self, circumference: Int) -> List<Int> {
  width = @placed().width
  List.filled_by(@high - @low + 1, i => @low + i).filter(spacing => {
    step = width + spacing
    step >= 1
      and circumference % (@kind.columns * step) == 0
      and (@kind is not :brick or step % 2 == 0)
      and (@kind is not :quarter_turn or spacing == (@row_spacing else spacing))
  })
}

// The pixel is counted in the motif as supplied.
pub fn Order.meeting(self, spacing: Int) -> Point? {
  placed = @placed()
  found = try first_meeting(placed, @layout(spacing))
  Point {
    x: found.x - (placed.width - @motif.width) / 2,
    y: found.y - (placed.height - @motif.height) / 2,
  }
}

pub fn Order.working(self, circumference: Int) -> List<Int> {
  @closing(circumference).filter(spacing => @meeting(spacing) is none)
}
