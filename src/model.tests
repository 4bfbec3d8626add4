// A slow, plain model of the pattern, which stamps copies onto a cylinder as a printer would. It
// goes by the arrangement's name, and uses none of the program's tables or kernels.
import ./grid { Grid, Length }
import ./layout { Axis, Layout }
import ./plain/bitmap { Bitmap }
import ./samples { as_bitmap, named, noise, shapes }

pub table Kind     | title: Str         | columns: Int | drop_steps: Int = 0 {
  straight         | "straight"         | 1
  half_drop        | "half-drop"        | 2            | 1
  third_drop       | "third-drop"       | 3            | 1
  quarter_drop     | "quarter-drop"     | 4            | 1
  two_fifths_drop  | "2/5-drop"         | 5            | 2
  brick            | "brick"            | 1
  mirror           | "mirror"           | 2
  mirror_rows      | "mirror-rows"      | 1
  mirror_both      | "mirror-both"      | 2
  half_turn        | "half-turn"        | 2
  half_drop_mirror | "half-drop-mirror" | 2            | 1
  half_drop_turn   | "half-drop-turn"   | 2            | 1
  quarter_turn     | "quarter-turn"     | 2
}

fn drawn(width: Length, height: Length, color: fn(Int, Int) -> u8) -> Bitmap {
  Bitmap(width, height, List.filled_by(width * height, i => color(i % width, i / width)))
}

fn mirrored(motif: Bitmap) -> Bitmap {
  drawn(motif.width, motif.height, (x, y) => motif.at(motif.width - 1 - x, y))
}

fn turned_clockwise(motif: Bitmap, times: Int) -> Bitmap {
  if times == 0 { return motif }
  once = drawn(motif.height, motif.width, (x, y) => motif.at(y, motif.height - 1 - x))
  turned_clockwise(once, times - 1)
}

fn stamp(kind: Kind, motif: Bitmap, is_odd_column: Bool, is_odd_row: Bool) -> Bitmap {
  match kind {
    :mirror | :half_drop_mirror if is_odd_column => mirrored(motif)
    :half_turn | :half_drop_turn if is_odd_column => turned_clockwise(motif, 2)
    :mirror_rows if is_odd_row => turned_clockwise(mirrored(motif), 2)
    :mirror_both =>
      stamp(:mirror_rows, stamp(:mirror, motif, is_odd_column, false), false, is_odd_row)
    :quarter_turn if is_odd_row => turned_clockwise(motif, if is_odd_column { 2 } else { 3 })
    :quarter_turn if is_odd_column => turned_clockwise(motif, 1)
    else => motif
  }
}

pub fn printed(motif: Grid, layout: Layout, circumference: Length, height: Length) -> Grid {
  // An arrangement with no name is a plain drop.
  known = Kind.all.first_where(each => each.title == "{layout.arrangement}")
  kind = known else :straight
  steps = known?.drop_steps else layout.arrangement.drop.steps
  parts = known?.columns else layout.arrangement.drop.parts
  bitmap = as_bitmap(motif)
  pitch_x = motif.width + layout.across.spacing
  pitch_y = motif.height + layout.down.spacing
  var pixels = List.filled(circumference * height, layout.ground)
  for column in 0..circumference / pitch_x {
    first_top = layout.down.start + column * steps * pitch_y / parts
    for row in -first_top / pitch_y - 1..(height - first_top) / pitch_y + 1 {
      shift = if kind is :brick and row % 2 != 0 { pitch_x / 2 } else { 0 }
      left = layout.across.start + column * pitch_x + shift
      shown = stamp(kind, bitmap, column % 2 != 0, row % 2 != 0)
      for i, color in shown.pixels {
        y = first_top + row * pitch_y + i / shown.width
        if 0 <= y < height {
          pixels[y * circumference + (left + i % shown.width) % circumference] = color
        }
      }
    }
  }

  Grid(circumference, height, pixels)
}

pub type Few = Int where 1 <= it <= 3
pub type Small = Int where 1 <= it <= 6
pub type Gap = Int where 0 <= it <= 3
pub type Start = Int where 0 <= it <= 20

// A generated job. With few colors, its motif often has symmetries and plain edges of its own.
pub data Job {
  kind: Kind,
  width: Small,
  height: Small,
  spacing: Gap,
  row_spacing: Gap,
  start_x: Start,
  start_y: Start,
  repeats: Few,
  colors: Small,
  ground: Gap,
  seed: u16,
}

// Adjusts the job's sizes as far as its arrangement needs.
pub fn Job.layout(self) -> Layout {
  var across = Axis { size: @width, spacing: @spacing, start: @start_x }
  var down = Axis { size: @height, spacing: @row_spacing, start: @start_y }
  if @kind is :brick { across.size += across.pitch() % 2 }
  if @kind is :quarter_turn { down = Axis { ..across, start: @start_y } }
  if @kind.drop_steps > 0 {
    down.size += down.pitch().round_up(@kind.columns) - down.pitch()
  }

  Layout { arrangement: named(@kind.title), across, down, ground: u8(@ground) }
}

pub fn Job.motif(self) -> Grid {
  noise(@layout().across.size, @layout().down.size, @colors, @seed)
}

pub fn Job.circumference(self) -> Length { @repeats * @kind.columns * @layout().across.pitch() }

pub fn Job.artwork(self, height: Length) -> Grid {
  printed(@motif(), @layout(), @circumference(), height)
}

// The job's layout at a larger scale, filled with flat shapes as a mill's designs are.
pub fn Job.flat_artwork(self, scale: Few, extra_rows: Start) -> Grid {
  small = @layout()
  across = Axis { ..small.across, size: 8 * scale * small.across.pitch() - small.across.spacing }
  taller = if @kind is :quarter_turn { 8 * scale } else { scale }
  down = Axis { ..small.down, size: taller * small.down.pitch() - small.down.spacing }
  layout = Layout { ..small, across, down }
  motif = shapes(across.size, down.size, @seed)
  printed(motif, layout, @repeats * layout.repeat_width(), layout.repeat_height() + extra_rows)
}
