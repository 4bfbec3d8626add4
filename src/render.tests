import ./layout { Axis }
import ./model { Job, Kind, NestedJob, Start, printed }
import ./samples { named, noise, pixels_of, shapes }

fn rendered(motif: Grid, layout: Layout, circumference: Length, height: Length) -> Grid {
  renderer = Renderer(motif, layout)
  var unrotated = renderer.blank_repeat(), pixels = List.filled(circumference * height, u8(0))
  for y in 0..height {
    renderer.fill_row(y, edit unrotated, edit pixels[y * circumference..(y + 1) * circumference])
  }

  Grid(circumference, height, pixels)
}

test "rows of copies that don't nest match the model's" (job: Job, extra_rows: Start) {
  height = 1 + extra_rows
  expect rendered(job.motif(), job.layout(), job.circumference(), height) == job.artwork(height)
}

test "every pixel is the one that the layout defines" (job: Job, extra_rows: Start) {
  (motif, layout) = (job.motif(), job.layout())
  artwork = rendered(motif, layout, job.circumference(), 1 + extra_rows)
  for i, color in pixels_of(artwork) {
    source = layout.source(i % artwork.width, i / artwork.width)
    expect color == if source is some(point) { motif.at(point.x, point.y) } else { layout.ground }
  }
}

test "a motif that's several vectors wide is drawn as the model prints it" {
  kind = each(Kind.all)
  motif = noise(53, 53, 256, 1)
  layout = Layout {
    arrangement: named(kind.title),
    across: Axis { size: 53, spacing: 7, start: 95 },
    down: Axis { size: 53, spacing: 7, start: 11 },
    ground: 9,
  }

  circumference = 2 * kind.columns * 60
  expect rendered(motif, layout, circumference, 125) == printed(motif, layout, circumference, 125)
}

// Widens both steps until no ink meets, so that copies nest about as tightly as they can.
fn loosened(motif: Grid, layout: Layout) -> Layout {
  if Stamps(motif, layout.arrangement.style).first_meeting(layout) is none { return layout }
  more = if layout.arrangement.style is :brick { 2 } else { layout.arrangement.drop.parts }
  loosened(motif, Layout {
    ..layout,
    across: Axis { ..layout.across, spacing: layout.across.spacing + more },
    down: Axis { ..layout.down, spacing: layout.down.spacing + more },
  })
}

test "nested rows match the model's" (job: NestedJob, extra_rows: Start) {
  large = job.scaled_layout(8)
  flat = shapes(large.across.size, large.down.size, job.seed)
  for (motif, tight) in [(job.motif(), job.layout()), (flat, large)] {
    layout = loosened(motif, tight)
    (width, height) = (2 * layout.repeat_width(), layout.repeat_height() + extra_rows)
    expect rendered(motif, layout, width, height) == printed(motif, layout, width, height)
  }
}

test "ink may go around a narrow cylinder several times" {
  motif = Grid(9, 1, [1, 0, 0, 0, 0, 0, 2, 3, 0])
  layout = Layout {
    arrangement: named("straight"),
    across: Axis { size: 9, spacing: -5, start: 1 },
    down: Axis { size: 1 },
  }

  expect pixels_of(rendered(motif, layout, 4, 1)) == [3, 1, 0, 2]
}

test "the check of artwork finds any one wrong pixel" (job: Job, position: u16) {
  artwork = job.artwork(7)
  expect first_mismatch(job.motif(), job.layout(), artwork) is none

  at = Int(position) % pixels_of(artwork).size
  var pixels = pixels_of(artwork)
  pixels[at] ^= 1
  expect first_mismatch(job.motif(), job.layout(), Grid(artwork.width, 7, pixels))
    == Point { x: at % artwork.width, y: at / artwork.width }
}

// The check passes over rows that it has seen, so they're where a mistake could hide.
test "the check of artwork finds a row that belongs somewhere else" (job: Job, from: u8, to: u8) {
  artwork = job.artwork(40)
  (width, y) = (artwork.width, Int(to) % 40)
  misplaced = artwork.row(Int(from) % 40).pixels()
  var pixels = pixels_of(artwork)
  pixels.chunk(y, width).copy_from(misplaced)
  x = misplaced.common_prefix(artwork.row(y).pixels()).size
  expect first_mismatch(job.motif(), job.layout(), Grid(width, 40, pixels))
    == if x < width { Point { x, y } } else { none }
}
