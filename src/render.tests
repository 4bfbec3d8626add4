import ./grid { Length }
import ./layout { Axis }
import ./model { Job, Kind, Start, Steps, printed }
import ./samples { named, noise, pixels_of, shapes }

fn rendered(motif: Grid, layout: Layout, circumference: Length, height: Length) -> Grid {
  var renderer = Renderer(motif, layout), pixels = List.filled(circumference * height, u8(0))
  for y in 0..height {
    renderer.fill_row(y, edit pixels[y * circumference..(y + 1) * circumference])
  }

  Grid(circumference, height, pixels)
}

test "rows of copies that don't nest match the model's" (job: Job, extra_rows: Start) {
  height = 1 + extra_rows
  expect rendered(job.motif(), job.layout(), job.circumference(), height) == job.artwork(height)
}

test "every pixel is the one that the layout defines" (job: Job, extra_rows: Start) {
  (motif, layout) = (job.motif(), job.layout())
  artwork = rendered(motif, layout, job.circumference(), 1 + extra_rows)
  for i, color in pixels_of(artwork) {
    source = layout.source(i % artwork.width, i / artwork.width)
    expect color == if source is some(point) { motif.at(point.x, point.y) } else { layout.ground }
  }
}

test "a motif that's several vectors wide is drawn as the model prints it" {
  kind = each(Kind.all)
  motif = noise(53, 53, 256, 1)
  layout = Layout {
    arrangement: named(kind.title),
    across: Axis { size: 53, spacing: 7, start: 95 },
    down: Axis { size: 53, spacing: 7, start: 11 },
    ground: 9,
  }

  circumference = 2 * kind.columns * 60
  expect rendered(motif, layout, circumference, 125) == printed(motif, layout, circumference, 125)
}

// Widens both steps until no ink meets, so that copies nest about as tightly as they can.
fn loosened(motif: Grid, layout: Layout) -> Layout {
  if Stamps(motif, layout.arrangement.style).first_meeting(layout) is none { return layout }
  more = if layout.arrangement.style is :brick { 2 } else { layout.arrangement.drop.parts }
  loosened(motif, Layout {
    ..layout,
    across: Axis { ..layout.across, spacing: layout.across.spacing + more },
    down: Axis { ..layout.down, spacing: layout.down.spacing + more },
  })
}

test "nested rows match the model's" (job: Job, steps: Steps, extra_rows: Start) {
  (small, large) = (job.nested_layout(steps), job.nested_layout(steps, 8))
  flat = shapes(large.across.size, large.down.size, job.seed)
  for (motif, tight) in [(job.sparse_motif(small), small), (flat, large)] {
    layout = loosened(motif, tight)
    (width, height) = (2 * layout.repeat_width(), layout.repeat_height() + extra_rows)
    expect rendered(motif, layout, width, height) == printed(motif, layout, width, height)
  }
}

test "ink may go around a narrow cylinder several times" {
  motif = Grid(9, 1, [1, 0, 0, 0, 0, 0, 2, 3, 0])
  layout = Layout {
    arrangement: named("straight"),
    across: Axis { size: 9, spacing: -5, start: 1 },
    down: Axis { size: 1 },
  }

  expect pixels_of(rendered(motif, layout, 4, 1)) == [3, 1, 0, 2]
}
