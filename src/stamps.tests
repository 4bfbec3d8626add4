import ./layout { Axis }
import ./model { Job, Steps }
import ./samples { named, shapes, specks }

fn meeting(motif: Grid, layout: Layout) -> Point? {
  Stamps(motif, layout.arrangement.style).first_meeting(layout)
}

fn nested(motif: Grid, name: Str, spacing: Int, row_spacing: Int) -> Layout {
  Layout {
    arrangement: named(name),
    across: Axis { size: motif.width, spacing },
    down: Axis { size: motif.height, spacing: row_spacing },
  }
}

test "diamonds interlock in a half drop, but not side by side" {
  diamond = Grid(3, 3, [0, 1, 0, 1, 2, 1, 0, 1, 0])
  expect meeting(diamond, nested(diamond, "half-drop", -1, 1)) is none
  expect meeting(diamond, nested(diamond, "straight", -1, 1)) == Point { x: 0, y: 1 }
  expect meeting(diamond, nested(diamond, "straight", 5, -1)) == Point { x: 1, y: 0 }
}

test "ink may meet a distant copy's, and miss the nearer ones'" {
  (row, column) = (Grid(7, 1, [1, 0, 0, 0, 0, 0, 1]), Grid(1, 7, [1, 0, 0, 0, 0, 0, 1]))
  for step in 1..=7 {
    expected: Point? = if 6 % step == 0 { Point { x: 0, y: 0 } } else { none }
    expect meeting(row, nested(row, "straight", step - 7, 0)) == expected
    expect meeting(column, nested(column, "straight", 0, step - 7)) == expected
  }
}

test "mirrored copies can't share a line of ink" {
  motif = Grid(3, 1, [0, 2, 3])
  expect meeting(motif, nested(motif, "mirror", -1, 0)) == Point { x: 2, y: 0 }
}

test "the pixel that meets other ink is the one that the model finds" (job: Job, steps: Steps) {
  layout = job.nested_layout(steps)
  motif = job.sparse_motif(layout)
  expect meeting(motif, layout) == model.first_meeting(motif, layout)
}

test "in flat shapes, which are kept as runs, ink first meets where the model says" (
  job: Job,
  steps: Steps,
) {
  layout = job.nested_layout(steps, 8)
  motif = shapes(layout.across.size, layout.down.size, job.seed)
  expect meeting(motif, layout) == model.first_meeting(motif, layout)
}

test "whatever the clues, a row is found just if the model finds that ink meets" (
  job: Job,
  steps: Steps,
  rows: List<u8>,
) {
  layout = job.nested_layout(steps, each(1, 5))
  motif = specks(layout.across.size, layout.down.size, 3 * job.variety, layout.ground, job.seed)
  clues = Clues { rows: rows.map(row => Int(row) % motif.height) }
  found = Stamps(motif, layout.arrangement.style).meeting_row(layout, clues)
  expect (found is none) == (model.first_meeting(motif, layout) is none)
}
