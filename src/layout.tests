import ./model { Kind }
import ./samples { named }

fn spaced(name: Str) -> Layout {
  Layout {
    arrangement: named(name),
    across: Axis { size: 3, spacing: 1 },
    down: Axis { size: 3, spacing: 1 },
  }
}

test "a half drop starts the second column half a step lower" {
  expect spaced("half-drop").source(4, 2) == Point { x: 0, y: 0 }
  expect spaced("half-drop").source(4, 0) == Point { x: 0, y: 2 }
  expect spaced("half-drop").source(4, 1) is none
}

test "a brick starts the second row half a step along" {
  expect spaced("brick").source(2, 4) == Point { x: 0, y: 0 }
}

test "a quarter turn goes clockwise around its block" {
  (x, y) = each((0, 0), (6, 0), (6, 6), (0, 6))
  expect spaced("quarter-turn").source(x, y) == Point { x: 0, y: 0 }
}

test "a layout can't need a fraction of a pixel, or an oblong place for a quarter turn" {
  (odd, even) = (Axis { size: 3 }, Axis { size: 3, spacing: 1 })
  expect is_exact(named("half-drop"), odd, even) and not is_exact(named("half-drop"), even, odd)
  expect is_exact(named("brick"), even, odd) and not is_exact(named("brick"), odd, even)
  expect is_exact(named("quarter-turn"), odd, odd)
    and not is_exact(named("quarter-turn"), odd, even)
}

// The proofs say that what closes continues. This says that what's refused really wouldn't.
test "a circumference closes exactly when the pattern continues around it" {
  arrangement = named(each(Kind.all).title)
  side = Axis { size: 3, spacing: (3).round_up(2 * arrangement.drop.parts) - 3 }
  layout = Layout { arrangement, across: side, down: side }
  for circumference in 1..=2 * layout.repeat_width() {
    continues = layout.repeat_height().all_below(y => {
      layout.repeat_width()
        .all_below(x => layout.source(x + circumference, y) == layout.source(x, y))
    })

    expect layout.closes(circumference) == continues
  }
}
