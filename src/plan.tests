import ./samples { named, noise }

fn request(name: Str) -> Request {
  Request { arrangement: named(name), circumference: 60, spacing: SpacingRange { low: 1, high: 9 } }
}

fn motif() -> Grid { noise(8, 5, 4, 1) }

test "the tightest spacing that closes is used both ways" {
  chosen = choose_layout(motif(), request("mirror"))
  expect chosen.across == Axis { size: 8, spacing: 2 }
    and chosen.down == Axis { size: 5, spacing: 2 }
  expect choose_layout(motif(), request("quarter-drop")).across.spacing == 7
  expect choose_layout(motif(), request("1/7-drop")) fails :nothing_closes
}

test "rows move apart to make the drop whole, but only if their spacing wasn't given" {
  expect choose_layout(motif(), request("half-drop")).down.spacing == 3
  expect choose_layout(motif(), Request { ..request("half-drop"), row_spacing: 1 }).down.spacing
    == 1
  expect choose_layout(motif(), Request {
    ..request("third-drop"),
    row_spacing: 2,
  }) fails :fractional_drop(4)
}

test "a quarter turn gets square places" {
  chosen = choose_layout(motif().transposed(), request("quarter-turn"))
  expect chosen.across == Axis { size: 8, spacing: 2 } and chosen.down == chosen.across
  expect choose_layout(motif(), Request {
    ..request("quarter-turn"),
    row_spacing: 0,
  }) fails :unequal_spacings
}
