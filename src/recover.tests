import ./layout { Axis }
import ./model { Few, Job, Kind, Start, printed }
import ./samples { named, noise }

// Recovers the artwork, and has the model rebuild it.
fn checked_recovery(artwork: Grid) -> Recovery {
  found = recover(artwork)
  expect printed(found.motif, found.layout, artwork.width, artwork.height) == artwork
  found
}

fn solid(name: Str, width: Length, height: Length) -> Layout {
  Layout { arrangement: named(name), across: Axis { size: width }, down: Axis { size: height } }
}

test "a motif comes back as it went in" {
  (motif, layout) = (noise(60, 60, 256, 1), solid(each(Kind.all).title, 60, 60))
  found = recover(printed(motif, layout, 2 * layout.repeat_width(), each(120, 250)))
  expect found.motif == motif and found.layout.arrangement == layout.arrangement
  expect found.layout.across == layout.across and found.layout.down == layout.down
}

// The jobs cover every kind of layout, so this says that no layout is smaller than what's found.
test "no layout that makes the artwork takes less cloth per copy" (job: Job, extra_rows: Start) {
  layout = job.layout()
  for height in [layout.repeat_height(), 2 * layout.repeat_height() + extra_rows] {
    expect checked_recovery(job.artwork(height)).layout.area_per_copy() <= layout.area_per_copy()
  }
}

test "a brick is a half drop of another shape, and the squarer motif wins" {
  square = noise(8, 8, 256, 1)
  expect recover(printed(square, solid("brick", 8, 8), 16, 16)).layout.arrangement == named("brick")
  oblong = noise(8, 2, 256, 1)
  expect recover(printed(oblong, solid("brick", 8, 2), 16, 4)).layout.arrangement
    == named("half-drop")
}

test "plain cloth is one pixel" {
  expect recover(Grid(4, 3, List.filled(12, u8(7)))).motif == Grid(1, 1, [7])
}

test "one wrong pixel is never ignored" {
  var pixels = copy printed(noise(3, 4, 256, 1), solid("half-drop", 3, 4), 12, 8).pixels
  pixels[each(0..96)] ^= 1
  expect checked_recovery(Grid(12, 8, pixels)).layout.area_per_copy() > 12
}

test "artwork that's cut at any height is rebuilt" (job: Job, extra_rows: Start) {
  _ = checked_recovery(job.artwork(1 + extra_rows))
}

test "artwork with no design is rebuilt" (width: Few, height: Few, scale: Few, seed: u16) {
  _ = checked_recovery(noise(width * scale, height * scale, 2, seed))
}
