import ./layout { Axis }
import ./model { Few, Job, Kind, Start, printed }
import ./plain/recover as plain
import ./samples { as_bitmap, named, noise, pixels_of, with_strays }

// Recovers the artwork, and has the model rebuild it.
fn checked_recovery(artwork: Grid) -> Recovery {
  found = recover(artwork)
  expect printed(found.motif, found.layout, artwork.width, artwork.height) == artwork
  found
}

fn solid(name: Str, width: Length, height: Length) -> Layout {
  Layout { arrangement: named(name), across: Axis { size: width }, down: Axis { size: height } }
}

test "a motif and its layout come back as they went in" {
  spacing = each(0, 1, 6)
  side = Axis { size: 60 - spacing, spacing }
  ground: u8 = if spacing == 0 { 0 } else { 9 }
  layout = Layout { arrangement: named(each(Kind.all).title), across: side, down: side, ground }
  motif = noise(side.size, side.size, 256, 1)
  artwork = printed(motif, layout, 2 * layout.repeat_width(), each(120, 250))
  expect recover(artwork) == Recovery { motif, layout }
}

test "a motif that lies across the join is found whole" {
  side = Axis { size: 53, spacing: 7, start: 31 }
  layout = Layout { arrangement: named(each(Kind.all).title), across: side, down: side, ground: 9 }
  artwork = printed(noise(53, 53, 256, 1), layout, layout.repeat_width(), 120)
  found = checked_recovery(artwork)
  expect found.layout.arrangement == layout.arrangement
  expect found.motif.width == 53 and found.motif.height == 53
}

test "an oblong motif that was turned comes back in its square" {
  (width, height) = each((5, 3), (3, 5))
  square = noise(width, height, 256, 1).padded(5, 5, 9)
  side = Axis { size: 5, spacing: each(0, 3, 4) }
  layout = Layout { arrangement: named("quarter-turn"), across: side, down: side, ground: 9 }
  found = checked_recovery(printed(square, layout, layout.repeat_width(), layout.repeat_height()))
  expect found.motif == square and found.layout.across == side
}

// The jobs cover every kind of layout, so this says that no layout is smaller than what's found.
test "no layout that makes the artwork takes less cloth per copy" (job: Job, extra_rows: Start) {
  layout = job.layout()
  for height in [layout.repeat_height(), 2 * layout.repeat_height() + extra_rows] {
    expect checked_recovery(job.artwork(height)).layout.area_per_copy() <= layout.area_per_copy()
  }
}

test "a brick is a half drop of another shape, and the squarer motif wins" {
  square = noise(8, 8, 256, 1)
  expect recover(printed(square, solid("brick", 8, 8), 16, 16)).layout.arrangement == named("brick")
  oblong = noise(8, 2, 256, 1)
  expect recover(printed(oblong, solid("brick", 8, 2), 16, 4)).layout.arrangement
    == named("half-drop")
}

test "plain cloth is one pixel" {
  expect recover(Grid(4, 3, List.filled(12, u8(7)))).motif == Grid(1, 1, [7])
}

test "one wrong pixel is never ignored" {
  var pixels = pixels_of(printed(noise(3, 4, 256, 1), solid("half-drop", 3, 4), 12, 8))
  pixels[each(0..96)] ^= 1
  expect checked_recovery(Grid(12, 8, pixels)).layout.area_per_copy() > 12
}

test "artwork that's cut at any height is rebuilt" (job: Job, extra_rows: Start) {
  _ = checked_recovery(job.artwork(1 + extra_rows))
}

test "artwork with no design is rebuilt" (width: Few, height: Few, scale: Few, seed: u16) {
  _ = checked_recovery(noise(width * scale, height * scale, 2, seed))
}

test "a swatch of any width is rebuilt, and two repeats give the smallest layout" (
  job: Job,
  extra_columns: Start,
) {
  layout = job.layout()
  (width, height) = (1 + extra_columns, 2 * layout.repeat_height())
  cloth = printed(job.motif(), layout, 30 * layout.repeat_width(), height)
  for repeats in [0, 2] {
    swatch = cloth.window(0, 0, repeats * layout.repeat_width() + width, height)
    found = recover(swatch, :swatch)
    rebuilt =
      printed(found.motif, found.layout, swatch.width.round_up(found.layout.repeat_width()), height)
    expect rebuilt.window(0, 0, swatch.width, height) == swatch
    expect repeats == 0 or found.layout.area_per_copy() <= layout.area_per_copy()
  }
}

test "a swatch of exactly one repeat gives the smallest layout" (job: Job) {
  layout = job.layout()
  swatch = printed(job.motif(), layout, layout.repeat_width(), layout.repeat_height())
  expect recover(swatch, :swatch).layout.area_per_copy() <= layout.area_per_copy()
}

test "a swatch isn't given a repeat that needs a longer cylinder than build accepts" {
  expect swatch_periods(max_length, 3) == [max_length]
  expect swatch_periods(max_length - 2, 3) == [3, max_length - 2]
  expect swatch_periods(max_length, 4) == [4]
}

fn compare_with_plain(artwork: Grid) {
  bitmap = as_bitmap(artwork)
  for (found, expected) in [
    (recover(artwork, :cylinder), plain.recover(bitmap, :cylinder)),
    (recover(artwork, :swatch), plain.recover(bitmap, :swatch)),
  ] {
    expect found.layout == expected.layout and found.broken_period == expected.broken_period
    expect pixels_of(found.motif) == expected.motif.pixels
  }
}

// Tries the artwork as it is, with a stray pixel, and cut off the repeat.
fn compare_variations(artwork: Grid, seed: u16) {
  compare_with_plain(artwork)
  compare_with_plain(with_strays(artwork, 1, seed))
  (left, top) = (Int(seed) % artwork.width / 2, Int(seed) % artwork.height / 2)
  compare_with_plain(artwork.window(left, top, artwork.width - left, artwork.height - top))
}

test "speckled artwork gets the plain version's answer" (job: Job, extra_rows: Start) {
  compare_variations(job.artwork(job.layout().repeat_height() + extra_rows), job.seed)
}

test "flat shapes get the plain version's answer" (job: Job, scale: Few, extra_rows: Start) {
  compare_variations(job.flat_artwork(scale, extra_rows), job.seed)
}
