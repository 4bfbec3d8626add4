import ./model { Bound, Kind }
import ./samples { named }

fn design(name: Str, motif_width: Length) -> Design {
  Design { arrangement: named(name), motif_width }
}

fn range(low: Spacing, high: Spacing) -> SpacingRange { SpacingRange { low, high } }

test "a range is one number, or two with dots between them" {
  expect SpacingRange.read("4") == range(4, 4) and SpacingRange.read("0..12") == range(0, 12)
  expect "{range(4, 4)} {range(0, 12)}" == "4 0..12"
  expect SpacingRange.read(each("", "..", "3..", "..3", "5..4", "+1", "1..9999999999")) is none
}

test "a range may be negative" {
  expect SpacingRange.read("-1") == range(-1, -1) and SpacingRange.read("-40..8") == range(-40, 8)
  expect SpacingRange.read("-1000000000..-2") == range(-max_length, -2)
  expect SpacingRange.read(each("-", "--1", "-1..-2", "-1000000001..0")) is none
}

test "a spacing closes only if each column moves on" {
  expect design("straight", 4).closing_spacings(range(-max_length, 0), 12) == [-3, -2, -1, 0]
  expect design("brick", 4).closing_spacings(range(-max_length, 0), 12) == [-2, 0]
  expect not design("straight", 4).closes(each(-4, -5, -16), 12)
}

test "each arrangement closes on whole repeats only" {
  any_spacing = range(0, max_length)
  expect design("straight", 10).closing_spacings(any_spacing, 60) == [0, 2, 5, 10, 20, 50]
  expect design("mirror-rows", 10).closing_spacings(range(1, 10), 60) == [2, 5, 10]
  expect design("brick", 10).closing_spacings(any_spacing, 60) == [0, 2, 10, 20, 50]
  expect design("third-drop", 10).closing_spacings(any_spacing, 60) == [0, 10]
  expect design("2/5-drop", 10).closing_spacings(any_spacing, 60) == [2]
  paired = each("half-drop", "mirror", "half-turn", "half-drop-mirror", "quarter-turn")
  expect design(paired, 10).closing_spacings(any_spacing, 60) == [0, 5, 20]
}

test "the nearest cylinders may need different spacings" {
  sprig = design("half-drop", 10)
  expect sprig.closing_spacings(range(0, 2), 63) == []
  expect sprig.nearest_smaller(range(0, 2), 63, (_, _) => :clear, proof_only([]))
    == Cylinder { circumference: 60, spacing: 0 }
  expect sprig.nearest_larger(range(0, 2), 63, (_, _) => :clear, proof_only([]))
    == Cylinder { circumference: 66, spacing: 1 }
}

test "there's no smaller cylinder than one repeat" {
  wide = design("mirror", 50)
  expect wide.nearest_smaller(range(3, max_length), 40, (_, _) => :clear, proof_only([])) is none
  expect wide.nearest_larger(range(3, max_length), 40, (_, _) => :clear, proof_only([]))
    == Cylinder { circumference: 106, spacing: 3 }
}

test "no cylinder suits a brick that can't be halved, or one that's too wide" {
  expect design("brick", 5).nearest_smaller(range(0, 0), 40, (_, _) => :clear, proof_only([]))
    is none
  expect design("brick", 5).nearest_larger(range(0, 0), 40, (_, _) => :clear, proof_only([]))
    is none
  expect design("mirror", max_length)
      .nearest_larger(range(0, 5), max_length, (_, _) => :clear, proof_only([]))
    is none
}

// To be sure that a spacing is clear, all of its ink has to be looked at. So a search may only do
// that once for each number of repeats.
test "a search doesn't ask about a spacing if a clear one with as many repeats comes nearer" (
  kind: Kind,
  width: u8,
  low: Bound,
  more: u8,
  size: u8,
  blocked: u16,
) {
  (sprig, circumference) = (design(kind.title, 1 + Int(width) % 20), 1 + Int(size))
  allowed = range(low, low + more)
  clear = List
    .filled_by(Int(more) + 1, i => low + i)
    .filter(spacing => (blocked >> spacing.floor_mod(16)) & 1 == 0)
  widths = clear.filter_map(spacing => sprig.repeat_width(spacing))
  _ = sprig.nearest_smaller(allowed, circumference, (spacing, clues) => {
    asked = sprig.repeat_width(spacing) else panic("it has no repeat")
    repeats = (circumference - 1) / asked
    is_beaten = widths.any(other => other > asked and (circumference - 1) / other == repeats)
    if is_beaten { panic("spacing {spacing} can't be the nearest smaller") }
    if clear.has(spacing) { :clear } else { :blocked(clues) }
  }, proof_only([]))

  _ = sprig.nearest_larger(allowed, circumference, (spacing, clues) => {
    asked = sprig.repeat_width(spacing) else panic("it has no repeat")
    repeats = circumference / asked
    is_beaten = widths.any(other => other < asked and circumference / other == repeats)
    if is_beaten { panic("spacing {spacing} can't be the nearest larger") }
    if clear.has(spacing) { :clear } else { :blocked(clues) }
  }, proof_only([]))
}
