// Which spacings close around a cylinder, and which cylinders would do if none does.
import ./arrangement { Arrangement }
import ./clues { Clues, Verdict }
import ./grid { Length, max_length }

// The pixels of ground between one copy and the next. If it's negative, they overlap by that much.
pub type Spacing = Int where -max_length <= it <= max_length

pub data SpacingRange { low: Spacing, high: Spacing } where low <= high

pub SpacingRange is Shown {
  fn text(self) -> Text {
    if @low == @high { "{@low}" } else { "{@low}..{@high}" }
  }
}

pub SpacingRange is FromText {
  misfit = "must be a number of pixels, or a range such as 2..8"

  fn read(text: Str) -> SpacingRange? {
    (first, last) = text.cut_text("..")
    low = try parse_spacing(first)
    high = try parse_spacing(last else first)
    if low <= high { SpacingRange { low, high } } else { none }
  }
}

fn parse_spacing(text: Str) -> Spacing? {
  size = try text.trim_prefix("-").parse_digits(10)
  Spacing.of(if text.starts_with("-") { -size } else { size })
}

// All that closing needs to know about a design.
pub data Design { arrangement: Arrangement, motif_width: Length }

// The spacing at which each column is just one pixel on from the last.
pub fn Design.least_spacing(self) -> Spacing { 1 - @motif_width }

// The distance around the cylinder after which the pattern starts again. It has none if its columns
// don't move on, or if a brick's rows would have to shift by a fraction of a pixel.
pub fn Design.repeat_width(self, spacing: Spacing) -> Int? {
  step = @motif_width + spacing
  if step < 1 or (@arrangement.style is :brick and step % 2 != 0) { return none }
  @arrangement.columns() * step
}

pub fn Design.closes(self, spacing: Spacing, circumference: Length) -> Bool {
  @repeat_width(spacing) is some(width) and circumference % width == 0
}

// Lists the spacings that close, from the tightest.
pub fn Design.closing_spacings(
  self,
  allowed: SpacingRange,
  circumference: Length,
) -> List<Spacing> {
  claim every spacing: Spacing {
    result.has(spacing)
      == (allowed.low <= spacing <= allowed.high and @closes(spacing, circumference))
  }

  claim every i in 1..result.size { result[i - 1] < result[i] }

  var spacings = List<Spacing>()
  for spacing in max(allowed.low, @least_spacing())..min(allowed.high + 1, circumference) {
    if @closes(spacing, circumference) { spacings.push(spacing) }
  }

  spacings
}

pub data Cylinder { circumference: Length, spacing: Spacing }

// The cylinders that come nearest to one that won't do.
pub data Nearest { smaller: Cylinder?, larger: Cylinder? }

// Returns the largest smaller cylinder around which an allowed spacing closes and is clear, with
// the least such spacing. `judge` may be slow, so it's only asked about a spacing that would give a
// better answer. `blocked` lists, for proofs, the spacings that it will turn down.
pub fn Design.nearest_smaller(
  self,
  allowed: SpacingRange,
  circumference: Length,
  judge: pure fn(Spacing, Clues) -> Verdict,
  blocked: ProofOnly<List<Int>>,
) -> Cylinder? {
  proved require every spacing: Spacing {
    if @repeat_width(spacing) is not none {
      every clues: Clues {
        if judge(spacing, clues) returns verdict { (verdict is :clear) != blocked.has(spacing) }
      }
    }
  }

  claim if result is some(found) {
    found.circumference < circumference
      and allowed.low <= found.spacing <= allowed.high
      and @closes(found.spacing, found.circumference)
      and not blocked.has(found.spacing)
  }

  claim every spacing in allowed.low..=allowed.high {
    every other in 1..circumference {
      if @closes(spacing, other) and not blocked.has(spacing) {
        result is some(found)
          and other <= found.circumference
          and (other < found.circumference or found.spacing <= spacing)
      }
    }
  }

  // Of the spacings that fit in as many repeats, the widest comes nearest. So this goes down, and
  // the first of them that's clear settles the rest.
  var nearest: Cylinder? = none, clues = Clues {}
  var ties = List<Spacing>()  // Tighter spacings that close around it too, from the tightest.
  for spacing in reverse max(allowed.low, @least_spacing())..min(allowed.high + 1, circumference) {
    invariant if nearest is some(found) {
      found.spacing >= spacing and every tie in ties {
        max(spacing, allowed.low) <= tie < found.spacing and @closes(tie, found.circumference)
      }
    }

    invariant every later in 0..ties.size {
      every i in 0..later { ties[i] < ties[later] }
    }

    invariant every tried in max(spacing, allowed.low)..=allowed.high {
      every other in 1..circumference {
        if @closes(tried, other) and not blocked.has(tried) {
          nearest is some(found)
            and other <= found.circumference
            and (other < found.circumference or found.spacing <= tried or ties.has(tried))
        }
      }
    }

    width = @repeat_width(spacing) else continue
    smaller = Length.of((circumference - 1).round_down(width)) else continue
    if nearest is some(found) and found.circumference >= smaller {
      if found.circumference == smaller { ties.insert(0, spacing) }
      continue
    }

    match judge(spacing, clues) {
      :blocked(newer) => clues = newer
      :clear => {
        nearest = Cylinder { circumference: smaller, spacing }
        ties.clear()
      }
    }
  }

  // The circumference is settled, and the tightest tie that's clear is its spacing.
  widest = try nearest
  for done, spacing in ties {
    invariant every tie in ties[..done] { blocked.has(tie) }

    match judge(spacing, clues) {
      :blocked(newer) => clues = newer
      :clear => return Cylinder { ..widest, spacing }
    }
  }

  widest
}

// Like `nearest_smaller`, but returns the smallest larger cylinder.
pub fn Design.nearest_larger(
  self,
  allowed: SpacingRange,
  circumference: Length,
  judge: pure fn(Spacing, Clues) -> Verdict,
  blocked: ProofOnly<List<Int>>,
) -> Cylinder? {
  proved require every spacing: Spacing {
    if @repeat_width(spacing) is not none {
      every clues: Clues {
        if judge(spacing, clues) returns verdict { (verdict is :clear) != blocked.has(spacing) }
      }
    }
  }

  claim if result is some(found) {
    found.circumference > circumference
      and allowed.low <= found.spacing <= allowed.high
      and @closes(found.spacing, found.circumference)
      and not blocked.has(found.spacing)
  }

  claim every spacing in allowed.low..=allowed.high {
    every other in circumference + 1..=max_length {
      if @closes(spacing, other) and not blocked.has(spacing) {
        result is some(found)
          and other >= found.circumference
          and (other > found.circumference or found.spacing <= spacing)
      }
    }
  }

  var nearest: Cylinder? = none, clues = Clues {}
  for spacing in max(allowed.low, @least_spacing())..allowed.high + 1 {
    invariant if nearest is some(found) { found.spacing < spacing }
    invariant every tried in allowed.low..min(spacing, allowed.high + 1) {
      every other in circumference + 1..=max_length {
        if @closes(tried, other) and not blocked.has(tried) {
          nearest is some(found)
            and other >= found.circumference
            and (other > found.circumference or found.spacing <= tried)
        }
      }
    }

    // From here on, one repeat is wider than the cylinder that's been found.
    if nearest is some(found) and found.circumference <= spacing { break }
    width = @repeat_width(spacing) else continue
    larger = Length.of((circumference + 1).round_up(width)) else continue
    if nearest is some(found) and found.circumference <= larger { continue }
    match judge(spacing, clues) {
      :blocked(newer) => clues = newer
      :clear => nearest = Cylinder { circumference: larger, spacing }
    }
  }

  nearest
}
