// What it means for copies to nest, in words for claims. A motif is given as its rows, already
// padded to the layout's size.
part proofs/nesting

import ./grid { Length, max_length }
import ./layout { Axis, Layout, Point, Slot, Spot }

// The color that one copy prints at a spot. That's the ground's wherever it has no ink.
pub spec fn printed_by(slot: Slot, spot: Spot, motif: [List<u8>], layout: Layout) -> u8 {
  opaque
  pixel = layout.copy_source(slot, spot) else return layout.ground
  (motif.get(pixel.y) else []).get(pixel.x) else layout.ground
}

pub spec fn has_ink(slot: Slot, spot: Spot, motif: [List<u8>], layout: Layout) -> Bool {
  printed_by(slot, spot, motif, layout) != layout.ground
}

pub spec fn meet(one: Slot, other: Slot, spot: Spot, motif: [List<u8>], layout: Layout) -> Bool {
  one != other and has_ink(one, spot, motif, layout) and has_ink(other, spot, motif, layout)
}

// No ink lands on other ink, anywhere in the endless pattern. A copy that meets itself around a
// cylinder meets the one that's a lap away here.
pub spec fn ink_stays_apart(motif: [List<u8>], layout: Layout) -> Bool {
  opaque
  every one: Slot {
    every other: Slot {
      every spot: Spot { not meet(one, other, spot, motif, layout) }
    }
  }
}

// Some other copy's ink lands on this pixel of the first copy.
pub spec fn first_copy_meets(x: Int, y: Int, motif: [List<u8>], layout: Layout) -> Bool {
  spot = Spot { x: layout.across.start + x, y: layout.down.start + y }
  any other: Slot { meet(Slot { column: 0, row: 0 }, other, spot, motif, layout) }
}

pub spec fn is_printed(color: Int, spot: Spot, motif: [List<u8>], layout: Layout) -> Bool {
  opaque
  color != layout.ground and any slot: Slot { printed_by(slot, spot, motif, layout) == color }
}

// The color of the ink that's at a spot, or else the ground's.
pub spec fn ink_at(spot: Spot, motif: [List<u8>], layout: Layout) -> u8 {
  opaque

  claim if result == layout.ground {
    every color in 0..256 { not is_printed(color, spot, motif, layout) }
  } else {
    is_printed(result, spot, motif, layout)
  }

  color = range_list(0, 256).find_where(color => is_printed(color, spot, motif, layout))
    else return layout.ground
  u8(color)
}
