// Lemmas about copies that nest.
part of nesting

// If ink stays apart, the cloth shows all of each copy's.
pub proof fn ink_shows(slot: Slot, spot: Spot, motif: [List<u8>], layout: Layout) {
  require ink_stays_apart(motif, layout), has_ink(slot, spot, motif, layout)
  claim ink_at(spot, motif, layout) == printed_by(slot, spot, motif, layout)

  prove is_printed(printed_by(slot, spot, motif, layout), spot, motif, layout)
  prove every other: Slot { not meet(slot, other, spot, motif, layout) }
}

// A copy that's whole repeats along prints the same, that much further along.
pub proof fn copies_come_round(
  slot: Slot,
  spot: Spot,
  repeats: Int,
  motif: [List<u8>],
  layout: Layout,
) {
  spec moved = Slot { ..slot, column: slot.column + repeats * layout.arrangement.columns() }
  spec along = Spot { ..spot, x: spot.x + repeats * layout.repeat_width() }
  claim printed_by(moved, along, motif, layout) == printed_by(slot, spot, motif, layout)
}

pub proof fn ink_comes_round(spot: Spot, repeats: Int, motif: [List<u8>], layout: Layout) {
  spec along = Spot { ..spot, x: spot.x + repeats * layout.repeat_width() }
  claim ink_at(along, motif, layout) == ink_at(spot, motif, layout)

  prove every color in 0..256 {
    is_printed(color, along, motif, layout) == is_printed(color, spot, motif, layout)
  } by {
    colors_come_round(color, spot, repeats, motif, layout)
    colors_come_round(color, along, -repeats, motif, layout)
  }
}

proof fn colors_come_round(
  color: Int,
  spot: Spot,
  repeats: Int,
  motif: [List<u8>],
  layout: Layout,
) {
  spec along = Spot { ..spot, x: spot.x + repeats * layout.repeat_width() }
  claim if is_printed(color, spot, motif, layout) { is_printed(color, along, motif, layout) }

  prove every slot: Slot {
    if color != layout.ground and printed_by(slot, spot, motif, layout) == color {
      is_printed(color, along, motif, layout)
    }
  } by {
    copies_come_round(slot, spot, repeats, motif, layout)
  }
}

// Copies that don't nest can't meet.
pub proof fn spaced_copies_stay_apart(motif: [List<u8>], layout: Layout) {
  require not layout.nests()
  claim ink_stays_apart(motif, layout)

  prove every one: Slot {
    every other: Slot {
      every spot: Spot { not meet(one, other, spot, motif, layout) }
    }
  } by {
    if meet(one, other, spot, motif, layout) {
      prove layout.copy_source(one, spot) is not none
        and layout.copy_source(other, spot) is not none
      if layout.arrangement.style is :brick {
        prove one.row == other.row
        prove one.column == other.column
      } else {
        prove one.column == other.column
        prove one.row == other.row
      }
    }
  }
}

// At a spacing of a whole width, ink can only meet within a column, where spacing makes no
// difference.
pub proof fn wide_copies_stay_apart(motif: [List<u8>], layout: Layout, wide: Layout) {
  require wide.arrangement == layout.arrangement,
    wide.down == layout.down,
    wide.ground == layout.ground
  require wide.across.size == layout.across.size, wide.across.spacing >= wide.across.size
  require ink_stays_apart(motif, layout)
  claim ink_stays_apart(motif, wide)

  prove every one: Slot {
    every other: Slot {
      every spot: Spot { not meet(one, other, spot, motif, wide) }
    }
  } by {
    if meet(one, other, spot, motif, wide) {
      prove wide.copy_source(one, spot) is not none and wide.copy_source(other, spot) is not none
      prove one.column == other.column
      prove wide.corner(one).x == wide.corner(other).x
      prove layout.corner(one).x == layout.corner(other).x
      moved = Spot { ..spot, x: spot.x - wide.corner(one).x + layout.corner(one).x }
      prove layout.copy_source(one, moved) == wide.copy_source(one, spot)
      prove layout.copy_source(other, moved) == wide.copy_source(other, spot)
      prove meet(one, other, moved, motif, layout)
    }
  }
}

pub proof fn the_first_copy_decides(motif: [List<u8>], layout: Layout) {
  require every y in 0..layout.down.size {
    every x in 0..layout.across.size { not first_copy_meets(x, y, motif, layout) }
  }

  claim ink_stays_apart(motif, layout)

  prove every one: Slot {
    every other: Slot {
      every spot: Spot { not meet(one, other, spot, motif, layout) }
    }
  } by {
    if meet(one, other, spot, motif, layout) {
      meets_in_the_first_copy(one, other, spot, motif, layout)
    }
  }
}

// Every copy is surrounded in the same way, so a pixel that meets ink in any does in the first.
pub proof fn meets_in_the_first_copy(
  one: Slot,
  other: Slot,
  spot: Spot,
  motif: [List<u8>],
  layout: Layout,
) {
  require meet(one, other, spot, motif, layout)
  claim layout.copy_source(one, spot) is some(pixel)
    and first_copy_meets(pixel.x, pixel.y, motif, layout)

  prove layout.copy_source(one, spot) is not none and layout.copy_source(other, spot) is not none

  if layout.copy_source(one, spot) is some(pixel) {
    first = Slot { column: 0, row: 0 }
    there = Spot { x: layout.across.start + pixel.x, y: layout.down.start + pixel.y }
    seen = seen_from(one, other, layout)
    neighbors_look_alike(one, other, spot, pixel, layout)
    prove layout.copy_source(first, there) == pixel
    prove meet(first, seen, there, motif, layout)
  }
}

// Where `other` goes when the pattern is moved and turned so that `one` becomes the first copy.
spec fn seen_from(one: Slot, other: Slot, layout: Layout) -> Slot {
  pose = layout.slot_pose(one)
  (numerator, parts) = (layout.arrangement.drop.numerator, layout.arrangement.drop.parts)
  (columns, rows) = (other.column - one.column, other.row - one.row)
  right = if pose.reverses_x { -columns } else { columns }
  down = if pose.reverses_y { -rows } else { rows }
  if pose.transposes { return Slot { column: down, row: right } }
  if layout.arrangement.style is :brick {
    return Slot { column: right - Int(one.row.floor_mod(2) > other.row.floor_mod(2)), row: down }
  }

  // Drops that add up to a whole row move a column's copies on by one.
  drops = other.column.floor_mod(parts) - one.column.floor_mod(parts)
  is_behind = (if pose.reverses_y { -drops } else { drops }) < 0
  Slot { column: right, row: if is_behind { down - numerator } else { down } }
}

proof fn neighbors_look_alike(one: Slot, other: Slot, spot: Spot, pixel: Point, layout: Layout) {
  require one != other, layout.copy_source(one, spot) == pixel

  spec seen = seen_from(one, other, layout)
  spec there = Spot { x: layout.across.start + pixel.x, y: layout.down.start + pixel.y }
  claim seen != Slot { column: 0, row: 0 }
  claim layout.copy_source(seen, there) == layout.copy_source(other, spot)

  corners_turn_together(one, other, layout)
  prove layout.copy_source(seen, there) == layout.copy_source(other, spot) by {
    cases layout.arrangement.style
    cases one.column.floor_mod(2)
    cases one.row.floor_mod(2)
  }
}

// From the first copy, the other is as far as it was from `one`, turned back by `one`'s pose.
proof fn corners_turn_together(one: Slot, other: Slot, layout: Layout) {
  spec pose = layout.slot_pose(one)
  spec x = layout.corner(other).x - layout.corner(one).x
  spec y = layout.corner(other).y - layout.corner(one).y
  spec right = if pose.reverses_x { -x } else { x }
  spec down = if pose.reverses_y { -y } else { y }
  spec seen = layout.corner(seen_from(one, other, layout))
  claim seen.x == layout.across.start + if pose.transposes { down } else { right }
  claim seen.y == layout.down.start + if pose.transposes { right } else { down }

  drops_add_up(one.column, other.column, layout)
  drops_add_up(other.column, one.column, layout)
  prove seen.x == layout.across.start + if pose.transposes { down } else { right } by {
    cases layout.arrangement.style
    cases one.column.floor_mod(2)
    cases one.row.floor_mod(2)
  }

  (slot, drop, step) = (seen_from(one, other, layout), layout.arrangement.drop, layout.down.step())
  (a, b) = (one.column.floor_mod(drop.parts), other.column.floor_mod(drop.parts))
  prove y == layout.column_start(b) - layout.column_start(a) + (other.row - one.row) * step

  // With no drop only the rows count. With one, a copy that's upside down sees it the other way.
  if drop.parts == 1 {
    prove y == (other.row - one.row) * step and seen.y == layout.down.start + slot.row * step
    if pose.transposes {
      prove x == (other.column - one.column) * step
      prove slot.row * step == right
    } else {
      prove slot.row * step == down
    }
  } else if pose.reverses_y {
    prove slot.column == one.column - other.column and not pose.transposes
    prove slot.row == one.row - other.row - if a < b { drop.numerator } else { 0 }
    prove slot.row * step
      == (one.row - other.row) * step - if a < b { drop.numerator * step } else { 0 }
    prove seen.y == layout.down.start - y
  } else {
    prove slot.column.floor_mod(drop.parts) == (other.column - one.column).floor_mod(drop.parts)
      and not pose.transposes
    prove slot.row == other.row - one.row - if b < a { drop.numerator } else { 0 }
    prove slot.row * step
      == (other.row - one.row) * step - if b < a { drop.numerator * step } else { 0 }
    prove seen.y == layout.down.start + y
  }
}

// The drop from one column to another is that from the first column to one as far along.
proof fn drops_add_up(from: Int, to: Int, layout: Layout) {
  spec drop = layout.arrangement.drop
  spec a = from.floor_mod(drop.parts)
  spec b = to.floor_mod(drop.parts)
  claim layout.column_start((to - from).floor_mod(drop.parts)) - layout.down.start
    == layout.column_start(b)
      - layout.column_start(a)
      + if b < a { drop.numerator * layout.down.step() } else { 0 }

  prove (to - from).floor_mod(drop.parts) == if b < a { b - a + drop.parts } else { b - a }
  prove layout.down.step() == drop.parts * (layout.down.step() / drop.parts)
}
