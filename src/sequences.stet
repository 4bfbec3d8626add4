// Words for claims about bytes that repeat.

// `count` copies of `unit`, end to end.
pub spec fn copies(unit: [u8], count: Int) -> [u8] {
  claim result.size == unit.size * max(count, 0)

  if count <= 0 { [] } else { copies(unit, count - 1) + unit }
}

// The first `size` bytes of `unit` over and over.
pub spec fn cycled(unit: [u8], size: Int) -> [u8] {
  require unit.size > 0

  range_list(0, size).map(at => unit[at % unit.size])
}

pub proof fn copies_cycle(unit: [u8], count: Int) {
  require unit.size > 0, count >= 0
  claim copies(unit, count) == cycled(unit, unit.size * count)

  if count > 0 { copies_cycle(unit, count - 1) }
}

// Going round a few copies is the same as going round one.
pub proof fn cycling_copies(unit: [u8], few: Int, count: Int) {
  require unit.size > 0, few > 0, count >= 0
  claim cycled(copies(unit, few), unit.size * count) == copies(unit, count)

  copies_cycle(unit, few)
  copies_cycle(unit, count)
  prove every at in 0..unit.size * count { at % (unit.size * few) % unit.size == at % unit.size }
}
