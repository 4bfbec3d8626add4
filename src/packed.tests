data Stripe { extra_width: u8, color: u8 }

fn striped(first: Stripe, rest: [Stripe]) -> List<u8> {
  var row = List.filled(1 + Int(first.extra_width), first.color)
  for stripe in rest { row.grow_by(1 + Int(stripe.extra_width), stripe.color) }
  row
}

fn packed_bytes(row: [u8]) -> List<u8> {
  var scratch = scratch_for(row.size)
  if pack(row, edit scratch) is some(size) { copy scratch[..size] } else { copy row }
}

fn column_hashes(line: Line) -> List<u32> {
  var total = ColumnHashes(line.width), part = ColumnHashes(line.width)
  total.add(line, 12_345)
  part.add(line, 678)
  total.merge(part)
  total.finish()
}

fn check_line(row: [u8], left: Size, count: Size) {
  bytes = packed_bytes(row)
  line = Line { bytes, width: row.size }
  var out = List.filled(count, u8(99))
  line.unpack(left, edit out)
  expect out == row[left..left + count]
  var scratch = scratch_for(row.size)
  for width in [max(1, count), row.size] {
    part = row.repeat(2)[left..left + width].list()
    size = line.pack_part(left, width, edit scratch)
    if line.has_runs() {
      expect (size.map(n => scratch[..n].list()) else part) == packed_bytes(part)
    }
  }

  expect row.size.all_below(x => line.at(x) == row[x])
  ground = row[left]
  expect line.next_ink(left, ground)
    == left + (row[left..].find_where(color => color != ground) else row.size - left)
  expect line.next_ink(left, ground ^ 1) == left and line.next_ink(row.size, ground) == row.size
  expect line.next_ground(0, ground) == row.find(ground)
  expect line.next_ground(left, ground ^ 1) == left + row[left..].find_or_end(ground ^ 1)
  expect line.signature() == kernels.signature(row)
  expect column_hashes(line) == column_hashes(Line { bytes: row, width: row.size })
  expect line.plain_color() == if row.all(color => color == row[0]) { row[0] } else { none }
}

test "a packed line answers as its pixels do" (
  first: Stripe,
  rest: List<Stripe>,
  start: u16,
  count: u16,
) {
  row = striped(first, rest)
  left = Int(start) % row.size
  check_line(row, left, Int(count) % (row.size - left + 1))
  check_line(row, 0, row.size)
}

test "a run may end anywhere in a block" {
  width = each(1, 7, 8, 63, 64, 65, 128, 129, 200)
  for x in 0..width {
    var row = List.filled(width, u8(3))
    row[x] = 4
    check_line(row, 0, width)
  }
}

test "a row is kept as runs only if they're long enough" {
  expect packed_bytes(List.filled_by(160, x => u8(x / 8))).size == 80
  expect packed_bytes(List.filled_by(160, x => u8((x + 1) / 8))).size == 160
  expect packed_bytes(List.filled_by(160, x => u8(x))).size == 160
}
