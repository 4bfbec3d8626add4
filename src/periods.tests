// Every sequence of two colors, up to this size, is tried.
const longest = 9

fn binary_sequences() -> List<List<u8>> {
  var sequences = List<List<u8>>()
  for size in 1..=longest {
    for bits in 0..1 << size {
      sequences.push(List.filled_by(size, i => u8((bits >> i) & 1)))
    }
  }

  sequences
}

fn least_shift(size: Int, matches: fn(Int) -> Bool) -> Int {
  for shift in 1..size {
    if matches(shift) { return shift }
  }

  size
}

test "the periods are the least that trying every shift finds" {
  for items in binary_sequences() {
    size = items.size
    period = row_period(Grid(1, size, items))
    expect period == least_shift(size, shift => items[shift..] == items[..size - shift])
    expect column_period(Grid(size, 1, items)) == period

    // Hashes that all collide only make the search longer.
    expect least_true_period(Grid(size, 1, items), List.filled(size, u32(0))) == period
    expect whole_period(size, period)
      == least_shift(size, shift => items[shift..].list() + items[..shift].list() == items)
  }
}

test "the reflections are those that trying every one finds" {
  sequences = binary_sequences()
  for ring in sequences {
    size = ring.size
    images = if size <= 6 { sequences.filter(items => items.size == size) } else { [ring] }
    for image in images {
      expected = List
        .filled_by(size, sum => sum)
        .filter(sum => size.all_below(i => ring[i] == image[(sum - i).floor_mod(size)]))
      expect reflections(ring, image) == expected
    }
  }
}
