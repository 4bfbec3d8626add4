// Finds where a sequence repeats or mirrors itself, in linear time.
import ./bands
import ./grid { Grid, Length }
import ./kernels { scrambled }

// Returns the least shift at which a grid's rows match themselves. The last repeat may be cut
// short.
pub fn row_period(artwork: Grid) -> Length {
  borders = border_sizes(artwork.height, (a, b) => artwork.line_ids[a] == artwork.line_ids[b])
  artwork.height - borders[artwork.height - 1]
}

// The same for its columns. Any period of theirs is one of their hashes too, so those are tried on
// the pixels, from the least. The first is nearly always right.
pub fn column_period(artwork: Grid) -> Length {
  salts = List.filled_by(artwork.line_count(), id => scrambled(scrambled(u32(id + 1))))
  least_true_period(artwork, artwork.column_hashes(salts))
}

fn least_true_period(artwork: Grid, hashes: [u32]) -> Length {
  borders = border_sizes(artwork.width, (a, b) => hashes[a] == hashes[b])
  var border = borders[artwork.width - 1]
  while border > 0 and not repeats_across(artwork, artwork.width - border) {
    border = borders[border - 1]
  }

  artwork.width - border
}

fn repeats_across(artwork: Grid, period: Length) -> Bool {
  broken_line = bands.first_found<Int>(artwork.width, artwork.line_count(), (first, end) => {
    var row = List.filled(artwork.width, u8(0))
    for id in first..end {
      artwork.line(id).unpack(0, edit row)
      if row[period..] != row[..row.size - period] { return id }
    }

    none
  })

  broken_line is none
}

// Returns the least period that fills `length` with whole repeats, given the least period of all.
// By Fine and Wilf's theorem, any shorter than `length` would be a multiple of that one.
pub fn whole_period(length: Length, least_period: Length) -> Length {
  if length % least_period == 0 { least_period } else { length }
}

// Returns the ways in which one ring of items is the mirror image of another. Each is given by what
// the positions of any two matching items add up to, modulo the rings' size.
pub fn reflections<T: Equal + Copy>(ring: [T], image: [T]) -> List<Int> {
  require ring.size == image.size

  // Search for the ring in two backward laps of its image.
  size = ring.size
  borders = border_sizes(size, (a, b) => ring[a] == ring[b])
  var sums = List<Int>(), matched = 0
  for position in reverse 1..2 * size {
    item = image[if position < size { position } else { position - size }]
    while matched > 0 and ring[matched] != item { matched = borders[matched - 1] }
    if ring[matched] == item { matched += 1 }
    if matched == size {
      sums.push(position - 1)
      matched = borders[size - 1]
    }
  }

  sums.reverse()
  sums
}

// This is Knuth, Morris and Pratt's table. For each item, it has the size of the longest run that
// ends there and also begins the sequence, apart from the whole. `same` compares two items.
fn border_sizes(count: Size, same: fn(Int, Int) -> Bool) -> List<u32> {
  var borders = List.filled(count, u32(0))
  for end in 1..count {
    var matched = borders[end - 1]
    loop {
      if same(end, matched) {
        matched += 1
        break
      }

      if matched == 0 { break }
      matched = borders[matched - 1]
    }

    borders[end] = matched
  }

  borders
}
