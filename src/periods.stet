// Finds where a sequence repeats itself, in linear time.
import ./grid { Grid, Length }

// Returns the least shift at which a grid's rows match themselves. The last repeat may be cut
// short.
pub fn row_period(artwork: Grid) -> Length {
  borders = border_sizes(artwork.height, (a, b) => artwork.row(a) == artwork.row(b))
  artwork.height - borders[artwork.height - 1]
}

// Returns the least period that fills `length` with whole repeats, given the least period of all.
// By Fine and Wilf's theorem, any shorter than `length` would be a multiple of that one.
pub fn whole_period(length: Length, least_period: Length) -> Length {
  if length % least_period == 0 { least_period } else { length }
}

// This is Knuth, Morris and Pratt's table. For each item, it has the size of the longest run that
// ends there and also begins the sequence, apart from the whole. `same` compares two items.
fn border_sizes(count: Size, same: fn(Int, Int) -> Bool) -> List<u32> {
  var borders = List.filled(count, u32(0))
  for end in 1..count {
    var matched = borders[end - 1]
    loop {
      if same(end, matched) {
        matched += 1
        break
      }

      if matched == 0 { break }
      matched = borders[matched - 1]
    }

    borders[end] = matched
  }

  borders
}
