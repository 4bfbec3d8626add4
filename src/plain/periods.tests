// A plain version of src/periods.stet, which finds where a sequence repeats or mirrors itself.
import ../grid { Length }
import ./bitmap { Bitmap }

// Returns the least shift at which a grid's rows match themselves. The last repeat may be cut
// short.
pub fn row_period(artwork: Bitmap) -> Length {
  borders = border_sizes(artwork.height, (a, b) => artwork.row(a) == artwork.row(b))
  artwork.height - borders[artwork.height - 1]
}

// Returns the least period that fills `length` with whole repeats, given the least period of all.
// By Fine and Wilf's theorem, any shorter than `length` would be a multiple of that one.
pub fn whole_period(length: Length, least_period: Length) -> Length {
  if length % least_period == 0 { least_period } else { length }
}

// Returns the ways in which one ring of items is the mirror image of another. Each is given by what
// the positions of any two matching items add up to, modulo the rings' size.
pub fn reflections<T: Equal + Copy>(ring: [T], image: [T]) -> List<Int> {
  require ring.size == image.size

  // Search for the ring in two backward laps of its image. The none between them matches nothing,
  // so it keeps a match from growing longer than the ring.
  size = ring.size
  var items = List<T?>()
  for item in ring { items.push(item) }
  items.push(none)
  for item in reverse image { items.push(item) }
  for item in reverse image[1..] { items.push(item) }

  borders = border_sizes(items.size, (a, b) => items[a] == items[b])
  var sums = List<Int>()
  for sum in 0..size {
    if borders[items.size - 1 - sum] == size { sums.push(sum) }
  }

  sums
}

// This is Knuth, Morris and Pratt's table. For each item, it has the size of the longest run that
// ends there and also begins the sequence, apart from the whole. `same` compares two items.
fn border_sizes(count: Size, same: fn(Int, Int) -> Bool) -> List<u32> {
  var borders = List.filled(count, u32(0))
  for end in 1..count {
    var matched = borders[end - 1]
    loop {
      if same(end, matched) {
        matched += 1
        break
      }

      if matched == 0 { break }
      matched = borders[matched - 1]
    }

    borders[end] = matched
  }

  borders
}
