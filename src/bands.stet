// Shares rows out among the cores, in bands.
import parallel
import ./grid { Length }

// A band has enough pixels to be worth a thread, and fills cache lines when it's transposed.
pub fn height_for(width: Length) -> Length { max(64, (1 << 16) / width) }

// Returns what `search` finds in the first band that has anything. It's given the band's first row,
// and the one after its last.
pub fn first_found<T: Plain>(
  width: Length,
  height: Length,
  search: pure fn(Size, Size) -> T?,
) -> T? {
  band_height = height_for(width)
  var first: Size = 0
  while first < height {
    count = round_size(first, band_height, height)
    results = parallel.filled_by(count, index => {
      top = first + index * band_height
      search(top, min(top + band_height, height))
    })

    for found in results {
      if found is not none { return found }
    }

    first += count * band_height
  }

  none
}

// Returns how many bands to search at once, from the row `first` down. Most searches end at once,
// so each round takes more.
pub fn round_size(first: Size, band_height: Length, height: Length) -> Size {
  require first < height
  claim result > 0 and first + (result - 1) * band_height < height

  min(min(1 + 7 * (first / band_height), 256), (height - first).ceil_div(band_height))
}

test "the first row that's wanted is found, in any round" {
  wanted = each(0, 63, 64, 575, 576, 4671, 4672, 29_999, 30_000)
  found = first_found(5000, 30_000, (top, end) => {
    if end > wanted { Size.of(max(top, wanted)) } else { none }
  })

  expect found == if wanted < 30_000 { Size.of(wanted) } else { none }
}
