// Shares rows out among the cores, in bands.
import parallel
import ./grid { Length }

// A band has enough pixels to be worth a thread, and fills cache lines when it's transposed.
pub fn height_for(width: Length) -> Length { max(64, (1 << 16) / width) }

// Returns what `search` finds in the first band that has anything. It's given the band's first row,
// and the one after its last. Most searches end at once, so each round takes more bands.
pub fn first_found<T: Plain>(
  width: Length,
  height: Length,
  search: pure fn(Size, Size) -> T?,
) -> T? {
  step = height_for(width)
  var first: Size = 0, count = 1
  while first < height {
    results = parallel.filled_by(min(count, (height - first).ceil_div(step)), index => {
      top = first + index * step
      search(top, min(top + step, height))
    })

    for found in results {
      if found is not none { return found }
    }

    first += count * step
    count = min(8 * count, 256)
  }

  none
}

test "the first row that's wanted is found, in any round" {
  wanted = each(0, 63, 64, 575, 576, 4671, 4672, 29_999, 30_000)
  found = first_found(5000, 30_000, (top, end) => {
    if end > wanted { Size.of(max(top, wanted)) } else { none }
  })

  expect found == if wanted < 30_000 { Size.of(wanted) } else { none }
}
