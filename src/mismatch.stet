// Recovery's check that a motif and a layout rebuild the artwork.
import parallel
import ./bands
import ./grid { Grid }
import ./layout { Layout, Point, repeats_downward }
import ./pattern { color_at, shows_pattern }
import ./tiles { Tiles }

spec fn differs_at(point: Point, artwork: Grid, motif: Grid, layout: Layout) -> Bool {
  0 <= point.x < artwork.width
    and 0 <= point.y < artwork.height
    and artwork.rows()[point.y][point.x] != color_at(motif, layout, point.x, point.y)
}

// Rebuilds the artwork, and returns the first pixel that comes out differently.
pub fn first_mismatch(motif: Grid, layout: Layout, artwork: Grid) -> Point? {
  require motif.width == layout.across.size, motif.height == layout.down.size, not layout.nests()
  claim match result {
    some(point) => differs_at(point, artwork, motif, layout)
    none => shows_pattern(artwork, artwork.height, motif, layout)
  }

  tiles = Tiles(motif, layout)
  first_rows = artwork.first_rows()

  // This is `bands.first_found` written out, since each band's proof rests on those above it.
  band_height = bands.height_for(artwork.width)
  var first: Size = 0
  while first < artwork.height {
    // The earlier rounds' rows are all right.
    invariant shows_pattern(artwork, first, motif, layout)

    results = parallel.filled_by(bands.round_size(first, band_height, artwork.height), band => {
      top = first + band * band_height
      first_mismatch_in(tiles, artwork, first_rows, top, min(top + band_height, artwork.height))
    })

    for band, found in results {
      invariant shows_pattern(artwork, first + band * band_height, motif, layout)

      if found is not none { return found }
    }

    first += results.size * band_height
  }

  none
}

// Looks at the rows from `top` to just before `end`, and relies on those above being right.
fn first_mismatch_in(
  tiles: Tiles,
  artwork: Grid,
  first_rows: [u32],
  top: Size,
  end: Size,
) -> Point? {
  spec is_right_above =
    shows_pattern(artwork, top, tiles.motif, tiles.layout) and artwork.has_lines_at(first_rows)
  claim match result {
    some(point) => differs_at(point, artwork, tiles.motif, tiles.layout)
    none => if is_right_above { shows_pattern(artwork, end, tiles.motif, tiles.layout) }
  }

  var built = List.filled(artwork.width, u8(0)), row = List.filled(artwork.width, u8(0))
  var unrotated = tiles.blank_repeat()
  for y in top..end {
    // The rows above are right, which is why one of them can stand for this one.
    invariant if is_right_above { shows_pattern(artwork, y, tiles.motif, tiles.layout) }

    // An earlier row stands for this one if they're the same, both in the artwork and as drawn.
    id = artwork.line_ids[y]
    if artwork.line_ids.get(y - tiles.layout.repeat_height()) == id {
      spec above = y - tiles.layout.repeat_height()
      prove every x in 0..artwork.width {
        color_at(tiles.motif, tiles.layout, x, y) == color_at(tiles.motif, tiles.layout, x, above)
      } by {
        repeats_downward(tiles.layout, x, y)
      }

      continue
    }

    if first_rows[id] < y and tiles.draws_alike(y, first_rows[id]) { continue }

    tiles.fill_row(y, edit unrotated, edit built)
    artwork.line(id).unpack(0, edit row)
    if built != row { return Point { x: built.common_prefix(row).size, y } }
  }

  none
}
