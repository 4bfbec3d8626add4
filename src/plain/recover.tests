// A plain version of src/recover.stet, which recovers the motif and its layout from artwork.
import ./fitting
import ../grid { Length }
import ./bitmap { Bitmap }
import ../layout { Layout }
import ./periods
import ./render
import ./symmetry { Finder }
import ./trim

// A cylinder's artwork goes once around it. A swatch was cut out anywhere, and has no join.
pub type ArtworkKind = cylinder | swatch

pub data Recovery {
  motif: Bitmap,
  layout: Layout,
  // The width of a pattern that plainly repeats across a cylinder, but breaks at its join.
  broken_period: Length? = none,
}

pub fn Recovery.rebuilds(self, artwork: Bitmap) -> Bool {
  render.first_mismatch(@motif, @layout, artwork) is none
}

// The artwork's top and bottom may be cut anywhere.
pub fn recover(artwork: Bitmap, kind: ArtworkKind = :cylinder) -> Recovery {
  claim result.rebuilds(artwork)
  claim if kind is :cylinder { result.layout.closes(artwork.width) }

  row_period = periods.row_period(artwork)
  column_period = periods.row_period(artwork.window(0, 0, artwork.width, row_period).transposed())
  widths = match kind {
    :cylinder => [periods.whole_period(artwork.width, column_period)].list()
    :swatch => likely_periods(artwork.width, column_period)
  }

  var best: Recovery? = none
  for width in widths {
    for height in likely_periods(artwork.height, row_period) {
      improve(edit best, artwork.window(0, 0, width, height))
    }
  }

  var found = best else panic("a repeat is always a straight layout of itself")
  if kind is :cylinder {
    if not found.layout.closes(artwork.width) { panic("the recovered layout doesn't close") }
    is_broken = 2 * column_period < artwork.width and artwork.width % column_period != 0
    if is_broken { found.broken_period = column_period }
  }

  if not found.rebuilds(artwork) { panic("the recovered motif doesn't rebuild the artwork") }
  found
}

// The least period can be an accident, as when one repeat has plain ground at both of its ends. It
// would hide that repeat's symmetries, so whole repeats are tried too.
fn likely_periods(length: Length, least_period: Length) -> List<Length> {
  whole = periods.whole_period(length, least_period)
  if whole == least_period { [whole] } else { [least_period, whole] }
}

// Replaces `best` if this repeat has a better layout.
fn improve(edit best: Recovery?, repeat: Bitmap) {
  var finder = Finder(repeat)
  for arrangement in fitting.arrangements_for(repeat.width, repeat.height) {
    area_per_copy = repeat.pixels.size / arrangement.copies()
    if best is some(found) and found.layout.area_per_copy() < area_per_copy { return }

    for untrimmed in fitting.layouts(repeat, arrangement, edit finder) {
      layout = trim.trimmed(repeat, untrimmed)
      if best is some(found) and rank(found.layout) <= rank(layout) { continue }
      best = Recovery { motif: fitting.cut_motif(repeat, layout), layout }
    }
  }
}

// Lower is better: the least cloth for each copy, then the smallest motif, the one that starts
// nearest the top left, and the squarest.
fn rank(layout: Layout) -> (Int, Int, Int, Int) {
  (across, down) = (layout.across, layout.down)
  (
    layout.area_per_copy(),
    across.size * down.size,
    across.start + down.start,
    across.size + down.size,
  )
}
