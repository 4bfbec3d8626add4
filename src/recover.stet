// Recovers the motif and its layout from finished artwork.
import ./fitting
import ./grid { Grid, Length, max_length }
import ./layout { Layout }
import ./mismatch
import ./pattern { shows_pattern }
import ./periods
import ./symmetry { Finder }
import ./trim

// A cylinder's artwork goes once around it. A swatch was cut out anywhere, and has no join.
pub type ArtworkKind = cylinder | swatch

pub data Recovery {
  motif: Grid,
  layout: Layout,
  // The width of a pattern that plainly repeats across a cylinder, but breaks at its join.
  broken_period: Length? = none,
}

pub fn Recovery.rebuilds(self, artwork: Grid) -> Bool {
  claim @motif.width == @layout.across.size and @motif.height == @layout.down.size
  claim result == shows_pattern(artwork, artwork.height, @motif, @layout)

  mismatch.first_mismatch(@motif, @layout, artwork) is none
}

// The artwork's top and bottom may be cut anywhere.
pub fn recover(artwork: Grid, kind: ArtworkKind = :cylinder) -> Recovery {
  claim result.motif.width == result.layout.across.size
    and result.motif.height == result.layout.down.size
  claim shows_pattern(artwork, artwork.height, result.motif, result.layout)
  claim if kind is :cylinder { result.layout.closes(artwork.width) }

  row_period = periods.row_period(artwork)
  column_period = periods.column_period(artwork)
  widths = match kind {
    :cylinder => [periods.whole_period(artwork.width, column_period)].list()
    :swatch => swatch_periods(artwork.width, column_period)
  }

  var best: Recovery? = none
  for width in widths {
    for height in likely_periods(artwork.height, row_period) {
      if (width, height) == (artwork.width, artwork.height) {
        improve(edit best, artwork)  // A window would be a copy.
      } else {
        improve(edit best, artwork.window(0, 0, width, height))
      }
    }
  }

  var found = best else panic("a repeat is always a straight layout of itself")
  if kind is :cylinder {
    if not found.layout.closes(artwork.width) { panic("the recovered layout doesn't close") }
    is_broken = 2 * column_period < artwork.width and artwork.width % column_period != 0
    if is_broken { found.broken_period = column_period }
  }

  if not found.rebuilds(artwork) { panic("the recovered motif doesn't rebuild the artwork") }
  found
}

// The least period can be an accident, as when one repeat has plain ground at both of its ends. It
// would hide that repeat's symmetries, so whole repeats are tried too.
fn likely_periods(length: Length, least_period: Length) -> List<Length> {
  whole = periods.whole_period(length, least_period)
  if whole == least_period { [whole] } else { [least_period, whole] }
}

// A swatch is rebuilt on a cylinder of whole repeats, so that has to be one that build accepts.
fn swatch_periods(width: Length, least_period: Length) -> List<Length> {
  claim result.size > 0 and every period in result { width.round_up(period) <= max_length }

  likely_periods(width, least_period).filter(period => width.round_up(period) <= max_length)
}

// Replaces `best` if this repeat has a better layout.
fn improve(edit best: Recovery?, repeat: Grid) {
  var finder = Finder(repeat)
  for arrangement in fitting.arrangements_for(repeat.width, repeat.height) {
    area_per_copy = repeat.width * repeat.height / arrangement.copies()
    if best is some(found) and found.layout.area_per_copy() < area_per_copy { return }

    // Checking a layout takes longer than trimming it, so only one that would win is checked.
    candidates = fitting.likely_layouts(repeat, arrangement, edit finder)
      .map(untrimmed => (untrimmed, trim.trimmed(repeat, untrimmed)))
    for (untrimmed, layout) in candidates.sorted_by(((_, trimmed)) => rank(trimmed)) {
      if best is some(found) and rank(found.layout) <= rank(layout) { break }
      if fitting.fills(repeat, untrimmed) {
        best = Recovery { motif: fitting.cut_motif(repeat, layout), layout }
      }
    }
  }
}

// Lower is better: the least cloth for each copy, then the smallest motif, the one that starts
// nearest the top left, and the squarest.
fn rank(layout: Layout) -> (Int, Int, Int, Int) {
  (across, down) = (layout.across, layout.down)
  (
    layout.area_per_copy(),
    across.size * down.size,
    across.start + down.start,
    across.size + down.size,
  )
}
