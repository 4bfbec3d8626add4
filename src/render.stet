// Builds the pattern a row at a time, so that a cylinder never has to fit in memory.
import ./grid { Grid, max_length }
import ./layout { Layout, Position }
import ./nesting { ink_stays_apart }
import ./pattern { color_at }
import ./stamps { Stamps }
import ./tiles { Tiles }

// Copies are stamped if they nest, and otherwise tiled, which takes some scratch space.
type Painter = stamps(Stamps) | tiles(Tiles, scratch: List<u8>)

pub type Renderer { pub readonly layout: Layout, pub readonly motif: read Grid, painter: Painter }
  claim @motif.width == @layout.across.size and @motif.height == @layout.down.size
  claim match @painter {
    :stamps(stamps) => @layout.nests()
      and stamps.motif == @motif
      and stamps.fit(@layout)
      and ink_stays_apart(@motif.rows(), @layout)
    :tiles(tiles, scratch) =>
      tiles.motif == @motif and tiles.layout == @layout and tiles.has_blank_gaps(scratch)
  }

pub fn Renderer.new(motif: Grid, layout: Layout) -> Renderer {
  require motif.width == layout.across.size, motif.height == layout.down.size
  proved require if layout.nests() { ink_stays_apart(motif.rows(), layout) }
  claim result.motif == motif and result.layout == layout

  painter: Painter = if layout.nests() {
    :stamps(Stamps(motif, layout.arrangement.style))
  } else {
    tiles = Tiles(motif, layout)
    scratch = tiles.blank_repeat()
    :tiles(tiles, scratch)
  }

  Renderer { layout, motif, painter }
}

// Fills `out` with row y of the pattern, starting at the join. It has to hold at least one repeat.
pub fn Renderer.fill_row(edit self, y: Position, edit out: [u8]) {
  require @layout.repeat_width() <= out.size <= max_length
  claim every x, color in out { color == color_at(@motif, @layout, x, y) }

  match edit @painter {
    :stamps(stamps) => stamps.fill_row(@layout, y, edit out)
    :tiles(tiles, scratch) => tiles.fill_row(y, edit scratch, edit out)
  }
}
