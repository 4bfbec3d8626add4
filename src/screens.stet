// Each ink is printed by its own cylinder, whose screen is a picture of where that ink goes.
import ./grid { Grid }
import ./layout { Layout, Position }
import ./pattern { color_at }
import ./sequences { copies }

// What one of build's files shows of the pattern.
pub type View = cloth | screen(ink: u8)

const black: u8 = 0
const white: u8 = 255

// What this view shows where the cloth has this color.
pub spec fn View.shade(self, color: u8) -> u8 {
  match self {
    :cloth => color
    :screen(ink) => if color == ink { 0 } else { 255 }
  }
}

pub spec fn View.shown(self, row: [u8]) -> [u8] {
  opaque

  claim result.size == row.size and every x in 0..row.size { result[x] == @shade(row[x]) }

  row.map(color => @shade(color))
}

pub proof fn showing_copies(view: View, unit: [u8], count: Int) {
  claim view.shown(copies(unit, count)) == copies(view.shown(unit), count)

  if count > 0 { showing_copies(view, unit, count - 1) }
}

// Turns a row of the cloth into this view's.
pub simd fn View.convert(self, edit row: [u8]) {
  claim row == @shown(old row)

  :screen(ink) = self else return
  for edit color in row {
    color = if color == ink { black } else { white }
  }
}

// Printed together, the screens of a motif's inks give its cloth. None is black where the cloth
// shows the ground, and any other pixel is black on the screen of its own color alone.
pub proof fn print_the_cloth(motif: Grid, padded: Grid, layout: Layout, x: Position, y: Position) {
  spec color = color_at(padded, layout, x, y)

  require padded.rows() == motif.centered(layout.across.size, layout.down.size, layout.ground)

  claim if motif.inks(layout.ground) returns inks {
    inks.filter(ink => View.screen(ink).shade(color) == 0)
      == if color == layout.ground { [] } else { [color] }
  }

  pattern.shows_the_motifs_colors(padded, layout, x, y)
  prove if padded.has_color(color) and color != layout.ground { motif.has_color(color) }
}

// What follows a path's last slash.
pub fn own_name(path: Str) -> Str { path.cut_last('/').1 else path }

// Puts the ink before the last dot of the cloth's own name, or else at its end.
pub fn path_for(cloth: Str, ink: u8) -> Text {
  name = own_name(cloth)
  at = cloth.size - name.size + name.cut_last('.').0.size
  "{cloth[..at]}-{ink}{cloth[at..]}"
}
