// Each ink is printed by its own cylinder, whose screen is a picture of where that ink goes.

// What one of build's files shows of the pattern.
pub type View = cloth | screen(ink: u8)

const black: u8 = 0
const white: u8 = 255

// What this view shows where the cloth has this color.
pub spec fn View.shade(self, color: u8) -> u8 {
  match self {
    :cloth => color
    :screen(ink) => if color == ink { 0 } else { 255 }
  }
}

pub spec fn View.shown(self, row: [u8]) -> [u8] { row.map(color => @shade(color)) }

// Turns a row of the cloth into this view's.
pub simd fn View.convert(self, edit row: [u8]) {
  claim row == @shown(old row)

  :screen(ink) = self else return
  for edit color in row {
    color = if color == ink { black } else { white }
  }
}

// What follows a path's last slash.
pub fn own_name(path: Str) -> Str { path.cut_last('/').1 else path }

// Puts the ink before the last dot of the cloth's own name, or else at its end.
pub fn path_for(cloth: Str, ink: u8) -> Text {
  name = own_name(cloth)
  at = cloth.size - name.size + name.cut_last('.').0.size
  "{cloth[..at]}-{ink}{cloth[at..]}"
}
