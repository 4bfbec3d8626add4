// Where ink met at the last few spacings, which is where it's likeliest to meet at the next. Clues
// only set the order of a search, and never its answer.

// The motif's rows, the latest first. A halftone's dots fit between each other at some spacings and
// not at the next, so it takes several.
pub data Clues { rows: List<Size> = [] }

// What a search learns of one spacing. If its ink meets, these are the clues to try the next with.
pub type Verdict = clear | blocked(Clues)

const max_clues = 16

// How many rows a meeting may move from one spacing to the next, and count as the same.
pub const drift = 4

// The row takes the place of any clue that's as good as the same, or else of the oldest.
pub fn Clues.with_row(self, row: Size) -> Clues {
  var rows = @rows.filter(other => (other - row).abs() > drift)
  rows.insert(0, row)
  rows.truncate(max_clues)
  Clues { rows }
}

expect Clues { rows: [50, 7, 90] }.with_row(9) == Clues { rows: [9, 50, 90] }
