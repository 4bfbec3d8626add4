// The ways to arrange copies of a motif. Copies stand in columns around the cylinder and in rows
// along it, and both are counted from 0.
import ./grid { Length }

// How one copy stands. It's made by transposing the motif, and then reversing its axes.
pub table Pose     | transposes: Bool | reverses_x: Bool | reverses_y: Bool {
  upright          | false            | false            | false
  mirrored         | false            | true             | false
  flipped          | false            | false            | true
  half_turned      | false            | true             | true
  clockwise        | true             | true             | false
  counterclockwise | true             | false            | true
}

// A style has the poses of a block of two by two copies, row by row, and says how many of that
// block's columns and rows it takes to repeat.
pub table Style | columns: Length | rows: Length | poses: [Pose; 4] {
  straight      | 1               | 1            | [:upright, :upright, :upright, :upright]
  brick         | 1               | 2            | [:upright, :upright, :upright, :upright]
  mirror        | 2               | 1            | [:upright, :mirrored, :upright, :mirrored]
  mirror_rows   | 1               | 2            | [:upright, :upright, :flipped, :flipped]
  mirror_both   | 2               | 2            | [:upright, :mirrored, :flipped, :half_turned]
  half_turn     | 2               | 1            | [:upright, :half_turned, :upright, :half_turned]
  quarter_turn  | 2               | 2            | [:upright, :clockwise, :counterclockwise, :half_turned]
}

// Returns true if some copies are turned onto their sides.
pub fn Style.transposes(self) -> Bool { @poses.any(pose => pose.transposes) }

// Returns true if some copies run backward in that direction.
pub fn Style.reverses_x(self) -> Bool { @poses.any(pose => pose.reverses_x) }
pub fn Style.reverses_y(self) -> Bool { @poses.any(pose => pose.reverses_y) }

// Each column starts `numerator / parts` of a step lower than the one before it.
pub data Drop { numerator: Int, parts: Length } where 0 <= numerator < parts

const no_drop = Drop { numerator: 0, parts: 1 }
const half = Drop { numerator: 1, parts: 2 }

pub data Arrangement { style: Style, drop: Drop = no_drop }
  where drop.parts == 1 or style is :straight or (drop.parts == 2 and style is :mirror | :half_turn)

// The arrangements that have names, simplest first.
pub const catalog: List<(Text, Arrangement)> = [
  ("straight", Arrangement { style: :straight }),
  ("half-drop", Arrangement { style: :straight, drop: half }),
  ("third-drop", Arrangement { style: :straight, drop: Drop { numerator: 1, parts: 3 } }),
  ("quarter-drop", Arrangement { style: :straight, drop: Drop { numerator: 1, parts: 4 } }),
  ("brick", Arrangement { style: :brick }),
  ("mirror", Arrangement { style: :mirror }),
  ("mirror-rows", Arrangement { style: :mirror_rows }),
  ("half-turn", Arrangement { style: :half_turn }),
  ("half-drop-mirror", Arrangement { style: :mirror, drop: half }),
  ("half-drop-turn", Arrangement { style: :half_turn, drop: half }),
  ("mirror-both", Arrangement { style: :mirror_both }),
  ("quarter-turn", Arrangement { style: :quarter_turn }),
]

// The number of columns after which both the poses and the drop come round again.
pub fn Arrangement.columns(self) -> Length { max(@style.columns, @drop.parts) }

// The number of copies in one repeat.
pub fn Arrangement.copies(self) -> Int { @columns() * @style.rows }

pub fn Arrangement.pose(self, column: Int, row: Int) -> Pose {
  @style.poses[2 * row.floor_mod(2) + column.floor_mod(2)]
}

pub Arrangement is Shown {
  fn text(self) -> Text {
    for (name, named) in catalog {
      if named == self { return name }
    }

    "{@drop.numerator}/{@drop.parts}-drop"
  }
}

pub Arrangement is FromText {
  misfit = "must be a name such as half-drop, mirror or quarter-turn"

  fn read(text: Str) -> Arrangement? {
    for (name, named) in catalog {
      if name == text { return named }
    }

    Arrangement { style: :straight, drop: try parse_drop(try text.strip_suffix("-drop")) }
  }
}

// Reads a fraction such as 2/5, and puts it in its lowest terms.
fn parse_drop(text: Str) -> Drop? {
  (above, below) = text.cut('/')
  numerator = try above.parse_digits(10)
  parts = try (try below).parse_digits(10)
  if not 0 < numerator < parts { return none }
  common = numerator.gcd(parts)
  Drop { numerator: numerator / common, parts: try Length.of(parts / common) }
}
