// A plain version of src/trim.stet, which counts the ground around a recovered motif as spacing.
import ./fitting { cut_motif }
import ../grid { Length }
import ./bitmap { Bitmap }
import ../layout { Axis, Layout }

// `layout` has to fill the repeat, with no spacing in a direction where no copy runs backward.
pub fn trimmed(repeat: Bitmap, layout: Layout) -> Layout {
  // Dropped columns are still straight, but their rows aren't, so the columns' gap has to be
  // settled first. With bricks it's the other way around.
  result = match layout.arrangement.style {
    :straight | :mirror | :mirror_rows | :mirror_both | :half_turn =>
      trim_rows(repeat, trim_columns(repeat, layout))
    :brick => trim_columns(repeat, trim_rows(repeat, layout))
    :quarter_turn => trim_square(repeat, layout)
  }

  if has_gaps(result) { result } else { Layout { ..result, ground: 0 } }
}

fn has_gaps(layout: Layout) -> Bool { layout.across.spacing > 0 or layout.down.spacing > 0 }

fn trim_columns(repeat: Bitmap, layout: Layout) -> Layout {
  columns = plain_rows(cut_motif(repeat, layout).transposed(), layout)
  gap = widest_gap(columns, layout.arrangement.style.reverses_x()) else return layout
  Layout { ..layout, across: gap.taken_from(layout.across, repeat.width), ground: gap.color }
}

fn trim_rows(repeat: Bitmap, layout: Layout) -> Layout {
  rows = plain_rows(cut_motif(repeat, layout), layout)
  gap = widest_gap(rows, layout.arrangement.style.reverses_y()) else return layout
  Layout { ..layout, down: gap.taken_from(layout.down, repeat.height), ground: gap.color }
}

// The motif has to stay square, so it loses the same border on all four sides.
fn trim_square(repeat: Bitmap, layout: Layout) -> Layout {
  motif = cut_motif(repeat, layout)
  beside = margins(plain_rows(motif.transposed(), layout)) else return layout
  above = margins(plain_rows(motif, layout)) else return layout
  gap = if beside.size < above.size { beside } else { above }
  Layout {
    ..layout,
    across: gap.taken_from(layout.across, repeat.width),
    down: gap.taken_from(layout.down, repeat.height),
    ground: gap.color,
  }
}

// Returns the color of each row that could be ground, which once there's a gap is only its color.
fn plain_rows(motif: Bitmap, layout: Layout) -> List<u8?> {
  List.filled_by(motif.height, y => {
    color = try motif.plain_color(y)
    if color == layout.ground or not has_gaps(layout) { color } else { none }
  })
}

// A run of plain lines, which may wrap around. The motif begins again at the line `end`.
data Gap { color: u8, size: Int, end: Int }

fn Gap.taken_from(self, axis: Axis, period: Length) -> Axis {
  Axis {
    size: axis.size - @size,
    spacing: axis.spacing + @size,
    start: (axis.start + @end) % period,
  }
}

// If some copies run backward, moving the motif's center would move them the other way.
fn widest_gap(lines: [u8?], keeps_center: Bool) -> Gap? {
  if keeps_center { margins(lines) } else { longest_run(lines) }
}

// The same number of lines from each end. At least one line is left.
fn margins(lines: [u8?]) -> Gap? {
  color = try lines[0]
  var depth = 0
  while 2 * (depth + 1) < lines.size
      and lines[depth] == color
      and lines[lines.size - 1 - depth] == color {
    depth += 1
  }

  if depth == 0 { none } else { Gap { color, size: 2 * depth, end: depth } }
}

// Of equal runs, this takes the one that moves the motif least. At least one line is left.
fn longest_run(lines: [u8?]) -> Gap? {
  var longest: Gap? = none, size = 0
  for end in 1..2 * lines.size {
    line = lines[(end - 1) % lines.size]
    size = if end > 1 and line == lines[(end - 2) % lines.size] { size + 1 } else { 1 }

    // The first lap only measures the run that wraps around.
    if end >= lines.size and line is some(color) and (longest?.size else 0) < size < lines.size {
      longest = Gap { color, size, end: end - lines.size }
    }
  }

  longest
}
