// Turns what the planner asks for into a layout that works: it closes, and no ink meets. The words
// that the claims use are defined in specs/plan.stet.
part specs/plan, proofs/plan

import ./arrangement { Arrangement }
import ./closing { Design, Nearest, Spacing, SpacingRange }
import ./clues { Clues, Verdict }
import ./grid { Grid, Length, max_length }
import ./layout { Axis, Layout, Point, Position }
import ./nesting { ink_stays_apart }
import ./stamps { Stamps }

pub data Request {
  arrangement: Arrangement,
  circumference: Length,
  spacing: SpacingRange,
  row_spacing: Spacing? = none,
  start_x: Position = 0,
  start_y: Position = 0,
  ground: u8 = 0,
}

pub type Refusal =
  | nothing_closes
  | ink_meets(widest: Spacing, pixel: Point)  // Some spacings close, but none of them works.
  | no_step_down(next_row_spacing: Int)
  | fractional_drop(next_row_spacing: Int)
  | unequal_spacings

// A quarter turn has the same spacing both ways, so a row spacing that's given settles both.
pub fn Request.spacings_to_try(self) -> SpacingRange {
  if @arrangement.style is :quarter_turn and @row_spacing is some(given) {
    SpacingRange { low: given, high: given }
  } else {
    @spacing
  }
}

fn Request.nests_rows(self) -> Bool { @row_spacing is some(given) and given < 0 }

// Uses the tightest spacing that works. The motif has to be padded to the layout's size.
pub fn choose_layout(motif: Grid, request: Request) -> Layout {
  spec circumference = request.circumference
  claim if succeeds {
    result.closes(circumference)
      and is_tightest(result.across.spacing, circumference, motif, request)
  }

  claim if succeeds {
    is_asked_for(result, motif, request) and ink_stays_apart(placed(motif, request), result)
  }

  // Each refusal has its reason, so any other request gets a layout.
  claim if fails Refusal(reason) { is_the_reason(reason, motif, request) }
  claim succeeds == has_a_layout(motif, request)

  layout_at(working_spacings(motif, request)[0], motif, request)
}

// Lists the spacings that work, from the tightest. It fails if there are none.
pub fn working_spacings(motif: Grid, request: Request) -> List<Spacing> {
  claim if succeeds {
    not has_bad_row_spacing(motif, request) and result.size > 0 and every spacing: Spacing {
      result.has(spacing) == works(spacing, request.circumference, motif, request)
    }
  }

  claim if succeeds {
    every later in 0..result.size {
      every i in 0..later { result[i] < result[later] }
    }
  }

  claim if fails Refusal(reason) { is_the_reason(reason, motif, request) }

  check_row_spacing(motif, request)
  design = design_for(motif, request.arrangement)
  closing = design.closing_spacings(request.spacings_to_try(), request.circumference)
  widest = closing.last() else fail Refusal.nothing_closes
  check = InkCheck(motif, request)
  spacings = closing.filter(spacing => check.judge(spacing, Clues {}) is :clear)
  if spacings.is_empty() {
    fail Refusal.ink_meets(widest, check.first_meeting(widest) else panic("its ink just met"))
  }

  spacings
}

// Returns the nearest smaller and larger cylinders around which some spacing works. The request's
// row spacing has to be one that isn't refused.
pub fn nearest_cylinders(motif: Grid, request: Request) -> Nearest {
  require request.spacing.low <= request.spacings_to_try().low <= request.spacing.high
  spec wanted = request.circumference
  claim if result.smaller is some(found) {
    found.circumference < wanted and is_tightest(found.spacing, found.circumference, motif, request)
  }

  claim if result.larger is some(found) {
    found.circumference > wanted and is_tightest(found.spacing, found.circumference, motif, request)
  }

  claim every spacing: Spacing {
    every other: Length {
      if other < wanted and works(spacing, other, motif, request) {
        result.smaller is some(found) and other <= found.circumference
      }
    }
  }

  claim every spacing: Spacing {
    every other: Length {
      if other > wanted and works(spacing, other, motif, request) {
        result.larger is some(found) and other >= found.circumference
      }
    }
  }

  design = design_for(motif, request.arrangement)
  (allowed, circumference) = (request.spacings_to_try(), request.circumference)
  check = InkCheck(motif, request)

  // The searches would go through the whole range, and find nothing.
  if check.rows_meet { return Nearest { smaller: none, larger: none } }
  spec blocked = blocked_spacings(motif, request)
  Nearest {
    smaller: design.nearest_smaller(
      allowed,
      circumference,
      (spacing, clues) => check.judge(spacing, clues),
      proof_only(blocked),
    ),
    larger: design.nearest_larger(
      allowed,
      circumference,
      (spacing, clues) => check.judge(spacing, clues),
      proof_only(blocked),
    ),
  }
}

// Returns the width and height of a copy's place. A copy that's turned onto its side needs a square
// one, so an oblong motif is set in that.
fn place_for(motif: Grid, arrangement: Arrangement) -> (Length, Length) {
  side = max(motif.width, motif.height)
  if arrangement.style is :quarter_turn { (side, side) } else { (motif.width, motif.height) }
}

pub fn design_for(motif: Grid, arrangement: Arrangement) -> Design {
  Design { arrangement, motif_width: place_for(motif, arrangement).0 }
}

fn layout_at(spacing: Spacing, motif: Grid, request: Request) -> Layout {
  claim result.across.spacing == spacing and is_asked_for(result, motif, request)
  claim every other: Layout {
    if other.across.spacing == spacing and is_asked_for(other, motif, request) { other == result }
  }

  (width, height) = place_for(motif, request.arrangement)
  row_spacing = if request.arrangement.style is :quarter_turn {
    spacing
  } else {
    // Unless the planner says otherwise, rows are as far apart as columns, but don't nest.
    request.row_spacing else next_even_drop(height, max(spacing, 0), request)
  }

  Layout {
    arrangement: request.arrangement,
    across: Axis { size: width, spacing, start: request.start_x },
    down: Axis { size: height, spacing: row_spacing, start: request.start_y },
    ground: request.ground,
  }
}

// Refuses a row spacing that no spacing could make work.
fn check_row_spacing(motif: Grid, request: Request) {
  given = request.row_spacing else return
  is_in_range = request.spacing.low <= given <= request.spacing.high
  if request.arrangement.style is :quarter_turn and not is_in_range {
    fail Refusal.unequal_spacings
  }

  (_, height) = place_for(motif, request.arrangement)
  next = next_even_drop(height, max(given, 1 - height), request)
  if height + given < 1 { fail Refusal.no_step_down(next) }
  if next != given { fail Refusal.fractional_drop(next) }
}

// Returns the first row spacing from `least` up that makes the drop a whole number of pixels.
fn next_even_drop(height: Length, least: Int, request: Request) -> Int {
  (height + least).round_up(request.arrangement.drop.parts) - height
}

// Tells at which of a request's spacings no ink meets. That's the same around any cylinder.
type InkCheck {
  motif: read Grid,
  request: Request,
  stamps: Stamps?,          // There are none if nothing can nest.
  rows_meet: Bool = false,  // Ink meets within a column, and so at every spacing.
}
  claim if @stamps is some(stamps) {
    stamps.motif.width == place_width(@motif, @request)
      and stamps.motif.rows() == placed(@motif, @request)
      and stamps.style == @request.arrangement.style
  }
  claim is_decided(@rows_meet, @motif, @request)

fn InkCheck.new(motif: Grid, request: Request) -> InkCheck {
  claim result.motif == motif and result.request == request

  proof spaced_layouts_keep_ink_apart(motif, request)
  if request.spacings_to_try().low >= 0 and not request.nests_rows() {
    return InkCheck { motif, request, stamps: none }
  }

  (width, height) = place_for(motif, request.arrangement)
  stamps = Stamps(motif.padded(width, height, request.ground), request.arrangement.style)

  // At a spacing of a whole width, even a brick's shifted copies only reach their own column.
  rows_meet =
    request.nests_rows() and stamps.first_meeting(layout_at(width, motif, request)) is not none
  proof if request.nests_rows() {
    a_whole_width_decides(layout_at(width, motif, request), motif, request)
  }

  InkCheck { motif, request, stamps, rows_meet }
}

// A spacing is clear if no ink meets. The clues only say where to look first.
fn InkCheck.judge(self, spacing: Spacing, clues: Clues) -> Verdict {
  claim if has_repeat(spacing, @motif, @request) {
    (result is :clear) == keeps_ink_apart(spacing, @motif, @request)
  }

  if @rows_meet { return :blocked(clues) }
  (width, _) = place_for(@motif, @request.arrangement)
  if spacing >= (if @request.nests_rows() { width } else { 0 }) { return :clear }
  stamps = @stamps else panic("a spacing that nests has stamps")
  match stamps.meeting_row(layout_at(spacing, @motif, @request), clues) {
    some(row) => :blocked(clues.with_row(row))
    none => :clear
  }
}

// The pixel is counted in the motif as it was supplied, and not in its square.
fn InkCheck.first_meeting(self, spacing: Spacing) -> Point? {
  claim (result is none) == keeps_ink_apart(spacing, @motif, @request)

  stamps = @stamps else panic("a spacing that nests has stamps")
  padded = try stamps.first_meeting(layout_at(spacing, @motif, @request))
  Point {
    x: padded.x - (stamps.motif.width - @motif.width) / 2,
    y: padded.y - (stamps.motif.height - @motif.height) / 2,
  }
}
