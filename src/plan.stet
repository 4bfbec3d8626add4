// Turns what the planner asks for into a layout that works: it closes, and no ink meets.
import ./arrangement { Arrangement }
import ./closing { Cylinder, Design, Spacing, SpacingRange }
import ./grid { Grid, Length }
import ./layout { Axis, Layout, Point, Position }
import ./stamps { Stamps }

pub data Request {
  arrangement: Arrangement,
  circumference: Length,
  spacing: SpacingRange,
  row_spacing: Spacing? = none,
  start_x: Position = 0,
  start_y: Position = 0,
  ground: u8 = 0,
}

pub type Refusal =
  | nothing_closes
  | ink_meets(widest: Spacing, pixel: Point)  // Some spacings close, but none of them works.
  | no_step_down(next_row_spacing: Int)
  | fractional_drop(next_row_spacing: Int)
  | unequal_spacings

// A quarter turn has the same spacing both ways, so a row spacing that's given settles both.
pub fn Request.spacings_to_try(self) -> SpacingRange {
  if @arrangement.style is :quarter_turn and @row_spacing is some(given) {
    SpacingRange { low: given, high: given }
  } else {
    @spacing
  }
}

fn Request.nests_rows(self) -> Bool { @row_spacing is some(given) and given < 0 }

// Returns the width and height of a copy's place. A copy that's turned onto its side needs a square
// one, so an oblong motif is set in that.
fn place_for(motif: Grid, arrangement: Arrangement) -> (Length, Length) {
  side = max(motif.width, motif.height)
  if arrangement.style is :quarter_turn { (side, side) } else { (motif.width, motif.height) }
}

pub fn design_for(motif: Grid, arrangement: Arrangement) -> Design {
  Design { arrangement, motif_width: place_for(motif, arrangement).0 }
}

spec fn is_allowed(spacing: Int, request: Request) -> Bool {
  request.spacing.low <= spacing <= request.spacing.high
    and if request.arrangement.style is :quarter_turn and request.row_spacing is some(given) {
      spacing == given
    }
}

spec fn works(spacing: Int, motif: Grid, request: Request) -> Bool {
  is_allowed(spacing, request)
    and design_for(motif, request.arrangement).closes(spacing, request.circumference)
}

spec fn is_tightest(spacing: Int, motif: Grid, request: Request) -> Bool {
  works(spacing, motif, request)
    and every tighter in 0..spacing { not works(tighter, motif, request) }
}

// With this gap between rows, each column drops by a whole number of pixels.
spec fn drops_evenly(height: Int, row_spacing: Int, request: Request) -> Bool {
  (height + row_spacing) % request.arrangement.drop.parts == 0
}

spec fn is_next_even_drop(row_spacing: Int, least: Int, height: Int, request: Request) -> Bool {
  row_spacing >= least
    and drops_evenly(height, row_spacing, request)
    and every gap in least..row_spacing { not drops_evenly(height, gap, request) }
}

// Uses the tightest spacing that works. The motif has to be padded to the layout's size.
pub fn choose_layout(motif: Grid, request: Request) -> Layout {
  spec is_turned = request.arrangement.style is :quarter_turn
  claim if succeeds {
    result.closes(request.circumference) and is_tightest(result.across.spacing, motif, request)
  }

  claim if succeeds {
    result.arrangement == request.arrangement
      and result.ground == request.ground
      and result.across.start == request.start_x
      and result.down.start == request.start_y
  }

  // A copy's place is the motif's size, or for a quarter turn, the least square that holds it.
  spec side = max(motif.width, motif.height)
  claim if succeeds {
    result.across.size == if is_turned { side } else { motif.width }
      and result.down.size == if is_turned { side } else { motif.height }
  }

  claim if succeeds {
    match request.row_spacing {
      some(given) => result.down.spacing == given
      none =>
        is_next_even_drop(result.down.spacing, result.across.spacing, result.down.size, request)
    }
  }

  // Each refusal has its reason, so any other request gets a layout.
  spec is_uneven =
    request.row_spacing is some(given) and not drops_evenly(motif.height, given, request)
  claim (fails Refusal.fractional_drop(_)) == is_uneven
  claim ((fails Refusal.nothing_closes) or (fails Refusal.unequal_spacings))
    == (not is_uneven and every spacing: Spacing { not works(spacing, motif, request) })

  claim (fails Refusal.unequal_spacings)
    == (is_turned and request.row_spacing is some(given) and not is_allowed(given, request))

  claim if fails Refusal.fractional_drop(next) {
    request.row_spacing is some(given)
      and next > given
      and is_next_even_drop(next, given, motif.height, request)
  }

  // A quarter turn is never refused if its row spacing would do as the spacing too.
  claim if is_turned and request.row_spacing is some(given) {
    succeeds
      == (request.spacing.low <= given <= request.spacing.high
        and design_for(motif, request.arrangement).closes(given, request.circumference))
  }

  layout_at(working_spacings(motif, request)[0], motif, request)
}

fn layout_at(spacing: Spacing, motif: Grid, request: Request) -> Layout {
  (width, height) = place_for(motif, request.arrangement)
  row_spacing = if request.arrangement.style is :quarter_turn {
    spacing
  } else {
    // Unless the planner says otherwise, rows are as far apart as columns, but don't nest.
    request.row_spacing else next_even_drop(height, max(spacing, 0), request)
  }

  Layout {
    arrangement: request.arrangement,
    across: Axis { size: width, spacing, start: request.start_x },
    down: Axis { size: height, spacing: row_spacing, start: request.start_y },
    ground: request.ground,
  }
}

// Lists the spacings that work, from the tightest. It fails if there are none.
pub fn working_spacings(motif: Grid, request: Request) -> List<Spacing> {
  check_row_spacing(motif, request)
  design = design_for(motif, request.arrangement)
  closing = design.closing_spacings(request.spacings_to_try(), request.circumference)
  widest = closing.last() else fail Refusal.nothing_closes
  check = InkCheck(motif, request)
  spacings = closing.filter(spacing => check.is_clear(spacing))
  if spacings.is_empty() {
    fail Refusal.ink_meets(widest, check.first_meeting(widest) else panic("its ink just met"))
  }

  spacings
}

// Returns the nearest smaller and larger cylinders around which some spacing works.
pub fn nearest_cylinders(motif: Grid, request: Request) -> (Cylinder?, Cylinder?) {
  design = design_for(motif, request.arrangement)
  (allowed, circumference) = (request.spacings_to_try(), request.circumference)
  check = InkCheck(motif, request)
  if check.rows_meet { return (none, none) }  // A search would go through the whole range.
  (
    design.nearest_smaller(allowed, circumference, spacing => check.is_clear(spacing)),
    design.nearest_larger(allowed, circumference, spacing => check.is_clear(spacing)),
  )
}

// Tells at which of a request's spacings no ink meets. That's the same around any cylinder.
type InkCheck {
  motif: read Grid,
  request: Request,
  stamps: Stamps?,          // There are none if nothing can nest.
  rows_meet: Bool = false,  // Ink meets within a column, and so at every spacing.
}

fn InkCheck.new(motif: Grid, request: Request) -> InkCheck {
  if request.spacings_to_try().low >= 0 and not request.nests_rows() {
    return InkCheck { motif, request, stamps: none }
  }

  (width, height) = place_for(motif, request.arrangement)
  stamps = Stamps(motif.padded(width, height, request.ground), request.arrangement.style)

  // At a spacing of a whole width, even a brick's shifted copies only reach their own column.
  rows_meet =
    request.nests_rows() and stamps.first_meeting(layout_at(width, motif, request)) is not none
  InkCheck { motif, request, stamps, rows_meet }
}

fn InkCheck.is_clear(self, spacing: Spacing) -> Bool {
  if @rows_meet { return false }
  (width, _) = place_for(@motif, @request.arrangement)
  spacing >= (if @request.nests_rows() { width } else { 0 }) or @first_meeting(spacing) is none
}

// The pixel is counted in the motif as it was supplied, and not in its square.
fn InkCheck.first_meeting(self, spacing: Spacing) -> Point? {
  stamps = @stamps else panic("a spacing that nests has stamps")
  padded = try stamps.first_meeting(layout_at(spacing, @motif, @request))
  Point {
    x: padded.x - (stamps.motif.width - @motif.width) / 2,
    y: padded.y - (stamps.motif.height - @motif.height) / 2,
  }
}

// Refuses a row spacing that no spacing could make work.
fn check_row_spacing(motif: Grid, request: Request) {
  given = request.row_spacing else return
  is_in_range = request.spacing.low <= given <= request.spacing.high
  if request.arrangement.style is :quarter_turn and not is_in_range {
    fail Refusal.unequal_spacings
  }

  (_, height) = place_for(motif, request.arrangement)
  next = next_even_drop(height, max(given, 1 - height), request)
  if height + given < 1 { fail Refusal.no_step_down(next) }
  if next != given { fail Refusal.fractional_drop(next) }
}

// Returns the first row spacing from `least` up that makes the drop a whole number of pixels.
fn next_even_drop(height: Length, least: Int, request: Request) -> Int {
  (height + least).round_up(request.arrangement.drop.parts) - height
}
