// Turns what the planner asks for into a layout that closes.
import ./arrangement { Arrangement }
import ./closing { Design, Spacing, SpacingRange }
import ./grid { Grid, Length }
import ./layout { Axis, Layout, Position }

pub data Request {
  arrangement: Arrangement,
  circumference: Length,
  spacing: SpacingRange,
  row_spacing: Spacing? = none,
  start_x: Position = 0,
  start_y: Position = 0,
  ground: u8 = 0,
}

pub type Refusal = nothing_closes | fractional_drop(next_row_spacing: Int) | unequal_spacings

// A quarter turn has the same spacing both ways, so a row spacing that's given settles both.
pub fn Request.spacings_to_try(self) -> SpacingRange {
  if @arrangement.style is :quarter_turn and @row_spacing is some(given) {
    SpacingRange { low: given, high: given }
  } else {
    @spacing
  }
}

// A copy that's turned onto its side needs a square place, so an oblong motif is set in one.
pub fn design_for(motif: Grid, arrangement: Arrangement) -> Design {
  is_turned = arrangement.style is :quarter_turn
  Design {
    arrangement,
    motif_width: if is_turned { max(motif.width, motif.height) } else { motif.width },
  }
}

spec fn is_allowed(spacing: Int, request: Request) -> Bool {
  request.spacing.low <= spacing <= request.spacing.high
    and if request.arrangement.style is :quarter_turn and request.row_spacing is some(given) {
      spacing == given
    }
}

spec fn works(spacing: Int, motif: Grid, request: Request) -> Bool {
  is_allowed(spacing, request)
    and design_for(motif, request.arrangement).closes(spacing, request.circumference)
}

spec fn is_tightest(spacing: Int, motif: Grid, request: Request) -> Bool {
  works(spacing, motif, request)
    and every tighter in 0..spacing { not works(tighter, motif, request) }
}

// With this gap between rows, each column drops by a whole number of pixels.
spec fn drops_evenly(height: Int, row_spacing: Int, request: Request) -> Bool {
  (height + row_spacing) % request.arrangement.drop.parts == 0
}

spec fn is_next_even_drop(row_spacing: Int, least: Int, height: Int, request: Request) -> Bool {
  row_spacing >= least
    and drops_evenly(height, row_spacing, request)
    and every gap in least..row_spacing { not drops_evenly(height, gap, request) }
}

// Uses the tightest spacing that closes. The motif has to be padded to the layout's size.
pub fn choose_layout(motif: Grid, request: Request) -> Layout {
  spec is_turned = request.arrangement.style is :quarter_turn
  claim if succeeds {
    result.closes(request.circumference) and is_tightest(result.across.spacing, motif, request)
  }

  claim if succeeds {
    result.arrangement == request.arrangement
      and result.ground == request.ground
      and result.across.start == request.start_x
      and result.down.start == request.start_y
  }

  // A copy's place is the motif's size, or for a quarter turn, the least square that holds it.
  spec side = max(motif.width, motif.height)
  claim if succeeds {
    result.across.size == if is_turned { side } else { motif.width }
      and result.down.size == if is_turned { side } else { motif.height }
  }

  claim if succeeds {
    match request.row_spacing {
      some(given) => result.down.spacing == given
      none =>
        is_next_even_drop(result.down.spacing, result.across.spacing, result.down.size, request)
    }
  }

  // Each refusal has its reason, so any other request gets a layout.
  spec is_uneven =
    request.row_spacing is some(given) and not drops_evenly(motif.height, given, request)
  claim (fails Refusal.fractional_drop(_)) == is_uneven
  claim ((fails Refusal.nothing_closes) or (fails Refusal.unequal_spacings))
    == (not is_uneven and every spacing: Spacing { not works(spacing, motif, request) })

  claim (fails Refusal.unequal_spacings)
    == (is_turned and request.row_spacing is some(given) and not is_allowed(given, request))

  claim if fails Refusal.fractional_drop(next) {
    request.row_spacing is some(given)
      and next > given
      and is_next_even_drop(next, given, motif.height, request)
  }

  // A quarter turn is never refused if its row spacing would do as the spacing too.
  claim if is_turned and request.row_spacing is some(given) {
    succeeds
      == (request.spacing.low <= given <= request.spacing.high
        and design_for(motif, request.arrangement).closes(given, request.circumference))
  }

  spacing = working_spacings(motif, request)[0]
  design = design_for(motif, request.arrangement)
  across = Axis { size: design.motif_width, spacing, start: request.start_x }
  down = if request.arrangement.style is :quarter_turn {
    Axis { ..across, start: request.start_y }
  } else {
    // Unless the planner says otherwise, rows are as far apart as columns, or a little further.
    row_spacing = request.row_spacing else next_even_drop(motif.height, spacing, request)
    Axis { size: motif.height, spacing: row_spacing, start: request.start_y }
  }

  Layout { arrangement: request.arrangement, across, down, ground: request.ground }
}

// Lists the spacings that work, from the tightest. It fails if there are none.
pub fn working_spacings(motif: Grid, request: Request) -> List<Spacing> {
  check_row_spacing(motif, request)
  design = design_for(motif, request.arrangement)
  spacings = design.closing_spacings(request.spacings_to_try(), request.circumference)
  if spacings.is_empty() { fail Refusal.nothing_closes }
  spacings
}

// Refuses a row spacing that no spacing could make work.
fn check_row_spacing(motif: Grid, request: Request) {
  given = request.row_spacing else return
  is_in_range = request.spacing.low <= given <= request.spacing.high
  if request.arrangement.style is :quarter_turn and not is_in_range {
    fail Refusal.unequal_spacings
  }

  next = next_even_drop(motif.height, given, request)
  if next != given { fail Refusal.fractional_drop(next) }
}

// Returns the first row spacing from `least` up that makes the drop a whole number of pixels.
fn next_even_drop(height: Length, least: Int, request: Request) -> Int {
  (height + least).round_up(request.arrangement.drop.parts) - height
}
