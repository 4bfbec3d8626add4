// Turns what the planner asks for into a layout that closes.
import ./arrangement { Arrangement }
import ./closing { Design, Spacing, SpacingRange }
import ./grid { Grid, Length }
import ./layout { Axis, Layout, Position }

pub data Request {
  arrangement: Arrangement,
  circumference: Length,
  spacing: SpacingRange,
  row_spacing: Spacing? = none,
  start_x: Position = 0,
  start_y: Position = 0,
  ground: u8 = 0,
}

pub type Refusal =
  | nothing_closes
  | fractional_drop(next_row_spacing: Int)
  | unequal_spacings(spacing: Spacing)

// A copy that's turned onto its side needs a square place, so an oblong motif is set in one.
pub fn design_for(motif: Grid, arrangement: Arrangement) -> Design {
  is_turned = arrangement.style is :quarter_turn
  Design {
    arrangement,
    motif_width: if is_turned { max(motif.width, motif.height) } else { motif.width },
  }
}

// Uses the tightest spacing that closes. The motif has to be padded to the layout's size.
pub fn choose_layout(motif: Grid, request: Request) -> Layout {
  claim if succeeds {
    result.closes(request.circumference)
      and request.spacing.low <= result.across.spacing <= request.spacing.high
      and result.across.size >= motif.width
      and result.down.size >= motif.height
  }

  claim (fails Refusal.nothing_closes)
    == every spacing in request.spacing.low..=request.spacing.high {
      not design_for(motif, request.arrangement).closes(spacing, request.circumference)
    }

  design = design_for(motif, request.arrangement)
  spacings = design.closing_spacings(request.spacing, request.circumference)
  spacing = spacings.first() else fail Refusal.nothing_closes
  across = Axis { size: design.motif_width, spacing, start: request.start_x }
  down = if request.arrangement.style is :quarter_turn {
    if (request.row_spacing else spacing) != spacing { fail Refusal.unequal_spacings(spacing) }
    Axis { ..across, start: request.start_y }
  } else {
    row_spacing = choose_row_spacing(motif.height, spacing, request)
    Axis { size: motif.height, spacing: row_spacing, start: request.start_y }
  }

  Layout { arrangement: request.arrangement, across, down, ground: request.ground }
}

// Unless the planner says otherwise, rows are as far apart as columns, or as little further as
// makes the drop a whole number of pixels.
fn choose_row_spacing(height: Length, spacing: Spacing, request: Request) -> Spacing {
  wanted = request.row_spacing else spacing
  exact = (height + wanted).round_up(request.arrangement.drop.parts) - height
  if request.row_spacing is not none and exact != wanted { fail Refusal.fractional_drop(exact) }
  exact
}
