// Lemmas about the spacings whose ink needn't be looked at.
part of plan

// Ink never rules out a spacing unless something nests.
proof fn spaced_layouts_keep_ink_apart(motif: Grid, request: Request) {
  spec is_spaced = request.arrangement.style is :quarter_turn or not request.nests_rows()
  claim every spacing in 0..=max_length {
    if is_spaced { keeps_ink_apart(spacing, motif, request) }
  }

  prove every layout: Layout {
    if is_spaced and layout.across.spacing >= 0 and is_asked_for(layout, motif, request) {
      ink_stays_apart(placed(motif, request), layout)
    }
  } by {
    nesting.spaced_copies_stay_apart(placed(motif, request), layout)
  }
}

// So `choose_layout` never refuses a quarter turn whose row spacing would do as the spacing too.
pub proof fn a_quarter_turn_takes_its_row_spacing(motif: Grid, request: Request) {
  claim if request.arrangement.style is :quarter_turn and request.row_spacing is some(given) {
    has_a_layout(motif, request)
      == (request.spacing.low <= given <= request.spacing.high
        and design_for(motif, request.arrangement).closes(given, request.circumference)
        and (given >= 0 or keeps_ink_apart(given, motif, request)))
  }

  spaced_layouts_keep_ink_apart(motif, request)
}

// If ink meets at a spacing of a whole width, it does at any. If not, it doesn't at any wider one.
proof fn a_whole_width_decides(wide: Layout, motif: Grid, request: Request) {
  spec rows = placed(motif, request)

  require request.nests_rows(),
    is_asked_for(wide, motif, request),
    wide.across.spacing == wide.across.size

  claim is_decided(not ink_stays_apart(rows, wide), motif, request)

  if request.arrangement.style is :quarter_turn {
    nesting.spaced_copies_stay_apart(rows, wide)
    spaced_layouts_keep_ink_apart(motif, request)
  } else if ink_stays_apart(rows, wide) {
    prove every layout: Layout {
      if layout.across.spacing >= wide.across.size and is_asked_for(layout, motif, request) {
        ink_stays_apart(rows, layout)
      }
    } by {
      nesting.wide_copies_stay_apart(rows, wide, layout)
    }
  } else {
    prove every spacing: Spacing {
      if has_repeat(spacing, motif, request) { not keeps_ink_apart(spacing, motif, request) }
    } by {
      layout = Layout { ..wide, across: Axis { ..wide.across, spacing } }
      prove is_asked_for(layout, motif, request)
      if ink_stays_apart(rows, layout) { nesting.wide_copies_stay_apart(rows, layout, wide) }
    }
  }
}

spec fn has_repeat(spacing: Spacing, motif: Grid, request: Request) -> Bool {
  design_for(motif, request.arrangement).repeat_width(spacing) is not none
}

spec fn is_decided(rows_meet: Bool, motif: Grid, request: Request) -> Bool {
  every spacing: Spacing {
    if rows_meet {
      if has_repeat(spacing, motif, request) { not keeps_ink_apart(spacing, motif, request) }
    } else if spacing >= if request.nests_rows() { place_width(motif, request) } else { 0 } {
      keeps_ink_apart(spacing, motif, request)
    }
  }
}
