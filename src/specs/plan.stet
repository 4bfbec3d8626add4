// What a request asks for, in words for claims. These are written from the rules, and are kept
// apart from the code in plan.stet however alike they look, so that one slip can't change both.
part of plan

spec fn is_allowed(spacing: Int, request: Request) -> Bool {
  request.spacing.low <= spacing <= request.spacing.high
    and if request.arrangement.style is :quarter_turn and request.row_spacing is some(given) {
      spacing == given
    }
}

// A copy's place is the motif's size, or for a quarter turn, the least square that holds it.
spec fn place_height(motif: Grid, request: Request) -> Int {
  if request.arrangement.style is :quarter_turn {
    max(motif.width, motif.height)
  } else {
    motif.height
  }
}

spec fn place_width(motif: Grid, request: Request) -> Int {
  if request.arrangement.style is :quarter_turn {
    max(motif.width, motif.height)
  } else {
    motif.width
  }
}

spec fn placed(motif: Grid, request: Request) -> [List<u8>] {
  motif.centered(place_width(motif, request), place_height(motif, request), request.ground)
}

// This is the layout that the request asks for, at the spacing that it has.
spec fn is_asked_for(layout: Layout, motif: Grid, request: Request) -> Bool {
  (across, down) = (layout.across, layout.down)
  layout.arrangement == request.arrangement
    and layout.ground == request.ground
    and across.start == request.start_x
    and down.start == request.start_y
    and across.size == place_width(motif, request)
    and down.size == place_height(motif, request)
    and if request.arrangement.style is :quarter_turn {
      down.spacing == across.spacing
    } else if request.row_spacing is some(given) {
      down.spacing == given
    } else {
      is_next_even_drop(down.spacing, max(across.spacing, 0), down.size, request)
    }
}

spec fn keeps_ink_apart(spacing: Int, motif: Grid, request: Request) -> Bool {
  opaque
  every layout: Layout {
    if layout.across.spacing == spacing and is_asked_for(layout, motif, request) {
      ink_stays_apart(placed(motif, request), layout)
    }
  }
}

spec fn blocked_spacings(motif: Grid, request: Request) -> [Int] {
  opaque

  claim every spacing: Spacing {
    result.has(spacing) != keeps_ink_apart(spacing, motif, request)
  }

  all = range_list(-max_length, max_length + 1)
  prove every spacing: Spacing { all[spacing + max_length] == spacing and all.has(spacing) }
  all.filter(spacing => not keeps_ink_apart(spacing, motif, request))
}

spec fn closes(spacing: Int, circumference: Length, motif: Grid, request: Request) -> Bool {
  is_allowed(spacing, request)
    and design_for(motif, request.arrangement).closes(spacing, circumference)
}

spec fn works(spacing: Int, circumference: Length, motif: Grid, request: Request) -> Bool {
  closes(spacing, circumference, motif, request) and keeps_ink_apart(spacing, motif, request)
}

spec fn is_tightest(spacing: Int, circumference: Length, motif: Grid, request: Request) -> Bool {
  works(spacing, circumference, motif, request)
    and every tighter in -max_length..spacing { not works(tighter, circumference, motif, request) }
}

spec fn has_bad_row_spacing(motif: Grid, request: Request) -> Bool {
  given = request.row_spacing else return false
  height = place_height(motif, request)
  height + given < 1
    or not drops_evenly(height, given, request)
    or (request.arrangement.style is :quarter_turn and not is_allowed(given, request))
}

spec fn has_a_layout(motif: Grid, request: Request) -> Bool {
  not has_bad_row_spacing(motif, request)
    and any spacing: Spacing { works(spacing, request.circumference, motif, request) }
}

// What each refusal tells the planner is true.
spec fn is_the_reason(refusal: Refusal, motif: Grid, request: Request) -> Bool {
  (circumference, height) = (request.circumference, place_height(motif, request))
  is_unequal = request.arrangement.style is :quarter_turn
    and request.row_spacing is some(given)
    and not is_allowed(given, request)
  match refusal {
    :unequal_spacings => is_unequal
    :no_step_down(next) => not is_unequal
      and request.row_spacing is some(given)
      and height + given < 1
      and is_next_even_drop(next, 1 - height, height, request)
    :fractional_drop(next) => request.row_spacing is some(given)
      and height + given >= 1
      and next > given
      and is_next_even_drop(next, given, height, request)
    :nothing_closes => not has_bad_row_spacing(motif, request)
      and every spacing: Spacing { not closes(spacing, circumference, motif, request) }
    :ink_meets(widest, _) => not has_bad_row_spacing(motif, request)
      and closes(widest, circumference, motif, request)
      and every spacing: Spacing {
        if closes(spacing, circumference, motif, request) {
          spacing <= widest and not keeps_ink_apart(spacing, motif, request)
        }
      }
  }
}

// With this gap between rows, each column drops by a whole number of pixels.
spec fn drops_evenly(height: Int, row_spacing: Int, request: Request) -> Bool {
  (height + row_spacing) % request.arrangement.drop.parts == 0
}

spec fn is_next_even_drop(row_spacing: Int, least: Int, height: Int, request: Request) -> Bool {
  row_spacing >= least
    and drops_evenly(height, row_spacing, request)
    and every gap in least..row_spacing { not drops_evenly(height, gap, request) }
}
