// The words in which results are reported to the planner.
import ./closing { Cylinder, Design, Spacing, SpacingRange }
import ./grid { Grid, Length }
import ./layout { Layout }
import ./plan { Refusal, Request }

// Each of `spacings` has to close.
pub fn spacing_table(design: Design, circumference: Length, spacings: [Spacing]) -> Text {
  var lines = "spacing  columns  repeat-width\n"
  for spacing in spacings {
    width = design.repeat_width(spacing) else panic("a spacing that closes has a repeat")
    columns = circumference / width * design.arrangement.columns()
    lines.add("{cell(spacing, 7)}  {cell(columns, 7)}  {cell(width, 12)}\n")
  }

  lines
}

fn cell(number: Int, width: Size) -> Text { "{number}".pad_start(width) }

pub fn nothing_closes(design: Design, allowed: SpacingRange, circumference: Length) -> Text {
  smaller = design.nearest_smaller(allowed, circumference)
  larger = design.nearest_larger(allowed, circumference)
  var lines = [
    "{design.arrangement} doesn't close around {circumference} pixels with spacing {allowed}",
    "nearest smaller circumference: {describe(smaller)}",
    "nearest larger circumference: {describe(larger)}",
  ].list()
  if allowed.low == allowed.high and design.repeat_width(allowed.low) is none {
    lines.push(
      "for a brick repeat, the motif's width and the spacing must add up to an even number"
    )
  }

  lines.join("\n")
}

fn describe(cylinder: Cylinder?) -> Text {
  found = cylinder else return "none"
  "{found.circumference}, with spacing {found.spacing}"
}

pub fn refusal(reason: Refusal, motif: Grid, request: Request) -> Text {
  match reason {
    :nothing_closes => {
      design = plan.design_for(motif, request.arrangement)
      nothing_closes(design, request.spacing, request.circumference)
    }
    :fractional_drop(next) =>
      "with that row spacing the drop isn't a whole number of pixels, but with {next} it is"
    :unequal_spacings(spacing) =>
      "a quarter turn needs its row spacing to equal its spacing, which is {spacing}"
  }
}

pub fn built(layout: Layout, circumference: Length, height: Length) -> Text {
  columns = circumference / layout.across.pitch()
  spacings = "spacing {layout.across.spacing}, row spacing {layout.down.spacing}"
  "{layout.arrangement}, {columns.with_noun("column")}, {spacings}, {circumference} x {height} pixels"
}

pub fn recovered(layout: Layout, artwork: Grid) -> Text {
  motif = "{layout.across.size} x {layout.down.size}"
  repeat = "{layout.repeat_width()} x {layout.repeat_height()}"
  options = build_options(layout, artwork.width, artwork.height)
  "{layout.arrangement}, motif {motif}, repeat {repeat}\nto rebuild: fabric build MOTIF {options}"
}

// Leaves out the options whose defaults are right.
fn build_options(layout: Layout, circumference: Int, height: Length) -> Text {
  var options = "-c {circumference} --height {height} -a {layout.arrangement}"
  if layout.across.spacing != 0 { options += " -s {layout.across.spacing}" }
  if layout.down.spacing != layout.across.spacing {
    options += " --row-spacing {layout.down.spacing}"
  }

  if layout.ground != 0 { options += " --ground {layout.ground}" }
  if layout.across.start != 0 { options += " --start-x {layout.across.start}" }
  if layout.down.start != 0 { options += " --start-y {layout.down.start}" }
  options
}
