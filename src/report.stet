// The words in which results are reported to the planner.
import ./closing { Cylinder, Design, Nearest, Spacing }
import ./grid { Grid, Length }
import ./layout { Layout, Point }
import ./output { Output }
import ./plan { Request }
import ./recover { Recovery }

// Each of `spacings` has to close.
pub fn spacing_table(design: Design, circumference: Length, spacings: [Spacing]) -> Text {
  var lines = "spacing  columns  repeat-width\n"
  for spacing in spacings {
    width = design.repeat_width(spacing) else panic("a spacing that closes has a repeat")
    columns = circumference / width * design.arrangement.columns()
    lines.add("{cell(spacing, 7)}  {cell(columns, 7)}  {cell(width, 12)}\n")
  }

  lines
}

fn cell(number: Int, width: Size) -> Text { "{number}".pad_start(width) }

pub fn nothing_closes(design: Design, request: Request, nearest: Nearest) -> Text {
  (allowed, circumference) = (request.spacings_to_try(), request.circumference)
  var lines = [
    "{design.arrangement} doesn't close around {circumference} pixels with spacing {allowed}",
    offers(nearest),
  ].list()
  is_one_step = allowed.low == allowed.high and allowed.low >= design.least_spacing()
  if is_one_step and design.repeat_width(allowed.low) is none {
    lines.push(
      "for a brick repeat, the motif's width and the spacing must add up to an even number"
    )
  }

  lines.join("\n")
}

pub fn ink_meets(spacing: Spacing, pixel: Point, request: Request, nearest: Nearest) -> Text {
  closes =
    "{request.arrangement} closes around {request.circumference} pixels with spacing {spacing}"
  "{closes}, but ink meets at x {pixel.x}, y {pixel.y} of the motif\n{offers(nearest)}"
}

fn offers(nearest: Nearest) -> Text {
  [
    "nearest smaller circumference: {describe(nearest.smaller)}",
    "nearest larger circumference: {describe(nearest.larger)}",
  ].join("\n")
}

fn describe(cylinder: Cylinder?) -> Text {
  found = cylinder else return "none"
  "{found.circumference}, with spacing {found.spacing}"
}

pub fn no_step_down(next: Int) -> Text {
  "with that row spacing the step between rows is below one pixel, so the least is {next}"
}

pub fn fractional_drop(next: Int) -> Text {
  "with that row spacing the drop isn't a whole number of pixels, but with {next} it is"
}

pub fn unequal_spacings(request: Request) -> Text {
  "a quarter turn needs its row spacing to equal its spacing, which is {request.spacing}"
}

// The summary is followed by a line for each screen, if there are any.
pub fn built(layout: Layout, circumference: Length, height: Length, output: Output) -> Text {
  columns = (circumference / layout.across.step()).with_noun("column")
  spacings = "spacing {layout.across.spacing}, row spacing {layout.down.spacing}"
  var lines = "{layout.arrangement}, {columns}, {spacings}, {circumference} x {height} pixels"
  if output is :screens(set) {
    for ink in set.inks { lines += "\ncolor {ink}: {set.shown_path(ink)}" }
  }

  lines
}

pub fn recovered(found: Recovery, artwork: Grid, rebuild: Str) -> Text {
  layout = found.layout
  motif = "{layout.across.size} x {layout.down.size}"
  repeat = "{layout.repeat_width()} x {layout.repeat_height()}"
  circumference = artwork.width.round_up(layout.repeat_width())
  var lines: List<Text> = [
    "{layout.arrangement}, motif {motif}, repeat {repeat}",
    "to rebuild: fabric build MOTIF {rebuild}",
  ]

  if circumference != artwork.width {
    lines.push("the swatch is the left {artwork.width} pixels of that cylinder")
  }

  if found.broken_period is some(period) {
    (smaller, larger) = (artwork.width.round_down(period), artwork.width.round_up(period))
    lines.push("warning: the artwork repeats every {period} pixels, but breaks at the join")
    lines.push("it would close at {smaller} or {larger}, and --swatch finds that smaller repeat")
  }

  lines.join("\n")
}

// Returns build's options for this layout, apart from those whose defaults are right.
pub fn rebuild_options(layout: Layout, artwork: Grid) -> Text {
  circumference = artwork.width.round_up(layout.repeat_width())
  var options = "-c {circumference} --height {artwork.height} -a {layout.arrangement}"
  if layout.across.spacing != 0 { options += " -s {layout.across.spacing}" }
  if layout.down.spacing != layout.across.spacing {
    options += " --row-spacing {layout.down.spacing}"
  }

  if layout.ground != 0 { options += " --ground {layout.ground}" }
  if layout.across.start != 0 { options += " --start-x {layout.across.start}" }
  if layout.down.start != 0 { options += " --start-y {layout.down.start}" }
  options
}
