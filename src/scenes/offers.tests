// The spacings and circumferences that are offered, for generated jobs.
import server/scenarios { run_command }
import ../grid { Grid }
import ../main { with_tool }
import ../model { Bound, Circumference, Gap, Job, Kind, Order, printed }
import ../samples { as_text }

// Tries these circumferences in order.
fn first_that_works(order: Order, circumferences: [Int]) -> Text {
  for circumference in circumferences {
    if order.working(circumference).first() is some(spacing) {
      return "{circumference}, with spacing {spacing}"
    }
  }

  "none"
}

fn expect_refusal(order: Order, circumference: Int, message: Str) {
  (name, lines) = (order.kind.title, message.lines())
  if order.closing(circumference).last() is some(widest) {
    pixel = order.meeting(widest) else panic("that spacing works")
    closes = "fabric: {name} closes around {circumference} pixels with spacing {widest}"
    expect lines[0] == "{closes}, but ink meets at x {pixel.x}, y {pixel.y} of the motif"
  } else {
    expect lines[0].starts_with("fabric: {name} doesn't close around {circumference} pixels")
  }

  // No repeat is wider than five steps of 15.
  smaller = first_that_works(order, List.filled_by(circumference - 1, i => circumference - 1 - i))
  larger = first_that_works(order, List.filled_by(75, i => circumference + 1 + i))
  expect lines[1] == "nearest smaller circumference: {smaller}"
  expect lines[2] == "nearest larger circumference: {larger}"
}

// Gives the order to both commands. They read its motif from `file`, which may be `-`.
fn expect_the_models_answers(order: Order, file: Str, circumference: Int) {
  var options = "{file} -a {order.kind.title} -c {circumference} --ground {order.ground}"
  options += " -s {order.low}..{order.high}"
  if order.row_spacing is some(given) { options += " --row-spacing {given}" }
  starts = "--start-x {order.start_x} --start-y {order.start_y}"
  listed = run_command("spacings {options}", input: as_text(order.motif))
  built = run_command("build {options} {starts}", input: as_text(order.motif))
  if order.has_bad_row_spacing() {
    expect listed.exit_code == 2 and built == listed
  } else if order.working(circumference).first() is some(tightest) {
    rows = order.working(circumference).map(spacing => {
      step = order.placed().width + spacing
      "{spacing} {circumference / step} {order.kind.columns * step}"
    })

    expect listed.stdout.lines()[1..].map(line => line.words().list().join(" ")) == rows
    expect built.exit_code == 0 and built.stderr.contains(", spacing {tightest},")
    layout = order.layout(tightest)
    expect built.stdout
      == as_text(printed(order.placed(), layout, circumference, layout.repeat_height()))
  } else {
    expect listed.exit_code == 1 and built == listed
    expect_refusal(order, circumference, listed.stderr)
  }
}

test "the spacings and circumferences that are reported are those that trying them all finds" (
  kind: Kind,
  low: Gap,
  more: Gap,
  extra: u8,
) with scenarios {
  order = Order { kind, motif: Grid(3, 2, [1, 2, 3, 4, 5, 6]), low, high: low + more }
  with_tool(() => expect_the_models_answers(order, "sprig", 1 + Int(extra)))
}

test "with any spacings, build and spacings answer as the model does" (
  job: Job,
  bounds: (Bound, Bound),
  row_spacing: Bound?,
  size: Circumference,
) with scenarios {
  circumference = size * if job.seed % 4 == 0 { 1 } else { job.kind.columns }
  with_tool(() => expect_the_models_answers(job.order(bounds, row_spacing), "-", circumference))
}

test "a circumference that build suggests works with the same options" (
  kind: Kind,
  low: Gap,
  more: Gap,
  row_spacing: Gap,
  extra: u8,
) with scenarios {
  // The sprig is two pixels tall.
  gap = if kind.drop_numerator > 0 {
    (2 + row_spacing).round_up(kind.columns) - 2
  } else {
    row_spacing
  }

  build = "build sprig -a {kind.title} -s {low}..{low + more} --row-spacing {gap}"
  with_tool(() => {
    for line in run_command("{build} -c {1 + Int(extra)}").stderr.lines() {
      (_, some(advice)) = line.cut_text("circumference: ") else continue
      (circumference, some(_)) = advice.cut(',') else continue
      expect run_command("{build} -c {circumference}").exit_code == 0
    }
  })
}
