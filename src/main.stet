// The command line. This is the only module that reads or writes files.
import cli
import io
import ./arrangement { Arrangement }
import ./closing { Spacing, SpacingRange }
import ./grid { Grid, Length, max_length }
import ./layout { Layout, Position }
import ./plan
import ./render { Renderer }
import ./report
import ./text_grid

const straight = Arrangement { style: :straight }
const touching = SpacingRange { low: 0, high: 0 }

// Lays a motif out in repeats that close around a printing cylinder.
//
// The arrangements are straight, half-drop, third-drop, quarter-drop, any other drop such as
// 2/5-drop, brick, mirror, mirror-rows, mirror-both, half-drop-mirror, half-turn, half-drop-turn
// and quarter-turn. All lengths are in pixels.
type Command =
  | build(motif: cli.FileOrDash, BuildOptions)        // cover the cylinder with a motif
  | spacings(motif: cli.FileOrDash, SpacingsOptions)  // list the spacings that close

data BuildOptions {
  circumference: Length,                // the distance around the cylinder
  arrangement: Arrangement = straight,  // how the copies are arranged
  spacing: SpacingRange = touching,     // the gaps allowed, of which the least that closes is used
  row_spacing: Spacing?,                // the gap between rows, if it's not to follow the spacing
  ground: u8 = 0,                       // the color of the gaps
  start_x: Position = 0,                // where the first copy's left edge is
  start_y: Position = 0,                // where the first copy's top edge is
  height: Length?,                      // the rows to write, or else one repeat
  out: cli.File?,                       // where to write, or else standard output
}

data SpacingsOptions {
  circumference: Length,                // the distance around the cylinder
  arrangement: Arrangement = straight,  // how the copies are arranged
  spacing: SpacingRange?,               // the gaps to try, or else all
}

Command is cli.Cli

BuildOptions is cli.Cli {
  circumference as "-c --circumference N",
  arrangement as "-a --arrangement NAME",
  spacing as "-s --spacing MIN..MAX",
  out as "-o --out FILE"
}

SpacingsOptions is cli.Cli {
  circumference as "-c --circumference N",
  arrangement as "-a --arrangement NAME",
  spacing as "-s --spacing MIN..MAX"
}

table Trouble | exit_code: u8 {
  no_answer   | 1
  bad_input   | 2
  lost_output | 3
}

data Failure { trouble: Trouble, message: Text }

fn read_grid(file: cli.FileOrDash) -> Grid {
  input = io.reader_or_stdin(file.path()).read_all() catch e {
    fail Failure { trouble: :bad_input, message: e.unquoted() }
  }

  text_grid.parse(input) catch e {
    fail Failure { trouble: :bad_input, message: "{file.text()}: {e}" }
  }
}

fn print(text: Str) {
  io.write_stdout(text) catch e {
    fail Failure { trouble: :lost_output, message: e.unquoted() }
  }
}

// An output may not replace the input, which may be the planner's only copy.
fn refuse_overwrite(input: cli.FileOrDash, out: cli.File?) {
  (some(from), some(to)) = (input.path(), out) else return
  is_input = io.is_same_file(from, to.path()) catch e {
    fail Failure { trouble: :bad_input, message: e.unquoted() }
  }

  if is_input {
    fail Failure { trouble: :bad_input, message: "--out names the input file" }
  }
}

const output_batch_bytes = 1 << 18

// Writes the rows that `fill_row` makes. A file is replaced only once all of them are written.
fn write_grid(out: cli.File?, width: Length, height: Length, fill_row: fn(Position, edit [u8])) {
  var row = List.filled(width, u8(0)), batch = List<u8>()
  io.save_or_print(out?.path(), add => {
    for y in 0..height {
      fill_row(y, edit row)
      text_grid.append_row(row, edit batch)
      if batch.size >= output_batch_bytes {
        add(batch)
        batch.clear()
      }
    }

    add(batch)
  }) catch e {
    fail Failure { trouble: :lost_output, message: e.unquoted() }
  }
}

fn write_cylinder(
  out: cli.File?,
  motif: Grid,
  layout: Layout,
  circumference: Length,
  height: Length,
) {
  proved require layout.closes(circumference)

  var renderer = Renderer(motif, layout)
  write_grid(out, circumference, height, (y, edit row) => renderer.fill_row(y, edit row))
}

fn BuildOptions.request(self) -> plan.Request {
  plan.Request {
    arrangement: @arrangement,
    circumference: @circumference,
    spacing: @spacing,
    row_spacing: @row_spacing,
    start_x: @start_x,
    start_y: @start_y,
    ground: @ground,
  }
}

fn build(file: cli.FileOrDash, options: BuildOptions) {
  motif = read_grid(file)
  refuse_overwrite(file, options.out)
  request = options.request()
  layout = plan.choose_layout(motif, request) catch refusal {
    trouble: Trouble = if refusal is :nothing_closes { :no_answer } else { :bad_input }
    fail Failure { trouble, message: report.refusal(refusal, motif, request) }
  }

  height = options.height else Length.of(layout.repeat_height()) else fail Failure {
    trouble: :bad_input,
    message: "one repeat is too tall to write, so give --height",
  }

  padded = motif.padded(layout.across.size, layout.down.size, layout.ground)
  write_cylinder(options.out, padded, layout, request.circumference, height)
  io.print_error(report.built(layout, request.circumference, height))
}

fn list_spacings(file: cli.FileOrDash, options: SpacingsOptions) {
  design = plan.design_for(read_grid(file), options.arrangement)
  allowed = options.spacing else SpacingRange { low: 0, high: max_length }
  spacings = design.closing_spacings(allowed, options.circumference)
  if spacings.is_empty() {
    message = report.nothing_closes(design, allowed, options.circumference)
    fail Failure { trouble: :no_answer, message }
  }

  print(report.spacing_table(design, options.circumference, spacings))
}

fn run(command: Command) {
  match command {
    :build(motif, options) => build(motif, options)
    :spacings(motif, options) => list_spacings(motif, options)
  }
}

fn main() -> u8 {
  command = cli.read<Command>("fabric") catch e { return cli.report(e) }
  run(command) catch failure {
    io.print_error("fabric: {failure.message}")
    return failure.trouble.exit_code
  }

  0
}
