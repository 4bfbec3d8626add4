// The command line. This is the only module that reads or writes files.
import cli
import io
import ./arrangement { Arrangement }
import ./closing { Design, Spacing, SpacingRange }
import ./grid { Grid, Length, max_length }
import ./report
import ./text_grid

// Lays a motif out in repeats that close around a printing cylinder.
//
// The arrangements are straight, half-drop, third-drop, quarter-drop, any other drop such as
// 2/5-drop, brick, mirror, mirror-rows, mirror-both, half-drop-mirror, half-turn, half-drop-turn
// and quarter-turn. All lengths are in pixels.
type Command =
  | spacings(motif: cli.FileOrDash, SpacingsOptions)  // list the spacings that close

data SpacingsOptions {
  circumference: Length,                                        // the distance around the cylinder
  arrangement: Arrangement = Arrangement { style: :straight },  // how the copies are arranged
  spacing: SpacingRange?,                                       // the gaps to try, or else all
}

Command is cli.Cli

SpacingsOptions is cli.Cli {
  circumference as "-c --circumference N",
  arrangement as "-a --arrangement NAME",
  spacing as "-s --spacing MIN..MAX"
}

table Trouble | exit_code: u8 {
  no_answer   | 1
  bad_input   | 2
  lost_output | 3
}

data Failure { trouble: Trouble, message: Text }

fn read_grid(file: cli.FileOrDash) -> Grid {
  input = io.reader_or_stdin(file.path()).read_all() catch e {
    fail Failure { trouble: :bad_input, message: e.unquoted() }
  }

  text_grid.parse(input) catch e {
    fail Failure { trouble: :bad_input, message: "{file.text()}: {e}" }
  }
}

fn print(text: Str) {
  io.write_stdout(text) catch e {
    fail Failure { trouble: :lost_output, message: e.unquoted() }
  }
}

// Fails with the nearest circumferences if there aren't any.
fn closing_spacings(design: Design, allowed: SpacingRange, circumference: Length) -> List<Spacing> {
  spacings = design.closing_spacings(allowed, circumference)
  if spacings.is_empty() {
    fail Failure {
      trouble: :no_answer,
      message: report.nothing_closes(design, allowed, circumference),
    }
  }

  spacings
}

fn list_spacings(motif: Grid, options: SpacingsOptions) {
  design = Design { arrangement: options.arrangement, motif_width: motif.width }
  allowed = options.spacing else SpacingRange { low: 0, high: max_length }
  spacings = closing_spacings(design, allowed, options.circumference)
  print(report.spacing_table(design, options.circumference, spacings))
}

fn run(command: Command) {
  match command {
    :spacings(motif, options) => list_spacings(read_grid(motif), options)
  }
}

fn main() -> u8 {
  command = cli.read<Command>("fabric") catch e { return cli.report(e) }
  run(command) catch failure {
    io.print_error("fabric: {failure.message}")
    return failure.trouble.exit_code
  }

  0
}
