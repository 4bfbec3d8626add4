// What may be typed on the command line. The comments on Command and on the fields are its --help.
import cli
import ./arrangement { Arrangement }
import ./closing { Spacing, SpacingRange }
import ./formats { Format }
import ./grid { Length, max_length }
import ./layout { Position }
import ./plan

const straight = Arrangement { style: :straight }
const touching = SpacingRange { low: 0, high: 0 }

// Lays a motif out in repeats that close around a printing cylinder, or recovers the motif.
//
// The arrangements are straight, half-drop, third-drop, quarter-drop, any other drop such as
// 2/5-drop, brick, mirror, mirror-rows, mirror-both, half-drop-mirror, half-turn, half-drop-turn
// and quarter-turn. All lengths are in pixels. With a negative spacing, copies nest: the ground's
// color is see-through, and a spacing only works if no ink lands on other ink.
pub type Command =
  | build(motif: cli.FileOrDash, BuildOptions<cli.File>)  // cover the cylinder with a motif
  | spacings(motif: cli.FileOrDash, SpacingsOptions)      // list the spacings that work
  | recover(artwork: cli.FileOrDash, RecoverOptions)      // find the motif of finished artwork

// `Out` is Text when recover reads back the options that it prints, which name no file.
pub data BuildOptions<Out> {
  circumference: Length,                // the distance around the cylinder
  arrangement: Arrangement = straight,  // one of those that `fabric --help` lists
  spacing: SpacingRange = touching,     // the gaps allowed, of which the least that works is used
  row_spacing: Spacing?,                // the gap between rows, if it's not to follow the spacing
  ground: u8 = 0,                       // the color of the gaps, which is see-through in a motif
  start_x: Position = 0,                // where the first copy's left edge is
  start_y: Position = 0,                // where the first copy's top edge is
  height: Length?,                      // the rows to write, or else one repeat
  out: Out?,                            // where to write, or else standard output
  format: Format?,                      // text, unless the file's name ends in .pgm
  screens: Bool,                        // write a file for each ink instead, named after --out
}

pub data SpacingsOptions {
  circumference: Length,                // the distance around the cylinder
  arrangement: Arrangement = straight,  // one of those that `fabric --help` lists
  spacing: SpacingRange?,               // the gaps to try, or else all from 0 up
  row_spacing: Spacing?,                // the gap between rows, if it's not to follow the spacing
  ground: u8 = 0,                       // the color of the gaps, which is see-through in a motif
}

pub data RecoverOptions {
  swatch: Bool,     // the artwork was cut out anywhere, and doesn't go once around a cylinder
  out: cli.File?,   // where to write the motif, or else standard output
  format: Format?,  // text, unless the file's name ends in .pgm
}

pub Command is cli.Cli

pub BuildOptions<Out: cli.Cli> is cli.Cli {
  circumference as "-c --circumference N",
  arrangement as "-a --arrangement NAME",
  spacing as "-s --spacing MIN..MAX",
  out as "-o --out FILE",
  format as "--format"
}

pub SpacingsOptions is cli.Cli {
  circumference as "-c --circumference N",
  arrangement as "-a --arrangement NAME",
  spacing as "-s --spacing MIN..MAX"
}

pub RecoverOptions is cli.Cli { out as "-o --out FILE", format as "--format" }

// The motif or the artwork that the command reads.
pub fn Command.input(self) -> cli.FileOrDash {
  match self {
    :build(motif, _) | :spacings(motif, _) => motif
    :recover(artwork, _) => artwork
  }
}

pub fn chosen_format(format: Format?, out: cli.File?) -> Format {
  format else formats.for_file_name(out?.text() else "")
}

pub fn BuildOptions.request(self) -> plan.Request {
  plan.Request {
    arrangement: @arrangement,
    circumference: @circumference,
    spacing: @spacing,
    row_spacing: @row_spacing,
    start_x: @start_x,
    start_y: @start_y,
    ground: @ground,
  }
}

pub fn SpacingsOptions.request(self) -> plan.Request {
  plan.Request {
    arrangement: @arrangement,
    circumference: @circumference,
    spacing: @spacing else SpacingRange { low: 0, high: max_length },
    row_spacing: @row_spacing,
    ground: @ground,
  }
}
