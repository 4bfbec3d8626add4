// The three commands. Each reads a grid, works out its answer and writes that.
import cli
import io
import ./failure { Failure, Trouble, bad_input, no_answer }
import ./file_set
import ./formats { Format }
import ./grid { Grid, Length }
import ./input
import ./input_file { InputFile }
import ./layout { Layout }
import ./nesting { ink_stays_apart }
import ./options { BuildOptions, Command, RecoverOptions, SpacingsOptions, chosen_format }
import ./output { Output, Screens, print }
import ./pattern { shows_pattern }
import ./pgm
import ./plan
import ./recover { Recovery }
import ./render
import ./report
import ./text_grid

// The only way to change a file is a save that's all or nothing, alone or with the rest of its set.
claim never uses files except [files.read, io.save_or_print, file_set.save]
claim never uses io.save_or_print except [Output.write]
claim never uses file_set.save except [Output.write]

data Input { grid: Grid, file: InputFile }

fn read_input(file: cli.FileOrDash) -> Input {
  {
    opened = input.open(file.path())
    Input { grid: input.read_grid(opened), file: InputFile(file, opened) }
  } catch e {
    fail bad_input(match e {
      io.Error(cause) => cause.unquoted()
      pgm.PgmError(cause) => "{file.text()}: {cause}"
      text_grid.TextError(cause) => "{file.text()}: {cause}"
    })
  }
}

// This is where --out says to save, and that's known not to be the input.
spec fn is_checked_path(out: cli.File?, path: Path?) -> Bool {
  InputFile.check_safe_from(output: Output.single(out)) returned _
    and if out is some(file) {
      path is some(saved) and saved.bytes == file.path().bytes
    } else {
      path is none
    }
}

// If no spacing works, this searches for the nearest cylinders, which may take a while.
fn failure_for(refusal: plan.Refusal, motif: Grid, request: plan.Request) -> Failure {
  match refusal {
    :nothing_closes => {
      design = plan.design_for(motif, request.arrangement)
      no_answer(report.nothing_closes(design, request, plan.nearest_cylinders(motif, request)))
    }
    :ink_meets(widest, pixel) =>
      no_answer(report.ink_meets(widest, pixel, request, plan.nearest_cylinders(motif, request)))
    :no_step_down(next) => bad_input(report.no_step_down(next))
    :fractional_drop(next) => bad_input(report.fractional_drop(next))
    :unequal_spacings => bad_input(report.unequal_spacings(request))
  }
}

fn build(file: cli.FileOrDash, options: BuildOptions<cli.File>) {
  // What's encoded is the motif that was read, in the layout that was chosen for these options.
  claim before formats.encode_cylinder(_, renderer, circumference, height, _, _) {
    (padded, layout) = (renderer.motif, renderer.layout)
    circumference == options.circumference
      and height == (options.height else layout.repeat_height())
      and any plan.choose_layout(motif, request) returned chosen {
        chosen == layout
          and request == options.request()
          and any read_input(read_from) returned given { read_from == file and given.grid == motif }
          and padded.rows() == motif.centered(layout.across.size, layout.down.size, layout.ground)
      }
  }

  // There's a screen for each of that motif's inks, beside --out, and none of them is the input.
  claim before Output.write(output) {
    if output is :screens(set) {
      options.out == set.out
        and InputFile.check_safe_from(output: output) returned _
        and any read_input(_) returned given { set.inks == given.grid.inks(options.ground) }
    }
  }

  claim before io.save_or_print(path, _) { is_checked_path(options.out, path) }
  claim before formats.encode_cylinder(view: view) { (view is :screen(_)) == options.screens }

  claim if succeeds and not options.screens {
    io.save_or_print returned _
  } else {
    io.save_or_print never returned _
  }

  claim if succeeds and options.screens {
    file_set.save returned _
  } else {
    file_set.save never returned _
  }

  given = read_input(file)
  motif = take given.grid
  output = if options.screens {
    Output.screens(Screens(options.out, motif, options.ground))
  } else {
    Output.single(options.out)
  }

  given.file.check_safe_from(output)
  request = options.request()
  layout = plan.choose_layout(motif, request) catch refusal {
    fail failure_for(refusal, motif, request)
  }

  height = options.height
    else Length.of(layout.repeat_height())
    else fail bad_input("one repeat is too tall to write, so give --height")

  padded = motif.padded(layout.across.size, layout.down.size, layout.ground)
  format = chosen_format(options.format, options.out)
  write_cylinder(output, format, padded, layout, request.circumference, height)
  io.print_error(report.built(layout, request.circumference, height, output))
}

fn write_cylinder(
  output: Output,
  format: Format,
  motif: Grid,
  layout: Layout,
  circumference: Length,
  height: Length,
) {
  proved require layout.closes(circumference), ink_stays_apart(motif.rows(), layout)

  var renderer = render.Renderer(motif, layout)
  output.write((view, add) => {
    _ = formats.encode_cylinder(format, edit renderer, circumference, height, view, add)
  })
}

fn list_spacings(file: cli.FileOrDash, options: SpacingsOptions) {
  claim never uses files except [files.read]

  given = read_input(file)
  given.file.check_safe_from(:standard_output)
  motif = given.grid
  request = options.request()
  spacings = plan.working_spacings(motif, request) catch refusal {
    fail failure_for(refusal, motif, request)
  }

  design = plan.design_for(motif, options.arrangement)
  print(report.spacing_table(design, options.circumference, spacings))
}

fn recover_motif(file: cli.FileOrDash, options: RecoverOptions) {
  // The motif that's encoded rebuilds the artwork that was read, by the command that's printed.
  claim before formats.encode_grid(_, motif, _) {
    any rebuilds(_, found, artwork) returned true {
      found.motif == motif
        and any read_input(read_from) returned given { read_from == file and given.grid == artwork }
        and shows_pattern(artwork, artwork.height, motif, found.layout)
    }
  }

  claim before report.recovered(found, artwork, typed) {
    rebuilds(typed, found, artwork) returned true
  }

  claim before io.save_or_print(path, _) { is_checked_path(options.out, path) }
  claim file_set.save never called
  claim if succeeds { io.save_or_print returned _ } else { io.save_or_print never returned _ }

  given = read_input(file)
  output = Output.single(options.out)
  given.file.check_safe_from(output)
  artwork = given.grid
  found = recover.recover(artwork, if options.swatch { :swatch } else { :cylinder })
  rebuild = report.rebuild_options(found.layout, artwork)
  if not rebuilds(rebuild, found, artwork) {
    panic("the printed command doesn't rebuild the artwork")
  }

  format = chosen_format(options.format, options.out)
  output.write((_, add) => { _ = formats.encode_grid(format, found.motif, add) })
  io.print_error(report.recovered(found, artwork, rebuild))
}

// Reads these options as build would, and returns true if they give the recovered layout, on the
// least cylinder that holds the artwork.
fn rebuilds(typed: Str, found: Recovery, artwork: Grid) -> Bool {
  options = cli.parse<BuildOptions<Text>>("fabric", typed.words().list()) catch _ { return false }
  layout = plan.choose_layout(found.motif, options.request()) catch _ { return false }
  layout == found.layout
    and options.height == artwork.height
    and 0 <= options.circumference - artwork.width < layout.repeat_width()
}

fn run(command: Command) {
  match command {
    :build(motif, options) => build(motif, options)
    :spacings(motif, options) => list_spacings(motif, options)
    :recover(artwork, options) => recover_motif(artwork, options)
  }
}

fn main() -> u8 {
  command = cli.read<Command>("fabric") catch e { return cli.report(e) }
  if input_file.gets_standard_error(command.input()) { return Trouble.bad_input.exit_code }
  run(command) catch failure {
    io.print_error("fabric: {failure.message}")
    return failure.trouble.exit_code
  }

  0
}
