// The command line. This is the only module that chooses files to write.
import cli
import io
import system { Stat }
import ./drafts
import ./failure { Failure, Trouble, bad_input, lost_output }
import ./file_set
import ./formats { Format }
import ./grid { Grid, Length }
import ./input
import ./layout { Layout }
import ./nesting { ink_stays_apart }
import ./options { BuildOptions, Command, RecoverOptions, SpacingsOptions }
import ./pgm
import ./plan
import ./recover { Recovery }
import ./render
import ./report
import ./screens
import ./text_grid

// The only way to change a file is a save that's all or nothing, alone or with the rest of its set.
claim never uses files except [files.read, io.save_or_print, file_set.save]
claim never uses io.save_or_print except [Output.write]
claim never uses file_set.save except [write_screens]

// A grid, and the file that it was read from, unless that was a pipe. `name` is that file's own.
data Source { grid: Grid, file: Stat?, name: Text }

fn read_source(file: cli.FileOrDash) -> Source {
  {
    opened = input.open(file.path())
    Source {
      grid: input.read_grid(opened),
      file: if opened is some(found) { found.stat() } else { input.stat(none) },
      name: screens.own_name(input.real_path(file.path()) else file.text()),
    }
  } catch e {
    message = match e {
      io.Error(cause) => cause.unquoted()
      pgm.PgmError(cause) => "{file.text()}: {cause}"
      text_grid.TextError(cause) => "{file.text()}: {cause}"
    }

    fail bad_input(message)
  }
}

// No output may be the file that's read, which may be the planner's only copy.
fn Source.check_out(self, out: cli.File?) {
  given = out else {
    // A terminal may well be both read and written.
    if @file?.kind == :file and @is_at("/dev/stdout") {
      fail bad_input("standard output goes to the input file")
    }

    return
  }

  if @is_at(given.path()) { fail bad_input("--out names the input file") }

  if drafts.is_unfinished_save(@name) { fail named_like_a_draft("the input file") }
}

fn named_like_a_draft(what: Str) -> Failure {
  bad_input("{what} has the name of a hidden draft, which a save may clear, so give it another")
}

fn Source.is_at(self, path: Path) -> Bool {
  file = @file else return false
  found = io.stat(path) catch e { fail lost_output(e.unquoted()) }

  found is some(existing) and existing.is_same_file(file)
}

// This only looks where a link leads. The save of a set follows none.
fn Source.is_in(self, folder: Path, name: Str) -> Bool {
  path: Path = "{folder}/{name}"
  @is_at(path.any_links())
}

fn print(text: Str) {
  io.write_stdout(text) catch e { fail lost_output(e.unquoted()) }
}

// Where a grid goes, and in what format.
data Output { file: cli.File?, format: Format? }

fn Output.chosen_format(self) -> Format {
  @format else formats.for_file_name(@file?.text() else "")
}

// A file is replaced only once all of its rows are written.
fn Output.write(self, encode: fn(Format, fn([u8]) fails io.Error) fails io.Error) {
  io.save_or_print(@file?.path(), add => encode(@chosen_format(), add)) catch e {
    fail lost_output(e.unquoted())
  }
}

spec fn is_path_of(out: cli.File?, path: Path?) -> Bool {
  if out is some(file) {
    path is some(saved) and saved.bytes == file.path().bytes
  } else {
    path is none
  }
}

// A file for each of these inks, beside `out` and named after it.
data Screens { out: cli.File, inks: List<u8> }

fn Screens.folder(self) -> Path { "{@out.setting().parent_folder()}" }

fn Screens.name(self, ink: u8) -> Text { screens.path_for(screens.own_name(@out.text()), ink) }

fn screens_for(source: Source, options: BuildOptions<cli.File>) -> Screens {
  out = options.out else fail bad_input("--screens needs --out, to name them")
  wanted = Screens { out, inks: source.grid.inks(options.ground) }
  if wanted.inks.is_empty() {
    fail bad_input("the motif has no ink, only the ground's color")
  }

  if screens.own_name(out.text()) is "" | "." | ".." {
    fail lost_output(io.error(out.path(), :is_folder).unquoted())
  }

  for ink in wanted.inks {
    screen = "the screen {screens.path_for(out.text(), ink)}"
    if source.is_in(wanted.folder(), wanted.name(ink)) {
      fail bad_input("{screen} would replace the input file")
    }

    if drafts.is_unfinished_save(wanted.name(ink)) { fail named_like_a_draft(screen) }
  }

  if drafts.is_from_a_set(source.name) and source.is_in(wanted.folder(), source.name) {
    fail named_like_a_draft("the input file")
  }

  wanted
}

fn write_screens(
  wanted: Screens,
  format: Format,
  motif: Grid,
  layout: Layout,
  circumference: Length,
  height: Length,
) {
  proved require layout.closes(circumference), ink_stays_apart(motif.rows(), layout)
  claim before file_set.save(folder, names, _) {
    folder.bytes == wanted.folder().bytes and names == wanted.inks.map(ink => wanted.name(ink))
  }

  renderer = render.Renderer(motif, layout)
  file_set.save(wanted.folder(), wanted.inks.map(ink => wanted.name(ink)), (index, add) => {
    _ = formats.encode_cylinder(
      format,
      renderer,
      circumference,
      height,
      :screen(wanted.inks[index]),
      add,
    )
  }) catch e {
    warning = if e.may_be_partly_done {
      "\nsome screens may be new, so build them all again"
    } else {
      ""
    }

    fail lost_output(e.unquoted() + warning)
  }
}

fn write_cylinder(
  output: Output,
  motif: Grid,
  layout: Layout,
  circumference: Length,
  height: Length,
) {
  proved require layout.closes(circumference), ink_stays_apart(motif.rows(), layout)

  renderer = render.Renderer(motif, layout)
  output.write((format, add) => {
    _ = formats.encode_cylinder(format, renderer, circumference, height, :cloth, add)
  })
}

fn failure_for(refusal: plan.Refusal, motif: Grid, request: plan.Request) -> Failure {
  trouble: Trouble = match refusal {
    :nothing_closes | :ink_meets(_, _) => :no_answer
    :no_step_down(_) | :fractional_drop(_) | :unequal_spacings => :bad_input
  }

  Failure { trouble, message: report.refusal(refusal, motif, request) }
}

fn build(file: cli.FileOrDash, options: BuildOptions<cli.File>) {
  // What's encoded is the motif that was read, in the layout that was chosen for these options.
  claim before formats.encode_cylinder(_, renderer, circumference, height, _, _) {
    (padded, layout) = (renderer.motif, renderer.layout)
    circumference == options.circumference
      and height == (options.height else layout.repeat_height())
      and any plan.choose_layout(motif, request) returned chosen {
        chosen == layout
          and request == options.request()
          and any read_source(read_from) returned source {
            read_from == file and source.grid == motif
          }
          and padded.rows() == motif.centered(layout.across.size, layout.down.size, layout.ground)
      }
  }

  // There's a screen for each of that motif's inks, beside --out.
  claim before write_screens(wanted) {
    options.out == wanted.out
      and screens_for returned wanted
      and any read_source(_) returned source { wanted.inks == source.grid.inks(options.ground) }
  }

  // A cloth is saved only where --out says, and only once that's known not to be the input.
  claim before io.save_or_print(path, _) {
    is_path_of(options.out, path) and Source.check_out(out: options.out) returned _
  }

  claim before formats.encode_cylinder(view: view) { (view is :screen(_)) == options.screens }

  claim if succeeds and not options.screens {
    io.save_or_print returned _
  } else {
    io.save_or_print never returned _
  }

  claim if succeeds and options.screens {
    file_set.save returned _
  } else {
    file_set.save never returned _
  }

  source = read_source(file)
  wanted: Screens? = if options.screens { screens_for(source, options) } else { none }
  if wanted is none { source.check_out(options.out) }
  motif = take source.grid
  request = options.request()
  layout = plan.choose_layout(motif, request) catch refusal {
    fail failure_for(refusal, motif, request)
  }

  height = options.height
    else Length.of(layout.repeat_height())
    else fail bad_input("one repeat is too tall to write, so give --height")

  padded = motif.padded(layout.across.size, layout.down.size, layout.ground)
  output = Output { file: options.out, format: options.format }
  summary = report.built(layout, request.circumference, height)
  if wanted is some(set) {
    write_screens(set, output.chosen_format(), padded, layout, request.circumference, height)
    io.print_error("{summary}\n{report.screen_list(set.out.text(), set.inks)}")
  } else {
    write_cylinder(output, padded, layout, request.circumference, height)
    io.print_error(summary)
  }
}

fn list_spacings(file: cli.FileOrDash, options: SpacingsOptions) {
  claim never uses files except [files.read]

  source = read_source(file)
  source.check_out(none)
  motif = source.grid
  request = options.request()
  spacings = plan.working_spacings(motif, request) catch refusal {
    fail failure_for(refusal, motif, request)
  }

  design = plan.design_for(motif, options.arrangement)
  print(report.spacing_table(design, options.circumference, spacings))
}

fn recover_motif(file: cli.FileOrDash, options: RecoverOptions) {
  // The motif that's encoded rebuilds the artwork that was read, by the command that's printed.
  claim before formats.encode_grid(_, motif, _) {
    any rebuilds(_, found, artwork) returned true {
      found.motif == motif
        and any read_source(read_from) returned source {
          read_from == file and source.grid == artwork
        }
        and render.shows_pattern(artwork, artwork.height, motif, found.layout)
    }
  }

  claim before report.recovered(found, artwork, typed) {
    rebuilds(typed, found, artwork) returned true
  }

  claim before io.save_or_print(path, _) {
    is_path_of(options.out, path) and Source.check_out(out: options.out) returned _
  }

  claim file_set.save never called
  claim if succeeds { io.save_or_print returned _ } else { io.save_or_print never returned _ }

  source = read_source(file)
  source.check_out(options.out)
  artwork = source.grid
  found = recover.recover(artwork, if options.swatch { :swatch } else { :cylinder })
  rebuild = report.rebuild_options(found.layout, artwork)
  if not rebuilds(rebuild, found, artwork) {
    panic("the printed command doesn't rebuild the artwork")
  }

  output = Output { file: options.out, format: options.format }
  output.write((format, add) => { _ = formats.encode_grid(format, found.motif, add) })
  io.print_error(report.recovered(found, artwork, rebuild))
}

// Reads these options as build would, and returns true if they give the recovered layout, on the
// least cylinder that holds the artwork.
fn rebuilds(typed: Str, found: Recovery, artwork: Grid) -> Bool {
  options = cli.parse<BuildOptions<Text>>("fabric", typed.words().list()) catch _ { return false }
  layout = plan.choose_layout(found.motif, options.request()) catch _ { return false }
  layout == found.layout
    and options.height == artwork.height
    and 0 <= options.circumference - artwork.width < layout.repeat_width()
}

fn run(command: Command) {
  match command {
    :build(motif, options) => build(motif, options)
    :spacings(motif, options) => list_spacings(motif, options)
    :recover(artwork, options) => recover_motif(artwork, options)
  }
}

// Returns true if standard error goes to the command's input, which even a complaint would change.
// If the input can't be looked at, it's left for the command to say why.
fn reports_into_input(command: Command) -> Bool {
  {
    input.stat(command.input().path()) is some(found)
      and io.stat("/dev/stderr") is some(log)
      and log.is_same_file(found)
  } catch _ {
    false
  }
}

fn main() -> u8 {
  command = cli.read<Command>("fabric") catch e { return cli.report(e) }
  if reports_into_input(command) { return Trouble.bad_input.exit_code }
  run(command) catch failure {
    io.print_error("fabric: {failure.message}")
    return failure.trouble.exit_code
  }

  0
}
