// Where a run's result goes, and how it gets there. This is the only module that chooses files to
// write.
import cli
import io
import ./failure { bad_input, lost_output }
import ./file_set
import ./grid { Grid }
import ./screens { View }

pub type Output = standard_output | file(cli.File) | screens(Screens)

// The output of one grid, which is printed unless --out names a file.
pub fn Output.single(out: cli.File?) -> Output {
  if out is some(file) { :file(file) } else { :standard_output }
}

// A file for each of these inks, beside `out` and named after it.
pub type Screens { pub readonly out: cli.File, pub readonly inks: List<u8> }

pub fn Screens.new(given: cli.File?, motif: Grid, ground: u8) -> Screens {
  out = given else fail bad_input("--screens needs --out, to name them")
  inks = motif.inks(ground)
  if inks.is_empty() {
    fail bad_input("the motif has no ink, only the ground's color")
  }

  if screens.own_name(out.text()) is "" | "." | ".." {
    fail lost_output(io.error(out.path(), :is_folder).unquoted())
  }

  Screens { out, inks }
}

pub fn Screens.folder(self) -> Path { "{@out.setting().parent_folder()}" }

// A screen's name within that folder.
pub fn Screens.name(self, ink: u8) -> Text { screens.path_for(screens.own_name(@out.text()), ink) }

// A screen's path as messages give it, which begins as `out` was typed.
pub fn Screens.shown_path(self, ink: u8) -> Text { screens.path_for(@out.text(), ink) }

// `encode` adds the bytes of each file in turn, and is told what that one shows. No file is
// replaced until all of them are complete.
pub fn Output.write(self, encode: fn(View, fn([u8]) fails io.Error) fails io.Error) {
  claim before file_set.save(folder, names, _) {
    self is :screens(set)
      and folder.bytes == set.folder().bytes
      and names == set.inks.map(ink => set.name(ink))
  }

  match self {
    :standard_output => write_single(none, add => encode(:cloth, add))
    :file(out) => write_single(out.path(), add => encode(:cloth, add))
    :screens(set) => set.save((ink, add) => encode(:screen(ink), add))
  }
}

fn write_single(path: Path?, encode: fn(fn([u8]) fails io.Error) fails io.Error) {
  io.save_or_print(path, encode) catch e { fail lost_output(e.unquoted()) }
}

fn Screens.save(self, encode: fn(u8, fn([u8]) fails io.Error) fails io.Error) {
  names = @inks.map(ink => @name(ink))
  file_set.save(@folder(), names, (index, add) => encode(@inks[index], add)) catch e {
    var message = e.unquoted()
    if e.may_be_partly_done {
      message += "\nsome screens may be new, so build them all again"
    }

    fail lost_output(message)
  }
}

pub fn print(text: Str) {
  io.write_stdout(text) catch e { fail lost_output(e.unquoted()) }
}
