// No output may be the file that's read, which may be the planner's only copy. All of that rule is
// here.
import cli
import io
import system { Stat }
import ./drafts
import ./failure { Failure, bad_input, lost_output }
import ./input
import ./output { Output, Screens }
import ./screens

// The file that a grid was read from. It may have no `stat` if that was a pipe. `name` is its own,
// once any links are followed.
pub type InputFile { stat: Stat?, name: Text }

// `opened` is what `input.open` returned for this file.
pub fn InputFile.new(given: cli.FileOrDash, opened: io.File?) -> InputFile {
  InputFile {
    stat: if opened is some(file) { file.stat() } else { input.stat(none) },
    name: screens.own_name(input.real_path(given.path()) else given.text()),
  }
}

// Fails if writing this output would change the input, or might clear it as a draft.
pub fn InputFile.check_safe_from(self, output: Output) {
  match output {
    // A terminal may well be both read and written.
    :standard_output => if @stat?.kind == :file and @is_at("/dev/stdout") {
      fail bad_input("standard output goes to the input file")
    }
    :file(out) => {
      if @is_at(out.path()) { fail bad_input("--out names the input file") }
      if drafts.is_unfinished_save(@name) { fail named_like_a_draft("the input file") }
    }
    :screens(set) => @check_safe_from_screens(set)
  }
}

fn InputFile.check_safe_from_screens(self, set: Screens) {
  for ink in set.inks {
    screen = "the screen {set.shown_path(ink)}"
    if @is_at(beside(set, set.name(ink))) {
      fail bad_input("{screen} would replace the input file")
    }

    if drafts.is_unfinished_save(set.name(ink)) { fail named_like_a_draft(screen) }
  }

  if drafts.is_from_a_set(@name) and @is_at(beside(set, @name)) {
    fail named_like_a_draft("the input file")
  }
}

// Returns true if standard error goes to the input, which even a complaint would change. So this is
// asked before the input is opened. If that can't be looked at, it's left for the command to say
// why.
pub fn gets_standard_error(given: cli.FileOrDash) -> Bool {
  {
    input.stat(given.path()) is some(found)
      and io.stat("/dev/stderr") is some(log)
      and log.is_same_file(found)
  } catch _ {
    false
  }
}

fn InputFile.is_at(self, path: Path) -> Bool {
  stat = @stat else return false
  found = io.stat(path) catch e { fail lost_output(e.unquoted()) }
  found is some(existing) and existing.is_same_file(stat)
}

// This path is only for looking where a link leads. The save of a set follows none.
fn beside(set: Screens, name: Str) -> Path {
  path: Path = "{set.folder()}/{name}"
  path.any_links()
}

fn named_like_a_draft(what: Str) -> Failure {
  bad_input("{what} has the name of a hidden draft, which a save may clear, so give it another")
}
