// Saves files that only make sense together. Each is written as a hidden draft, and the drafts take
// the old files' places once all of them are complete.
import io
import system
import unix { FileControl }
import ./drafts

// `fill` is given the index of each name in turn, and adds that file's bytes. After a failure the
// files are as they were, unless it says that it `may_be_partly_done`. A crash leaves no file half
// written, but may leave some old and some new, or one missing if the disk can't swap.
pub fn save(path: Path, names: [Text], fill: fn(Size, fn([u8]) fails io.Error) fails io.Error) {
  require names.size <= drafts.max_set_size, not names.any(name => drafts.is_from_a_set(name))

  // In that folder, only these files and their drafts change, and only drafts are removed.
  claim never uses files except [
    files.read,
    io.Folder.open_to_edit,
    io.Folder.lock,
    FileControl.check_write_access_in,
    io.Folder.stage,
    io.Folder.save_with,
    io.Folder.swap,
    io.Folder.rename,
    io.Folder.remove,
    io.Folder.sync,
  ]
  claim before io.Folder.open_to_edit(opened) { opened.bytes == path.bytes }
  claim before io.Folder.stage(at: draft) { is_ours(draft, names) }
  claim before io.Folder.save_with(path: draft) { is_ours(draft, names) }
  claim before io.Folder.swap(_, from, to, _) { is_ours(from, names) and is_ours(to, names) }
  claim before io.Folder.rename(_, from, to, _) { is_ours(from, names) and is_ours(to, names) }
  claim before io.Folder.remove(_, name, _) { drafts.is_from_a_set(name) }

  folder = io.Folder.open_to_edit(path)
  _lock = folder.lock()  // Runs take turns, so any drafts are from one that was interrupted.
  for name in names { check_writable(folder, name) }
  remove_drafts(folder)

  var moves = List<Move>()
  {
    for index, name in names {
      // An empty draft takes the old file's permissions. It's filled by a save, which is quicker
      // than `stage_with`, since the disk gets to work before the last byte is added.
      {
        folder.stage(name, [], at: drafts.name_for(index), durable: false)
        folder.save_with(drafts.name_for(index), add => fill(index, add))
      } catch e {
        fail folder.error(name, e.reason)
      }
    }

    for index, name in names {
      put_in_place(folder, drafts.name_for(index), name, edit moves) catch e {
        fail folder.error(name, e.reason)
      }
    }

    folder.sync()
  } catch e {
    undo(folder, moves) catch _ { fail io.Error { ..e, may_be_partly_done: true } }
    tidy(folder)
    fail e
  }

  tidy(folder)
}

// This is one of the set, its draft, or its old file that has made way.
spec fn is_ours(name: Str, names: [Text]) -> Bool {
  any index in 0..names.size {
    draft = drafts.name_for(index)
    name == names[index] or name == draft or name == drafts.old_name(draft)
  }
}

// A rename would replace even a file that's read-only, which a single save refuses to do.
fn check_writable(folder: io.Folder, name: Str) {
  match FileControl.check_write_access_in(folder.handle, system.raw_name_bytes(name), true) {
    :done | :unsupported => {}
    :failed(reason) => fail folder.error(name, reason)
  }
}

// A change of names that may have to be undone.
type Move = swapped(Text, Text) | renamed(from: Text, to: Text)

// The old file is kept under a hidden name.
fn put_in_place(folder: io.Folder, draft: Str, name: Str, edit moves: List<Move>) {
  if folder.exists(name) {
    if folder.swap(draft, name, durable: false) {
      moves.push(:swapped(draft, name))
      return
    }

    // Some disks, such as a network's, can't swap.
    rename(folder, name, drafts.old_name(draft), edit moves)
  }

  rename(folder, draft, name, edit moves)
}

fn rename(folder: io.Folder, from: Str, to: Str, edit moves: List<Move>) {
  folder.rename(from, to, durable: false)
  moves.push(:renamed(from, to))
}

// This doesn't sync, since a folder whose sync has failed goes on failing.
fn undo(folder: io.Folder, moves: [Move]) {
  for move in reverse moves {
    match move {
      :swapped(draft, name) => folder.rename(draft, name, durable: false)
      :renamed(from, to) => folder.rename(to, from, durable: false)
    }
  }
}

// No run makes a link or a folder, so those are the planner's, whatever their names.
fn remove_drafts(folder: io.Folder) {
  for name in folder.list_names() {
    if drafts.is_from_a_set(name) and folder.stat(name)?.kind == :file {
      folder.remove(name, durable: false)
    }
  }
}

// By now the save has succeeded or failed, and the next one removes whatever this can't.
fn tidy(folder: io.Folder) {
  remove_drafts(folder) catch e {
    system.ignore_failure(e, "a hidden file is left behind: {e}")
  }
}
