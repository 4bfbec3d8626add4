import file_details
import system { FakeDisk }

with Fs, Disk, FileInfo, FileControl = FakeDisk.new()

const names: List<Text> = ["a", "b", "c"]

// One of the set is new, and one file is no part of it.
fn set_up() {
  io.make_folders("job")
  for name in ["a", "c", "other"] { io.save("job/{name}", "old {name}") }
}

const old_files: List<Text> = ["a: old a", "c: old c", "other: old other"]
const new_files: List<Text> = ["a: new a", "b: new b", "c: new c", "other: old other"]

fn save_set(version: Str) {
  save("job", names, (index, add) => {
    add("{version} ")
    add(names[index])
  })
}

fn listing() -> List<Text> {
  io.list_names("job").map(name => "{name}: {io.read_text("job/{name}")}")
}

fn visible_files() -> List<Text> { listing().filter(line => not line.starts_with(".")) }

test "a set replaces the old files, and outlasts a power cut" {
  set_up()
  Fs.supports_swaps = each(true, false)
  save_set("new")
  expect listing() == new_files
  Disk.restart(each(0..10))
  expect visible_files() == new_files
}

test "a disk that fills up at the last file leaves all the old ones" {
  set_up()
  Fs.free_bytes = 12
  expect save_set("new") fails io.Error { path: "job/c", reason: :full, .. }
  expect listing() == old_files
}

// The faults below have to reach a save's last step.
const max_calls = 120
const max_changes = 45

test "a save takes fewer steps than the faults cover" {
  set_up()
  Fs.supports_swaps = each(true, false)
  (Fs.failing_calls, Fs.failing_changes) = ([max_calls], [max_changes])
  save_set("new")
  expect not Fs.failing_calls.is_empty() and not Fs.failing_changes.is_empty()
}

test "whichever call fails, the files are all new if the save succeeds, and all old if it doesn't" {
  set_up()
  Fs.supports_swaps = each(true, false)
  Fs.failing_calls = [each(0..max_calls)]
  is_saved = {
    save_set("new")
    true
  } catch _ {
    false
  }

  Fs.failing_calls = []
  expect if is_saved { visible_files() == new_files } else { listing() == old_files }
}

test "if a failed save can't be undone, the failure says so, and no old file is lost" {
  set_up()
  Fs.supports_swaps = each(true, false)
  Fs.failing_changes = [each(0..max_changes), each(0..4)]
  save_set("new") catch e {
    Fs.failing_changes = []
    expect e.may_be_partly_done or visible_files() == old_files
    expect ["old a", "old c"].all(text => listing().any(line => line.ends_with(text)))
  }
}

test "a power cut leaves each file old or new, and the next save clears up" {
  set_up()
  Disk.power_loss_after = each(0..max_changes)
  save_set("new") catch _ {}
  Disk.restart(each(0..5))
  Disk.power_loss_after = -1
  expect visible_files().all(line => old_files.has(line) or new_files.has(line))
  expect io.exists("job/a") and io.exists("job/c")
  save_set("new")
  expect listing() == new_files
}

test "a file that's read-only stops the whole set, and the others keep their permissions" {
  set_up()
  file_details.chmod("job/a", 0o640)
  file_details.chmod("job/c", 0o444)
  expect save_set("new") fails io.Error { path: "job/c", reason: :denied, .. }
  expect listing() == old_files

  file_details.chmod("job/c", 0o644)
  save_set("new")
  expect file_details.metadata("job/a", follow: false) is some(found)
    and found.mode & 0o777 == 0o640
}

test "a link or a folder isn't cleared, even if it has a draft's name" {
  set_up()
  file_details.make_symlink("other", "job/.fabric-saving~7")
  io.make_folders("job/.fabric-saving~8")
  save_set("new")
  expect io.list_names("job") == [".fabric-saving~7", ".fabric-saving~8", "a", "b", "c", "other"]
}

test "a link isn't followed or replaced" {
  set_up()
  file_details.make_symlink("other", "job/b")
  expect save_set("new") fails io.Error { path: "job/b", reason: :denied, .. }
  expect listing() == ["a: old a", "b: old other", "c: old c", "other: old other"]
}
