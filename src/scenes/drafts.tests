// Saves clear their own hidden drafts, and no other file, however like one its name is.
import server/scenarios { main_host, read_file, run_command, write_file }
import ../main { refused, with_tool }
import ../screens

// What interrupted runs have been seen to leave. The last two are from saves of x.txt.
const leftovers: List<Text> = [
  ".fabric-saving~0",
  ".fabric-saving~254",
  ".fabric-saving~1.old",
  "..fabric-saving~0.8e3746896d1d4fc3.saving~",
  "..fabric-saving~0.8e3746896d1d4fc3-2.saving~",
  ".x.txt.ab8af240ffd029a1.saving~",
  ".x.txt.ab8af240ffd029a1-2.saving~",
]

// The planner's own files have ordinary names, or a draft's with something added or changed.
fn own_names() -> List<Text> {
  var names: List<Text> = ["x.txt", "x-1.txt", "x-3.txt", ".hidden", ".fabric-saving~"]
  for draft in leftovers {
    names.extend(["m{draft}", "{draft}.txt", "{draft}~", "{draft[1..]}", "below/{draft}.txt"])
    names.extend(["~00", "~+0", "~255", "~0.m"].map(changed => draft.replace("~0", changed)))
  }

  names.filter(name => not leftovers.has(name))
}

// A save to some other name might leave this too.
fn is_like_a_draft(name: Str) -> Bool {
  leftovers.has(name) or (name.starts_with(".") and name.ends_with(".saving~"))
}

// Stet's runtime keeps each name that ends in .HASH-N.saving~ for its own saves, hidden or not.
fn is_reserved(name: Str) -> Bool {
  (hash, some(number)) =
    (name.strip_suffix(".saving~")?.cut_last('.').1 else "").cut('-') else return false
  hash.size == 16 and number.parse_digits(10) is not none
}

table Use | arguments: Str {
  cloth   | "build -c 2"
  screens | "build -c 2 --screens"
  misfit  | "build -c 3 --screens"
  motif   | "recover"
  list    | "spacings -c 2"
}

fn all_files() -> Map<Text, List<u8>> { main_host().edit_disk(disk => copy disk.files) }

// Runs the command on a disk that has a motif under every one of those names.
fn expect_no_file_harmed(use: Use, input: Str, out: Str) {
  with_tool(() => {
    for name in own_names() + leftovers { write_file(name, "1 2\n# {name}\n") }
    before = all_files()
    run = run_command("{use.arguments} {input}" + if use is :list { "" } else { " -o {out}" })
    after = all_files()

    wanted: List<Text> = match use {
      :cloth | :motif => [out]
      :screens | :misfit => [screens.path_for(out, 1), screens.path_for(out, 2)]
      :list => []
    }

    is_denied = use is not :misfit and wanted.any(name => is_reserved(name))
    may_be_refused = wanted.has(input) or (wanted + [input]).any(name => is_like_a_draft(name))
    expect run.exit_code == (if is_denied { 3 } else { u8(use is :misfit) })
      or (run.exit_code == 2 and may_be_refused)
    outputs = if run.exit_code == 0 { wanted } else { [] }
    expect after.get(input) == before.get(input)
    for name in outputs {
      expect after.has(name) and after.get(name) != before.get(name)
    }

    for name in before.keys() + after.keys() {
      is_cleared = leftovers.has(name) and not after.has(name)
      expect outputs.has(name) or is_cleared or after.get(name) == before.get(name)
    }
  })
}

test "a run changes only its outputs and its drafts, and never its input" (
  use: Use,
  input: u8,
  out: u8,
) with scenarios {
  names = leftovers + own_names()
  expect_no_file_harmed(use, names[Int(input) % names.size], names[Int(out) % names.size])
}

test "an input or a screen is never lost, even if it has the very name of a draft" with scenarios {
  (use, name) = (each(Use.all), each(leftovers + own_names()))
  (input, out) = each((copy name, "x.txt"), ("x.txt", copy name))
  expect_no_file_harmed(use, input, out)
}

test "an input with a draft's name is refused for screens, but its cloth can be printed"
    with scenarios {
  with_tool(() => {
    write_file(".fabric-saving~0", "97 98 99\n100 101 102\n")
    expect run_command("build .fabric-saving~0 -c 6 -o rose.txt --screens") == refused(2, [
      "the input file has the name of a hidden draft, which a save may clear, so give it another",
    ])
    printing = run_command("build .fabric-saving~0 -c 6 -a half-turn --format pgm")
    expect printing.exit_code == 0 and printing.stdout == "P5\n6 2\n255\nabcfeddefcba"
  })
}

test "saving screens keeps the files whose names are only like its drafts'" with scenarios {
  with_tool(() => {
    write_file("m.fabric-saving~.txt", "1 2\n")
    write_file("old.fabric-saving~0", "7 8\n")
    run = run_command("build m.fabric-saving~.txt -c 2 -o y.fabric-saving~.txt --screens")
    expect run.exit_code == 0 and run.stderr.contains("color 2: y.fabric-saving~-2.txt")
    expect read_file("m.fabric-saving~.txt") == "1 2\n"
    expect read_file("y.fabric-saving~-1.txt") == "0 255\n"
    expect read_file("y.fabric-saving~-2.txt") == "255 0\n"
    expect read_file("old.fabric-saving~0") == "7 8\n"
  })
}

test "screens clear the drafts of an earlier set, however large that was" with scenarios {
  with_tool(() => {
    for draft in leftovers { write_file(draft, "old") }
    expect run_command("build sprig -c 3 -o rose --screens").exit_code == 0
    expect leftovers.filter(draft => read_file(draft) is not none) == leftovers.last_items(2)
  })
}
