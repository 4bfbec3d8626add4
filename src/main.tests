// These tests run the real main on a simulated machine.
import server/scenarios {
  CommandResult, check_all_or_nothing, check_concurrent, main_host, read_file, read_file_bytes,
  run_command, write_file,
}
import ./layout { Axis }
import ./model { Bound, Circumference, Gap, Job, Kind, Order, Start, Step, printed }
import ./samples { as_text, named, noise, pixels_of, with_strays }
import ./arrangement
import ./screens

pub const diamond = "0 1 0\n1 2 1\n0 1 0\n"

// Runs the scene on a machine that has the program, a motif "sprig" and a damaged one, "torn".
pub fn with_tool(scene: fn()) {
  files = [("sprig", "1 2 3\n4 5 6\n"), ("torn", "1 2 3\n4 5\n")]
  scenarios.run(main, autostart: false, files: files.map(x => (x.0, x.1.bytes)), scene)
}

pub fn refused(exit_code: u8, lines: [Str]) -> CommandResult {
  CommandResult { exit_code, stderr: "fabric: {lines.join("\n")}\n" }
}

test "PGM is chosen by name or by option, and is recognized when it's read" with scenarios {
  with_tool(() => {
    pgm = "P5\n4 1\n255\nabba"
    expect run_command("build - -c 4 -a mirror --format pgm", input: "97 98").stdout == pgm
    expect run_command("build - -c 4 -a mirror -o cloth.PGM", input: "97 98").exit_code == 0
    expect read_file("cloth.PGM") == pgm
    expect run_command("build cloth.PGM -c 4").stdout == "97 98 98 97\n"
    expect run_command("build - -c 4", input: "P5 4 1 255 abb")
      == refused(2, ["-: it doesn't have as many pixels as its header says"])
  })
}

test "a build that fails leaves the files alone" with scenarios {
  with_tool(() => {
    write_file("cloth", "old")
    expect run_command("build sprig -c 7 -o cloth").exit_code == 1
    expect run_command("build torn -c 6 -o cloth").exit_code == 2
    expect run_command("build sprig -c 6 -o ./sprig") == refused(2, ["--out names the input file"])
    expect run_command("build sprig -c 6 -o no/folder").exit_code == 3
    expect read_file("cloth") == "old" and read_file("sprig") == "1 2 3\n4 5 6\n"

    expect run_command("build sprig -c 3 -o cloth").stdout == ""
    expect read_file("cloth") == "1 2 3\n4 5 6\n"
  })
}

test "--out may not name the input, which is checked before any spacing" with scenarios {
  with_tool(() => {
    expect run_command("build sprig -c 7 -o ./sprig") == refused(2, ["--out names the input file"])
  })
}

test "an output in a folder that's closed to the planner exits with 3" with scenarios {
  with_tool(() => {
    write_file("locked/cloth", "old")
    main_host().edit_disk(disk => { disk.denied = ["locked/cloth"] })
    expect run_command("build sprig -c 6 -o locked/cloth").exit_code == 3
  })
}

test "after a crash or a disk fault, the output is the old one or the new one" with scenarios {
  with_tool(() => {
    write_file("cloth", "old")
    check_all_or_nothing(each("build sprig -c 6 -o cloth", "recover sprig -o cloth"))
  })
}

test "build writes a screen for each ink, in place of the cloth" with scenarios {
  with_tool(() => {
    write_file("m.txt", diamond)
    expect run_command("build m.txt -c 8 -a half-drop -s -2..0 -o rose.txt --screens")
      == CommandResult {
        stderr: """
          half-drop, 4 columns, spacing -1, row spacing 1, 8 x 4 pixels
          color 1: rose-1.txt
          color 2: rose-2.txt

          """,
      }

    expect read_file("rose-1.txt") == """
      255 0 255 0 255 0 255 0
      0 255 0 255 0 255 0 255
      255 0 255 0 255 0 255 0
      0 255 0 255 0 255 0 255

      """
    expect read_file("rose-2.txt") == """
      255 255 255 255 255 255 255 255
      255 0 255 255 255 0 255 255
      255 255 255 255 255 255 255 255
      255 255 255 0 255 255 255 0

      """
    expect read_file("rose.txt") is none and read_file("rose-0.txt") is none
  })
}

test "color 0 may be an ink, and an ink that's cut off gets a blank screen" with scenarios {
  with_tool(() => {
    write_file("m.txt", "0 9\n9 12\n")
    write_file("job.v2/cloth-12", "7 7\n")
    options = "-c 4 -a mirror --ground 9 --height 1 --format pgm -o job.v2/cloth --screens"
    run = run_command("build m.txt {options}")
    expect run.exit_code == 0 and run.stdout == ""
    expect run.stderr.lines()[1..] == ["color 0: job.v2/cloth-0", "color 12: job.v2/cloth-12"]
    expect run_command("build job.v2/cloth-0 -c 4").stdout == "0 255 255 0\n"
    expect run_command("build job.v2/cloth-12 -c 4").stdout == "255 255 255 255\n"
  })
}

test "screens need a name and some ink, which is checked before any spacing" with scenarios {
  with_tool(() => {
    expect run_command("build - -c 7 --screens", input: diamond)
      == refused(2, ["--screens needs --out, to name them"])
    expect run_command("build - -c 7 --ground 5 -o rose.txt --screens", input: "5 5\n5 5\n")
      == refused(2, ["the motif has no ink, only the ground's color"])
    expect run_command("build - -c 7 -o rose.txt --screens", input: diamond)
      == run_command("build - -c 7 -o rose.txt", input: diamond)
    expect read_file("rose-1.txt") is none
  })
}

test "a screen may not replace the input, but may be named after it" with scenarios {
  with_tool(() => {
    write_file("rose-2.txt", diamond)
    expect run_command("build rose-2.txt -c {each(6, 7)} -o ./rose.txt --screens")
      == refused(2, ["the screen ./rose-2.txt would replace the input file"])
    expect read_file("rose-1.txt") is none

    expect run_command("build rose-2.txt -c 3 -o rose-2.txt --screens").exit_code == 0
    expect read_file("rose-2-2.txt") == "255 255 255\n255 0 255\n255 255 255\n"
    expect read_file("rose-2.txt") == diamond
  })
}

test "saving screens keeps the files whose names are only like its drafts'" with scenarios {
  with_tool(() => {
    write_file("m.fabric-saving~.txt", "1 2\n")
    write_file("old.fabric-saving~0", "7 8\n")
    run = run_command("build m.fabric-saving~.txt -c 2 -o y.fabric-saving~.txt --screens")
    expect run.exit_code == 0 and run.stderr.contains("color 2: y.fabric-saving~-2.txt")
    expect read_file("m.fabric-saving~.txt") == "1 2\n"
    expect read_file("y.fabric-saving~-1.txt") == "0 255\n"
    expect read_file("y.fabric-saving~-2.txt") == "255 0\n"
    expect read_file("old.fabric-saving~0") == "7 8\n"
  })
}

test "if one screen can't be written, none is replaced" with scenarios {
  with_tool(() => {
    write_file("job/rose-1", "old")
    write_file("job/rose-6/notes", "a folder is in the way")
    expect run_command("build sprig -c 6 -o job/rose --screens")
      == refused(3, ["job/rose-6: it's a folder"])
    expect read_file("job/rose-1") == "old" and read_file("job/rose-2") is none
    for out in ["no/folder", "job/", "job/.", "job/.."] {
      expect run_command("build sprig -c 6 -o {out} --screens").exit_code == 3
    }
  })
}

// What interrupted runs have been seen to leave. The last two are from saves of x.txt.
const leftovers: List<Text> = [
  ".fabric-saving~0",
  ".fabric-saving~254",
  ".fabric-saving~1.old",
  "..fabric-saving~0.8e3746896d1d4fc3.saving~",
  "..fabric-saving~0.8e3746896d1d4fc3-2.saving~",
  ".x.txt.ab8af240ffd029a1.saving~",
  ".x.txt.ab8af240ffd029a1-2.saving~",
]

// The planner's own files have ordinary names, or a draft's with something added or changed.
fn own_names() -> List<Text> {
  var names: List<Text> = ["x.txt", "x-1.txt", "x-3.txt", ".hidden", ".fabric-saving~"]
  for draft in leftovers {
    names.extend(["m{draft}", "{draft}.txt", "{draft}~", "{draft[1..]}", "below/{draft}.txt"])
    names.extend(["~00", "~+0", "~255", "~0.m"].map(changed => draft.replace("~0", changed)))
  }

  names.filter(name => not leftovers.has(name))
}

// A save to some other name might leave this too.
fn is_like_a_draft(name: Str) -> Bool {
  leftovers.has(name) or (name.starts_with(".") and name.ends_with(".saving~"))
}

// Stet's runtime keeps each name that ends in .HASH-N.saving~ for its own saves, hidden or not.
fn is_reserved(name: Str) -> Bool {
  (hash, some(number)) =
    (name.strip_suffix(".saving~")?.cut_last('.').1 else "").cut('-') else return false
  hash.size == 16 and number.parse_digits(10) is not none
}

table Use | arguments: Str {
  cloth   | "build -c 2"
  screens | "build -c 2 --screens"
  misfit  | "build -c 3 --screens"
  motif   | "recover"
  list    | "spacings -c 2"
}

fn all_files() -> Map<Text, List<u8>> { main_host().edit_disk(disk => copy disk.files) }

// Runs the command on a disk that has a motif under every one of those names.
fn expect_no_file_harmed(use: Use, input: Str, out: Str) {
  with_tool(() => {
    for name in own_names() + leftovers { write_file(name, "1 2\n# {name}\n") }
    before = all_files()
    run = run_command("{use.arguments} {input}" + if use is :list { "" } else { " -o {out}" })
    after = all_files()

    wanted: List<Text> = match use {
      :cloth | :motif => [out]
      :screens | :misfit => [screens.path_for(out, 1), screens.path_for(out, 2)]
      :list => []
    }

    is_denied = use is not :misfit and wanted.any(name => is_reserved(name))
    may_be_refused = wanted.has(input) or (wanted + [input]).any(name => is_like_a_draft(name))
    expect run.exit_code == (if is_denied { 3 } else { u8(use is :misfit) })
      or (run.exit_code == 2 and may_be_refused)
    outputs = if run.exit_code == 0 { wanted } else { [] }
    expect after.get(input) == before.get(input)
    for name in outputs {
      expect after.has(name) and after.get(name) != before.get(name)
    }

    for name in before.keys() + after.keys() {
      is_cleared = leftovers.has(name) and not after.has(name)
      expect outputs.has(name) or is_cleared or after.get(name) == before.get(name)
    }
  })
}

test "a run changes only its outputs and its drafts, and never its input" (
  use: Use,
  input: u8,
  out: u8,
) with scenarios {
  names = leftovers + own_names()
  expect_no_file_harmed(use, names[Int(input) % names.size], names[Int(out) % names.size])
}

test "an input or a screen is never lost, even if it has the very name of a draft" with scenarios {
  (use, name) = (each(Use.all), each(leftovers + own_names()))
  (input, out) = each((copy name, "x.txt"), ("x.txt", copy name))
  expect_no_file_harmed(use, input, out)
}

test "an input with a draft's name is refused for screens, but its cloth can be printed"
    with scenarios {
  with_tool(() => {
    write_file(".fabric-saving~0", "97 98 99\n100 101 102\n")
    expect run_command("build .fabric-saving~0 -c 6 -o rose.txt --screens") == refused(2, [
      "the input file has the name of a hidden draft, which a save may clear, so give it another",
    ])
    printing = run_command("build .fabric-saving~0 -c 6 -a half-turn --format pgm")
    expect printing.exit_code == 0 and printing.stdout == "P5\n6 2\n255\nabcfeddefcba"
  })
}

test "screens clear the drafts of an earlier set, however large that was" with scenarios {
  with_tool(() => {
    for draft in leftovers { write_file(draft, "old") }
    expect run_command("build sprig -c 3 -o rose --screens").exit_code == 0
    expect leftovers.filter(draft => read_file(draft) is not none) == leftovers.last_items(2)
  })
}

test "two runs that write the same screens don't leave a mix of both" with scenarios {
  with_tool(() => {
    write_file("m", diamond)
    check_concurrent("build m -c 3 -o rose --screens", "build m -c 6 -o rose --screens")
  })
}

test "nested cloth is recovered as a motif that doesn't nest" with scenarios {
  with_tool(() => {
    cloth = run_command("build - -c 8 -a half-drop -s -1 --height 8", input: diamond).stdout
    recovery = run_command("recover - -o motif", input: cloth)
    expect rebuilt(recovery) == cloth and not recovery.stderr.contains(" -1")
  })
}

test "recover writes the motif, and says how it's laid out" with scenarios {
  with_tool(() => {
    build =
      "-c 20 --height 9 -a half-drop-mirror -s 2 --row-spacing 4 --ground 9 --start-x 1 --start-y 2"
    expect run_command("build sprig {build} -o cloth.pgm").exit_code == 0
    expect run_command("recover cloth.pgm") == CommandResult {
      stdout: "1 2 3\n4 5 6\n",
      stderr: "half-drop-mirror, motif 3 x 2, repeat 10 x 6\nto rebuild: fabric build MOTIF {build}\n",
    }

    expect run_command("recover cloth.pgm -o cloth.pgm")
      == refused(2, ["--out names the input file"])
  })
}

test "recover takes the plain lines around a motif for its spacing and its ground" with scenarios {
  with_tool(() => {
    two_repeats = """
      1 2 3 9 9 9 9 9 1 2 3 9 9 9 9 9
      4 5 6 9 9 9 9 9 4 5 6 9 9 9 9 9
      9 9 9 9 1 2 3 9 9 9 9 9 1 2 3 9
      9 9 9 9 4 5 6 9 9 9 9 9 4 5 6 9

      """
    build = "fabric build MOTIF -c 16 --height 8 -a half-drop -s 1 --row-spacing 2 --ground 9"
    expect run_command("recover -", input: two_repeats.repeat(2)) == CommandResult {
      stdout: "1 2 3\n4 5 6\n",
      stderr: "half-drop, motif 3 x 2, repeat 8 x 4\nto rebuild: {build}\n",
    }
  })
}

test "artwork with a column too many comes back whole, unless it's a swatch" with scenarios {
  with_tool(() => {
    artwork = "1 2 3 1 2 3 1\n4 5 6 4 5 6 4\n"
    whole = run_command("recover -", input: artwork)
    expect whole.exit_code == 0 and whole.stdout == artwork
    expect whole.stderr.contains("it would close at 6 or 9")
    swatch = run_command("recover - --swatch", input: artwork)
    expect swatch.exit_code == 0 and swatch.stdout == "1 2 3\n4 5 6\n"
    expect swatch.stderr.contains("the swatch is the left 7 pixels of that cylinder")
  })
}

test "artwork that breaks at the join gets a warning, and can be read as a swatch" with scenarios {
  with_tool(() => {
    write_file("cut", "1 2 2 1 1 2 2 1 1\n3 4 4 3 3 4 4 3 3\n")
    expect run_command("recover cut").stderr.lines() == [
      "straight, motif 9 x 2, repeat 9 x 2",
      "to rebuild: fabric build MOTIF -c 9 --height 2 -a straight",
      "warning: the artwork repeats every 4 pixels, but breaks at the join",
      "it would close at 8 or 12, and --swatch finds that smaller repeat",
    ]
    swatch = run_command("recover cut --swatch")
    expect swatch.stdout == "1 2\n3 4\n"
    expect swatch.stderr.lines() == [
      "mirror, motif 2 x 2, repeat 4 x 2",
      "to rebuild: fabric build MOTIF -c 12 --height 2 -a mirror",
      "the swatch is the left 9 pixels of that cylinder",
    ]
  })
}

// Returns a file's numbers row by row, without the program's own parser.
fn numbers_in(file: Str) -> List<List<Int>> {
  text = read_file(file) else panic("{file} is missing")
  text.lines().map(line => line.words().map(word => word.to_int() else panic("not a number")))
}

// Prints each of these screens in turn on plain cloth, and checks that no pixel is inked twice.
fn printed_with(inks: [u8], ground: u8, width: Size, height: Size) -> List<List<Int>> {
  var cloth = List.filled(height, List.filled(width, Int(ground)))
  for ink in inks {
    screen = numbers_in("rose-{ink}")
    expect screen.size == height and screen.all(row => row.size == width)
    for y, row in screen {
      for x, shade in row {
        if shade == 255 { continue }
        expect shade == 0 and cloth[y][x] == ground
        cloth[y][x] = ink
      }
    }
  }

  cloth
}

test "printed together, the screens give the cloth that the same options build" (
  job: Job,
  bounds: (Bound, Bound),
  row_spacing: Bound?,
  step: Step,
  height: Circumference?,
) with scenarios {
  order = job.order(bounds, row_spacing)
  circumference = 2 * step * order.kind.columns
  var build = "build - -a {order.kind.title} -c {circumference} --ground {order.ground} -o rose"
  build += " -s {order.low}..9 --start-x {order.start_x} --start-y {order.start_y}"
  if order.row_spacing is some(given) { build += " --row-spacing {given}" }
  if height is some(given) { build += " --height {given}" }
  inks = Set.of(pixels_of(order.motif)).keys().filter(color => color != order.ground).sorted()
  with_tool(() => {
    separated = run_command("{build} --screens", input: as_text(order.motif))
    expect read_file("rose") is none
    whole = run_command(build, input: as_text(order.motif))
    if inks.is_empty() {
      expect separated == refused(2, ["the motif has no ink, only the ground's color"])
    } else if whole.exit_code != 0 {
      expect separated == whole and read_file("rose-{inks[0]}") is none
    } else {
      list = inks.map(ink => "color {ink}: rose-{ink}\n").join("")
      expect separated == CommandResult { stderr: whole.stderr + list }
      cloth = numbers_in("rose")
      expect printed_with(inks, order.ground, circumference, cloth.size) == cloth
    }
  })
}

// Runs the command that recover printed, on the file "motif".
fn rebuilt(recovery: CommandResult) -> Text {
  options = recovery.stderr.lines()[1].strip_prefix("to rebuild: fabric build MOTIF")
    else panic("no command")
  run_command("build motif{options}").stdout
}

test "the command that recover prints rebuilds the artwork" (job: Job, extra_rows: Start)
    with scenarios {
  artwork = as_text(job.artwork(1 + extra_rows))
  with_tool(() => {
    expect rebuilt(run_command("recover - -o motif", input: artwork)) == artwork
  })
}

test "the command that's printed for a swatch rebuilds it, at the left of a cylinder" (
  job: Job,
  cut: Start,
  strays: Gap,
) with scenarios {
  cloth = with_strays(job.artwork(2 * job.layout().repeat_height()), strays / 2, job.seed)
  swatch = cloth.window(cut % cloth.width, 0, cloth.width - cut % cloth.width, cloth.height)
  with_tool(() => {
    cylinder = rebuilt(run_command("recover - --swatch -o motif", input: as_text(swatch)))
    expect cylinder.lines().map(line => line.words().list().first_items(swatch.width).join(" "))
      == as_text(swatch).lines().map(line => "{line}")
  })
}

test "any layout's options read back as that layout" (job: Job) {
  found = Recovery { motif: job.motif(), layout: job.layout() }
  artwork = job.artwork(3)
  expect rebuilds(report.rebuild_options(found.layout, artwork), found, artwork)
}

test "the check of the printed command notices any option that's wrong or left out" {
  layout = Layout {
    arrangement: named("half-drop"),
    across: Axis { size: 3, spacing: 2, start: 1 },
    down: Axis { size: 2, spacing: 4, start: 2 },
    ground: 9,
  }

  found = Recovery { motif: noise(3, 2, 256, 1), layout }
  artwork = printed(found.motif, layout, 20, 9)
  typed = "-c 20 --height 9 -a half-drop -s 2 --row-spacing 4 --ground 9 --start-x 1 --start-y 2"
  expect rebuilds(typed, found, artwork)
  for option in typed.words().list().chunks(2) {
    expect not rebuilds(typed.replace(option.join(" "), ""), found, artwork)
  }

  for (right, wrong) in [
    ("-c 20", "-c 10"),
    ("-c 20", "-c 30"),
    ("height 9", "height 8"),
    ("drop", "turn"),
    ("ground", "color"),
  ] {
    expect not rebuilds(typed.replace(right, wrong), found, artwork)
  }
}

test "bad input exits with 2" with scenarios {
  with_tool(() => {
    expect run_command("spacings lost -c 9") == refused(2, ["lost: no such file or folder"])
    expect run_command("spacings torn -c 9")
      == refused(2, ["torn: line 2: the row's width is 2, but the first row's is 3"])
    expect run_command("recover -") == refused(2, ["-: it has no color numbers"])
    expect run_command("recover -", input: "1 300")
      == refused(2, ["-: line 1, column 3: expected a color number from 0 to 255"])
    for options in ["", "-c 0", "-c 9 -a paisley", "-c 9 -s 4..2"] {
      expect run_command("spacings sprig {options}").exit_code == 2
    }
  })
}

test "a spreadsheet's error cell is refused by every command" with scenarios {
  with_tool(() => {
    command = each("build - -c 3", "spacings - -c 3", "recover -")
    advice = "expected a color number, or a comment, which needs a space after its #"
    expect run_command(command, input: "1,2,3\n#N/A,5,6\n7,8,9\n")
      == refused(2, ["-: line 2, column 1: {advice}"])
    expect run_command(command, input: "1\t2\t#REF!\n4\t5\t#REF!\n")
      == refused(2, ["-: line 1, column 5: {advice}"])
  })
}

test "a comment's # is followed by a space, a tab or the line's end, except in a PGM"
    with scenarios {
  with_tool(() => {
    text = "#\r\n# a rose, was #N/A\n1 2 # top\n3,4,#\tmiddle\n5 6#"
    expect run_command("build - -c 4", input: text).stdout == "1 2 1 2\n3 4 3 4\n5 6 5 6\n"
    expect run_command("build - -c 4 -a mirror", input: "P5\n#Studio\n2 1\n255\nab").stdout
      == "97 98 98 97\n"
  })
}

test "the help names every arrangement" with scenarios {
  with_tool(() => {
    help = run_command("--help").stdout
    for (name, _) in arrangement.catalog { expect help.contains(name) }
  })
}
