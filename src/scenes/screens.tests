// The screens that build writes with --screens.
import server/scenarios { CommandResult, read_file, run_command, write_file }
import ../main { diamond, refused, with_tool }
import ../model { Bound, Circumference, Job, Step }
import ../samples { as_text, pixels_of }

// Returns a file's numbers row by row, without the program's own parser.
fn numbers_in(file: Str) -> List<List<Int>> {
  text = read_file(file) else panic("{file} is missing")
  text.lines().map(line => line.words().map(word => word.to_int() else panic("not a number")))
}

// Prints each of these screens in turn on plain cloth, and checks that no pixel is inked twice.
fn printed_with(inks: [u8], ground: u8, width: Size, height: Size) -> List<List<Int>> {
  var cloth = List.filled(height, List.filled(width, Int(ground)))
  for ink in inks {
    screen = numbers_in("rose-{ink}")
    expect screen.size == height and screen.all(row => row.size == width)
    for y, row in screen {
      for x, shade in row {
        if shade == 255 { continue }
        expect shade == 0 and cloth[y][x] == ground
        cloth[y][x] = ink
      }
    }
  }

  cloth
}

test "build writes a screen for each ink, in place of the cloth" with scenarios {
  with_tool(() => {
    write_file("m.txt", diamond)
    expect run_command("build m.txt -c 8 -a half-drop -s -2..0 -o rose.txt --screens")
      == CommandResult {
        stderr: """
          half-drop, 4 columns, spacing -1, row spacing 1, 8 x 4 pixels
          color 1: rose-1.txt
          color 2: rose-2.txt

          """,
      }

    expect read_file("rose-1.txt") == """
      255 0 255 0 255 0 255 0
      0 255 0 255 0 255 0 255
      255 0 255 0 255 0 255 0
      0 255 0 255 0 255 0 255

      """
    expect read_file("rose-2.txt") == """
      255 255 255 255 255 255 255 255
      255 0 255 255 255 0 255 255
      255 255 255 255 255 255 255 255
      255 255 255 0 255 255 255 0

      """
    expect read_file("rose.txt") is none and read_file("rose-0.txt") is none
  })
}

test "color 0 may be an ink, and an ink that's cut off gets a blank screen" with scenarios {
  with_tool(() => {
    write_file("m.txt", "0 9\n9 12\n")
    write_file("job.v2/cloth-12", "7 7\n")
    options = "-c 4 -a mirror --ground 9 --height 1 --format pgm -o job.v2/cloth --screens"
    run = run_command("build m.txt {options}")
    expect run.exit_code == 0 and run.stdout == ""
    expect run.stderr.lines()[1..] == ["color 0: job.v2/cloth-0", "color 12: job.v2/cloth-12"]
    expect run_command("build job.v2/cloth-0 -c 4").stdout == "0 255 255 0\n"
    expect run_command("build job.v2/cloth-12 -c 4").stdout == "255 255 255 255\n"
  })
}

test "screens need a name and some ink, which is checked before any spacing" with scenarios {
  with_tool(() => {
    expect run_command("build - -c 7 --screens", input: diamond)
      == refused(2, ["--screens needs --out, to name them"])
    expect run_command("build - -c 7 --ground 5 -o rose.txt --screens", input: "5 5\n5 5\n")
      == refused(2, ["the motif has no ink, only the ground's color"])
    expect run_command("build - -c 7 -o rose.txt --screens", input: diamond)
      == run_command("build - -c 7 -o rose.txt", input: diamond)
    expect read_file("rose-1.txt") is none
  })
}

test "printed together, the screens give the cloth that the same options build" (
  job: Job,
  bounds: (Bound, Bound),
  row_spacing: Bound?,
  step: Step,
  height: Circumference?,
) with scenarios {
  order = job.order(bounds, row_spacing)
  circumference = 2 * step * order.kind.columns
  var build = "build - -a {order.kind.title} -c {circumference} --ground {order.ground} -o rose"
  build += " -s {order.low}..9 --start-x {order.start_x} --start-y {order.start_y}"
  if order.row_spacing is some(given) { build += " --row-spacing {given}" }
  if height is some(given) { build += " --height {given}" }
  inks = Set.of(pixels_of(order.motif)).keys().filter(color => color != order.ground).sorted()
  with_tool(() => {
    separated = run_command("{build} --screens", input: as_text(order.motif))
    expect read_file("rose") is none
    whole = run_command(build, input: as_text(order.motif))
    if inks.is_empty() {
      expect separated == refused(2, ["the motif has no ink, only the ground's color"])
    } else if whole.exit_code != 0 {
      expect separated == whole and read_file("rose-{inks[0]}") is none
    } else {
      list = inks.map(ink => "color {ink}: rose-{ink}\n").join("")
      expect separated == CommandResult { stderr: whole.stderr + list }
      cloth = numbers_in("rose")
      expect printed_with(inks, order.ground, circumference, cloth.size) == cloth
    }
  })
}
