// The cloth that build writes.
import server/scenarios { CommandResult, read_file_bytes, run_command }
import ../formats { Format }
import ../main { diamond, with_tool }
import ../model { Job, Start }
import ../samples { as_text, pixels_of }

test "build covers the cylinder" with scenarios {
  with_tool(() => {
    expect run_command("build sprig -c 12 -a half-drop") == CommandResult {
      stdout: "1 2 3 4 5 6 1 2 3 4 5 6\n4 5 6 1 2 3 4 5 6 1 2 3\n",
      stderr: "half-drop, 4 columns, spacing 0, row spacing 0, 12 x 2 pixels\n",
    }

    expect run_command("build sprig -c 8 -a mirror-both -s 0..3 --ground 9").stdout == """
      1 2 3 9 3 2 1 9
      4 5 6 9 6 5 4 9
      9 9 9 9 9 9 9 9
      4 5 6 9 6 5 4 9
      1 2 3 9 3 2 1 9
      9 9 9 9 9 9 9 9

      """
    expect run_command("build sprig -c 6 -a quarter-turn").stdout == """
      1 2 3 0 4 1
      4 5 6 0 5 2
      0 0 0 0 6 3
      3 6 0 0 0 0
      2 5 0 6 5 4
      1 4 0 3 2 1

      """
    expect run_command("build sprig -c 3 --start-x 1 --start-y 1 --height 3").stdout
      == "6 4 5\n3 1 2\n6 4 5\n"
  })
}

test "a drop is reported in its lowest terms, and its rows move apart to make it whole"
    with scenarios {
  with_tool(() => {
    expect run_command("build - -c 5 -a 4/10-drop", input: "1\n2\n") == CommandResult {
      stdout: "1 0 2 0 0\n2 0 0 1 0\n0 1 0 2 0\n0 2 0 0 1\n0 0 1 0 2\n",
      stderr: "2/5-drop, 5 columns, spacing 0, row spacing 3, 5 x 5 pixels\n",
    }
  })
}

test "build nests copies as tightly as their ink allows" with scenarios {
  with_tool(() => {
    expect run_command("build - -c 8 -a half-drop -s -2..0", input: diamond) == CommandResult {
      stdout: "0 1 0 1 0 1 0 1\n1 2 1 0 1 2 1 0\n0 1 0 1 0 1 0 1\n1 0 1 2 1 0 1 2\n",
      stderr: "half-drop, 4 columns, spacing -1, row spacing 1, 8 x 4 pixels\n",
    }

    brick = "build - -c 8 -a brick -s -1..3 --row-spacing -1 --ground 5 --height 3"
    expect run_command(brick, input: "5 1 5\n2 3 4\n") == CommandResult {
      stdout: "4 1 2 3 4 1 2 3\n2 3 4 1 2 3 4 1\n4 1 2 3 4 1 2 3\n",
      stderr: "brick, 2 columns, spacing 1, row spacing -1, 8 x 3 pixels\n",
    }

    turned = "build - -c 12 -a quarter-turn -s -3..2 --start-x 1 --start-y 2"
    expect run_command(turned, input: "1 2 0 0\n0 3 0 4\n") == CommandResult {
      stdout: """
        3 0 0 0 4 0 3 0 0 0 4 0
        2 1 2 3 0 0 2 1 2 3 0 0
        1 0 1 0 0 0 1 0 1 0 0 0
        2 1 2 0 0 3 2 1 2 0 0 3
        0 0 3 0 4 0 0 0 3 0 4 0
        0 0 0 4 0 4 0 0 0 4 0 4

        """,
      stderr: "quarter-turn, 4 columns, spacing -1, row spacing -1, 12 x 6 pixels\n",
    }
  })
}

// The proofs begin at the options as they're read, so this starts from what's typed.
test "build writes what the model prints" (job: Job, extra_rows: Start, format: Format)
    with scenarios {
  (across, down) = (job.layout().across, job.layout().down)
  options = [
    "-a {job.kind.title} -c {job.circumference()} --height {1 + extra_rows} --format {format.name}",
    "-s {across.spacing} --row-spacing {down.spacing} --ground {job.ground}",
    "--start-x {job.start_x} --start-y {job.start_y}",
  ].join(" ")
  artwork = job.artwork(1 + extra_rows)
  expected = match format {
    :text => as_text(artwork).into_bytes()
    :pgm => concat(["P5\n{artwork.width} {artwork.height}\n255\n", pixels_of(artwork)])
  }

  with_tool(() => {
    expect run_command("build - {options} -o cloth", input: as_text(job.motif())).exit_code == 0
    expect read_file_bytes("cloth") == expected
  })
}
