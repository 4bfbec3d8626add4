// The motif that recover writes, and the command that it prints to rebuild the artwork.
import server/scenarios { CommandResult, run_command, write_file }
import ../main { diamond, refused, with_tool }
import ../model { Gap, Job, Start }
import ../samples { as_text, with_strays }

// Runs the command that recover printed, on the file "motif".
fn rebuilt(recovery: CommandResult) -> Text {
  options = recovery.stderr.lines()[1].strip_prefix("to rebuild: fabric build MOTIF")
    else panic("no command")
  run_command("build motif{options}").stdout
}

test "recover writes the motif, and says how it's laid out" with scenarios {
  with_tool(() => {
    build =
      "-c 20 --height 9 -a half-drop-mirror -s 2 --row-spacing 4 --ground 9 --start-x 1 --start-y 2"
    expect run_command("build sprig {build} -o cloth.pgm").exit_code == 0
    expect run_command("recover cloth.pgm") == CommandResult {
      stdout: "1 2 3\n4 5 6\n",
      stderr: "half-drop-mirror, motif 3 x 2, repeat 10 x 6\nto rebuild: fabric build MOTIF {build}\n",
    }

    expect run_command("recover cloth.pgm -o cloth.pgm")
      == refused(2, ["--out names the input file"])
  })
}

test "recover takes the plain lines around a motif for its spacing and its ground" with scenarios {
  with_tool(() => {
    two_repeats = """
      1 2 3 9 9 9 9 9 1 2 3 9 9 9 9 9
      4 5 6 9 9 9 9 9 4 5 6 9 9 9 9 9
      9 9 9 9 1 2 3 9 9 9 9 9 1 2 3 9
      9 9 9 9 4 5 6 9 9 9 9 9 4 5 6 9

      """
    build = "fabric build MOTIF -c 16 --height 8 -a half-drop -s 1 --row-spacing 2 --ground 9"
    expect run_command("recover -", input: two_repeats.repeat(2)) == CommandResult {
      stdout: "1 2 3\n4 5 6\n",
      stderr: "half-drop, motif 3 x 2, repeat 8 x 4\nto rebuild: {build}\n",
    }
  })
}

test "artwork that breaks at the join gets a warning, and can be read as a swatch" with scenarios {
  with_tool(() => {
    write_file("cut", "1 2 2 1 1 2 2 1 1\n3 4 4 3 3 4 4 3 3\n")
    expect run_command("recover cut").stderr.lines() == [
      "straight, motif 9 x 2, repeat 9 x 2",
      "to rebuild: fabric build MOTIF -c 9 --height 2 -a straight",
      "warning: the artwork repeats every 4 pixels, but breaks at the join",
      "it would close at 8 or 12, and --swatch finds that smaller repeat",
    ]
    swatch = run_command("recover cut --swatch")
    expect swatch.stdout == "1 2\n3 4\n"
    expect swatch.stderr.lines() == [
      "mirror, motif 2 x 2, repeat 4 x 2",
      "to rebuild: fabric build MOTIF -c 12 --height 2 -a mirror",
      "the swatch is the left 9 pixels of that cylinder",
    ]
  })
}

test "artwork with a column too many comes back whole, unless it's a swatch" with scenarios {
  with_tool(() => {
    artwork = "1 2 3 1 2 3 1\n4 5 6 4 5 6 4\n"
    whole = run_command("recover -", input: artwork)
    expect whole.exit_code == 0 and whole.stdout == artwork
    expect whole.stderr.contains("it would close at 6 or 9")
    swatch = run_command("recover - --swatch", input: artwork)
    expect swatch.exit_code == 0 and swatch.stdout == "1 2 3\n4 5 6\n"
    expect swatch.stderr.contains("the swatch is the left 7 pixels of that cylinder")
  })
}

test "nested cloth is recovered as a motif that doesn't nest" with scenarios {
  with_tool(() => {
    cloth = run_command("build - -c 8 -a half-drop -s -1 --height 8", input: diamond).stdout
    recovery = run_command("recover - -o motif", input: cloth)
    expect rebuilt(recovery) == cloth and not recovery.stderr.contains(" -1")
  })
}

test "the command that recover prints rebuilds the artwork" (job: Job, extra_rows: Start)
    with scenarios {
  artwork = as_text(job.artwork(1 + extra_rows))
  with_tool(() => {
    expect rebuilt(run_command("recover - -o motif", input: artwork)) == artwork
  })
}

test "the command that's printed for a swatch rebuilds it, at the left of a cylinder" (
  job: Job,
  cut: Start,
  strays: Gap,
) with scenarios {
  cloth = with_strays(job.artwork(2 * job.layout().repeat_height()), strays / 2, job.seed)
  swatch = cloth.window(cut % cloth.width, 0, cloth.width - cut % cloth.width, cloth.height)
  with_tool(() => {
    cylinder = rebuilt(run_command("recover - --swatch -o motif", input: as_text(swatch)))
    expect cylinder.lines().map(line => line.words().list().first_items(swatch.width).join(" "))
      == as_text(swatch).lines().map(line => "{line}")
  })
}
