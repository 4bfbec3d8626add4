// These tests run the real main on a simulated machine.
import server/scenarios { CommandResult, run_command }

fn with_tool(scene: fn()) {
  files = [("sprig", "1 2 3\n4 5 6\n"), ("torn", "1 2 3\n4 5\n")]
  scenarios.run(main, autostart: false, files: files.map(x => (x.0, x.1.bytes)), scene)
}

fn refused(exit_code: u8, lines: [Str]) -> CommandResult {
  CommandResult { exit_code, stderr: "fabric: {lines.join("\n")}\n" }
}

test "spacings lists what closes" with scenarios {
  with_tool(() => {
    expect run_command("spacings sprig -c 24 -a half-drop").stdout == """
      spacing  columns  repeat-width
            0        8             6
            1        6             8
            3        4            12
            9        2            24

      """
    expect run_command("spacings - -c 24 -s 2..5", input: "7 7 7 7 7").stdout == """
      spacing  columns  repeat-width
            3        3             8

      """
  })
}

test "if nothing closes, the nearest circumferences are reported" with scenarios {
  with_tool(() => {
    expect run_command("spacings sprig -c 26 -a mirror -s 0..2") == refused(1, [
      "mirror doesn't close around 26 pixels with spacing 0..2",
      "nearest smaller circumference: 24, with spacing 0",
      "nearest larger circumference: 30, with spacing 0",
    ])
    expect run_command("spacings sprig -c 24 -a brick -s 0") == refused(1, [
      "brick doesn't close around 24 pixels with spacing 0",
      "nearest smaller circumference: none",
      "nearest larger circumference: none",
      "for a brick repeat, the motif's width and the spacing must add up to an even number",
    ])
  })
}

test "bad input exits with 2" with scenarios {
  with_tool(() => {
    expect run_command("spacings lost -c 9") == refused(2, ["lost: no such file or folder"])
    expect run_command("spacings torn -c 9")
      == refused(2, ["torn: line 2: the row's width is 2, but the first row's is 3"])
    for options in ["", "-c 0", "-c 9 -a paisley", "-c 9 -s 4..2"] {
      expect run_command("spacings sprig {options}").exit_code == 2
    }
  })
}

test "the help names every arrangement" with scenarios {
  with_tool(() => {
    help = run_command("--help").stdout
    for (name, _) in arrangement.catalog { expect help.contains(name) }
  })
}
