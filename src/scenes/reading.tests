// The files and options that are accepted, and those that are refused.
import server/scenarios { read_file, run_command }
import ../arrangement
import ../main { refused, with_tool }

test "PGM is chosen by name or by option, and is recognized when it's read" with scenarios {
  with_tool(() => {
    pgm = "P5\n4 1\n255\nabba"
    expect run_command("build - -c 4 -a mirror --format pgm", input: "97 98").stdout == pgm
    expect run_command("build - -c 4 -a mirror -o cloth.PGM", input: "97 98").exit_code == 0
    expect read_file("cloth.PGM") == pgm
    expect run_command("build cloth.PGM -c 4").stdout == "97 98 98 97\n"
    expect run_command("build - -c 4", input: "P5 4 1 255 abb")
      == refused(2, ["-: it doesn't have as many pixels as its header says"])
  })
}

test "bad input exits with 2" with scenarios {
  with_tool(() => {
    expect run_command("spacings lost -c 9") == refused(2, ["lost: no such file or folder"])
    expect run_command("spacings torn -c 9")
      == refused(2, ["torn: line 2: the row's width is 2, but the first row's is 3"])
    expect run_command("recover -") == refused(2, ["-: it has no color numbers"])
    expect run_command("recover -", input: "1 300")
      == refused(2, ["-: line 1, column 3: expected a color number from 0 to 255"])
    for options in ["", "-c 0", "-c 9 -a paisley", "-c 9 -s 4..2"] {
      expect run_command("spacings sprig {options}").exit_code == 2
    }
  })
}

test "a spreadsheet's error cell is refused by every command" with scenarios {
  with_tool(() => {
    command = each("build - -c 3", "spacings - -c 3", "recover -")
    advice = "expected a color number, or a comment, which needs a space after its #"
    expect run_command(command, input: "1,2,3\n#N/A,5,6\n7,8,9\n")
      == refused(2, ["-: line 2, column 1: {advice}"])
    expect run_command(command, input: "1\t2\t#REF!\n4\t5\t#REF!\n")
      == refused(2, ["-: line 1, column 5: {advice}"])
  })
}

test "a comment's # is followed by a space, a tab or the line's end, except in a PGM"
    with scenarios {
  with_tool(() => {
    text = "#\r\n# a rose, was #N/A\n1 2 # top\n3,4,#\tmiddle\n5 6#"
    expect run_command("build - -c 4", input: text).stdout == "1 2 1 2\n3 4 3 4\n5 6 5 6\n"
    expect run_command("build - -c 4 -a mirror", input: "P5\n#Studio\n2 1\n255\nab").stdout
      == "97 98 98 97\n"
  })
}

test "the help names every arrangement" with scenarios {
  with_tool(() => {
    help = run_command("--help").stdout
    for (name, _) in arrangement.catalog { expect help.contains(name) }
  })
}
