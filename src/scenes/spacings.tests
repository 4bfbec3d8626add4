// Which spacings work, and what build and spacings say if none does.
import server/scenarios { run_command }
import ../main { diamond, refused, with_tool }

test "spacings lists what closes" with scenarios {
  with_tool(() => {
    expect run_command("spacings sprig -c 24 -a half-drop").stdout == """
      spacing  columns  repeat-width
            0        8             6
            1        6             8
            3        4            12
            9        2            24

      """
    expect run_command("spacings - -c 24 -s 2..5", input: "7 7 7 7 7").stdout == """
      spacing  columns  repeat-width
            3        3             8

      """
  })
}

test "if nothing closes, the nearest circumferences are reported" with scenarios {
  with_tool(() => {
    expect run_command("spacings sprig -c 26 -a mirror -s 0..2") == refused(1, [
      "mirror doesn't close around 26 pixels with spacing 0..2",
      "nearest smaller circumference: 24, with spacing 0",
      "nearest larger circumference: 30, with spacing 0",
    ])
    expect run_command("spacings sprig -c 24 -a brick -s 0") == refused(1, [
      "brick doesn't close around 24 pixels with spacing 0",
      "nearest smaller circumference: none",
      "nearest larger circumference: none",
      "for a brick repeat, the motif's width and the spacing must add up to an even number",
    ])
  })
}

test "build refuses what it can't lay out exactly" with scenarios {
  with_tool(() => {
    expect run_command("build sprig -c 5 -a half-drop") == refused(1, [
      "half-drop doesn't close around 5 pixels with spacing 0",
      "nearest smaller circumference: none",
      "nearest larger circumference: 6, with spacing 0",
    ])
    expect run_command("build sprig -c 6 -a half-drop --row-spacing 1") == refused(2, [
      "with that row spacing the drop isn't a whole number of pixels, but with 2 it is",
    ])
    expect run_command("build sprig -c 6 -a quarter-turn --row-spacing 1")
      == refused(2, ["a quarter turn needs its row spacing to equal its spacing, which is 0"])
    expect run_command("build sprig -c 3 --row-spacing 1000000000")
      == refused(2, ["one repeat is too tall to write, so give --height"])
  })
}

test "a quarter turn takes its row spacing as its spacing, if the range allows" with scenarios {
  with_tool(() => {
    options = "sprig -a quarter-turn -s 0..4 --row-spacing 1"
    expect run_command("build {options} -c 24").stderr
      == "quarter-turn, 6 columns, spacing 1, row spacing 1, 24 x 8 pixels\n"
    expect run_command("build {options} -c 25") == refused(1, [
      "quarter-turn doesn't close around 25 pixels with spacing 1",
      "nearest smaller circumference: 24, with spacing 1",
      "nearest larger circumference: 32, with spacing 1",
    ])
  })
}

test "spacings lists only a quarter turn's row spacing, if it's given" with scenarios {
  with_tool(() => {
    expect run_command("spacings sprig -c 24 -a quarter-turn --row-spacing 1").stdout
      == "spacing  columns  repeat-width\n      1        6             8\n"
  })
}

test "build and spacings refuse a row spacing before they try any spacing" with scenarios {
  with_tool(() => {
    run = "{each("build", "spacings")} sprig -c {each(6, 7)} -s 0"
    expect run_command("{run} -a half-drop --row-spacing 1") == refused(2, [
      "with that row spacing the drop isn't a whole number of pixels, but with 2 it is",
    ])
    expect run_command("{run} -a quarter-turn --row-spacing 1")
      == refused(2, ["a quarter turn needs its row spacing to equal its spacing, which is 0"])
  })
}

test "a step has to be at least one pixel" with scenarios {
  with_tool(() => {
    run = "{each("build", "spacings")} - -c 7"
    too_short = "with that row spacing the step between rows is below one pixel, so the least is"
    expect run_command("{run} --row-spacing -3", input: diamond) == refused(2, ["{too_short} -2"])
    expect run_command("{run} -a half-drop --row-spacing -1000000000", input: diamond)
      == refused(2, ["{too_short} -1"])
    expect run_command("{run} -a brick -s -3", input: diamond) == refused(1, [
      "brick doesn't close around 7 pixels with spacing -3",
      "nearest smaller circumference: none",
      "nearest larger circumference: none",
    ])
  })
}

test "a spacing may work although a wider one doesn't" with scenarios {
  with_tool(() => {
    expect run_command("spacings - -c 60 -s -9..1 --ground 9", input: "1 9 9 2 9\n").stdout == """
      spacing  columns  repeat-width
           -3       30             2
           -1       15             4
            0       12             5
            1       10             6

      """
    expect run_command("spacings - -c 7 -s -2..-1 --ground 9", input: "1 9 9 2 9\n") == refused(1, [
      "straight doesn't close around 7 pixels with spacing -2..-1",
      "nearest smaller circumference: 4, with spacing -1",
      "nearest larger circumference: 8, with spacing -1",
    ])
  })
}

test "a nearest circumference comes with the tightest spacing that works there" with scenarios {
  with_tool(() => {
    expect run_command("spacings - -c 13 -s -5..0", input: "1 0 0 0 2 0\n") == refused(1, [
      "straight closes around 13 pixels with spacing -5, but ink meets at x 0, y 0 of the motif",
      "nearest smaller circumference: 12, with spacing -3",
      "nearest larger circumference: 15, with spacing -3",
    ])
  })
}

test "if ink meets, the widest spacing that closed is named, with what to trim" with scenarios {
  with_tool(() => {
    command = each("build", "spacings")
    flower = """
      0 0 0 0 2 2 2 0
      0 0 0 2 2 3 2 2
      0 0 0 2 3 3 3 2
      0 0 0 2 2 3 2 2
      1 0 0 0 2 2 2 0
      1 1 0 1 0 0 0 0
      0 1 1 0 0 0 0 0
      0 1 0 1 1 1 0 0
      """
    expect run_command("{command} - -c 84 -a half-drop -s -2..0", input: flower) == refused(1, [
      "half-drop closes around 84 pixels with spacing -1, but ink meets at x 7, y 1 of the motif",
      "nearest smaller circumference: 80, with spacing 0",
      "nearest larger circumference: 96, with spacing 0",
    ])
    expect run_command("{command} - -c 4 -a quarter-turn -s -1", input: "0\n7\n0\n").exit_code == 0
    expect run_command("{command} - -c 2 -a quarter-turn -s -2", input: "0\n7\n7\n").stderr
      .contains("ink meets at x 0, y 1 of the motif")
  })
}

test "a copy may not meet itself around the cylinder, even below the last row" with scenarios {
  with_tool(() => {
    motif = "0 0 0 0 0\n1 0 0 0 2\n"
    expect run_command("build - -c 2 -s -3 --height 1", input: motif) == refused(1, [
      "straight closes around 2 pixels with spacing -3, but ink meets at x 0, y 1 of the motif",
      "nearest smaller circumference: none",
      "nearest larger circumference: none",
    ])
  })
}
