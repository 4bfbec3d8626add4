// A run replaces its outputs whole, and never the input.
import server/scenarios {
  check_all_or_nothing, check_concurrent, main_host, read_file, run_command, write_file,
}
import ../main { diamond, refused, with_tool }

test "a build that fails leaves the files alone" with scenarios {
  with_tool(() => {
    write_file("cloth", "old")
    expect run_command("build sprig -c 7 -o cloth").exit_code == 1
    expect run_command("build torn -c 6 -o cloth").exit_code == 2
    expect run_command("build sprig -c 6 -o ./sprig") == refused(2, ["--out names the input file"])
    expect run_command("build sprig -c 6 -o no/folder").exit_code == 3
    expect read_file("cloth") == "old" and read_file("sprig") == "1 2 3\n4 5 6\n"

    expect run_command("build sprig -c 3 -o cloth").stdout == ""
    expect read_file("cloth") == "1 2 3\n4 5 6\n"
  })
}

test "--out may not name the input, which is checked before any spacing" with scenarios {
  with_tool(() => {
    expect run_command("build sprig -c 7 -o ./sprig") == refused(2, ["--out names the input file"])
  })
}

test "a screen may not replace the input, but may be named after it" with scenarios {
  with_tool(() => {
    write_file("rose-2.txt", diamond)
    expect run_command("build rose-2.txt -c {each(6, 7)} -o ./rose.txt --screens")
      == refused(2, ["the screen ./rose-2.txt would replace the input file"])
    expect read_file("rose-1.txt") is none

    expect run_command("build rose-2.txt -c 3 -o rose-2.txt --screens").exit_code == 0
    expect read_file("rose-2-2.txt") == "255 255 255\n255 0 255\n255 255 255\n"
    expect read_file("rose-2.txt") == diamond
  })
}

test "an output in a folder that's closed to the planner exits with 3" with scenarios {
  with_tool(() => {
    write_file("locked/cloth", "old")
    main_host().edit_disk(disk => { disk.denied = ["locked/cloth"] })
    expect run_command("build sprig -c 6 -o locked/cloth").exit_code == 3
  })
}

test "after a crash or a disk fault, the output is the old one or the new one" with scenarios {
  with_tool(() => {
    write_file("cloth", "old")
    check_all_or_nothing(each("build sprig -c 6 -o cloth", "recover sprig -o cloth"))
  })
}

test "if one screen can't be written, none is replaced" with scenarios {
  with_tool(() => {
    write_file("job/rose-1", "old")
    write_file("job/rose-6/notes", "a folder is in the way")
    expect run_command("build sprig -c 6 -o job/rose --screens")
      == refused(3, ["job/rose-6: it's a folder"])
    expect read_file("job/rose-1") == "old" and read_file("job/rose-2") is none
    for out in ["no/folder", "job/", "job/.", "job/.."] {
      expect run_command("build sprig -c 6 -o {out} --screens").exit_code == 3
    }
  })
}

test "two runs that write the same screens don't leave a mix of both" with scenarios {
  with_tool(() => {
    write_file("m", diamond)
    check_concurrent("build m -c 3 -o rose --screens", "build m -c 6 -o rose --screens")
  })
}
