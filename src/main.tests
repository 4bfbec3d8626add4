// The tests in scenes/ run the real main on a simulated machine, with the helpers that are here.
// This file's own tests are of main's check of the command that recover prints.
import server/scenarios { CommandResult }
import ./layout { Axis }
import ./model { Job, printed }
import ./samples { named, noise }

pub const diamond = "0 1 0\n1 2 1\n0 1 0\n"

// Runs the scene on a machine that has the program, a motif "sprig" and a damaged one, "torn".
pub fn with_tool(scene: fn()) {
  files = [("sprig", "1 2 3\n4 5 6\n"), ("torn", "1 2 3\n4 5\n")]
  scenarios.run(main, autostart: false, files: files.map(x => (x.0, x.1.bytes)), scene)
}

pub fn refused(exit_code: u8, lines: [Str]) -> CommandResult {
  CommandResult { exit_code, stderr: "fabric: {lines.join("\n")}\n" }
}

test "any layout's options read back as that layout" (job: Job) {
  found = Recovery { motif: job.motif(), layout: job.layout() }
  artwork = job.artwork(3)
  expect rebuilds(report.rebuild_options(found.layout, artwork), found, artwork)
}

test "the check of the printed command notices any option that's wrong or left out" {
  layout = Layout {
    arrangement: named("half-drop"),
    across: Axis { size: 3, spacing: 2, start: 1 },
    down: Axis { size: 2, spacing: 4, start: 2 },
    ground: 9,
  }

  found = Recovery { motif: noise(3, 2, 256, 1), layout }
  artwork = printed(found.motif, layout, 20, 9)
  typed = "-c 20 --height 9 -a half-drop -s 2 --row-spacing 4 --ground 9 --start-x 1 --start-y 2"
  expect rebuilds(typed, found, artwork)
  for option in typed.words().list().chunks(2) {
    expect not rebuilds(typed.replace(option.join(" "), ""), found, artwork)
  }

  for (right, wrong) in [
    ("-c 20", "-c 10"),
    ("-c 20", "-c 30"),
    ("height 9", "height 8"),
    ("drop", "turn"),
    ("ground", "color"),
  ] {
    expect not rebuilds(typed.replace(right, wrong), found, artwork)
  }
}
