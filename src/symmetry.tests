import ./model { Job }

fn is_unchanged(repeat: Grid, move: Move) -> Bool {
  repeat.height.all_below(
    y => repeat.width.all_below(x => not changes(move, Point { x, y }, repeat))
  )
}

test "the symmetries are those that trying every move on every pixel finds" (job: Job) {
  repeat = job.artwork(job.layout().repeat_height())
  var finder = Finder(repeat)
  (flips, half_turns) = (finder.flips(), finder.half_turns())
  for y in 0..repeat.height {
    mirrors = finder.mirrors(y)
    for x in 0..repeat.width {
      shift = Move { corner: Point { x, y } }
      mirror = Move { ..shift, reverses_x: true }
      flip = Move { ..shift, reverses_y: true }
      half_turn = Move { ..mirror, reverses_y: true }
      expect finder.shifts(x, y).has(shift) == is_unchanged(repeat, shift)
      expect mirrors.has(mirror) == is_unchanged(repeat, mirror)
      expect flips.has(flip) == (x == 0 and is_unchanged(repeat, flip))
      expect half_turns.has(half_turn) == is_unchanged(repeat, half_turn)
    }
  }
}
