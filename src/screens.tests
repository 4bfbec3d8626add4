fn converted(view: View) -> List<u8> {
  var row: List<u8> = [0, 7, 255, 7]
  view.convert(edit row)
  row
}

test "a screen is black where the cloth has its ink, and white elsewhere" {
  expect converted(:cloth) == [0, 7, 255, 7]
  expect converted(:screen(7)) == [255, 0, 255, 0]
  expect converted(:screen(0)) == [0, 255, 255, 255]
  expect converted(:screen(255)) == [255, 255, 0, 255]
  expect converted(:screen(8)) == [255, 255, 255, 255]
}

test "the ink goes before the last dot of the file's own name, or at its end" {
  expect path_for("rose.pgm", 1) == "rose-1.pgm"
  expect path_for("rose.v2.pgm", 12) == "rose.v2-12.pgm"
  expect path_for("rose", 0) == "rose-0"
  expect path_for("job.v2/cloth", 12) == "job.v2/cloth-12"
  expect path_for("../é.d/rosé.txt", 255) == "../é.d/rosé-255.txt"
  expect path_for("/.rose", 7) == "/-7.rose"
  expect path_for("rose.", 7) == "rose-7."
}
