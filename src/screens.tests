fn converted(view: View) -> List<u8> {
  var row: List<u8> = [0, 7, 255, 7]
  view.convert(edit row)
  row
}

test "a screen is black where the cloth has its ink, and white elsewhere" {
  expect converted(:cloth) == [0, 7, 255, 7]
  expect converted(:screen(7)) == [255, 0, 255, 0]
  expect converted(:screen(0)) == [0, 255, 255, 255]
  expect converted(:screen(255)) == [255, 255, 0, 255]
  expect converted(:screen(8)) == [255, 255, 255, 255]
}
