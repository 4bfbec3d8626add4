import ./samples { Picture, noise, pixels_of }

fn plain_transpose(from: [u8], width: Length, height: Length) -> List<u8> {
  var to = List<u8>()
  for x in 0..width {
    for y in 0..height { to.push(from[y * width + x]) }
  }

  to
}

fn check_transpose(from: [u8], width: Length, height: Length) {
  var to = List.filled(from.size, u8(0))
  transpose(from, width, height, edit to)
  expect to == plain_transpose(from, width, height)
}

test "a row is reversed and rotated" {
  var to = List.filled(5, u8(0))
  reverse_row([1, 2, 3, 4, 5], edit to)
  expect to == [5, 4, 3, 2, 1]
  rotate_row([1, 2, 3, 4, 5], 2, edit to)
  expect to == [4, 5, 1, 2, 3]
}

test "a transpose matches a plain one" (picture: Picture) {
  check_transpose(pixels_of(picture.grid()), picture.width, picture.height)
}

test "a transpose is right on each side of a tile's and a band's edge" {
  width = each(1, 15, 16, 17, 32, 47)
  height = each(1, 15, 16, 17, 63, 64, 65, 130)
  check_transpose(pixels_of(noise(width, height, 256, 1)), width, height)
}

test "a signature survives a reversal and a rotation, but not a new color" (
  picture: Picture,
  distance: u8,
) {
  var row = picture.grid().row(0).pixels()
  before = signature(row)
  row.rotate_left(Int(distance) % row.size)
  expect signature(row) == before and signature(row.reversed()) == before
  row[0] ^= 1
  expect signature(row) != before
}
