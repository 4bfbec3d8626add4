import ./samples { Picture, pixels_of }

fn parse_bytes(input: [u8], piece_size: Int = 1) -> Grid {
  found = parse_header(input) else fail PgmError.bad_header
  var parser = Parser(found)
  for piece in input[found.size..].chunks(piece_size) { parser.add(piece) }
  parser.finish()
}

test "a header may have comments, and the pixels may look like spaces" {
  expect parse_bytes("P5 # from the studio\r\n#\n 3\t1\n40\n\n #") == Grid(3, 1, [10, 32, 35])
}

test "a damaged file is refused" {
  expect parse_bytes(each("P2 1 1 255 7", "P6 1 1 255 abc")) fails :not_binary_pgm
  expect parse_bytes(
    each("P5", "P51 1 255 a", "P5 0 1 255 ", "P5 1 1 255", "P5 1 #")
  ) fails :bad_header
  expect parse_bytes("P5 1 1 65535 ab") fails :too_deep
  expect parse_bytes(
    each("P5 2 1 255 a", "P5 2 1 255 abc", "P5 999999999 999999999 255 a")
  ) fails :wrong_size
  expect parse_bytes("P5 1 1 96 a") fails :above_maximum
}

test "a grid that's written as PGM reads back the same" (picture: Picture, cut: u8) {
  original = picture.grid()
  file = concat([header(original.width, original.height), pixels_of(original)])
  expect parse_bytes(file, 1 + Int(cut)) == original
}
