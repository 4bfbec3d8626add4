import ./samples { Picture }

test "numbers are separated by spaces, tabs or commas" {
  expected = Grid(3, 2, [0, 17, 255, 4, 5, 6])
  expect parse("0 17 255\n4 5 6\n") == expected
  expect parse("# a sprig\r\n\r\n  0,17, 255 # top\r\n4\t5\t006") == expected
  expect parse(concat([byte_order_mark, "0,17,255\n4,5,6"])) == expected
}

test "a mistake is reported with its place" {
  expect parse(each("", " \n# nothing\n")) fails :empty
  expect parse("1 2\n\n3\n") fails :uneven_row(3, 1, 2)
  expect parse("1 2\n3 256") fails :bad_color(2, 3)
  expect parse("1 99999999999999999999999") fails :bad_color(1, 3)
  expect parse("1 -2") fails :bad_color(1, 3)
  expect parse("1.5") fails :bad_color(1, 2)
  expect parse("1,,2") fails :bad_color(1, 3)
}

test "a row is written with single spaces" {
  var text = List<u8>()
  append_row([255, 100, 10, 0], edit text)
  append_row([7], edit text)
  expect text == "255 100 10 0\n7\n".bytes
}

test "what's written reads back the same" (picture: Picture) {
  original = picture.grid()
  var text = List<u8>()
  for y in 0..original.height { append_row(original.row(y).pixels(), edit text) }
  expect parse(text) == original
}
