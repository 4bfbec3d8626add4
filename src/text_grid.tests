import ./plain/text_grid as plain
import ./samples { Picture, as_bitmap, encoded }

fn parse(input: [u8], piece_size: Int = 7) -> Grid {
  var parser = Parser()
  for piece in input[header_size(input)..].chunks(piece_size) { parser.add(piece) }
  parser.finish() else fail TextError.empty
}

test "numbers are separated by spaces, tabs or commas" {
  expected = Grid(3, 2, [0, 17, 255, 4, 5, 6])
  expect parse("0 17 255\n4 5 6\n") == expected
  expect parse("# a sprig\r\n\r\n  0,17, 255 # top\r\n4\t5\t006") == expected
  expect parse("\t# a sprig\n0,\t17,\t255\t\t# top\n4\t5\t6\t") == expected
  expect parse(concat([byte_order_mark, "0,17,255\n4,5,6"])) == expected
}

test "a carriage return alone ends a row, and a comment" {
  expect parse(each("1,2,3\r4,5,6\r", "1 2 3 # top\r4 5 6")) == Grid(3, 2, [1, 2, 3, 4, 5, 6])
}

test "CR LF is one line end, even if it's cut in two" {
  expect parse("1\r\n\r\n2\r\r3\n\nx", each(1..9)) fails :bad_color(7, 1)
}

test "a mistake is reported with its place" {
  expect parse(each("", " \n# nothing\n")) fails :empty
  expect parse("1 2\n\n3\n") fails :uneven_row(3, 1, 2)
  expect parse("1 2\n3 256") fails :bad_color(2, 3)
  expect parse("1 99999999999999999999999") fails :bad_color(1, 3)
  expect parse("1 -2") fails :bad_color(1, 3)
  expect parse("1.5") fails :bad_color(1, 2)
  expect parse("1,,2") fails :bad_color(1, 3)
}

test "a # that doesn't begin a comment is refused, wherever the text is cut" {
  size = each(1..9)
  expect parse("#N/A,2", size) fails :bad_comment(1, 1)
  expect parse("1 2\n3 4#5\n", size) fails :bad_comment(2, 4)
  expect parse("1,#,3", size) fails :bad_comment(1, 3)
  expect parse("1\n## title\n", size) fails :bad_comment(2, 1)
  expect parse("1\t\t #REF! # note", size) fails :bad_comment(1, 5)
  expect parse("#\r\t#\t#N/A\n1#\n2 #", size) == Grid(1, 2, [1, 2])
}

test "an empty cell between tabs is refused" {
  expect parse("7\t\t\n\t7\t\n\t\t7\n") fails :bad_color(1, 3)
  expect parse("\t7\n7\t\n") fails :bad_color(1, 1)
  expect parse("1\t2\n\t\n3\t4\n") fails :bad_color(2, 1)
}

// A last column that's all empty looks like a separator after each row, and moves nothing.
test "a spreadsheet's colors stay in their own cells, or it's refused" {
  (separator, filled) = (each(",", "\t", ", ", " \t"), each(0..512))
  cells = List.filled_by(9, i => if (filled >> i) & 1 == 1 { "{i}" } else { "" })
  text = cells.chunks(3).map(row => row.join(separator)).join("\n")
  match filled {
    0b111_111_111 => expect parse(text) == Grid(3, 3, [0, 1, 2, 3, 4, 5, 6, 7, 8])
    0b011_011_011 => expect parse(text) == Grid(2, 3, [0, 1, 3, 4, 6, 7])
    else => expect parse(text) fails :empty | :bad_color(_, _) | :uneven_row(_, _, _)
  }
}

test "a row is written with single spaces" {
  text = encoded(Grid(4, 1, [255, 100, 10, 0]), :text) + encoded(Grid(1, 1, [7]), :text)
  expect text == "255 100 10 0\n7\n".bytes
}

test "a grid that's written as text reads back the same" (picture: Picture) {
  original = picture.grid()
  expect parse(encoded(original, :text)) == original
}

table Digits | text: Str {
  one        | "7"
  two        | "11"
  three      | "255"
  padded     | "0000000007"
}

table Separator | text: Str {
  space         | " "
  comma         | ","
  tab           | "\t"
  comma_space   | ", "
  space_comma   | " ,"
  two_spaces    | "  "
}

table Ending | text: Str {
  nothing    | ""
  digit      | "1"
  comma      | ","
  tab        | "\t"
  comment    | "# 1"
  tabbed     | "\t # 1"
  bare       | "#"
  error      | "#REF!"
  indented   | "\t\t#1"
  letter     | "x"
}

data Stretch { digits: Digits, separator: Separator, count: u8 }

test "runs of a number read as the plain version reads them" (
  stretches: List<Stretch>,
  ending: Ending,
  cut: u8,
) {
  line =
    stretches.map(each => "{each.digits.text}{each.separator.text}".repeat(each.count)).join("")
  for text in ["{line}{ending.text}\n{line}", "{line}{ending.text}{line}"] {
    found = as_bitmap(parse(text, 1 + 9 * Int(cut))).described() catch e { "{e}" }
    expect found == (plain.parse(text).described() catch e { "{e}" })
  }
}
