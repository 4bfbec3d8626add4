import ./samples { Picture, as_bitmap, noise, pixels_of, shapes }

test "rows are stored from the top left" {
  grid = Grid(3, 2, [1, 2, 3, 4, 5, 6])
  expect grid.at(2, 0) == 3 and grid.at(0, 1) == 4
  expect grid.row(1).pixels() == [4, 5, 6]
  expect grid.transposed() == Grid(2, 3, [1, 4, 2, 5, 3, 6])
  expect grid.mirrored() == Grid(3, 2, [3, 2, 1, 6, 5, 4])
}

test "padding centers a grid" {
  expect pixels_of(Grid(1, 3, [1, 2, 3]).padded(3, 3, 9)) == [9, 1, 9, 9, 2, 9, 9, 3, 9]
  expect pixels_of(Grid(2, 1, [1, 2]).padded(2, 2, 9)) == [1, 2, 9, 9]
}

test "a window wraps around both edges" {
  expect Grid(3, 2, [1, 2, 3, 4, 5, 6]).window(2, 1, 2, 2) == Grid(2, 2, [6, 4, 3, 1])
}

test "equal rows share a line" {
  expect Grid(2, 4, [1, 2, 3, 4, 1, 2, 2, 1]).line_ids == [0, 1, 0, 2]
}

test "lines with the same hash are kept apart" {
  var rows = Builder(1)
  expect ["a", "b", "c", "b", "a"].map(line => rows.id_for(line, 0xffff_ffff)) == [0, 1, 2, 1, 0]
}

test "any color but the ground's is an ink" {
  grid = Grid(2, 3, [12, 0, 12, 0, 255, 9])
  expect grid.inks(0) == [9, 12, 255]
  expect grid.inks(9) == [0, 12, 255]
  expect grid.inks(1) == [0, 9, 12, 255]
  expect Grid(2, 1, [5, 5]).inks(5) == []
}

test "the inks are those of the pixels" (picture: Picture, ground: u8) {
  for grid in [picture.grid(), shapes(3 * picture.width, picture.height, picture.seed)] {
    expect grid.inks(ground)
      == Set.of(pixels_of(grid)).keys().filter(color => color != ground).sorted()
  }
}

fn compare_with_bitmap(grid: Grid, left: Int, top: Int, width: Length, height: Length) {
  bitmap = as_bitmap(grid)
  columns = bitmap.transposed()
  expect grid.plain_rows() == List.filled_by(grid.height, y => bitmap.plain_color(y))
  expect grid.plain_columns() == List.filled_by(grid.width, x => columns.plain_color(x))
  expect grid.transposed() == Grid(grid.height, grid.width, columns.pixels)
  expect grid.window(left, top, width, height)
    == Grid(width, height, bitmap.window(left, top, width, height).pixels)
}

test "windows and transposes match a bitmap's" (whole: Picture, part: Picture, left: u8, top: u8) {
  for grid in [whole.grid(), shapes(3 * whole.width, whole.height, whole.seed)] {
    (x, y) = (Int(left) % grid.width, Int(top) % grid.height)
    compare_with_bitmap(grid, x, y, min(part.width, grid.width), part.height)
  }
}

test "windows and transposes match a bitmap's in a grid of many bands" {
  grid = if each(true, false) { shapes(1100, 1090, 1) } else { noise(300, 290, 256, 1) }
  compare_with_bitmap(grid, 77, 33, grid.width - 5, grid.height)
}
