import system { FakeDisk, FakeStdin }
import ./input
import ./layout { Axis, Layout }
import ./samples { Picture, named, noise, shapes }

with Fs, Disk, FileInfo, FileControl = FakeDisk.new(), Stdin = FakeStdin.new("")

test "a file of several batches reads back the same" {
  original = noise(700, 400, 256, 1)
  var file = List<u8>(), pieces = 0
  _ = encode_grid(each(Format.all), original, piece => {
    file.extend(piece)
    pieces += 1
  })

  Fs.files["art"] = file
  expect pieces > 1 and input.read_grid(input.open("art")) == original
}

fn plain_file(format: Format, repeat: Grid, repeats: Length, view: View) -> List<u8> {
  var file = List<u8>()
  if format is :pgm {
    file.extend("P5\n{repeats * repeat.width} {repeat.height}\n255\n")
  }

  for y in 0..repeat.height {
    var row = repeat.row(y).pixels().repeat(repeats)
    if view is :screen(ink) {
      row = row.map(color => u8(if color == ink { 0 } else { 255 }))
    }

    match format {
      :text => file.extend(row.map(color => "{color}").join(" ") + "\n")
      :pgm => file.extend(row)
    }
  }

  file
}

fn compare_with_plain(format: Format, repeat: Grid, repeats: Length, view: View = :cloth) {
  var file = List<u8>()
  layout = Layout {
    arrangement: named("straight"),
    across: Axis { size: repeat.width },
    down: Axis { size: repeat.height },
  }

  var renderer = Renderer(repeat, layout)
  _ = encode_cylinder(
    format,
    edit renderer,
    repeats * repeat.width,
    repeat.height,
    view,
    piece => file.extend(piece),
  )
  expect file == plain_file(format, repeat, repeats, view)
}

test "repeats are written as they would be pixel by pixel" (picture: Picture, more: u8) {
  for format in Format.all {
    compare_with_plain(format, noise(picture.width, 2, 256, picture.seed), 1 + Int(more))
    compare_with_plain(format, shapes(2 * picture.width, 3, picture.seed), 1 + Int(more))
  }
}

test "a screen of repeats is written as it would be pixel by pixel" (
  picture: Picture,
  more: u8,
  format: Format,
) {
  for repeat in [
    noise(picture.width, 2, 4, picture.seed),
    shapes(2 * picture.width, 3, picture.seed),
  ] {
    compare_with_plain(format, repeat, 1 + Int(more), :screen(repeat.at(0, 1)))
  }
}

test "a run of any color is spelled out" {
  compare_with_plain(:text, Grid(37, 256, List.filled_by(37 * 256, i => u8(i / 37))), 1)
}

test "a line may end just where a batch does" {
  compare_with_plain(:text, Grid(1, 2, [100, 7]), batch_bytes / 4)
}
