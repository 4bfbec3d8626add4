import system { FakeDisk, FakeStdin }
import ./input
import ./samples { noise }

with Fs, Disk, FileInfo, FileControl = FakeDisk.new(), Stdin = FakeStdin.new("")

test "a file of several batches reads back the same" {
  original = noise(700, 400, 256, 1)
  var file = List<u8>(), pieces = 0
  encode(
    each(Format.all),
    700,
    400,
    (y, edit row) => row.copy_from(original.row(y).pixels()),
    piece => {
      file.extend(piece)
      pieces += 1
    },
  )

  Fs.files["art"] = file
  expect pieces > 1 and input.read_grid("art") == original
}
