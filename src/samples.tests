// Generated inputs that several modules' tests share.
import random
import ./arrangement { Arrangement }
import ./formats { Format }
import ./grid { Grid, Length }
import ./plain/bitmap { Bitmap }

pub fn named(name: Str) -> Arrangement { Arrangement.read(name) else panic("no such arrangement") }

pub fn pixels_of(artwork: Grid) -> List<u8> {
  artwork.line_ids.flat_map(id => artwork.line(id).pixels())
}

pub fn as_bitmap(artwork: Grid) -> Bitmap {
  Bitmap(artwork.width, artwork.height, pixels_of(artwork))
}

// Spells a grid without the program's own encoder.
pub fn as_text(artwork: Grid) -> Text {
  List
    .filled_by(
      artwork.height,
      y => artwork.row(y).pixels().map(color => "{color}").join(" ") + "\n",
    )
    .join("")
}

pub fn encoded(artwork: Grid, format: Format) -> List<u8> {
  var file = List<u8>()
  _ = formats.encode_grid(format, artwork, piece => file.extend(piece))
  file
}

pub fn noise(width: Length, height: Length, colors: Int, seed: Int) -> Grid {
  var rng = random.new(seed)
  Grid(width, height, List.filled_by(width * height, _ => u8(rng.below(colors))))
}

// Up to `count` pixels of ink, on a plain ground.
pub fn specks(width: Length, height: Length, count: Int, ground: u8, seed: Int) -> Grid {
  var rng = random.new(seed), pixels = List.filled(width * height, ground)
  for _ in 0..count { pixels[rng.below(pixels.size)] = u8(rng.below(6)) }
  Grid(width, height, pixels)
}

// It's large enough to hold a few vectors, with some pixels left over.
pub type Side = Int where 1 <= it <= 70
pub data Picture { width: Side, height: Side, seed: u16 }

pub fn Picture.grid(self) -> Grid { noise(@width, @height, 256, @seed) }

// A few boxes and wedges in flat colors, on a ground of 0. Some run off the edges.
pub fn shapes(width: Length, height: Length, seed: Int) -> Grid {
  var rng = random.new(seed), pixels = List.filled(width * height, u8(0))
  for _ in 0..=rng.below(4) {
    (left, top, slope) = (rng.below(width), rng.below(height), rng.below(3))
    (size, color) = (1 + rng.below(width), u8(1 + rng.below(3)))
    for y in top..=top + rng.below(height - top) {
      pixels[y * width + left..y * width + min(left + size + slope * (y - top), width)].fill(color)
    }
  }

  Grid(width, height, pixels)
}

pub fn with_strays(artwork: Grid, count: Int, seed: Int) -> Grid {
  var rng = random.new(seed), pixels = pixels_of(artwork)
  for _ in 0..count { pixels[rng.below(pixels.size)] = 12 }
  Grid(artwork.width, artwork.height, pixels)
}
