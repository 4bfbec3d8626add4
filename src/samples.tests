// Generated inputs that several modules' tests share.
import random
import ./arrangement { Arrangement }
import ./grid { Grid, Length }

pub fn named(name: Str) -> Arrangement { Arrangement.read(name) else panic("no such arrangement") }

pub fn noise(width: Length, height: Length, colors: Int, seed: Int) -> Grid {
  var rng = random.new(seed)
  Grid(width, height, List.filled_by(width * height, _ => u8(rng.below(colors))))
}

// It's large enough to hold a few vectors, with some pixels left over.
pub type Side = Int where 1 <= it <= 70
pub data Picture { width: Side, height: Side, seed: u16 }

pub fn Picture.grid(self) -> Grid { noise(@width, @height, 256, @seed) }
