# Notes

## Open questions
- **How hard should `recover` search artwork that shows under two repeats?** It tries only the
  shortest length at which the artwork repeats, and the whole. The motif is always exact, but may
  not be the smallest, and there's no warning. samples/sprig.txt, built with `-c 120 -a brick -s 4
  --start-y 2 --height 25`, comes back as a straight 12 x 19, though 24 or 26 rows give the brick.
  Trying every length mends that, but takes a swatch of 1,200 x 1,200 with plain margins from 0.01 s
  to 5 s, and larger ones far longer. Less than one repeat would need a different search.
- **May mirrored copies share their edge line?** Today they never do, so rows of `1 2 3 2 1 2 3 2`
  come back as a straight `1 2 3 2`, and not as a mirrored `1 2 3`. If studios send such artwork,
  both commands need a new arrangement for it.
- **Where should `recover` cut a drop whose columns touch, or a brick whose rows do?** It cuts at the
  artwork's edge, as it does when there are no gaps at all. If that's inside a copy, the motif comes
  back in pieces, and larger than it need be, though each copy takes the same cloth. The sprig with
  `-c 128 -a half-drop --row-spacing 4 --start-x 3` comes back as a brick of 14 x 6. The alternative
  is to try every cut, which is slower.
- **Should a PGM keep its maximum?** Its gray levels are taken as color numbers, unscaled, and the
  maximum is always written as 255. So artwork whose maximum was 15 is rebuilt with the same numbers,
  but looks darker in a viewer.
- **Is a color number a byte?** SPEC.md gives no range and no file format. Indexed artwork has at
  most 256 colors, so they run from 0 to 255, and any other number is refused.
- **Which way does the cylinder turn?** Each row of the grid goes once around it, so the grid's
  width is the circumference, and its left and right edges meet at the join. The top and bottom
  are the cloth's edges, where the pattern is simply cut.
- **What is half of an odd height?** Nothing is rounded, since that would drop every other column
  by a different distance. The rows are spaced so that the drop is a whole number of pixels.
- **Which repeat is the smallest?** The one that takes the least cloth for each copy, gaps included.
  So a symmetric motif may come back as a mirrored half or quarter of itself.

## Rules that must always hold
1. My pattern continues across the cylinder's join, pixel for pixel.
2. My motif is never stretched, and no copy covers another.
3. Every spacing that's listed closes, and none in my range that closes is left out.
4. If no spacing in my range closes, I'm told the nearest circumferences that do.
5. A recovered motif rebuilds my artwork exactly.
6. If my artwork shows whole repeats, or at least two, no smaller repeat would have rebuilt it.
7. A run that fails doesn't damage my files.

## Other rules
- Spacing is the ground between one copy and the next. With no range, `build` allows only 0, and
  `spacings` tries every one.
- Rows are as far apart as columns, or as little further as makes a drop whole. A `--row-spacing`
  that would leave a fraction is refused, with the next one that works.
- A drop is a fraction of the motif's height plus the row spacing. A brick shifts by half of its
  width plus the spacing, and doesn't close if that's odd.
- Closing goes by whole repeats, even if a motif's own symmetry would let a part of one do.
- For a quarter turn, an oblong motif is centered in a square of ground, and the spacing is between
  those squares, the same both ways. So a `--row-spacing` has to be in the range, and is the only
  spacing that's tried. `recover` returns the square.
- With no `--height`, `build` writes one repeat.
- Of the repeats that it finds to take the same cloth, `recover` prefers the smaller motif, then the
  one that starts nearest the top left, then the squarer one, and then the simpler arrangement. So a
  brick may come back as the half drop that makes the same pattern, or the other way around.
- Plain lines at a recovered motif's edges become spacing, and their color becomes the ground.
- A mirror whose axis runs through a line of pixels is only found if that line is plain, since
  copies never share pixels.
- In a text grid, a line ends with LF, CR or CR LF. Blank lines and anything after a `#` are skipped.
- An empty cell before a comma or a tab is refused, so tabs can't indent a row or line up its
  numbers. A row may end with one comma or tab.
- No length can be over 1,000,000,000 pixels, so that areas fit in 64 bits. So a swatch comes back
  at its full width if whole repeats would need a longer cylinder than that to rebuild it.
- `--out` can't name the input file, even one that's read by `- < FILE`, though it can't tell where a
  pipe comes from. It replaces an old file only once the new one is complete. A run that's
  interrupted leaves a hidden `.saving~` file beside it, until the next save to that name.
