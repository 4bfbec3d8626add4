# Notes

## Open questions
None.

## Rules that must always hold
1. My pattern continues across the cylinder's join, pixel for pixel, whether or not it nests.
2. My motif is never stretched.
3. However my copies nest, each shows every pixel of its ink, and the cloth has no other ink.
4. Every spacing or circumference that I'm offered builds with the same options, and no spacing in
   my range that works is left out. If one repeat is too tall to write, it's still offered, and
   `build` asks me for `--height`.
5. If no spacing in my range works, I'm told the nearest circumferences at which one does.
6. A recovered motif rebuilds my artwork exactly.
7. No smaller repeat would have rebuilt my artwork, among those whose copies don't nest and that fit
   its height, and a swatch's width, a whole number of times or at least twice.
8. A run never changes the file that it reads, or any file but its outputs and the program's own
   hidden drafts, and one that fails doesn't damage my files.
9. Every screen that's listed is there. Printed together on the ground, they give exactly the cloth
   that the same options build, with each inked pixel on just one screen.
10. Outside a comment, every cell of my grid is read as its color or refused. None is dropped.

## Other rules

### Laying out
- The top and bottom are the cloth's edges, where the pattern is simply cut. Copies beyond them show
  the part that reaches in.
- No length can be over 1,000,000,000 pixels, so that areas fit in 64 bits, and no spacing can be
  below -1,000,000,000.
- A step is the motif's width plus the spacing, or its height plus the row spacing. Drops, shifts,
  starts, closing and the default height go by the steps. A drop is a fraction of the step down, and
  a brick shifts by half of the step across.
- A spacing doesn't close if its step is below one pixel, or is odd for a brick. Closing goes by whole
  repeats, even if a motif's own symmetry would let a part of one do.
- Ink meets even if both pixels have the same color. The pixel that's reported is the topmost, then
  leftmost, of the motif as supplied that meets other ink.
- Rows are as far apart as columns, or as little further as makes a drop whole. Nothing is rounded.
  Except in a quarter turn, rows only nest if `--row-spacing` says so: a negative spacing counts as 0.
- A `--row-spacing` that leaves a step below one pixel, or a fraction of a drop, is refused with exit
  2 before any spacing is tried. The message names the next one that leaves neither.
- For a quarter turn, an oblong motif is centered in a square of ground, and the spacing is between
  those squares, the same both ways. So a `--row-spacing` has to be in the range, and is the only
  spacing that's tried. `recover` returns the square.

### Recovering
- The smallest repeat takes the least cloth for each copy, gaps included. So a symmetric motif may
  come back as a mirrored half or quarter of itself.
- In artwork that shows under two repeats, `recover` tries only the shortest length at which it
  repeats, and the whole. There's no warning if the motif isn't the smallest.
- A swatch comes back at its full width if whole repeats would need a cylinder that's too long.
- A drop whose columns touch, or a brick whose rows do, is cut at the artwork's edge. If that's inside
  a copy, the motif comes back in pieces.
- Of the repeats that it finds to take the same cloth, `recover` prefers the smaller motif, then the
  one that starts nearest the top left, then the squarer one, and then the simpler arrangement. So a
  brick may come back as the half drop that makes the same pattern, or the other way around.
- Mirrored copies never share a line of ink. So a mirror whose axis runs through a line of pixels is
  only found if that line is plain, and `1 2 3 2 1 2 3 2` comes back as a straight `1 2 3 2`.

### Reading
- A PGM's gray levels are taken as color numbers, unscaled, and its maximum is written as 255.
- In a text grid, a line ends with LF, CR or CR LF. Blank lines and comments are skipped.
- An empty cell before a comma or a tab is refused, so tabs can't indent a row or line up its
  numbers. A row may end with one comma or tab.

### Saving
- The refusal to write to the input exits with 2, and covers `--out`, each screen, standard output if
  the run would print there, and standard error. The last gets no message, which would land in the
  input, though options that can't be read are still complained of. It holds however standard input
  was opened, and however much was read first. That file is found by `/dev/stdin`, which on Linux
  needs /proc. With `--screens`, `--out` itself isn't written, so it may name the input.
- Files are saved by way of hidden drafts, which an interrupted run leaves behind. A cloth's or a
  motif's is `.NAME.HASH.saving~`, and stays until the next save to that name. Screens' drafts are
  ordinary files named `.fabric-saving~N`, `.fabric-saving~N.old` or `..fabric-saving~N.HASH.saving~`,
  with N from 0 to 254, and stay until screens are next saved in that folder.
- A name that a save might clear as a draft is refused with exit 2. That's an input that's one of the
  screens' drafts in their folder, an input named like any `.NAME.HASH.saving~` if a cloth or a motif
  is to be saved, and a screen of such a name. Any other output whose name ends in `.HASH-N.saving~`
  is denied by Stet's runtime, with exit 3.

### Screens
- Each ink of the motif gets a screen of the cloth's size and format, even one that `--height` cuts
  off.
- A screen's name is `--out`'s, with a hyphen and the color before the last dot of the file's own
  name, or at its end if it has none.
- `--screens` is refused with exit 2, before any spacing is tried, if there's no `--out`, the motif
  has no ink, or a screen would replace the input.
- A screen's name has to be free, or an ordinary file that may be written. Anything else, even a
  link, stops the run with exit 3, as does an `--out` with no name of its own, such as `job/` or `..`.
- On a disk that can't swap two files, a run that's killed just as the screens change places may leave
  one missing.
