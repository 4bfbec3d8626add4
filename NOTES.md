# Notes

## Open questions
None.

## Rules that must always hold
1. My pattern continues across the cylinder's join, pixel for pixel, whether or not it nests.
2. My motif is never stretched.
3. However my copies nest, each shows every pixel of its ink, and the cloth has no other ink.
4. Every spacing or circumference that I'm offered builds with the same options, and no spacing in
   my range that works is left out. If one repeat is too tall to write, it's still offered, and
   `build` asks me for `--height`.
5. If no spacing in my range works, I'm told the nearest circumferences at which one does.
6. A recovered motif rebuilds my artwork exactly.
7. If my artwork shows whole repeats, or at least two, no smaller repeat whose copies don't nest
   would have rebuilt it.
8. A run that fails doesn't damage my files.
9. Printed together on the ground, my screens give exactly the cloth that the same options build,
   with each inked pixel on just one screen.
10. Outside a comment, every cell of my grid is read as its color or refused. None is dropped.
11. A run never changes the file that it reads, or any file but its outputs and the program's own
    hidden drafts. Every screen that it lists is there.

## Other rules
- The top and bottom are the cloth's edges, where the pattern is simply cut. Copies beyond them show
  the part that reaches in.
- Spacing is the ground between one copy and the next. If it's negative, down to -1,000,000,000,
  their rectangles overlap by that much. With no range, `build` allows only 0, and `spacings` tries
  every one from 0 up.
- A step is the motif's width plus the spacing, or its height plus the row spacing. Drops, shifts,
  starts, closing and the default height go by the steps.
- A spacing works if its step is at least one pixel, it closes, and no ink lands on other ink, even
  of the same color, anywhere in the endless pattern. Ink is any pixel that isn't the ground's color.
- Rows are as far apart as columns, or as little further as makes a drop whole. Nothing is rounded.
  Except in a quarter turn, rows only nest if `--row-spacing` says so: a negative spacing counts as 0.
- A `--row-spacing` that leaves a step below one pixel, or a fraction of a drop, is refused with exit
  2 before any spacing is tried. The message names the next one that leaves neither.
- If spacings close but none works, the widest of them is named, with the topmost, then leftmost,
  pixel of the motif as supplied that meets other ink. A step below one pixel doesn't close.
- A drop is a fraction of the step down. A brick shifts by half of the step across, and doesn't close
  if that's odd.
- Closing goes by whole repeats, even if a motif's own symmetry would let a part of one do.
- For a quarter turn, an oblong motif is centered in a square of ground, and the spacing is between
  those squares, the same both ways. So a `--row-spacing` has to be in the range, and is the only
  spacing that's tried. `recover` returns the square.
- With no `--height`, `build` writes one repeat.
- The smallest repeat takes the least cloth for each copy, gaps included. So a symmetric motif may
  come back as a mirrored half or quarter of itself. `recover` never returns copies that nest.
- In artwork that shows under two repeats, `recover` tries only the shortest length at which it
  repeats, and the whole. There's no warning if the motif isn't the smallest.
- A drop whose columns touch, or a brick whose rows do, is cut at the artwork's edge. If that's inside
  a copy, the motif comes back in pieces.
- Of the repeats that it finds to take the same cloth, `recover` prefers the smaller motif, then the
  one that starts nearest the top left, then the squarer one, and then the simpler arrangement. So a
  brick may come back as the half drop that makes the same pattern, or the other way around.
- Plain lines at a recovered motif's edges become spacing, and their color becomes the ground.
- Mirrored copies never share a line of ink. So a mirror whose axis runs through a line of pixels is
  only found if that line is plain, and `1 2 3 2 1 2 3 2` comes back as a straight `1 2 3 2`.
- A PGM's gray levels are taken as color numbers, unscaled, and its maximum is written as 255.
- In a text grid, a line ends with LF, CR or CR LF. Blank lines and comments are skipped.
- An empty cell before a comma or a tab is refused, so tabs can't indent a row or line up its
  numbers. A row may end with one comma or tab.
- No length can be over 1,000,000,000 pixels, so that areas fit in 64 bits. So a swatch comes back
  at its full width if whole repeats would need a longer cylinder than that to rebuild it.
- No output may be the input file, even one that's read by `-`, however that was opened and however
  much was read first. A pipe is the exception, since there's no telling where it comes from. Standard
  input's file is found by `/dev/stdin`, which on Linux needs /proc.
- That goes for standard output too, if the run would print there, and for standard error. Each is
  refused with exit 2, and the last with no message, which would land in the input. Options that
  can't be read are still complained of, since the input isn't known yet.
- `--out` replaces an old file only once the new one is complete. A run that's interrupted leaves a
  hidden `.NAME.HASH.saving~` file beside it, until the next save to that name.
- With `--screens`, `build` writes a screen for each ink of the motif in place of the cloth, even for
  one that `--height` cuts off. It has the cloth's size and format, with 0 for that ink and 255 for
  the rest.
- A screen's name is `--out`'s, with a hyphen and the color before the last dot of the file's own
  name, or at its end if it has none. The summary is followed by their names, lowest color first.
- `--screens` is refused with exit 2, before any spacing is tried, if there's no `--out`, the motif
  has no ink, or a screen would replace the input file. `--out` itself isn't written, so here it may
  name the input.
- No old screen is replaced until all the new ones are complete, and a run that fails leaves the old
  set. One that's killed just as they change places may leave some old and some new (or one missing,
  on a disk that can't swap two files), so build them again.
- An interrupted run leaves hidden drafts, until screens are next saved in that folder. Those are
  ordinary files named `.fabric-saving~N`, `.fabric-saving~N.old` or
  `..fabric-saving~N.HASH.saving~`, with N from 0 to 254. Runs that save screens in one folder take
  turns.
- An input is refused with exit 2 if it's one of those drafts in the screens' folder, or if it's named
  like any `.NAME.HASH.saving~` and a cloth or a motif is to be saved. So is a screen of such a name.
  Any other output whose name ends in `.HASH-N.saving~` is denied by Stet's runtime, with exit 3.
- A screen's name has to be free, or an ordinary file that may be written. Anything else, even a
  link, stops the run with exit 3, as does an `--out` with no name of its own, such as `job/` or `..`.
- A screen from an earlier run is left alone if the motif no longer has its ink. It isn't listed.
