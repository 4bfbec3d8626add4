# Notes

## Open questions
- **Is a color number a byte?** SPEC.md gives no range and no file format. Indexed artwork has at
  most 256 colors, so they run from 0 to 255, and any other number is refused.
- **Which way does the cylinder turn?** Each row of the grid goes once around it, so the grid's
  width is the circumference, and its left and right edges meet at the join. The top and bottom
  are the cloth's edges, where the pattern is simply cut.
- **What is half of an odd height?** Nothing is rounded, since that would drop every other column
  by a different distance. The rows are spaced so that the drop is a whole number of pixels.

## Rules that must always hold
1. My pattern continues across the cylinder's join, pixel for pixel.
2. My motif is never stretched, and no copy covers another.
3. Every spacing that's listed closes, and none in my range that closes is left out.
4. If no spacing in my range closes, I'm told the nearest circumferences that do.
5. A recovered motif rebuilds my artwork exactly.
6. No smaller repeat would have rebuilt it.
7. A run that fails doesn't damage my files.
