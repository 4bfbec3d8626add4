# Reviews

## 2027-01-08, of b50cbe9
Two bugs. I found no wrong pixel, spacing or circumference, and no panic.

### What I tried
- 5,000 random jobs against a model of my own, in every arrangement, nested or not: the cloth, each
  screen as text or PGM, the summary's list, the exit code and the nearest circumferences.
- 23,000 small artworks and swatches through `recover` and back through `build`. Each came back
  exactly, with no more cloth for each copy than it was made with.
- Screens with odd names, and over links, pipes, folders and the input. Also 255 inks, six runs at
  once, a write that fails, and interrupts. I ran as root, so I couldn't try a file that's denied.
- Large text with mixed separators and line ends, from a file and a pipe. Files that are cut short,
  or replaced while they're read.
- Twills, waves, spirals and stray pixels up to 12,800 x 32,000, nested motifs up to 6,000 x 8,000,
  and options at their limits.

### Bugs
**1. A large halftoned motif that can't nest takes minutes to refuse.** This makes a shaded disc on a
solid base, just under half as wide as the README's cylinder:

    import sys
    w, h = 6000, 8000
    out = sys.stdout.buffer
    out.write(b"P5\n%d %d\n255\n" % (w, h))
    for y in range(h):
        k = int(max(0, 2990**2 - (y - 4000)**2) ** 0.5)
        dots = (b"\1\0" * w)[(y + k) % 2:][:2 * k]
        out.write(b"\1" * w if y >= h - 100 else dots.center(w, b"\0"))

With that saved as disc.pgm, run `fabric build disc.pgm -c 12800 -s -5600..0 -o cloth.pgm`.
- **Right:** exit 1 and the nearest circumferences, 12000 and 18000, in seconds. A solid disc gets the
  very same report in 1 s, and this one builds with `-c 12000` in 0.1 s.
- **Seen:** that report, after 134 s of silence. It takes 104 s with `-s -2800..0`, and 35 s with no
  base. A like motif takes 17 s at 3,000 x 4,000, and 2 s at 1,500 x 1,900.

**2. `--screens` deletes any file in its folder whose name contains `.fabric-saving~`, even the input.**
This loses data, but such a name is unlikely, which is why it's second.

    cp samples/diamond.txt 'old.fabric-saving~.txt'
    fabric build 'old.fabric-saving~.txt' -c 3 -o rose.txt --screens

- **Right:** the motif is kept. It isn't hidden and no run made it, and the notes only provide for
  clearing an interrupted run's hidden files.
- **Seen:** exit 0, and the motif is gone. It's also gone if the run then fails with exit 3 (with
  `-c 30000` under `ulimit -f 10`), against rule 8. And `-o 'x.fabric-saving~.txt' --screens` lists
  two screens and exits with 0, but neither exists.

### For the owner to decide
I saw each of these. The ticket or the notes allow them, but they could hurt a planner.
1. **A recovered motif can lose an ink's screen.** Take the motif with rows `0 0 0 0`, `0 1 0 0`,
   `0 0 0 1`, `1 0 0 0` and `2 2 2 2`, whose screens are 1 and 2. `recover` turns its cloth's stripe
   into spacing, with `--ground 2`. Those options with `--screens` give screens 0 and 1, which are
   only right on cloth of color 2. Should `recover` be told the real ground?
2. **An old screen stays beside a new set, with no warning.** Take ink 2 out of a motif and build its
   screens for another cylinder: `rose-2.txt` is still there, at the old size. Whoever sends
   `rose-*` to the engraver sends it too. Should the run mention it?
3. **Ctrl-C can leave a mix of old and new screens, with no warning,** as a kill can. Sent just as
   the first was replaced, it left 2 new and 253 old. It's a brief moment. Sent earlier, it leaves
   the old set and a hidden draft, which was 700 MB in my run.
4. **Any file that has a screen's name is replaced,** whether or not it's a screen, so a second
   version of the design that's called `rose-2.txt` is lost. So is the input itself if it's piped:
   `cat rose-2.txt | fabric build - -c 3 -o rose.txt --screens`.
5. **Rule 7 can be read as promising more than `recover` does.** The rows `1 4`, `2 5`, `3 6`, `3 6`
   and `2 5`, built with `-c 4`, are one whole repeat, and come back as 2 x 5. The first three alone
   rebuild them, with `-a mirror-rows --height 5`. The rule holds only against repeats that the
   artwork shows whole or twice. Is that what's meant?
6. **One wavy stripe is slow to recover.** On 12,800 x 32,000, a band 300 pixels wide that's shifted
   by `abs(y - 16000)` in row y takes 14 s. The README gives 0.05 s for flat shapes of that size.

## 2027-01-08, second review, of 85ec107
Two more bugs. I found no wrong pixel, spacing or circumference, and no panic. The code hasn't changed
since the review above, so its bugs and points still stand.

### What I tried
- 119,000 cloths and swatches from a model of my own, with motifs up to 330 x 200 and flat and speckled
  rows mixed. 7,900 were over 1 MB. `recover` gave the same answer from a file and from a pipe on
  fewer cores, each rebuilt exactly, and none but those with a stray pixel took more cloth for each
  copy than it was made with.
- 18 weaves, dithers, tilings and waves at 12,800 x 32,000. Rows of 2^24 pixels, of one fewer and of
  999,999,999, and a cloth of 300,000,000 rows.
- Thin shapes whose rows nest deeply, where the last review timed nested columns.
- Standard streams that are closed, full, partly read or open both ways. Named pipes, linked folders,
  names that aren't UTF-8, and screens that are hard-linked, locked or open in another program.
- Spreadsheet errors, odd PGM headers, files joined end to end, and odd or repeated options.
- Not tried: files that are denied, since I ran as root too, and a disk that can't swap files.

### Bugs
**1. A flat motif whose rows nest takes minutes to be told that nothing closes.** Unlike bug 1 above,
this needs no halftone and no negative `-s`, and no ink meets. The motif is one slanted line, 10 pixels
wide, which makes a pinstripe when it's repeated every 51 rows:

    import sys
    w, h = 2200, 8000
    out = sys.stdout.buffer
    out.write(b"P5\n%d %d\n255\n" % (w, h))
    for y in range(h):
        out.write((b"\0" * (y * (w - 10) // (h - 1)) + b"\1" * 10).ljust(w, b"\0"))

With that saved as line.pgm, run `fabric spacings line.pgm -c 12800 -a third-drop --row-spacing -7949`.
- **Right:** exit 1 and the nearest circumferences, 12798 and 12801, in a second or so. The very same
  report takes under 0.01 s without `--row-spacing`, and with it `-c 12798` is listed in 0.1 s.
- **Seen:** that report, after 98 s of silence. `build` with those options and `-s 0..400` takes 19 s
  to refuse. With `w = 3300` and `-c 12801 -a mirror --row-spacing -7950`, `spacings` takes 150 s.

**2. The output replaces an input that's read by `- < FILE`, if a line was read from it first.** This
loses data, but you have to name your own input as the output, which is why it's second. Here the
shell skips a spreadsheet's headings:

    printf 'a,b,c,d\n1,2,1,2\n1,2,1,2\n' > art.csv
    { read names; fabric recover - -o art.csv; } < art.csv

- **Right:** exit 2, with art.csv kept. NOTES.md says that `--out` can't name the input, "even one
  that's read by `- < FILE`", and makes an exception only for a pipe.
- **Seen:** exit 0, and art.csv holds just the motif, `1`. `build` does the same, and so does
  `--screens` when the input has a screen's name. Without `--screens`, it also happens if the file is
  open both ways, as in `fabric build - -c 6 -o m.txt <> m.txt`.

### For the owner to decide
I saw each of these. The notes allow them or say nothing, but they could hurt a planner.
1. **A spreadsheet's error cell can drop a row, with no warning.** `#N/A` and `#REF!` begin a comment.
   So the rows `1,2,3`, `#N/A,5,6` and `7,8,9` build as a motif of 3 x 2, with exit 0. A last column of
   errors is dropped too. Should a comment need a space after its `#`?
2. **A text file that's cut short inside a row's last number gives a wrong color.** The first 12 bytes
   of the rows `1 2 3`, `4 5 255` and `7 8 9` build as `1 2 3` and `4 5 25`, with exit 0. Should a
   last line with no line end get a warning?
3. **A run that waits its turn to save screens tells you to end the other one.** After 10 s it prints
   "waiting for the lock on s: end the run that has it", and advice about WASI. The other run was
   sound, with 40 screens of another design, and both finished after 34 s. Ending it loses that work.
4. **`recover` can cost more than the README suggests,** on 12,800 x 32,000. Random pixels inside a
   plain border of 500 take 1.2 GB, which is three times their size and not twice. A hatched wave over
   a fine dotted ground takes 17 s, or 25 s with `--swatch`, much like point 6 above.
