# Reviews

## 2027-01-08, of b50cbe9
Two bugs. I found no wrong pixel, spacing or circumference, and no panic.

### What I tried
- 5,000 random jobs against a model of my own, in every arrangement, nested or not: the cloth, each
  screen as text or PGM, the summary's list, the exit code and the nearest circumferences.
- 23,000 small artworks and swatches through `recover` and back through `build`. Each came back
  exactly, with no more cloth for each copy than it was made with.
- Screens with odd names, and over links, pipes, folders and the input. Also 255 inks, six runs at
  once, a write that fails, and interrupts. I ran as root, so I couldn't try a file that's denied.
- Large text with mixed separators and line ends, from a file and a pipe. Files that are cut short,
  or replaced while they're read.
- Twills, waves, spirals and stray pixels up to 12,800 x 32,000, nested motifs up to 6,000 x 8,000,
  and options at their limits.

### Bugs
**1. A large halftoned motif that can't nest takes minutes to refuse.** This makes a shaded disc on a
solid base, just under half as wide as the README's cylinder:

    import sys
    w, h = 6000, 8000
    out = sys.stdout.buffer
    out.write(b"P5\n%d %d\n255\n" % (w, h))
    for y in range(h):
        k = int(max(0, 2990**2 - (y - 4000)**2) ** 0.5)
        dots = (b"\1\0" * w)[(y + k) % 2:][:2 * k]
        out.write(b"\1" * w if y >= h - 100 else dots.center(w, b"\0"))

With that saved as disc.pgm, run `fabric build disc.pgm -c 12800 -s -5600..0 -o cloth.pgm`.
- **Right:** exit 1 and the nearest circumferences, 12000 and 18000, in seconds. A solid disc gets the
  very same report in 1 s, and this one builds with `-c 12000` in 0.1 s.
- **Seen:** that report, after 134 s of silence. It takes 104 s with `-s -2800..0`, and 35 s with no
  base. A like motif takes 17 s at 3,000 x 4,000, and 2 s at 1,500 x 1,900.

**2. `--screens` deletes any file in its folder whose name contains `.fabric-saving~`, even the input.**
This loses data, but such a name is unlikely, which is why it's second.

    cp samples/diamond.txt 'old.fabric-saving~.txt'
    fabric build 'old.fabric-saving~.txt' -c 3 -o rose.txt --screens

- **Right:** the motif is kept. It isn't hidden and no run made it, and the notes only provide for
  clearing an interrupted run's hidden files.
- **Seen:** exit 0, and the motif is gone. It's also gone if the run then fails with exit 3 (with
  `-c 30000` under `ulimit -f 10`), against rule 8. And `-o 'x.fabric-saving~.txt' --screens` lists
  two screens and exits with 0, but neither exists.

### For the owner to decide
I saw each of these. The ticket or the notes allow them, but they could hurt a planner.
1. **A recovered motif can lose an ink's screen.** Take the motif with rows `0 0 0 0`, `0 1 0 0`,
   `0 0 0 1`, `1 0 0 0` and `2 2 2 2`, whose screens are 1 and 2. `recover` turns its cloth's stripe
   into spacing, with `--ground 2`. Those options with `--screens` give screens 0 and 1, which are
   only right on cloth of color 2. Should `recover` be told the real ground?
2. **An old screen stays beside a new set, with no warning.** Take ink 2 out of a motif and build its
   screens for another cylinder: `rose-2.txt` is still there, at the old size. Whoever sends
   `rose-*` to the engraver sends it too. Should the run mention it?
3. **Ctrl-C can leave a mix of old and new screens, with no warning,** as a kill can. Sent just as
   the first was replaced, it left 2 new and 253 old. It's a brief moment. Sent earlier, it leaves
   the old set and a hidden draft, which was 700 MB in my run.
4. **Any file that has a screen's name is replaced,** whether or not it's a screen, so a second
   version of the design that's called `rose-2.txt` is lost. So is the input itself if it's piped:
   `cat rose-2.txt | fabric build - -c 3 -o rose.txt --screens`.
5. **Rule 7 can be read as promising more than `recover` does.** The rows `1 4`, `2 5`, `3 6`, `3 6`
   and `2 5`, built with `-c 4`, are one whole repeat, and come back as 2 x 5. The first three alone
   rebuild them, with `-a mirror-rows --height 5`. The rule holds only against repeats that the
   artwork shows whole or twice. Is that what's meant?
6. **One wavy stripe is slow to recover.** On 12,800 x 32,000, a band 300 pixels wide that's shifted
   by `abs(y - 16000)` in row y takes 14 s. The README gives 0.05 s for flat shapes of that size.
