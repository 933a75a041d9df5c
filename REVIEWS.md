# Reviews

## 2027-01-07, at 3db5190
I found no wrong answer and no panic, but two kinds of map take minutes where a second would do.

### What I tried
- 56,200 random maps with about 240,000 shapes, judged by a checker written apart from this code. They
  had ties, slivers, rings that cross themselves, repeated shapes, dots and lines as holes and
  obstacles, viewports, spacings, and pixel sizes from 0.1 to 4. It looked for better spots by sampling.
- 4,000 maps scaled by 2^200 or 2^-200, moved far from the origin, or given a precision of 1e-8. These
  were only watched for refusals, failed checks and slowness.
- The ticket's cases, exact fits, numbers at and past the limits, a hole or an obstacle that's the
  outline itself, and an outline that's traced twice.
- Large maps, timed before and after changing one thing.

### Bugs, worst first
Both use `lay_out` with a precision of 0.25, and no viewport, offsets or pixel size.

**1. A shape under a panel takes minutes if there are symbols under the panel too.**
- Input: the square (0, 0) to (1000, 1000) has a box of 60 by 14, and the spacing is 0. The obstacles
  are n symbols and then a panel, the square (-100, -100) to (1100, 1100). A symbol is a regular 32-gon
  of radius 8, with a corner toward +x. For their centers, start with s = 1, and for each x and then y,
  set s = s * 16807 mod 2147483647 and take s * 1000 / 2147483647.
- Right answer: `:covered`, in about a second at most. The panel alone gives that in under 1 ms, and the
  symbols alone give a point in 0.2 s for n = 10,000, and 0.4 s for 20,000. README.md warns of narrow
  gaps and specks, but here no gap is left.
- What it did: `:covered` after 78 s for n = 10,000, or 3 s with a spacing of 2. For 20,000, it had no
  answer when I stopped it at 7 minutes.

**2. Turning a street map by 45 degrees makes it up to 300 times slower.**
- Input: for i and j from 0 to k - 1, street i is the rectangle (0, 50i) to (50k, 50i + 20) with a box
  of 60 by 14, and there's a dot obstacle at (50i, 50j + 35). The spacing is 2. Then turn every point
  about the origin, and every box, by 45 degrees.
- Right answer: a label for each street, about as quickly as on the upright map. README.md says that on
  a map of even density, time is about in step with the number of shapes and obstacles. No dot or other
  name is within the spacing of a street.
- What it did: every street got its label, but 36 times the obstacles took 150 times as long.

  | Streets | Dots | Upright | Turned |
  |-|-|-|-|
  | 100 | 10,000 | 0.01 s | 1 s |
  | 200 | 40,000 | 0.04 s | 6 s |
  | 400 | 160,000 | 0.2 s | 45 s |
  | 600 | 360,000 | 0.5 s | 156 s |

### For the owner to decide
These follow the written rules, but could hurt a user. The precision is 0.25 unless it's given.
- **A pixel size can cost a later shape its name.** At a precision of 0.01, the rectangle (0.25, 0.75)
  to (100.25, 40.75) has a box of 60 by 20, and then (30, 30.5) to (70, 41) has one of 30 by 10. The
  second gets a label without a pixel size, and only a point with a pixel size of 1. README.md and
  NOTES.md only warn of "another spot, alternative or offset".
- **A name with no safe nudge stays blurry,** and its result doesn't say so. In the rectangle (0, 0) to
  (100, 15), a box of 61 by 14 starts at (19.5, 0.5) with a pixel size of 1, though x had room to move.
- **A later label can cover a bare point,** and so any marker that's drawn there. The square (90, 40) to
  (110, 60) with a box of 60 by 14 gets the point (100, 50). Then (0, 0) to (200, 100) gets its box of
  120 by 60 centered on it.
- **A nudge can put a text over its own point,** if the offset is under a pixel. The square (0, 0) to
  (10.5, 10.5) has a text of 40.5 by 10.5. With the offset (0.1, 0.1) and a pixel size of 1, the text
  starts at (5, 5), and the point is (5.25, 5.25).
- **One stray obstacle can cost the whole map.** A dot at (1e12, 0) makes every shape invalid, since the
  precision then has to be at least 0.8.
- **A seam still costs a label,** as README.md warns. The rectangle (0, 0) to (200, 100) with the hole
  (170, 40) to (190, 60) fits a box of 120 by 60. With the hole joined to (0, 50) by a seam, it doesn't.
- **There's still no time limit,** so one slow shape, as in bug 1, holds up every result of its call.
