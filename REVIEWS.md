# Reviews

## 2027-01-07, at 3db5190
I found no wrong answer and no panic, but two kinds of map take minutes where a second would do.

### What I tried
- 56,200 random maps with about 240,000 shapes, judged by a checker written apart from this code. They
  had ties, slivers, rings that cross themselves, repeated shapes, dots and lines as holes and
  obstacles, viewports, spacings, and pixel sizes from 0.1 to 4. It looked for better spots by sampling.
- 4,000 maps scaled by 2^200 or 2^-200, moved far from the origin, or given a precision of 1e-8. These
  were only watched for refusals, failed checks and slowness.
- The ticket's cases, exact fits, numbers at and past the limits, a hole or an obstacle that's the
  outline itself, and an outline that's traced twice.
- Large maps, timed before and after changing one thing.

### Bugs, worst first
Both use `lay_out` with a precision of 0.25, and no viewport, offsets or pixel size.

**1. A shape under a panel takes minutes if there are symbols under the panel too.**
- Input: the square (0, 0) to (1000, 1000) has a box of 60 by 14, and the spacing is 0. The obstacles
  are n symbols and then a panel, the square (-100, -100) to (1100, 1100). A symbol is a regular 32-gon
  of radius 8, with a corner toward +x. For their centers, start with s = 1, and for each x and then y,
  set s = s * 16807 mod 2147483647 and take s * 1000 / 2147483647.
- Right answer: `:covered`, in about a second at most. The panel alone gives that in under 1 ms, and the
  symbols alone give a point in 0.2 s for n = 10,000, and 0.4 s for 20,000. README.md warns of narrow
  gaps and specks, but here no gap is left.
- What it did: `:covered` after 78 s for n = 10,000, or 3 s with a spacing of 2. For 20,000, it had no
  answer when I stopped it at 7 minutes.

**2. Turning a street map by 45 degrees makes it up to 300 times slower.**
- Input: for i and j from 0 to k - 1, street i is the rectangle (0, 50i) to (50k, 50i + 20) with a box
  of 60 by 14, and there's a dot obstacle at (50i, 50j + 35). The spacing is 2. Then turn every point
  about the origin, and every box, by 45 degrees.
- Right answer: a label for each street, about as quickly as on the upright map. README.md says that on
  a map of even density, time is about in step with the number of shapes and obstacles. No dot or other
  name is within the spacing of a street.
- What it did: every street got its label, but 36 times the obstacles took 150 times as long.

  | Streets | Dots | Upright | Turned |
  |-|-|-|-|
  | 100 | 10,000 | 0.01 s | 1 s |
  | 200 | 40,000 | 0.04 s | 6 s |
  | 400 | 160,000 | 0.2 s | 45 s |
  | 600 | 360,000 | 0.5 s | 156 s |

### For the owner to decide
These follow the written rules, but could hurt a user. The precision is 0.25 unless it's given.
- **A pixel size can cost a later shape its name.** At a precision of 0.01, the rectangle (0.25, 0.75)
  to (100.25, 40.75) has a box of 60 by 20, and then (30, 30.5) to (70, 41) has one of 30 by 10. The
  second gets a label without a pixel size, and only a point with a pixel size of 1. README.md and
  NOTES.md only warn of "another spot, alternative or offset".
- **A name with no safe nudge stays blurry,** and its result doesn't say so. In the rectangle (0, 0) to
  (100, 15), a box of 61 by 14 starts at (19.5, 0.5) with a pixel size of 1, though x had room to move.
- **A later label can cover a bare point,** and so any marker that's drawn there. The square (90, 40) to
  (110, 60) with a box of 60 by 14 gets the point (100, 50). Then (0, 0) to (200, 100) gets its box of
  120 by 60 centered on it.
- **A nudge can put a text over its own point,** if the offset is under a pixel. The square (0, 0) to
  (10.5, 10.5) has a text of 40.5 by 10.5. With the offset (0.1, 0.1) and a pixel size of 1, the text
  starts at (5, 5), and the point is (5.25, 5.25).
- **One stray obstacle can cost the whole map.** A dot at (1e12, 0) makes every shape invalid, since the
  precision then has to be at least 0.8.
- **A seam still costs a label,** as README.md warns. The rectangle (0, 0) to (200, 100) with the hole
  (170, 40) to (190, 60) fits a box of 120 by 60. With the hole joined to (0, 50) by a seam, it doesn't.
- **There's still no time limit,** so one slow shape, as in bug 1, holds up every result of its call.

## 2027-01-07, at 024f386
A second look at the same code, so the two bugs above are still open. I found no wrong answer and no
panic either, but two more kinds of input take minutes where seconds would do.

### What I tried
- 36,500 shapes of up to 600 points, each given four ways: as it is, turned and moved, mirrored with its
  edges cut in three, and with its obstacles repeated or made holes. The four clearances always agreed
  to within the precision, which was from 0.01 to 1e-7.
- 198,000 maps that mix lengths of up to 1e6 with gaps of 0.5, shared edges and repeated shapes. These
  were only watched for refusals, failed checks and slowness.
- The times of shapes like those in real data: snapped to whole pixels, clipped to a tile, collapsed to
  a line or tiled by holes, and of maps with roads, routes, grid lines or contours as obstacles.
- Angles of up to 1e300, the demo, and README.md's two examples in a new program, by `stet add`.

### Bugs, worst first
Both have a precision of 0.25, and no viewport, offsets or pixel size. A circle's points are evenly
spaced, and the first is toward +x.

**1. Long, curved obstacles such as contour lines make `lay_out` up to 65 times slower.**
- Input: for i and j from 0 to k - 1, the square (50i + 5, 50j + 5) to (50i + 45, 50j + 45) has a box of
  20 by 6. The spacing is 2. For i from 0 to 0.7k - 1, contour i is a circle of 360 points about
  (25k, 25k), with the radius 50i + 25. Each is one obstacle, which goes around and comes back so that
  it has no area: p0 to p359, p0, and p359 to p1.
- Right answer: about as quick as when each edge is an obstacle of its own, since that's the same map.
  The contours are 50 apart everywhere, so only one or two are near any shape. README.md says that on a
  map of even density, time is about in step with the number of shapes and obstacles.
- What it did: it gave as many labels, but 36 times the shapes took 180 times as long. For k = 100, bands
  that are 2 wide, or 150 wavy lines side by side, took 7 s too.

  | k | Shapes | Contours | As edges | As whole contours |
  |-|-|-|-|-|
  | 50 | 2,500 | 35 | 0.09 s | 0.9 s |
  | 100 | 10,000 | 70 | 0.3 s | 7 s |
  | 200 | 40,000 | 140 | 1.2 s | 51 s |
  | 300 | 90,000 | 210 | 2.6 s | 166 s |

**2. `place` takes minutes to hide a shape whose holes meet at one point.** This input is less likely,
but it's what a round mask looks like as a fan of triangles.
- Input: the square (0, 0) to (1000, 1000) has a box of 60 by 14. Take a circle of n points about
  (500, 500), with the radius 800. Each of its edges makes a triangle with the center, and those are
  the holes.
- Right answer: `:hidden`, in seconds at most. With the circle as one hole it takes under 1 ms, and with
  40,000 square holes that tile the shape, 0.9 s. README.md warns of narrow gaps, but none is left.
- What it did: `:hidden` after 7 s for n = 1,000, 25 s for 1,800, and 226 s for 3,600. As obstacles for
  `lay_out`, the 3,600 gave `:covered` after 16 s.

### For the owner to decide
These follow the written rules, but could hurt a user. The precision is 0.25, and a box 60 by 14, unless
they're given.
- **A road that's passed as one obstacle is closed and filled.** The bend (-10, -10), (500, -10),
  (500, 500) makes the rectangle (300, 20) to (450, 120) `:covered`, though the road is 30 away.
  README.md says that an obstacle may be "a line", but not how to pass one that bends. Going there and
  back works, but leads to bug 1.
- **A callout's text can cost a later shape its name.** The square (0, 0) to (10, 10) has a text of 60 by
  14 and the offset (10, 0). Then (20, 0) to (70, 10), which alone fits its box of 30 by 6, is `:covered`,
  and the first shape's name lies right on it.
- **Only one point is tried for a callout.** The strip (0, 0) to (300, 10) has a text of 40 by 10, the
  offset (10, -10) and a dot obstacle at (170, -10). It gets no text, though most of its equally roomy
  points would do.
- **A shape too thin to see still gets a callout.** The rectangle (-200, 0) to (1e-9, 100) gets its text
  of 40 by 10 in the viewport (0, 0) to (800, 600), with the offset (10, -10). That takes room from others.
- **An outline that's traced twice is `:hidden`,** though SVG's default fill rule draws it. So its name
  is lost with no problem reported.
- **A hairline box can still hold up a call,** as README.md warns. The strip (0, 0) to (1000, 0.001) has
  a dot hole in its middle and a box of 600 by 0, all turned by 30 degrees. At a precision of 1e-5, I
  stopped it at 30 s.
