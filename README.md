# labelfit
Finds the roomiest place for a label within a polygon with holes. You give it a shape, and the boxes
that its label could be set in: line wrappings, sizes and angles, in order of preference. It places
the first box that fits as far as it can from every edge. If none fits, it gives you an interior
point for a callout.

Add it to a program with `stet add PATH/TO/THIS/FOLDER local/labelfit`, and then:

```stet
import local/labelfit { Alternative, Rect, Shape, point }

fn main() {
  park = Shape {
    outline: [point(0.0, 0.0), point(200.0, 0.0), point(200.0, 100.0), point(0.0, 100.0)],
    holes: [[point(70.0, 20.0), point(130.0, 20.0), point(130.0, 80.0), point(70.0, 80.0)]],
    alternatives: [
      Alternative { width: 120.0, height: 24.0 },  // On one line
      Alternative { width: 60.0, height: 48.0 },  // On two
      Alternative { width: 80.0, height: 16.0, degrees: 90.0 },  // Small and turned
    ],
  }

  viewport = Rect { min: point(0.0, 0.0), max: point(160.0, 120.0) }
  match labelfit.place(park, precision: 0.1, viewport: viewport) {
    :label(label) => Console.print("box {label.alternative} at x = {label.center.x.round()}")
    :callout(anchor) => Console.print("point a callout at {anchor.x}, {anchor.y}")
    :hidden => Console.print("the park is out of view")
    :invalid(problem) => Log.line("can't label the park: {problem}")
  }
}
```

That prints `box 1 at x = 35`. For a fuller example, `stet run demo/main.stet > map.svg` labels a
small map and draws it.

## Calls and results
`place(shape, precision, viewport)` returns one `Placement`, and `place_all(shapes, precision,
viewport)` returns one for each shape, in order. The viewport can be left out.

| Placement | Meaning |
|-|-|
| `:label(label)` | It has the index of the `alternative` used, and the box's `center`, `corners` and `clearance`. |
| `:callout(point)` | No alternative was found to fit. The point is inside the visible part of the shape. |
| `:hidden` | No part of the shape that has an area is in the viewport. |
| `:invalid(problem)` | A number can't be used, such as a NaN, a negative size or an inside-out viewport. Or the problem is `:failed_check`, which would be a bug in this package. |

- **Clearance** is the distance from the box to the nearest edge of the shape, a hole or the viewport.
- **Precision** is a length. A label's clearance is within it of the best possible for that box, and
  a box is only passed over if its best clearance is no more than that. For pixels, try 0.25.
- **A callout's point** has at least half the clearance of the roomiest visible point, so a river's
  callout goes to its lake. It may have less only if the difference is too small to see: at most
  1/10,000 of the visible bounds' longer side, or the finest precision.
- **Angles** are in degrees, about the box's center, from +x toward +y, as in SVG's `rotate`.
- **Rings** may run either way, and needn't repeat their first point. Coordinates are planar, so
  project a map first.
- **Holes** go in `holes`. A label crosses no edge, not even a seam with fill on both sides. So if
  your tool joins each hole to the outline by a seam, take them apart and pass the holes as holes,
  or you may get a callout where a label looks as if it would fit.
- **Limits** come from floats. Coordinates and sizes go up to 1e100, and the precision down to about
  1e-12 of the shape's largest coordinate.

Each shape is labeled on its own, so the labels of shapes that overlap may overlap too.

## Speed
On one core, a shape of 100 points takes about 0.2 ms. A coast of a million points takes 0.25 s, a
shape with 90,000 holes takes 0.6 s, one under 100 copies of itself takes 0.1 s, and a marina of
1,000 long piers takes 1 s. test/large.stet has these cases.

A callout takes a second, closer search if the shape is thin all over, with no clearance above about
1/256 of its length. A straight strip still takes microseconds. A winding river of 1,000 points that
runs 1,920 px takes 0.07 s if it's 2 px wide, and 0.25 s if it's 0.5. A thin ring of 200,000 points
takes 1.5 s, and the 1,000 piers or the 90,000 holes take about 2 s.

There's no time limit, so give a call on untrusted shapes one of your own. Each alternative that's
tried is a search of its own, and these are slow:
- **Tens of thousands of gaps that nearly tie.** Among 40,000 evenly spaced holes, each box that
  doesn't fit takes 0.7 s. One that fits takes 45 s at a precision of 1e-6.
- **Hundreds of equally wide corridors that curve,** or have many points along their sides. 250 long
  ones take 5 to 30 s. A spiral of 30 turns takes 2 s, and one of 100 can take minutes.
- **A ring that goes around hundreds of times,** crossing itself. That can take minutes if the box
  is small enough to fit between its laps.
- **A callout among thousands of narrow gaps or a thread of many turns.** One takes 20 s if holes
  leave only 40,000 specks, or in a hair-thin spiral of 30 turns.
- **A hairline box in a hair-thin corridor that's partly blocked,** at a precision finer than the
  corridor. That takes seconds if the corridor is 100,000 times as long as it's wide, and a much
  thinner one may in practice never finish.

## What's proved, checked and tested
The proofs are about how a result is chosen. They take the geometry on trust: where a box could go,
whether a spot is inside, how far it is from an edge, and how much room an area could have at most.

**Proved:**
- `place` and `place_all` never panic, and always end. That says nothing of how long they take, or
  of running out of memory. (`stet add` still mentions one loop, since it doesn't run the proofs.)
  It doesn't cover `Rect`'s own methods: `Rect.around` panics if it's given no points.
- `place_all` gives each shape exactly one result, in order, and it's the one that `place` gives.
- A shape is refused for its numbers exactly if they're outside the limits above. Working out the
  finest precision from its coordinates is only tested.
- A label uses the first alternative for which the search finds a spot. A shape only gets a callout
  if the search found a spot for none, and the callout's point doesn't depend on the precision.

**Proved, if the geometry is right:**
- A label, or a callout's point, is inside its shape and clear of every edge. A label's `clearance`
  is its distance from the nearest one.
- A label's clearance is within the precision of the best.
- No box with more room than the precision is passed over.
- A callout's point has at least half of the most clearance, but for the exception above.
- It's also within 1/256 of the visible bounds' longer side of having the most clearance, or within
  the finest precision if that's more.
- A shape is only hidden if it has under three points, its bounds have no area in view, or no
  visible point in it is further from an edge than the finest precision.

The last five also assume that no area needs halving more than 128 times, which is only tested.

**Checked on every call,** against every edge, in floating point: a label, or a callout's point, is
inside its shape and the viewport, and touches no hole. If it weren't, that shape would get
`:invalid(:failed_check)` in its place. It's proved that no answer skips the check.

**Only tested:**
- The geometry, including how a size and an angle become a box. It, the check above and whole
  placements are compared with a plain model on random shapes, some of which cross themselves.
- That an area's bound is never too low. It's tried on areas where it has nothing to spare, and on
  ones that thousands of edges cross. It's proved that an area is only cut into pieces once the look
  for its edges has ended short of its limit, but that the look misses none is only tested.
- Working out the visible bounds, which set how close a callout has to be to the roomiest point.
- That no answer fails the check.
- That rounding never lets a label touch an edge. Tight fits, far-off holes and extreme scales are
  judged in exact arithmetic.
- That a sliver just a few rounding margins thick still gets a callout.
- That repeated rings are settled quickly at any precision, and so are straight corridors of any
  length, alone or side by side.
