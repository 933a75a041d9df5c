# labelfit
Finds the roomiest place for a label within a polygon with holes. You give it a shape, and the boxes
that its label could be set in: line wrappings, sizes and angles, in order of preference. It places
the first box that fits as far as it can from every edge. If none fits, it gives you an interior
point for a callout.

Add it to a program with `stet add PATH/TO/THIS/FOLDER local/labelfit`, and then:

```stet
import local/labelfit { Alternative, Rect, Shape, point }

fn main() {
  park = Shape {
    outline: [point(0.0, 0.0), point(200.0, 0.0), point(200.0, 100.0), point(0.0, 100.0)],
    holes: [[point(70.0, 20.0), point(130.0, 20.0), point(130.0, 80.0), point(70.0, 80.0)]],
    alternatives: [
      Alternative { width: 120.0, height: 24.0 },  // On one line
      Alternative { width: 60.0, height: 48.0 },  // On two
      Alternative { width: 80.0, height: 16.0, degrees: 90.0 },  // Small and turned
    ],
  }

  viewport = Rect { min: point(0.0, 0.0), max: point(160.0, 120.0) }
  match labelfit.place(park, precision: 0.1, viewport: viewport) {
    :label(label) => Console.print("box {label.alternative} at x = {label.center.x.round()}")
    :callout(anchor) => Console.print("point a callout at {anchor.x}, {anchor.y}")
    :hidden => Console.print("the park is out of view")
    :invalid(problem) => Log.line("can't label the park: {problem}")
  }
}
```

That prints `box 1 at x = 35`. For a fuller example, `stet run demo/main.stet > map.svg` labels a
small map and draws it.

## Calls and results
`place(shape, precision, viewport)` returns one `Placement`, and `place_all(shapes, precision,
viewport)` returns one for each shape, in order. The viewport can be left out.

| Placement | Meaning |
|-|-|
| `:label(label)` | It has the index of the `alternative` used, and the box's `center`, `corners` and `clearance`. |
| `:callout(point)` | No alternative was found to fit. The point is inside the visible part of the shape. |
| `:hidden` | No part of the shape that has an area is in the viewport. |
| `:invalid(problem)` | A number can't be used, such as a NaN, a negative size or an inside-out viewport. |

- **Clearance** is the distance from the box to the nearest edge of the shape, a hole or the viewport.
- **Precision** is a length. A label's clearance is within it of the best possible for that box, and
  a box is only passed over if its best clearance is no more than that. For pixels, try 0.25.
- **Angles** are in degrees, about the box's center, from +x toward +y, as in SVG's `rotate`.
- **Rings** may run either way, and needn't repeat their first point. Coordinates are planar, so
  project a map first.
- **Limits** come from floats. Coordinates and sizes go up to 1e100, and the precision down to about
  1e-12 of the shape's largest coordinate.

Each shape is labeled on its own, so the labels of shapes that overlap may overlap too.

## Speed
On one core, a shape of 100 points takes about 0.2 ms. A coast of a million points takes 0.15 s, and
a shape with 90,000 holes takes 0.4 s. test/large.stet has these cases. It takes longer, up to
seconds, if many spots nearly tie at a very fine precision, or thousands of long edges lie side by
side.

## What's proved, checked and tested
**Proved,** for calls that return:
- `place_all` gives each shape exactly one result, in order, and it's the one that `place` gives.
- A label uses the first alternative for which the search finds a spot, and has that spot's center
  and clearance. A shape only gets a callout if the search found a spot for none.

**Checked on every call,** against every edge, in floating point: a label, or a callout's point, is
inside its shape and the viewport, and touches no hole. If it weren't, the call would panic.

**Only tested:**
- The search itself: that it ends, that a clearance is within the precision of the best, and that no
  box with more room than the precision is passed over. It's compared with a plain model on random
  shapes, some of which cross themselves.
- That rounding never lets a label touch an edge. Tight fits and extreme scales are judged in exact
  arithmetic.
- That a visible shape is never called hidden, and that unusable numbers are refused.
