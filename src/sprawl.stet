// Indexes a map's obstacles, and cuts up those that sprawl, as contours and rivers do.
//
// An index only knows an obstacle by its envelope, so one that winds seems to be near everything
// that it goes around. Such a ring is indexed as nearly straight stretches of its edges instead,
// and what it fills as tiles.

import ./figure { Figure }
import ./figures { Figures }
import ./geometry { Point }
import ./ring { Ring }
import ./rounding
import ./solids { Solids }
import ./tiles { Tiles }

// A stretch or a tile is thin enough at this fraction of its ring's longer side.
const fineness = 1.0 / 1024.0

// Looking at this many hollow rings, one within another, is cheaper than cutting them up.
const most_nested = 6

pub fn index(obstacles: [List<Point>]) -> Solids {
  var things = List<Figure>(), hollow = List<Figure>(), sprawling = List<Figure>()
  for ring in obstacles {
    if ring.is_empty() { continue }
    thing = Figure.sharing(Ring.new(ring))
    match thing.envelope.fit(ring) {
      :snug => things.push(thing)
      :hollow => hollow.push(thing)
      :coiled => sprawling.push(thing)
    }
  }

  all_hollow = Figures.new(hollow)
  for thing in all_hollow.items() {
    if goes_around_many(thing, all_hollow) { sprawling.push(thing) } else { things.push(thing) }
  }

  var parts = List<Figure>()
  for thing in sprawling {
    ring = thing.ring() else continue  // None of these is a stretch.
    grain = ring.bounds.extent().max_abs_component() * fineness
    for stretch in take ring.stretches(grain) { things.push(Figure.of_stretch(stretch)) }
    parts.append(tiles.cut(ring.corners(), grain))
  }

  Solids.new(things, Tiles.new(parts), rounding.margin_of_rings(obstacles))
}

// The thing is one of `all`, and counts itself.
fn goes_around_many(thing: Figure, all: Figures) -> Bool {
  var allowed: Size = most_nested
  all.walk(
    part => part.may_be_within(0.0, thing.envelope),
    other => {
      if not thing.envelope.contains(other.envelope.center) { return :go_on }
      if allowed == 0 { return :stop }
      allowed -= 1
      :go_on
    },
  ) is :stop
}
