// Labels a small map, and prints it as an SVG picture.

import labelfit { Alternative, Callout, Label, MapShape, Point, Rect, Shape, TextSize, point }
import markup

// A monospaced letter is this wide, as a fraction of the font's size.
const letter_width = 0.6

// A line's baseline is this far down it, as a fraction of the font's size.
const ascent = 0.8

const viewport = Rect { min: Point { x: 0.0, y: 0.0 }, max: Point { x: 860.0, y: 480.0 } }
const spacing = 4.0
const pixel_size = 1.0
const callout_font_size = 14.0
const offsets = [point(16.0, -22.0), point(-16.0, -22.0), point(24.0, 0.0), point(-24.0, 0.0)]

data Area { name: Text, outline: List<Point>, holes: List<List<Point>> = [] }

// One way to set a name. The package only sees its box.
data Setting { lines: List<Text>, font_size: F64, degrees: F64 }

fn Setting.box(self) -> Alternative {
  letters = @lines.map(line => line.char_count()).max() else 0
  Alternative {
    width: F64(letters) * letter_width * @font_size,
    height: F64(@lines.size) * @font_size,
    degrees: @degrees,
  }
}

// Large type is preferred to small, then level to turned, and then one line to several.
fn settings(name: Str) -> List<Setting> {
  wrappings: List<List<Text>> = [[name], name.words().map(word => "{word}")]
  var all = List<Setting>()
  for font_size in [22.0, 14.0] {
    for degrees in [0.0, -30.0, 30.0, -60.0, 60.0, -90.0] {
      for lines in wrappings { all.push(Setting { lines, font_size, degrees }) }
    }
  }

  all
}

fn main() {
  areas = map()
  shapes = areas.map(area => {
    alternatives = settings(area.name).map(setting => setting.box())
    line = Setting { lines: [area.name], font_size: callout_font_size, degrees: 0.0 }.box()
    MapShape {
      shape: Shape { outline: area.outline, holes: area.holes, alternatives },
      text: TextSize { width: line.width, height: line.height },
    }
  })

  peaks = [peak(point(785.0, 405.0))]
  var drawing = areas.map(area => draw_area(area)) + peaks.map(ring => draw_peak(ring))
  placements = labelfit.lay_out(shapes, 0.25, viewport, peaks, spacing, offsets, pixel_size)
  for i, placement in placements {
    name = areas[i].name
    match placement {
      :label(label) => drawing.push(draw_label(label, settings(name)[label.alternative]))
      :callout(callout) => drawing.push(draw_callout(callout, name))
      :point(_) | :covered => Log.line("there's no room to name {name}")
      :hidden => {}
      :invalid(problem) => Log.line("can't label {name}: {problem}")
    }
  }

  picture: Html = """
    <svg xmlns="http://www.w3.org/2000/svg" viewBox="0 0 {viewport.max.x} {viewport.max.y}" font-family="monospace" text-anchor="middle" fill="#23301f">
    <rect width="100%" height="100%" fill="#cfe5f0"/>{drawing}
    </svg>
    """

  Console.print(picture.text())
}

fn draw_area(area: Area) -> Html {
  path = ([area.outline] + area.holes).map(ring => "M{coordinates(ring)}Z").join("")
  "\n<path d='{path}' fill='#f1ecd3' fill-rule='evenodd' stroke='#7d8b6a'/>"
}

fn draw_label(label: Label, setting: Setting) -> Html {
  // This and y are measured down the name, which for a level one is along +y.
  middle = label.center.dot(heading(setting.degrees + 90.0))
  var lines = List<Html>()
  for i, line in setting.lines {
    var y = (F64(i) + ascent - F64(setting.lines.size) / 2.0) * setting.font_size
    if setting.degrees % 90.0 == 0.0 { y = nearest_pixel(middle + y) - middle }
    lines.push("<text y='{y.to_fixed(1)}'>{line}</text>")
  }

  transform = "translate({coordinates([label.center])}) rotate({setting.degrees})"
  """

    <polygon points="{coordinates(label.corners)}" fill="#fff" opacity="0.6"/>
    <g transform="{transform}" font-size="{setting.font_size}">{lines}</g>
    """
}

fn draw_callout(callout: Callout, name: Str) -> Html {
  y = nearest_pixel(callout.text.min.y + ascent * callout_font_size)
  baseline = point(callout.text.center().x, y)
  """

    <circle transform="translate({coordinates([callout.point])})" r="2.5"/>
    <path d="M{coordinates([callout.point, callout.end])}" stroke="#23301f"/>
    <text transform="translate({coordinates([baseline])})" font-size="{callout_font_size}" font-style="italic">{name}</text>
    """
}

// The package puts a name's box on whole pixels, but only we know where its baselines are.
fn nearest_pixel(position: F64) -> F64 { (position / pixel_size).round() * pixel_size }

fn draw_peak(ring: [Point]) -> Html { "\n<polygon points='{coordinates(ring)}' fill='#8a6d4b'/>" }

fn coordinates(points: [Point]) -> Text {
  points.map(at => "{at.x.to_fixed(1)},{at.y.to_fixed(1)}").join(" ")
}

// The most important areas come first.
fn map() -> List<Area> {
  [
    Area { name: "Crescent Isle", outline: crescent(point(150.0, 140.0)) },
    Area {
      name: "Ring Atoll",
      outline: island(point(410.0, 135.0), 125.0, 115.0, 0.0),
      holes: [island(point(425.0, 118.0), 68.0, 56.0, 40.0)],
    },
    Area { name: "Long Spit", outline: island(point(610.0, 170.0), 150.0, 27.0, -62.0) },
    Area {
      name: "Land of Lakes",
      outline: island(point(200.0, 375.0), 180.0, 88.0, 0.0),
      holes: [
        island(point(185.0, 365.0), 34.0, 22.0, 60.0),
        island(point(100.0, 385.0), 26.0, 14.0, -20.0),
        island(point(245.0, 330.0), 14.0, 9.0, 0.0),
      ],
    },
    Area { name: "Little Holm", outline: island(point(475.0, 320.0), 42.0, 34.0, 10.0) },
    Area { name: "Gull Rock", outline: island(point(500.0, 440.0), 16.0, 10.0, 20.0) },
    Area { name: "Seal Rock", outline: island(point(538.0, 446.0), 12.0, 9.0, -30.0) },
    Area { name: "The Mainland", outline: island(point(900.0, 490.0), 290.0, 230.0, -20.0) },
    Area { name: "Port District", outline: island(point(785.0, 385.0), 85.0, 78.0, 30.0) },
    Area { name: "Far Away", outline: island(point(1200.0, 100.0), 90.0, 60.0, 0.0) },
  ]
}

// A turned ellipse with a wavy shore.
fn island(center: Point, half_length: F64, half_width: F64, degrees: F64) -> List<Point> {
  List.filled_by(120, i => {
    angle = F64(i) * 3.0
    waves = 1.0 + 0.05 * heading(angle * 5.0 + half_length).y + 0.025 * heading(angle * 11.0).y
    center + (heading(angle).times(point(half_length, half_width)) * waves).rotate(heading(degrees))
  })
}

// A mountain's symbol, which names have to keep off.
fn peak(center: Point) -> List<Point> {
  List.filled_by(3, i => center + heading(30.0 + F64(i) * 120.0) * 14.0)
}

fn crescent(center: Point) -> List<Point> {
  outer = List.filled_by(52, i => center + heading(50.0 + F64(i) * 5.0) * 120.0)
  inner = List.filled_by(43, i => center + point(53.0, 0.0) + heading(285.0 - F64(i) * 5.0) * 95.0)
  outer + inner
}

fn heading(degrees: F64) -> Point {
  point(degrees.to_radians().cos(), degrees.to_radians().sin())
}
