// Measures the outlines in shapes.svg. The layout keeps a circle of `organ_reach` clear around each
// joint, which only keeps organs apart if they stay inside it. Anything that these tests can't
// measure makes them panic.
import html
import math { tau }
import vectors { vec2 }
import ./drawing { Shape, organ_reach }
import ./layout { Point, Pose }
import ./timeline { Status }
import ./viewer { Spot, numbers_in, style_width }

const steps = 64

// Returns points along a circle, clockwise on the screen if `sweep` is positive.
fn along_circle(center: Spot, radius: F64, start: F64, sweep: F64) -> List<Spot> {
  List.filled_by(steps, step => {
    angle = start + sweep * F64(step + 1) / F64(steps)
    center + vec2(angle.cos(), angle.sin()) * radius
  })
}

fn along_arc(from: Spot, numbers: [F64]) -> List<Spot> {
  [radius, other_radius, _, is_large, is_clockwise, x, y] = numbers else panic("not one arc")
  half = (vec2(x, y) - from) * 0.5
  if radius != other_radius or half.length() > radius { panic("only circles are measured") }

  across = (radius.powi(2) / half.length().powi(2) - 1.0).sqrt()
  center = from
    + half
    + vec2(-half.y, half.x) * if is_large == is_clockwise { -across } else { across }
  short = 2.0 * (half.length() / radius).asin()
  sweep = if is_large == 1.0 { tau - short } else { short }
  start = (from.y - center.y).atan2(from.x - center.x)
  along_circle(center, radius, start, if is_clockwise == 1.0 { sweep } else { -sweep })
}

// Returns the points that the pen goes through, each time that it's put down.
fn strokes_of(path: Str) -> List<List<Spot>> {
  var strokes = List<List<Spot>>(), commands = List<Text>()
  for letter in path.bytes {
    if letter.is_letter() { commands.push("") }
    commands[commands.size - 1].add(if letter == '-' { " -" } else { "{Char(letter)}" })
  }

  for command in commands {
    numbers = numbers_in(command)
    if command[0] == 'M' { strokes.push([]) }
    edit stroke = strokes[strokes.size - 1]
    pen = stroke.last() else vec2(0.0, 0.0)
    match (command[0], numbers) {
      ('M' | 'L', [x, y]) => stroke.push(vec2(x, y))
      ('V', [y]) => stroke.push(vec2(pen.x, y))
      ('C', [a, b, c, d, x, y]) =>
        stroke.extend(viewer.along_curve([pen, vec2(a, b), vec2(c, d), vec2(x, y)], steps)[1..])
      ('A', _) => stroke.append(along_arc(pen, numbers))
      ('Z', []) => stroke.append([stroke[0], stroke[1]])
      else => panic("can't measure {command}")
    }
  }

  strokes
}

// Returns how far the ink of a line gets from `origin`. A sharp corner's point counts, unless it's
// over four times the line's width, when SVG cuts it off.
fn ink_reach(stroke: [Spot], width: F64, is_rounded: Bool, origin: Spot) -> F64 {
  var reach = 0.0
  for at, spot in stroke {
    reach = max(reach, (spot - origin).length() + width / 2.0)
    if is_rounded or at == 0 or at == stroke.size - 1 { continue }
    (arriving, leaving) = (heading(stroke[at - 1], spot), heading(spot, stroke[at + 1]))
    miter = 2.0 / (arriving + leaving).length()
    if 1.01 < miter <= 4.0 {
      point = spot + heading(leaving, arriving) * (miter * width / 2.0)
      reach = max(reach, (point - origin).length())
    }
  }

  reach
}

fn heading(from: Spot, to: Spot) -> Spot { (to - from) * (1.0 / (to - from).length()) }

fn is_for_lines(rule: Str) -> Bool {
  [".order-", ".swelling ", ".glow "].any(start => rule.starts_with(start))
}

fn number(tag: html.Tag, name: Str) -> F64 { numbers_in(tag.get(name) else "0")[0] }

fn reach_of(tag: html.Tag, origin: Spot) -> F64 {
  if tag.get("transform") is not none or tag.get("style") is not none {
    panic("can't measure that")
  }

  is_glow = tag.get("class") == "glow"
  own_width = if tag.get("stroke-width") is none { 1.0 } else { number(tag, "stroke-width") }
  width = max(
    own_width,
    style_width(rule => not is_for_lines(rule) or (is_glow and rule.starts_with(".glow "))),
  )
  match tag.name {
    "g" if tag.get("stroke-width") is none and tag.get("class") is none => 0.0
    "circle" => (vec2(number(tag, "cx"), number(tag, "cy")) - origin).length()
      + number(tag, "r")
      + width / 2.0
    "path" => {
      strokes = strokes_of(tag.get("d") else "")
      strokes.map(stroke => ink_reach(stroke, width, is_glow, origin)).max_by(reach => reach)
        else panic("no line")
    }
    else => panic("can't measure a {tag.name}")
  }
}

// Returns how far each outline gets from `origin`, by its id.
fn reaches(svg: Str, origin: Spot = vec2(0.0, 0.0)) -> Map<Text, F64> {
  var found = Map<Text, F64>(), id = ""
  for token in html.tokens("<svg>{svg.cut_text("<defs>").1 else ""}</svg>") {
    :start(tag) = token else continue
    if tag.name == "svg" { continue }
    if tag.get("id") is some(own) { id = own }
    edit reach = found.get_or_insert(id, 0.0)
    reach = max(reach, reach_of(tag, origin))
  }

  found
}

test "the ruler follows curves, arcs, corners and the widths of lines" {
  measured = reaches(`
    <defs>
    <path id="curve" d="M0 0C0-40 0-40 0 0"/>
    <path id="arc" d="M-3-10A5 5 0 1 1 3-10"/>
    <path id="corner" d="M-3-6L0-10L3-6"/>
    <g id="group"><circle r="2"/><circle class="glow" cx="3" cy="-4" r="2"/></g>
    `)
  expect measured.values().map(reach => reach.to_fixed(1)) == ["30.5", "19.5", "10.8", "11.5"]
}

test "every outline stays within an organ's reach of its joint" {
  measured = reaches(drawing.shapes.text())
  expect Set.of(measured.keys()) == Set.of(Shape.all.map(shape => "{shape.name}"))
  expect measured.filter((_, reach) => reach > F64(organ_reach)).is_empty()
}

test "a cross or a square stays within reach too, whichever way its organ pointed" {
  (status, shape) = each((Status.shed, "scar"), (Status.cut, "stump"))
  for angle in 0..360 by 5 {
    mark = drawing.draw_loss_mark(Pose { point: Point { x: 0, y: 0 }, angle: F64(angle) }, status)
    [x, y] = numbers_in(mark.text()) else panic("a mark is only shifted")
    expect reaches(drawing.shapes.text(), vec2(-x, -y))[shape] <= F64(organ_reach)
  }
}

// Returns the lines that make up one outline.
fn lines_of(id: Str) -> List<List<Spot>> {
  definition = drawing.shapes.text().lines().first_where(line => line.contains(" id=\"{id}\""))
  var lines = List<List<Spot>>()
  for token in html.tokens("<svg>{definition else panic("there's no {id}")}</svg>") {
    :start(tag) = token else continue
    if tag.name == "path" { lines.append(strokes_of(tag.get("d") else "")) }
    if tag.name == "circle" {
      lines.push(
        along_circle(vec2(number(tag, "cx"), number(tag, "cy")), number(tag, "r"), 0.0, tau)
      )
    }
  }

  lines
}

// Returns how far an organ's glow stands out beyond its outline, at this angle from its tip. That's
// 0 toward the joint, where a bare stalk goes further than any glow.
fn glow_rim(kind: Str, angle: F64) -> F64 {
  way = vec2(angle.to_radians().sin(), -angle.to_radians().cos())
  [glow, outline] = ["{kind}_glow", "{kind}"].map(id => {
    lines_of(id).flat_map(line => line.map(spot => spot.dot(way))).max_by(far => far)
      else panic("no line")
  }) else panic("there are two")

  max(glow + style_width(rule => rule.starts_with(".glow ")) / 2.0 - outline, 0.0)
}

// Straight ahead, each has only about a pixel between its tip and the end of an organ's reach.
test "a flower's glow stands out as far as a leaf's, on every side" {
  angle = F64(each(1..12) * 30)
  expect glow_rim("flower", angle) >= glow_rim("leaf", angle)
  expect glow_rim("flower", 0.0).round() >= glow_rim("leaf", 0.0).round()
}
