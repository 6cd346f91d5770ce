// Reads a finished picture back, so that tests judge what a person would be shown.
import html
import vectors { Vec2, vec2 }
import ./drawing

pub data Drawn {
  title: Text = "",
  class: Text,
  shapes: List<Text> = [],      // the outlines that it uses, such as leaf or scar
  transforms: List<Text> = [],  // where each of those is put
  path: Text = "",              // a stem's line
  color: Text = "",             // the class that gives a stem its order's color
}

pub fn Drawn.name(self) -> Str { @title.cut(':').0 }

pub data Panel {
  organs: List<Drawn> = [],
  texts: List<Text> = [],
  glows: List<Text> = [],        // each one's line, or its outline and where that's put
  bars: List<(Text, F64)> = [],  // each one's color and length
  ground_x: F64 = 0.0,           // where the line of the soil begins, from the foot
  foot: Spot,
}

pub fn Panel.organ(self, name: Str) -> Drawn? { @organs.first_where(organ => organ.name() == name) }

// Returns the panels of all of the plants, in order.
pub fn panels_of(svg: Str) -> List<Panel> {
  var panels = List<Panel>(), open = List<Text>(), element = "", band = vec2(0.0, 0.0)
  for token in html.tokens(svg) {
    match token {
      :start(tag) => {
        element = tag.name
        class = tag.get("class") else ""
        if element == "g" { open.push(class) }
        if element == "g" and open.size == 1 { band = shift(tag) }
        if class == "stage" { panels.push(Panel { foot: band + shift(tag) }) }
        if open.has("stage") {
          panels[panels.size - 1].add(tag, open.any(each => is_organ(each)))
        }
      }
      :end(name) => {
        if name == "g" { _ = open.pop() }
        element = ""
      }
      :text(text) if open.has("stage") => {
        edit panel = panels[panels.size - 1]
        if element == "title" { panel.organs[panel.organs.size - 1].title = text }
        if element is "text" | "tspan" { panel.texts.push(text) }
      }
      else => {}
    }
  }

  panels
}

// Returns the picture's width and height.
pub fn size_of(svg: Str) -> (F64, F64) {
  [width, height, ..] = numbers_in(svg.cut_text("width=").1 else "") else panic("no size")
  (width, height)
}

fn shift(tag: html.Tag) -> Spot {
  numbers = numbers_in(tag.get("transform") else "translate(0 0)")
  vec2(numbers[0], numbers[1])
}

fn is_organ(class: Str) -> Bool { class.cut(' ').0 is "stem" | "leaf" | "bud" | "flower" }

fn Panel.add(edit self, tag: html.Tag, is_in_organ: Bool) {
  class = tag.get("class") else ""
  shape = (tag.get("href") else "").trim_prefix("#")
  if class == "glow" or shape.ends_with("_glow") {
    if not @organs.is_empty() { panic("a glow is drawn over an organ") }
    @glows.push(
      if tag.get("d") is some(line) { "{line}" } else { "{shape} {tag.get("transform") else ""}" }
    )
  }

  if tag.name == "rect" { @bars.push((class, numbers_in(tag.get("width") else "")[0])) }
  if tag.name == "path" and class.is_empty() { @ground_x = numbers_in(tag.get("d") else "")[0] }
  if not is_in_organ { return }
  if is_organ(class) { @organs.push(Drawn { class }) }

  edit organ = @organs[@organs.size - 1]
  if class.starts_with("order-") { organ.color = class }
  if class == "axis" { organ.path = tag.get("d") else panic("a stem has a line") }
  if tag.name == "use" {
    organ.shapes.push(shape)
    organ.transforms.push(tag.get("transform") else panic("a shape has a place"))
  }
}

// Returns the numbers in a path or a transform.
pub fn numbers_in(text: Str) -> List<F64> {
  separators = ascii_set_where(c => c is not '0'..='9' | '.' | '-')
  text.split_in(separators).filter_map(word => word.to_float())
}

fn is_loss_mark(shape: Str) -> Bool { shape is "scar" | "stump" }

// Returns where an organ that isn't just a loss mark meets its stem, with y going down.
pub fn Drawn.base(self) -> (F64, F64)? {
  if @shapes.all(shape => is_loss_mark(shape)) { return none }
  numbers = numbers_in(if @path.is_empty() { @transforms[0] } else { @path })
  (numbers[0], numbers[1])
}

pub type Spot = Vec2<F64>

// Returns which way an organ that isn't just a loss mark points, as a step of one pixel.
pub fn Drawn.direction(self) -> Spot {
  if @path.is_empty() {
    angle = numbers_in(@transforms[0])[2].to_radians()
    return vec2(angle.sin(), -angle.cos())
  }

  [x, y, next_x, next_y, ..] = numbers_in(@path) else panic("a stem has a curve")
  step = vec2(next_x - x, next_y - y)
  step * (1.0 / step.length())
}

pub fn Drawn.loss_mark(self) -> Spot? {
  numbers = numbers_in(@transforms[try @shapes.find_where(shape => is_loss_mark(shape))])
  vec2(numbers[0], numbers[1])
}

pub fn Drawn.spots_of(self, shape: Str) -> List<Spot> {
  var spots = List<Spot>()
  for at, each in @shapes {
    numbers = numbers_in(@transforms[at])
    if each == shape { spots.push(vec2(numbers[0], numbers[1])) }
  }

  spots
}

// Returns each of a stem's internodes as points along its curve, from the bottom up.
pub fn Drawn.internodes(self) -> List<List<Spot>> {
  spots = numbers_in(@path.cut('L').0).chunks(2).map(pair => vec2(pair[0], pair[1]))
  var curves = List<List<Spot>>()
  for at in 3..spots.size by 3 { curves.push(along_curve(spots[at - 3..at + 1], 24)) }
  curves
}

// Returns points along a cubic curve, with both of its ends.
pub fn along_curve(controls: [Spot], steps: Size) -> List<Spot> {
  [start, first, second, end] = controls else panic("a curve has four control points")
  List.filled_by(steps + 1, step => {
    t = F64(step) / F64(steps)
    middle = first.mix(second, t)
    start.mix(first, t).mix(middle, t).mix(middle.mix(second.mix(end, t), t), t)
  })
}

// Returns the widest line that the chosen style rules set, or else SVG's default.
pub fn style_width(is_chosen: fn(Str) -> Bool) -> F64 {
  var widest = 1.0
  for rule in drawing.shapes.text().lines() {
    (_, some(rest)) = rule.cut_text("stroke-width:") else continue
    if is_chosen(rule) { widest = max(widest, numbers_in(rest)[0]) }
  }

  widest
}

// Returns the number on each line that's ruled through a joint of a main stem.
pub fn joint_numbers(svg: Str) -> List<F64> {
  ruled =
    svg.lines().filter(line => line.starts_with("<path d=\"M0 ") and line.ends_with("</text>"))
  ruled.filter_map(line => numbers_in(line).last())
}
