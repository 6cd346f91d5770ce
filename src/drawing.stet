// Draws one plant on one date, with its foot at the origin. It's given the figures that show, and
// never the date.
import markup
import ./growth { Figure }
import ./layout { Point, Pose }
import ./notes { Kind }
import ./plant { Plant }
import ./timeline { Status }

// Every organ's outline fits this close to its joint, which is under half of the distance between
// joints.
pub const organ_reach = 27

// How far above or below its end a curve's control point is. Two stems lean toward each other by
// at most twice this, which has to be under canopy.spacing. Then the control points are in the
// same order as the joints, and so the curves don't cross.
const handle_rise = 18.0

// How far a stem goes on past its last joint.
const tip_length = 13.0

// How far from its joint a lost organ's mark is.
const loss_mark_distance = 12.0

// The outlines that organs share, which point up from their joints.
pub const shapes: Html = embed "shapes.svg"

// Each is named by its id in shapes.svg.
pub type Shape =
  | leaf
  | bud
  | flower
  | leaf_glow
  | bud_glow
  | flower_glow
  | joint
  | gap
  | scar   // the cross, which is a shed organ's loss mark
  | stump  // the square, which is a cut one's

// Returns the class that sets a stem's color and width. High orders reuse the colors.
pub fn order_class(order: Size) -> Text {
  if order < 2 { "order-{order}" } else { "order-{2 + (order - 2) % 4}" }
}

// The figures go from the tips down, which puts each fork's joint on top of its shoots.
pub fn draw_stage(plant: Plant, figures: [Figure]) -> Html {
  var glows = List<Html>(), stems = List<Html>(), others = List<Html>()
  for figure in figures {
    outline = draw_organ(figure, plant.orders[figure.organ])
    body: Html = if figure.has_body { outline.body } else { "" }
    loss_mark: Html = if figure.has_loss_mark {
      draw_loss_mark(figure.pose, figure.status)
    } else {
      ""
    }

    if figure.is_new { glows.push(outline.glow) }

    state = state_of(figure)
    title = caption(plant, figure.organ, figure.kind, state)
    edit layer = if figure.kind is :stem { stems } else { others }
    layer.push(
      "<g class=\"{figure.kind.name} {state}\"><title>{title}</title>{body}{loss_mark}</g>\n"
    )
  }

  "{glows}\n{stems}{others}"
}

// A stem can be both new and unobserved, if it's first known from what grows on it.
fn state_of(figure: Figure) -> Text {
  if not figure.is_new { return "{figure.status.name}" }
  if figure.status is :seen { "new" } else { "{figure.status.name} new" }
}

// Says what an organ is, for a viewer to show under the pointer.
fn caption(plant: Plant, at: Size, kind: Kind, state: Str) -> Text {
  organ = plant.organs[at]
  base = organ.base else return "{organ.name}: main stem, {state}"
  noun = if kind is :stem { "order {plant.orders[at]} stem" } else { "{kind.name}" }
  "{organ.name}: {noun} on {plant.organs[base.stem].name} {base.joint}, {state}"
}

// An organ's body, and the highlight that goes behind it when it's new.
data Outline { body: Html, glow: Html }

fn draw_organ(figure: Figure, order: Size) -> Outline {
  (body, glow) = match figure.kind {
    :stem => return draw_stem(figure, order)
    :leaf => (Shape.leaf, Shape.leaf_glow)
    :bud => (Shape.bud, Shape.bud_glow)
    :flower => (Shape.flower, Shape.flower_glow)
  }

  Outline { body: put_shape(body, figure.pose), glow: put_shape(glow, figure.pose) }
}

pub fn put_shape(shape: Shape, pose: Pose) -> Html {
  transform = "translate({pose.point.x} {-pose.point.y}) rotate({number(pose.angle)})"
  "<use href=\"#{shape}\" transform=\"{transform}\"/>"
}

// A shed organ leaves a cross, and a cut one a square. Neither turns with its organ, since at some
// angles the cross would read as a plus sign.
pub fn draw_loss_mark(pose: Pose, status: Status) -> Html {
  shape = if status is :cut { Shape.stump } else { Shape.scar }
  "<use href=\"#{shape}\" transform=\"translate({ahead(pose, loss_mark_distance)})\"/>"
}

fn draw_stem(stem: Figure, order: Size) -> Outline {
  var path = "M{ahead(stem.pose, 0.0)}", marks = List<Html>()
  var start = stem.pose, start_joint = 0
  for step, end in stem.bends {
    joint = stem.knots[step].joint
    path.add(curve(start, end))
    if joint == start_joint {
      marks.push("<path class=\"swelling\" d=\"M{ahead(start, 0.0)}{curve(start, end)}\"/>")
    } else if joint - start_joint > 1 {
      marks.push(put_shape(:gap, middle_of_curve(start, end)))
    }

    start = end
    start_joint = joint
  }

  path.add("L{ahead(start, tip_length)}")
  joints = stem.bends.map(bend => put_shape(:joint, bend))
  Outline {
    body: "<g class=\"{order_class(order)}\"><path class=\"axis\" d=\"{path}\"/>{marks}{joints}</g>",
    glow: "<path class=\"glow\" d=\"{path}\"/>",
  }
}

fn curve(from: Pose, to: Pose) -> Text {
  "C{ahead(from, handle(from))} {ahead(to, -handle(to))} {ahead(to, 0.0)}"
}

// Halfway along, a curve has bowed aside by 3/8 of each control point's offset from its end.
fn middle_of_curve(from: Pose, to: Pose) -> Pose {
  slopes = from.angle.to_radians().tan() - to.angle.to_radians().tan()
  bow = (0.375 * handle_rise * slopes).round().to_int() else panic("no stem lies flat")
  straight = layout.midway(from.point, to.point)
  Pose { ..straight, point: Point { ..straight.point, x: straight.point.x + bow } }
}

fn handle(pose: Pose) -> F64 { handle_rise / pose.angle.to_radians().cos() }

// Returns the coordinates of a point along a pose's direction. In SVG, y goes down.
fn ahead(pose: Pose, distance: F64) -> Text {
  x = F64(pose.point.x) + distance * pose.angle.to_radians().sin()
  y = F64(pose.point.y) + distance * pose.angle.to_radians().cos()
  "{number(x)} {number(-y)}"
}

// Adding 0 turns -0 into 0.
fn number(value: F64) -> Text { "{(value * 10.0).round() / 10.0 + 0.0}" }
