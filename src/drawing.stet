// Draws one plant on one date, with its foot at the origin. A date only chooses which organs show,
// and how they're marked. It moves nothing.
import markup
import ./layout { Place, Pose }
import ./notes { Kind }
import ./plant { Organ, Plant }

// Every organ's outline fits this close to its joint, which is under half of the distance between
// joints.
pub const organ_reach = 27

// How far above or below its end a curve's control point is. Two stems lean toward each other by
// at most twice this, which has to be under canopy.spacing. Then the control points are in the
// same order as the joints, and so the curves don't cross.
const handle_rise = 18.0

// How far a stem goes on past its last joint.
const tip_length = 13.0

// How far from its joint a shed organ's cross is.
const scar_distance = 12.0

// The outlines that organs share, which point up from their joints.
pub const shapes: Html = embed "shapes.svg"

pub type Shape = leaf | bud | flower | leaf_glow | bud_glow | flower_glow | joint | gap

// Returns the class that sets a stem's color and width. High orders reuse the colors.
pub fn order_class(order: Size) -> Text {
  if order < 2 { "order-{order}" } else { "order-{2 + (order - 2) % 4}" }
}

// An organ is drawn faded on the date that it's found shed. After that, only its scar is left.
pub fn draw_stage(plant: Plant, places: [Place], stage: Size) -> Html {
  var glows = List<Html>(), stems = List<Html>(), others = List<Html>()

  // Going from the tips down puts each fork's joint on top of its shoots.
  for at, organ in reverse plant.organs {
    kind = organ.timeline.kind(stage) else continue
    status = organ.timeline.status(stage)
    has_body = status.is_standing() or organ.timeline.is_newly_shed(stage)
    has_scar = status is :shed and is_on_standing_stem(plant, organ, stage)
    if not has_body and not has_scar { continue }

    figure = draw_organ(plant, at, kind, places[at], stage)
    body: Html = if has_body { figure.body } else { "" }
    scar: Html = if has_scar { draw_scar(places[at].pose) } else { "" }
    is_new = organ.timeline.is_new(stage)
    if is_new { glows.push(figure.glow) }

    state = if is_new { "new" } else { status.name }
    title = caption(plant, at, kind, state)
    edit layer = if kind is :stem { stems } else { others }
    layer.push("<g class=\"{kind.name} {state}\"><title>{title}</title>{body}{scar}</g>\n")
  }

  "{glows}\n{stems}{others}"
}

fn is_on_standing_stem(plant: Plant, organ: Organ, stage: Size) -> Bool {
  base = organ.base else return true
  plant.organs[base.stem].timeline.status(stage).is_standing()
}

// Says what an organ is, for a viewer to show under the pointer.
fn caption(plant: Plant, at: Size, kind: Kind, state: Str) -> Text {
  organ = plant.organs[at]
  base = organ.base else return "{organ.name}: main stem, {state}"
  noun = if kind is :stem { "order {plant.orders[at]} stem" } else { "{kind.name}" }
  "{organ.name}: {noun} on {plant.organs[base.stem].name} {base.joint}, {state}"
}

// An organ's outline, and the highlight that goes behind it when it's new.
data Figure { body: Html, glow: Html }

fn draw_organ(plant: Plant, at: Size, kind: Kind, place: Place, stage: Size) -> Figure {
  (body, glow) = match kind {
    :stem => return draw_stem(place, knots_grown(plant, place, stage), plant.orders[at])
    :leaf => (Shape.leaf, Shape.leaf_glow)
    :bud => (Shape.bud, Shape.bud_glow)
    :flower => (Shape.flower, Shape.flower_glow)
  }

  Figure { body: put_shape(body, place.pose), glow: put_shape(glow, place.pose) }
}

// A stem goes as far as the last knot that has borne anything yet, or else to its first.
fn knots_grown(plant: Plant, place: Place, stage: Size) -> Size {
  last = place.knots.find_last_where(knot => {
    knot.seats.any(seat => plant.organs[seat.organ].timeline.status(stage) is not :to_come)
  })

  (last else 0) + 1
}

pub fn put_shape(shape: Shape, pose: Pose) -> Html {
  transform = "translate({pose.point.x} {-pose.point.y}) rotate({number(pose.angle)})"
  "<use href=\"#{shape}\" transform=\"{transform}\"/>"
}

// The cross doesn't turn with its organ, since at some angles it would read as a plus sign.
pub fn draw_scar(pose: Pose) -> Html {
  "<use href=\"#scar\" transform=\"translate({ahead(pose, scar_distance)})\"/>"
}

fn draw_stem(place: Place, knot_count: Size, order: Size) -> Figure {
  var path = "M{ahead(place.pose, 0.0)}", marks = List<Html>()
  var start = place.pose, start_joint = 0
  for step, end in place.bends[..knot_count] {
    joint = place.knots[step].joint
    path.add(curve(start, end))
    if joint == start_joint {
      marks.push("<path class=\"swelling\" d=\"M{ahead(start, 0.0)}{curve(start, end)}\"/>")
    } else if joint - start_joint > 1 {
      marks.push(put_shape(:gap, layout.midway(start.point, end.point)))
    }

    start = end
    start_joint = joint
  }

  path.add("L{ahead(start, tip_length)}")
  joints = place.bends[..knot_count].map(bend => put_shape(:joint, bend))
  Figure {
    body: "<g class=\"{order_class(order)}\"><path class=\"axis\" d=\"{path}\"/>{marks}{joints}</g>",
    glow: "<path class=\"glow\" d=\"{path}\"/>",
  }
}

fn curve(from: Pose, to: Pose) -> Text {
  "C{ahead(from, handle(from))} {ahead(to, -handle(to))} {ahead(to, 0.0)}"
}

fn handle(pose: Pose) -> F64 { handle_rise / pose.angle.to_radians().cos() }

// Returns the coordinates of a point along a pose's direction. In SVG, y goes down.
fn ahead(pose: Pose, distance: F64) -> Text {
  x = F64(pose.point.x) + distance * pose.angle.to_radians().sin()
  y = F64(pose.point.y) + distance * pose.angle.to_radians().cos()
  "{number(x)} {number(-y)}"
}

// Adding 0 turns -0 into 0.
fn number(value: F64) -> Text { "{(value * 10.0).round() / 10.0 + 0.0}" }
