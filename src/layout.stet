// Gives each organ of a plant one place and one angle, which every date's drawing then shares.
// Angles are in degrees, clockwise from straight up.
import ./canopy
import ./plant { Plant }
import ./rows
import ./seating { Knot, Seat, is_seated }

// How far an organ turns from its stem. A bud sits in the axil, between the stem and the leaf.
const leaf_turn = 80.0
const bud_turn = 33.0

// How far a leaf turns from a shoot in its axil.
const leaf_turn_from_shoot = 44.0

pub data Point { x: Int, y: Int }
pub data Pose { point: Point, angle: F64 }

pub data Place {
  pose: Pose,         // where the organ leaves its stem, and which way it points
  knots: List<Knot>,  // empty unless the organ is ever a stem
  bends: List<Pose>,  // where each knot is, and which way the stem is heading there
}

// Returns a place for each of the plant's organs.
pub fn place_organs(plant: Plant) -> List<Place> {
  knots = seating.seat_organs(plant)
  paths = trace_stems(knots, proof_only(plant))
  var poses = List.filled(knots.size, Pose { point: Point { x: 0, y: 0 }, angle: 0.0 })
  bends = List.filled_by(knots.size, stem => bends_along(stem, knots, paths))
  for stem, stem_knots in knots {
    for step, knot in stem_knots {
      bend = bends[stem][step]
      for seat in knot.seats {
        angle = angle_of(seat, knot, bend.angle, paths)
        poses[seat.organ] = Pose { point: bend.point, angle }
      }
    }
  }

  List.filled_by(knots.size, at => Place { pose: poses[at], knots: knots[at], bends: bends[at] })
}

// Returns each stem's base, and then a point for each of its knots.
fn trace_stems(knots: [List<Knot>], plant: ProofOnly<Plant>) -> List<List<Point>> {
  proved require is_seated(knots, plant)

  stack = rows.stack(knots, plant)
  levels = canopy.arrange(stack)
  var paths = List.filled(knots.size, List<Point>())
  for at in 1..stack.size {
    level = levels[at]
    lower = levels[at - 1]
    for index, node in stack[at].nodes {
      edit path = paths[node.stem]
      if node.step == 1 { path.push(Point { x: lower.xs[node.below], y: lower.y }) }
      if node.step <= knots[node.stem].size { path.push(Point { x: level.xs[index], y: level.y }) }
    }
  }

  paths
}

fn bearing(from: Point, to: Point) -> F64 {
  F64(to.x - from.x).atan2(F64(to.y - from.y)).to_degrees()
}

pub fn midway(from: Point, to: Point) -> Pose {
  Pose { point: Point { x: (from.x + to.x) / 2, y: (from.y + to.y) / 2 }, angle: bearing(from, to) }
}

// At each knot, a stem heads halfway between the internode below it and the one above. At a fork it
// heads straight up the one above, or it could swing across a shoot that leaves close beside it.
fn bends_along(stem: Size, knots: [List<Knot>], paths: [List<Point>]) -> List<Pose> {
  path = paths[stem]
  var bends = List<Pose>()
  for step, knot in knots[stem] {
    point = path[step + 1]
    arriving = bearing(path[step], point)
    leaving = if path.get(step + 2) is some(next) { bearing(point, next) } else { arriving }
    is_fork = knot.seats.any(seat => not knots[seat.organ].is_empty())
    bends.push(Pose { point, angle: if is_fork { leaving } else { (arriving + leaving) / 2.0 } })
  }

  bends
}

// A bud that will grow into a shoot already points the way that the shoot will go.
fn angle_of(seat: Seat, knot: Knot, heading: F64, paths: [List<Point>]) -> F64 {
  sign = F64(seat.side.sign)
  for other in knot.seats {
    [base, first, ..] = paths[other.organ] else continue
    if other.side != seat.side { continue }
    return bearing(base, first) + if seat.is_leaf { sign * leaf_turn_from_shoot } else { 0.0 }
  }

  heading + sign * if seat.is_leaf { leaf_turn } else { bud_turn }
}
