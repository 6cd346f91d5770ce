// Gives each organ of a plant one place and one angle, which every date's drawing then shares.
// Angles are in degrees, clockwise from straight up.
part proofs/layout

import ./canopy { Level, spacing }
import ./plant { Plant }
import ./rows { Row, foot_row }
import ./seating { Knot, Seat, Side, is_seated }

// How far an organ turns from its stem. A bud sits in the axil, between the stem and the leaf.
const leaf_turn = 80.0
const bud_turn = 33.0

// How far a leaf turns from a shoot in its axil.
const leaf_turn_from_shoot = 44.0

// A shoot sets out at least this far from its stem, even if it then has to run close beside it.
// Otherwise the buds, crosses or squares on the two sides of a narrow fork would hide each other.
const least_shoot_turn = 22.0

// No stem heads further from upright than an internode may lean.
const steepest = 45.0

pub data Point { x: Int, y: Int }
pub data Pose { point: Point, angle: F64 }

pub data Place {
  pose: Pose,         // where the organ leaves its stem, and which way it points
  knots: List<Knot>,  // empty unless the organ is a stem by the last date shown
  bends: List<Pose>,  // where each knot is, and which way the stem is heading there
}

// Two circles of half the spacing, around these points, don't overlap.
pub spec fn are_apart(a: Point, b: Point) -> Bool {
  (a.x - b.x).abs() >= spacing or (a.y - b.y).abs() >= spacing
}

// The organ is seated at this knot of its stem, which has its joint's number, and it starts there.
pub spec fn sits_at(organ: Int, step: Int, places: [Place], plant: Plant) -> Bool {
  plant.organs[organ].base is some(base)
    and 0 <= step < places[base.stem].knots.size
    and places[base.stem].knots[step].holds(organ)
    and places[base.stem].knots[step].joint == base.joint
    and places[organ].pose.point == places[base.stem].bends[step].point
}

// Each stem has a bend for each knot, going up from its base, and each organ is on its own stem.
pub spec fn is_laid_out(places: [Place], plant: Plant) -> Bool {
  places.size == plant.organs.size
    and (every at, place in places {
      place.bends.size == place.knots.size
        and place.knots.is_empty() == (plant.organs[at].timeline.kind(plant.last_shown) != :stem)
        and seating.is_rising(place.knots)
        and seating.starts_at_first_joint(place.knots)
        and seating.seats_are_own(place.knots, at, plant)
        and every step, bend in place.bends {
          bend.point.y >= place.pose.point.y + spacing
            and every lower in 0..step { bend.point.y >= place.bends[lower].point.y + spacing }
        }
    })
    and every at, organ in plant.organs {
      if organ.base is some(base) and plant.needs_room(at) {
        any step in 0..places[base.stem].knots.size { sits_at(at, step, places, plant) }
      }
    }
}

// Returns a place for each of the plant's organs. That of one which needs no room is never drawn.
pub fn place_organs(plant: Plant) -> List<Place> {
  claim is_laid_out(result, plant)
  claim every second in 0..result.size {
    every first in 0..second {
      every a in result[first].bends {
        every b in result[second].bends { are_apart(a.point, b.point) }
      }
    }
  }

  // The rows are stacked around the main stem, which a seed doesn't have yet.
  if plant.organs.is_empty() { return [] }

  knots = seating.seat_organs(plant)
  paths = trace_stems(knots, proof_only(plant))
  var poses = List.filled(knots.size, Pose { point: Point { x: 0, y: 0 }, angle: 0.0 })
  bends = List.filled_by(knots.size, stem => bends_along(stem, knots, paths))
  for stem, stem_knots in knots {
    invariant are_posed(poses, knots, paths, stem, 0, 0)

    for step, knot in stem_knots {
      invariant are_posed(poses, knots, paths, stem, step, 0)

      bend = bends[stem][step]
      for done, seat in knot.seats {
        invariant are_posed(poses, knots, paths, stem, step, done)

        angle = angle_of(seat, knot, bend.angle, paths)
        poses[seat.organ] = Pose { point: bend.point, angle }
      }
    }
  }

  List.filled_by(knots.size, at => Place { pose: poses[at], knots: knots[at], bends: bends[at] })
}

// Returns each stem's base, and then a point for each of its knots.
fn trace_stems(knots: [List<Knot>], plant: ProofOnly<Plant>) -> List<List<Point>> {
  proved require is_seated(knots, plant), not knots.is_empty()

  claim are_paths(result, knots)

  stack = rows.stack(knots, plant)
  levels = canopy.arrange(stack)
  var paths = List.filled(knots.size, List<Point>())
  for at in 1..stack.size {
    invariant are_traced(paths, stack, levels, knots, plant, at, 0)

    level = levels[at]
    lower = levels[at - 1]
    for index, node in stack[at].nodes {
      invariant are_traced(paths, stack, levels, knots, plant, at, index)

      if node.step > knots[node.stem].size { continue }
      edit path = paths[node.stem]
      if node.step == 1 { path.push(Point { x: lower.xs[node.below], y: lower.y }) }
      path.push(Point { x: level.xs[index], y: level.y })
    }
  }

  proof traced_paths_fit(paths, stack, levels, knots, plant)
  paths
}

fn bearing(from: Point, to: Point) -> F64 {
  F64(to.x - from.x).atan2(F64(to.y - from.y)).to_degrees()
}

pub fn midway(from: Point, to: Point) -> Pose {
  Pose { point: Point { x: (from.x + to.x) / 2, y: (from.y + to.y) / 2 }, angle: bearing(from, to) }
}

// Between forks, a stem heads halfway between the internode below a knot and the one above.
fn bends_along(stem: Size, knots: [List<Knot>], paths: [List<Point>]) -> List<Pose> {
  claim result.size == knots[stem].size
  claim every step, bend in result {
    step + 1 < paths[stem].size and bend.point == paths[stem][step + 1]
  }

  path = paths[stem]
  var bends = List<Pose>()
  for step, knot in knots[stem] {
    point = path[step + 1]
    arriving = bearing(path[step], point)
    leaving = if path.get(step + 2) is some(next) { bearing(point, next) } else { arriving }
    left = shoot_bearing(knot, :left, paths)
    right = shoot_bearing(knot, :right, paths)
    angle = if left is none and right is none {
      (arriving + leaving) / 2.0
    } else {
      heading_at_fork(leaving, left, right)
    }

    bends.push(Pose { point, angle })
  }

  bends
}

// Returns the way to the first knot of the shoot on this side, if there's ever one.
fn shoot_bearing(knot: Knot, side: Side, paths: [List<Point>]) -> F64? {
  for seat in knot.seats {
    [base, first, ..] = paths[seat.organ] else continue
    if seat.side == side { return bearing(base, first) }
  }

  none
}

// At a fork, a stem heads up the internode above and between its shoots, or it could swing across
// one. It straightens as far as it must for them to turn away without leaning too far.
fn heading_at_fork(leaving: F64, left: F64?, right: F64?) -> F64 {
  var heading = min(max(leaving, left else leaving), right else steepest)
  if left is not none { heading = max(heading, least_shoot_turn - steepest) }
  if right is not none { heading = min(heading, steepest - least_shoot_turn) }
  heading
}

// A bud that will grow into a shoot already points the way that the shoot will set out.
fn angle_of(seat: Seat, knot: Knot, heading: F64, paths: [List<Point>]) -> F64 {
  sign = F64(seat.side.sign)
  turn = if shoot_bearing(knot, seat.side, paths) is some(shoot) {
    shoot_turn = max(sign * (shoot - heading), least_shoot_turn)
    if seat.is_leaf { shoot_turn + leaf_turn_from_shoot } else { shoot_turn }
  } else if seat.is_leaf {
    leaf_turn
  } else {
    bud_turn
  }

  heading + sign * turn
}

// Of two organs on one stem, the one that was recorded at the higher joint is higher.
pub proof fn joints_keep_their_order(plant: Plant, lower: Size, upper: Size) {
  require plant.needs_room(lower), plant.needs_room(upper)

  claim if place_organs(plant) returns places {
    if plant.organs[lower].base is some(low)
        and plant.organs[upper].base is some(high)
        and low.stem == high.stem
        and low.joint < high.joint {
      places[upper].pose.point.y >= places[lower].pose.point.y + spacing
    }
  }
}

// Two organs that weren't recorded at the same joint have room between them.
pub proof fn joints_keep_apart(plant: Plant, first: Size, second: Size) {
  require first > 0, second > 0, plant.needs_room(first), plant.needs_room(second)

  claim if place_organs(plant) returns places {
    plant.organs[first].base == plant.organs[second].base
      or are_apart(places[first].pose.point, places[second].pose.point)
  }
}
