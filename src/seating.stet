// Decides where along its stem, and on which side, each organ sits. It looks at all the organs that
// a plant ever had, so a seat is kept for one that's still to come, and after one is shed.
import ./notes { Arrangement, Joint }
import ./plant { Plant }

// A longer run of bare joints is left out, and drawn as a break in the stem.
const max_bare_joints = 5

pub table Side | sign: Int {
  left         | -1
  right        | 1
}

fn Side.opposite(self) -> Side {
  if self is :left { :right } else { :left }
}

pub data Seat { organ: Size, side: Side }

// A point on a stem. Each side has room for a leaf, and for a bud, a flower or a shoot in that
// leaf's axil. A joint is one knot, or several in a row if it bears more than that.
pub data Knot { joint: Joint, seats: List<Seat> = [] }

data Child { organ: Size, joint: Joint, is_leaf: Bool }

// Returns each organ's knots, from its base up. An organ that's never a stem has none.
pub fn seat_organs(plant: Plant) -> List<List<Knot>> {
  last_stage = plant.dates.size - 1
  var children = List.filled(plant.organs.size, List<Child>())
  for at, organ in plant.organs {
    base = organ.base else continue
    is_leaf = organ.timeline.kind(last_stage) == :leaf
    children[base.stem].push(Child { organ: at, joint: base.joint, is_leaf })
  }

  var knots = List.filled(plant.organs.size, List<Knot>())
  var sides = List.filled(plant.organs.size, Side.left)
  for at, organ in plant.organs {
    if organ.timeline.kind(last_stage) != :stem { continue }
    knots[at] = seat_stem(children[at], plant.arrangement, sides[at])
    for knot in knots[at] {
      for seat in knot.seats { sides[seat.organ] = seat.side }
    }
  }

  knots
}

// Every seat in these knots belongs to a child that was recorded at that knot's joint.
spec fn seats_match(knots: [Knot], children: [Child]) -> Bool {
  every knot in knots {
    every seat in knot.seats {
      any child in children { child.organ == seat.organ and child.joint == knot.joint }
    }
  }
}

spec fn is_rising(knots: [Knot]) -> Bool {
  every upper in 0..knots.size {
    every lower in 0..upper { knots[lower].joint <= knots[upper].joint }
  }
}

// `outward` is the side that faces away from the stem's parent.
fn seat_stem(children: [Child], arrangement: Arrangement, outward: Side) -> List<Knot> {
  claim is_rising(result) and seats_match(result, children)

  sorted = children.sorted_by(child => child.joint)
  var knots = List<Knot>(), reached = 0, start: Size = 0
  while start < sorted.size {
    invariant every knot in knots { knot.joint <= reached }
    invariant every at in start..sorted.size { reached <= sorted[at].joint }

    joint = sorted[start].joint
    size = sorted[start..].find_where(child => child.joint != joint) else (sorted.size - start)
    group = sorted[start..start + size]
    knots.append(bare_knots(reached, joint))
    knots.append(seat_joint(group, joint, sides_at(joint, group, arrangement, outward)))
    reached = joint
    start += size
  }

  if knots.is_empty() { [Knot { joint: 1 }] } else { knots }
}

// Returns a knot for each joint between these two, unless there are too many.
fn bare_knots(lower: Int, upper: Joint) -> List<Knot> {
  require lower >= 0

  claim is_rising(result)
  claim every knot in result { lower < knot.joint < upper and knot.seats.is_empty() }

  var knots = List<Knot>()
  if upper - lower - 1 > max_bare_joints { return knots }
  for joint in lower + 1..upper { knots.push(Knot { joint }) }
  knots
}

// Returns the sides that a joint's organs fill, in turn.
fn sides_at(joint: Joint, group: [Child], arrangement: Arrangement, outward: Side) -> List<Side> {
  side = if joint % 2 == 1 { outward } else { outward.opposite() }

  // Seed leaves come in a pair even on a plant whose other leaves alternate. Pairs start on each
  // side in turn, or a plant with one shoot at each joint would have them all on one side.
  if group.count(child => child.is_leaf) > 1 { return [side, side.opposite()] }

  match arrangement {
    :alternate => [side]
    :paired => [outward, outward.opposite()]
  }
}

// Leaves and other organs are counted apart, which puts the first bud in the first leaf's axil.
fn seat_joint(group: [Child], joint: Joint, sides: [Side]) -> List<Knot> {
  proved require every child in group { child.joint == joint }

  claim every knot in result { knot.joint == joint }
  claim seats_match(result, group)

  var knots = List<Knot>(), leaves = 0, others = 0
  for child in group {
    edit rank = if child.is_leaf { leaves } else { others }
    knots.grow_to(rank / sides.size + 1, Knot { joint })
    knots[rank / sides.size].seats.push(Seat { organ: child.organ, side: sides[rank % sides.size] })
    rank += 1
  }

  knots
}
