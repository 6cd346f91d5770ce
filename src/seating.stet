// Decides where along its stem, and on which side, each organ sits. It looks at all the organs that
// a plant has had by the last date shown, so a seat is kept for one that's still to come, and after
// one is shed or cut.
import ./notes { Arrangement, Joint }
import ./plant { Plant, organs_grow_from_stems }

// A longer run of bare joints is left out, and drawn as a break in the stem.
const max_bare_joints = 5

pub table Side | sign: Int {
  left         | -1
  right        | 1
}

fn Side.opposite(self) -> Side {
  if self is :left { :right } else { :left }
}

pub data Seat { organ: Size, side: Side, is_leaf: Bool }

// A point on a stem. Each side has room for a leaf, and for a bud, a flower or a shoot in that
// leaf's axil. A joint is one knot, or several in a row if it bears more than that.
pub data Knot { joint: Joint, seats: List<Seat> = [] }

data Child { organ: Size, joint: Joint, is_leaf: Bool }

// Each seat is on its organ's own stem, at the joint that was recorded.
pub spec fn seats_are_own(knots: [Knot], stem: Int, plant: Plant) -> Bool {
  every knot in knots {
    every seat in knot.seats {
      plant.needs_room(seat.organ)
        and plant.organs[seat.organ].base is some(base)
        and base.stem == stem
        and base.joint == knot.joint
        and seat.is_leaf == (plant.organs[seat.organ].timeline.kind(plant.last_shown) == :leaf)
    }
  }
}

pub spec fn is_seated(knots: [List<Knot>], plant: Plant) -> Bool {
  knots.size == plant.organs.size and every at, organ in plant.organs {
    knots[at].is_empty() == (organ.timeline.kind(plant.last_shown) != :stem)
      and is_rising(knots[at])
      and starts_at_first_joint(knots[at])
      and has_no_doubles(knots[at])
      and seats_are_own(knots[at], at, plant)
      and if organ.base is some(base) and plant.needs_room(at) {
        any knot in knots[base.stem] { knot.holds(at) }
      }
  }
}

// Returns each organ's knots, from its base up. An organ has none unless it's a stem by the last
// date shown.
pub fn seat_organs(plant: Plant) -> List<List<Knot>> {
  claim is_seated(result, plant)

  children = children_by_stem(plant)
  var knots = List.filled(plant.organs.size, List<Knot>())
  var sides = List.filled(plant.organs.size, Side.left)
  for at, organ in plant.organs {
    invariant knots.size == plant.organs.size
    invariant every later in at..knots.size { knots[later].is_empty() }
    invariant every done in 0..at {
      if plant.organs[done].timeline.kind(plant.last_shown) == :stem {
        not knots[done].is_empty()
          and is_rising(knots[done])
          and starts_at_first_joint(knots[done])
          and has_no_doubles(knots[done])
          and seats_are_own(knots[done], done, plant)
          and seats_all(knots[done], children[done])
      } else {
        knots[done].is_empty()
      }
    }

    if organ.timeline.kind(plant.last_shown) != :stem { continue }
    knots[at] = seat_stem(children[at], plant.arrangement, sides[at])
    for knot in knots[at] {
      for seat in knot.seats { sides[seat.organ] = seat.side }
    }
  }

  prove every at, organ in plant.organs {
    if organ.base is some(base) and plant.needs_room(at) {
      plant.organs[base.stem].timeline.kind(plant.last_shown) == :stem
    }
  } by {
    organs_grow_from_stems(plant, at, plant.last_shown)
  }

  knots
}

// These are the children of each stem, among the plant's first few organs.
spec fn are_children(children: [List<Child>], plant: Plant, few: Int) -> Bool {
  children.size == plant.organs.size
    and (every stem, own in children {
      are_distinct(own) and every child in own {
        child.organ < few
          and plant.needs_room(child.organ)
          and plant.organs[child.organ].base is some(base)
          and base.stem == stem
          and base.joint == child.joint
          and child.is_leaf == (plant.organs[child.organ].timeline.kind(plant.last_shown) == :leaf)
      }
    })
    and every at, organ in plant.organs {
      if at < few and organ.base is some(base) and plant.needs_room(at) {
        any child in children[base.stem] { child.organ == at }
      }
    }
}

fn children_by_stem(plant: Plant) -> List<List<Child>> {
  claim are_children(result, plant, plant.organs.size)

  var children = List.filled(plant.organs.size, List<Child>())
  for at, organ in plant.organs {
    invariant are_children(children, plant, at)

    base = organ.base else continue
    kind = organ.timeline.kind(plant.last_shown) else continue
    children[base.stem].push(Child { organ: at, joint: base.joint, is_leaf: kind is :leaf })
  }

  children
}

// Every seat in these knots belongs to a child that was recorded at that knot's joint.
spec fn seats_match(knots: [Knot], children: [Child]) -> Bool {
  every knot in knots {
    every seat in knot.seats {
      any child in children {
        child.organ == seat.organ and child.joint == knot.joint and child.is_leaf == seat.is_leaf
      }
    }
  }
}

pub spec fn Knot.holds(self, organ: Int) -> Bool {
  any seat in @seats { seat.organ == organ }
}

spec fn seats_all(knots: [Knot], children: [Child]) -> Bool {
  every child in children {
    any knot in knots { knot.holds(child.organ) }
  }
}

// No organ has two seats, and each side of a knot has at most one leaf and one other organ.
pub spec fn has_no_doubles(knots: [Knot]) -> Bool {
  every step, knot in knots {
    every at, seat in knot.seats {
      (every lower in 0..step { not knots[lower].holds(seat.organ) })
        and every other in knot.seats[..at] {
          other.organ != seat.organ and (other.side != seat.side or other.is_leaf != seat.is_leaf)
        }
    }
  }
}

spec fn are_distinct(children: [Child]) -> Bool {
  every later in 0..children.size {
    every earlier in 0..later { children[earlier].organ != children[later].organ }
  }
}

pub spec fn is_rising(knots: [Knot]) -> Bool {
  every upper in 0..knots.size {
    every lower in 0..upper { knots[lower].joint <= knots[upper].joint }
  }
}

pub spec fn starts_at_first_joint(knots: [Knot]) -> Bool { knots.is_empty() or knots[0].joint == 1 }

// `outward` is the side that faces away from the stem's parent.
fn seat_stem(children: [Child], arrangement: Arrangement, outward: Side) -> List<Knot> {
  proved require are_distinct(children)

  claim is_rising(result) and starts_at_first_joint(result) and seats_match(result, children)
  claim seats_all(result, children) and has_no_doubles(result) and not result.is_empty()

  sorted = children.sorted_by(child => child.joint)
  var knots = List<Knot>(), reached = 0, start: Size = 0
  while start < sorted.size {
    invariant every knot in knots { knot.joint <= reached }
    invariant every at in start..sorted.size { reached <= sorted[at].joint }
    invariant seats_match(knots, sorted[..start])
    invariant seats_all(knots, sorted[..start])

    joint = sorted[start].joint
    size = sorted[start..].find_where(child => child.joint != joint) else (sorted.size - start)
    group = sorted[start..start + size]
    knots.append(bare_knots(reached, joint))
    knots.append(seat_joint(group, joint, sides_at(joint, group, arrangement, outward)))
    reached = joint
    start += size
  }

  // A stem goes to its first knot even while it's bare, so that can't be a joint from later on.
  if knots.first()?.joint == 1 { knots } else { [Knot { joint: 1 }] + knots }
}

// Returns a knot for each joint between these two, unless there are too many.
fn bare_knots(lower: Int, upper: Joint) -> List<Knot> {
  require lower >= 0

  claim is_rising(result)
  claim every knot in result { lower < knot.joint < upper and knot.seats.is_empty() }

  var knots = List<Knot>()
  if upper - lower - 1 > max_bare_joints { return knots }
  for joint in lower + 1..upper { knots.push(Knot { joint }) }
  knots
}

spec fn are_apart(sides: [Side]) -> Bool {
  sides.size == 1 or (sides.size == 2 and sides[0] != sides[1])
}

// Returns the sides that a joint's organs fill, in turn.
fn sides_at(joint: Joint, group: [Child], arrangement: Arrangement, outward: Side) -> List<Side> {
  claim are_apart(result)

  side = if joint % 2 == 1 { outward } else { outward.opposite() }

  // Seed leaves come in a pair even on a plant whose other leaves alternate. Pairs start on each
  // side in turn, or a plant with one shoot at each joint would have them all on one side.
  if group.count(child => child.is_leaf) > 1 { return [side, side.opposite()] }

  match arrangement {
    :alternate => [side]
    :paired => [outward, outward.opposite()]
  }
}

// Leaves and other organs are counted apart, which puts the first bud in the first leaf's axil.
fn seat_joint(group: [Child], joint: Joint, sides: [Side]) -> List<Knot> {
  proved require every child in group { child.joint == joint }
  proved require are_distinct(group), are_apart(sides)

  claim every knot in result { knot.joint == joint }
  claim seats_match(result, group) and seats_all(result, group) and has_no_doubles(result)

  var knots = List<Knot>(), leaves = 0, others = 0
  for at, child in group {
    // Each rank has its own knot and side, and those from the next rank on are free.
    invariant leaves >= 0 and others >= 0 and every step, knot in knots {
      every seat in knot.seats {
        (if sides.size == 1 {
          step
        } else if seat.side == sides[0] {
          2 * step
        } else {
          2 * step + 1
        }) < if seat.is_leaf { leaves } else { others }
      }
    }

    invariant seats_match(knots, group[..at])

    edit rank = if child.is_leaf { leaves } else { others }
    knots.grow_to(rank / sides.size + 1, Knot { joint })
    seat = Seat { organ: child.organ, side: sides[rank % sides.size], is_leaf: child.is_leaf }
    knots[rank / sides.size].seats.push(seat)
    rank += 1
  }

  knots
}
