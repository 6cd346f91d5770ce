// How the rows' nodes become each stem's points, and those become its organs' places.
part of layout

// The point is that of the stem's node in this row.
spec fn is_node(point: Point, stem: Int, at: Int, stack: [Row], levels: [Level]) -> Bool {
  0 <= at < stack.size
    and at < levels.size
    and point.y == levels[at].y
    and any index, node in stack[at].nodes {
      node.stem == stem and index < levels[at].xs.size and point.x == levels[at].xs[index]
    }
}

// The paths have the points of every row below `at`, and of the first few nodes of that one.
spec fn are_traced(
  paths: [List<Point>],
  stack: [Row],
  levels: [Level],
  knots: [List<Knot>],
  plant: Plant,
  at: Int,
  few: Int,
) -> Bool {
  paths.size == knots.size and knots.size == plant.organs.size and every stem, path in paths {
    path.size == points_up_to(
      stem,
      if is_among(stem, stack, at, few) { at } else { at - 1 },
      knots,
      plant,
    )
      and every step, point in path {
        is_node(
          point,
          if step == 0 and plant.organs[stem].base is some(base) { base.stem } else { stem },
          foot_row(stem, knots, plant) + step,
          stack,
          levels,
        )
      }
  }
}

spec fn is_among(stem: Int, stack: [Row], at: Int, few: Int) -> Bool {
  0 <= at < stack.size and any index, node in stack[at].nodes { index < few and node.stem == stem }
}

// A stem's base is added along with its first knot.
spec fn points_up_to(stem: Int, at: Int, knots: [List<Knot>], plant: Plant) -> Int {
  reached = min(at - foot_row(stem, knots, plant), (knots.get(stem) else []).size)
  if reached > 0 { reached + 1 } else { 0 }
}

// Each stem goes up from its seat on its parent, and its knots are clear of every other stem's.
spec fn are_paths(paths: [List<Point>], knots: [List<Knot>]) -> Bool {
  paths.size == knots.size
    and (every stem, path in paths {
      path.size == (if knots[stem].is_empty() { 0 } else { knots[stem].size + 1 })
        and every upper, point in path {
          (every lower in 0..upper { point.y >= path[lower].y + spacing })
            and if stem == 0 and upper == 0 { point.y == 0 }
        }
    })
    and (every stem, own in knots {
      every step, knot in own {
        every shoot, path in paths {
          if knot.holds(shoot) and not path.is_empty() { path[0] == paths[stem][step + 1] }
        }
      }
    })
    and every second in 0..paths.size {
      every first in 0..second {
        every a in 1..paths[first].size {
          every b in 1..paths[second].size { are_apart(paths[first][a], paths[second][b]) }
        }
      }
    }
}

proof fn traced_paths_fit(
  paths: [List<Point>],
  stack: [Row],
  levels: [Level],
  knots: [List<Knot>],
  plant: Plant,
) {
  require is_seated(knots, plant), rows.holds_every_knot(stack, knots, plant)
  require levels.size == stack.size,
    every at, level in levels {
      level.xs.size == stack[at].nodes.size
        and canopy.is_spread(level.xs)
        and (if at == 0 { level.y == 0 })
        and every lower in 0..at { level.y - levels[lower].y >= spacing }
    }

  require are_traced(paths, stack, levels, knots, plant, stack.size, 0)

  claim are_paths(paths, knots)

  prove every stem, path in paths {
    path.size == (if knots[stem].is_empty() { 0 } else { knots[stem].size + 1 })
  }

  prove every stem, own in knots {
    every step, knot in own {
      every shoot, path in paths {
        if knot.holds(shoot) and not path.is_empty() { path[0] == paths[stem][step + 1] }
      }
    }
  } by {
    rows.seat_gives_foot(stem, step, shoot, knots, plant)
  }
}

// Every organ that's seated before this stem, knot and seat is at its knot's point.
spec fn are_posed(
  poses: [Pose],
  knots: [List<Knot>],
  paths: [List<Point>],
  next_stem: Int,
  next_step: Int,
  next_seat: Int,
) -> Bool {
  poses.size == knots.size
    and poses.size > 0
    and poses[0].point.y == 0
    and paths.size == knots.size
    and every stem, own in knots {
      every step, knot in own {
        every at, seat in knot.seats {
          if stem < next_stem
              or (stem == next_stem
                and (step < next_step or (step == next_step and at < next_seat))) {
            seat.organ < poses.size
              and step + 1 < paths[stem].size
              and poses[seat.organ].point == paths[stem][step + 1]
          }
        }
      }
    }
}
