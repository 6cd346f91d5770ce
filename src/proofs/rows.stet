// Why building each row from the one below reaches every knot, and reaches it once.
part of rows

// This stem leaves the node's knot on that side.
spec fn forks(node: Node, side: Side, stem: Int, knots: [List<Knot>]) -> Bool {
  node.stem < knots.size
    and 1 <= node.step <= knots[node.stem].size
    and 0 <= stem < knots.size
    and not knots[stem].is_empty()
    and any seat in knots[node.stem][node.step - 1].seats {
      seat.organ == stem and seat.side == side
    }
}

spec fn goes_on(node: Node, knots: [List<Knot>]) -> Bool {
  node.stem == 0 or (node.stem < knots.size and node.step < knots[node.stem].size)
}

// Each node leaves one in the row below, and each way out of those is taken once.
spec fn grows_from(nodes: [Node], row: [Node], knots: [List<Knot>]) -> Bool {
  (every index, node in nodes {
    node.below < row.size
      and (if node.fork is some(side) {
        node.step == 1 and forks(row[node.below], side, node.stem, knots)
      } else {
        goes_on(row[node.below], knots)
          and node.stem == row[node.below].stem
          and node.step == row[node.below].step + 1
      })
      and every before in 0..index {
        nodes[before].below != node.below or nodes[before].fork != node.fork
      }
  })
    and every below, lower in row {
      (if goes_on(lower, knots) {
        any node in nodes { node.below == below and node.fork is none }
      })
        and every stem in 0..knots.size {
          (if forks(lower, :left, stem, knots) {
            any node in nodes { node.below == below and node.fork == :left }
          })
            and (if forks(lower, :right, stem, knots) {
              any node in nodes { node.below == below and node.fork == :right }
            })
        }
    }
}

pub proof fn seat_gives_foot(stem: Int, step: Int, organ: Int, knots: [List<Knot>], plant: Plant) {
  require is_seated(knots, plant), 0 <= stem < knots.size, 0 <= step < knots[stem].size
  require knots[stem][step].holds(organ)

  claim stem < organ < knots.size and plant.organs[organ].base is some(base) and base.stem == stem
  claim foot_row(organ, knots, plant) == foot_row(stem, knots, plant) + step + 1
}

// A knot has one shoot on each side, and a shoot has one side.
proof fn forks_once(
  node: Node,
  side: Side,
  stem: Int,
  other_side: Side,
  other: Int,
  knots: [List<Knot>],
  plant: Plant,
) {
  require is_seated(knots, plant),
    forks(node, side, stem, knots),
    forks(node, other_side, other, knots)

  claim (side == other_side) == (stem == other)
}

proof fn next_row_is_right(row: [Node], nodes: [Node], at: Int, knots: [List<Knot>], plant: Plant) {
  require is_seated(knots, plant),
    not knots.is_empty(),
    at >= 0,
    is_row(row, at, knots, plant),
    grows_from(nodes, row, knots)

  claim is_row(nodes, at + 1, knots, plant) and is_joined(nodes, row, plant)

  prove every node in nodes {
    is_in_row(node.stem, at + 1, knots, plant)
      and node.step == at + 1 - foot_row(node.stem, knots, plant)
      and (node.fork is not none) == (node.step == 1 and node.stem > 0)
      and row[node.below].stem
        == if node.step == 1 and plant.organs[node.stem].base is some(base) {
          base.stem
        } else {
          node.stem
        }
  } by {
    if node.fork is not none {
      seat_gives_foot(row[node.below].stem, row[node.below].step - 1, node.stem, knots, plant)
    }
  }

  prove every stem in 0..knots.size {
    if is_in_row(stem, at + 1, knots, plant) {
      any node in nodes { node.stem == stem }
    }
  } by {
    if not is_in_row(stem, at, knots, plant) { shoot_starts(stem, row, nodes, at, knots, plant) }
  }
}

proof fn shoot_starts(
  stem: Int,
  row: [Node],
  nodes: [Node],
  at: Int,
  knots: [List<Knot>],
  plant: Plant,
) {
  require is_seated(knots, plant), is_row(row, at, knots, plant), grows_from(nodes, row, knots)
  require 0 < stem < knots.size, not knots[stem].is_empty(), foot_row(stem, knots, plant) == at

  claim any node in nodes { node.stem == stem }

  base = plant.organs[stem].base else return
  step = knots[base.stem].find_where(knot => knot.holds(stem)) else return
  below = row.find_where(node => node.stem == base.stem) else return
  seat = knots[base.stem][step].seats.first_where(each => each.organ == stem) else return
  prove forks(row[below], seat.side, stem, knots)
  shoot = nodes.first_where(node => node.below == below and node.fork == seat.side) else return
  forks_once(row[below], seat.side, stem, seat.side, shoot.stem, knots, plant)
}

// Once a row has only the main stem, above its tip, every stem has ended.
proof fn ends_below(stem: Int, nodes: [Node], at: Int, knots: [List<Knot>], plant: Plant) {
  require is_seated(knots, plant), is_row(nodes, at, knots, plant), 0 <= stem < knots.size
  require nodes.size == 1, nodes[0].step > knots[0].size
  decreases stem

  claim knots[stem].is_empty() or foot_row(stem, knots, plant) + knots[stem].size < at

  if plant.organs[stem].base is some(base) {
    ends_below(base.stem, nodes, at, knots, plant)

    // So this stem's foot is below the row, and as it isn't in the row, its tip is too.
    prove not is_in_row(stem, at, knots, plant)
  }
}
