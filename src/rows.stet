// Stacks a plant's knots in rows, by how many internodes lie between each one and the soil.
part proofs/rows

import ./plant { Plant }
import ./seating { Knot, Side, is_seated }

pub data Node {
  stem: Size,
  step: Size,   // how many internodes lead here from the stem's base
  below: Size,  // where this internode starts, as a position in the row below
  fork: Side?,  // the side that it leaves its parent on, if it's a shoot's first internode
}

// The nodes go from left to right, and `middle` is the main stem's.
pub data Row { nodes: List<Node>, middle: Size } where middle < nodes.size

// Every internode starts in the row below, and they keep their order from one end to the other.
pub spec fn rests_on(nodes: [Node], below_count: Int) -> Bool {
  every at, node in nodes {
    node.below < below_count and every before in 0..at { nodes[before].below <= node.below }
  }
}

pub spec fn is_stacked(rows: [Row]) -> Bool {
  every at in 1..rows.size { rests_on(rows[at].nodes, rows[at - 1].nodes.size) }
}

// The row of the knot that an organ sits at, which for the main stem is the soil.
pub spec fn foot_row(organ: Int, knots: [List<Knot>], plant: Plant) -> Int {
  decreases organ
  claim result >= 0

  base = plant.organs.get(organ)?.base else return 0
  step = (knots.get(base.stem) else []).find_where(knot => knot.holds(organ)) else 0
  foot_row(base.stem, knots, plant) + step + 1
}

// The main stem is in every row. A shoot is in one for each of its knots, from the row above its
// foot.
pub spec fn is_in_row(stem: Int, at: Int, knots: [List<Knot>], plant: Plant) -> Bool {
  stem == 0
    or (0 < stem < knots.size and 1 <= at - foot_row(stem, knots, plant) <= knots[stem].size)
}

// The row has one node for each stem that belongs in it, and no others.
pub spec fn is_row(nodes: [Node], at: Int, knots: [List<Knot>], plant: Plant) -> Bool {
  (every index, node in nodes {
    is_in_row(node.stem, at, knots, plant)
      and node.step == at - foot_row(node.stem, knots, plant)
      and every before in 0..index { nodes[before].stem != node.stem }
  })
    and every stem in 0..knots.size {
      if is_in_row(stem, at, knots, plant) {
        any node in nodes { node.stem == stem }
      }
    }
}

// A shoot's first internode starts on its parent, and every other on its own stem.
pub spec fn is_joined(nodes: [Node], lower: [Node], plant: Plant) -> Bool {
  every node in nodes {
    node.below < lower.size
      and node.stem < plant.organs.size
      and lower[node.below].stem
        == if node.step == 1 and plant.organs[node.stem].base is some(base) {
          base.stem
        } else {
          node.stem
        }
  }
}

pub spec fn holds_every_knot(rows: [Row], knots: [List<Knot>], plant: Plant) -> Bool {
  (every at, row in rows { is_row(row.nodes, at, knots, plant) })
    and (every at in 1..rows.size { is_joined(rows[at].nodes, rows[at - 1].nodes, plant) })
    and every stem, own in knots {
      own.is_empty() or foot_row(stem, knots, plant) + own.size < rows.size
    }
}

// The first row is the soil. The main stem has a node in every row, even above its tip, so that
// each shoot stays on its own side of the plant.
pub fn stack(knots: [List<Knot>], plant: ProofOnly<Plant>) -> List<Row> {
  proved require is_seated(knots, plant), not knots.is_empty()

  claim is_stacked(result) and holds_every_knot(result, knots, plant)

  var rows: List<Row> = [
    Row { nodes: [Node { stem: 0, step: 0, below: 0, fork: none }], middle: 0 },
  ]
  loop {
    invariant rows.size > 0 and every at, row in rows { is_row(row.nodes, at, knots, plant) }

    nodes = nodes_above(rows[rows.size - 1].nodes, knots)
    proof next_row_is_right(rows[rows.size - 1].nodes, nodes, rows.size - 1, knots, plant)
    middle = nodes.find_where(node => node.stem == 0) else panic("the main stem always goes on")
    if nodes.size == 1 and nodes[0].step > knots[0].size {
      prove every stem, own in knots {
        own.is_empty() or foot_row(stem, knots, plant) + own.size < rows.size
      } by {
        ends_below(stem, nodes, rows.size, knots, plant)
      }

      return rows
    }

    rows.push(Row { nodes, middle })
  }
}

fn nodes_above(row: [Node], knots: [List<Knot>]) -> List<Node> {
  claim rests_on(result, row.size) and grows_from(result, row, knots)

  var nodes = List<Node>()
  for below, node in row {
    invariant grows_from(nodes, row[..below], knots)

    if shoot_at(node, :left, knots) is some(stem) {
      nodes.push(Node { stem, step: 1, below, fork: :left })
    }

    if node.stem == 0 or node.step < knots[node.stem].size {
      nodes.push(Node { stem: node.stem, step: node.step + 1, below, fork: none })
    }

    if shoot_at(node, :right, knots) is some(stem) {
      nodes.push(Node { stem, step: 1, below, fork: :right })
    }
  }

  nodes
}

fn shoot_at(node: Node, side: Side, knots: [List<Knot>]) -> Size? {
  claim if result is some(stem) { forks(node, side, stem, knots) }
  claim every stem in 0..knots.size {
    if forks(node, side, stem, knots) { result is not none }
  }

  knot = try knots[node.stem].get(node.step - 1)
  knot.seats.first_where(seat => seat.side == side and not knots[seat.organ].is_empty())?.organ
}
