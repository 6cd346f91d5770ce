// Stacks a plant's knots in rows, by how many internodes lie between each one and the soil.
import ./seating { Knot, Side }

pub data Node {
  stem: Size,
  step: Size,   // how many internodes lead here from the stem's base
  below: Size,  // where this internode starts, as a position in the row below
  fork: Side?,  // the side that it leaves its parent on, if it's a shoot's first internode
}

// The nodes go from left to right, and `middle` is the main stem's.
pub data Row { nodes: List<Node>, middle: Size } where middle < nodes.size

// Every internode starts in the row below, and they keep their order from one end to the other.
pub spec fn rests_on(nodes: [Node], below_count: Int) -> Bool {
  every at, node in nodes {
    node.below < below_count and every before in 0..at { nodes[before].below <= node.below }
  }
}

pub spec fn is_stacked(rows: [Row]) -> Bool {
  every at in 1..rows.size { rests_on(rows[at].nodes, rows[at - 1].nodes.size) }
}

// The first row is the soil. The main stem has a node in every row, even above its tip, so that
// each shoot stays on its own side of the plant.
pub fn stack(knots: [List<Knot>]) -> List<Row> {
  claim is_stacked(result)

  var rows: List<Row> = [
    Row { nodes: [Node { stem: 0, step: 0, below: 0, fork: none }], middle: 0 },
  ]
  loop {
    nodes = nodes_above(rows[rows.size - 1].nodes, knots)
    middle = nodes.find_where(node => node.stem == 0) else panic("the main stem always goes on")
    if nodes.size == 1 and nodes[0].step > knots[0].size { return rows }
    rows.push(Row { nodes, middle })
  }
}

fn nodes_above(row: [Node], knots: [List<Knot>]) -> List<Node> {
  claim rests_on(result, row.size)

  var nodes = List<Node>()
  for below, node in row {
    if shoot_at(node, :left, knots) is some(stem) {
      nodes.push(Node { stem, step: 1, below, fork: :left })
    }

    if node.stem == 0 or node.step < knots[node.stem].size {
      nodes.push(Node { stem: node.stem, step: node.step + 1, below, fork: none })
    }

    if shoot_at(node, :right, knots) is some(stem) {
      nodes.push(Node { stem, step: 1, below, fork: :right })
    }
  }

  nodes
}

fn shoot_at(node: Node, side: Side, knots: [List<Knot>]) -> Size? {
  knot = try knots[node.stem].get(node.step - 1)
  knot.seats.first_where(seat => seat.side == side and not knots[seat.organ].is_empty())?.organ
}
