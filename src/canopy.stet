// Finds a height for each row and a place for each node, so that every node has room around it.
// Lengths are in pixels, with x to the right of the main stem and y up from the soil.
import ./rows { Node, Row, is_stacked }

// The least distance between neighbors in a row, and between rows.
pub const spacing = 56

// Enough to spread a bend over several joints. Nodes are clear of each other after any number.
const easing_passes = 40

pub data Level { y: Int, xs: List<Int> }

pub spec fn is_spread(xs: [Int]) -> Bool {
  every right in 0..xs.size {
    every left in 0..right { xs[right] - xs[left] >= spacing }
  }
}

// No internode leans more than 45 degrees, or its curve would graze the organs beside its ends.
spec fn is_upright(row: Row, level: Level, lower: Level) -> Bool {
  level.y - lower.y >= spacing and every at, node in row.nodes {
    (level.xs[at] - lower.xs[node.below]).abs() <= level.y - lower.y
  }
}

pub fn arrange(stack: [Row]) -> List<Level> {
  proved require is_stacked(stack)

  claim result.size == stack.size
  claim every at, level in result {
    level.xs.size == stack[at].nodes.size and is_spread(level.xs)
  }

  claim every at in 1..stack.size { is_upright(stack[at], result[at], result[at - 1]) }
  claim every upper, level in result {
    if upper == 0 {
      level.y == 0
    } else {
      every lower in 0..upper { level.y - result[lower].y >= spacing }
    }
  }

  places = find_places(stack)
  var levels = List<Level>()
  for at, row in stack {
    y = if at == 0 {
      0
    } else {
      levels[at - 1].y + rise(row.nodes, places[at], places[at - 1])
    }

    levels.push(Level { y, xs: places[at] })
  }

  levels
}

// Returns how far a row has to be above the one below it.
fn rise(nodes: [Node], xs: [Int], lower_xs: [Int]) -> Int {
  claim result >= spacing
  claim every at, node in nodes { (xs[at] - lower_xs[node.below]).abs() <= result }

  var height = spacing
  for at, node in nodes {
    height = max(height, least_rise(xs[at] - lower_xs[node.below]))
  }

  height
}

// Returns how far an internode has to go up, to go this far sideways.
pub fn least_rise(across: Int) -> Int { max(spacing, across.abs()) }

fn find_places(stack: [Row]) -> List<List<Int>> {
  claim result.size == stack.size
  claim every at, xs in result { xs.size == stack[at].nodes.size and is_spread(xs) }

  leans = natural_leans(stack)
  var places = List<List<Int>>()
  for at, row in stack {
    wanted = List.filled_by(row.nodes.size, index => {
      if at == 0 { 0 } else { places[at - 1][row.nodes[index].below] + leans[at][index] }
    })

    places.push(spread(wanted, row.middle))
  }

  for _ in 0..easing_passes {
    for at in 1..stack.size {
      places[at] = spread(eased(stack, leans, places, at), stack[at].middle)
    }
  }

  places
}

// Returns where a row's nodes would like to be, which is midway between where the internode below
// and the one above would put them. So a shoot that's pushed aside starts to bend well before the
// obstacle, and doesn't kink at it.
fn eased(stack: [Row], leans: [List<Int>], places: [List<Int>], at: Size) -> List<Int> {
  claim result.size == stack[at].nodes.size

  nodes = stack[at].nodes
  var xs =
    List.filled_by(nodes.size, index => places[at - 1][nodes[index].below] + leans[at][index])
  above = stack.get(at + 1) else return xs
  for index, node in above.nodes {
    if node.fork is not none { continue }
    xs[node.below] = (xs[node.below] + places[at + 1][index] - leans[at + 1][index]) / 2
  }

  xs
}

// Returns how far each internode would go sideways with nothing in its way. A shoot sets out at an
// angle to its parent, and then turns up toward the light.
fn natural_leans(stack: [Row]) -> List<List<Int>> {
  var leans = List<List<Int>>()
  for at, row in stack {
    leans.push(row.nodes.map(node => {
      if at == 0 { return 0 }
      before = leans[at - 1][node.below]
      if node.fork is some(side) { before / 2 + side.sign * spacing } else { before * 2 / 3 }
    }))
  }

  leans
}

// Moves nodes outward from the main stem, each just far enough to clear its inner neighbor.
fn spread(take xs: List<Int>, middle: Size) -> List<Int> {
  require middle < xs.size

  claim result.size == (old xs).size and result[middle] == 0 and is_spread(result)

  xs[middle] = 0
  for at in middle + 1..xs.size { xs[at] = max(xs[at], xs[at - 1] + spacing) }
  for at in reverse 0..middle { xs[at] = min(xs[at], xs[at + 1] - spacing) }
  xs
}

// Two internodes never cross: one that ends to the left of another doesn't start to its right.
pub proof fn internodes_never_cross(stack: [Row], at: Size, first: Size, second: Size) {
  require is_stacked(stack), 1 <= at < stack.size
  require first < stack[at].nodes.size, second < stack[at].nodes.size

  claim if arrange(stack) returns levels {
    if levels[at].xs[first] <= levels[at].xs[second] {
      levels[at - 1].xs[stack[at].nodes[first].below]
        <= levels[at - 1].xs[stack[at].nodes[second].below]
    }
  }
}
