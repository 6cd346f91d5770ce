// Draws the count of side branches of each order, as a small bar chart under each date.
import markup
import ./drawing
import ./plant { Plant }

const line_height = 19
const longest_bar = 80

// Small counts share one scale, where a branch is a tenth of the longest bar.
const least_full_bar = 10

// For each stage from 0 up to the last that's shown, how many branches of order 1, 2 and so on are
// standing. All go up to the same order, which is the highest on any of them, so that their lines
// can be read across.
pub data Tallies { by_stage: List<List<Size>>, order_count: Size }

pub fn of(plant: Plant) -> Tallies {
  claim result.by_stage.size == plant.last_shown + 1
  claim every stage, counts in result.by_stage {
    counts.size == result.order_count and every index, count in counts {
      count == plant.stems_among(plant.organs.size, index + 1, stage)
    }
  }

  // No standing branch is cut off the chart, and its last line isn't always 0.
  claim every stage in 0..plant.last_shown + 1 {
    every at, organ in plant.organs {
      if plant.status(at, stage) is :seen | :unobserved and organ.timeline.kind(stage) == :stem {
        plant.orders[at] <= result.order_count
      }
    }
  }

  claim result.order_count == 0
    or any counts in result.by_stage { counts[result.order_count - 1] > 0 }

  all = List.filled_by(plant.last_shown + 1, stage => plant.tally(stage))
  var order_count: Size = 0
  for counts in all {
    invariant order_count == 0
      or any done in all { order_count < done.size and done[order_count] > 0 }

    if counts.find_last_where(count => count > 0) is some(order) {
      order_count = max(order_count, order)
    }
  }

  Tallies { by_stage: all.map(counts => copy counts[1..order_count + 1]), order_count }
}

// Returns the count that fills a bar, so that bars can be compared across these plants.
pub fn full_bar(all: [Tallies]) -> Size {
  // No bar outgrows its chart.
  claim result > 0 and every tallies in all {
    every counts in tallies.by_stage {
      every count in counts { count <= result }
    }
  }

  // It's no larger than it has to be, or bars would be too short to compare.
  claim result == least_full_bar or any tallies in all {
    any counts in tallies.by_stage { counts.has(result) }
  }

  var most: Size = least_full_bar
  for tallies in all {
    for counts in tallies.by_stage {
      for count in counts { most = max(most, count) }
    }
  }

  most
}

pub fn Tallies.height(self) -> Int { max(@order_count, 1) * line_height }

// The chart hangs from (center, top).
pub fn Tallies.draw(self, stage: Size, full: Size, center: Int, top: Int) -> Html {
  if @order_count == 0 {
    return "<text class=\"faint\" text-anchor=\"middle\" x=\"{center}\" y=\"{top + 14}\">no side branches</text>\n"
  }

  var lines = List<Html>()
  for index, count in @by_stage[stage] {
    order = index + 1
    y = top + index * line_height
    bar = (count * longest_bar).ceil_div(full)
    lines.push("""
      <text text-anchor="end" x="{center - 18}" y="{y + 14}">order {order}:</text>
      <rect class="{drawing.order_class(order)}" fill="currentColor" x="{center - 12}" y="{y + 4}" width="{bar}" height="11"/>
      <text x="{center - 7 + bar}" y="{y + 14}">{count}</text>

      """)
  }

  "{lines}"
}
