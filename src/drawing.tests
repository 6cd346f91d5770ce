// These tests measure the curves that are drawn, and not the straight lines that the proofs cover.
import ./helpers { one_date_plant, plant_from }
import ./model
import ./sheet
import ./viewer { Spot, panels_of }

fn crosses(a: Spot, b: Spot, c: Spot, d: Spot) -> Bool {
  (b - a).cross(c - a) * (b - a).cross(d - a) < 0.0
    and (d - c).cross(a - c) * (d - c).cross(b - c) < 0.0
}

fn curves_cross(first: [Spot], second: [Spot]) -> Bool {
  for i in 1..first.size {
    for j in 1..second.size {
      if crosses(first[i - 1], first[i], second[j - 1], second[j]) { return true }
    }
  }

  false
}

fn top(curve: [Spot]) -> Spot { curve[curve.size - 1] }

// Each joint needs a circle for its organs, which no other joint's circle or passing stem enters.
fn expect_clear(subject: Plant) {
  reach = F64(organ_reach)
  for panel in panels_of(sheet.draw([subject])) {
    curves = panel.organs.flat_map(organ => organ.internodes())
    for at, curve in curves {
      joint = top(curve)
      for other_at, other in curves {
        if other_at == at { continue }
        expect (top(other) - joint).length() >= 2.0 * reach
        if top(other).y == joint.y and other_at < at { expect not curves_cross(curve, other) }
        if (top(other).y == joint.y or other[0].y == joint.y) and other[0] != joint {
          expect other.all(spot => (spot - joint).length() >= reach)
        }
      }
    }
  }
}

type OrganCount = Int where 1 <= it <= 60

test "no shoot crosses another or runs through its organs" (seed: u32, organ_count: OrganCount) {
  set_time_limit(120s)
  expect_clear(plant_from(model.make_up(seed, organ_count).notes(seed)))
}

test "a plant that forks both ways at every joint stays clear" {
  var lists = "", stems: List<(Text, Int)> = [("main", 5)]
  while stems.pop() is some((stem, length)) {
    for joint in 1..=length {
      lists.add("{stem} {joint}: stem {stem}-{joint}a, stem {stem}-{joint}b\n")
      stems.append([("{stem}-{joint}a", length - joint), ("{stem}-{joint}b", length - joint)])
    }
  }

  expect_clear(one_date_plant("paired", lists))
}

// Seed 114 has a narrow fork, where a stem's curve once swung across its own shoot.
test "plants with hundreds of organs stay clear" {
  seed = u32(each(110..120))
  expect_clear(plant_from(model.make_up(seed, 100 + 2 * seed).notes(seed)))
}
