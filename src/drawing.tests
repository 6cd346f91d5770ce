// These tests measure the curves that are drawn, and not the straight lines that the proofs cover.
import vectors { vec2 }
import ./canopy { least_rise, spacing }
import ./helpers { between, made_up_plant, one_date_plant }
import ./model { Day, UpTo60 }
import ./sheet
import ./viewer { Spot, panels_of }

fn crosses(a: Spot, b: Spot, c: Spot, d: Spot) -> Bool {
  (b - a).cross(c - a) * (b - a).cross(d - a) < 0.0
    and (d - c).cross(a - c) * (d - c).cross(b - c) < 0.0
}

fn curves_cross(first: [Spot], second: [Spot]) -> Bool {
  for i in 1..first.size {
    for j in 1..second.size {
      if crosses(first[i - 1], first[i], second[j - 1], second[j]) { return true }
    }
  }

  false
}

fn top(curve: [Spot]) -> Spot { curve[curve.size - 1] }

// Returns how far the middle of the widest stem has to stay from another joint. A glow doesn't
// count, as it's drawn behind every organ.
fn clearance() -> F64 {
  F64(organ_reach) + viewer.style_width(rule => not rule.starts_with(".glow ")) / 2.0
}

// Each joint needs a circle for its organs, which no other joint's circle or passing stem enters.
fn expect_clear(subject: Plant) {
  reach = F64(organ_reach)
  least = clearance()
  for panel in panels_of(sheet.draw([subject])) {
    curves = panel.organs.flat_map(organ => organ.internodes())
    for at, curve in curves {
      joint = top(curve)
      for other_at, other in curves {
        if other_at == at { continue }
        expect (top(other) - joint).length() >= 2.0 * reach
        if top(other).y == joint.y and other_at < at { expect not curves_cross(curve, other) }
        if (top(other).y == joint.y or other[0].y == joint.y) and other[0] != joint {
          expect other.all(spot => (spot - joint).length() >= least)
        }
      }
    }
  }
}

test "no shoot crosses another or runs through its organs" (seed: u32, organ_count: UpTo60) {
  set_time_limit(120s)
  expect_clear(made_up_plant(seed, organ_count))
}

test "a plant that's laid out for just its early dates stays clear" (
  seed: u32,
  organ_count: UpTo60,
  last: Day,
) {
  set_time_limit(120s)
  expect_clear(between(1, last, made_up_plant(seed, organ_count)))
}

test "a plant that forks both ways at every joint stays clear" {
  var lists = "", stems: List<(Text, Int)> = [("main", 5)]
  while stems.pop() is some((stem, length)) {
    for joint in 1..=length {
      lists.add("{stem} {joint}: stem {stem}-{joint}a, stem {stem}-{joint}b\n")
      stems.append([("{stem}-{joint}a", length - joint), ("{stem}-{joint}b", length - joint)])
    }
  }

  expect_clear(one_date_plant("paired", lists))
}

// Seed 114 has a narrow fork, where a stem's curve once swung across its own shoot.
test "plants with hundreds of organs stay clear" {
  seed = u32(each(110..120))
  expect_clear(made_up_plant(seed, 100 + 2 * seed))
}

// A stem's edge once came within a flower's reach in these.
test "a stem that leans out and then turns back stays clear" {
  (seed, organ_count) = each((u32(1), 51), (u32(107), 127), (u32(2608), 78))
  expect_clear(made_up_plant(seed, organ_count))
}

// Returns an internode that starts at (x, 0) and rises as little as it may, for each of the most
// extreme ways that its ends can be heading.
fn flattest_curves(x: Int, across: Int) -> List<List<Spot>> {
  far = 1000 * spacing
  steepest = F64(far).atan2(F64(least_rise(far))).to_degrees()
  var curves = List<List<Spot>>()
  for start_angle in [-steepest, 0.0, steepest] {
    for end_angle in [-steepest, 0.0, steepest] {
      start = Pose { point: Point { x, y: 0 }, angle: start_angle }
      end = Pose { point: Point { x: x + across, y: least_rise(across) }, angle: end_angle }
      drawn = viewer.Drawn { class: "stem", path: "M{x} 0{curve(start, end)}" }
      curves.append(drawn.internodes())
    }
  }

  curves
}

// Made-up plants seldom come near the worst that the layout's claims allow.
test "the flattest internodes clear the nearest joints, and each other" {
  least = clearance()
  for across in -4 * spacing..=4 * spacing by 7 {
    neighbors = flattest_curves(spacing, across)
    for curve in flattest_curves(0, across) {
      expect neighbors.all(other => not curves_cross(curve, other))
      for side in [vec2(F64(-spacing), 0.0), vec2(F64(spacing), 0.0)] {
        joints = [curve[0] + side, top(curve) + side]
        expect joints.all(joint => curve.all(spot => (spot - joint).length() >= least))
      }
    }
  }
}

test "a stem's tip stays within reach of its last joint, even with a glow" {
  subject = one_date_plant("paired", "main 1: stem A, stem B\nA 1: stem C")
  for stem in panels_of(sheet.draw([subject]))[0].organs {
    [.., joint_x, joint_y, x, y] = viewer.numbers_in(stem.path) else panic("a stem has a tip")
    expect vec2(x - joint_x, y - joint_y).length() + viewer.style_width(_ => true) / 2.0
      <= F64(organ_reach)
  }
}

// Returns where an organ's loss mark is, or would be. That's also the widest part of a bud.
fn middle(organ: viewer.Drawn) -> Spot {
  organ.loss_mark() else {
    (x, y) = organ.base() else panic("an organ has a body or a loss mark")
    vec2(x, y) + organ.direction() * loss_mark_distance
  }
}

// A bud and a loss mark are both about this wide, so two that are any closer run together.
const bud_width = 8.0

test "two buds that will be a narrow fork don't look like one" {
  subject = one_date_plant(
    "paired",
    """
      main 1: stem A, stem B
      A 1: stem C, stem D
      A 2: stem I, stem J
      C 1: bud E, bud F
      D 1: stem G, stem H
      date 2027-03-08
      soil: stem main
      C 1: stem E, stem F
      """,
  )

  buds = panels_of(sheet.draw([subject]))[0].organs.filter(organ => organ.shapes == ["bud"])
  expect (middle(buds[0]) - middle(buds[1])).length() >= bud_width
}

test "no organ or loss mark hides another" (seed: u32, organ_count: UpTo60, is_short: Bool) {
  set_time_limit(120s)
  for panel in panels_of(sheet.draw([made_up_plant(seed, organ_count, is_short)])) {
    middles = panel.organs.map(organ => middle(organ))
    for at, spot in middles {
      expect middles[..at].all(other => (other - spot).length() >= bud_width)
    }
  }
}
