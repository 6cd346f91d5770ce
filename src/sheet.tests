import vectors { vec2 }
import ./helpers { between, made_up_plant, one_date_plant, plant_from }
import ./model { Day, UpTo30, date_count }
import ./viewer { Panel, panels_of, size_of }

const four_weeks = """
  plant A
  leaves alternate
  date 2027-03-01
  soil: stem main
  main 1: leaf L, stem S
  main 2: bud F
  S 1: leaf M
  date 2027-03-08
  soil: stem main
  main 1: stem S
  main 2: flower F
  main 3: stem T
  S 1: leaf M
  date 2027-03-15
  soil: stem main
  main 1: leaf L
  main 3: stem T
  date 2027-03-22
  soil: stem main
  """

// Shows each organ's name, its class and the shapes that it's drawn with.
fn marks(panel: Panel) -> List<Text> {
  panel.organs.map(organ => "{organ.name()}: {organ.class}: {organ.shapes.join(" ")}").sorted()
}

test "each date marks what's new, flowering, unobserved and shed" {
  panels = panels_of(draw([plant_from(four_weeks)]))
  expect panels.map(panel => panel.glows.size) == [0, 2, 0, 0]
  expect marks(panels[1]) == [
    "F: flower new: flower",
    "L: leaf unobserved: leaf",
    "M: leaf seen: leaf",
    "S: stem seen: joint",
    "T: stem new: joint",
    "main: stem seen: joint joint joint",
  ]
}

test "a new branch is marked new, even if its first list only has what grows on it" {
  lists = "main 1: bud B\ndate 2027-03-08\nB 1: leaf L\ndate 2027-03-15\nmain 1: stem B\nshed: L"
  panels = panels_of(draw([one_date_plant("alternate", lists)]))
  expect panels.map(panel => panel.organ("B")?.class)
    == ["bud seen", "stem unobserved new", "stem seen"]
  expect panels[1].glows.has(panels[1].organ("B")?.path else "")
}

test "a shed branch fades for one date, and then leaves one scar" {
  panels = panels_of(draw([plant_from(four_weeks)]))
  expect marks(panels[2]).has("S: stem shed: joint scar")
  expect marks(panels[2]).has("M: leaf shed: leaf")
  expect marks(panels[3]).has("S: stem shed: scar")
  expect panels[3].organ("M") is none
}

test "a cut branch fades and leaves the tally as a shed one does, but has its own mark" {
  lists = "main 1: stem S\nS 1: leaf M\ndate 2027-03-08 changes\ncut: S\ndate 2027-03-15 changes"
  panels = panels_of(draw([one_date_plant("alternate", lists)]))
  expect marks(panels[1])
    == ["M: leaf cut: leaf", "S: stem cut: joint stump", "main: stem seen: joint"]
  expect marks(panels[2]) == ["S: stem cut: stump", "main: stem seen: joint"]
  expect panels[1].organ("S")?.title == "S: order 1 stem on main 1, cut"
  expect panels.map(panel => panel.texts[2]) == ["1", "0", "0"]
}

test "a partial date's panel says so, and no other does" {
  lists = "date 2027-03-04 partial\nmain 1: flower F\ndate 2027-03-08 changes"
  panels = panels_of(draw([one_date_plant("alternate", lists)]))
  expect panels.map(panel => panel.texts[..panel.texts.size - 1].join(""))
    == ["2027-03-01", "2027-03-04 partial", "2027-03-08"]
  expect marks(panels[1]) == ["F: flower new: flower", "main: stem unobserved: joint"]
  expect marks(panels[2]) == ["F: flower seen: flower", "main: stem seen: joint"]
}

test "a stem grows with its organs, and what's still to come isn't drawn" {
  first = panels_of(draw([plant_from(four_weeks)]))[0]
  expect marks(first).has("main: stem seen: joint joint")
  expect first.organ("T") is none
  expect first.organ("S")?.title == "S: order 1 stem on main 1, seen"
}

test "joints that are left out show as a break, and a crowded joint as a swelling" {
  svg = draw([one_date_plant("alternate", "main 40: bud A, bud B")])
  expect panels_of(svg)[0].organ("main")?.shapes == ["gap", "joint", "joint", "joint"]
  expect svg.count("class=\"swelling\"") == 2  // The other is in the key.
}

test "a stem that's still bare doesn't show joints that it only grows later" {
  panels = panels_of(draw([one_date_plant("alternate", "date 2027-03-08\nmain 40: leaf L")]))
  expect panels[0].organ("main")?.shapes == ["joint"]
}

test "names can't break the picture" {
  svg = draw([
    plant_from("plant <b>&\u{1}\u{ffff}\nleaves paired\ndate 2027-03-01\nsoil: stem </title>"),
  ])
  expect svg.contains(">&lt;b&gt;&amp;\u{fffd} <tspan")
  expect panels_of(svg)[0].organs[0].name() == "</title>"
}

test "a name that's typed another way, but looks the same, isn't shed" {
  typed = each("é1\u{a0}", "\u{200b}é1", "e\u{301}1", "é1\u{1a}")
  next_week = "date 2027-03-08\nsoil: stem main\nmain 1: leaf {typed}"
  panels = panels_of(draw([one_date_plant("paired", "main 1: leaf é1\n{next_week}")]))
  expect marks(panels[1]) == ["main: stem seen: joint", "é1: leaf seen: leaf"]
}

test "each date has a tally up to the plant's highest order" {
  svg = draw([plant_from("{four_weeks}\nT 1: stem U"), one_date_plant("paired", "main 1: bud B")])
  expect panels_of(svg).map(panel => panel.texts.join(" ")) == [
    "2027-03-01 order 1: 1 order 2: 0",
    "2027-03-08 order 1: 2 order 2: 0",
    "2027-03-15 order 1: 1 order 2: 0",
    "2027-03-22 order 1: 1 order 2: 1",
    "2027-03-01 no side branches",
  ]
}

test "bars have their order's color, and share one scale across plants" {
  few = one_date_plant("paired", "main 1: stem A, stem B\nA 1: stem C")
  many = one_date_plant("paired", List.filled_by(20, at => "main {at + 1}: stem S{at}\n").join(""))
  expect panels_of(draw([few]))[0].bars == [("order-1", 16.0), ("order-2", 8.0)]

  panels = panels_of(draw([few, many]))
  expect panels[0].bars == [("order-1", 8.0), ("order-2", 4.0)]
  expect panels[1].bars == [("order-1", 80.0)]
}

test "the picture has a key, and numbers each of the main stem's joints once" {
  svg = draw([one_date_plant("alternate", "main 2: bud A, bud B\nmain 40: leaf L")])
  expect [">flowering<", ">unobserved<", ">alternate leaves<", ">1<", ">2<", ">40<", ">3<"].map(
    text => svg.count(text)
  ) == [1, 1, 1, 1, 1, 1, 0]
}

test "every mark and tally matches a model of the spec" (
  seed: u32,
  organ_count: UpTo30,
  is_short: Bool,
) {
  made_up = model.make_up(seed, organ_count, is_short)
  panels = panels_of(draw([plant_from(made_up.notes(seed))]))
  expect panels.size == date_count
  for date, panel in panels {
    expected = List.filled_by(organ_count, at => made_up.mark(at, date))
    expect List.filled_by(organ_count, at => panel.organ("o{at}")?.class) == expected
    expect panel.organs.size == expected.count(mark => mark is not none)
    expect panel.glows.size == panel.organs.count(organ => organ.class.ends_with(" new"))
    expect panel.texts == made_up.label(date) + made_up.tally(date)
    for at in 0..organ_count {
      drawn = panel.organ("o{at}") else continue
      expect (drawn.base() is not none) == made_up.has_body(at, date)
      expect (drawn.loss_mark() is not none) == made_up.has_loss_mark(at, date)
      expect drawn.shapes.has("stump")
        == (made_up.has_loss_mark(at, date) and drawn.class.ends_with(" cut"))
    }
  }
}

// Returns a stem's line without the tip, which moves on as the stem grows.
fn internodes(stem: viewer.Drawn) -> Str { stem.path.cut('L').0 }

test "no organ moves or turns from date to date" (seed: u32, organ_count: UpTo30, is_short: Bool) {
  panels = panels_of(draw([made_up_plant(seed, organ_count, is_short)]))
  for date in 1..date_count {
    for before in panels[date - 1].organs {
      after = panels[date].organ(before.name()) else continue
      if after.base() is none { continue }
      expect after.base() == before.base()
      if after.path.is_empty() {
        expect after.transforms[0] == before.transforms[0]
      } else {
        expect after.path.starts_with(internodes(before))
      }
    }
  }
}

// The picture's numbers are rounded to a tenth of a pixel, which the limits here allow for.
test "a shoot grows the way that its bud pointed, and a loss mark is where its organ was" (
  seed: u32,
  organ_count: UpTo30,
  is_short: Bool,
) {
  panels = panels_of(draw([made_up_plant(seed, organ_count, is_short)]))
  for at in 0..organ_count {
    dates = panels.filter_map(panel => panel.organ("o{at}"))
    (x, y) = dates[0].base() else panic("an organ begins as a loss mark")
    direction = dates[0].direction()
    for drawn in dates {
      if drawn.base() is not none { expect (drawn.direction() - direction).length() < 0.01 }
      if drawn.loss_mark() is some(spot) {
        expect (spot - vec2(x, y) - direction * 12.0).length() < 0.15
      }
    }
  }
}

test "a plant stands at the same spot in each of its panels" (seed: u32, organ_count: UpTo30) {
  panels = panels_of(draw([made_up_plant(seed, organ_count)]))
  step = vec2(panels[1].foot.x - panels[0].foot.x, 0.0)
  for date in 1..date_count {
    expect panels[date].foot - panels[date - 1].foot == step
    expect panels[date].ground_x == panels[0].ground_x
  }
}

test "each organ has its kind's outline, its order's color, and its own glow" (
  seed: u32,
  organ_count: UpTo30,
  is_short: Bool,
) {
  made_up = model.make_up(seed, organ_count, is_short)
  for panel in panels_of(draw([plant_from(made_up.notes(seed))])) {
    for at in 0..organ_count {
      drawn = panel.organ("o{at}") else continue
      if drawn.base() is none { continue }
      kind = drawn.class.cut(' ').0
      if kind == "stem" {
        // There are six colors, and higher orders go round the last four.
        var color = made_up.order(at)
        while color > 5 { color -= 4 }
        expect drawn.color == "order-{color}"
        expect at == 0 or drawn.title.contains(": order {made_up.order(at)} stem on ")
      } else {
        expect drawn.shapes[0] == kind
      }

      glow = if kind == "stem" { drawn.path } else { "{kind}_glow {drawn.transforms[0]}" }
      if drawn.class.ends_with(" new") { expect panel.glows.has(glow) }
    }
  }
}

test "organs are on their own stems, in the recorded order" (
  seed: u32,
  organ_count: UpTo30,
  is_short: Bool,
) {
  made_up = model.make_up(seed, organ_count, is_short)
  for panel in panels_of(draw([plant_from(made_up.notes(seed))])) {
    bases = List.filled_by(organ_count, at => panel.organ("o{at}")?.base())
    for at, organ in made_up.organs {
      parent = organ.parent else continue
      (x, y) = bases[at] else continue
      stem = panel.organ("o{parent}") else panic("an organ's stem isn't drawn")
      expect stem.path.contains(" {x} {y}C") or stem.path.contains(" {x} {y}L")

      for other_at, other in made_up.organs {
        (_, other_y) = bases[other_at] else continue
        if other.parent == parent and other.joint > organ.joint { expect other_y < y }
      }
    }
  }
}

test "stages go across and plants go down, apart and inside the picture" (
  seed: u32,
  first_count: UpTo30,
  second_count: UpTo30,
) {
  svg = draw([first_count, second_count].map(count => made_up_plant(seed, count)))
  (width, height) = size_of(svg)
  panels = panels_of(svg)
  reach = F64(organ_reach)
  var right_edge = 0.0
  for at, panel in panels {
    left_edge = if at % date_count == 0 { 0.0 } else { right_edge }
    top_edge = if at < date_count { 0.0 } else { panels[0].foot.y }
    right_edge = panel.foot.x
    for curve in panel.organs.flat_map(organ => organ.internodes()) {
      joint = panel.foot + curve[curve.size - 1]
      expect left_edge + reach <= joint.x <= width - reach
      expect top_edge + reach <= joint.y <= height - reach
      right_edge = max(right_edge, joint.x + reach)
    }
  }
}

test "an organ's caption gives its own stem and joint" (
  seed: u32,
  organ_count: UpTo30,
  is_short: Bool,
) {
  made_up = model.make_up(seed, organ_count, is_short)
  for panel in panels_of(draw([plant_from(made_up.notes(seed))])) {
    for at, organ in made_up.organs {
      parent = organ.parent else continue
      drawn = panel.organ("o{at}") else continue
      (kind, some(state)) = drawn.class.cut(' ') else panic("a class has a kind and a mark")
      expect drawn.title.ends_with(" {kind} on o{parent} {organ.joint}, {state}")
    }
  }
}

test "a stem has a dot at each joint" (seed: u32, organ_count: UpTo30) {
  for panel in panels_of(draw([made_up_plant(seed, organ_count)])) {
    for stem in panel.organs {
      curves = stem.internodes()
      expect stem.spots_of("joint") == curves.map(curve => curve[curve.size - 1])
    }
  }
}

// Returns how far each break is from the middle of the nearest internode of its stem.
fn break_offsets(seed: u32, organ_count: Size) -> List<F64> {
  panels = panels_of(draw([made_up_plant(seed, organ_count)]))
  panels.flat_map(panel => panel.organs).flat_map(stem => {
    stem.spots_of("gap").map(gap => {
      offsets = stem.internodes().map(curve => (curve[curve.size / 2] - gap).length())
      offsets.min_by(offset => offset) else panic("a break is on a stem")
    })
  })
}

// A break reaches 7 pixels to each side.
test "a break in a stem that bows doesn't miss it" {
  offsets = break_offsets(875, 19)
  expect not offsets.is_empty() and offsets.all(offset => offset < 7.0)
}

// Its place is rounded to whole pixels.
test "each break is in the middle of its internode" (seed: u32, organ_count: UpTo30) {
  expect break_offsets(seed, organ_count).all(offset => offset < 1.5)
}

test "there's a break wherever a joint is left out, and nowhere else" {
  upper = each(2..12)
  subject = one_date_plant("alternate", "main 1: leaf A\nmain {upper}: leaf B")
  main = panels_of(draw([subject]))[0].organ("main") else panic("it's drawn")
  expect (main.spots_of("joint").size, main.spots_of("gap").size)
    == if upper <= 7 { (upper, 0) } else { (2, 1) }
}

test "each numbered line goes through that joint of the main stem" {
  svg = draw([
    one_date_plant("paired", "main 1: stem A\nA 1: stem B\nmain 2: stem C\nmain 9: bud D"),
  ])
  soil = viewer.numbers_in(svg.cut_text("class=\"stage\"").1 else "")[1]
  (name, joint) = each(("A", 1), ("C", 2), ("D", 9))
  (_, y) = panels_of(svg)[0].organ(name)?.base() else panic("it's drawn")
  line = svg.lines().first_where(each => each.ends_with(">{joint}</text>") and each.contains("M0 "))
  expect (line else "").starts_with("<path d=\"M0 {soil + y}H")
}

test "a tall tally has room above the next plant, and above the picture's edge" {
  deep = one_date_plant("paired", "main 1: stem A\nA 1: stem B\nB 1: stem C\nC 1: stem D")
  svg = draw([deep])
  (_, height) = size_of(svg)
  last = svg.lines().first_where(line => line.contains(">order 4:<")) else panic("it's tallied")
  baseline = viewer.numbers_in(last.cut_text(" y=").1 else "")[0]
  expect panels_of(svg)[0].foot.y + baseline + F64(margin) <= height
}

test "a short date that's shown first has all that stood, and the marks of earlier losses" {
  lists = """
    main 1: leaf K, leaf L, stem S
    main 2: bud F
    date 2027-03-04 changes
    cut: S
    date 2027-03-08 partial
    main 2: flower F
    shed: L
    """

  [panel] =
    panels_of(draw([between(5, 31, one_date_plant("paired", lists))])) else panic("just one")
  expect panel.texts == ["2027-03-08 ", "partial", "order 1:", "0"]
  expect marks(panel) == [
    "F: flower new: flower",
    "K: leaf unobserved: leaf",
    "L: leaf shed: leaf scar",
    "S: stem cut: stump",
    "main: stem unobserved: joint joint",
  ]
}

test "an organ that's only seen again after the range is unobserved, and not shed" {
  panels = panels_of(draw([between(1, 8, plant_from(four_weeks))]))
  expect panels.map(panel => panel.organ("L")?.class) == ["leaf seen", "leaf unobserved"]
}

test "starting later only takes panels away, and closes up the row" (
  seed: u32,
  organ_count: UpTo30,
  is_short: Bool,
  first: Day,
) {
  subject = made_up_plant(seed, organ_count, is_short)
  whole = draw([subject])
  later = draw([between(first, 31, subject)])
  all = panels_of(whole)
  expect panels_of(later) == List.filled_by(date_count - first + 1, at => Panel {
    ..all[first - 1 + at],
    foot: all[at].foot,
  })

  (width, height) = size_of(whole)
  closed_up = width - (all[first - 1].foot.x - all[0].foot.x)
  expect size_of(later) == (max(closed_up, F64(legend.width + 2 * margin)), height)
}

test "no room is kept for a later joint, a bud's later shoot or a later order" {
  early = "main 1: leaf L, bud B"
  later = each("main 9: leaf M", "main 1: bud C", "main 1: stem B", "B 4: stem C\nC 4: stem D")
  subject = one_date_plant("alternate", "{early}\ndate 2027-03-08 changes\n{later}")
  expect draw([between(1, 7, subject)]) == draw([one_date_plant("alternate", early)])
}

test "a plant that only comes up after the range has bare soil, and no numbered line" {
  notes =
    "plant A\nleaves paired\ndate 2027-03-01\ndate 2027-03-08\nsoil: stem main\nmain 2: leaf L"
  svg = draw([between(1, 1, plant_from(notes))])
  expect panels_of(svg).map(panel => panel.organs.size) == [0]
  expect viewer.joint_numbers(svg).is_empty()
}

test "a range has each of its dates once and in order, marked as in the whole season" (
  seed: u32,
  organ_count: UpTo30,
  is_short: Bool,
  days: (Day, Day),
) {
  (first, last) = (min(days.0, days.1), max(days.0, days.1))
  made_up = model.make_up(seed, organ_count, is_short)
  subject = plant_from(made_up.notes(seed))
  whole = panels_of(draw([subject]))
  panels = panels_of(draw([between(first, last, subject)]))
  expect panels.size == last - first + 1
  for at, panel in panels {
    date = first - 1 + at
    expect panel.texts == made_up.label(date) + made_up.tally(date, last - 1)
    expect panel.organs.map(organ => organ.title) == whole[date].organs.map(organ => organ.title)
    expect panel.glows.size == whole[date].glows.size
  }
}

test "the numbered lines stop at the highest joint that has borne anything by then" (
  seed: u32,
  organ_count: UpTo30,
  is_short: Bool,
  last: Day,
) {
  made_up = model.make_up(seed, organ_count, is_short)
  var highest: Int? = if made_up.kind(0, last - 1) is none { none } else { 1 }
  for at, organ in made_up.organs {
    if organ.parent == 0 and made_up.kind(at, last - 1) is not none {
      highest = max(highest else 1, organ.joint)
    }
  }

  svg = draw([between(1, last, plant_from(made_up.notes(seed)))])
  expect viewer.joint_numbers(svg).last() == highest.map(joint => F64(joint))
}
