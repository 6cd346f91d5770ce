import ./helpers { march, plant_from, timeline_of }

// The lists begin on line 5.
const heading = "plant A\nleaves alternate\ndate 2027-03-01\nsoil: stem main\n"
const next_week = "date 2027-03-08"

fn complaint(text: Str) -> Text {
  _ = plant_from(text) catch e { return "{e.source}: {e.message}" }
  "accepted"
}

test "lists are combined by date, in whatever order the dates and the lines come" {
  combined = plant_from("""
    plant A
    date 2027-03-15
    B1 1: leaf L2
    main 2: stem B1, leaf L1
    soil: stem main
    date 2027-03-01
    soil: stem main
    date 2027-03-08
    date 2027-03-01
    main 2: leaf L1, bud B1
    leaves paired
    """)

  expect combined.dates == [march(1), march(8), march(15)]
  expect combined.organs == [
    Organ { name: "main", base: none, timeline: timeline_of("s.s") },
    Organ { name: "L1", base: Base { stem: 0, joint: 2 }, timeline: timeline_of("l.l") },
    Organ { name: "B1", base: Base { stem: 0, joint: 2 }, timeline: timeline_of("b.s") },
    Organ { name: "L2", base: Base { stem: 2, joint: 1 }, timeline: timeline_of("..l") },
  ]
}

test "a plant needs its leaf arrangement and one main stem" {
  expect complaint("plant A") == "n:1: A needs `leaves alternate` or `leaves paired`"
  expect complaint("plant A\nleaves paired")
    == "n:1: A needs a main stem, such as `soil: stem main`"
  expect complaint("{heading}soil: stem S") == "n:5: S can't be in the soil as well as main"
  expect complaint(heading.replace("stem", "leaf"))
    == "n:4: main is in the soil, so it has to be a stem"
}

test "an organ is listed once a date, and never moves" {
  expect complaint("{heading}main 1: leaf L\nmain 2: leaf L")
    == "n:6: L is already listed for 2027-03-01, at n:5"

  site = each("main 2", "other 1", "soil")
  expect complaint("{heading}main 1: leaf L\n{next_week}\n{site}: leaf L")
    == "n:7: L can't move: it's on main 1 at n:5"
}

test "only a bud changes its kind, and never into a leaf" {
  from = each(Kind.all).name
  to = each(Kind.all).name
  is_allowed = from == to or (from == "bud" and to != "leaf")
  expect complaint("{heading}main 1: {from} X\n{next_week}\nmain 1: {to} X")
    == if is_allowed { "accepted" } else { "n:7: X can't become a {to}: it's a {from} at n:5" }
}

test "every organ has to lead back to the soil" {
  expect complaint("{heading}mian 1: leaf L") == "n:5: L is on mian, which is never listed"

  lines = each("S 1: stem S", "T 1: stem S\nS 1: stem T")
  expect complaint("{heading}{lines}")
    == "n:5: S doesn't lead back to the soil, as the stems below it form a loop"
}

test "only a stem bears organs" {
  expect complaint("{heading}main 1: leaf X\n{next_week}\nX 1: leaf L")
    == "n:5: X is a leaf here, but L grows from it on 2027-03-08"
  expect complaint("{heading}main 1: bud X\nX 1: leaf L")
    == "n:5: X is a bud here, but L grows from it on 2027-03-01"
  expect complaint("{heading}main 1: bud X\nS 1: leaf L\n{next_week}\nX 1: stem S")
    == "n:5: X is a bud here, but S grows from it on 2027-03-01"
  expect complaint("{heading}main 1: bud X\n{next_week}\nX 1: leaf L") == "accepted"
}
