import ./helpers { march, timeline_of }

// Each organ is the position of its stem, and its timeline over three dates.
fn plant_of(organs: [(Size?, Str)]) -> Plant {
  Plant("A", :alternate, [march(1), march(8), march(15)], organs.map(((parent, letters)) => Organ {
    name: "x",
    base: parent.map(stem => Base { stem, joint: 1 }),
    timeline: timeline_of(letters),
  }))
}

test "a leaf implies every stem below it, and no other" {
  plant = plant_of([(none, "s.."), (0, "s.."), (0, "s.."), (1, "l.l")])
  expect plant.organs.map(organ => organ.timeline)
    == [timeline_of("s.i"), timeline_of("s.i"), timeline_of("s.."), timeline_of("l.l")]
}

test "the tally has unobserved stems, but no buds, flowers or shed stems" {
  plant = plant_of([(none, "sss"), (0, "bss"), (0, "s.s"), (0, "ss."), (0, "bff"), (1, "..s")])
  expect plant.orders == [0, 1, 1, 1, 1, 2]
  expect plant.tally(0) == [1, 2, 0]
  expect plant.tally(1) == [1, 3, 0]
  expect plant.tally(2) == [1, 2, 1]
}
