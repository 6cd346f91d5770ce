import ./helpers { march, timeline_of }

// Each organ is the position of its stem, and its timeline. Each letter of `visits` is a date: c
// for changes, p for partial, and any other for a plain date, as are the dates after the last
// letter.
fn plant_of(organs: [(Size?, Str)], visits: Str = "") -> Plant {
  count = organs[0].1.size
  Plant(
    "A",
    :alternate,
    List.filled_by(count, stage => march(stage + 1)),
    visits.pad_end(count).bytes.map(letter => visit_of(letter)),
    organs.map(((parent, letters)) => Organ {
      name: "x",
      base: parent.map(stem => Base { stem, joint: 1 }),
      timeline: timeline_of(letters),
    }),
    List.filled(organs.size, none),
  )
}

table visit_of(letter: u8) -> Visit {
  'c'  => :changes
  'p'  => :partial
  else => :plain
}

fn Plant.statuses(self, organ: Size) -> Text {
  List.filled_by(@dates.size, stage => "{@status(organ, stage).name}").join(" ")
}

// Returns the statuses of an organ on a main stem that's always listed.
fn statuses(letters: Str, visits: Str = "") -> Text {
  plant_of([(none, "s".repeat(letters.size)), (0, letters)], visits).statuses(1)
}

test "a gap is unobserved, however long, and a missing end is shed" {
  expect statuses(".l.l.") == "to_come seen unobserved seen shed"
  expect statuses("l...l") == "seen unobserved unobserved unobserved seen"
  expect statuses("l..") == "seen shed shed"
}

test "a stem that's only implied is unobserved, and so is the gap before it" {
  expect plant_of([(none, ".s..."), (0, "l..l.")]).statuses(0)
    == "unobserved seen unobserved unobserved shed"
}

test "an organ is newly shed on one date only" {
  plant = plant_of([(none, "ssssss"), (0, ".l.l..")])
  expect List.filled_by(6, stage => plant.is_newly_lost(1, stage))
    == [false, false, false, false, true, false]
}

test "what stood still stands on a short date, and what was shed stays shed" {
  expect statuses("l....", "fpcfc") == "seen unobserved seen shed shed"
  expect statuses("..l.", "fccp") == "to_come to_come seen unobserved"
}

test "a list of changes only vouches for what was listed on the last plain date or since" {
  expect statuses("l..l.", "ffcpc") == "seen unobserved unobserved seen seen"
  expect plant_of([(none, "s..."), (0, ".l..")], "ffcc").statuses(0)
    == "seen unobserved unobserved unobserved"
}

test "a leaf implies every stem below it, and no other" {
  plant = plant_of([(none, "s.."), (0, "s.."), (0, "s.."), (1, "l.l")])
  expect plant.organs.map(organ => organ.timeline)
    == [timeline_of("s.i"), timeline_of("s.i"), timeline_of("s.."), timeline_of("l.l")]
}

test "the tally has unobserved stems, but no buds, flowers or shed stems" {
  plant = plant_of([(none, "sss"), (0, "bss"), (0, "s.s"), (0, "ss."), (0, "bff"), (1, "..s")])
  expect plant.orders == [0, 1, 1, 1, 1, 2]
  expect plant.tally(0) == [1, 2, 0]
  expect plant.tally(1) == [1, 3, 0]
  expect plant.tally(2) == [1, 2, 1]
}
