import ./helpers { timeline_of }

fn statuses(letters: Str) -> Text {
  List.filled_by(letters.size, stage => "{timeline_of(letters).status(stage).name}").join(" ")
}

fn new_stages(letters: Str) -> List<Int> {
  List
    .filled_by(letters.size, stage => Int(stage))
    .filter(stage => timeline_of(letters).is_new(stage))
}

test "a gap is unobserved, however long, and a missing end is shed" {
  expect statuses(".l.l.") == "to_come seen unobserved seen shed"
  expect statuses("l...l") == "seen unobserved unobserved unobserved seen"
  expect statuses("l..") == "seen shed shed"
}

test "a stem that's only implied is unobserved, and so is the gap before it" {
  expect statuses("is.i.") == "unobserved seen unobserved unobserved shed"
}

test "an organ keeps its last known kind while it's missing" {
  organ = timeline_of(".b.i.")
  expect List.filled_by(5, stage => organ.kind(stage)) == [none, :bud, :bud, :stem, :stem]
}

test "an organ is new when it appears or opens, but not on the first date or when it's found again" {
  expect new_stages(".ll") == [1]
  expect new_stages(".bbff") == [1, 3]
  expect new_stages("b.s") == [2]
  expect new_stages("l.l").is_empty()
  expect new_stages(".is") == [1]
  expect new_stages("bii") == [1]
  expect new_stages("s.is").is_empty()
}

test "an organ is newly shed on one date only" {
  organ = timeline_of(".l.l..")
  expect List.filled_by(6, stage => organ.is_newly_shed(stage))
    == [false, false, false, false, true, false]
}
