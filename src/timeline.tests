import ./helpers { timeline_of }

fn new_stages(letters: Str) -> List<Int> {
  List
    .filled_by(letters.size, stage => Int(stage))
    .filter(stage => timeline_of(letters).is_new(stage))
}

test "an organ keeps its last known kind while it's missing" {
  organ = timeline_of(".b.i.")
  expect List.filled_by(5, stage => organ.kind(stage)) == [none, :bud, :bud, :stem, :stem]
}

test "an organ is new when it appears or opens, but not on the first date or when it's found again" {
  expect new_stages(".ll") == [1]
  expect new_stages(".bbff") == [1, 3]
  expect new_stages("b.s") == [2]
  expect new_stages("l.l").is_empty()
  expect new_stages(".is") == [1]
  expect new_stages("bii") == [1]
  expect new_stages("s.is").is_empty()
}
