import ./helpers { one_date_plant }

// Shows each row as its nodes' stems.
fn stacked(lists: Str) -> List<Text> {
  subject = one_date_plant("paired", lists)
  stack(seating.seat_organs(subject), proof_only(subject))
    .map(row => row.nodes.map(node => "{subject.organs[node.stem].name}").join(" "))
}

test "a lower shoot passes outside a higher one" {
  expect stacked("main 1: stem A, stem B\nmain 2: stem C\nmain 3: leaf L\nA 2: leaf M")
    == ["main", "main", "A main B", "A C main"]
}

test "the main stem's place is kept above its tip" {
  expect stacked("main 1: stem A\nA 1: bud B, stem C") == ["main", "main", "A main", "C main"]
}
