import ./helpers { one_date_plant }
import ./seating

fn arranged(lists: Str) -> List<Level> {
  subject = one_date_plant("paired", lists)
  arrange(rows.stack(seating.seat_organs(subject), proof_only(subject)))
}

test "a plant with no shoots stands straight, with even joints" {
  expect arranged("main 2: leaf L")
    == [Level { y: 0, xs: [0] }, Level { y: 56, xs: [0] }, Level { y: 112, xs: [0] }]
}

test "only the nodes that are too close are moved, and only outward" {
  expect spread([-300, 0, 10, 7, 20, 200, 90], 3) == [-300, -112, -56, 0, 56, 200, 256]
}

test "a row rises further when an internode has far to go" {
  node = Node { stem: 1, step: 1, below: 0, fork: none }
  expect rise([node], [55], [0]) == 56
  expect rise([node], [-141], [0]) == 141
}

test "a shoot bends early to clear one that forks above it" {
  lower = "main 1: stem A\nA 4: leaf L\nmain 5: leaf M\n"
  alone = arranged(lower).map(level => level.xs[0])
  crowded = arranged("{lower}main 2: stem B\nB 3: leaf N\nmain 3: stem C, leaf O\nC 2: leaf P")
    .map(level => level.xs[0])

  // In row 2, A has only the main stem beside it.
  expect alone[2] == -56 and crowded[2] < alone[2]

  // It never turns outward again once it has begun to turn up.
  for at in 3..crowded.size {
    expect crowded[at - 1] - crowded[at] <= crowded[at - 2] - crowded[at - 1]
  }
}
