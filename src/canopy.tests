import ./helpers { one_date_plant }
import ./seating

fn arranged(lists: Str) -> List<Level> {
  arrange(rows.stack(seating.seat_organs(one_date_plant("paired", lists))))
}

test "a plant with no shoots stands straight, with even joints" {
  expect arranged("main 2: leaf L")
    == [Level { y: 0, xs: [0] }, Level { y: 56, xs: [0] }, Level { y: 112, xs: [0] }]
}

test "only the nodes that are too close are moved, and only outward" {
  expect spread([-300, 0, 10, 7, 20, 200, 90], 3) == [-300, -112, -56, 0, 56, 200, 256]
}

test "a row rises further when an internode has far to go" {
  node = Node { stem: 1, step: 1, below: 0, fork: none }
  expect rise([node], [78], [0]) == 56
  expect rise([node], [-141], [0]) == 101
}
