import ./helpers { one_date_plant }

// Shows each of a stem's knots as its left organs, its joint's number and its right organs.
fn seated(leaves: Str, lists: Str, stem: Str = "main") -> Text {
  subject = one_date_plant(leaves, lists)
  at = subject.organs.find_where(organ => organ.name == stem) else panic("no such stem")
  seat_organs(subject)[at]
    .map(knot => {
      names = [Side.left, Side.right].map(side => {
        knot.seats
          .filter(seat => seat.side == side)
          .map(seat => subject.organs[seat.organ].name)
          .join("")
      })

      "{names[0]}({knot.joint}){names[1]}"
    })
    .join(" ")
}

test "alternate leaves change sides at each joint, bare or not, with their buds" {
  expect seated("alternate", "main 4: leaf C\nmain 1: leaf A, bud a\nmain 2: leaf B")
    == "Aa(1) (2)B (3) (4)C"
}

test "a side shoot's first leaf faces away from its parent" {
  lists = "main 1: stem S\nmain 2: stem T\nS 1: leaf A\nT 1: leaf B\nT 2: leaf C"
  expect seated("alternate", lists, "S") == "A(1)"
  expect seated("alternate", lists, "T") == "(1)B C(2)"
}

test "paired leaves face each other, and so do seed leaves" {
  expect seated("paired", "main 1: leaf A, leaf B, bud a, stem b\nmain 2: leaf C, leaf D")
    == "Aa(1)Bb D(2)C"
  expect seated("alternate", "main 1: leaf A, leaf B\nmain 2: leaf C") == "A(1)B (2)C"
}

test "on a paired plant, lone shoots change sides, but lone leaves don't seem to alternate" {
  expect seated("paired", "main 1: leaf A, leaf B, stem s\nmain 2: leaf C, leaf D, stem t")
    == "As(1)B D(2)Ct"
  expect seated("paired", "main 1: leaf A\nmain 2: leaf B") == "A(1) B(2)"
}

test "a crowded joint takes more knots" {
  expect seated("paired", "main 1: leaf A, leaf B, leaf C\nmain 2: bud d") == "A(1)B C(1) d(2)"
  expect seated("alternate", "main 1: leaf A, bud a, flower b") == "Aa(1) b(1)"
}

test "a long run of bare joints is left out" {
  expect seated("alternate", "main 6: leaf A") == "(1) (2) (3) (4) (5) (6)A"
  expect seated("alternate", "main 7: leaf A\nmain 9223372036854775807: leaf B")
    == "(1) A(7) B(9223372036854775807)"
}

test "a bare stem has one knot, and a leaf has none" {
  expect seated("paired", "") == "(1)"
  expect seated("paired", "main 1: leaf A", "A") == ""
}
