import ./helpers { one_date_plant, plant_from }

fn pose_of(name: Str, subject: Plant) -> Pose {
  at = subject.organs.find_where(organ => organ.name == name) else panic("no such organ")
  place_organs(subject)[at].pose
}

test "a bud sits between its stem and its leaf, and a pair of leaves is mirrored" {
  subject = one_date_plant("paired", "main 3: leaf A, leaf B, bud C")
  point = Point { x: 0, y: 168 }
  expect pose_of("A", subject) == Pose { point, angle: -80.0 }
  expect pose_of("B", subject) == Pose { point, angle: 80.0 }
  expect pose_of("C", subject) == Pose { point, angle: -33.0 }
}

test "a shoot that's only listed later has its angle kept, and its leaf makes way" {
  subject = plant_from("""
    plant A
    leaves alternate
    date 2027-03-01
    soil: stem main
    main 2: leaf L, bud B
    date 2027-03-08
    soil: stem main
    main 2: stem B
    B 1: leaf M
    """)

  expect pose_of("M", subject).point == Point { x: 56, y: 168 }
  expect pose_of("B", subject) == Pose { point: Point { x: 0, y: 112 }, angle: 45.0 }
  expect pose_of("L", subject).angle == 89.0
}
