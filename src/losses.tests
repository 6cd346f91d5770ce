import ./helpers { plant_from }

// What follows begins on line 8.
const first_week = """
  plant A
  leaves alternate
  date 2027-03-01
  soil: stem main
  main 1: stem S
  S 1: stem T
  T 1: leaf L

  """

fn complaint(later: Str) -> Text {
  _ = plant_from("{first_week}{later}") catch e { return "{e.source}: {e.message}" }
  "accepted"
}

// Returns the statuses of main, S, T and L on each date after the first.
fn statuses(later: Str) -> List<Text> {
  subject = plant_from("{first_week}{later}")
  List.filled_by(subject.dates.size - 1, before => {
    List.filled_by(4, at => "{subject.status(at, before + 1).name}").join(" ")
  })
}

test "a stem takes all that stood on it, under any date, unless a nearer line says otherwise" {
  date = "date 2027-03-08{each("", " changes", " partial")}\nsoil: stem main"
  expect statuses("{date}\ncut: S") == ["seen cut cut cut"]
  expect statuses("{date}\ncut: S\nshed: T") == ["seen cut shed shed"]
  expect statuses("{date}\ncut: L\nshed: S") == ["seen shed shed cut"]
}

test "until its loss line, an organ and its stems stand, but not what's on it" {
  expect statuses("date 2027-03-08\ndate 2027-03-15 changes\ncut: T\ndate 2027-03-22") == [
    "unobserved unobserved unobserved shed",
    "unobserved unobserved cut shed",
    "shed shed cut shed",
  ]
}

test "a loss line doesn't keep a stem on a plain date that leaves it off" {
  expect statuses("date 2027-03-08\nsoil: stem main\ncut: T") == ["seen shed cut cut"]
}

test "a main stem can be lost" {
  expect statuses("date 2027-03-08 partial\ncut: main\ndate 2027-03-15 changes")
    == ["cut cut cut cut", "cut cut cut cut"]
}

test "an organ can't be lost before it's known" {
  expect complaint("date 2027-03-08\nshed: l") == "n:9: l isn't known before 2027-03-08"
  expect complaint("shed: L") == "n:8: L isn't known before 2027-03-01, as it's first listed at n:7"
  expect complaint("date 2027-03-15\nS 2: bud B\ndate 2027-03-08\ncut: B")
    == "n:11: B isn't known before 2027-03-08, as it's first listed at n:9"
}

test "an organ is lost once, and the later line by the calendar is refused" {
  expect complaint("date 2027-03-08\nshed: L, L") == "n:9: L was already shed on 2027-03-08, at n:9"
  expect complaint("date 2027-03-08\ncut: L\nshed: L")
    == "n:10: L was already cut on 2027-03-08, at n:9"
  expect complaint("date 2027-03-15\nshed: L\ndate 2027-03-08\ncut: L")
    == "n:9: L was already cut on 2027-03-08, at n:11"
  expect complaint("date 2027-03-15\nshed: L\ndate 2027-03-08\ncut: S")
    == "n:9: L went with S, which was cut on 2027-03-08, at n:11"
}

test "a lost organ can't be listed, even as another kind or at another joint" {
  listing = each("main 1: stem S", "main 1: bud S", "main 2: stem S")
  day = each("08", "15")
  expect complaint("date 2027-03-08\ncut: S\ndate 2027-03-{day}\n{listing}")
    == "n:11: S can't be listed for 2027-03-{day}: it was cut on 2027-03-08, at n:9"
}

test "nothing can be listed on a lost organ, however far up" {
  (listing, name) = each(("T 1: leaf L", "L"), ("T 2: bud B", "B"), ("L 1: bud B", "B"))
  day = each("08", "15")
  expect complaint("date 2027-03-{day}\n{listing}\ndate 2027-03-08\nshed: S")
    == "n:9: {name} can't be listed for 2027-03-{day}: it's on S, which was shed on 2027-03-08, at n:11"
}

test "a stem that's known from what's on it can't be first listed as it's lost" {
  expect complaint("U 1: leaf M\ndate 2027-03-08\nmain 2: stem U\ncut: U")
    == "n:10: U can't be listed for 2027-03-08: it was cut on 2027-03-08, at n:11"
}
