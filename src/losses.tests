import server/scenarios { CommandResult, run_command }
import ./command { with_tool }
import ./helpers { plant_from, verdict }
import ./model { UpTo12, date_count }
import ./soil_lines { expect_soil_lines_checked }

// What follows begins on line 8.
const first_week = """
  plant A
  leaves alternate
  date 2027-03-01
  soil: stem main
  main 1: stem S
  S 1: stem T
  T 1: leaf L

  """

fn verdict_after_first_week(later: Str) -> Text { verdict("{first_week}{later}") }

// Returns the statuses of main, S, T and L on each date after the first.
fn statuses(later: Str) -> List<Text> {
  subject = plant_from("{first_week}{later}")
  List.filled_by(subject.dates.size - 1, before => {
    List.filled_by(4, at => "{subject.status(at, before + 1).name}").join(" ")
  })
}

test "a stem takes all that stood on it, under any date, unless a nearer line says otherwise" {
  date = "date 2027-03-08{each("", " changes", " partial")}\nsoil: stem main"
  expect statuses("{date}\ncut: S") == ["seen cut cut cut"]
  expect statuses("{date}\ncut: S\nshed: T") == ["seen cut shed shed"]
  expect statuses("{date}\ncut: L\nshed: S") == ["seen shed shed cut"]
}

test "until its loss line, an organ and its stems stand, but not what's on it" {
  expect statuses("date 2027-03-08\ndate 2027-03-15 changes\ncut: T\ndate 2027-03-22") == [
    "unobserved unobserved unobserved shed",
    "unobserved unobserved cut shed",
    "shed shed cut shed",
  ]
}

test "a loss line doesn't keep a stem on a plain date that leaves it off" {
  expect statuses("date 2027-03-08\nsoil: stem main\ncut: T") == ["seen shed cut cut"]
}

test "a main stem can be lost" {
  expect statuses("date 2027-03-08 partial\ncut: main\ndate 2027-03-15 changes")
    == ["cut cut cut cut", "cut cut cut cut"]
}

test "a stem called cut is cut, and a nearer line sheds part of it" with scenarios {
  with_tool(() => {
    input = """
      plant P
      leaves alternate
      date 2027-03-01
      soil: stem main
      main 1: stem cut
      cut 1: leaf a, stem T
      T 1: bud b
      date 2027-03-08 partial
      cut: cut
      shed: T
      date 2027-03-15 changes

      """

    stdout = """
      date,plant,organ,kind,stem,joint,order,state,new
      2027-03-01,P,T,stem,cut,1,2,seen,no
      2027-03-01,P,a,leaf,cut,1,,seen,no
      2027-03-01,P,b,bud,T,1,,seen,no
      2027-03-01,P,cut,stem,main,1,1,seen,no
      2027-03-01,P,main,stem,,,0,seen,no
      2027-03-08,P,T,stem,cut,1,2,shed,no
      2027-03-08,P,a,leaf,cut,1,,cut,no
      2027-03-08,P,b,bud,T,1,,shed,no
      2027-03-08,P,cut,stem,main,1,1,cut,no
      2027-03-08,P,main,stem,,,0,unobserved,no
      2027-03-15,P,main,stem,,,0,seen,no

      """

    expect run_command("--table", input: input) == CommandResult { stdout }
  })
}

test "a loss line keeps an organ that earlier dates left off" with scenarios {
  with_tool(() => {
    input = """
      plant Pea "Alderman", 2
      leaves paired
      date 2027-03-01
      soil: stem main
      main 1: leaf L1, leaf L2
      main 2: leaf L3
      date 2027-03-08
      soil: stem main
      date 2027-03-15 changes
      date 2027-03-22 changes
      cut: L1
      main 2: leaf L3
      plant Bean
      leaves alternate
      date 2027-02-01
      soil: stem m
      date 2027-02-08

      """

    stdout = """
      date,plant,organ,kind,stem,joint,order,state,new
      2027-03-01,"Pea \"\"Alderman\"\", 2",L1,leaf,main,1,,seen,no
      2027-03-01,"Pea \"\"Alderman\"\", 2",L2,leaf,main,1,,seen,no
      2027-03-01,"Pea \"\"Alderman\"\", 2",L3,leaf,main,2,,seen,no
      2027-03-01,"Pea \"\"Alderman\"\", 2",main,stem,,,0,seen,no
      2027-03-08,"Pea \"\"Alderman\"\", 2",L1,leaf,main,1,,unobserved,no
      2027-03-08,"Pea \"\"Alderman\"\", 2",L2,leaf,main,1,,shed,no
      2027-03-08,"Pea \"\"Alderman\"\", 2",L3,leaf,main,2,,unobserved,no
      2027-03-08,"Pea \"\"Alderman\"\", 2",main,stem,,,0,seen,no
      2027-03-15,"Pea \"\"Alderman\"\", 2",L1,leaf,main,1,,unobserved,no
      2027-03-15,"Pea \"\"Alderman\"\", 2",L3,leaf,main,2,,unobserved,no
      2027-03-15,"Pea \"\"Alderman\"\", 2",main,stem,,,0,seen,no
      2027-03-22,"Pea \"\"Alderman\"\", 2",L1,leaf,main,1,,cut,no
      2027-03-22,"Pea \"\"Alderman\"\", 2",L3,leaf,main,2,,seen,no
      2027-03-22,"Pea \"\"Alderman\"\", 2",main,stem,,,0,seen,no
      2027-02-01,Bean,m,stem,,,0,seen,no
      2027-02-08,Bean,m,stem,,,0,shed,no

      """

    expect run_command("--table", input: input) == CommandResult { stdout }
  })
}

test "an organ can't be lost before it's known" {
  expect verdict_after_first_week("date 2027-03-08\nshed: l")
    == "n:9: l isn't known before 2027-03-08"
  expect verdict_after_first_week("shed: L")
    == "n:8: L isn't known before 2027-03-01, as it's first listed at n:7"
  expect verdict_after_first_week("date 2027-03-15\nS 2: bud B\ndate 2027-03-08\ncut: B")
    == "n:11: B isn't known before 2027-03-08, as it's first listed at n:9"
}

test "an organ is lost once, and the later line by the calendar is refused" {
  expect verdict_after_first_week("date 2027-03-08\nshed: L, L")
    == "n:9: L was already shed on 2027-03-08, at n:9"
  expect verdict_after_first_week("date 2027-03-08\ncut: L\nshed: L")
    == "n:10: L was already cut on 2027-03-08, at n:9"
  expect verdict_after_first_week("date 2027-03-15\nshed: L\ndate 2027-03-08\ncut: L")
    == "n:9: L was already cut on 2027-03-08, at n:11"
  expect verdict_after_first_week("date 2027-03-15\nshed: L\ndate 2027-03-08\ncut: S")
    == "n:9: L went with S, which was cut on 2027-03-08, at n:11"
}

test "a lost organ can't be listed, even as another kind or at another joint" {
  listing = each("main 1: stem S", "main 1: bud S", "main 2: stem S")
  day = each("08", "15")
  expect verdict_after_first_week("date 2027-03-08\ncut: S\ndate 2027-03-{day}\n{listing}")
    == "n:11: S can't be listed for 2027-03-{day}: it was cut on 2027-03-08, at n:9"
}

test "nothing can be listed on a lost organ, however far up" {
  (listing, name) = each(("T 1: leaf L", "L"), ("T 2: bud B", "B"), ("L 1: bud B", "B"))
  day = each("08", "15")
  expect verdict_after_first_week("date 2027-03-{day}\n{listing}\ndate 2027-03-08\nshed: S")
    == "n:9: {name} can't be listed for 2027-03-{day}: it's on S, which was shed on 2027-03-08, at n:11"
}

test "a stem that's known from what's on it can't be first listed as it's lost" {
  expect verdict_after_first_week("U 1: leaf M\ndate 2027-03-08\nmain 2: stem U\ncut: U")
    == "n:10: U can't be listed for 2027-03-08: it was cut on 2027-03-08, at n:11"
}

test "any one more loss line is accepted, needs a `soil:` line, or is named in the refusal" (
  seed: u32,
  organ_count: UpTo12,
) {
  made_up = model.make_up(seed, organ_count, is_short: true)
  notes = made_up.notes(seed)
  added = "n:{notes.lines().size + 2}"
  for at in 0..organ_count {
    for date in 0..date_count {
      longer = "{notes}{made_up.heading(date)}\ncut: o{at}"
      if made_up.can_lose(at, date) {
        var pruned = copy made_up
        pruned.organs[at].loss_line = (date, "cut")
        expect_soil_lines_checked(pruned, longer)
      } else {
        refusal = verdict(longer)
        expect refusal.starts_with("{added}: ") or refusal.ends_with(", at {added}")
      }
    }
  }
}
