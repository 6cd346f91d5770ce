import server/scenarios { CommandResult, run_command, write_file }
import ./command { refusal, with_tool }
import ./helpers { plant_from }
import ./model { Model, UpTo12 }

// What follows begins on line 7.
const two_leaves = """
  plant Pea
  leaves alternate
  date 2027-03-01
  soil: stem main
  main 1: leaf L1
  main 2: leaf L2

  """

fn no_soil_line(source: Str, date: Str, organ: Str) -> CommandResult {
  refusal(
    1,
    "{source}: {date} has no `soil:` line, and would shed {organ}: "
      + "write `changes` or `partial` after the date, or add `soil: stem main` to a full list",
  )
}

test "a date that's missing the word `changes` is refused" with scenarios {
  with_tool(() => {
    write_file("n.txt", "{two_leaves}date 2027-03-08\nmain 3: leaf L3\n")
    expect run_command("--table n.txt") == no_soil_line("n.txt:7", "2027-03-08", "L1")
  })
}

test "a plain date with just a leaf's loss line is refused, even outside the range" with scenarios {
  with_tool(() => {
    later = "date 2027-03-08 changes\nmain 3: leaf L3\ndate 2027-03-15\nshed: L1\n"
    write_file("n.txt", "{two_leaves}{later}")
    expect run_command("n.txt --until 2027-03-01") == no_soil_line("n.txt:9", "2027-03-15", "main")
  })
}

test "the earliest date that needs a `soil:` line is refused where it's first headed"
    with scenarios {
  with_tool(() => {
    write_file("a", "{two_leaves}date 2027-03-15\nmain 3: leaf L3\ndate 2027-03-08\n")
    write_file("b", "plant Pea\ndate 2027-03-08\nmain 2: leaf L2\n")
    write_file("c", "plant Pea\ndate 2027-03-08\nsoil: stem main\n")
    expect run_command("a").exit_code == 0
    expect run_command("a b") == no_soil_line("a:9", "2027-03-08", "L1")
    expect run_command("a b c") == no_soil_line("a:7", "2027-03-15", "L2")
  })
}

test "a plant's other mistakes come ahead of a missing `soil:` line" with scenarios {
  with_tool(() => {
    later = "date 2027-03-08\nmain 3: leaf L3\ndate 2027-03-15 partial\nmain 4: leaf L1\n"
    write_file("n.txt", "{two_leaves}{later}")
    expect run_command("n.txt") == refusal(1, "n.txt:10: L1 can't move: it's on main 1 at n.txt:5")
  })
}

test "plain dates with no `soil:` line are accepted if they shed nothing unasked" with scenarios {
  with_tool(() => {
    later = """
      date 2027-03-08
      main 1: leaf L1
      date 2027-03-15
      main 2: leaf L2
      shed: L1
      date 2027-03-22
      cut: main

      """

    stdout = """
      date,plant,organ,kind,stem,joint,order,state,new
      2027-03-01,Pea,L1,leaf,main,1,,seen,no
      2027-03-01,Pea,L2,leaf,main,2,,seen,no
      2027-03-01,Pea,main,stem,,,0,seen,no
      2027-03-08,Pea,L1,leaf,main,1,,seen,no
      2027-03-08,Pea,L2,leaf,main,2,,unobserved,no
      2027-03-08,Pea,main,stem,,,0,unobserved,no
      2027-03-15,Pea,L1,leaf,main,1,,shed,no
      2027-03-15,Pea,L2,leaf,main,2,,seen,no
      2027-03-15,Pea,main,stem,,,0,unobserved,no
      2027-03-22,Pea,L2,leaf,main,2,,cut,no
      2027-03-22,Pea,main,stem,,,0,cut,no

      """

    expect run_command("--table", input: "{two_leaves}{later}") == CommandResult { stdout }
  })
}

// Expects the notes to be refused at the date that needs a `soil:` line, or else accepted.
pub fn expect_soil_lines_checked(made_up: Model, notes: Str) {
  _ = plant_from(notes) catch e {
    expect e.message.contains("has no `soil:` line")
    expect made_up.date_needing_soil().map(date => made_up.heading(date))
      == notes.lines()[e.source.line - 1]
    return
  }

  expect made_up.date_needing_soil() is none
}

test "notes are refused at each date that needs a `soil:` line, until none does" (
  seed: u32,
  organ_count: UpTo12,
  is_short: Bool,
) {
  var made_up = model.draft(seed, organ_count, is_short)
  loop {
    expect_soil_lines_checked(made_up, made_up.notes(seed))
    date = made_up.date_needing_soil() else break
    made_up.organs[0].listed[date] = true
  }
}
