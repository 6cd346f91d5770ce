// What the command shows with --from and --until. sheet.tests and census.tests compare a range
// with the whole season, and period.tests has the reading of the options.
import server/scenarios { CommandResult, read_file, run_command, write_file }
import ./command { pea, refusal, week_1, week_2, with_tool }
import ./helpers { between, plant_from }
import ./model { Day, UpTo12 }
import ./sheet
import ./viewer

const tomato = """
  plant Tomato
  leaves alternate
  date 2027-04-01
  soil: stem main
  main 1: leaf L1, stem S
  main 2: leaf L2, bud F
  S 1: leaf SL
  date 2027-04-08 changes
  shed: L1
  main 3: leaf L3
  date 2027-04-11 partial
  main 2: flower F
  date 2027-04-15 changes
  cut: S
  main 4: leaf L4

  """

test "a range's first date is marked by the date before it" with scenarios {
  with_tool(() => {
    stdout = """
      date,plant,organ,kind,stem,joint,order,state,new
      2027-03-08,Pea,A,stem,main,1,1,seen,yes
      2027-03-08,Pea,B,bud,main,2,,seen,yes
      2027-03-08,Pea,L1,leaf,main,1,,shed,no
      2027-03-08,Pea,L2,leaf,main,2,,seen,yes
      2027-03-08,Pea,L3,leaf,A,1,,seen,yes
      2027-03-08,Pea,main,stem,,,0,seen,no
      2027-03-15,Pea,A,stem,main,1,1,seen,no
      2027-03-15,Pea,B,flower,main,2,,seen,yes
      2027-03-15,Pea,L2,leaf,main,2,,seen,no
      2027-03-15,Pea,L3,leaf,A,1,,seen,no
      2027-03-15,Pea,L4,leaf,main,3,,seen,yes
      2027-03-15,Pea,main,stem,,,0,seen,no

      """

    expect run_command("--table --from 2027-03-08 --until 2027-03-15", input: pea)
      == CommandResult { stdout }
  })
}

test "--until needn't be one of the notes' dates" with scenarios {
  with_tool(() => {
    stdout = """
      date,plant,organ,kind,stem,joint,order,state,new
      2027-03-01,Pea,A,bud,main,1,,seen,no
      2027-03-01,Pea,L1,leaf,main,1,,seen,no
      2027-03-01,Pea,main,stem,,,0,seen,no
      2027-03-08,Pea,A,stem,main,1,1,seen,yes
      2027-03-08,Pea,B,bud,main,2,,seen,yes
      2027-03-08,Pea,L1,leaf,main,1,,shed,no
      2027-03-08,Pea,L2,leaf,main,2,,seen,yes
      2027-03-08,Pea,L3,leaf,A,1,,seen,yes
      2027-03-08,Pea,main,stem,,,0,seen,no

      """

    expect run_command("--table --until 2027-03-10", input: pea) == CommandResult { stdout }
  })
}

test "a plant with no date in the range has no rows" with scenarios {
  with_tool(() => {
    write_file("pea.txt", pea)
    write_file("tomato.txt", tomato)
    stdout = """
      date,plant,organ,kind,stem,joint,order,state,new
      2027-04-15,Tomato,F,flower,main,2,,seen,no
      2027-04-15,Tomato,L2,leaf,main,2,,seen,no
      2027-04-15,Tomato,L3,leaf,main,3,,seen,no
      2027-04-15,Tomato,L4,leaf,main,4,,seen,yes
      2027-04-15,Tomato,S,stem,main,1,1,cut,no
      2027-04-15,Tomato,SL,leaf,S,1,,cut,no
      2027-04-15,Tomato,main,stem,,,0,seen,no

      """

    expect run_command("pea.txt tomato.txt --table --from 2027-04-12") == CommandResult { stdout }
  })
}

test "a range may be one short date" with scenarios {
  with_tool(() => {
    stdout = """
      date,plant,organ,kind,stem,joint,order,state,new
      2027-04-11,Tomato,F,flower,main,2,,seen,yes
      2027-04-11,Tomato,L2,leaf,main,2,,unobserved,no
      2027-04-11,Tomato,L3,leaf,main,3,,unobserved,no
      2027-04-11,Tomato,S,stem,main,1,1,unobserved,no
      2027-04-11,Tomato,SL,leaf,S,1,,unobserved,no
      2027-04-11,Tomato,main,stem,,,0,unobserved,no

      """

    expect run_command("--from 2027-04-11 --until 2027-04-11 --table", input: tomato)
      == CommandResult { stdout }
  })
}

test "the last --from counts, and a later cut doesn't change what was shed" with scenarios {
  with_tool(() => {
    input = """
      plant Pea
      leaves alternate
      date 2027-03-01
      soil: stem main
      main 1: stem S
      S 1: leaf L1
      S 2: leaf L2
      date 2027-03-08
      soil: stem main
      main 1: stem S
      S 2: leaf L2
      date 2027-03-15 changes
      cut: S

      """

    stdout = """
      date,plant,organ,kind,stem,joint,order,state,new
      2027-03-08,Pea,L1,leaf,S,1,,shed,no
      2027-03-08,Pea,L2,leaf,S,2,,seen,no
      2027-03-08,Pea,S,stem,main,1,1,seen,no
      2027-03-08,Pea,main,stem,,,0,seen,no
      2027-03-15,Pea,L2,leaf,S,2,,cut,no
      2027-03-15,Pea,S,stem,main,1,1,cut,no
      2027-03-15,Pea,main,stem,,,0,seen,no

      """

    expect run_command("--table --from 2027-03-15 --from 2027-03-08", input: input)
      == CommandResult { stdout }
  })
}

test "a wrong or empty range is refused, and nothing is printed or saved" with scenarios {
  with_tool(() => {
    no_date = "expected a date in the calendar, such as 2027-03-01, after"
    cases: List<(Text, CommandResult)> = [
      ("--from 2027-03-09 --until 2027-03-14", refusal(1, "no plant has a date in the range")),
      ("--from 2027-03-23", refusal(1, "no plant has a date in the range")),
      ("--until 2027-02-28", refusal(1, "no plant has a date in the range")),
      (
        "--from 2027-03-15 --until 2027-03-08",
        refusal(2, "--from 2027-03-15 is later than --until 2027-03-08"),
      ),
      ("--until 2027-02-30", refusal(2, "{no_date} --until")),
      ("--from March --until April", refusal(2, "{no_date} --from and --until")),
    ]

    write_file("earlier", "<svg>kept</svg>")
    for (range, expected) in cases {
      for output in ["", " --table", " -o new", " --table -o earlier"] {
        expect run_command("{range}{output}", input: pea) == expected
      }
    }

    expect read_file("new") is none and read_file("earlier") == "<svg>kept</svg>"
    expect run_command("--from 2027-03-01", input: "# nothing yet")
      == refusal(1, "no plant has a date in the range")
  })
}

test "a mistake is refused even if it's outside the range" with scenarios {
  with_tool(() => {
    expect run_command("--until 2027-03-01", input: "{week_1}{week_2}main 2: leaf L1")
      == refusal(1, "stdin:11: L1 is already listed for 2027-03-08, at stdin:10")
  })
}

test "a plant with no date in the range leaves no trace in the picture" with scenarios {
  with_tool(() => {
    shoots = List.filled_by(20, at => "main 1: stem S{at}\n").join("")
    bushy = "plant Z\nleaves paired\ndate 2027-02-01\nsoil: stem main\n{shoots}"
    expect run_command("--from 2027-03-01", input: "{bushy}{pea}") == run_command("", input: pea)
  })
}

test "--until saves just the panels and the numbered lines up to then" with scenarios {
  with_tool(() => {
    write_file("pea.txt", pea)
    expect run_command("pea.txt --until 2027-03-08 -o early.svg") == CommandResult {}
    svg = read_file("early.svg") else panic("it's saved")
    expect viewer.panels_of(svg).map(panel => panel.texts[0]) == ["2027-03-01", "2027-03-08"]
    expect viewer.joint_numbers(svg) == [1.0, 2.0]
  })
}

test "with nothing overlooked, stopping at a date is like notes that end there" (
  seed: u32,
  organ_count: UpTo12,
  last: Day,
) {
  made_up = model.make_up(seed, organ_count)
  plain = between(1, last, plant_from(made_up.complete_notes(none)))
  short = between(1, last, plant_from(made_up.complete_notes(seed)))
  expect sheet.draw([short]) == sheet.draw([plain])
  expect sheet.draw([plain]) == sheet.draw([plant_from(made_up.complete_notes(none, last))])
}
