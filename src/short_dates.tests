// What the command makes of dates that are headed `changes` or `partial`.
import server/scenarios { CommandResult, run_command, write_file }
import ./census
import ./command { with_tool }
import ./helpers { plant_from }
import ./model { UpTo12 }
import ./sheet

test "a list of changes keeps what it leaves off, and a shed line takes a leaf" with scenarios {
  with_tool(() => {
    input = """
      plant P
      leaves alternate
      date 2027-03-01
      soil: stem main
      main 1: leaf L1, bud A
      main 2: leaf L2
      date 2027-03-08 changes
      A 1: leaf L10
      shed: L1
      date 2027-03-15 changes

      """

    stdout = """
      date,plant,organ,kind,stem,joint,order,state,new
      2027-03-01,P,A,bud,main,1,,seen,no
      2027-03-01,P,L1,leaf,main,1,,seen,no
      2027-03-01,P,L2,leaf,main,2,,seen,no
      2027-03-01,P,main,stem,,,0,seen,no
      2027-03-08,P,A,stem,main,1,1,seen,yes
      2027-03-08,P,L1,leaf,main,1,,shed,no
      2027-03-08,P,L10,leaf,A,1,,seen,yes
      2027-03-08,P,L2,leaf,main,2,,seen,no
      2027-03-08,P,main,stem,,,0,seen,no
      2027-03-15,P,A,stem,main,1,1,seen,no
      2027-03-15,P,L10,leaf,A,1,,seen,no
      2027-03-15,P,L2,leaf,main,2,,seen,no
      2027-03-15,P,main,stem,,,0,seen,no

      """

    expect run_command("--table", input: input) == CommandResult { stdout }
  })
}

test "short dates go by the calendar, across files" with scenarios {
  with_tool(() => {
    write_file(
      "late.txt",
      """
        plant P
        date 2027-03-15
        soil: stem main
        main 2: flower F
        date 2027-03-08 changes

        """,
    )

    write_file(
      "early.txt",
      """
        plant P
        leaves alternate
        date 2027-03-01
        soil: stem main
        main 1: leaf L1
        main 2: bud F
        date 2027-03-04 partial
        main 2: flower F

        """,
    )

    stdout = """
      date,plant,organ,kind,stem,joint,order,state,new
      2027-03-01,P,F,bud,main,2,,seen,no
      2027-03-01,P,L1,leaf,main,1,,seen,no
      2027-03-01,P,main,stem,,,0,seen,no
      2027-03-04,P,F,flower,main,2,,seen,yes
      2027-03-04,P,L1,leaf,main,1,,unobserved,no
      2027-03-04,P,main,stem,,,0,unobserved,no
      2027-03-08,P,F,flower,main,2,,seen,no
      2027-03-08,P,L1,leaf,main,1,,seen,no
      2027-03-08,P,main,stem,,,0,seen,no
      2027-03-15,P,F,flower,main,2,,seen,no
      2027-03-15,P,L1,leaf,main,1,,shed,no
      2027-03-15,P,main,stem,,,0,seen,no

      """

    expect run_command("--table late.txt early.txt") == CommandResult { stdout }
  })
}

test "with nothing overlooked, dates of changes give the same picture and table as plain ones" (
  seed: u32,
  organ_count: UpTo12,
) {
  made_up = model.make_up(seed, organ_count)
  plain = plant_from(made_up.complete_notes(none))
  short = plant_from(made_up.complete_notes(seed))
  expect census.write([short]) == census.write([plain])
  expect sheet.draw([short]) == sheet.draw([plain])
}
