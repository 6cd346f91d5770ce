// What the command shows of a seed that hasn't come up, which is a plant with only empty dates.
import server/scenarios { CommandResult, read_file, run_command, write_file }
import ./command { header_line, pea, with_tool }
import ./model
import ./notes
import ./viewer

const unsprouted = "plant B\nleaves alternate\ndate 2027-03-01\ndate 2027-03-08\n"

const late = """
  plant A
  leaves alternate
  date 2027-03-01
  date 2027-03-08
  soil: stem main
  main 1: leaf L1

  """

test "a seed that hasn't come up has a row of bare soil, in its turn" with scenarios {
  with_tool(() => {
    write_file("tray.txt", "{unsprouted}{late}")
    expect run_command("tray.txt -o tray.svg") == CommandResult {}
    svg = read_file("tray.svg") else panic("it's saved")
    (above_a, some(_)) = svg.cut_text(">A <tspan") else panic("A has a row")
    expect above_a.contains(">B <tspan")
    expect viewer.panels_of(above_a).map(panel => panel.texts.join(" "))
      == ["2027-03-01 no side branches", "2027-03-08 no side branches"]
    expect viewer.panels_of(svg).map(panel => panel.organs.size) == [0, 0, 0, 2]
  })
}

test "a seed that hasn't come up has no rows in the table" with scenarios {
  with_tool(() => {
    rows = "2027-03-08,A,L1,leaf,main,1,,seen,yes\n2027-03-08,A,main,stem,,,0,seen,yes\n"
    expect run_command("--table", input: "{unsprouted}{late}")
      == CommandResult { stdout: "{header_line}{rows}" }
    expect run_command("--table", input: unsprouted) == CommandResult { stdout: header_line }
  })
}

test "a range that only has a seed's date gives a table with no rows" with scenarios {
  with_tool(() => {
    sprouted = "plant Pea\nleaves alternate\ndate 2027-03-01\nsoil: stem main\n"
    seed = "plant B\nleaves paired\ndate 2027-03-01\ndate 2027-03-04 partial\n"
    expect run_command("--table --from 2027-03-04", input: "{sprouted}{seed}")
      == CommandResult { stdout: header_line }
  })
}

type FewVisits = List<notes.Visit> where it.size <= 3

test "on any dates and in any range, a seed is shown as a late plant is before it comes up" (
  visits: FewVisits,
  days: (model.Day, model.Day),
  is_alone: Bool,
  as_table: Bool,
) with scenarios {
  with_tool(() => {
    var seed = "plant B\nleaves paired\ndate 2027-03-02\n"
    for at, visit in visits {
      seed.add("date 2027-03-0{at + 3} {if visit is :plain { "" } else { visit.name }}\n")
    }

    (first, last) = (min(days.0, days.1), max(days.0, days.1))
    range = "--from 2027-03-0{first} --until 2027-03-0{last}"
    command = if as_table { "{range} --table" } else { range }
    others = if is_alone { "" } else { pea }
    expect run_command(command, input: "{seed}{others}")
      == run_command(command, input: "{seed}date 2027-04-01\nsoil: stem main\n{others}")
  })
}
