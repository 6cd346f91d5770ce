// These tests run the real main on a simulated machine.
import server/scenarios { CommandResult, check_all_or_nothing, read_file, run_command, write_file }
import ./model

const week_1 = "plant A\nleaves alternate\ndate 2027-03-01\nsoil: stem main\nmain 1: bud B1\n"
const week_2 = "plant A\ndate 2027-03-08\nsoil: stem main\nmain 1: stem B1\nB1 1: leaf L1\n"

fn with_tool(scene: fn()) {
  scenarios.run(main, autostart: false, files: [("week1", week_1), ("week2", week_2)], scene)
}

fn refusal(exit_code: u8, message: Str) -> CommandResult {
  CommandResult { exit_code, stderr: "schematics: {message}\n" }
}

test "notes come from files or from standard input" with scenarios {
  with_tool(() => {
    from_files = run_command("week1 week2")
    expect from_files.exit_code == 0
    expect run_command("", input: "{week_1}{week_2}") == from_files
  })
}

test "plants are drawn in the order of the notes, each under its own heading" with scenarios {
  with_tool(() => {
    other = "plant Z\nleaves paired\ndate 2027-04-01\nsoil: stem main\n"
    svg = run_command("", input: "{other}{week_1}").stdout
    texts = svg.split('>').map(piece => piece.cut('<').0.trim())
    expect texts.filter(
      text => text is "A" | "Z" or text.ends_with(" leaves") or text.starts_with("2027")
    ) == ["Z", "paired leaves", "2027-04-01", "A", "alternate leaves", "2027-03-01"]
  })
}

test "bad notes exit with 1, and a file that can't be read with 2" with scenarios {
  with_tool(() => {
    expect run_command("", input: "# nothing yet") == refusal(1, "the notes have no plants")
    expect run_command("", input: "\nplant") == refusal(1, "stdin:2: the plant needs a name")
    expect run_command("", input: concat(["plant A\n", [0xff]]))
      == refusal(1, "stdin:2: this isn't UTF-8")
    expect run_command("", input: concat(["plant é\r\r# ", [0x8e], "\r\r"]))
      == refusal(1, "stdin:3: this isn't UTF-8")
    expect run_command("week1 week3") == refusal(2, "\"week3\": no such file or folder")
  })
}

test "--out saves what would have been printed" with scenarios {
  with_tool(() => {
    expect run_command("week1 -o a.svg") == CommandResult {}
    expect read_file("a.svg") == run_command("week1").stdout
    expect run_command("week1 -o nowhere/a.svg").exit_code == 3
  })
}

test "--table prints CSV in place of the picture, or saves it" with scenarios {
  with_tool(() => {
    printed = run_command("--table week1")
    expect printed == CommandResult {
      stdout: """
        date,plant,organ,kind,stem,joint,order,state,new
        2027-03-01,A,B1,bud,main,1,,seen,no
        2027-03-01,A,main,stem,,,0,seen,no

        """,
    }

    expect run_command("--table week1 week2 -o a.csv") == CommandResult {}
    expect run_command("--table week1 -o a.csv") == CommandResult {}
    expect read_file("a.csv") == printed.stdout
    expect run_command("--table week1 -o week2")
      == refusal(2, "--out names one of the notes' files")

    lost = run_command("--table week1 -o nowhere/a.csv")
    expect lost.exit_code == 3 and lost.stderr.contains("the table couldn't be written")
  })
}

test "the notes are never overwritten, and bad notes leave an earlier picture alone"
    with scenarios {
  with_tool(() => {
    expect run_command("week1 week2 -o ./week2")
      == refusal(2, "--out names one of the notes' files")
    expect read_file("week2") == week_2

    write_file("a.svg", "earlier")
    expect run_command("week1 week1 -o a.svg")
      == refusal(1, "week1:4: main is already listed for 2027-03-01, at week1:4")
    expect read_file("a.svg") == "earlier"
  })
}

// This is what a shell makes of `-o week*`, when the picture's name has been forgotten.
test "notes that only --out names aren't overwritten" with scenarios {
  with_tool(() => {
    write_file("week0", week_1)
    result = run_command("-o week0 week1 week2")
    expect read_file("week0") == week_1
    expect result == refusal(2, "--out names one of the notes' files")
  })
}

test "no notes are overwritten, whatever they're called, and even if they have mistakes" (
  seed: u32,
  above: Text,
  below: List<u8>,
  is_piped_in: Bool,
  is_named_svg: Bool,
) with scenarios {
  with_tool(() => {
    good = model.make_up(seed, 3).notes(seed)
    name = if is_named_svg { "a.svg" } else { "a" }
    kept = concat([above, "\n", good, below])
    write_file(name, kept)
    result = run_command(if is_piped_in { "-o {name}" } else { "week1 -o {name}" }, input: good)
    expect scenarios.read_file_bytes(name) == kept
    expect result == refusal(2, "--out names one of the notes' files")
  })
}

test "an earlier picture is replaced" with scenarios {
  with_tool(() => {
    expect run_command("week1 -o a.svg") == CommandResult {}
    expect run_command("week1 week2 -o a.svg") == CommandResult {}
    expect read_file("a.svg") == run_command("week1 week2").stdout
  })
}

test "whatever fails, the saved picture is the old one or the new one" with scenarios {
  with_tool(() => {
    write_file("a.svg", "earlier")
    check_all_or_nothing("week1 week2 -o a.svg")
  })
}
