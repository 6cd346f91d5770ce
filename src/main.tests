// How the command takes its notes, prints its answer and reports a mistake. Other rules have their
// own files, such as overwriting.tests for --out and ranges.tests for --from and --until.
import codec
import sha256
import server/scenarios { CommandResult, run_command, write_file }
import ./command { refusal, week_1, week_2, with_tool }
import ./helpers { utf16 }

test "notes come from files or from standard input" with scenarios {
  with_tool(() => {
    from_files = run_command("week1 week2")
    expect from_files.exit_code == 0
    expect run_command("", input: "{week_1}{week_2}") == from_files
  })
}

test "plants are drawn in the order of the notes, each under its own heading" with scenarios {
  with_tool(() => {
    other = "plant Z\nleaves paired\ndate 2027-04-01\nsoil: stem main\n"
    svg = run_command("", input: "{other}{week_1}").stdout
    texts = svg.split('>').map(piece => piece.cut('<').0.trim())
    expect texts.filter(
      text => text is "A" | "Z" or text.ends_with(" leaves") or text.starts_with("2027")
    ) == ["Z", "paired leaves", "2027-04-01", "A", "alternate leaves", "2027-03-01"]
  })
}

test "bad notes exit with 1, and a file that can't be read with 2" with scenarios {
  with_tool(() => {
    expect run_command("", input: "# nothing yet") == refusal(1, "the notes have no plants")
    expect run_command("", input: "\nplant") == refusal(1, "stdin:2: the plant needs a name")
    expect run_command("", input: concat(["plant A\n", [0xff]]))
      == refusal(1, "stdin:2: this isn't UTF-8")
    expect run_command("", input: concat(["plant é\r\r# ", [0x8e], "\r\r"]))
      == refusal(1, "stdin:3: this isn't UTF-8")
    expect run_command("week1 week3") == refusal(2, "\"week3\": no such file or folder")
  })
}

// The modules' own tests have each kind of mistake.
test "a mistake is refused by its file and line, whichever step finds it" with scenarios {
  with_tool(() => {
    (lines, message) = each(
      ("date 2027-03-01 changes", "n.txt:2: 2027-03-01 is already headed another way, at week1:3"),
      (
        "date 2027-02-01 changes\nmain 1: leaf L1",
        "n.txt:2: 2027-02-01 is the earliest date of A, so it can't be `changes`",
      ),
      ("date 2027-03-08 changes\nshed: b1", "n.txt:3: b1 isn't known before 2027-03-08"),
      (
        "date 2027-03-08 changes\ncut: B1\ndate 2027-03-15 partial\nB1 1: leaf L1",
        "n.txt:5: L1 can't be listed for 2027-03-15: it's on B1, which was cut on 2027-03-08, at n.txt:3",
      ),
      (
        "date 2027-03-01\nT 1: stem S\nS 1: stem T",
        "n.txt:3: S doesn't lead back to the soil, as the stems below it form a loop",
      ),
    )

    write_file("n.txt", "plant A\n{lines}\n")
    expect run_command("week1 n.txt") == refusal(1, message)
  })
}

test "a week that's added as UTF-16 is refused" with scenarios {
  with_tool(() => {
    first = "plant Pea\nleaves alternate\ndate 2027-03-01\nsoil: stem main\nmain 1: leaf Л1\n"
    second = "date 2027-03-08\r\nsoil: stem main\r\nmain 1: leaf Л1\r\n"
    write_file("pea.txt", concat([first, utf16(second)]))
    expect run_command("--table pea.txt") == refusal(1, "pea.txt:6: this isn't UTF-8")
  })
}

test "notes are refused at the first byte that's zero or isn't UTF-8, wherever it is" (
  zero_at: u16,
  other: (u16, Bool)?,
  is_piped_in: Bool,
) with scenarios {
  with_tool(() => {
    var bytes = concat(["# Bench 4\n", week_1, "\n", week_2])
    bytes.insert(zero_at % (bytes.size + 1), 0)
    if other is some((at, is_zero)) {
      bytes.insert(at % (bytes.size + 1), if is_zero { 0 } else { 0xff })
    }

    first = bytes.find_where(byte => byte is 0 | 0xff) else panic("one was put in")
    line = 1 + bytes[..first].count(byte => byte == '\n')
    write_file("n", bytes)
    (command, name) = if is_piped_in { ("", "stdin") } else { ("n", "n") }
    expect run_command(command, input: bytes) == refusal(1, "{name}:{line}: this isn't UTF-8")
  })
}

test "--table prints CSV in place of the picture" with scenarios {
  with_tool(() => {
    expect run_command("--table week1") == CommandResult {
      stdout: """
        date,plant,organ,kind,stem,joint,order,state,new
        2027-03-01,A,B1,bud,main,1,,seen,no
        2027-03-01,A,main,stem,,,0,seen,no

        """,
    }
  })
}

test "a name is the same however it was typed, unless its capitals differ" with scenarios {
  with_tool(() => {
    input = "plant Pea\nleaves alternate\ndate 2027-03-01\nsoil: stem main\n"
      + "main 1: leaf é1\nmain 2: leaf L2\n"
      + "plant  Pea\r\ndate 2027-03-08\r\nsoil:\tstem\u{a0}main\r\n"
      + "main 1: leaf e\u{301}\u{200b}1\r\nmain 2: leaf l2\r\n"

    stdout = """
      date,plant,organ,kind,stem,joint,order,state,new
      2027-03-01,Pea,L2,leaf,main,2,,seen,no
      2027-03-01,Pea,main,stem,,,0,seen,no
      2027-03-01,Pea,é1,leaf,main,1,,seen,no
      2027-03-08,Pea,L2,leaf,main,2,,shed,no
      2027-03-08,Pea,l2,leaf,main,2,,seen,yes
      2027-03-08,Pea,main,stem,,,0,seen,no
      2027-03-08,Pea,é1,leaf,main,1,,seen,no

      """

    expect run_command("--table", input: input) == CommandResult { stdout }
  })
}

test "stems that are first known from what grows on them are new just once" with scenarios {
  with_tool(() => {
    input = """
      plant Pea
      leaves alternate
      date 2027-03-01
      soil: stem main
      main 1: bud A
      date 2027-03-08
      soil: stem main
      B 2: stem C
      date 2027-03-15
      soil: stem main
      main 1: stem A
      A 1: stem B
      B 2: stem C

      """

    stdout = """
      date,plant,organ,kind,stem,joint,order,state,new
      2027-03-01,Pea,A,bud,main,1,,seen,no
      2027-03-01,Pea,main,stem,,,0,seen,no
      2027-03-08,Pea,A,stem,main,1,1,unobserved,yes
      2027-03-08,Pea,B,stem,A,1,2,unobserved,yes
      2027-03-08,Pea,C,stem,B,2,3,seen,yes
      2027-03-08,Pea,main,stem,,,0,seen,no
      2027-03-15,Pea,A,stem,main,1,1,seen,no
      2027-03-15,Pea,B,stem,A,1,2,seen,no
      2027-03-15,Pea,C,stem,B,2,3,seen,no
      2027-03-15,Pea,main,stem,,,0,seen,no

      """

    expect run_command("--table", input: input) == CommandResult { stdout }
  })
}

const pea_notes: [u8] = embed "../examples/pea.txt"
const pea_picture: [u8] = embed "../examples/pea.svg"

test "the pea's picture is the one in examples/, byte for byte" with scenarios {
  with_tool(() => {
    expect run_command("", input: pea_notes) == CommandResult { stdout: pea_picture.utf8_lossy() }
  })
}

const greenhouse: [u8] = embed "../examples/greenhouse.txt"

// Any change to the output changes its digest, so look at the new output before you update one.
test "the greenhouse's picture and table are exact, with no range or one that takes in every date"
    with scenarios {
  with_tool(() => {
    range = each("", " --from 2027-03-01 --until 2027-03-22")
    write_file("notes", greenhouse)
    expect codec.hex(sha256.sha256(run_command("notes{range}").stdout))
      == "af6d1c3a25d8d6675092772e278b0e9a5e0367bb0e5185ec56ad4b7953c13bde"
    expect codec.hex(sha256.sha256(run_command("notes --table{range}").stdout))
      == "9b8f3e799063dae8bf7182d59957e773d2ef52432fa31523ee92fc928842c376"
  })
}
