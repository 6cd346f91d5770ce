// What --out saves, and which files it may replace. test/run.sh tries it on pipes and streams.
import server/scenarios { CommandResult, read_file, read_file_bytes, run_command, write_file }
import ./command { header_line, refusal, week_1, week_2, with_tool }
import ./helpers { utf16 }
import ./model
import ./notes { accented_notes, retyped }

const not_replaced = "--out names a file that isn't a picture or a table"

test "--out saves what would have been printed, and any output replaces any other" with scenarios {
  with_tool(() => {
    first = each("week1", "--table week1 week2")
    second = each("week1 week2", "--table week1")
    for command in [first, second] {
      expect run_command("{command} -o saved") == CommandResult {}
      expect read_file("saved") == run_command(command).stdout
    }
  })
}

test "output that can't be saved exits with 3" with scenarios {
  with_tool(() => {
    (command, noun) = each(("week1", "picture"), ("--table week1", "table"))
    lost = run_command("{command} -o nowhere/saved")
    expect lost.exit_code == 3 and lost.stderr.contains("the {noun} couldn't be written")
  })
}

// Ways to run the command, none of which changes whether a file is replaced.
data Attempt { as_table: Bool = false, is_piped_in: Bool = false, is_named_svg: Bool = true }

// Tries to save a picture or a table over a file that holds these bytes.
fn expect_replaced_only_if_output(earlier: [u8], attempt: Attempt) {
  name = if attempt.is_named_svg { "a.svg" } else { "a" }
  option = if attempt.as_table { "--table" } else { "" }
  command = if attempt.is_piped_in { "{option}" } else { "{option} week1" }
  write_file(name, earlier)
  result = run_command("{command} -o {name}", input: week_1)
  if earlier.is_empty() or earlier.starts_with("<svg") or earlier.starts_with(header_line) {
    expect result == CommandResult {}
    expect read_file(name) == run_command(command, input: week_1).stdout
  } else {
    expect result == refusal(2, not_replaced)
    expect read_file_bytes(name) == copy earlier
  }
}

type Opening = anything | picture | header

test "a file is replaced exactly if it's empty, or begins as a picture or a table does" (
  opening: Opening,
  rest: List<u8>,
  above_notes: Text,
  seed: u32,
  attempt: Attempt,
) with scenarios {
  with_tool(() => {
    start = ["", "<svg", header_line][Int(opening)]
    expect_replaced_only_if_output(concat([start, rest]), attempt)
    expect_replaced_only_if_output(concat([rest, start]), attempt)

    good_notes = model.make_up(seed, 3).notes(seed)
    expect_replaced_only_if_output(concat([above_notes, "\n", good_notes, rest]), attempt)
  })
}

test "a file that only nearly begins as a picture or a table does is kept" with scenarios {
  with_tool(() => {
    for start in ["<svg", header_line] {
      for size in [0, 1, start.size - 1, start.size] {
        for next in ["", "\r\n", ",remarks\n"] {
          expect_replaced_only_if_output("{start[..size]}{next}", Attempt { as_table: true })
        }
      }
    }
  })
}

// This is what a shell makes of `-o week*`, when the output's name has been forgotten.
test "notes that only --out names are kept, even with no `plant` line that can be read"
    with scenarios {
  with_tool(() => {
    kept = each(
      concat([week_1]),
      concat([[0xff, 0xfe], utf16(week_1)]),
      concat(["plant", [0xa0], "A\nleaves alternate\n"]),
      concat(["Plant Pea\nleaves alternate\n"]),
      concat(["date 2027-03-08 changes\nmain 3: leaf L3\n"]),
    )

    write_file("week0", kept)
    expect run_command("-o week0 week1 week2{each("", " --table")}") == refusal(2, not_replaced)
    expect read_file_bytes("week0") == kept
  })
}

// As in `tee week0 | schematics -o week0`.
test "notes that are saved under --out's name during the run are kept" with scenarios {
  with_tool(() => {
    running = scenarios.start_command("-o week0")
    running.type_text(week_1)
    expect running.wait_for_exit(1s) is none

    write_file("week0", week_1)
    running.close_input()
    expect running.wait_for_exit(1s) == 2
    expect read_file("week0") == week_1
  })
}

test "a file that the run reads is kept, by any name, and even if it's empty" with scenarios {
  with_tool(() => {
    write_file("week3", "")
    expect run_command("week1 week2 week3 -o {each("./week2", "week3")}")
      == refusal(2, "--out names one of the notes' files")
    expect read_file("week2") == week_2 and read_file("week3") == ""
  })
}

test "notes behind a stream are known by their `plant` line, however it was typed" (seed: u32) {
  expect has_plant_line(retyped(accented_notes(seed), seed))
}

test "a file that can't be read is kept" with scenarios {
  with_tool(() => {
    scenarios.main_host().edit_disk(disk => { disk.denied = ["week2"] })
    expect run_command("-o week2", input: week_1)
      == refusal(2, "--out names a file that can't be read: \"week2\": access is denied")
  })
}

test "a refused --out comes ahead of a mistake in the notes" with scenarios {
  with_tool(() => {
    write_file("bad.txt", "date 2027-03-01\n")
    write_file("empty.txt", "")
    expect run_command("bad.txt empty.txt -o empty.txt")
      == refusal(2, "--out names one of the notes' files")
  })
}

test "bad notes leave an earlier picture alone" with scenarios {
  with_tool(() => {
    write_file("a.svg", "<svg>earlier</svg>")
    expect run_command("week1 week1 -o a.svg")
      == refusal(1, "week1:4: main is already listed for 2027-03-01, at week1:4")
    expect read_file("a.svg") == "<svg>earlier</svg>"
  })
}

test "whatever fails, the saved picture is the old one or the new one" with scenarios {
  with_tool(() => {
    write_file("a.svg", "<svg>earlier</svg>")
    scenarios.check_all_or_nothing("week1 week2 -o a.svg")
  })
}
