// Helps a test to run the real main, on a simulated machine.
import server/scenarios { CommandResult }
import ./main

pub const week_1 = "plant A\nleaves alternate\ndate 2027-03-01\nsoil: stem main\nmain 1: bud B1\n"
pub const week_2 = "plant A\ndate 2027-03-08\nsoil: stem main\nmain 1: stem B1\nB1 1: leaf L1\n"

pub const pea = """
  plant Pea
  leaves alternate
  date 2027-03-01
  soil: stem main
  main 1: leaf L1, bud A
  date 2027-03-08
  soil: stem main
  main 1: stem A
  main 2: leaf L2, bud B
  A 1: leaf L3
  date 2027-03-15
  soil: stem main
  main 1: stem A
  main 2: leaf L2, flower B
  main 3: leaf L4
  A 1: leaf L3
  date 2027-03-22
  soil: stem main
  main 1: stem A
  main 2: leaf L2
  main 3: leaf L4
  main 4: leaf L5
  A 1: leaf L3

  """

pub const header_line = "date,plant,organ,kind,stem,joint,order,state,new\n"

// The machine starts with those two weeks' notes, in the files week1 and week2.
pub fn with_tool(scene: fn()) {
  scenarios.run(main.main, autostart: false, files: [("week1", week_1), ("week2", week_2)], scene)
}

pub fn refusal(exit_code: u8, message: Str) -> CommandResult {
  CommandResult { exit_code, stderr: "schematics: {message}\n" }
}
