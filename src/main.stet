import cli
import io
import system
import ./history
import ./notes { Mistake, Notes }
import ./plant { Plant }
import ./sheet

// Draws each plant in the notes as a row of growth stages, in one SVG picture.
data Options {
  files: List<cli.File>,  // the notes, which are read from standard input if there's no file
}

Options is cli.Cli { files as "FILE" }

fn read_plants(files: [cli.File]) -> List<Plant> {
  var all = Notes {}
  if files.is_empty() { all.read("stdin", decode("stdin", io.read_stdin())) }
  for file in files {
    name = "{file.text()}"
    all.read(name, decode(name, io.reader(file.path()).read_all()))
  }

  all.records.values().map(record => history.combine(record))
}

fn decode(file: Str, bytes: [u8]) -> Text {
  bytes.utf8() else {
    index = bytes.split('\n').list().find_where(line => line.utf8() is none)
      else panic("a bad byte is in some line")
    fail Mistake { source: notes.Source { file, line: index + 1 }, message: "this isn't UTF-8" }
  }
}

fn report(exit_code: u8, message: Str) -> u8 {
  io.report(exit_code, "schematics: {system.unquoted_line(message)}")
}

fn main() -> u8 {
  options = cli.read<Options>("schematics") catch e { return cli.report(e) }
  plants = read_plants(options.files) catch e {
    return match e {
      Mistake(mistake) => report(1, "{mistake.source}: {mistake.message}")
      io.Error(error) => report(2, "{error}")
    }
  }

  if plants.is_empty() { return report(1, "the notes have no plants") }
  io.write_stdout(sheet.draw(plants)) catch e { return report(3, "the picture was lost: {e}") }
  0
}
