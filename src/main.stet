import cli
import io
import system
import ./census
import ./history
import ./notes { Mistake, Notes }
import ./overwriting
import ./period { Period }
import ./plant { Plant }
import ./sheet

// Draws each plant in the notes as a row of growth stages, in one SVG picture.
data Options {
  files: List<cli.File>,  // the notes, which are read from standard input if there's no file
  out: cli.File?,         // save the picture or the table in this file, and print nothing
  as_table: Bool,         // write each organ on each date as CSV, in place of the picture
  from: Text?,            // show no date before this one, which is written as 2027-03-01
  until: Text?,           // show no date after this one
}

Options is cli.Cli {
  files as "FILE",
  out as "-o --out OUT",
  as_table as "--table",
  from as "--from DATE",
  until as "--until DATE"
}

// No file is changed unless --out has passed its check.
claim never uses files except [files.read, io.save_or_print]
claim before io.save_or_print(_, _) { last check_out returned _ }

fn check_out(options: Options) {
  out = options.out else return
  overwriting.check(out.path(), options.files.map(file => file.path()))
}

fn read_plants(files: [cli.File]) -> List<Plant> {
  var all = Notes {}
  if files.is_empty() { all.read("stdin", notes.decode("stdin", io.read_stdin())) }
  for file in files {
    name = "{file.text()}"
    all.read(name, notes.decode(name, io.reader(file.path()).read_all()))
  }

  all.records.values().map(record => history.combine(record))
}

// Every plant has a date, so without a range none is left out.
fn why_nothing_is_shown(range: Period) -> Text {
  if range.is_unlimited() { "the notes have no plants" } else { "no plant has a date in the range" }
}

fn report(exit_code: u8, message: Str) -> u8 {
  io.report(exit_code, "schematics: {system.unquoted_line(message)}")
}

fn main() -> u8 {
  options = cli.read<Options>("schematics") catch e { return cli.report(e) }
  range = period.parse(options.from, options.until) catch e { return report(2, e.message) }

  // This comes first, as the notes may only seem wrong because --out took one of their files.
  check_out(options) catch e { return report(2, "{e}") }
  all = read_plants(options.files) catch e {
    return match e {
      Mistake(mistake) => report(1, "{mistake.source}: {mistake.message}")
      io.Error(error) => report(2, "{error}")
    }
  }

  var plants = List<Plant>()
  for each in take all {
    if each.during(range) is some(shown) { plants.push(shown) }
  }

  if plants.is_empty() { return report(1, why_nothing_is_shown(range)) }
  (noun, output) = if options.as_table {
    ("table", census.write(plants))
  } else {
    ("picture", sheet.draw(plants))
  }

  // Reading and drawing can take long enough for a file to be saved under that name meanwhile.
  check_out(options) catch e { return report(2, "{e}") }
  io.save_or_print(options.out?.path(), add => add(output)) catch e {
    return report(3, "the {noun} couldn't be written: {e}")
  }

  0
}
