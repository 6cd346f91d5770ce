// Keeps --out from destroying anything that this program couldn't write again.
import file_details
import io
import ./census
import ./lines

pub type Refusal =
  | is_input         // the run reads that file
  | stream_to_notes  // it's a standard stream, which goes to a file of notes
  | not_output
  | unreadable(io.Error)

pub Refusal is Shown {
  fn text(self) -> Text {
    match self {
      :is_input | :stream_to_notes => "--out names one of the notes' files"
      :not_output => "--out names a file that isn't a picture or a table"
      :unreadable(error) => "--out names a file that can't be read: {error}"
    }
  }
}

const stream_names: List<Text> = [
  "/dev/stdout",
  "/dev/stderr",
  "/dev/fd/1",
  "/dev/fd/2",
  "/proc/self/fd/1",
  "/proc/self/fd/2",
]

// Fails unless it's safe to write to `out`.
pub fn check(out: Path, inputs: [Path]) {
  for input in inputs {
    if io.is_same_file(input, out) { fail Refusal.is_input }
  }

  check_contents(out) catch io.Error(error) { fail Refusal.unreadable(error) }
}

fn check_contents(out: Path) {
  stat = io.stat(out) else return

  // A pipe or a device isn't read, as it holds nothing to lose.
  if stat.kind is not :file or stat.size == 0 { return }

  // The file that a stream goes to is only added to, which would spoil notes but not a log.
  if is_standard_stream(out) {
    if has_plant_line(io.read(out).utf8_lossy()) { fail Refusal.stream_to_notes }
  } else if not begins_as_output(out) {
    fail Refusal.not_output
  }
}

// This goes by the name, since the same file would be replaced under any other.
fn is_standard_stream(out: Path) -> Bool {
  if stream_names.has(out.display()) { return true }
  io.stat_no_follow(out)?.kind == :link
    and stream_names.has(file_details.link_target(out).utf8_lossy())
}

// Tells notes from a log, even if they have mistakes. Only the file behind a standard stream needs
// this, as any other is judged by its first bytes.
fn has_plant_line(text: Str) -> Bool {
  lines.as_seen(text).any(line => line.words().first() == "plant")
}

fn begins_as_output(file: Path) -> Bool {
  var reader = io.reader(file)
  _ = reader.fill(census.header.size)
  reader.buffered().starts_with("<svg") or reader.buffered().starts_with(census.header)
}
