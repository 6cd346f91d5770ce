// Keeps --out from destroying anything that this program couldn't write again.
import file_details
import io
import ./census
import ./notes

pub type Refusal = has_notes | not_output | unreadable(io.Error)

pub Refusal is Shown {
  fn text(self) -> Text {
    match self {
      :has_notes => "--out names one of the notes' files"
      :not_output => "--out names a file that isn't a picture or a table"
      :unreadable(error) => "--out names a file that can't be read: {error}"
    }
  }
}

const stream_names: List<Text> = [
  "/dev/stdout",
  "/dev/stderr",
  "/dev/fd/1",
  "/dev/fd/2",
  "/proc/self/fd/1",
  "/proc/self/fd/2",
]

// Fails unless it's safe to write to `out`.
pub fn check(out: Path, inputs: [Path]) {
  for input in inputs {
    if io.is_same_file(input, out) { fail Refusal.has_notes }
  }

  check_contents(out) catch io.Error(error) { fail Refusal.unreadable(error) }
}

fn check_contents(out: Path) {
  stat = io.stat(out) else return

  // A pipe or a device isn't read, as it holds nothing to lose.
  if stat.kind is not :file or stat.size == 0 { return }

  // The file that a stream goes to is only added to, which would spoil notes but not a log.
  if is_standard_stream(out) {
    if notes.names_a_plant(io.read(out).utf8_lossy()) { fail Refusal.has_notes }
  } else if not begins_as_output(out) {
    fail Refusal.not_output
  }
}

// This goes by the name, since the same file would be replaced under any other.
fn is_standard_stream(out: Path) -> Bool {
  if stream_names.has(out.display()) { return true }
  io.stat_no_follow(out)?.kind == :link
    and stream_names.has(file_details.link_target(out).utf8_lossy())
}

fn begins_as_output(file: Path) -> Bool {
  var reader = io.reader(file)
  _ = reader.fill(census.header.size)
  reader.buffered().starts_with("<svg") or reader.buffered().starts_with(census.header)
}
