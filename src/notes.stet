// Reads the greenhouse's notes, and gathers what they say about each plant. Whether one date's list
// agrees with another's is checked later, once all of the files have been read.
import time { Date }
import ./lines

pub type Kind = stem | leaf | bud | flower
pub type Arrangement = alternate | paired

// How much a date's list covers. A plain date has no word after it, and lists all that was seen.
// Under `changes`, the whole plant was looked at and what differs is listed. Under `partial`, only
// what's listed was looked at. Those two are the short dates.
pub type Visit = plain | changes | partial

pub type Loss = shed | cut

// Joints are numbered from the base of their stem.
pub type Joint = Int where it >= 1

pub data Source { file: Text, line: Int }

Source is Shown {
  fn text(self) -> Text { "{@file}:{@line}" }
}

pub data Mistake { source: Source, message: Text }

// Where an organ grows.
pub type Site = soil | joint(stem: Text, number: Joint)

// One mention of an organ in one date's list.
pub data Sighting { name: Text, kind: Kind, site: Site, date: Date, source: Source }

// One name on a line such as `shed: L1, L2`.
pub data LossLine { name: Text, loss: Loss, date: Date, source: Source }

// The first line to name one of a plant's dates.
pub data Heading { visit: Visit, source: Source }

// All that the notes say about one plant, in the order that it was read.
pub type Record {
  pub readonly name: Text,
  pub readonly source: Source,
  pub readonly arrangement: Arrangement? = none,
  pub readonly headings: Map<Date, Heading> = Map(),
  pub readonly sightings: List<Sighting> = [],
  pub readonly loss_lines: List<LossLine> = [],
}
  claim every sighting in @sightings { @headings.has(sighting.date) }
  claim every line in @loss_lines { @headings.has(line.date) }

// A seed that hasn't come up has dates, but nothing under any of them.
pub fn Record.is_seed(self) -> Bool {
  not @headings.is_empty() and @sightings.is_empty() and @loss_lines.is_empty()
}

pub fn Record.heading_of(self, date: Date) -> Heading {
  @headings.get(date) else panic("a date has a heading")
}

pub data Notes { records: Map<Text, Record> = Map() }

// Returns a file's text, or refuses it at the first byte that's zero or isn't UTF-8. UTF-16 can
// pass for UTF-8 with zero bytes in it, but its names would be garbled.
pub fn decode(file: Str, bytes: [u8]) -> Text {
  if not bytes.has(0) and bytes.utf8() is some(text) { return text }

  var good = 0
  while bytes.decode_char(good) is some((_, size)) and bytes[good] != 0 { good += size }
  line = lines.as_seen(bytes[..good].utf8_lossy()).size
  fail Mistake { source: Source { file, line }, message: "this isn't UTF-8" }
}

// Adds one file's notes. A plant may go on from an earlier file, but each file has to name it.
pub fn Notes.read(edit self, file: Str, text: Str) {
  proved require not text.bytes.has(0)  // `decode` sees to this.

  var plant: Text? = none, date: Date? = none
  for index, line in lines.as_seen(text) {
    invariant if date is some(day) and plant is some(name) and @records.get(name) is some(record) {
      record.headings.has(day)
    }

    if line.is_empty() or line.starts_with("#") { continue }
    source = Source { file, line: index + 1 }
    keyword = line.words().first() else panic("the line isn't blank")
    rest = line.trim_prefix(keyword).trim()

    if keyword == "plant" {
      if rest.is_empty() { fail Mistake { source, message: "the plant needs a name" } }
      _ = @records.get_or_insert(rest, Record { name: rest, source })
      plant = rest
      date = none
      continue
    }

    name = plant else fail Mistake { source, message: "expected `plant NAME` first" }
    edit record = @records.get(name) else panic("a plant's line adds its record")
    match keyword {
      "leaves" => record.set_arrangement(rest, source)
      "date" => date = record.add_heading(rest, source)
      else => {
        day = date else fail Mistake { source, message: "expected `date YYYY-MM-DD` first" }

        // A stem may be called `shed` or `cut`, but its lines have a joint before the colon.
        if line.cut(':') is (place, some(names)) and Loss.from_name(place.trim()) is some(loss) {
          record.loss_lines.append(parse_losses(names, loss, day, source))
        } else {
          record.sightings.append(parse_organs(line, day, source))
        }
      }
    }
  }
}

fn Record.set_arrangement(edit self, word: Str, source: Source) {
  arrangement = Arrangement.from_name(word)
    else fail Mistake { source, message: "expected `leaves alternate` or `leaves paired`" }
  if @arrangement is some(earlier) and earlier != arrangement {
    fail Mistake { source, message: "the leaves of {@name} were already said to be {earlier.name}" }
  }

  @arrangement = arrangement
}

// Reads what follows `date`, such as "2027-03-08 partial", and returns the date.
fn Record.add_heading(edit self, text: Str, source: Source) -> Date {
  claim if succeeds { @headings.has(result) }

  (digits, word) = text.cut(' ')
  date = Date.parse(digits)
    else fail Mistake { source, message: "expected a date such as 2027-03-01" }
  visit: Visit = match word {
    none => :plain
    some("changes") => :changes
    some("partial") => :partial
    some(other) => fail Mistake {
      source,
      message: "expected `changes`, `partial` or nothing after the date, not `{other}`",
    }
  }

  first = @headings.get_or_insert(date, Heading { visit, source })
  if first.visit != visit {
    fail Mistake { source, message: "{date} is already headed another way, at {first.source}" }
  }

  date
}

// Reads a line such as "main 2: leaf L3, bud B1".
fn parse_organs(line: Str, date: Date, source: Source) -> List<Sighting> {
  claim if succeeds {
    every sighting in result { sighting.date == date and sighting.source == source }
  }

  (place, some(organs)) = line.cut(':')
    else fail Mistake { source, message: "expected a list such as `main 2: leaf L3, bud B1`" }
  site = parse_site(place, source)

  var sightings = List<Sighting>()
  for organ in organs.split(',') {
    [word, name] = organ.words().list()
      else fail Mistake { source, message: "expected a kind and a name, such as `leaf L3`" }
    kind = Kind.from_name(word)
      else fail Mistake { source, message: "expected stem, leaf, bud or flower, not `{word}`" }
    if not is_name(name) {
      fail Mistake { source, message: "an organ can't be called `{name}`" }
    }

    sightings.push(Sighting { name, kind, site, date, source })
  }

  sightings
}

// Reads the names in a line such as "shed: L1, L2".
fn parse_losses(names: Str, loss: Loss, date: Date, source: Source) -> List<LossLine> {
  claim if succeeds {
    every line in result { line.date == date }
  }

  var found = List<LossLine>()
  for item in names.split(',') {
    [name] = item.words().list()
      else fail Mistake { source, message: "expected just names, such as `{loss.name}: L1, L2`" }
    found.push(LossLine { name, loss, date, source })
  }

  found
}

fn parse_site(place: Str, source: Source) -> Site {
  if place.trim() == "soil" { return :soil }
  [stem, digits] = place.words().list() else fail Mistake {
    source,
    message: "expected `soil`, or a stem and a joint, before the colon",
  }

  number = parse_joint(digits)
    else fail Mistake { source, message: "expected a joint's number, from 1 up, not `{digits}`" }
  :joint(stem, number)
}

fn parse_joint(digits: Str) -> Joint? { Joint.of(try digits.to_int()) }

// A stem's name begins the lines for its joints, so it mustn't make them read as anything else.
fn is_name(word: Str) -> Bool {
  not (word is "plant" | "leaves" | "date" or word.starts_with("#") or word.has(':'))
}
