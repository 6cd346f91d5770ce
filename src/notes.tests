import random
import ./helpers { march, verdict }
import ./model

fn read(text: Str) -> Notes {
  var notes = Notes {}
  notes.read("n", text)
  notes
}

const heading = "plant A\ndate 2027-03-01\n"

test "a list gives each organ's name, kind, site, date and line" {
  notes = read("""
    # Bench 4
    plant Basil #7: shaded
    leaves paired

    date 2027-03-01
      soil: stem main
      main 12 : leaf L1,bud  B1
    """)

  record = notes.records.values()[0]
  expect record.name == "Basil #7: shaded" and record.arrangement == :paired
  expect record.headings.keys() == [march(1)]
  expect record.sightings.map(seen => (seen.name, seen.kind, seen.site, seen.source.line)) == [
    ("main", :stem, :soil, 6),
    ("L1", :leaf, :joint("main", 12), 7),
    ("B1", :bud, :joint("main", 12), 7),
  ]
}

test "a plant goes on in another file, which has to name it" {
  var notes = read("{heading}soil: stem main\nplant B")
  notes.read("later", "\u{feff}plant A\r\ndate 2027-03-08\r\nsoil: stem main\r\n")
  expect notes.records.keys() == ["A", "B"]
  expect notes.records.values()[0].sightings.map(seen => seen.date) == [march(1), march(8)]
  expect notes.read("last", "date 2027-03-15") fails Mistake { .. }
}

test "a plant isn't split in two by an extra space in its name" {
  expect read("plant Pea 1\nplant Pea  1").records.keys() == ["Pea 1"]
}

test "a comment doesn't swallow the lines after a carriage return" {
  record = read("{heading}# Week 2\rdate 2027-03-08\rsoil: stem main\r").records.values()[0]
  expect record.sightings.map(seen => (seen.date, seen.source.line)) == [(march(8), 5)]
}

test "a date doesn't carry over to the next plant" {
  expect verdict("{heading}plant B\nsoil: stem main") == "n:4: expected `date YYYY-MM-DD` first"
}

test "a wrong heading is refused with its line" {
  expect verdict("\nleaves paired") == "n:2: expected `plant NAME` first"
  expect verdict("plant ") == "n:1: the plant needs a name"
  expect verdict("plant A\ndate 2027-02-30") == "n:2: expected a date such as 2027-03-01"
  expect verdict("plant A\nleaves whorled") == "n:2: expected `leaves alternate` or `leaves paired`"
  expect verdict("plant A\nleaves paired\nleaves paired\nleaves alternate")
    == "n:4: the leaves of A were already said to be paired"
}

test "a date may be short, and may be headed again in the same way" {
  (word, visit) = each(("", Visit.plain), (" changes", Visit.changes), (" partial", Visit.partial))
  record = read("plant A\ndate 2027-03-08{word}\ndate 2027-03-08{word}").records.values()[0]
  expect record.headings.values() == [Heading { visit, source: Source { file: "n", line: 2 } }]
}

test "any other word after a date is refused" {
  word = each("full", "plain", "Partial", "change", "changes partial", "# midweek")
  expect verdict("plant A\ndate 2027-03-08 {word}")
    == "n:2: expected `changes`, `partial` or nothing after the date, not `{word}`"
}

test "one plant's date can't be headed in two ways, but another plant's may differ" {
  first = each("", " changes", " partial")
  second = each("", " changes", " partial")
  expect read("plant A\ndate 2027-03-08{first}\nplant B\ndate 2027-03-08{second}") succeeds

  twice = "plant A\ndate 2027-03-08{first}\nplant A\ndate 2027-03-08{second}"
  if first == second {
    expect read(twice) succeeds
  } else {
    expect verdict(twice) == "n:4: 2027-03-08 is already headed another way, at n:2"
  }
}

test "a wrong list is refused with its line" {
  expect verdict("{heading}main 1 leaf L1")
    == "n:3: expected a list such as `main 2: leaf L3, bud B1`"
  expect verdict("{heading}main: leaf L1")
    == "n:3: expected `soil`, or a stem and a joint, before the colon"
  expect verdict("{heading}main 1: root R1")
    == "n:3: expected stem, leaf, bud or flower, not `root`"

  organs = each("", "leaf", "leaf L1,", "leaf L1 leaf L2")
  expect verdict("{heading}main 1: {organs}")
    == "n:3: expected a kind and a name, such as `leaf L3`"
}

test "a loss line names organs, and a stem may still be called shed or cut" {
  record =
    read("{heading}shed: L1,L2\ncut : cut\ncut 1: stem shed\nshed 2: leaf L").records.values()[0]
  expect record.loss_lines.map(line => (line.name, line.loss, line.date, line.source.line))
    == [("L1", :shed, march(1), 3), ("L2", :shed, march(1), 3), ("cut", :cut, march(1), 4)]
  expect record.sightings.map(seen => seen.site) == [:joint("cut", 1), :joint("shed", 2)]
}

test "a wrong loss line is refused with its line" {
  expect verdict("plant A\nshed: L1") == "n:2: expected `date YYYY-MM-DD` first"

  names = each("", "L1,", "L1 L2", "leaf L1")
  expect verdict("{heading}cut: {names}") == "n:3: expected just names, such as `cut: L1, L2`"
}

test "a joint is a whole number from 1 up" {
  number = each("0", "-1", "1.5", "two", "9223372036854775808")
  expect verdict("{heading}main {number}: leaf L1")
    == "n:3: expected a joint's number, from 1 up, not `{number}`"
}

test "a name that would hide its stem's lines is refused" {
  name = each("plant", "date", "leaves", "#1", "a:b")
  expect verdict("{heading}soil: stem {name}") == "n:3: an organ can't be called `{name}`"
}

const spaces: List<Text> = [" ", "  ", "\t", "\u{a0}", "\u{2009}", "\u{202f}", "\u{3000}"]

const line_ends: List<Text> = [
  "\n",
  "\r\n",
  "\r",
  "\u{b}",
  "\u{c}",
  "\u{85}",
  "\u{2028}",
  "\u{2029}",
]

const unseen: List<Text> = [
  "\u{1}",
  "\u{1a}",
  "\u{ad}",
  "\u{200b}",
  "\u{200d}",
  "\u{200e}",
  "\u{fe0f}",
  "\u{feff}",
]

// Returns text that a reader couldn't tell from this, but for the width of its spaces.
pub fn retyped(text: Str, seed: u32) -> Text {
  var rng = random.new(seed), typed = ""
  for letter in text.chars {
    space = spaces[rng.below(spaces.size)]
    hidden = if rng.below(8) == 0 { unseen[rng.below(unseen.size)] } else { "" }
    typed.add(match letter {
      ' ' => "{space}{hidden}"
      '\n' => "{space}{hidden}{line_ends[rng.below(line_ends.size)]}{space}"
      'ö' if rng.below(2) == 0 => "o{hidden}\u{308}"
      else => "{hidden}{letter}"
    })
  }

  typed
}

// Returns made-up notes that begin with a comment, and have accents in their names.
pub fn accented_notes(seed: u32) -> Text {
  var tidy = "# Bench 4\n{model.make_up(seed, 5).notes(seed)}".replace("plant A", "plant Möhre 1")
  for number in 0..5 { tidy = tidy.replace("o{number}", "ö{number}") }
  tidy
}

test "notes that look the same mean the same" (seed: u32) {
  tidy = accented_notes(seed)
  expect read(retyped(tidy, seed)) == read(tidy)
}

test "names that look different stay different" {
  names: List<Text> = ["e1", "E1", "é1", "è1", "e¹", "e-1", "e01", "葉1"]
  record = read("{heading}main 1: leaf {names.join(", leaf ")}").records.values()[0]
  expect record.sightings.map(seen => seen.name) == names
}
