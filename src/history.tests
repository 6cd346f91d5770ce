// These tests go through `combine`, so they also cover its steps in sightings.stet and tree.stet.
import ./helpers { march, plant_from, timeline_of, verdict }
import ./notes { Kind }
import ./plant { Base, Organ }

// The lists begin on line 5.
const heading = "plant A\nleaves alternate\ndate 2027-03-01\nsoil: stem main\n"
const next_week = "date 2027-03-08"

test "lists are combined by date, in whatever order the dates and the lines come" {
  combined = plant_from("""
    plant A
    date 2027-03-15
    B1 1: leaf L2
    main 2: stem B1, leaf L1
    soil: stem main
    date 2027-03-01
    soil: stem main
    date 2027-03-08
    date 2027-03-01
    main 2: leaf L1, bud B1
    leaves paired
    """)

  expect combined.dates == [march(1), march(8), march(15)]
  expect combined.organs == [
    Organ { name: "main", base: none, timeline: timeline_of("s.s") },
    Organ { name: "L1", base: Base { stem: 0, joint: 2 }, timeline: timeline_of("l.l") },
    Organ { name: "B1", base: Base { stem: 0, joint: 2 }, timeline: timeline_of("b.s") },
    Organ { name: "L2", base: Base { stem: 2, joint: 1 }, timeline: timeline_of("..l") },
  ]
}

test "a plant needs its leaf arrangement and one main stem" {
  expect verdict("plant A") == "n:1: A needs `leaves alternate` or `leaves paired`"
  expect verdict("plant A\nleaves paired") == "n:1: A needs a main stem, such as `soil: stem main`"
  expect verdict("{heading}soil: stem S") == "n:5: S can't be in the soil as well as main"
  expect verdict(heading.replace("stem", "leaf"))
    == "n:4: main is in the soil, so it has to be a stem"
}

test "a seed needs its leaves, a plain first date, and nothing under its dates" {
  seed = "plant A\nleaves paired\ndate 2027-03-01"
  expect verdict(seed) == "accepted"
  expect verdict("plant A\ndate 2027-03-01") == "n:1: A needs `leaves alternate` or `leaves paired`"
  expect verdict("{seed} changes")
    == "n:3: 2027-03-01 is the earliest date of A, so it can't be `changes`"

  line = each("main 1: leaf L", "shed: L", "cut: main")
  expect verdict("{seed}\n{next_week}\n{line}")
    == "n:1: A needs a main stem, such as `soil: stem main`"
}

test "a plant's earliest date can't be short, wherever it's written" {
  word = each("changes", "partial")
  expect verdict("{heading}date 2027-02-01 {word}")
    == "n:5: 2027-02-01 is the earliest date of A, so it can't be `{word}`"
  expect verdict("plant A\n{next_week} {word}\n{heading}") == "accepted"
}

test "an organ is listed once a date, and never moves" {
  expect verdict("{heading}main 1: leaf L\nmain 2: leaf L")
    == "n:6: L is already listed for 2027-03-01, at n:5"

  site = each("main 2", "other 1", "soil")
  expect verdict("{heading}main 1: leaf L\n{next_week}\n{site}: leaf L")
    == "n:7: L can't move: it's on main 1 at n:5"
}

test "only a bud changes its kind, and never into a leaf" {
  from = each(Kind.all).name
  to = each(Kind.all).name
  is_allowed = from == to or (from == "bud" and to != "leaf")
  expect verdict("{heading}main 1: {from} X\n{next_week}\nmain 1: {to} X")
    == if is_allowed { "accepted" } else { "n:7: X can't become a {to}: it's a {from} at n:5" }
}

test "every organ has to lead back to the soil" {
  expect verdict("{heading}mian 1: leaf L") == "n:5: L is on mian, which is never listed"

  lines = each("S 1: stem S", "T 1: stem S\nS 1: stem T")
  expect verdict("{heading}{lines}")
    == "n:5: S doesn't lead back to the soil, as the stems below it form a loop"
}

test "only a stem bears organs" {
  expect verdict("{heading}main 1: leaf X\n{next_week}\nX 1: leaf L")
    == "n:5: X is a leaf here, but L grows from it on 2027-03-08"
  expect verdict("{heading}main 1: bud X\nX 1: leaf L")
    == "n:5: X is a bud here, but L grows from it on 2027-03-01"
  expect verdict("{heading}main 1: bud X\nS 1: leaf L\n{next_week}\nX 1: stem S")
    == "n:5: X is a bud here, but S grows from it on 2027-03-01"
  expect verdict("{heading}main 1: bud X\n{next_week}\nX 1: leaf L") == "accepted"
}

// With so few names and dates, made-up lines often meet.
type Name = m | a | b | c
type Day = Int where 1 <= it <= 3
type Number = Int where 1 <= it <= 2
data Line { name: Name, kind: Kind, on: (Name, Number)?, day: Day }

fn Line.text(self) -> Text {
  site = if @on is some((stem, number)) { "{stem.name} {number}" } else { "soil" }
  "date 2027-03-0{@day}\n{site}: {@kind.name} {@name.name}\n"
}

// Returns the stems below a line's organ, as far as they're listed, or until they must be a loop.
fn stems_below(line: Line, lines: [Line]) -> List<Name> {
  var stems = List<Name>(), on = line.on
  while on is some((stem, _)) and stems.size <= Name.all.size {
    stems.push(stem)
    on = lines.first_where(other => other.name == stem)?.on
  }

  stems
}

fn clash(first: Line, second: Line) -> Bool {
  if first.name != second.name { return first.on is none and second.on is none }
  (earlier, later) = if first.day < second.day { (first, second) } else { (second, first) }
  opens = earlier.kind is :bud and later.kind is :stem | :flower
  first.day == second.day or first.on != second.on or (first.kind != second.kind and not opens)
}

// Says whether a line has a part in any contradiction, going by the words of README.md.
fn is_at_fault(at: Size, lines: [Line]) -> Bool {
  line = lines[at]
  if (lines[..at] + lines[at + 1..]).any(other => clash(line, other)) { return true }

  lowest = stems_below(line, lines).last() else line.name
  if not lines.any(other => other.name == lowest and other.on is none) { return true }
  if line.kind is :stem { return false }

  line.on is none or lines.any(other => {
    stems_below(other, lines).has(line.name) and (line.kind is not :bud or other.day <= line.day)
  })
}

// Returns the earliest day with no `soil:` line that's the first after some organ was last known.
fn day_needing_soil(lines: [Line]) -> Day? {
  last_days = Name.all.filter_map(name => {
    known = lines.filter(line => line.name == name or stems_below(line, lines).has(name))
    known.map(line => line.day).max()
  })

  last_days
    .filter_map(last => lines.map(line => line.day).filter(day => day > last).min())
    .filter(day => not lines.any(line => line.day == day and line.on is none))
    .min()
}

// The claims say what becomes of notes that are accepted, but not that good ones are.
fn expect_judged_rightly(lines: [Line]) {
  faults = List.filled_by(lines.size, at => is_at_fault(at, lines))
  _ = plant_from("plant A\nleaves paired\n{lines.map(line => line.text()).join("")}") catch e {
    if faults.has(true) {
      expect e.source.line % 2 == 0 and faults[e.source.line / 2 - 2]
    } else {
      first = lines.find_where(line => line.day == day_needing_soil(lines))
      expect first.map(at => 2 * at + 3) == e.source.line
    }

    return
  }

  expect not faults.has(true) and day_needing_soil(lines) is none
}

const sound_lines: List<Line> = [
  Line { name: :m, kind: :stem, on: none, day: 2 },
  Line { name: :a, kind: :bud, on: (:m, 1), day: 1 },
  Line { name: :b, kind: :bud, on: (:a, 1), day: 3 },
]

test "any one more line is accepted, or else refused with a line at fault" {
  var sites: List<(Name, Number)?> = [none]
  for stem in Name.all { sites.append([(stem, 1), (stem, 2)]) }
  for on in sites {
    for day in 1..=3 {
      for name in Name.all {
        for kind in Kind.all {
          expect_judged_rightly(sound_lines + [Line { name, kind, on, day }])
        }
      }
    }
  }
}

type FewLines = List<Line> where it.size <= 4

test "several more lines are accepted, or else refused with a line at fault" (
  more: FewLines,
  starts_bare: Bool,
) {
  expect_judged_rightly(more + sound_lines[..if starts_bare { 1 } else { 3 }])
}
