import ./helpers { between, made_up_plant, one_date_plant, plant_from }
import ./model { Day, UpTo30 }
import ./sheet
import ./viewer { panels_of }

fn rows_of(subject: Plant) -> List<List<Text>> {
  all = csv.rows(write([subject]), ',') catch _ { panic("the table isn't CSV") }
  copy all[1..]
}

test "an organ has a row while it stands, and on the date that it's lost" {
  subject = one_date_plant(
    "alternate",
    """
      main 2: leaf L, bud B
      date 2027-03-08
      B 3: flower F
      shed: L
      date 2027-03-15
      main 2: stem B
      shed: F
      """,
  )

  expect write([subject]) == """
    date,plant,organ,kind,stem,joint,order,state,new
    2027-03-01,A,B,bud,main,2,,seen,no
    2027-03-01,A,L,leaf,main,2,,seen,no
    2027-03-01,A,main,stem,,,0,seen,no
    2027-03-08,A,B,stem,main,2,1,unobserved,yes
    2027-03-08,A,F,flower,B,3,,seen,yes
    2027-03-08,A,L,leaf,main,2,,shed,no
    2027-03-08,A,main,stem,,,0,unobserved,no
    2027-03-15,A,B,stem,main,2,1,seen,no
    2027-03-15,A,F,flower,B,3,,shed,no
    2027-03-15,A,main,stem,,,0,unobserved,no

    """
}

test "names go by code point" {
  names: List<Text> = ["L1", "L10", "L2", "Z", "a", "main", "é", "\u{ff21}", "\u{1f331}"]
  leaves = names.reversed().filter(name => name != "main").join(", leaf ")
  expect rows_of(one_date_plant("paired", "main 1: leaf {leaves}")).map(row => row[2]) == names
}

test "a field is quoted just when it has a comma or a double quote" {
  (name, field) =
    each(("Pea, 2", `"Pea, 2"`), (`6" pot`, `"6"" pot"`), ("=Bob's #1; 007", "=Bob's #1; 007"))

  subject = plant_from("plant {name}\nleaves paired\ndate 2027-03-01\nsoil: stem \"m")
  expect write([subject]) == "{header}2027-03-01,{field},\"\"\"m\",stem,,,0,seen,no\n"
}

// Returns what pointing at this row's organ should show.
fn caption_of(row: [Text]) -> Text {
  [_, _, name, kind, stem, joint, order, state, is_new] = row else panic("a row has nine fields")
  mark = if is_new == "no" { state } else if state == "seen" { "new" } else { "{state} new" }
  if stem.is_empty() { return "{name}: main {kind}, {mark}" }
  noun = if order.is_empty() { kind } else { "order {order} {kind}" }
  "{name}: {noun} on {stem} {joint}, {mark}"
}

test "the table and the picture agree on every organ, glow and tally" (
  seed: u32,
  organ_count: UpTo30,
  is_short: Bool,
) {
  subject = made_up_plant(seed, organ_count, is_short)
  all = rows_of(subject)
  expect all.map(row => (row[0], row[2])).is_sorted()
  for stage, panel in panels_of(sheet.draw([subject])) {
    rows = all.filter(row => row[0] == subject.dates[stage].text())
    drawn = panel.organs.filter(organ => organ.base() is not none)
    expect rows.map(row => caption_of(row)).sorted() == drawn.map(organ => organ.title).sorted()
    expect rows.count(row => row[8] == "yes") == panel.glows.size

    branches = rows.filter(row => row[6] is not "" | "0" and row[7] is "seen" | "unobserved")
    counts = List.filled_by(panel.bars.size, at => branches.count(row => row[6] == "{at + 1}"))
    expect counts.sum() == branches.size
    for at, count in counts {
      label = panel.texts.find("order {at + 1}:") else panic("a bar has a label")
      expect panel.texts[label + 1] == "{count}"
    }
  }
}

test "a range has the whole table's rows for its dates, and no others" (
  seed: u32,
  organ_count: UpTo30,
  is_short: Bool,
  days: (Day, Day),
) {
  (first, last) = (min(days.0, days.1), max(days.0, days.1))
  subject = made_up_plant(seed, organ_count, is_short)
  expect rows_of(between(first, last, subject))
    == rows_of(subject).filter(row => "2027-03-0{first}" <= row[0] <= "2027-03-0{last}")
}
