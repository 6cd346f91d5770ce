import ./helpers { one_date_plant, plant_from }
import ./viewer { Panel, panels_of }

const four_weeks = """
  plant A
  leaves alternate
  date 2027-03-01
  soil: stem main
  main 1: leaf L, stem S
  main 2: bud F
  S 1: leaf M
  date 2027-03-08
  soil: stem main
  main 1: stem S
  main 2: flower F
  main 3: stem T
  S 1: leaf M
  date 2027-03-15
  soil: stem main
  main 1: leaf L
  main 3: stem T
  date 2027-03-22
  soil: stem main
  """

// Shows each organ's name, its class and the shapes that it's drawn with.
fn marks(panel: Panel) -> List<Text> {
  panel.organs.map(organ => "{organ.name()}: {organ.class}: {organ.shapes.join(" ")}").sorted()
}

test "each date marks what's new, flowering, unobserved and shed" {
  panels = panels_of(draw([plant_from(four_weeks)]))
  expect panels.map(panel => panel.glow_count) == [0, 2, 0, 0]
  expect marks(panels[1]) == [
    "F: flower new: flower",
    "L: leaf unobserved: leaf",
    "M: leaf seen: leaf",
    "S: stem seen: joint",
    "T: stem new: joint",
    "main: stem seen: joint joint joint",
  ]
}

test "a shed branch fades for one date, and then leaves one scar" {
  panels = panels_of(draw([plant_from(four_weeks)]))
  expect marks(panels[2]).has("S: stem shed: joint scar")
  expect marks(panels[2]).has("M: leaf shed: leaf")
  expect marks(panels[3]).has("S: stem shed: scar")
  expect panels[3].organ("M") is none
}

test "a stem grows with its organs, and what's still to come isn't drawn" {
  first = panels_of(draw([plant_from(four_weeks)]))[0]
  expect marks(first).has("main: stem seen: joint joint")
  expect first.organ("T") is none
  expect first.organ("S")?.title == "S: order 1 stem on main 1, seen"
}

test "joints that are left out show as a break, and a crowded joint as a swelling" {
  svg = draw([one_date_plant("alternate", "main 40: bud A, bud B")])
  expect panels_of(svg)[0].organ("main")?.shapes == ["gap", "joint", "joint"]
  expect svg.count("class=\"swelling\"") == 2  // The other is in the key.
}

test "names can't break the picture" {
  svg = draw([plant_from("plant <b>&\u{1}\nleaves paired\ndate 2027-03-01\nsoil: stem </title>")])
  expect svg.contains(">&lt;b&gt;&amp;\u{fffd} <tspan")
  expect panels_of(svg)[0].organs[0].name() == "</title>"
}

test "each date has a tally up to the plant's highest order" {
  svg = draw([plant_from("{four_weeks}\nT 1: stem U"), one_date_plant("paired", "main 1: bud B")])
  expect panels_of(svg).map(panel => panel.texts.join(" ")) == [
    "2027-03-01 order 1: 1 order 2: 0",
    "2027-03-08 order 1: 2 order 2: 0",
    "2027-03-15 order 1: 1 order 2: 0",
    "2027-03-22 order 1: 1 order 2: 1",
    "2027-03-01 no side branches",
  ]
}

test "the picture has a key, and numbers each of the main stem's joints once" {
  svg = draw([one_date_plant("alternate", "main 2: bud A, bud B\nmain 40: leaf L")])
  expect [">flowering<", ">unobserved<", ">alternate leaves<", ">1<", ">2<", ">40<", ">3<"].map(
    text => svg.count(text)
  ) == [1, 1, 1, 1, 1, 1, 0]
}
