// Other tests know an organ's mark by its class. These work out what the style sheet makes of that.
import html
import ./drawing
import ./helpers { made_up_plant, one_date_plant }
import ./legend
import ./model { UpTo12 }
import ./sheet

// The classes of an element and of those that it's inside, from the outermost in.
type Nest = List<List<Text>>

fn has_classes(classes: [Text], compound: Str) -> Bool {
  if not compound.starts_with(".") { panic("only classes are understood") }
  compound[1..].split('.').all(class => classes.has("{class}"))
}

fn selects(selector: Str, nest: [List<Text>]) -> Bool {
  own = nest[nest.size - 1]
  match selector.words().list() {
    ["text"] => false
    [only] => has_classes(own, only)
    [outer, inner] =>
      has_classes(own, inner) and nest[..nest.size - 1].any(classes => has_classes(classes, outer))
    else => panic("can't follow {selector}")
  }
}

// The selector with the most classes wins, and then the last. Failing that, the value is inherited.
fn style(nest: [List<Text>], property: Str) -> Text {
  if nest.is_empty() { return "none" }
  var found: Text? = none, weight = 0
  for rule in drawing.shapes.text().lines() {
    (selectors, some(body)) = rule.cut('{') else continue
    (_, some(rest)) = body.cut_text(" {property}: ") else continue
    for selector in selectors.split(',') {
      if selector.count(".") < weight or not selects(selector, nest) { continue }
      found = rest.cut(';').0.trim_chars(ascii_set(" }"))
      weight = selector.count(".")
    }
  }

  found else style(nest[..nest.size - 1], property)
}

fn is_pale(color: Str) -> Bool {
  channels = color.trim_prefix("#").bytes.chunks(2)
  channels.all(digits => (digits.parse_digits(16) else panic("can't see {color}")) >= 0x90)
}

// Round ends would fill the gaps between a wide line's dashes.
fn look(nest: [List<Text>]) -> Text {
  stroke = style(nest, "stroke")
  is_dashed = style(nest, "stroke-dasharray") != "none" and style(nest, "stroke-linecap") != "round"
  is_faded = is_pale(if stroke == "currentColor" { style(nest, "color") } else { stroke })
  "{if is_faded { "faded" } else { "strong" }} {if is_dashed { "dashed" } else { "solid" }}"
}

// Returns each line of a stem, and each outline of a leaf, a bud or a flower.
fn parts_of(svg: Str) -> List<Nest> {
  var open = Nest(), parts = List<Nest>()
  for token in html.tokens(svg) {
    if token is :end(name) and name == "g" { _ = open.pop() }
    :start(tag) = token else continue
    class = tag.get("class") else ""
    classes: List<Text> = class.words().map(word => "{word}")
    if class is "axis" | "swelling" or (tag.get("href") else "") is "#leaf" | "#bud" | "#flower" {
      parts.push(open + [classes])
    }

    if tag.name == "g" { open.push(classes) }
  }

  parts
}

test "the thick stretch of an unobserved stem is dashed too" {
  lists = "main 1: bud A, bud B\ndate 2027-03-08\nmain 1: bud A\nshed: B"
  parts = parts_of(sheet.draw([one_date_plant("alternate", lists)]))
  thick = parts.last_where(part => part[part.size - 1] == ["swelling"]) else panic("it's crowded")
  expect look(thick) == "strong dashed"
}

test "all of an organ is dashed just when it's unobserved, and faded just when it's lost" (
  seed: u32,
  organ_count: UpTo12,
  is_short: Bool,
) {
  for part in parts_of(sheet.draw([made_up_plant(seed, organ_count, is_short)])) {
    expect look(part)
      == if part.any(classes => classes.has("unobserved")) {
        "strong dashed"
      } else if part.any(classes => classes.has("shed") or classes.has("cut")) {
        "faded solid"
      } else {
        "strong solid"
      }
  }
}

test "the key shows each mark as README.md describes it" {
  (label, shapes, expected) = each(
    ("leaf", "#leaf", "strong solid"),
    ("bud", "#bud", "strong solid"),
    ("flowering", "#flower", "strong solid"),
    ("new", "#leaf_glow #leaf", "strong solid"),
    ("unobserved", "#leaf", "strong dashed"),
    ("newly shed", "#leaf #scar", "faded solid"),
    ("shed earlier", "#scar", ""),
    ("newly cut", "#leaf #stump", "faded solid"),
    ("cut earlier", "#stump", ""),
  )

  key = legend.draw().text()
  entry = key.lines().first_where(line => line.contains(">{label}<")) else panic("it's in the key")
  expect entry.split('"').filter(word => word.starts_with("#")).join(" ") == shapes
  expect parts_of(entry).map(part => look(part)).join(" ") == expected
}

test "a glow is yellow, and a flower is pink" {
  expect style([["glow"]], "stroke") == "#ffdf5e"
  expect style([["flower", each("seen", "new")], []], "fill") == "#ec5f9b"
}
