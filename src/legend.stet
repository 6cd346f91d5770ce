// Draws the key to the picture's marks.
import markup
import ./drawing { put_shape }
import ./layout { Point, Pose }

const entry_width = 175
const line_height = 30
const entries_per_line = 6

pub const width = entry_width * entries_per_line
pub const height = line_height * 2

// Each sample points to the right, from the start of its entry.
const sideways = Pose { point: Point { x: 0, y: 0 }, angle: 90.0 }

table Entry  | label: Str {
  leaf       | "leaf"
  bud        | "bud"
  flower     | "flowering"
  new        | "new"
  unobserved | "unobserved"
  joint      | "joint"
  shed       | "newly shed"
  scar       | "shed earlier"
  cut        | "newly cut"
  stump      | "cut earlier"
  swelling   | "one crowded joint"
  gap        | "bare joints left out"
}

fn sample(entry: Entry) -> Html {
  leaf = put_shape(:leaf, sideways)
  scar = drawing.draw_loss_mark(sideways, :shed)
  stump = drawing.draw_loss_mark(sideways, :cut)
  middle = Pose { ..sideways, point: Point { x: 13, y: 0 } }
  match entry {
    :leaf => "<g class=\"leaf\">{leaf}</g>"
    :bud => "<g class=\"bud\">{put_shape(:bud, sideways)}</g>"
    :flower => "<g class=\"flower\">{put_shape(:flower, sideways)}</g>"
    :new => "{put_shape(:leaf_glow, sideways)}<g class=\"leaf\">{leaf}</g>"
    :unobserved => "<g class=\"leaf unobserved\">{leaf}</g>"
    :shed => "<g class=\"leaf shed\">{leaf}{scar}</g>"
    :scar => scar
    :cut => "<g class=\"leaf cut\">{leaf}{stump}</g>"
    :stump => stump
    :joint => on_stem(put_shape(:joint, middle))
    :swelling => on_stem("<path class=\"swelling\" d=\"M8 0H18\"/>")
    :gap => on_stem(put_shape(:gap, middle))
  }
}

fn on_stem(mark: Html) -> Html {
  "<g class=\"stem seen order-1\"><path class=\"axis\" d=\"M0 0H26\"/>{mark}</g>"
}

pub fn draw() -> Html {
  var entries = List<Html>()
  for at, entry in Entry.all {
    x = at % entries_per_line * entry_width
    y = at / entries_per_line * line_height + line_height / 2
    entries.push("""
      <g transform="translate({x} {y})">{sample(entry)}<text x="36" y="5">{entry.label}</text></g>

      """)
  }

  "{entries}"
}
