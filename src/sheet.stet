// Puts the whole picture together: a row for each plant, with a panel for each date shown.
import markup
import unicode
import ./drawing { organ_reach }
import ./growth
import ./layout { Place, is_laid_out }
import ./legend
import ./plant { Plant }
import ./tally { Tallies }

const margin = 28
const name_height = 44
const date_height = 32
const joint_numbers_width = 26
const min_panel_width = 220

// A generous width for one letter of a plant's name, whose font is up to the viewer.
const name_letter_width = 20

// How far a plant's drawings go from its foot.
data Extent { left: Int, right: Int, top: Int }

fn extent_of(places: [Place]) -> Extent {
  var left = 0, right = 0, top = 0
  for place in places {
    for bend in place.bends {
      left = max(left, -bend.point.x)
      right = max(right, bend.point.x)
      top = max(top, bend.point.y)
    }
  }

  Extent { left: left + organ_reach, right: right + organ_reach, top: top + organ_reach }
}

// What all of the panels share, so that plants can be compared.
data Scale { panel_width: Int, full_bar: Size }

pub fn draw(plants: [Plant]) -> Text {
  layouts = plants.map(each => layout.place_organs(each))
  extents = layouts.map(places => extent_of(places))
  tallies = plants.map(each => tally.of(each))
  var panel_width = min_panel_width
  for extent in extents {
    panel_width = max(panel_width, extent.left + extent.right + margin)
  }

  scale = Scale { panel_width, full_bar: tally.full_bar(tallies) }
  var bands: List<Band> = [
    Band { picture: legend.draw(), width: legend.width, height: legend.height },
  ]
  for at, each in plants {
    bands.push(draw_plant(each, layouts[at], extents[at], tallies[at], scale))
  }

  stack_bands(bands)
}

// A strip across the sheet, with its top left corner at the origin.
data Band { picture: Html, width: Int, height: Int }

fn stack_bands(bands: [Band]) -> Text {
  var placed = List<Html>(), width = 0, height = margin
  for band in bands {
    placed.push("<g transform=\"translate({margin} {height})\">\n{band.picture}</g>\n")
    width = max(width, band.width + 2 * margin)
    height += band.height + margin
  }

  picture: Html = """
    <svg xmlns="http://www.w3.org/2000/svg" width="{width}" height="{height}" viewBox="0 0 {width} {height}">
    {drawing.shapes}<rect width="{width}" height="{height}" fill="#fffdf7"/>
    {placed}</svg>

    """
  picture.xml()
}

fn draw_plant(
  plant: Plant,
  places: [Place],
  extent: Extent,
  tallies: Tallies,
  scale: Scale,
) -> Band {
  proved require is_laid_out(places, plant)

  // Each date is drawn in turn, and all from the one call whose claims keep the organs still.
  claim growth.figures_by_shown_date.calls.size == 1
    and drawing.draw_stage.calls.size == plant.shown_count()
  claim before drawing.draw_stage(_, figures) {
    any growth.figures_by_shown_date(_, _) returned shown {
      drawing.draw_stage.calls.size < shown.size
        and identical(figures, shown[drawing.draw_stage.calls.size][..])
    }
  }

  panel_width = scale.panel_width
  soil = name_height + extent.top
  foot = (panel_width + extent.left - extent.right) / 2
  center = panel_width / 2 - foot
  shown = growth.figures_by_shown_date(plant, places)
  var panels = List<Html>()
  for at, figures in shown {
    stage = plant.shown_stage(at)
    note: Html = if plant.visits[stage] is :partial {
      " <tspan class=\"faint\">partial</tspan>"
    } else {
      ""
    }

    panels.push("""
      <g class="stage" transform="translate({joint_numbers_width + at * panel_width + foot} {soil})">
      <path d="M{margin / 2 - foot} 0h{panel_width - margin}" stroke="#b9a88c" stroke-width="2"/>
      <text class="date" x="{center}" y="24">{plant.dates[stage].text()}{note}</text>
      {tallies.draw(stage, scale.full_bar, center, date_height)}
      {drawing.draw_stage(plant, figures)}</g>

      """)
  }

  width = joint_numbers_width + shown.size * panel_width
  Band {
    picture: """
      <text class="name" y="22">{plant.name} <tspan class="faint">{plant.arrangement.name} leaves</tspan></text>
      {draw_joint_lines(places, soil, width)}{panels}
      """,
    width: max(width, unicode.display_width(plant.name) * name_letter_width + min_panel_width),
    height: soil + date_height + tallies.height(),
  }
}

// Rules a numbered line through each of the main stem's joints, to lead the eye from date to date.
fn draw_joint_lines(places: [Place], soil: Int, width: Int) -> Html {
  // A seed has no main stem, and so no joints to number.
  main = places.first() else return ""

  var lines = List<Html>()
  for step, knot in main.knots {
    if step > 0 and main.knots[step - 1].joint == knot.joint { continue }
    y = soil - main.bends[step].point.y
    lines.push("""
      <path d="M0 {y}H{width}" stroke="#eee8d8"/><text class="faint" y="{y - 4}">{knot.joint}</text>

      """)
  }

  "{lines}"
}
