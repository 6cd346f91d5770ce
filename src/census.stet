// Writes the table: a row of CSV for each organ on each date that the picture draws it.
import csv
import ./growth { Figure }
import ./layout { Place, is_laid_out }
import ./notes { Kind }
import ./plant { Plant }
import ./timeline { Status }

pub const header = "date,plant,organ,kind,stem,joint,order,state,new\n"

// One organ on one date.
data Row { organ: Size, kind: Kind, status: Status, is_new: Bool }

pub fn write(plants: [Plant]) -> Text {
  var text: Text = header
  for plant in plants {
    for at, rows in rows_by_shown_date(plant) {
      date = plant.dates[plant.shown_stage(at)].text()
      for row in rows {
        csv.add_exact_row(edit text, cells(row, plant, date), ',', :lf)
      }
    }
  }

  text
}

spec fn needs_row(at: Size, plant: Plant, stage: Size) -> Bool {
  plant.status(at, stage) is :seen | :unobserved or plant.is_newly_lost(at, stage)
}

spec fn is_row(row: Row, plant: Plant, stage: Size) -> Bool {
  row.organ < plant.organs.size
    and needs_row(row.organ, plant, stage)
    and plant.organs[row.organ].timeline.kind(stage) == row.kind
    and row.status == plant.status(row.organ, stage)
    and row.is_new == plant.organs[row.organ].timeline.is_new(stage)
}

spec fn lists_each_once(rows: [Row], plant: Plant, stage: Size) -> Bool {
  (every index, row in rows {
    is_row(row, plant, stage) and every before in 0..index { rows[before].organ != row.organ }
  })
    and every at in 0..plant.organs.size {
      if needs_row(at, plant, stage) {
        any row in rows { row.organ == at }
      }
    }
}

spec fn has_each_once(organs: [Size], count: Size) -> Bool {
  (every index, organ in organs {
    organ < count and every before in 0..index { organs[before] != organ }
  }) and every organ in 0..count { organs.has(organ) }
}

// Returns the rows for each date that's shown, in order of their organs' names.
fn rows_by_shown_date(plant: Plant) -> List<List<Row>> {
  claim result.size == plant.shown_count()
  claim every at, rows in result { lists_each_once(rows, plant, plant.shown_stage(at)) }

  // Text is compared by its UTF-8 bytes, which is the order of its code points.
  by_name =
    List.filled_by(plant.organs.size, at => Size(at)).sorted_by(at => plant.organs[at].name[..])
  List.filled_by(plant.shown_count(), at => rows_on(plant.shown_stage(at), by_name, plant))
}

fn rows_on(stage: Size, by_name: [Size], plant: Plant) -> List<Row> {
  require stage < plant.dates.size
  proved require has_each_once(by_name, plant.organs.size)

  claim lists_each_once(result, plant, stage)

  var rows = List<Row>()
  for done, at in by_name {
    invariant every index, row in rows {
      is_row(row, plant, stage)
        and by_name[..done].has(row.organ)
        and every before in 0..index { rows[before].organ != row.organ }
    }

    invariant every organ in by_name[..done] {
      if needs_row(organ, plant, stage) {
        any row in rows { row.organ == organ }
      }
    }

    if row_of(at, stage, plant) is some(row) { rows.push(row) }
  }

  rows
}

fn row_of(at: Size, stage: Size, plant: Plant) -> Row? {
  require at < plant.organs.size, stage < plant.dates.size

  claim if result is some(row) {
    row.organ == at and is_row(row, plant, stage)
  } else {
    not needs_row(at, plant, stage)
  }

  timeline = plant.organs[at].timeline
  status = plant.status(at, stage)
  if not status.is_standing() and not plant.is_newly_lost(at, stage) { return none }
  Row { organ: at, kind: try timeline.kind(stage), status, is_new: timeline.is_new(stage) }
}

fn cells(row: Row, plant: Plant, date: Str) -> [Text; 9] {
  organ = plant.organs[row.organ]
  [
    date,
    plant.name,
    organ.name,
    "{row.kind.name}",
    if organ.base is some(base) { plant.organs[base.stem].name } else { "" },
    if organ.base is some(base) { "{base.joint}" } else { "" },
    if row.kind is :stem { "{plant.orders[row.organ]}" } else { "" },
    "{row.status.name}",
    if row.is_new { "yes" } else { "no" },
  ]
}

spec fn are_alike(row: Row, figure: Figure) -> Bool {
  row.organ == figure.organ
    and figure.has_body
    and row.kind == figure.kind
    and row.status == figure.status
    and row.is_new == figure.is_new
}

// The table has a row for just the organs that are drawn, and gives each the same kind and marks.
pub proof fn agrees_with_the_picture(plant: Plant, places: [Place], at: Size) {
  require is_laid_out(places, plant), at < plant.shown_count()

  claim if rows_by_shown_date(plant) returns rows
      and growth.figures_by_shown_date(plant, places) returns figures {
    (every row in rows[at] {
      any figure in figures[at] { are_alike(row, figure) }
    })
      and every figure in figures[at] {
        if figure.has_body {
          any row in rows[at] { are_alike(row, figure) }
        }
      }
  }
}
