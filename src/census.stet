// Writes the table: a row of CSV for each organ on each date that the picture draws it.
import csv
import ./notes { Kind }
import ./plant { Plant }
import ./timeline { Status }

const header = "date,plant,organ,kind,stem,joint,order,state,new\n"

// One organ on one date.
data Row { organ: Size, kind: Kind, status: Status, is_new: Bool }

pub fn write(plants: [Plant]) -> Text {
  var text: Text = header
  for plant in plants {
    for stage, rows in rows_by_date(plant) {
      date = plant.dates[stage].text()
      for row in rows {
        csv.add_exact_row(edit text, cells(row, plant, date), ',', :lf)
      }
    }
  }

  text
}

// Text is compared by its UTF-8 bytes, which is the order of its code points.
fn rows_by_date(plant: Plant) -> List<List<Row>> {
  by_name =
    List.filled_by(plant.organs.size, at => Size(at)).sorted_by(at => plant.organs[at].name[..])
  List.filled_by(plant.dates.size, stage => by_name.filter_map(at => row_of(at, stage, plant)))
}

fn row_of(at: Size, stage: Size, plant: Plant) -> Row? {
  timeline = plant.organs[at].timeline
  status = plant.status(at, stage)
  if not status.is_standing() and not plant.is_newly_lost(at, stage) { return none }
  Row { organ: at, kind: try timeline.kind(stage), status, is_new: timeline.is_new(stage) }
}

fn cells(row: Row, plant: Plant, date: Str) -> [Text; 9] {
  organ = plant.organs[row.organ]
  [
    date,
    plant.name,
    organ.name,
    "{row.kind.name}",
    if organ.base is some(base) { plant.organs[base.stem].name } else { "" },
    if organ.base is some(base) { "{base.joint}" } else { "" },
    if row.kind is :stem { "{plant.orders[row.organ]}" } else { "" },
    "{row.status.name}",
    if row.is_new { "yes" } else { "no" },
  ]
}
