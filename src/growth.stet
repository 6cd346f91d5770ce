// Chooses what shows of a plant on each of its dates. This is the last step that knows which date
// it is, so no later one can move an organ because of it.
import ./layout { Place, Pose, is_laid_out }
import ./notes { Kind }
import ./plant { Organ, Plant }
import ./seating { Knot }
import ./timeline { Status }

// One organ on one date.
pub data Figure {
  organ: Size,
  kind: Kind,
  status: Status,
  is_new: Bool,
  has_body: Bool,
  has_scar: Bool,
  pose: Pose,
  knots: [Knot],  // those that a stem has grown so far
  bends: [Pose],
}

// An organ has the same point and angle on both dates, and a stem only adds to its bends.
spec fn holds_still(earlier: Figure, later: Figure) -> Bool {
  identical(earlier.pose, later.pose)
    and if earlier.kind is :stem and later.kind is :stem {
      earlier.bends.size <= later.bends.size
        and every step, bend in earlier.bends { identical(bend, later.bends[step]) }
    }
}

// Returns the figures for each date, from the tips down.
pub fn stages(plant: Plant, places: [Place]) -> List<List<Figure>> {
  from places

  proved require is_laid_out(places, plant)

  claim result.size == plant.dates.size
  claim every stage, figures in result {
    every figure in figures { is_figure(figure, plant, places, stage) }
  }

  claim every later in 0..result.size {
    every earlier in 0..later {
      every before in result[earlier] {
        every after in result[later] {
          if before.organ == after.organ { holds_still(before, after) }
        }
      }
    }
  }

  List.filled_by(plant.dates.size, stage => figures_on(stage, plant, places))
}

spec fn has_borne(knot: Knot, plant: Plant, stage: Int) -> Bool {
  any seat in knot.seats {
    seat.organ < plant.organs.size and plant.organs[seat.organ].timeline.is_known_in(0, stage + 1)
  }
}

// The figure is in its organ's place, and a stem goes just as far as it has borne anything.
spec fn is_in_place(figure: Figure, place: Place, plant: Plant, stage: Int) -> Bool {
  identical(figure.pose, place.pose)
    and if figure.kind is :stem {
      1 <= figure.bends.size <= place.knots.size
        and figure.bends.size <= place.bends.size
        and (every step, bend in figure.bends { identical(bend, place.bends[step]) })
        and figure.knots == place.knots[..figure.bends.size]
        and (figure.bends.size == 1 or has_borne(place.knots[figure.bends.size - 1], plant, stage))
        and every step in figure.bends.size..place.knots.size {
          not has_borne(place.knots[step], plant, stage)
        }
    }
}

spec fn is_figure(figure: Figure, plant: Plant, places: [Place], stage: Int) -> Bool {
  figure.organ < places.size and is_in_place(figure, places[figure.organ], plant, stage)
}

fn figures_on(stage: Size, plant: Plant, places: [Place]) -> List<Figure> {
  from places

  require stage < plant.dates.size
  proved require is_laid_out(places, plant)

  claim every figure in result { is_figure(figure, plant, places, stage) }

  var figures = List<Figure>()
  for at in reverse 0..plant.organs.size {
    if figure_of(at, stage, plant, places[at]) is some(figure) { figures.push(figure) }
  }

  figures
}

// An organ is drawn faded on the date that it's found shed. After that, only its scar is left.
fn figure_of(at: Size, stage: Size, plant: Plant, place: Place) -> Figure? {
  from place

  require at < plant.organs.size, stage < plant.dates.size

  claim if result is some(figure) {
    figure.organ == at and is_in_place(figure, place, plant, stage)
  }

  organ = plant.organs[at]
  kind = try organ.timeline.kind(stage)
  status = organ.timeline.status(stage)
  has_body = status.is_standing() or organ.timeline.is_newly_shed(stage)
  has_scar = status is :shed and is_on_standing_stem(plant, organ, stage)
  if not has_body and not has_scar { return none }

  grown = if kind is :stem { knots_grown(plant, place, stage) } else { 0 }
  Figure {
    organ: at,
    kind,
    status,
    is_new: organ.timeline.is_new(stage),
    has_body,
    has_scar,
    pose: place.pose,
    knots: place.knots[..grown],
    bends: place.bends[..grown],
  }
}

fn is_on_standing_stem(plant: Plant, organ: Organ, stage: Size) -> Bool {
  base = organ.base else return true
  plant.organs[base.stem].timeline.status(stage).is_standing()
}

// A stem goes as far as the last knot that has borne anything yet, or else to its first.
fn knots_grown(plant: Plant, place: Place, stage: Size) -> Size {
  last = place.knots.find_last_where(knot => {
    knot.seats.any(seat => plant.organs[seat.organ].timeline.status(stage) is not :to_come)
  })

  (last else 0) + 1
}
