// Chooses what shows of a plant on each of its dates. The drawing is given these figures and
// not the date, which keeps it from moving an organ as time goes on.
part proofs/growth

import ./layout { Place, Pose, is_laid_out }
import ./notes { Kind }
import ./plant { Organ, Plant, nothing_floats, organs_grow_from_stems }
import ./seating { Knot }
import ./timeline { Status }

// One organ on one date.
pub data Figure {
  organ: Size,
  kind: Kind,
  status: Status,
  is_new: Bool,
  has_body: Bool,
  has_loss_mark: Bool,  // a cross where it was shed, or a square where it was cut
  pose: Pose,
  knots: [Knot],  // those that a stem has grown so far
  bends: [Pose],
}

// An organ has the same point and angle on both dates, and a stem only adds to its bends.
spec fn holds_still(earlier: Figure, later: Figure) -> Bool {
  identical(earlier.pose, later.pose)
    and if earlier.kind is :stem and later.kind is :stem {
      earlier.bends.size <= later.bends.size
        and every step, bend in earlier.bends { identical(bend, later.bends[step]) }
    }
}

// Past its first, a stem only shows a joint once something has been known there or higher up.
spec fn is_no_longer_than_known(stem: Figure, plant: Plant, stage: Int) -> Bool {
  if stem.kind is :stem {
    every knot in stem.knots {
      knot.joint == 1 or any organ in plant.organs {
        organ.base is some(base)
          and base.stem == stem.organ
          and base.joint >= knot.joint
          and organ.timeline.is_known_in(0, stage + 1)
      }
    }
  }
}

// Returns the figures for each date that's shown, from the tips down.
pub fn figures_by_shown_date(plant: Plant, places: [Place]) -> List<List<Figure>> {
  from places

  proved require is_laid_out(places, plant)

  claim result.size == plant.shown_count()
  claim every at, figures in result {
    every figure in figures { is_figure(figure, plant, places, plant.shown_stage(at)) }
  }

  claim every at, figures in result { shows_each_once(figures, plant, plant.shown_stage(at), 0) }
  claim every figures in result {
    every figure in figures { is_attached(figure, figures, plant) }
  }

  claim every at, figures in result {
    every figure in figures {
      is_no_longer_than_known(figure, plant, plant.shown_stage(at))
    }
  }

  claim every later in 0..result.size {
    every earlier in 0..later {
      every before in result[earlier] {
        every after in result[later] {
          if before.organ == after.organ { holds_still(before, after) }
        }
      }
    }
  }

  List.filled_by(plant.shown_count(), at => figures_on(plant.shown_stage(at), plant, places))
}

spec fn has_borne(knot: Knot, plant: Plant, stage: Int) -> Bool {
  any seat in knot.seats {
    seat.organ < plant.organs.size and plant.organs[seat.organ].timeline.is_known_in(0, stage + 1)
  }
}

// The figure is in its organ's place, and a stem goes just as far as it has borne anything.
spec fn is_in_place(figure: Figure, place: Place, plant: Plant, stage: Int) -> Bool {
  identical(figure.pose, place.pose)
    and if figure.kind is :stem {
      1 <= figure.bends.size <= place.knots.size
        and figure.bends.size <= place.bends.size
        and (every step, bend in figure.bends { identical(bend, place.bends[step]) })
        and figure.knots == place.knots[..figure.bends.size]
        and (figure.bends.size == 1 or has_borne(place.knots[figure.bends.size - 1], plant, stage))
        and every step in figure.bends.size..place.knots.size {
          not has_borne(place.knots[step], plant, stage)
        }
    }
}

spec fn needs_body(at: Size, plant: Plant, stage: Size) -> Bool {
  plant.status(at, stage) is :seen | :unobserved or plant.is_newly_lost(at, stage)
}

spec fn needs_loss_mark(at: Size, plant: Plant, stage: Size) -> Bool {
  plant.status(at, stage) is :shed | :cut
    and if plant.organs[at].base is some(base) {
      plant.status(base.stem, stage) is :seen | :unobserved
    }
}

spec fn is_marked(figure: Figure, at: Size, plant: Plant, stage: Size) -> Bool {
  plant.organs[at].timeline.kind(stage) == figure.kind
    and figure.status == plant.status(at, stage)
    and figure.is_new == plant.organs[at].timeline.is_new(stage)
    and figure.has_body == needs_body(at, plant, stage)
    and figure.has_loss_mark == needs_loss_mark(at, plant, stage)
    and (figure.has_body or figure.has_loss_mark)
}

spec fn is_figure(figure: Figure, plant: Plant, places: [Place], stage: Size) -> Bool {
  figure.organ < plant.organs.size
    and is_in_place(figure, places[figure.organ], plant, stage)
    and is_marked(figure, figure.organ, plant, stage)
}

// Of the organs from `first` on, each that has anything to show has one figure.
spec fn shows_each_once(figures: [Figure], plant: Plant, stage: Size, first: Int) -> Bool {
  (every index, figure in figures {
    figure.organ >= first and every before in 0..index { figures[before].organ > figure.organ }
  })
    and every at in 0..plant.organs.size {
      if at >= first and (needs_body(at, plant, stage) or needs_loss_mark(at, plant, stage)) {
        any figure in figures { figure.organ == at }
      }
    }
}

// Nothing hangs in the air: an organ's stem is drawn too, and has grown as far as that organ.
spec fn is_attached(figure: Figure, figures: [Figure], plant: Plant) -> Bool {
  if plant.organs.get(figure.organ)?.base is some(base) {
    any stem in figures {
      stem.organ == base.stem
        and stem.kind is :stem
        and stem.has_body
        and any bend in stem.bends { bend.point == figure.pose.point }
    }
  }
}

fn figures_on(stage: Size, plant: Plant, places: [Place]) -> List<Figure> {
  from places

  require stage <= plant.last_shown
  proved require is_laid_out(places, plant)

  claim shows_each_once(result, plant, stage, 0)
  claim every figure in result { is_figure(figure, plant, places, stage) }
  claim every figure in result { is_attached(figure, result, plant) }

  var figures = List<Figure>()
  for at in reverse 0..plant.organs.size {
    if figure_of(at, stage, plant, places[at]) is some(figure) { figures.push(figure) }
  }

  prove every figure in figures { is_attached(figure, figures, plant) } by {
    figure_is_attached(figure, figures, plant, places, stage)
  }

  figures
}

// An organ is drawn faded on the date that it's lost. After that, only its loss mark is left.
fn figure_of(at: Size, stage: Size, plant: Plant, place: Place) -> Figure? {
  from place

  require at < plant.organs.size, stage < plant.dates.size

  claim if result is some(figure) {
    figure.organ == at and is_in_place(figure, place, plant, stage)
  }

  claim if result is some(figure) {
    is_marked(figure, at, plant, stage)
  } else {
    not needs_body(at, plant, stage) and not needs_loss_mark(at, plant, stage)
  }

  organ = plant.organs[at]
  kind = try organ.timeline.kind(stage)
  status = plant.status(at, stage)
  has_body = status.is_standing() or plant.is_newly_lost(at, stage)
  has_loss_mark = status.is_lost() and is_on_standing_stem(plant, organ, stage)
  if not has_body and not has_loss_mark { return none }

  grown = if kind is :stem { knots_grown(plant, place, stage) } else { 0 }
  Figure {
    organ: at,
    kind,
    status,
    is_new: organ.timeline.is_new(stage),
    has_body,
    has_loss_mark,
    pose: place.pose,
    knots: place.knots[..grown],
    bends: place.bends[..grown],
  }
}

fn is_on_standing_stem(plant: Plant, organ: Organ, stage: Size) -> Bool {
  base = organ.base else return true
  plant.status(base.stem, stage).is_standing()
}

// A stem goes as far as the last knot that has borne anything yet, or else to its first.
fn knots_grown(plant: Plant, place: Place, stage: Size) -> Size {
  last = place.knots.find_last_where(knot => {
    knot.seats.any(seat => plant.status(seat.organ, stage) is not :to_come)
  })

  (last else 0) + 1
}
