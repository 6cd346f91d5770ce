// Why the stem that an organ grows from is always drawn as far as that organ.
part of growth

proof fn figure_is_attached(
  figure: Figure,
  figures: [Figure],
  plant: Plant,
  places: [Place],
  stage: Size,
) {
  require stage < plant.dates.size,
    is_laid_out(places, plant),
    is_figure(figure, plant, places, stage)
  require shows_each_once(figures, plant, stage, 0),
    every each in figures { is_figure(each, plant, places, stage) }

  claim is_attached(figure, figures, plant)

  base = plant.organs[figure.organ].base else return
  nothing_floats(plant, figure.organ, stage)
  organs_grow_from_stems(plant, figure.organ, stage)
  prove needs_body(plant.organs[base.stem], stage)
  stem = figures.first_where(each => each.organ == base.stem) else return
  prove every step in 0..places[base.stem].knots.size {
    if layout.sits_at(figure.organ, step, places, plant) {
      has_borne(places[base.stem].knots[step], plant, stage)
        and step < stem.bends.size
        and stem.bends[step].point == figure.pose.point
    }
  }
}
