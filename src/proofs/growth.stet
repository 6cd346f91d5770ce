// Why the stem that an organ grows from is always drawn as far as that organ.
part of growth

proof fn figure_is_attached(
  figure: Figure,
  figures: [Figure],
  plant: Plant,
  places: [Place],
  stage: Size,
) {
  require stage <= plant.last_shown,
    is_laid_out(places, plant),
    is_figure(figure, plant, places, stage)
  require shows_each_once(figures, plant, stage, 0),
    every each in figures { is_figure(each, plant, places, stage) }

  claim is_attached(figure, figures, plant)

  // Its stem stands for as long as it does, and is a stem by then.
  nothing_floats(plant, figure.organ, stage)
  organs_grow_from_stems(plant, figure.organ, stage)
}
