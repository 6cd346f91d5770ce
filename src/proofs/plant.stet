// What follows from a plant's claims, for any organ on any date.
part of plant

// No organ vanishes without fading first, and none fades twice.
pub proof fn fades_once(plant: Plant, organ: Size, stage: Size) {
  require organ < plant.organs.size, stage < plant.dates.size

  claim (plant.status(organ, stage) is :shed | :cut)
    == any at in 0..stage + 1 { plant.is_newly_lost(organ, at) }
  claim every at in 0..stage {
    not (plant.is_newly_lost(organ, at) and plant.is_newly_lost(organ, stage))
  }

  end = plant.endings[organ].stage
  prove if end <= stage { plant.is_newly_lost(organ, end) }
}

// What a loss line takes never stands again.
pub proof fn losses_last(plant: Plant, organ: Size, stage: Size, later: Size) {
  require organ < plant.organs.size, stage <= later < plant.dates.size
  decreases organ

  claim if taken(plant, organ, stage) is not none { plant.status(organ, later) is :shed | :cut }

  if plant.organs[organ].base is some(base) { losses_last(plant, base.stem, stage, later) }
}

// An organ is lost as the nearest loss line says. With no such line it's shed, and never on a short
// date.
pub proof fn losses_are_as_noted(plant: Plant, organ: Size, stage: Size) {
  require organ < plant.organs.size, stage < plant.dates.size
  decreases organ

  claim if plant.is_newly_lost(organ, stage) {
    (plant.status(organ, stage) is :cut) == (taken(plant, organ, stage) == :cut)
      and (plant.visits[stage] is :plain or taken(plant, organ, stage) is not none)
  }

  if plant.organs[organ].base is some(base) {
    losses_last(plant, base.stem, stage, stage)
    losses_are_as_noted(plant, base.stem, stage)
  }
}

// With only plain dates and no loss lines, an organ is shed exactly when it was known to be there
// on an earlier date, and isn't on this one or any later.
pub proof fn plain_lists_decide_alone(plant: Plant, organ: Size, stage: Size) {
  require organ < plant.organs.size, stage < plant.dates.size
  require every visit in plant.visits { visit is :plain }
  require every noted in plant.noted_endings { noted is none }
  decreases plant.organs.size - organ

  spec own = plant.organs[organ].timeline
  claim (plant.status(organ, stage) is :shed | :cut)
    == (own.is_known_in(0, stage) and not own.is_known_in(stage, plant.dates.size))

  prove every child in organ + 1..plant.organs.size {
    if plant.endings[child].stage > stage {
      plant.organs[child].timeline.is_known_in(stage, plant.dates.size)
    }
  } by {
    plain_lists_decide_alone(plant, child, stage)
  }
}

// Nothing that's still there hangs from a stem that's marked shed or cut, or that's still to come.
pub proof fn nothing_floats(plant: Plant, organ: Size, stage: Size) {
  require organ < plant.organs.size, stage < plant.dates.size

  claim if plant.organs[organ].base is some(base)
      and plant.status(organ, stage) is :seen | :unobserved {
    plant.status(base.stem, stage) is :seen | :unobserved
  }
}

// No organ is drawn growing from a leaf, a bud or a flower.
pub proof fn organs_grow_from_stems(plant: Plant, organ: Size, stage: Size) {
  require organ < plant.organs.size, stage < plant.dates.size

  claim if plant.organs[organ].base is some(base)
      and plant.organs[organ].timeline.is_known_in(0, stage + 1) {
    plant.organs[base.stem].timeline.kind(stage) == :stem
  }
}
