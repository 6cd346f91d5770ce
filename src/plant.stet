// One plant's whole history: every organ that it ever had, and what each date's list says of it.
// This file says what's true of every plant, and answers questions about one.
part plant_building, proofs/plant

import time { Date }
import ./endings { Ending, fit_the_lists, have_causes, none_linger }
import ./notes { Arrangement, Joint, Kind, Loss, Visit }
import ./period { Period }
import ./timeline { Status, Timeline }

// The joint that an organ grows from. `stem` is a position among the plant's organs.
pub data Base { stem: Size, joint: Joint }

// The main stem has no base.
pub data Organ { name: Text, base: Base?, timeline: Timeline }

pub type Plant {
  pub readonly name: Text,
  pub readonly arrangement: Arrangement,
  pub readonly dates: List<Date>,
  pub readonly visits: List<Visit>,
  pub readonly organs: List<Organ>,

  // Each organ's order as a branch. A bud has the order that it would have if it grew out.
  pub readonly orders: List<Size>,

  // The ending that each organ's own loss line gives it, if any, and how each ends in any case.
  pub readonly noted_endings: List<Ending?>,
  pub readonly endings: List<Ending>,

  // The stages to show. The others still have their say in how each organ is marked. A stage is
  // always a date's position among all of `dates`, whichever are shown.
  pub readonly first_shown: Size,
  pub readonly last_shown: Size,
}
  claim is_in_order(@dates) and @first_shown <= @last_shown < @dates.size
  claim is_tree(@organs, @dates.size) and @visits.size == @dates.size
  claim has_orders(@organs, @orders)
  claim stems_are_known_from(@organs, @dates.size, 0)
  claim is_implied_by_organs(@organs)
  claim only_stems_bear(@organs, @dates.size)
  claim fit_the_lists(@endings, @organs, @dates.size)
  claim have_causes(@endings, @organs, @visits, @noted_endings)
  claim none_linger(@endings, @organs, @visits, @noted_endings)

pub spec fn is_in_order(dates: [Date]) -> Bool {
  every later in 0..dates.size {
    every earlier in 0..later { dates[earlier] < dates[later] }
  }
}

// The main stem comes first, and every other organ comes after its stem. A seed that hasn't come up
// has no organs at all.
pub fn is_tree(organs: [Organ], stage_count: Size) -> Bool {
  stage_count > 0 and every at, organ in organs {
    organ.timeline.stages.size == stage_count
      and if organ.base is some(base) { base.stem < at } else { at == 0 }
  }
}

// The main stem's order is 0, and a side branch's is exactly one more than its parent's.
spec fn has_orders(organs: [Organ], orders: [Size]) -> Bool {
  orders.size == organs.size and every at, organ in organs {
    if organ.base is some(base) { orders[at] == orders[base.stem] + 1 } else { orders[at] == 0 }
  }
}

// Whenever an organ from `first` on is known to be there, so is its stem.
spec fn stems_are_known_from(organs: [Organ], stage_count: Size, first: Int) -> Bool {
  every at in first..organs.size {
    every stage in 0..stage_count {
      if organs[at].base is some(base) and organs[at].timeline.stages[stage] is not :missing {
        organs[base.stem].timeline.stages[stage] is not :missing
      }
    }
  }
}

// A stem is only implied on a date when something on it is known to be there.
spec fn is_implied_by_organs(organs: [Organ]) -> Bool {
  every at, stem in organs {
    every stage, evidence in stem.timeline.stages {
      if evidence is :implied {
        any organ in organs {
          organ.base is some(base)
            and base.stem == at
            and organ.timeline.is_known_in(stage, stage + 1)
        }
      }
    }
  }
}

// Whatever bears an organ is only ever listed as a stem, or as a bud before that organ appears.
spec fn only_stems_bear(organs: [Organ], stage_count: Size) -> Bool {
  every organ in organs {
    if organ.base is some(base) {
      organ.timeline.is_known_in(0, stage_count)
        and every stage, evidence in organs[base.stem].timeline.stages {
          if evidence is :listed(kind) {
            kind is :stem or (kind is :bud and not organ.timeline.is_known_in(0, stage + 1))
          }
        }
    }
  }
}

// Returns the plant with just this period's dates to show, or none if it has no date then.
pub fn Plant.during(take self, period: Period) -> Plant? {
  claim (result is none) == not (old @dates).any(date => period.has(date))
  claim if result is some(shown) {
    every stage, date in shown.dates {
      (shown.first_shown <= stage <= shown.last_shown) == period.has(date)
    }
  }

  // No history is cut off, or an organ that's only seen again after the period would seem shed.
  claim if result is some(shown) {
    identical(shown, Plant {
      ..old self,
      first_shown: shown.first_shown,
      last_shown: shown.last_shown,
    })
  }

  first_shown = try @dates.find_where(date => period.has(date))
  last_shown = try @dates.find_last_where(date => period.has(date))
  Plant { ..self, first_shown, last_shown }
}

pub fn Plant.shown_count(self) -> Size { @last_shown - @first_shown + 1 }

// Returns the stage of one of the dates that are shown, given its position among those.
pub fn Plant.shown_stage(self, position: Size) -> Size {
  require position < @shown_count()

  // Other claims rely on this: the dates shown begin at `first_shown` and go up to `last_shown`.
  claim result - position == @first_shown
  claim (position == @shown_count() - 1) == (result == @last_shown)

  @first_shown + position
}

// The picture keeps no room for an organ that's only known after the last date shown.
pub spec fn Plant.needs_room(self, organ: Int) -> Bool {
  0 <= organ < @organs.size and @organs[organ].timeline.is_known_in(0, @last_shown + 1)
}

pub fn Plant.status(self, organ: Size, stage: Size) -> Status {
  require organ < @organs.size, stage < @dates.size

  spec own = @organs[organ].timeline
  claim (result is :to_come) == not own.is_known_in(0, stage + 1)
  claim (result is :shed) == (stage >= @endings[organ].stage and @endings[organ].loss is :shed)
  claim (result is :cut) == (stage >= @endings[organ].stage and @endings[organ].loss is :cut)
  claim (result is :seen) == (stage < @endings[organ].stage and own.is_seen(stage, @visits))

  // Nobody is told that an organ fell off when a later list has it.
  claim every later in stage..@dates.size {
    if own.stages[later] is :listed(_) { result is not :shed | :cut }
  }

  ending = @endings[organ]
  if stage >= ending.stage {
    return if ending.loss is :cut { :cut } else { :shed }
  }

  timeline = @organs[organ].timeline
  if timeline.is_seen(stage, @visits) { return :seen }
  if timeline.stages[..stage + 1].all(evidence => evidence is :missing) {
    :to_come
  } else {
    :unobserved
  }
}

pub fn Plant.is_newly_lost(self, organ: Size, stage: Size) -> Bool {
  require organ < @organs.size, stage < @dates.size

  claim result
    == (stage > 0
      and @status(organ, stage - 1).is_standing()
      and @status(organ, stage) is :shed | :cut)

  stage == @endings[organ].stage
}

// Returns how the nearest of this date's loss lines takes the organ, by its own name or a stem's.
pub spec fn taken(plant: Plant, organ: Size, stage: Size) -> Loss? {
  decreases organ

  if organ >= plant.organs.size { return none }
  if plant.noted_endings[organ] is some(noted) and noted.stage == stage { return noted.loss }
  taken(plant, (try plant.organs[organ].base).stem, stage)
}

fn Plant.is_standing_stem(self, organ: Size, stage: Size) -> Bool {
  @status(organ, stage).is_standing() and @organs[organ].timeline.kind(stage) == :stem
}

// Counts the standing stems of one order among the first few organs.
pub spec fn Plant.stems_among(self, few: Int, order: Int, stage: Size) -> Int {
  range_list(0, few).count(
    at => @orders[at] == order
      and @status(at, stage) is :seen | :unobserved
      and @organs[at].timeline.kind(stage) == :stem
  )
}

// Returns how many stems of each order are standing, up to the highest order of any organ.
pub fn Plant.tally(self, stage: Size) -> List<Size> {
  require stage < @dates.size

  claim every order in @orders { order < result.size }
  claim every order, count in result { count == @stems_among(@organs.size, order, stage) }
  claim every at, organ in @organs {
    if @status(at, stage) is :seen | :unobserved and organ.timeline.kind(stage) == :stem {
      result[@orders[at]] > 0
    }
  }

  highest = @orders.max() else 0  // A seed still gets a count for order 0.
  var counts = List<Size>.filled(highest + 1, 0)
  for at in 0..@organs.size {
    invariant every order, count in counts { count == @stems_among(at, order, stage) }

    if @is_standing_stem(at, stage) { counts[@orders[at]] += 1 }
  }

  counts
}
