// Combines a plant's dated lists into one history, and refuses lists that contradict each other.
// If there are several mistakes, the order of the steps in `combine` decides which is reported.
part proofs/history

import time { Date }
import ./endings { Clash }
import ./losses
import ./notes { Mistake, Record, Sighting, Visit }
import ./plant { NotAStem, Plant, is_in_order }
import ./refusals
import ./sightings { Sightings, all_agree, comes_from, includes, is_consistent, sightings_of }
import ./soil_lines { lacks_soil_line, loses_only_by_lines }
import ./tree { are_as_sighted, grows_at, has_distinct_names, has_organ, is_dated }

// This organ has the sighting's name, stem and joint, and is listed as its kind on its date.
spec fn shows(plant: Plant, sighting: Sighting, at: Int, stage: Int) -> Bool {
  plant.organs[at].name == sighting.name
    and grows_at(plant.organs, at, sighting.site)
    and plant.dates[stage] == sighting.date
    and plant.organs[at].timeline.stages[stage] == :listed(sighting.kind)
}

spec fn shows_all(plant: Plant, all: [Sighting]) -> Bool {
  every sighting in all {
    any at in 0..plant.organs.size {
      any stage in 0..plant.dates.size { shows(plant, sighting, at, stage) }
    }
  }
}

spec fn shows_only(plant: Plant, all: [Sighting]) -> Bool {
  every at, organ in plant.organs {
    (any sighting in all { sighting.name == organ.name })
      and every stage, evidence in organ.timeline.stages {
        if evidence is :listed(_) {
          any sighting in all { shows(plant, sighting, at, stage) }
        }
      }
  }
}

pub fn combine(record: Record) -> Plant {
  claim if not all_agree(record.sightings) { fails }
  claim if succeeds {
    result.name == record.name and result.arrangement == record.arrangement
  }

  claim if succeeds {
    is_permutation(result.dates, record.headings.keys()) and is_in_order(result.dates)
  }

  claim if succeeds {
    result.visits[0] is :plain and every stage, date in result.dates {
      record.headings.get(date)?.visit == result.visits[stage]
    }
  }

  // No sighting is dropped or moved, no organ is split in two, and nothing is made up.
  claim if succeeds {
    shows_all(result, record.sightings) and has_distinct_names(result.organs)
  }

  claim if succeeds { shows_only(result, record.sightings) }
  claim if succeeds {
    losses.are_matched(record.loss_lines, result.noted_endings, result.organs, result.dates)
  }

  // A list that leaves out even the main stem is no evidence that anything else is gone.
  claim if succeeds {
    every stage, date in result.dates {
      if lacks_soil_line(record, date) { loses_only_by_lines(result, stage) }
    }
  }

  arrangement = record.arrangement else fail refusals.no_arrangement(record)
  dates = record.headings.keys().sorted()
  visits = visits_on(dates, record)
  lost = losses.by_name(record.loss_lines)
  sighted = sightings.by_name(record.sightings, lost)
  organs = tree.build(record, sighted, dates)
  noted = losses.noted_endings(lost, organs, dates)
  prove losses.are_matched(record.loss_lines, noted, organs, dates)
  combined = Plant(record.name, arrangement, dates, visits, organs, noted) catch e {
    fail match e {
      Clash(clash) => losses.explain(clash, lost, record)
      NotAStem(fault) => bearer_mistake(fault, sighted)
    }
  }

  soil_lines.check(combined, record)
  proof sightings_are_shown(record.sightings, sighted, combined)
  combined
}

fn visits_on(dates: [Date], record: Record) -> List<Visit> {
  claim if succeeds {
    result.size == dates.size
      and (result.is_empty() or result[0] is :plain)
      and every stage, date in dates { record.headings.get(date)?.visit == result[stage] }
  }

  headings = dates.map(date => record.heading_of(date))
  if headings.first() is some(first) and first.visit is not :plain {
    fail refusals.short_first_date(first, dates[0], record.name)
  }

  headings.map(heading => heading.visit)
}

fn bearer_mistake(fault: NotAStem, sightings: Sightings) -> Mistake {
  sighting = sightings_of(fault.bearer, sightings).first_where(seen => seen.date == fault.date)
    else panic("what's listed was sighted")
  refusals.not_a_stem(sighting, fault)
}
