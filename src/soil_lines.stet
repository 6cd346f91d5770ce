// A plain date with no `soil:` line may be a short one whose word was forgotten, so it isn't
// trusted to shed what it leaves off. An empty date is, as that's how to say that the plant is
// gone.
import time { Date }
import ./notes { Record }
import ./plant { Plant, losses_last, taken }
import ./refusals

// Something is written under this date, but not its `soil:` line.
pub spec fn lacks_soil_line(record: Record, date: Date) -> Bool {
  (record.sightings.any(seen => seen.date == date)
      or record.loss_lines.any(line => line.date == date))
    and not record.sightings.any(seen => seen.date == date and seen.site is :soil)
}

// No organ is shed at this stage just for being left off its list.
pub spec fn loses_only_by_lines(plant: Plant, stage: Size) -> Bool {
  every organ, ending in plant.endings {
    if ending.stage == stage { taken(plant, organ, stage) is not none }
  }
}

// Refuses the earliest date that has no `soil:` line, and would shed what it leaves off.
pub fn check(plant: Plant, record: Record) {
  claim succeeds == every stage, date in plant.dates {
    if lacks_soil_line(record, date) { loses_only_by_lines(plant, stage) }
  }

  doubtful = dates_lacking_soil_line(record)
  for stage, date in plant.dates {
    if not doubtful.has(date) { continue }
    left_off = first_left_off(plant, stage) else continue
    heading = record.heading_of(date)
    fail refusals.no_soil_line(heading, date, plant.organs[left_off].name, plant.organs[0].name)
  }
}

fn dates_lacking_soil_line(record: Record) -> Set<Date> {
  claim every date: Date { result.has(date) == lacks_soil_line(record, date) }

  written = record.sightings.map(seen => seen.date) + record.loss_lines.map(line => line.date)
  in_soil = record.sightings.filter(seen => seen.site is :soil).map(seen => seen.date)
  Set.of(written).difference(Set.of(in_soil))
}

// Returns the first organ that's shed at this stage with no loss line to take it.
fn first_left_off(plant: Plant, stage: Size) -> Size? {
  require stage < plant.dates.size

  claim (result is none) == loses_only_by_lines(plant, stage)

  for at, organ in plant.organs {
    if plant.endings[at].stage != stage or plant.noted_endings[at] is not none { continue }
    if organ.base is some(base) and plant.endings[base.stem].stage == stage { continue }

    // Its stem still stands, so no loss line further down takes it either.
    if organ.base is some(base) {
      proof losses_last(plant, base.stem, stage, stage)
    }

    return at
  }

  none
}
