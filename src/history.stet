// Combines a plant's dated lists into one history, and refuses lists that contradict each other.
import time { Date }
import ./notes { Kind, Mistake, Record, Sighting, Site }
import ./plant { Base, Organ, Plant }
import ./timeline { Evidence, Timeline }

// Each organ's sightings by its name, earliest first. The organs are in order of first sighting.
type Sightings = Map<Text, List<Sighting>>

pub fn combine(record: Record) -> Plant {
  arrangement = record.arrangement else fail Mistake {
    source: record.source,
    message: "{record.name} needs `leaves alternate` or `leaves paired`",
  }

  dates = record.dates.sorted()
  sightings = by_organ(record.sightings)
  organs = connect(find_main_stem(record, sightings), sightings, dates)
  combined = Plant(record.name, arrangement, dates, organs)
  check_bearers(combined, sightings)
  combined
}

fn by_organ(all: [Sighting]) -> Sightings {
  var sightings = Sightings()
  for sighting in all.sorted_by(each => each.date) {
    edit earlier = sightings.get_or_insert(sighting.name, [])
    if earlier.last() is some(last) { check_follows(last, sighting) }
    earlier.push(sighting)
  }

  sightings
}

fn mistake(sighting: Sighting, complaint: Str) -> Mistake {
  Mistake { source: sighting.source, message: "{sighting.name} {complaint}" }
}

table can_become(from: Kind, to: Kind) -> Bool {
  :bud    | :bud or :stem or :flower => true
  :stem   | :stem                    => true
  :leaf   | :leaf                    => true
  :flower | :flower                  => true
  _       | _                        => false
}

fn check_follows(last: Sighting, next: Sighting) {
  if last.date == next.date {
    fail mistake(next, "is already listed for {next.date}, at {last.source}")
  }

  if last.site != next.site {
    fail mistake(next, "can't move: it's {describe(last.site)} at {last.source}")
  }

  if not can_become(last.kind, next.kind) {
    fail mistake(next, "can't become a {next.kind.name}: it's a {last.kind.name} at {last.source}")
  }
}

fn describe(site: Site) -> Text {
  match site {
    :soil => "in the soil"
    :joint(stem, number) => "on {stem} {number}"
  }
}

fn find_main_stem(record: Record, sightings: Sightings) -> Text {
  var main: Text? = none
  for name, seen in sightings {
    if seen[0].site is not :soil { continue }
    if main is some(other) {
      fail mistake(seen[0], "can't be in the soil as well as {other}")
    }

    if seen[0].kind is not :stem {
      fail mistake(seen[0], "is in the soil, so it has to be a stem")
    }

    main = name
  }

  main else fail Mistake {
    source: record.source,
    message: "{record.name} needs a main stem, such as `soil: stem main`",
  }
}

// Lists the organs outward from the main stem. Those on one stem stay in order of first sighting.
fn connect(main: Str, sightings: Sightings, dates: [Date]) -> List<Organ> {
  var waiting = Map<Text, List<(Text, notes.Joint)>>()
  for name, seen in sightings {
    :joint(stem, joint) = seen[0].site else continue
    if not sightings.has(stem) { fail mistake(seen[0], "is on {stem}, which is never listed") }
    waiting.get_or_insert(stem, []).push((name, joint))
  }

  var organs: List<Organ> = [organ(main, none, sightings, dates)], stem: Size = 0
  while stem < organs.size {
    for (name, joint) in waiting.swap_remove(organs[stem].name) else [] {
      organs.push(organ(name, Base { stem, joint }, sightings, dates))
    }

    stem += 1
  }

  for _, seen in sightings {
    if seen[0].site is :joint(parent, _) and waiting.has(parent) {
      fail mistake(seen[0], "doesn't lead back to the soil, as the stems below it form a loop")
    }
  }

  organs
}

fn sightings_of(name: Str, sightings: Sightings) -> [Sighting] {
  sightings.get(name) else panic("an organ's name comes from a sighting")
}

fn organ(name: Str, base: Base?, sightings: Sightings, dates: [Date]) -> Organ {
  var stages = List<Evidence>.filled(dates.size, :missing)
  for sighting in sightings_of(name, sightings) {
    stages[dates.partition_point(date => date < sighting.date)] = :listed(sighting.kind)
  }

  Organ { name, base, timeline: Timeline { stages } }
}

// Whatever bears an organ has to be a stem by the time that organ appears.
fn check_bearers(combined: Plant, sightings: Sightings) {
  for child in combined.organs {
    base = child.base else continue
    stage = child.timeline.stages.find_where(evidence => evidence is not :missing)
      else panic("every organ was sighted")
    date = combined.dates[stage]
    for seen in sightings_of(combined.organs[base.stem].name, sightings) {
      if seen.kind is :stem or (seen.kind is :bud and seen.date < date) { continue }
      fail mistake(seen, "is a {seen.kind.name} here, but {child.name} grows from it on {date}")
    }
  }
}
