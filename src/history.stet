// Combines a plant's dated lists into one history, and refuses lists that contradict each other.
part proofs/history

import time { Date }
import ./endings { Clash }
import ./losses
import ./notes { Joint, Mistake, Record, Sighting, Site, Visit }
import ./plant { Base, NotAStem, Organ, Plant, is_in_order }
import ./refusals
import ./sightings { Sightings, all_agree, comes_from, includes, is_consistent, sightings_of }
import ./soil_lines { lacks_soil_line, loses_only_by_lines }
import ./timeline { Evidence, Timeline }

spec fn grows_at(organs: [Organ], at: Int, site: Site) -> Bool {
  match site {
    :soil => organs[at].base is none
    :joint(stem, number) => organs[at].base is some(base)
      and base.stem < organs.size
      and organs[base.stem].name == stem
      and base.joint == number
  }
}

// This organ has the sighting's name, stem and joint, and is listed as its kind on its date.
spec fn shows(plant: Plant, sighting: Sighting, at: Int, stage: Int) -> Bool {
  plant.organs[at].name == sighting.name
    and grows_at(plant.organs, at, sighting.site)
    and plant.dates[stage] == sighting.date
    and plant.organs[at].timeline.stages[stage] == :listed(sighting.kind)
}

spec fn shows_all(plant: Plant, all: [Sighting]) -> Bool {
  every sighting in all {
    any at in 0..plant.organs.size {
      any stage in 0..plant.dates.size { shows(plant, sighting, at, stage) }
    }
  }
}

spec fn shows_only(plant: Plant, all: [Sighting]) -> Bool {
  every at, organ in plant.organs {
    (any sighting in all { sighting.name == organ.name })
      and every stage, evidence in organ.timeline.stages {
        if evidence is :listed(_) {
          any sighting in all { shows(plant, sighting, at, stage) }
        }
      }
  }
}

spec fn has_distinct_names(organs: [Organ]) -> Bool {
  every later in 0..organs.size {
    every earlier in 0..later { organs[earlier].name != organs[later].name }
  }
}

pub fn combine(record: Record) -> Plant {
  claim if not all_agree(record.sightings) { fails }
  claim if succeeds {
    result.name == record.name and result.arrangement == record.arrangement
  }

  claim if succeeds {
    is_permutation(result.dates, record.headings.keys()) and is_in_order(result.dates)
  }

  claim if succeeds {
    result.visits[0] is :full and every stage, date in result.dates {
      record.headings.get(date)?.visit == result.visits[stage]
    }
  }

  // No sighting is dropped or moved, no organ is split in two, and nothing is made up.
  claim if succeeds {
    shows_all(result, record.sightings) and has_distinct_names(result.organs)
  }

  claim if succeeds { shows_only(result, record.sightings) }
  claim if succeeds {
    losses.are_matched(record.loss_lines, result.loss_lines, result.organs, result.dates)
  }

  // A list that leaves out even the main stem is no evidence that anything else is gone.
  claim if succeeds {
    every stage, date in result.dates {
      if lacks_soil_line(record, date) { loses_only_by_lines(result, stage) }
    }
  }

  arrangement = record.arrangement else fail refusals.no_arrangement(record)

  dates = record.headings.keys().sorted()
  visits = visits_on(dates, record)
  lost = losses.by_name(record.loss_lines)
  sighted = sightings.by_name(record.sightings, lost)
  is_unsprouted = not dates.is_empty() and sighted.is_empty() and lost.is_empty()
  organs = if is_unsprouted {
    List<Organ>()
  } else {
    connect(find_main_stem(record, sighted), sighted, dates)
  }

  loss_lines = losses.by_organ(lost, organs, dates)
  prove losses.are_matched(record.loss_lines, loss_lines, organs, dates)
  combined = Plant(record.name, arrangement, dates, visits, organs, loss_lines) catch e {
    fail match e {
      Clash(clash) => losses.explain(clash, lost, record)
      NotAStem(fault) => bearer_mistake(fault, sighted)
    }
  }

  soil_lines.check(combined, record)
  proof sightings_are_shown(record.sightings, sighted, combined)
  combined
}

fn visits_on(dates: [Date], record: Record) -> List<Visit> {
  claim if succeeds {
    result.size == dates.size
      and (result.is_empty() or result[0] is :full)
      and every stage, date in dates { record.headings.get(date)?.visit == result[stage] }
  }

  headings = dates.map(date => record.heading_of(date))
  if headings.first() is some(first) and first.visit is not :full {
    fail refusals.short_first_date(first, dates[0], record.name)
  }

  headings.map(heading => heading.visit)
}

fn find_main_stem(record: Record, sightings: Sightings) -> Text {
  proved require is_consistent(sightings)

  claim if succeeds {
    sightings.has(result)
      and every name, seen in sightings { (seen[0].site is :soil) == (name == result) }
  }

  var main: Text? = none
  for name, seen in sightings {
    invariant if main is some(found) { sightings.has(found) and not _rest.has(found) }
    invariant every other, its in sightings {
      _rest.has(other) or (its[0].site is :soil) == (main == other)
    }

    if seen[0].site is not :soil { continue }
    if main is some(other) { fail refusals.second_main_stem(seen[0], other) }

    if seen[0].kind is not :stem { fail refusals.wrong_kind_in_soil(seen[0]) }

    main = name
  }

  main else fail refusals.no_main_stem(record)
}

// The organs that each stem bears, and their joints, by the stem's name.
type Borne = Map<Text, List<(Text, Joint)>>

fn by_stem(sightings: Sightings) -> Borne {
  claim if succeeds { are_on_their_stems(result, sightings) }
  claim if succeeds {
    every _, seen in sightings {
      if seen.size > 0 and seen[0].site is :joint(stem, _) { result.has(stem) }
    }
  }

  var borne = Borne()
  for name, seen in sightings {
    invariant every stem, organs in borne {
      every at, (other, joint) in organs {
        not _rest.has(other)
          and sightings.get(other) is some(its)
          and its.size > 0
          and its[0].site == :joint(stem, joint)
          and every earlier in 0..at { organs[earlier].0 != other }
      }
    }

    invariant every other, its in sightings {
      if not _rest.has(other) and its.size > 0 and its[0].site is :joint(stem, joint) {
        borne.get(stem) is some(organs) and organs.has((other, joint))
      }
    }

    :joint(stem, joint) = seen[0].site else continue
    if not sightings.has(stem) { fail refusals.on_unlisted_stem(seen[0], stem) }
    borne.get_or_insert(stem, []).push((name, joint))
  }

  borne
}

// Lists the organs outward from the main stem. Those on one stem stay in order of first sighting.
fn connect(main: Str, sightings: Sightings, dates: [Date]) -> List<Organ> {
  proved require is_consistent(sightings), is_dated(sightings, dates)
  proved require sightings.has(main),
    every name, seen in sightings { (seen[0].site is :soil) == (name == main) }

  claim if succeeds {
    has_distinct_names(result) and are_as_sighted(result, sightings, dates)
  }

  claim if succeeds {
    every name, _ in sightings { has_organ(result, name) }
  }

  claim if succeeds {
    every each in result { not each.timeline.stages.has(:implied) }
  }

  var waiting = by_stem(sightings)
  var organs: List<Organ> = [organ(main, none, sightings, dates)], stem: Size = 0
  while stem < organs.size {
    invariant are_on_their_stems(waiting, sightings)
    invariant has_distinct_names(organs) and are_as_sighted(organs, sightings, dates)
    invariant every name, seen in sightings {
      has_organ(organs, name) == not (seen[0].site is :joint(parent, _) and waiting.has(parent))
    }

    borne = waiting.swap_remove(organs[stem].name) else []
    spec before = organs
    for done, (name, joint) in borne {
      invariant organs.size == before.size + done
      invariant every at in before.size..organs.size {
        organs[at].name == borne[at - before.size].0
      }

      invariant are_as_sighted(organs, sightings, dates)

      organs.push(organ(name, Base { stem, joint }, sightings, dates))
    }

    stem += 1
  }

  for _, seen in sightings {
    if seen[0].site is :joint(parent, _) and waiting.has(parent) {
      fail refusals.on_loop_of_stems(seen[0])
    }
  }

  organs
}

fn organ(name: Str, base: Base?, sightings: Sightings, dates: [Date]) -> Organ {
  proved require is_consistent(sightings), is_dated(sightings, dates)

  claim result.name == name and result.base == base
  claim sightings.get(name) is some(seen) and lists(result.timeline, seen, dates)
  claim not result.timeline.stages.has(:implied)

  var stages = List<Evidence>.filled(dates.size, :missing)
  seen = sightings_of(name, sightings)
  for at, sighting in seen {
    invariant lists(Timeline { stages }, seen[..at], dates)

    stages[dates.partition_point(date => date < sighting.date)] = :listed(sighting.kind)
  }

  Organ { name, base, timeline: Timeline { stages } }
}

fn bearer_mistake(fault: NotAStem, sightings: Sightings) -> Mistake {
  sighting = sightings_of(fault.bearer, sightings).first_where(seen => seen.date == fault.date)
    else panic("what's listed was sighted")
  refusals.not_a_stem(sighting, fault)
}
