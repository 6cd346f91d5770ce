// Joins a plant's organs into a tree, and refuses any that don't lead back to one main stem.
import time { Date }
import ./notes { Joint, Record, Sighting, Site }
import ./plant { Base, Organ, is_in_order }
import ./refusals
import ./sightings { Sightings, comes_from, is_consistent, sightings_of }
import ./timeline { Evidence, Timeline }

pub spec fn grows_at(organs: [Organ], at: Int, site: Site) -> Bool {
  match site {
    :soil => organs[at].base is none
    :joint(stem, number) => organs[at].base is some(base)
      and base.stem < organs.size
      and organs[base.stem].name == stem
      and base.joint == number
  }
}

pub spec fn has_distinct_names(organs: [Organ]) -> Bool {
  every later in 0..organs.size {
    every earlier in 0..later { organs[earlier].name != organs[later].name }
  }
}

pub spec fn is_dated(sightings: Sightings, dates: [Date]) -> Bool {
  is_in_order(dates) and every _, seen in sightings {
    every sighting in seen { dates.has(sighting.date) }
  }
}

pub spec fn has_organ(organs: [Organ], name: Str) -> Bool {
  any organ in organs { organ.name == name }
}

// The timeline lists an organ on just the dates when it was seen, as the kind that it was then.
spec fn lists(timeline: Timeline, seen: [Sighting], dates: [Date]) -> Bool {
  timeline.stages.size == dates.size and every stage, evidence in timeline.stages {
    (every sighting in seen {
      if sighting.date == dates[stage] { evidence == :listed(sighting.kind) }
    }) and (evidence is not :listed(_) or any sighting in seen { sighting.date == dates[stage] })
  }
}

pub spec fn are_as_sighted(organs: [Organ], sightings: Sightings, dates: [Date]) -> Bool {
  every at, organ in organs {
    sightings.get(organ.name) is some(seen)
      and seen.size > 0
      and grows_at(organs, at, seen[0].site)
      and lists(organ.timeline, seen, dates)
  }
}

// Returns the organs, with the main stem first and each of the others after its stem.
pub fn build(record: Record, sightings: Sightings, dates: [Date]) -> List<Organ> {
  proved require is_consistent(sightings), is_dated(sightings, dates)
  proved require comes_from(sightings, record.sightings)

  claim if succeeds {
    has_distinct_names(result) and are_as_sighted(result, sightings, dates)
  }

  claim if succeeds {
    every name, _ in sightings { has_organ(result, name) }
  }

  claim if succeeds {
    every each in result { not each.timeline.stages.has(:implied) }
  }

  // Only a seed may do without a main stem.
  if record.is_seed() { return [] }

  connect(find_main_stem(record, sightings), sightings, dates)
}

fn find_main_stem(record: Record, sightings: Sightings) -> Text {
  proved require is_consistent(sightings)

  claim if succeeds {
    sightings.has(result)
      and every name, seen in sightings { (seen[0].site is :soil) == (name == result) }
  }

  var main: Text? = none
  for name, seen in sightings {
    invariant if main is some(found) { sightings.has(found) and not _rest.has(found) }
    invariant every other, its in sightings {
      _rest.has(other) or (its[0].site is :soil) == (main == other)
    }

    if seen[0].site is not :soil { continue }
    if main is some(other) { fail refusals.second_main_stem(seen[0], other) }

    if seen[0].kind is not :stem { fail refusals.wrong_kind_in_soil(seen[0]) }

    main = name
  }

  main else fail refusals.no_main_stem(record)
}

// The organs that each stem bears, and their joints, by the stem's name.
type Borne = Map<Text, List<(Text, Joint)>>

// Each stem that's here has all of its organs, once each, and no others.
spec fn are_on_their_stems(borne: Borne, sightings: Sightings) -> Bool {
  every stem, organs in borne {
    (every at, (name, joint) in organs {
      sightings.get(name) is some(seen)
        and seen.size > 0
        and seen[0].site == :joint(stem, joint)
        and every earlier in 0..at { organs[earlier].0 != name }
    })
      and every name, seen in sightings {
        if seen.size > 0 and seen[0].site is :joint(parent, joint) and parent == stem {
          organs.has((name, joint))
        }
      }
  }
}

fn by_stem(sightings: Sightings) -> Borne {
  claim if succeeds { are_on_their_stems(result, sightings) }
  claim if succeeds {
    every _, seen in sightings {
      if seen.size > 0 and seen[0].site is :joint(stem, _) { result.has(stem) }
    }
  }

  var borne = Borne()
  for name, seen in sightings {
    invariant every stem, organs in borne {
      every at, (other, joint) in organs {
        not _rest.has(other)
          and sightings.get(other) is some(its)
          and its.size > 0
          and its[0].site == :joint(stem, joint)
          and every earlier in 0..at { organs[earlier].0 != other }
      }
    }

    invariant every other, its in sightings {
      if not _rest.has(other) and its.size > 0 and its[0].site is :joint(stem, joint) {
        borne.get(stem) is some(organs) and organs.has((other, joint))
      }
    }

    :joint(stem, joint) = seen[0].site else continue
    if not sightings.has(stem) { fail refusals.on_unlisted_stem(seen[0], stem) }
    borne.get_or_insert(stem, []).push((name, joint))
  }

  borne
}

// Lists the organs outward from the main stem. Those on one stem stay in order of first sighting.
fn connect(main: Str, sightings: Sightings, dates: [Date]) -> List<Organ> {
  proved require is_consistent(sightings), is_dated(sightings, dates)
  proved require sightings.has(main),
    every name, seen in sightings { (seen[0].site is :soil) == (name == main) }

  claim if succeeds {
    has_distinct_names(result) and are_as_sighted(result, sightings, dates)
  }

  claim if succeeds {
    every name, _ in sightings { has_organ(result, name) }
  }

  claim if succeeds {
    every each in result { not each.timeline.stages.has(:implied) }
  }

  var waiting = by_stem(sightings)
  var organs: List<Organ> = [organ(main, none, sightings, dates)], stem: Size = 0
  while stem < organs.size {
    invariant are_on_their_stems(waiting, sightings)
    invariant has_distinct_names(organs) and are_as_sighted(organs, sightings, dates)
    invariant every name, seen in sightings {
      has_organ(organs, name) == not (seen[0].site is :joint(parent, _) and waiting.has(parent))
    }

    borne = waiting.swap_remove(organs[stem].name) else []
    spec before = organs
    for done, (name, joint) in borne {
      invariant organs.size == before.size + done
      invariant every at in before.size..organs.size {
        organs[at].name == borne[at - before.size].0
      }

      invariant are_as_sighted(organs, sightings, dates)

      organs.push(organ(name, Base { stem, joint }, sightings, dates))
    }

    stem += 1
  }

  for _, seen in sightings {
    if seen[0].site is :joint(parent, _) and waiting.has(parent) {
      fail refusals.on_loop_of_stems(seen[0])
    }
  }

  organs
}

fn organ(name: Str, base: Base?, sightings: Sightings, dates: [Date]) -> Organ {
  proved require is_consistent(sightings), is_dated(sightings, dates)

  claim result.name == name and result.base == base
  claim sightings.get(name) is some(seen) and lists(result.timeline, seen, dates)
  claim not result.timeline.stages.has(:implied)

  var stages = List<Evidence>.filled(dates.size, :missing)
  seen = sightings_of(name, sightings)
  for at, sighting in seen {
    invariant lists(Timeline { stages }, seen[..at], dates)

    stages[dates.partition_point(date => date < sighting.date)] = :listed(sighting.kind)
  }

  Organ { name, base, timeline: Timeline { stages } }
}
