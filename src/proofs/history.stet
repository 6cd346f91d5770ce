// What each step of combining knows, and how that adds up to the claims on `combine`.
part of history

spec fn is_dated(sightings: Sightings, dates: [Date]) -> Bool {
  is_in_order(dates) and every _, seen in sightings {
    every sighting in seen { dates.has(sighting.date) }
  }
}

// The timeline lists an organ on just the dates when it was seen, as the kind that it was then.
spec fn lists(timeline: Timeline, seen: [Sighting], dates: [Date]) -> Bool {
  timeline.stages.size == dates.size and every stage, evidence in timeline.stages {
    (every sighting in seen {
      if sighting.date == dates[stage] { evidence == :listed(sighting.kind) }
    }) and (evidence is not :listed(_) or any sighting in seen { sighting.date == dates[stage] })
  }
}

spec fn has_organ(organs: [Organ], name: Str) -> Bool {
  any organ in organs { organ.name == name }
}

spec fn are_as_sighted(organs: [Organ], sightings: Sightings, dates: [Date]) -> Bool {
  every at, organ in organs {
    sightings.get(organ.name) is some(seen)
      and seen.size > 0
      and grows_at(organs, at, seen[0].site)
      and lists(organ.timeline, seen, dates)
  }
}

// Each stem that's here has all of its organs, once each, and no others.
spec fn are_on_their_stems(borne: Borne, sightings: Sightings) -> Bool {
  every stem, organs in borne {
    (every at, (name, joint) in organs {
      sightings.get(name) is some(seen)
        and seen.size > 0
        and seen[0].site == :joint(stem, joint)
        and every earlier in 0..at { organs[earlier].0 != name }
    })
      and every name, seen in sightings {
        if seen.size > 0 and seen[0].site is :joint(parent, joint) and parent == stem {
          organs.has((name, joint))
        }
      }
  }
}

proof fn sightings_are_shown(all: [Sighting], sightings: Sightings, combined: Plant) {
  require is_consistent(sightings), comes_from(sightings, all), includes(sightings, all)
  require is_dated(sightings, combined.dates),
    are_as_sighted(combined.organs, sightings, combined.dates)
  require every name, _ in sightings { has_organ(combined.organs, name) }

  claim shows_all(combined, all) and shows_only(combined, all)

  prove every at, organ in combined.organs {
    every stage, evidence in organ.timeline.stages {
      if evidence is :listed(_) {
        any sighting in all { shows(combined, sighting, at, stage) }
      }
    }
  }
}
