// Groups a plant's sightings by organ, and refuses those of one organ that contradict each other.
import ./losses { Losses }
import ./notes { Kind, Sighting }
import ./refusals

// Each organ's sightings by its name, earliest first. The organs are in order of first sighting.
pub type Sightings = Map<Text, List<Sighting>>

// An organ is listed once a date and never moves. Only a bud changes, and never into a leaf.
spec fn can_follow(earlier: Sighting, later: Sighting) -> Bool {
  earlier.date < later.date
    and earlier.site == later.site
    and (earlier.kind == later.kind or (earlier.kind is :bud and later.kind is not :leaf))
}

pub spec fn all_agree(all: [Sighting]) -> Bool {
  every second in 0..all.size {
    every first in 0..second {
      all[first].name != all[second].name
        or can_follow(all[first], all[second])
        or can_follow(all[second], all[first])
    }
  }
}

// Each organ has its own sightings, and they agree.
pub spec fn is_consistent(sightings: Sightings) -> Bool {
  every name, seen in sightings {
    seen.size > 0 and every at, sighting in seen {
      sighting.name == name and every earlier in 0..at { can_follow(seen[earlier], sighting) }
    }
  }
}

pub spec fn comes_from(sightings: Sightings, all: [Sighting]) -> Bool {
  every _, seen in sightings {
    every sighting in seen { all.has(sighting) }
  }
}

pub spec fn includes(sightings: Sightings, all: [Sighting]) -> Bool {
  every sighting in all {
    sightings.get(sighting.name) is some(seen) and seen.has(sighting)
  }
}

pub fn by_name(all: [Sighting], lost: Losses) -> Sightings {
  claim if succeeds {
    is_consistent(result) and comes_from(result, all) and includes(result, all)
  }

  claim if succeeds { all_agree(all) }

  var sightings = Sightings()
  sorted = all.sorted_by(each => each.date)
  for at, sighting in sorted {
    invariant is_consistent(sightings)
    invariant comes_from(sightings, sorted[..at])
    invariant includes(sightings, sorted[..at])
    invariant all_agree(sorted[..at])

    edit earlier = sightings.get_or_insert(sighting.name, [])
    if earlier.last() is some(last) {
      // Regrowth that's given a lost organ's name may not match it, but the loss is the real
      // trouble.
      if lost.get(sighting.name) is some(line) and last.date < line.date <= sighting.date {
        fail refusals.listed_after_loss(sighting, line)
      }

      check_follows(last, sighting)
    }

    earlier.push(sighting)
  }

  sightings
}

table can_become(from: Kind, to: Kind) -> Bool {
  :bud    | :bud or :stem or :flower => true
  :stem   | :stem                    => true
  :leaf   | :leaf                    => true
  :flower | :flower                  => true
  _       | _                        => false
}

fn check_follows(last: Sighting, next: Sighting) {
  if last.date == next.date { fail refusals.listed_twice(next, last) }

  if last.site != next.site { fail refusals.moved(next, last) }

  if not can_become(last.kind, next.kind) { fail refusals.changed_kind(next, last) }
}

pub fn sightings_of(name: Str, sightings: Sightings) -> [Sighting] {
  sightings.get(name) else panic("an organ's name comes from a sighting")
}
