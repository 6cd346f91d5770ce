// How the claims on sightings.stet and tree.stet add up to those on `combine`.
part of history

proof fn sightings_are_shown(all: [Sighting], sightings: Sightings, combined: Plant) {
  require is_consistent(sightings), comes_from(sightings, all), includes(sightings, all)
  require is_dated(sightings, combined.dates),
    are_as_sighted(combined.organs, sightings, combined.dates)
  require every name, _ in sightings { has_organ(combined.organs, name) }

  claim shows_all(combined, all) and shows_only(combined, all)

  prove every at, organ in combined.organs {
    every stage, evidence in organ.timeline.stages {
      if evidence is :listed(_) {
        any sighting in all { shows(combined, sighting, at, stage) }
      }
    }
  }
}
