// Words the refusals of notes whose lines can each be read, but that don't add up to a plant. Each
// names the line at fault. A line that can't be read is refused in notes.stet.
import time { Date }
import ./notes { Heading, LossLine, Mistake, Record, Sighting, Site }
import ./plant { NotAStem }

pub fn no_arrangement(record: Record) -> Mistake {
  of_plant(record, "needs `leaves alternate` or `leaves paired`")
}

pub fn no_main_stem(record: Record) -> Mistake {
  of_plant(record, "needs a main stem, such as `soil: stem main`")
}

pub fn short_first_date(heading: Heading, date: Date, plant_name: Str) -> Mistake {
  Mistake {
    source: heading.source,
    message: "{date} is the earliest date of {plant_name}, so it can't be `{heading.visit.name}`",
  }
}

pub fn no_soil_line(heading: Heading, date: Date, left_off: Str, main_stem: Str) -> Mistake {
  Mistake {
    source: heading.source,
    message: "{date} has no `soil:` line, and would shed {left_off}: "
      + "write `changes` or `partial` after the date, "
      + "or add `soil: stem {main_stem}` to a full list",
  }
}

pub fn listed_twice(next: Sighting, last: Sighting) -> Mistake {
  of_sighting(next, "is already listed for {next.date}, at {last.source}")
}

pub fn moved(next: Sighting, last: Sighting) -> Mistake {
  of_sighting(next, "can't move: it's {describe_site(last.site)} at {last.source}")
}

pub fn changed_kind(next: Sighting, last: Sighting) -> Mistake {
  of_sighting(next, "can't become a {next.kind.name}: it's a {last.kind.name} at {last.source}")
}

pub fn second_main_stem(sighting: Sighting, main_stem: Str) -> Mistake {
  of_sighting(sighting, "can't be in the soil as well as {main_stem}")
}

pub fn wrong_kind_in_soil(sighting: Sighting) -> Mistake {
  of_sighting(sighting, "is in the soil, so it has to be a stem")
}

pub fn on_unlisted_stem(sighting: Sighting, stem: Str) -> Mistake {
  of_sighting(sighting, "is on {stem}, which is never listed")
}

pub fn on_loop_of_stems(sighting: Sighting) -> Mistake {
  of_sighting(sighting, "doesn't lead back to the soil, as the stems below it form a loop")
}

pub fn not_a_stem(sighting: Sighting, fault: NotAStem) -> Mistake {
  of_sighting(
    sighting,
    "is a {fault.kind.name} here, but {fault.child} grows from it on {fault.child_date}",
  )
}

// The line names the sighting's organ, or a stem that it's on.
pub fn listed_after_loss(sighting: Sighting, line: LossLine) -> Mistake {
  subject = if sighting.name == line.name { "it" } else { "it's on {line.name}, which" }
  of_sighting(sighting, "can't be listed for {sighting.date}: {subject} was {describe_loss(line)}")
}

pub fn lost_twice(line: LossLine, earlier: LossLine) -> Mistake {
  of_loss_line(line, "was already {describe_loss(earlier)}")
}

pub fn lost_after_its_stem(line: LossLine, stem_line: LossLine) -> Mistake {
  of_loss_line(line, "went with {stem_line.name}, which was {describe_loss(stem_line)}")
}

pub fn lost_but_never_listed(line: LossLine) -> Mistake {
  of_loss_line(line, "isn't known before {line.date}")
}

pub fn lost_before_known(line: LossLine, first: Sighting) -> Mistake {
  of_loss_line(line, "isn't known before {line.date}, as it's first listed at {first.source}")
}

fn of_plant(record: Record, complaint: Str) -> Mistake {
  Mistake { source: record.source, message: "{record.name} {complaint}" }
}

fn of_sighting(sighting: Sighting, complaint: Str) -> Mistake {
  Mistake { source: sighting.source, message: "{sighting.name} {complaint}" }
}

fn of_loss_line(line: LossLine, complaint: Str) -> Mistake {
  Mistake { source: line.source, message: "{line.name} {complaint}" }
}

fn describe_site(site: Site) -> Text {
  match site {
    :soil => "in the soil"
    :joint(stem, number) => "on {stem} {number}"
  }
}

fn describe_loss(line: LossLine) -> Text { "{line.loss.name} on {line.date}, at {line.source}" }
