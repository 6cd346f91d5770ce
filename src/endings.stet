// Decides when each organ is lost. It stands on every date from when it's first known until then.
import ./notes { Visit }
import ./timeline { Timeline }

// Returns the stage at which an organ is shed, or the number of stages if it never is. Only a full
// list can show that by leaving it off.
pub fn end_of(timeline: Timeline, visits: [Visit]) -> Size {
  last = timeline.stages.find_last_where(evidence => evidence is not :missing)
    else panic("every organ was sighted")
  next_full(visits, last + 1)
}

fn next_full(visits: [Visit], from: Size) -> Size {
  require from <= visits.size

  for stage in from..visits.size {
    if visits[stage] is :full { return stage }
  }

  visits.size
}
