// What the lists say of one organ on each of its plant's dates: its kind, and whether it's seen or
// new. A stage is a date's position among all of those dates. `endings.decide` works out when the
// organ is lost, and `Plant.status` puts the two together.
import ./notes { Kind, Visit }

// What one date's list says about an organ. A stem is implied if the list leaves it out, but has
// something that grows from it, however far up.
pub type Evidence = missing | implied | listed(Kind)

pub type Status = to_come | seen | unobserved | shed | cut

pub fn Status.is_standing(self) -> Bool { self is :seen | :unobserved }

pub fn Status.is_lost(self) -> Bool { self is :shed | :cut }

pub data Timeline { stages: List<Evidence> }

pub spec fn Timeline.is_known_in(self, from: Int, to: Int) -> Bool {
  any at in 0..@stages.size { from <= at < to and @stages[at] is not :missing }
}

// Returns the stage after the last at which the organ is known to be there.
pub fn Timeline.known_until(self) -> Size {
  claim @is_known_in(result - 1, result) and not @is_known_in(result, @stages.size)

  last = @stages.find_last_where(evidence => evidence is not :missing)
    else panic("every organ was sighted")
  last + 1
}

// The organ is listed at this stage, or else at an earlier one with no plain date after it.
pub spec fn Timeline.is_listed_lately(self, stage: Int, visits: [Visit]) -> Bool {
  any at in 0..stage + 1 {
    @stages[at] is :listed(_) and every later in at + 1..stage + 1 { visits[later] is not :plain }
  }
}

// Returns whether an organ that's standing was seen. A list of changes vouches for what's left off,
// but not for what the last plain date had already missed.
pub fn Timeline.is_seen(self, stage: Size, visits: [Visit]) -> Bool {
  require stage < @stages.size, visits.size == @stages.size

  claim result
    == if visits[stage] is :changes {
      @is_listed_lately(stage, visits)
    } else {
      @stages[stage] is :listed(_)
    }

  if visits[stage] is not :changes { return @stages[stage] is :listed(_) }
  for at in reverse 0..stage + 1 {
    if @stages[at] is :listed(_) { return true }
    if visits[at] is :plain { return false }
  }

  false
}

// Returns what the organ was last known to be, or none if it's still to come.
pub fn Timeline.kind(self, stage: Size) -> Kind? {
  require stage < @stages.size

  claim (result is none) == not @is_known_in(0, stage + 1)
  claim every at in 0..stage + 1 {
    if not @is_known_in(at + 1, stage + 1) {
      (if @stages[at] is :listed(kind) { result == kind })
        and (if @stages[at] is :implied { result == :stem })
    }
  }

  match try @stages[..stage + 1].last_where(evidence => evidence is not :missing) {
    :listed(kind) => kind
    :implied => :stem
    :missing => none
  }
}

// An organ is new when it's first known to be there, and again when a bud opens into a stem or a
// flower. The first date has nothing to compare with.
pub fn Timeline.is_new(self, stage: Size) -> Bool {
  require stage < @stages.size

  claim if result { stage > 0 and @stages[stage] is not :missing }

  // Nothing joins the picture unmarked, and no bud turns into a branch unmarked.
  claim if stage > 0 and not @is_known_in(0, stage) and @is_known_in(0, stage + 1) { result }

  claim if stage > 0 and @stages[stage] is :implied { result == (@kind(stage - 1) != :stem) }

  // One that was known before is new exactly when its kind has changed since, whatever the gap.
  claim every last in 0..stage {
    if @stages[stage] is :listed(kind) and not @is_known_in(last + 1, stage) {
      (if @stages[last] is :listed(earlier) { result == (kind != earlier) })
        and (if @stages[last] is :implied { result == (kind is not :stem) })
    }
  }

  stage > 0 and @kind(stage) != @kind(stage - 1)
}

// Returns a stem's timeline, with what follows from that of an organ that grows on it.
pub fn Timeline.implied_by(self, organ: Timeline) -> Timeline {
  require organ.stages.size == @stages.size

  claim result.stages.size == @stages.size
  claim every at, evidence in result.stages {
    if @stages[at] is :missing and organ.stages[at] is not :missing {
      evidence is :implied
    } else {
      evidence == @stages[at]
    }
  }

  var stages = @stages
  for at, evidence in organ.stages {
    if stages[at] is :missing and evidence is not :missing { stages[at] = :implied }
  }

  Timeline { stages }
}
