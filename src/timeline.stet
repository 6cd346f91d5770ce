// Decides how one organ stands on each of its plant's dates. A stage is a date's position among
// them.
import ./notes { Kind }

// What one date's list says about an organ. A stem is implied if the list leaves it out, but has
// something that grows from it, however far up.
pub type Evidence = missing | implied | listed(Kind)

pub type Status = to_come | seen | unobserved | shed

pub fn Status.is_standing(self) -> Bool { self is :seen | :unobserved }

pub data Timeline { stages: List<Evidence> }

pub spec fn Timeline.is_known_in(self, from: Int, to: Int) -> Bool {
  any at in 0..@stages.size { from <= at < to and @stages[at] is not :missing }
}

pub fn Timeline.status(self, stage: Size) -> Status {
  require stage < @stages.size

  claim (result is :seen) == (@stages[stage] is :listed(_))
  claim (result is :to_come) == not @is_known_in(0, stage + 1)
  claim (result is :shed) == (@is_known_in(0, stage) and not @is_known_in(stage, @stages.size))

  // Nobody is told that an organ fell off when a later list has it.
  claim every later in stage..@stages.size {
    if @stages[later] is :listed(_) { result is not :shed }
  }

  if @stages[stage] is :listed(_) { return :seen }
  if @stages[..stage + 1].all(evidence => evidence is :missing) { return :to_come }
  if @stages[stage..].all(evidence => evidence is :missing) { :shed } else { :unobserved }
}

// Returns what the organ was last known to be, or none if it's still to come.
pub fn Timeline.kind(self, stage: Size) -> Kind? {
  require stage < @stages.size

  claim (result is none) == not @is_known_in(0, stage + 1)
  claim every at in 0..stage + 1 {
    if not @is_known_in(at + 1, stage + 1) {
      (if @stages[at] is :listed(kind) { result == kind })
        and (if @stages[at] is :implied { result == :stem })
    }
  }

  match try @stages[..stage + 1].last_where(evidence => evidence is not :missing) {
    :listed(kind) => kind
    :implied => :stem
    :missing => none
  }
}

// An organ is new when it's first known to be there, and again when a bud opens into a stem or a
// flower. The first date has nothing to compare with.
pub fn Timeline.is_new(self, stage: Size) -> Bool {
  require stage < @stages.size

  claim if result { stage > 0 and @stages[stage] is not :missing }

  // Nothing joins the picture unmarked, and no bud turns into a branch unmarked.
  claim if stage > 0 and @status(stage - 1) is :to_come and @status(stage) is not :to_come {
    result
  }

  claim if stage > 0 and @stages[stage] is :implied { result == (@kind(stage - 1) != :stem) }

  // One that was known before is new exactly when its kind has changed since, whatever the gap.
  claim every last in 0..stage {
    if @stages[stage] is :listed(kind) and not @is_known_in(last + 1, stage) {
      (if @stages[last] is :listed(earlier) { result == (kind != earlier) })
        and (if @stages[last] is :implied { result == (kind is not :stem) })
    }
  }

  stage > 0 and @kind(stage) != @kind(stage - 1)
}

pub fn Timeline.is_newly_shed(self, stage: Size) -> Bool {
  require stage < @stages.size

  claim result == (@is_known_in(stage - 1, stage) and not @is_known_in(stage, @stages.size))

  stage > 0 and @status(stage) is :shed and @status(stage - 1) is not :shed
}

// No organ vanishes without fading first, and none fades twice.
pub proof fn fades_once(organ: Timeline, stage: Size) {
  require stage < organ.stages.size

  claim (organ.status(stage) is :shed) == any at in 0..stage + 1 { organ.is_newly_shed(at) }
  claim every at in 0..stage { not (organ.is_newly_shed(at) and organ.is_newly_shed(stage)) }

  if organ.stages.find_last_where(evidence => evidence is not :missing) is some(last) {
    prove if organ.status(stage) is :shed { last < stage and organ.is_newly_shed(last + 1) }
  }
}

// Returns a stem's timeline, with what follows from that of an organ that grows on it.
pub fn Timeline.implied_by(self, organ: Timeline) -> Timeline {
  require organ.stages.size == @stages.size

  claim result.stages.size == @stages.size
  claim every at, evidence in result.stages {
    if @stages[at] is :missing and organ.stages[at] is not :missing {
      evidence is :implied
    } else {
      evidence == @stages[at]
    }
  }

  var stages = @stages
  for at, evidence in organ.stages {
    if stages[at] is :missing and evidence is not :missing { stages[at] = :implied }
  }

  Timeline { stages }
}
