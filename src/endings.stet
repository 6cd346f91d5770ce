// Decides when and how each organ is lost. It stands on every date from when it's first known until
// then.
import ./notes { Loss, Visit }
import ./plant { Organ, is_tree }

// If an organ is never lost, `stage` is the number of stages.
pub data Ending { stage: Size, loss: Loss }

// Why an organ's loss line can't be right. A branch is the names of that organ and all that's on
// it.
pub type Clash = not_yet_known(name: Text) | outlived(name: Text, branch: Set<Text>)

// The organ is known to be there before this stage, and never from then on.
spec fn can_end_at(organ: Organ, stage: Int, stage_count: Int) -> Bool {
  stage <= stage_count
    and organ.timeline.is_known_in(0, stage)
    and not organ.timeline.is_known_in(stage, stage_count)
}

// No organ is lost while a list still shows it to be there, and none outlasts its stem.
pub spec fn fit_the_lists(endings: [Ending], organs: [Organ], stage_count: Int) -> Bool {
  endings.size == organs.size and every at, organ in organs {
    can_end_at(organ, endings[at].stage, stage_count)
      and if organ.base is some(base) { endings[at].stage <= endings[base.stem].stage }
  }
}

// An organ is lost by its own loss line, or with its stem, or else by being left off a plain date.
spec fn has_cause(
  at: Int,
  endings: [Ending],
  organs: [Organ],
  visits: [Visit],
  noted: Ending?,
) -> Bool {
  if noted is some(own) {
    endings[at] == own
  } else if organs[at].base is some(base) and endings[base.stem].stage == endings[at].stage {
    endings[at] == endings[base.stem]
  } else {
    endings[at].loss is :shed
      and (endings[at].stage == visits.size or visits[endings[at].stage] is :plain)
  }
}

pub spec fn have_causes(
  endings: [Ending],
  organs: [Organ],
  visits: [Visit],
  noted_endings: [Ending?],
) -> Bool {
  noted_endings.size == organs.size
    and every at in 0..organs.size { has_cause(at, endings, organs, visits, noted_endings[at]) }
}

// An organ with no loss line only gets past a plain date if it's known then or later, or if
// something on it gets past too.
pub spec fn none_linger(
  endings: [Ending],
  organs: [Organ],
  visits: [Visit],
  noted_endings: [Ending?],
) -> Bool {
  every at, organ in organs {
    every stage in 0..endings[at].stage {
      if noted_endings[at] is none and visits[stage] is :plain {
        organ.timeline.is_known_in(stage, visits.size) or any child in 0..organs.size {
          organs[child].base?.stem == at and endings[child].stage > stage
        }
      }
    }
  }
}

// `noted_endings` has the ending that the notes give for each organ, if they name it.
pub fn decide(organs: [Organ], visits: [Visit], noted_endings: [Ending?]) -> List<Ending> {
  proved require is_tree(organs, visits.size), noted_endings.size == organs.size

  claim if succeeds { fit_the_lists(result, organs, visits.size) }
  claim if succeeds { have_causes(result, organs, visits, noted_endings) }
  claim if succeeds { none_linger(result, organs, visits, noted_endings) }

  earliest = earliest_ends(organs, noted_endings, proof_only(visits.size))
  var endings = List<Ending>()
  for at, organ in organs {
    invariant endings.size == at and every done in 0..at {
      earliest[done] <= endings[done].stage <= visits.size
        and has_cause(done, endings, organs, visits, noted_endings[done])
        and (if organs[done].base is some(base) { endings[done].stage <= endings[base.stem].stage })
        and every stage in earliest[done]..endings[done].stage { visits[stage] is not :plain }
    }

    left_off = Ending { stage: next_plain(visits, earliest[at]), loss: :shed }
    endings.push(
      if noted_endings[at] is some(own) {
        own
      } else if organ.base is some(base) and endings[base.stem].stage <= left_off.stage {
        endings[base.stem]
      } else {
        left_off
      }
    )
  }

  endings
}

// Each end is as early as the lists allow, given the loss lines of the organs from `first` on.
spec fn are_earliest(
  ends: [Size],
  organs: [Organ],
  noted_endings: [Ending?],
  stage_count: Int,
  first: Int,
) -> Bool {
  ends.size == organs.size and every at, organ in organs {
    can_end_at(organ, ends[at], stage_count)
      and (if at >= first and organ.base is some(base) { ends[at] <= ends[base.stem] })
      and if at >= first and noted_endings[at] is some(noted) {
        ends[at] == noted.stage
      } else {
        organ.timeline.is_known_in(ends[at] - 1, stage_count) or any child in first..organs.size {
          organs[child].base?.stem == at and ends[child] == ends[at]
        }
      }
  }
}

// Returns the first stage at which each organ could be gone, as no list or loss line needs it or
// anything on it to stand from then on.
fn earliest_ends(
  organs: [Organ],
  noted_endings: [Ending?],
  stage_count: ProofOnly<Size>,
) -> List<Size> {
  proved require is_tree(organs, stage_count), noted_endings.size == organs.size

  claim if succeeds { are_earliest(result, organs, noted_endings, stage_count, 0) }

  var earliest = organs.map(organ => organ.timeline.known_until())
  for at in reverse 0..organs.size {
    invariant are_earliest(earliest, organs, noted_endings, stage_count, at)

    organ = organs[at]
    if noted_endings[at] is some(noted) {
      if organ.timeline.stages[..noted.stage].all(evidence => evidence is :missing) {
        fail Clash.not_yet_known(organ.name)
      }

      if earliest[at] > noted.stage { fail Clash.outlived(organ.name, branch_of(at, organs)) }
      earliest[at] = noted.stage
    }

    if organ.base is some(base) { earliest[base.stem] = max(earliest[base.stem], earliest[at]) }
  }

  earliest
}

fn branch_of(stem: Size, organs: [Organ]) -> Set<Text> {
  var names = Set.of([organs[stem].name])
  for organ in organs[stem + 1..] {
    if organ.base is some(base) and names.has(organs[base.stem].name) { names.add(organ.name) }
  }

  names
}

// Only a plain date shows that an organ is gone by leaving it off.
fn next_plain(visits: [Visit], from: Size) -> Size {
  require from <= visits.size

  claim from <= result <= visits.size and (result == visits.size or visits[result] is :plain)
  claim every stage in from..result { visits[stage] is not :plain }

  for stage in from..visits.size {
    if visits[stage] is :plain { return stage }
  }

  visits.size
}
