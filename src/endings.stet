// Decides when and how each organ is lost. It stands on every date from when it's first known until
// then.
import ./notes { Loss, Visit }
import ./plant { Organ, is_tree }

// If an organ is never lost, `stage` is the number of stages.
pub data Ending { stage: Size, loss: Loss }

// Why an organ's loss line can't be right. A branch is the names of that organ and all that's on
// it.
pub type Clash = not_yet_known(name: Text) | outlived(name: Text, branch: Set<Text>)

// `loss_lines` has the ending that the notes give for each organ, if they name it.
pub fn decide(organs: [Organ], visits: [Visit], loss_lines: [Ending?]) -> List<Ending> {
  proved require is_tree(organs, visits.size), loss_lines.size == organs.size

  earliest = earliest_ends(organs, loss_lines)
  var endings = List<Ending>()
  for at, organ in organs {
    left_off = Ending { stage: next_full(visits, earliest[at]), loss: :shed }
    endings.push(
      if loss_lines[at] is some(own) {
        own
      } else if organ.base is some(base) and endings[base.stem].stage <= left_off.stage {
        endings[base.stem]
      } else {
        left_off
      }
    )
  }

  endings
}

// Returns the first stage at which each organ could be gone, as no list or loss line needs it or
// anything on it to stand from then on.
fn earliest_ends(organs: [Organ], loss_lines: [Ending?]) -> List<Size> {
  var earliest = organs.map(organ => organ.timeline.known_until())
  for at in reverse 0..organs.size {
    organ = organs[at]
    if loss_lines[at] is some(line) {
      if organ.timeline.stages[..line.stage].all(evidence => evidence is :missing) {
        fail Clash.not_yet_known(organ.name)
      }

      if earliest[at] > line.stage { fail Clash.outlived(organ.name, branch_of(at, organs)) }
      earliest[at] = line.stage
    }

    if organ.base is some(base) { earliest[base.stem] = max(earliest[base.stem], earliest[at]) }
  }

  earliest
}

fn branch_of(stem: Size, organs: [Organ]) -> Set<Text> {
  var names = Set.of([organs[stem].name])
  for organ in organs[stem + 1..] {
    if organ.base is some(base) and names.has(organs[base.stem].name) { names.add(organ.name) }
  }

  names
}

// Only a full list shows that an organ is gone by leaving it off.
fn next_full(visits: [Visit], from: Size) -> Size {
  for stage in from..visits.size {
    if visits[stage] is :full { return stage }
  }

  visits.size
}
