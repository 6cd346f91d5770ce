// Matches a plant's loss lines with its organs, and finds the line at fault when they clash.
import time { Date }
import ./endings { Clash, Ending }
import ./notes { LossLine, Mistake, Record }
import ./plant { Organ }
import ./refusals

pub type Losses = Map<Text, LossLine>

pub fn by_name(all: [LossLine]) -> Losses {
  claim if succeeds {
    every line in all { result.get(line.name) == line }
  }

  claim if succeeds {
    every name, line in result { line.name == name and all.has(line) }
  }

  var losses = Losses()
  for line in all.sorted_by(each => each.date) {
    if losses.get(line.name) is some(earlier) { fail refusals.lost_twice(line, earlier) }

    losses[line.name] = line
  }

  losses
}

// This is the ending that the line gives.
spec fn is_ending_of(line: LossLine, ending: Ending?, dates: [Date]) -> Bool {
  ending is some(given) and dates.get(given.stage) == line.date and given.loss == line.loss
}

// Every loss line reaches its organ, with its date, and none is made up.
pub spec fn are_matched(
  all: [LossLine],
  endings: [Ending?],
  organs: [Organ],
  dates: [Date],
) -> Bool {
  endings.size == organs.size
    and (every line in all {
      any at, organ in organs {
        organ.name == line.name and is_ending_of(line, endings[at], dates)
      }
    })
    and every at, organ in organs {
      endings[at] is none or any line in all {
        line.name == organ.name and is_ending_of(line, endings[at], dates)
      }
    }
}

// Returns the ending that the loss lines give each organ.
pub fn noted_endings(losses: Losses, organs: [Organ], dates: [Date]) -> List<Ending?> {
  proved require dates.is_sorted(), every _, line in losses { dates.has(line.date) }

  claim if succeeds {
    every name, _ in losses {
      any organ in organs { organ.name == name }
    }
  }

  claim if succeeds {
    result.size == organs.size and every at, organ in organs {
      if losses.get(organ.name) is some(line) {
        is_ending_of(line, result[at], dates)
      } else {
        result[at] is none
      }
    }
  }

  names = Set.of(organs.map(organ => organ.name))
  for name, line in losses {
    if not names.has(name) { fail refusals.lost_but_never_listed(line) }
  }

  organs.map(organ => losses.get(organ.name).map(line => Ending {
    stage: dates.partition_point(date => date < line.date),
    loss: line.loss,
  }))
}

pub fn explain(clash: Clash, losses: Losses, record: Record) -> Mistake {
  match clash {
    :not_yet_known(name) => {
      line = losses.get(name) else panic("a clash is with a loss line")
      first = record.sightings.filter(seen => seen.name == name).min_by(seen => seen.date)
        else panic("every organ was sighted")
      refusals.lost_before_known(line, first)
    }
    :outlived(name, branch) => {
      line = losses.get(name) else panic("a clash is with a loss line")
      listings = record.sightings.filter(seen => branch.has(seen.name) and seen.date >= line.date)
      if listings.min_by(seen => seen.date) is some(seen) {
        return refusals.listed_after_loss(seen, line)
      }

      later = losses.values()
          .first_where(other => branch.has(other.name) and other.date > line.date)
        else panic("a list or a loss line outlived it")
      refusals.lost_after_its_stem(later, line)
    }
  }
}
