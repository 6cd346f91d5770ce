// Builds a plant from its organs, and works out what their lists imply.
part of plant

// On `date`, `bearer` is listed as a kind that can't have borne `child` since `child_date`.
pub data NotAStem { bearer: Text, kind: Kind, date: Date, child: Text, child_date: Date }

// Every organ is kept at its joint, and all that changes is that a missing one may become implied.
spec fn keeps_the_lists(before: [Organ], after: [Organ]) -> Bool {
  after.size == before.size and every at, organ in before {
    after[at].name == organ.name
      and after[at].base == organ.base
      and after[at].timeline.stages.size == organ.timeline.stages.size
      and every stage, evidence in organ.timeline.stages {
        after[at].timeline.stages[stage] == evidence
          or (evidence is :missing and after[at].timeline.stages[stage] is :implied)
      }
  }
}

pub fn Plant.new(
  take name: Text,
  arrangement: Arrangement,
  take dates: List<Date>,
  take visits: List<Visit>,
  take organs: List<Organ>,
  take noted_endings: List<Ending?>,
) -> Plant {
  require is_tree(organs, dates.size), visits.size == dates.size, noted_endings.size == organs.size
  proved require is_in_order(dates)
  proved require every organ in organs { not organ.timeline.stages.has(:implied) }

  claim if succeeds { keeps_the_lists(old organs, result.organs) }
  claim if succeeds {
    result.dates == old dates
      and result.visits == old visits
      and result.noted_endings == old noted_endings
  }

  claim if succeeds {
    result.first_shown == 0 and result.last_shown == result.dates.size - 1
  }

  imply_stems(edit organs, dates.size)
  ends = endings.decide(organs, visits, noted_endings)
  check_bearers(organs, dates)
  orders = branch_orders(organs, dates.size)
  Plant {
    name,
    arrangement,
    dates,
    visits,
    organs,
    orders,
    noted_endings,
    endings: ends,
    first_shown: 0,
    last_shown: dates.size - 1,
  }
}

// Marks each stem as implied on the dates when it's missing but something on it isn't. Going from
// the tips down carries that through any number of missing stems.
fn imply_stems(edit organs: List<Organ>, stage_count: Size) {
  proved require is_tree(organs, stage_count), is_implied_by_organs(organs)

  claim is_tree(organs, stage_count) and is_implied_by_organs(organs)
  claim stems_are_known_from(organs, stage_count, 0)
  claim keeps_the_lists(old organs, organs)

  for at in reverse 0..organs.size {
    // Only earlier organs change from here on, so those that are done stay done.
    invariant stems_are_known_from(organs, stage_count, at)

    base = organs[at].base else continue
    organs[base.stem].timeline = organs[base.stem].timeline.implied_by(organs[at].timeline)
  }
}

fn check_bearers(organs: [Organ], dates: [Date]) {
  proved require is_tree(organs, dates.size)

  claim succeeds == only_stems_bear(organs, dates.size)

  for child in organs {
    base = child.base else continue
    bearer = organs[base.stem]
    first = child.timeline.stages.find_where(evidence => evidence is not :missing)
      else panic("every organ was sighted")
    for stage, evidence in bearer.timeline.stages {
      :listed(kind) = evidence else continue
      if kind is :stem or (kind is :bud and stage < first) { continue }
      fail NotAStem {
        bearer: bearer.name,
        kind,
        date: dates[stage],
        child: child.name,
        child_date: dates[first],
      }
    }
  }
}

fn branch_orders(organs: [Organ], stage_count: Size) -> List<Size> {
  proved require is_tree(organs, stage_count)

  claim has_orders(organs, result)

  var orders = List<Size>()
  for organ in organs {
    orders.push(if organ.base is some(base) { orders[base.stem] + 1 } else { 0 })
  }

  orders
}
