// Makes up plants, and works out from the spec's words alone what their pictures have to say.
import random

pub const date_count = 5

// The main stem is the first organ, and has no parent.
pub data Organ { parent: Size?, joint: Int, final_kind: Text, opens: Int, listed: List<Bool> }
pub data Model { leaves: Text, organs: List<Organ> }

pub fn make_up(seed: u32, organ_count: Size) -> Model {
  var rng = random.new(seed)
  leaves = if rng.below(2) == 0 { "alternate" } else { "paired" }
  joint_count = 1 + rng.below(5)
  stem_share = 1 + rng.below(9)
  var organs = List<Organ>(), stems = List<Size>()
  for at in 0..organ_count {
    is_stem = at == 0 or rng.below(10) < stem_share
    final_kind = if is_stem { "stem" } else { ["leaf", "leaf", "bud", "flower"][rng.below(4)] }
    var listed = List.filled_by(date_count, _ => rng.below(3) == 0)
    listed[rng.below(date_count)] = true
    organs.push(Organ {
      parent: rng.choice(stems),
      joint: 1 + rng.below(if rng.below(20) == 0 { 30 } else { joint_count }),
      final_kind,
      opens: if at == 0 or final_kind == "leaf" { 0 } else { rng.below(date_count) },
      listed,
    })

    if is_stem { stems.push(at) }
  }

  Model { leaves, organs }
}

// The dates and the lines are shuffled, as their order mustn't matter.
pub fn Model.notes(self, seed: u32) -> Text {
  var rng = random.new(seed), lists = List<Text>()
  for date in 0..date_count {
    var lines = List<Text>()
    for at, organ in @organs {
      if not organ.listed[date] { continue }
      site = if organ.parent is some(parent) { "o{parent} {organ.joint}" } else { "soil" }
      lines.push("{site}: {@listed_kind(at, date)} o{at}\n")
    }

    rng.shuffle(edit lines)
    lists.push("date 2027-03-0{date + 1}\n{lines.join("")}")
  }

  rng.shuffle(edit lists)
  "plant A\nleaves {@leaves}\n{lists.join("")}"
}

fn Model.listed_kind(self, at: Size, date: Int) -> Str {
  if date >= @organs[at].opens or @has_borne(at, date) { @organs[at].final_kind } else { "bud" }
}

fn Model.bears(self, at: Size, date: Int) -> Bool {
  for child, organ in @organs {
    if organ.parent == at and (organ.listed[date] or @bears(child, date)) { return true }
  }

  false
}

fn Model.has_borne(self, at: Size, date: Int) -> Bool {
  for earlier in 0..=date {
    if @bears(at, earlier) { return true }
  }

  false
}

fn Model.was_there(self, at: Size, from: Int, to: Int) -> Bool {
  for date in from..to {
    if @organs[at].listed[date] or @bears(at, date) { return true }
  }

  false
}

fn Model.is_standing(self, at: Size, date: Int) -> Bool {
  @was_there(at, 0, date + 1) and @was_there(at, date, date_count)
}

fn Model.kind(self, at: Size, date: Int) -> Text? {
  if date < 0 { return none }
  if @has_borne(at, date) { return "stem" }
  if @organs[at].listed[date] { @listed_kind(at, date) } else { @kind(at, date - 1) }
}

pub fn Model.order(self, at: Size) -> Int {
  if @organs[at].parent is some(parent) { @order(parent) + 1 } else { 0 }
}

// Returns an organ's kind and mark, or none if it isn't drawn.
pub fn Model.mark(self, at: Size, date: Int) -> Text? {
  kind = try @kind(at, date)
  is_new = date > 0 and @kind(at, date - 1) != kind
  if @organs[at].listed[date] {
    return if is_new { "{kind} new" } else { "{kind} seen" }
  }

  if @is_standing(at, date) {
    return if is_new { "{kind} unobserved new" } else { "{kind} unobserved" }
  }

  if @has_scar(at, date) or @has_body(at, date) { "{kind} shed" } else { none }
}

// A shed organ is still drawn on the first date that it's gone.
pub fn Model.has_body(self, at: Size, date: Int) -> Bool {
  @is_standing(at, date) or @is_standing(at, date - 1)
}

pub fn Model.has_scar(self, at: Size, date: Int) -> Bool {
  is_shed = @was_there(at, 0, date) and not @is_standing(at, date)
  is_shed and if @organs[at].parent is some(parent) { @is_standing(parent, date) } else { true }
}

pub fn Model.tally(self, date: Int) -> List<Text> {
  var counts = List<Int>()
  for at in 1..@organs.size {
    if @kind(at, date_count - 1) != "stem" { continue }
    counts.grow_to(@order(at), 0)
    if @kind(at, date) == "stem" and @is_standing(at, date) { counts[@order(at) - 1] += 1 }
  }

  if counts.is_empty() { return ["no side branches"] }
  var texts = List<Text>()
  for index, count in counts { texts.append(["order {index + 1}:", "{count}"]) }
  texts
}
