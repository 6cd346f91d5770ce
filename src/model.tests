// Makes up plants, and works out from the spec's words alone what their pictures have to say.
import random

pub const date_count = 5

// A made-up plant has a date on each of these days of March.
pub type Day = Int where 1 <= it <= date_count

// How many organs a test's made-up plants may have. A test that's quick, or that needs a crowded
// plant to find anything, takes a larger bound.
pub type UpTo12 = Int where 1 <= it <= 12
pub type UpTo30 = Int where 1 <= it <= 30
pub type UpTo60 = Int where 1 <= it <= 60

// The main stem is the first organ, and has no parent.
pub data Organ {
  parent: Size?,
  joint: Int,
  final_kind: Text,
  opens: Int,
  listed: List<Bool>,
  loss_line: (Int, Text)? = none,  // its date, and shed or cut
}

// `words` has what follows each date in its heading.
pub data Model { leaves: Text, organs: List<Organ>, words: List<Text> }

// Unless `is_short`, all of the dates are plain, and there are no loss lines.
pub fn make_up(seed: u32, organ_count: Size, is_short: Bool = false) -> Model {
  var made_up = draft(seed, organ_count, is_short)
  while made_up.date_needing_soil() is some(date) { made_up.organs[0].listed[date] = true }
  made_up
}

// Returns a plant whose notes are right, except that they may lack `soil:` lines that they need.
pub fn draft(seed: u32, organ_count: Size, is_short: Bool) -> Model {
  var rng = random.new(seed)
  leaves = if rng.below(2) == 0 { "alternate" } else { "paired" }
  joint_count = 1 + rng.below(5)
  stem_share = 1 + rng.below(9)
  var organs = List<Organ>(), stems = List<Size>()
  for at in 0..organ_count {
    is_stem = at == 0 or rng.below(10) < stem_share
    final_kind = if is_stem { "stem" } else { ["leaf", "leaf", "bud", "flower"][rng.below(4)] }
    var listed = List.filled_by(date_count, _ => rng.below(3) == 0)
    listed[rng.below(date_count)] = true
    organs.push(Organ {
      parent: rng.choice(stems),
      joint: 1 + rng.below(if rng.below(20) == 0 { 30 } else { joint_count }),
      final_kind,
      opens: if at == 0 or final_kind == "leaf" { 0 } else { rng.below(date_count) },
      listed,
    })

    if is_stem { stems.push(at) }
  }

  var made_up = Model { leaves, organs, words: List.filled(date_count, "") }
  if is_short { made_up.shorten(edit rng) }
  made_up
}

fn Model.shorten(edit self, edit rng: random.Rng) {
  for date in 1..date_count { @words[date] = ["", "changes", "partial"][rng.below(3)] }

  // Few stems could be lost if most of what's on them was listed to the end.
  for at in 0..@organs.size {
    last = rng.below(date_count)
    if not @organs[at].listed[..last + 1].has(true) { @organs[at].listed[last] = true }
    for date in last + 1..date_count { @organs[at].listed[date] = false }
  }

  for at in reverse 0..@organs.size {
    date = rng.below(date_count)
    if @can_lose(at, date) {
      @organs[at].loss_line = (date, ["shed", "cut"][rng.below(2)])
    }
  }
}

// Returns the earliest plain date that has organs or loss lines, has no `soil:` line, and would
// shed an organ that no loss line takes.
pub fn Model.date_needing_soil(self) -> Int? {
  for date in 1..date_count {
    has_lines = @organs.any(organ => organ.listed[date] or organ.loss_line?.0 == date)
    if not @words[date].is_empty() or not has_lines or @organs[0].listed[date] { continue }
    for at in 0..@organs.size {
      is_lost = @is_standing(at, date - 1) and not @is_standing(at, date)
      if is_lost and @taken(at, date) is none { return date }
    }
  }

  none
}

// Says whether one more loss line would agree with the lists and the other loss lines.
pub fn Model.can_lose(self, at: Size, date: Int) -> Bool {
  for earlier in 0..date {
    if @taken(at, earlier) is not none { return false }
  }

  @organs[at].loss_line is none and @was_there(at, 0, date) and not @has_to_stand(at, date)
}

// The dates and the lines are shuffled, as their order mustn't matter.
pub fn Model.notes(self, seed: u32) -> Text {
  var rng = random.new(seed), lists = List<Text>()
  for date in 0..date_count {
    var lines = List<Text>()
    for at, organ in @organs {
      if organ.listed[date] { lines.push(@listing(at, @listed_kind(at, date))) }
      if organ.loss_line is some((day, word)) and day == date { lines.push("{word}: o{at}\n") }
    }

    rng.shuffle(edit lines)
    lists.push("{@heading(date)}\n{lines.join("")}")
  }

  rng.shuffle(edit lists)
  "plant A\nleaves {@leaves}\n{lists.join("")}"
}

// Returns notes that overlook nothing of this plant. With a seed, most later dates are written as
// changes, and some of those also say what they needn't.
pub fn Model.complete_notes(self, seed: u32?, dates: Size = date_count) -> Text {
  var rng = random.new(seed else 0), notes = "plant A\nleaves {@leaves}\n"
  for date in 0..dates {
    is_plain = date == 0 or seed is none or rng.below(5) == 0
    notes.add("date 2027-03-0{date + 1}{if is_plain { "" } else { " changes" }}\n")
    for at, organ in @organs {
      is_wordy = rng.below(4) == 0
      kind = @kind(at, date) else continue
      if @is_standing(at, date) {
        if is_plain or is_wordy or @needs_listing(at, date) { notes.add(@listing(at, kind)) }
      } else if not is_plain and @is_standing(at, date - 1) {
        is_alone = organ.parent.map(parent => @is_standing(parent, date)) else true
        if is_alone or is_wordy { notes.add("shed: o{at}\n") }
      }
    }
  }

  notes
}

// A bud that has begun to bear something is known to be a stem.
fn Model.needs_listing(self, at: Size, date: Int) -> Bool {
  before = @kind(at, date - 1) else return true
  @kind(at, date) != before and not @bears(at, date)
}

pub fn Model.heading(self, date: Int) -> Text { "date 2027-03-0{date + 1} {@words[date]}".trim() }

pub fn Model.listing(self, at: Size, kind: Str) -> Text {
  organ = @organs[at]
  site = if organ.parent is some(parent) { "o{parent} {organ.joint}" } else { "soil" }
  "{site}: {kind} o{at}\n"
}

fn Model.listed_kind(self, at: Size, date: Int) -> Str {
  if date >= @organs[at].opens or @has_borne(at, date) { @organs[at].final_kind } else { "bud" }
}

pub fn Model.bears(self, at: Size, date: Int) -> Bool {
  for child, organ in @organs {
    if organ.parent == at and (organ.listed[date] or @bears(child, date)) { return true }
  }

  false
}

fn Model.has_borne(self, at: Size, date: Int) -> Bool {
  for earlier in 0..=date {
    if @bears(at, earlier) { return true }
  }

  false
}

fn Model.was_there(self, at: Size, from: Int, to: Int) -> Bool {
  for date in from..to {
    if @organs[at].listed[date] or @bears(at, date) { return true }
  }

  false
}

// It, or something on it, is listed on this date or later, or has a later loss line.
fn Model.has_to_stand(self, at: Size, date: Int) -> Bool {
  if @organs[at].listed[date..].has(true) { return true }
  if @organs[at].loss_line is some((day, _)) and day > date { return true }
  for child, organ in @organs {
    if organ.parent == at and @has_to_stand(child, date) { return true }
  }

  false
}

// Returns the word of this date's nearest loss line, for the organ or a stem below it.
fn Model.taken(self, at: Size, date: Int) -> Text? {
  if @organs[at].loss_line is some((day, word)) and day == date { return word }
  @taken(try @organs[at].parent, date)
}

pub fn Model.is_standing(self, at: Size, date: Int) -> Bool {
  if not @was_there(at, 0, date + 1) { return false }
  if @has_to_stand(at, date) { return true }
  not @words[date].is_empty() and @is_standing(at, date - 1) and @taken(at, date) is none
}

fn Model.is_seen(self, at: Size, date: Int) -> Bool {
  if @words[date] != "changes" { return @organs[at].listed[date] }
  last_plain = @words[..date].find_last_where(word => word.is_empty()) else panic("the first is")
  @is_standing(at, date) and @organs[at].listed[last_plain..date + 1].has(true)
}

fn Model.how_lost(self, at: Size, date: Int) -> Text {
  if @is_standing(at, date - 1) { @taken(at, date) else "shed" } else { @how_lost(at, date - 1) }
}

pub fn Model.kind(self, at: Size, date: Int) -> Text? {
  if date < 0 { return none }
  if @has_borne(at, date) { return "stem" }
  if @organs[at].listed[date] { @listed_kind(at, date) } else { @kind(at, date - 1) }
}

pub fn Model.order(self, at: Size) -> Int {
  if @organs[at].parent is some(parent) { @order(parent) + 1 } else { 0 }
}

// Returns an organ's kind and mark, or none if it isn't drawn.
pub fn Model.mark(self, at: Size, date: Int) -> Text? {
  kind = try @kind(at, date)
  is_new = date > 0 and @kind(at, date - 1) != kind
  if @is_seen(at, date) {
    return if is_new { "{kind} new" } else { "{kind} seen" }
  }

  if @is_standing(at, date) {
    return if is_new { "{kind} unobserved new" } else { "{kind} unobserved" }
  }

  if @has_loss_mark(at, date) or @has_body(at, date) {
    "{kind} {@how_lost(at, date)}"
  } else {
    none
  }
}

// A lost organ is still drawn on the first date that it's gone.
pub fn Model.has_body(self, at: Size, date: Int) -> Bool {
  @is_standing(at, date) or @is_standing(at, date - 1)
}

pub fn Model.has_loss_mark(self, at: Size, date: Int) -> Bool {
  is_lost = @was_there(at, 0, date) and not @is_standing(at, date)
  is_lost and if @organs[at].parent is some(parent) { @is_standing(parent, date) } else { true }
}

// Returns the pieces of text that head a date's panel.
pub fn Model.label(self, date: Int) -> List<Text> {
  day = "2027-03-0{date + 1}"
  if @words[date] == "partial" { ["{day} ", "partial"] } else { [day] }
}

// The chart has a line for each order that a stem has had by the `last` date.
pub fn Model.tally(self, date: Int, last: Int = date_count - 1) -> List<Text> {
  var counts = List<Int>()
  for at in 1..@organs.size {
    if @kind(at, last) != "stem" { continue }
    counts.grow_to(@order(at), 0)
    if @kind(at, date) == "stem" and @is_standing(at, date) { counts[@order(at) - 1] += 1 }
  }

  if counts.is_empty() { return ["no side branches"] }
  var texts = List<Text>()
  for index, count in counts { texts.append(["order {index + 1}:", "{count}"]) }
  texts
}
