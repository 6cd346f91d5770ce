// Short ways for tests to write dates, timelines and plants.
import time { Date }
import ./history
import ./model
import ./notes { Notes }
import ./period { Period }
import ./plant { Plant }
import ./timeline { Evidence, Timeline }

pub fn march(day: Int) -> Date { Date.of(2027, 3, day) else panic("that's a date") }

// Each letter is a date: a kind's initial, i for implied, or a dot for missing.
pub fn timeline_of(letters: Str) -> Timeline {
  Timeline { stages: letters.bytes.map(letter => evidence(letter)) }
}

table evidence(letter: u8) -> Evidence {
  's'  => :listed(:stem)
  'l'  => :listed(:leaf)
  'b'  => :listed(:bud)
  'f'  => :listed(:flower)
  'i'  => :implied
  else => :missing
}

// Returns the first plant in these notes, whose file is called n.
pub fn plant_from(text: Str) -> Plant {
  var all = Notes {}
  all.read("n", text)
  history.combine(all.records.values()[0])
}

// Returns the line and the message that these notes are refused with, or "accepted".
pub fn verdict(text: Str) -> Text {
  _ = plant_from(text) catch e { return "{e.source}: {e.message}" }
  "accepted"
}

// Returns the plant that the program makes of a made-up model's notes.
pub fn made_up_plant(seed: u32, organ_count: Size, is_short: Bool = false) -> Plant {
  plant_from(model.make_up(seed, organ_count, is_short).notes(seed))
}

pub fn one_date_plant(leaves: Str, lists: Str) -> Plant {
  plant_from("plant A\nleaves {leaves}\ndate 2027-03-01\nsoil: stem main\n{lists}")
}

// Returns the plant with just these days of March to show.
pub fn between(first: Int, last: Int, take subject: Plant) -> Plant {
  subject.during(Period { from: march(first), until: march(last) }) else panic("it has a date then")
}

// Returns the text as Windows writes it, with no byte-order mark.
pub fn utf16(text: Str) -> List<u8> {
  var bytes = List<u8>()
  for letter in text.chars { bytes.put_le16(u16(Int(letter))) }
  bytes
}
