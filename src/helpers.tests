// Short ways for tests to write dates and timelines.
import time { Date }
import ./timeline { Evidence, Timeline }

pub fn march(day: Int) -> Date { Date.of(2027, 3, day) else panic("that's a date") }

// Each letter is a date: a kind's initial, i for implied, or a dot for missing.
pub fn timeline_of(letters: Str) -> Timeline {
  Timeline { stages: letters.bytes.map(letter => evidence(letter)) }
}

table evidence(letter: u8) -> Evidence {
  's'  => :listed(:stem)
  'l'  => :listed(:leaf)
  'b'  => :listed(:bud)
  'f'  => :listed(:flower)
  'i'  => :implied
  else => :missing
}
