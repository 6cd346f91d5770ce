// The range of dates to show.
import time { Date }

// It includes both ends, and is open at one that's left out.
pub data Period { from: Date? = none, until: Date? = none }

pub data BadPeriod { message: Text }

pub fn Period.has(self, date: Date) -> Bool {
  claim result
    == not ((@from is some(first) and date < first) or (@until is some(last) and date > last))

  (@from else date) <= date <= (@until else date)
}

pub fn Period.is_unlimited(self) -> Bool { @from is none and @until is none }

// Reads what was given for --from and --until. If both are wrong, both are named.
pub fn parse(from: Text?, until: Text?) -> Period {
  var wrong = List<Text>()
  if is_malformed(from) { wrong.push("--from") }
  if is_malformed(until) { wrong.push("--until") }
  if not wrong.is_empty() {
    fail BadPeriod {
      message: "expected a date in the calendar, such as 2027-03-01, after {wrong.join(" and ")}",
    }
  }

  period = Period { from: date_in(from), until: date_in(until) }
  if period.from is some(first) and period.until is some(last) and first > last {
    fail BadPeriod { message: "--from {first} is later than --until {last}" }
  }

  period
}

fn date_in(text: Text?) -> Date? { Date.parse(try text) }

fn is_malformed(text: Text?) -> Bool { text is not none and date_in(text) is none }
