// Folds a dated log into a season.
import time { Date }
import ./accounts { Event }
import ./problems { Problem }
import ./season { Season }

// `line` says where the entry came from, so that a rejected one can be found.
pub data Entry { line: Int, date: Date, grower: Text, event: Event }

pub data Rejected { line: Int, grower: Text, problem: Problem }

// Records the entries in date order, up to and including `last_day` if there is one. A day's
// entries keep their order in the log.
pub fn fold(take start: Season, entries: [Entry], last_day: Date? = none) -> Season {
  var current = start
  for entry in entries.sorted_by(entry => entry.date) {
    if last_day is some(last) and entry.date > last { break }
    current.record(entry.grower, entry.event) catch problem {
      fail Rejected { line: entry.line, grower: entry.grower, problem }
    }
  }

  current
}
