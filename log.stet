// Folds a dated log into a season.
pub module

part lemmas/date_order

import time { Date }
import ./accounts { Event }
import ./problems { Problem }
import ./cane { Season }

// `line` says where the entry came from, so that a rejected one can be found.
pub data Entry { line: Int, date: Date, grower: Text, event: Event }

pub data Rejected { line: Int, grower: Text, problem: Problem }

// An entry goes after every one that has its date or an earlier one.
pub spec fn place_of(date: Date, ordered: [Entry]) -> Int {
  claim 0 <= result <= ordered.size
  claim every i in result..ordered.size { date < ordered[i].date }
  claim result == 0 or ordered[result - 1].date <= date

  last = ordered.last() else return 0
  if last.date <= date { ordered.size } else { place_of(date, ordered[..ordered.size - 1]) }
}

pub spec fn in_date_order(entries: [Entry]) -> [Entry] {
  claim result.size == entries.size

  last = entries.last() else return []
  ordered = in_date_order(entries[..entries.size - 1])
  at = place_of(last.date, ordered)
  ordered[..at] + [last] + ordered[at..]
}

pub spec fn is_due(entry: Entry, last_day: Date?) -> Bool {
  if last_day is some(last) { entry.date <= last } else { true }
}

// Only claims call this, since they can't call a method that edits.
internal fn recorded(before: Season, entry: Entry) -> Season {
  claim never panics

  var after = copy before
  after.record(entry.grower, entry.event) catch problem {
    fail Rejected { line: entry.line, grower: entry.grower, problem }
  }

  after
}

// Records the entries that are due, one at a time and in the order given.
pub spec fn replay(start: Season, entries: [Entry], last_day: Date?) -> Season fails Rejected {
  last = entries.last() else return start
  before = replay(start, entries[..entries.size - 1], last_day)
  if is_due(last, last_day) { recorded(before, last) } else { before }
}

// Records the entries in date order, up to and including `last_day` if there is one. A day's
// entries keep their order in the log.
pub fn fold(take start: Season, entries: [Entry], last_day: Date? = none) -> Season fails Rejected {
  spec plain = replay(old start, in_date_order(entries), last_day)

  claim if succeeds { identical(result, plain) }
  claim if fails rejected { plain fails other and other == rejected }

  var current = start
  ordered = entries.sorted_by(entry => entry.date)
  proof is_the_stable_sort(entries, ordered)
  proof dates_ascend(entries)
  for at, entry in ordered {
    invariant identical(current, replay(old start, ordered[..at], last_day))

    if last_day is some(last) and entry.date > last {
      proof rest_is_ignored(old start, ordered, at, last_day)
      break
    }

    proof rejection_stands(old start, ordered, at + 1, last_day)
    current.record(entry.grower, entry.event) catch problem {
      fail Rejected { line: entry.line, grower: entry.grower, problem }
    }
  }

  current
}
