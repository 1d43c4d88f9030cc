// Shows that `fold`'s sort and its early exits agree with the plain definitions in log.stet.
part of log

// Where each entry of `in_date_order` was in the log.
pub spec fn sources(entries: [Entry]) -> [Int] {
  claim result.size == entries.size

  last = entries.last() else return []
  rest = entries[..entries.size - 1]
  at = place_of(last.date, in_date_order(rest))
  sources(rest)[..at] + [rest.size] + sources(rest)[at..]
}

pub proof fn dates_ascend(entries: [Entry]) {
  spec ordered = in_date_order(entries)

  claim every j in 0..ordered.size {
    every i in 0..j { ordered[i].date <= ordered[j].date }
  }

  if entries.size > 0 { dates_ascend(entries[..entries.size - 1]) }
}

pub proof fn sources_match(entries: [Entry]) {
  spec from = sources(entries)

  claim every i in 0..entries.size {
    0 <= from[i] < entries.size and in_date_order(entries)[i] == entries[from[i]]
  }

  if entries.size > 0 { sources_match(entries[..entries.size - 1]) }
}

pub proof fn source_is_used_once(entries: [Entry], source: Int) {
  claim sources(entries).count_of(source) == if 0 <= source < entries.size { 1 } else { 0 }

  if entries.size > 0 { source_is_used_once(entries[..entries.size - 1], source) }
}

pub proof fn days_keep_their_order(entries: [Entry]) {
  spec from = sources(entries)
  spec ordered = in_date_order(entries)

  claim every j in 0..ordered.size {
    every i in 0..j { from[i] < from[j] or ordered[i].date < ordered[j].date }
  }

  if entries.size > 0 {
    days_keep_their_order(entries[..entries.size - 1])
    sources_match(entries[..entries.size - 1])
  }
}

proof fn is_the_stable_sort(entries: [Entry], sorted: [Entry]) {
  require sorted.sorted((a, b) => a.date < b.date)
  require keeps_ties(sorted, entries, (a, b) => a.date < b.date)

  claim identical(sorted, in_date_order(entries))

  dates_ascend(entries)
  sources_match(entries)
  days_keep_their_order(entries)
  prove every source in 0..entries.size { sources(entries).count_of(source) == 1 } by {
    source_is_used_once(entries, source)
  }

  keeps_ties_by_indexes(
    in_date_order(entries),
    entries,
    sources(entries),
    (a, b) => a.date < b.date,
  )
  stable_sorts_agree(sorted, in_date_order(entries), entries, (a, b) => a.date < b.date)
}

proof fn rest_is_ignored(start: Season, entries: [Entry], done: Int, last_day: Date?) {
  require 0 <= done <= entries.size
  require every i in done..entries.size { not is_due(entries[i], last_day) }
  require replay(start, entries[..done], last_day) succeeds

  claim identical(replay(start, entries, last_day), replay(start, entries[..done], last_day))

  if done < entries.size {
    rest_is_ignored(start, entries[..entries.size - 1], done, last_day)
  }
}

proof fn rejection_stands(start: Season, entries: [Entry], done: Int, last_day: Date?) {
  require 0 <= done <= entries.size

  claim if replay(start, entries[..done], last_day) fails first {
    replay(start, entries, last_day) fails later and later == first
  }

  if done < entries.size {
    rejection_stands(start, entries[..entries.size - 1], done, last_day)
  }
}
