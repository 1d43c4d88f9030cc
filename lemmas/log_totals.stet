// The lemmas for the promises that compare an account with its log.
part of log_promises

proof fn replay_keeps_growers(start: Season, entries: [Entry], last_day: Date?, grower: Str) {
  claim if replay(start, entries, last_day) returns end {
    end.terms == start.terms and end.growers.has(grower) == start.growers.has(grower)
  }

  if entries.size > 0 {
    replay_keeps_growers(start, entries[..entries.size - 1], last_day, grower)
  }
}

proof fn replay_adds_up(
  start: Season,
  entries: [Entry],
  last_day: Date?,
  grower: Str,
  total: Total,
) {
  require start.growers.has(grower), replay(start, entries, last_day) succeeds
  claim replay(start, entries, last_day).growers.get(grower) is some(account)
    and total_in(account, total)
      == total_in(start.growers[grower], total)
        + logged(entries, grower, last_day, total, start.terms)

  if entries.size > 0 {
    replay_keeps_growers(start, entries[..entries.size - 1], last_day, grower)
    replay_adds_up(start, entries[..entries.size - 1], last_day, grower, total)
  }
}

proof fn order_keeps_totals(
  entries: [Entry],
  grower: Str,
  last_day: Date?,
  total: Total,
  terms: Terms,
) {
  claim logged(in_date_order(entries), grower, last_day, total, terms)
    == logged(entries, grower, last_day, total, terms)

  if entries.size > 0 {
    order_keeps_totals(entries[..entries.size - 1], grower, last_day, total, terms)
  }
}

proof fn replay_keeps_estimate(start: Season, entries: [Entry], last_day: Date?, at: Int, kg: Int) {
  require 0 <= at < entries.size, replay(start, entries, last_day) succeeds
  require is_due(entries[at], last_day), entries[at].event is :estimate(set) and set == kg
  require every i in at + 1..entries.size {
    not sets_estimate(entries[i], entries[at].grower, last_day)
  }

  claim replay(start, entries, last_day).growers.get(entries[at].grower) is some(account)
    and account.estimate_kg == kg

  if at + 1 < entries.size {
    replay_keeps_estimate(start, entries[..entries.size - 1], last_day, at, kg)
  }
}

proof fn last_word_stands(start: Season, entries: [Entry], last_day: Date?, at: Int) {
  spec ordered = in_date_order(entries)

  require 0 <= at < entries.size, replay(start, ordered, last_day) succeeds

  claim if entries[at].event is :estimate(kg) and is_last_word(entries, at, last_day) {
    replay(start, ordered, last_day).growers.get(entries[at].grower) is some(account)
      and account.estimate_kg == kg
  }

  if entries[at].event is :estimate(kg) and is_last_word(entries, at, last_day) {
    log.source_is_used_once(entries, at)
    log.sources_match(entries)
    log.dates_ascend(entries)
    log.days_keep_their_order(entries)
    place = log.sources(entries).find(at) else never
    replay_keeps_estimate(start, ordered, last_day, place, kg)
  }
}
