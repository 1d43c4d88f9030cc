// Proves the promises about a whole log, through `log.fold`, which is what the command calls.
// Nothing calls this code.
part lemmas/log_totals, lemmas/two_logs

import time { Date }
import ./accounts { Account, Event, Reason, Terms, Turn, bins_of, burned_weight_of, weight_of }
import ./log { Entry, fold, in_date_order, is_due, place_of, replay }
import ./positions
import ./promises { stand_alike }
import ./cane { Report, Season }

spec fn applies_to(entry: Entry, grower: Str, last_day: Date?) -> Bool {
  entry.grower == grower and is_due(entry, last_day)
}

// What an account adds up. These don't depend on the order of the log.
pub type Total = delivered | burned | offered | filled | unsupplied | excused | forfeited

spec fn total_in(account: Account, total: Total) -> Int {
  match total {
    :delivered => account.delivered_kg
    :burned => account.burned_kg
    :offered => account.bins.offered
    :filled => account.bins.filled
    :unsupplied => account.bins.unsupplied
    :excused => account.bins.excused
    :forfeited => account.bins.forfeited
  }
}

spec fn added_by(event: Event, total: Total, terms: Terms) -> Int {
  match total {
    :delivered => weight_of(event)
    :burned => burned_weight_of(event)
    :offered => bins_of(event, terms).offered
    :filled => bins_of(event, terms).filled
    :unsupplied => bins_of(event, terms).unsupplied
    :excused => bins_of(event, terms).excused
    :forfeited => bins_of(event, terms).forfeited
  }
}

spec fn logged(entries: [Entry], grower: Str, last_day: Date?, total: Total, terms: Terms) -> Int {
  entries.sum(entry => if applies_to(entry, grower, last_day) {
    added_by(entry.event, total, terms)
  } else {
    0
  })
}

// No kilogram or bin is lost, counted twice or given to the wrong grower.
pub fn totals_match_the_log(
  start: Season,
  entries: [Entry],
  last_day: Date?,
  grower: Str,
  total: Total,
) -> Account {
  require start.growers.has(grower)
  claim if succeeds {
    total_in(result, total)
      == total_in(start.growers[grower], total)
        + logged(entries, grower, last_day, total, start.terms)
  }

  folded = fold(start, entries, last_day)
  proof replay_adds_up(start, in_date_order(entries), last_day, grower, total)
  proof order_keeps_totals(entries, grower, last_day, total, start.terms)
  folded.growers[grower]
}

// Finishing sets an estimate too.
spec fn sets_estimate(entry: Entry, grower: Str, last_day: Date?) -> Bool {
  applies_to(entry, grower, last_day) and entry.event is :estimate(_) | :finished
}

// True if no later day sets this grower's estimate, and nor does a later row of the same day.
spec fn is_last_word(entries: [Entry], at: Int, last_day: Date?) -> Bool {
  latest = entries.get(at) else return false
  is_due(latest, last_day) and every i, other in entries {
    if sets_estimate(other, latest.grower, last_day) {
      other.date < latest.date or other.date == latest.date and i <= at
    }
  }
}

// The latest estimate is the one in force, wherever it is in the log.
pub fn latest_estimate_wins(start: Season, entries: [Entry], last_day: Date?, at: Size) -> Account {
  require at < entries.size and start.growers.has(entries[at].grower)
  claim if succeeds and entries[at].event is :estimate(kg) and is_last_word(entries, at, last_day) {
    result.estimate_kg == kg
  }

  folded = fold(start, entries, last_day)
  proof last_word_stands(start, entries, last_day, at)
  folded.growers[entries[at].grower]
}

spec fn have_same_positions(a: Report, b: Report) -> Bool {
  a.share == b.share and a.lines.size == b.lines.size and every i, line in a.lines {
    line.grower == b.lines[i].grower and line.position == b.lines[i].position
  }
}

// True if the entries are the same, or if the cane of a turn without refusals was taken burned.
spec fn is_same_or_burned(entry: Entry, other: Entry) -> Bool {
  other == entry
    or entry.event is :turn(turn)
      and turn.refused == 0
      and other == Entry { ..entry, event: :burned(turn.kg) }
}

// Had any of a log's deliveries been burned cane, the log would still be accepted, and on any day
// everybody would stand the same.
pub fn burned_cane_counts_all_season(
  start: Season,
  in_turns: [Entry],
  burned: [Entry],
  last_day: Date?,
) -> ProofOnly<Bool> {
  proved require in_turns.size == burned.size
  proved require every i, entry in in_turns { is_same_or_burned(entry, burned[i]) }
  claim succeeds and result

  as_it_was = fold(start, in_turns, last_day) catch _ { return proof_only(true) }
  proof order_keeps_stand_ins(in_turns, burned, start.terms)
  proof replays_alike(start, in_date_order(in_turns), in_date_order(burned), last_day)
  had_it_burned = fold(start, burned, last_day)
  ours = as_it_was.report()
  theirs = had_it_burned.report()
  proof reports_alike(as_it_was, had_it_burned)
  proof_only(have_same_positions(ours, theirs))
}

// The entry as it would be had the mill never offered the bins that didn't come, nor those that
// were refused with this excuse.
spec fn without_lost_bins(entry: Entry, excuse: Reason) -> Entry {
  :turn(turn) = entry.event else return entry
  refused = if turn.reason == excuse { 0 } else { turn.refused }
  offered = min(turn.filled + refused, turn.offered)
  Entry { ..entry, event: :turn(Turn { ..turn, offered, refused }) }
}

spec fn offers_nothing(entry: Entry) -> Bool { entry.event is :turn(turn) and turn.offered == 0 }

// Strike out of a log every bin that the railway didn't supply or that came late or unfit, and
// every turn that's left with none. The log is still accepted, and on any day everybody stands the
// same. So too for the bins that were lost to rain, the mill or a pause.
pub fn lost_bins_never_count_all_season(
  start: Season,
  entries: [Entry],
  struck_out: [Entry],
  excuse: Reason,
  last_day: Date?,
) -> ProofOnly<Bool> {
  spec trimmed = entries.map(entry => without_lost_bins(entry, excuse))

  proved require excuse is :railway | :rain | :mill_breakdown | :paused
  proved require identical(struck_out, trimmed.filter(entry => not offers_nothing(entry)))
  claim succeeds and result

  as_it_was = fold(start, entries, last_day) catch _ { return proof_only(true) }
  proof order_keeps_stand_ins(entries, trimmed, start.terms)
  proof replays_alike(start, in_date_order(entries), in_date_order(trimmed), last_day)
  proof order_ignores_empty_turns(trimmed)
  proof replay_ignores_empty_turns(start, in_date_order(trimmed), last_day)
  never_offered = fold(start, struck_out, last_day)
  ours = as_it_was.report()
  theirs = never_offered.report()
  proof reports_alike(as_it_was, never_offered)
  proof_only(have_same_positions(ours, theirs))
}
