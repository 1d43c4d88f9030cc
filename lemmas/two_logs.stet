// The lemmas for the promises that compare two logs.
part of log_promises

// The second event does the same to a grower's standing, and is accepted whenever the first is.
spec fn has_same_effect(event: Event, other: Event, terms: Terms) -> Bool {
  :turn(turn) = event else return other == event
  other is :turn(_) | :burned(_)
    and weight_of(other) == turn.kg
    and bins_of(other, terms).forfeited == bins_of(event, terms).forfeited
    and bins_of(other, terms).offered <= turn.offered
    and if other is :turn(new) and accounts.makes_sense(turn) {
      accounts.makes_sense(new)
    } else {
      true
    }
}

spec fn are_stand_ins(entries: [Entry], others: [Entry], terms: Terms) -> Bool {
  entries.size == others.size and every i in 0..entries.size {
    entries[i].date == others[i].date
      and entries[i].grower == others[i].grower
      and has_same_effect(entries[i].event, others[i].event, terms)
  }
}

// The second account has been offered no more bins, so it has room for all that the first has.
spec fn shadows(a: Account, b: Account) -> Bool {
  stand_alike(a, b) and b.bins.offered <= a.bins.offered
}

spec fn are_alike(a: Season, b: Season) -> Bool {
  a.terms == b.terms and a.growers.keys() == b.growers.keys() and every name, account in a.growers {
    b.growers.get(name) is some(other) and shadows(account, other)
  }
}

proof fn same_place(date: Date, entries: [Entry], others: [Entry]) {
  require entries.size == others.size,
    every i in 0..entries.size { entries[i].date == others[i].date }

  claim place_of(date, entries) == place_of(date, others)
}

proof fn order_keeps_stand_ins(entries: [Entry], others: [Entry], terms: Terms) {
  require are_stand_ins(entries, others, terms)

  claim are_stand_ins(in_date_order(entries), in_date_order(others), terms)

  if entries.last() is some(last) {
    rest = entries.size - 1
    order_keeps_stand_ins(entries[..rest], others[..rest], terms)
    same_place(last.date, in_date_order(entries[..rest]), in_date_order(others[..rest]))
  }
}

proof fn accounts_stay_alike(a: Account, b: Account, event: Event, other: Event, terms: Terms) {
  require shadows(a, b), has_same_effect(event, other, terms), accounts.is_valid(event, a, terms)

  claim accounts.is_valid(other, b, terms)
  claim shadows(a.after(event, terms), b.after(other, terms))
}

proof fn values_are_alike(a: Season, b: Season) {
  spec ours = a.growers.values()
  spec theirs = b.growers.values()

  require are_alike(a, b)

  claim ours.size == theirs.size and every i in 0..ours.size { stand_alike(ours[i], theirs[i]) }
}

proof fn crops_are_equal(a: Season, b: Season) {
  require are_alike(a, b)

  claim a.growers.values().sum(each => each.crop_kg())
    == b.growers.values().sum(each => each.crop_kg())
}

proof fn seasons_stay_alike(a: Season, b: Season, entry: Entry, other: Entry) {
  require are_alike(a, b), entry.grower == other.grower
  require has_same_effect(entry.event, other.event, a.terms), log.recorded(a, entry) succeeds

  claim are_alike(log.recorded(a, entry), log.recorded(b, other))

  accounts_stay_alike(
    a.growers[entry.grower],
    b.growers[entry.grower],
    entry.event,
    other.event,
    a.terms,
  )
  crops_are_equal(a, b)
}

proof fn replays_alike(start: Season, entries: [Entry], others: [Entry], last_day: Date?) {
  require are_stand_ins(entries, others, start.terms), replay(start, entries, last_day) succeeds

  claim are_alike(replay(start, entries, last_day), replay(start, others, last_day))

  if entries.last() is some(last) {
    rest = entries.size - 1
    replays_alike(start, entries[..rest], others[..rest], last_day)
    replay_keeps_growers(start, entries[..rest], last_day, last.grower)
    if is_due(last, last_day) {
      seasons_stay_alike(
        replay(start, entries[..rest], last_day),
        replay(start, others[..rest], last_day),
        last,
        others[rest],
      )
    }
  }
}

proof fn reports_alike(a: Season, b: Season) {
  require are_alike(a, b)

  claim a.pace() == b.pace()
  claim every i in 0..a.growers.size {
    positions.position_of(a.growers.values()[i], a.pace())
      == positions.position_of(b.growers.values()[i], b.pace())
  }

  values_are_alike(a, b)
}

spec fn without_empty_turns(entries: [Entry]) -> [Entry] {
  entries.filter(entry => not offers_nothing(entry))
}

proof fn place_splits_dates(date: Date, before: [Entry], after: [Entry]) {
  require every entry in before { entry.date <= date }
  require every entry in after { date < entry.date }

  claim place_of(date, before + after) == before.size
}

proof fn order_ignores_empty_turns(entries: [Entry]) {
  claim identical(
    in_date_order(without_empty_turns(entries)),
    without_empty_turns(in_date_order(entries)),
  )

  if entries.last() is some(last) {
    rest = entries[..entries.size - 1]
    ordered = in_date_order(rest)
    at = place_of(last.date, ordered)
    before = without_empty_turns(ordered[..at])
    after = without_empty_turns(ordered[at..])
    order_ignores_empty_turns(rest)
    log.dates_ascend(rest)
    prove every entry in ordered[..at] { entry.date <= last.date }
    place_splits_dates(last.date, before, after)
    prove identical(without_empty_turns(ordered), before + after)
    prove identical(
      without_empty_turns(in_date_order(entries)),
      before + without_empty_turns([last]) + after,
    )
  }
}

proof fn empty_turn_changes_nothing(season: Season, entry: Entry) {
  require offers_nothing(entry), log.recorded(season, entry) succeeds

  claim identical(log.recorded(season, entry), season)
}

proof fn replay_ignores_empty_turns(start: Season, entries: [Entry], last_day: Date?) {
  require replay(start, entries, last_day) succeeds

  claim identical(
    replay(start, without_empty_turns(entries), last_day),
    replay(start, entries, last_day),
  )

  if entries.last() is some(last) {
    rest = entries[..entries.size - 1]
    replay_ignores_empty_turns(start, rest, last_day)
    if offers_nothing(last) and is_due(last, last_day) {
      empty_turn_changes_nothing(replay(start, rest, last_day), last)
    }
  }
}
