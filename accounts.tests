const terms = Terms { bin_kg: 4000 }

fn account_after(events: [Event]) -> Account {
  var account = Account(1_000_000, 2)
  for event in events { account = account.after(event, terms) }
  account
}

test "a turn's bins are split by what became of them" {
  account = account_after([
    :turn(Turn { offered: 10, filled: 5, refused: 2, kg: 19_500, reason: :declined }),
    :turn(Turn { offered: 6, refused: 6, reason: :rain }),
  ])
  expect account.bins
    == BinTally { offered: 16, filled: 5, unsupplied: 3, excused: 6, forfeited: 2 }
  expect account.delivered_kg == 19_500 and account.forfeited_kg == 8000
}

test "only declining and the grower's own harvester forfeit a turn" {
  reason = each(Reason.all)
  account = account_after([:turn(Turn { offered: 3, refused: 3, reason })])
  expect account.forfeited_kg == if reason is :declined | :harvester_breakdown { 12_000 } else { 0 }
}

test "a mill can excuse harvester breakdowns" {
  lenient = Terms { ..terms, excuses_harvester: true }
  broke = Turn { offered: 3, refused: 3, reason: :harvester_breakdown }
  expect Account(100_000, 2).after(:turn(broke), lenient).forfeited_kg == 0
  declined = Turn { ..broke, reason: :declined }
  expect Account(100_000, 2).after(:turn(declined), lenient).forfeited_kg == 12_000
}

test "bins that never came aren't forfeited, whatever the reason given" {
  account = account_after([:turn(Turn { offered: 9, refused: 0, reason: each(Reason.all) })])
  expect account.forfeited_kg == 0 and account.bins == BinTally { offered: 9, unsupplied: 9 }
}

test "a turn that contradicts itself is rejected" {
  expect account_after([
    :turn(Turn { offered: 3, filled: 2, refused: 2, kg: 1, reason: :rain }),
  ]) fails :more_bins_than_offered
  expect account_after([:turn(Turn { offered: 3, refused: 0, kg: 1 })]) fails :weight_without_bins
  expect account_after([
    :turn(Turn { offered: 3, filled: 3, refused: 0 }),
  ]) fails :bins_without_weight
  expect account_after([:turn(Turn { offered: 3, refused: 1 })]) fails :reason_missing
}

test "totals that don't fit are rejected" {
  most = Int.max_value()
  heavy = Event.turn(Turn { offered: 1, filled: 1, refused: 0, kg: most })
  expect account_after([heavy, heavy]) fails :too_large
  expect account_after([
    :turn(Turn { offered: most, refused: 0 }),
    :turn(Turn { offered: 1, refused: 0 }),
  ]) fails :too_large
  expect account_after([
    :turn(Turn { offered: most, refused: most, reason: :declined }),
  ]) fails :too_large
}

test "totals that just fit are accepted" {
  most = Int.max_value()
  expect account_after([:burned(most - 1), :make_up(1)]).delivered_kg == most
  expect account_after([:turn(Turn { offered: most, refused: most, reason: :rain })]).bins.excused
    == most
}

test "burned cane is delivered cane, and leaves forfeits alone" {
  account = account_after([:turn(Turn { offered: 1, refused: 1, reason: :declined }), :burned(700)])
  expect account.delivered_kg == 700 and account.burned_kg == 700
  expect account.standing_kg() == 999_300 and account.forfeited_kg == 4000
}

test "spare bins make up forfeits, but bank nothing against later ones" {
  declined = Event.turn(Turn { offered: 2, refused: 2, reason: :declined })
  expect account_after([declined, :make_up(3000)]).forfeited_kg == 5000
  account = account_after([declined, :make_up(9000), declined])
  expect account.forfeited_kg == 8000 and account.delivered_kg == 9000
}

test "the crop follows the latest estimate, and is never less than was delivered" {
  expect account_after([:burned(700), :estimate(900)]).standing_kg() == 200
  overtaken = account_after([:burned(700), :estimate(500)])
  expect overtaken.crop_kg() == 700 and overtaken.standing_kg() == 0
}

test "a finished grower delivers nothing more until there's a new estimate" {
  expect account_after([:burned(700), :finished]).crop_kg() == 700
  late =
    each(Event.burned(1), :make_up(1), :turn(Turn { offered: 1, filled: 1, refused: 0, kg: 1 }))
  expect account_after([:finished, late]) fails :already_finished
  expect account_after([:finished, :estimate(10), late]).standing_kg() == 9
}
