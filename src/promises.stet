// Proves the promises that compare one season with another, or one grower with the rest. Nothing
// calls this code. A promise that's a plain function returns whether it held, and claims that it
// always does.
import ./accounts { Account, Bins, Kg, Terms, Turn }
import ./positions { Share, position_of }
import ./season { Season }

// A position depends on nothing else, either in the grower's account or in anybody else's.
fn stand_alike(a: Account, b: Account) -> Bool {
  a.estimate_kg == b.estimate_kg
    and a.tolerance == b.tolerance
    and a.delivered_kg == b.delivered_kg
    and a.forfeited_kg == b.forfeited_kg
    and a.is_finished == b.is_finished
}

pub proof fn only_standing_decides_positions(a: Season, b: Season, at: Size) {
  spec ours = a.growers.values()
  spec theirs = b.growers.values()

  require at < ours.size == theirs.size
  require every i in 0..ours.size { stand_alike(ours[i], theirs[i]) }

  claim position_of(ours[at], a.pace()) == position_of(theirs[at], b.pace())
}

// However many more bins the railway had failed to supply, the grower would stand the same.
pub fn unsupplied_bins_never_count(
  account: Account,
  terms: Terms,
  turn: Turn,
  offered: Bins,
) -> Bool {
  require turn.offered <= offered <= Int.max_value() - account.bins.offered
  claim succeeds and result

  as_it_was = account.after(:turn(turn), terms) catch _ { return true }
  stand_alike(as_it_was, account.after(:turn(Turn { ..turn, offered }), terms))
}

// Any cane that could be delivered in a turn can be taken burned, and it counts just the same.
pub fn burned_cane_counts(account: Account, terms: Terms, turn: Turn) -> Bool {
  require turn.refused == 0
  claim succeeds and result

  in_turn = account.after(:turn(turn), terms) catch _ { return true }
  stand_alike(in_turn, account.after(:burned(turn.kg), terms))
}

// Records a turn in which no bin was filled, whatever the reason. It returns true if the refuser's
// right didn't grow, and the neighbour neither lost a right nor was made to pause.
pub fn refusing_gains_nothing_and_harms_nobody(
  before: Season,
  refuser: Str,
  neighbour: Str,
  turn: Turn,
) -> Bool {
  require before.growers.has(refuser) and before.growers.has(neighbour) and refuser != neighbour
  require turn.kg == 0
  claim result

  var after = copy before
  after.record(refuser, :turn(turn)) catch _ { return true }
  pace_before = before.pace()
  pace_after = after.pace()
  spec lost = after.growers[refuser].counted_kg() - before.growers[refuser].counted_kg()
  prove lost >= 0
  prove pace_after.delivered == pace_before.delivered
  prove pace_after.counted.taken_kg == pace_before.counted.taken_kg + lost
  prove before.growers[refuser].crop_kg() <= pace_before.counted.crop_kg
  proof share_grows(pace_before.counted, pace_after.counted, before.growers[refuser].crop_kg())
  proof share_grows(pace_before.counted, pace_after.counted, before.growers[neighbour].crop_kg())

  own_before = position_of(before.growers[refuser], pace_before)
  own_after = position_of(after.growers[refuser], pace_after)
  other_before = position_of(before.growers[neighbour], pace_before)
  other_after = position_of(after.growers[neighbour], pace_after)
  own_after.catch_up_kg <= own_before.catch_up_kg
    and other_after.catch_up_kg >= other_before.catch_up_kg
    and (other_before.must_pause or not other_after.must_pause)
}

// When more is counted, no grower's share falls, and none rises by more than that.
proof fn share_grows(before: Share, after: Share, crop_kg: Kg) {
  require before.crop_kg == after.crop_kg and before.taken_kg <= after.taken_kg

  claim before.of_crop(crop_kg) <= after.of_crop(crop_kg)
  claim if crop_kg <= before.crop_kg {
    after.of_crop(crop_kg) - before.of_crop(crop_kg) <= after.taken_kg - before.taken_kg
  }
}

// The pauses never stop the mill.
pub fn somebody_may_cut(season: Season) -> Bool {
  require season.growers.values().any(account => account.standing_kg() > 0)
  claim result

  pace = season.pace()
  all = season.growers.values()
  proof not_all_ahead(all, pace.delivered.taken_kg, pace.delivered.crop_kg)
  all.any(account => account.standing_kg() > 0 and not position_of(account, pace).must_pause)
}

// The growers' leads add up to nothing, and a grower with nothing standing isn't behind.
proof fn not_all_ahead(all: [Account], taken: Int, crop: Int) {
  require taken == all.sum(account => account.delivered_kg)
  require crop == all.sum(account => account.crop_kg())
  require any account in all { account.standing_kg() > 0 }

  claim any account in all {
    account.standing_kg() > 0 and lead(account, taken, crop) <= 0
  }

  leads_add_up(all, taken, crop)
}

// How far a grower is ahead, multiplied by the district's crop so that it's exact.
spec fn lead(account: Account, taken: Int, crop: Int) -> Int {
  account.delivered_kg * crop - account.crop_kg() * taken
}

proof fn leads_add_up(all: [Account], taken: Int, crop: Int) {
  claim all.sum(account => lead(account, taken, crop))
    == all.sum(account => account.delivered_kg) * crop
      - all.sum(account => account.crop_kg()) * taken

  if all.size > 0 { leads_add_up(all[..all.size - 1], taken, crop) }
}
