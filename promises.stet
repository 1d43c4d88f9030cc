// Proves the promises that compare one season with another, or one grower with the rest. Nothing
// calls this code. A promise that's a plain function returns whether it held, and claims that it
// always does.
import ./accounts { Account, Bins, Kg, Terms, Turn }
import ./positions { Pace, Share, position_of }
import ./cane { Season }

// A position depends on nothing else, either in the grower's account or in anybody else's.
pub fn stand_alike(a: Account, b: Account) -> Bool {
  a.estimate_kg == b.estimate_kg
    and a.tolerance == b.tolerance
    and a.delivered_kg == b.delivered_kg
    and a.forfeited_kg == b.forfeited_kg
    and a.is_finished == b.is_finished
}

pub proof fn only_standing_decides_positions(a: Season, b: Season, at: Size) {
  spec ours = a.growers.values()
  spec theirs = b.growers.values()

  require at < ours.size == theirs.size
  require every i in 0..ours.size { stand_alike(ours[i], theirs[i]) }

  claim position_of(ours[at], a.pace()) == position_of(theirs[at], b.pace())
}

// However many more bins the railway had failed to supply, the grower would stand the same.
pub fn unsupplied_bins_never_count(
  account: Account,
  terms: Terms,
  turn: Turn,
  offered: Bins,
) -> Bool {
  require turn.offered <= offered <= Int.max_value() - account.bins.offered
  claim succeeds and result

  as_it_was = account.after(:turn(turn), terms) catch _ { return true }
  stand_alike(as_it_was, account.after(:turn(Turn { ..turn, offered }), terms))
}

// Compares a season in which the railway fails to supply some bins with one in which they come and
// the grower fills them. It returns true if the failure neither paused the grower nor lowered their
// right. If they have no forfeits, all of their shortfall has to be theirs to catch up. If they
// have, the failure mustn't add to what they've no right to, beyond a kilogram of rounding, unless
// the filled bins and their forfeits would have come to their share or more.
pub fn railway_failure_costs_no_right(before: Season, grower: Str, bins: Bins, kg: Kg) -> Bool {
  require before.growers.has(grower) and kg <= before.growers[grower].standing_kg()
  claim result

  var failed = copy before, filled = copy before
  {
    failed.record(grower, :turn(Turn { offered: bins, refused: 0 }))
    filled.record(grower, :turn(Turn { offered: bins, filled: bins, refused: 0, kg }))
  } catch _ {
    return true
  }

  pace_failed = failed.pace()
  pace_filled = filled.pace()
  own_failed = failed.growers[grower]
  own_filled = filled.growers[grower]
  spec counted = own_filled.counted_kg() - own_failed.counted_kg()
  prove own_failed.crop_kg() == own_filled.crop_kg()
  prove own_filled.crop_kg() <= pace_filled.counted.crop_kg
  prove pace_failed.counted.crop_kg == pace_filled.counted.crop_kg
  prove pace_failed.counted.taken_kg + counted == pace_filled.counted.taken_kg
  prove pace_failed.delivered.taken_kg + kg == pace_filled.delivered.taken_kg
  proof failure_compares(own_failed, pace_failed, own_filled, pace_filled)

  as_failed = position_of(own_failed, pace_failed)
  as_filled = position_of(own_filled, pace_filled)
  has_had_share = own_filled.counted_kg() >= pace_filled.counted.of_crop(own_filled.crop_kg())
  (as_filled.must_pause or not as_failed.must_pause)
    and as_failed.catch_up_kg >= as_filled.catch_up_kg
    and (own_failed.forfeited_kg > 0 or as_failed.no_right_kg == 0)
    and (has_had_share or as_failed.no_right_kg - 1 <= as_filled.no_right_kg)
}

proof fn failure_compares(failed: Account, slower: Pace, filled: Account, faster: Pace) {
  spec kg = filled.delivered_kg - failed.delivered_kg
  spec counted = filled.counted_kg() - failed.counted_kg()
  spec crop = filled.crop_kg()
  spec as_failed = position_of(failed, slower)
  spec as_filled = position_of(filled, faster)

  require kg >= 0, failed.crop_kg() == crop <= faster.counted.crop_kg
  require failed.forfeited_kg == filled.forfeited_kg, failed.tolerance == filled.tolerance
  require failed.is_finished == filled.is_finished
  require slower.counted.crop_kg == faster.counted.crop_kg
  require slower.delivered.taken_kg + kg == faster.delivered.taken_kg
  require slower.counted.taken_kg + counted == faster.counted.taken_kg

  claim as_filled.must_pause or not as_failed.must_pause
  claim as_failed.catch_up_kg >= as_filled.catch_up_kg
  claim filled.counted_kg() >= faster.counted.of_crop(crop)
    or as_failed.no_right_kg - 1 <= as_filled.no_right_kg

  share_grows(slower.delivered, faster.delivered, crop)
  share_grows(slower.counted, faster.counted, crop)
  if counted == kg {
    shares_grow_alike(slower.delivered, faster.delivered, slower.counted, faster.counted, crop)
  }
}

// The same cane adds the same to a grower's share on either measure, but for rounding.
proof fn shares_grow_alike(a: Share, next_a: Share, b: Share, next_b: Share, crop_kg: Kg) {
  require a.crop_kg == next_a.crop_kg == b.crop_kg == next_b.crop_kg
  require next_a.taken_kg - a.taken_kg == next_b.taken_kg - b.taken_kg

  claim next_b.of_crop(crop_kg) - b.of_crop(crop_kg)
    <= next_a.of_crop(crop_kg) - a.of_crop(crop_kg) + 1
}

// Any cane that could be delivered in a turn can be taken burned, and it counts just the same.
pub fn burned_cane_counts(account: Account, terms: Terms, turn: Turn) -> Bool {
  require turn.refused == 0
  claim succeeds and result

  in_turn = account.after(:turn(turn), terms) catch _ { return true }
  stand_alike(in_turn, account.after(:burned(turn.kg), terms))
}

// Records a turn in which no bin was filled, whatever the reason. It returns true if the refuser's
// right didn't grow, and the neighbour neither lost a right nor was made to pause.
pub fn refusing_gains_nothing_and_harms_nobody(
  before: Season,
  refuser: Str,
  neighbour: Str,
  turn: Turn,
) -> Bool {
  require before.growers.has(refuser) and before.growers.has(neighbour) and refuser != neighbour
  require turn.kg == 0
  claim result

  var after = copy before
  after.record(refuser, :turn(turn)) catch _ { return true }
  pace_before = before.pace()
  pace_after = after.pace()
  spec lost = after.growers[refuser].counted_kg() - before.growers[refuser].counted_kg()
  prove lost >= 0
  prove pace_after.delivered == pace_before.delivered
  prove pace_after.counted.taken_kg == pace_before.counted.taken_kg + lost
  prove before.growers[refuser].crop_kg() <= pace_before.counted.crop_kg
  proof share_grows(pace_before.counted, pace_after.counted, before.growers[refuser].crop_kg())
  proof share_grows(pace_before.counted, pace_after.counted, before.growers[neighbour].crop_kg())

  own_before = position_of(before.growers[refuser], pace_before)
  own_after = position_of(after.growers[refuser], pace_after)
  other_before = position_of(before.growers[neighbour], pace_before)
  other_after = position_of(after.growers[neighbour], pace_after)
  own_after.catch_up_kg <= own_before.catch_up_kg
    and other_after.catch_up_kg >= other_before.catch_up_kg
    and (other_before.must_pause or not other_after.must_pause)
}

// When more is counted, no grower's share falls, and none rises by more than that.
proof fn share_grows(before: Share, after: Share, crop_kg: Kg) {
  require before.crop_kg == after.crop_kg and before.taken_kg <= after.taken_kg

  claim before.of_crop(crop_kg) <= after.of_crop(crop_kg)
  claim if crop_kg <= before.crop_kg {
    after.of_crop(crop_kg) - before.of_crop(crop_kg) <= after.taken_kg - before.taken_kg
  }
}

// A grower who delivered or forfeited as large a part of their crop as anybody has only themselves
// to blame for being behind, and has no right to catch up.
pub fn own_doing_earns_no_right(season: Season, account: Account) -> Bool {
  require every other in season.growers.values() {
    other.counted_kg() * account.crop_kg()
      <= (account.delivered_kg + account.forfeited_kg) * other.crop_kg()
  }

  claim result

  pace = season.pace()
  proof none_further(
    season.growers.values(),
    account.delivered_kg + account.forfeited_kg,
    account.crop_kg(),
  )
  proof share_at_most(pace.counted, account.crop_kg(), account.delivered_kg + account.forfeited_kg)
  position_of(account, pace).catch_up_kg == 0
}

proof fn share_at_most(share: Share, crop_kg: Kg, limit: Int) {
  require 0 <= limit, share.taken_kg * crop_kg <= limit * share.crop_kg

  claim share.of_crop(crop_kg) <= limit
}

// If nobody has had more than `taken` in every `crop` kilograms, then nor has the district.
proof fn none_further(all: [Account], taken: Int, crop: Int) {
  require every account in all { account.counted_kg() * crop <= taken * account.crop_kg() }

  claim all.sum(account => account.counted_kg()) * crop
    <= taken * all.sum(account => account.crop_kg())

  if all.size > 0 { none_further(all[..all.size - 1], taken, crop) }
}

// Until somebody forfeits a turn, nobody who is ahead and still cutting escapes a pause.
pub fn leaders_pause(season: Season, account: Account) -> Bool {
  require every other in season.growers.values() { other.forfeited_kg == 0 }
  require not account.is_finished
  claim result

  position = position_of(account, season.pace())
  position.must_pause == (position.status == :ahead)
}

// Compares a season in which a grower declines some bins with one in which they fill them. It
// returns true if declining gave them no more cane, counting their right, and paused no neighbour
// who has no forfeits. If nobody else has any, it mustn't have given them a larger right either.
pub fn declining_is_no_better_than_filling(
  before: Season,
  grower: Str,
  neighbour: Str,
  bins: Bins,
) -> Bool {
  require before.growers.has(grower) and before.growers.has(neighbour) and grower != neighbour
  require bins * before.terms.bin_kg <= before.growers[grower].standing_kg()
  claim result

  kg = bins * before.terms.bin_kg
  var declined = copy before, filled = copy before
  {
    declined.record(grower, :turn(Turn { offered: bins, refused: bins, reason: :declined }))
    filled.record(grower, :turn(Turn { offered: bins, filled: bins, refused: 0, kg }))
  } catch _ {
    return true
  }

  pace_declined = declined.pace()
  pace_filled = filled.pace()
  own_declined = declined.growers[grower]
  own_filled = filled.growers[grower]
  other = before.growers[neighbour]
  others_forfeited =
    filled.growers.any((name, account) => name != grower and account.forfeited_kg > 0)
  prove own_declined.counted_kg() == own_filled.counted_kg()
  prove own_declined.crop_kg() == own_filled.crop_kg()
  prove own_filled.crop_kg() <= pace_filled.counted.crop_kg
  prove pace_declined.counted.crop_kg == pace_filled.counted.crop_kg
  prove pace_declined.counted.taken_kg == pace_filled.counted.taken_kg
  prove pace_declined.delivered.taken_kg + kg == pace_filled.delivered.taken_kg
  proof sole_forfeits(filled, grower)
  proof rights_compare(own_declined, pace_declined, own_filled, pace_filled)
  proof pauses_agree(other, pace_declined, pace_filled)

  right_declined = position_of(own_declined, pace_declined).catch_up_kg
  right_filled = position_of(own_filled, pace_filled).catch_up_kg
  right_declined - kg <= right_filled
    and (others_forfeited or right_declined == right_filled)
    and (other.forfeited_kg > 0
      or position_of(other, pace_declined).must_pause == position_of(other, pace_filled).must_pause)
}

// True if the two measures differ only by this account's forfeits.
spec fn has_every_forfeit(account: Account, pace: Pace) -> Bool {
  pace.counted.taken_kg - pace.delivered.taken_kg == account.counted_kg() - account.delivered_kg
}

proof fn sole_forfeits(season: Season, grower: Str) {
  require season.growers.has(grower)

  claim season.growers.any((name, account) => name != grower and account.forfeited_kg > 0)
    or has_every_forfeit(season.growers[grower], season.pace())

  all = season.growers.values()
  if not season.growers.any((name, account) => name != grower and account.forfeited_kg > 0) {
    at = season.growers.keys().find(grower) else never
    sum_differs_at(all, at, account => account.counted_kg(), account => account.delivered_kg)
  }
}

proof fn rights_compare(declined: Account, slower: Pace, filled: Account, faster: Pace) {
  spec kg = filled.delivered_kg - declined.delivered_kg
  spec right_declined = position_of(declined, slower).catch_up_kg
  spec right_filled = position_of(filled, faster).catch_up_kg

  require kg >= 0, slower.delivered.taken_kg + kg == faster.delivered.taken_kg
  require slower.counted == faster.counted, declined.counted_kg() == filled.counted_kg()
  require declined.crop_kg() == filled.crop_kg() <= faster.counted.crop_kg

  claim right_declined - kg <= right_filled
  claim if has_every_forfeit(filled, faster) { right_declined == right_filled }

  share_grows(slower.delivered, faster.delivered, filled.crop_kg())
  share_grows(faster.delivered, faster.counted, filled.crop_kg())
}

// A grower without forfeits is paused by the counted measure alone.
proof fn pauses_agree(account: Account, a: Pace, b: Pace) {
  require a.counted == b.counted

  claim account.forfeited_kg > 0
    or position_of(account, a).must_pause == position_of(account, b).must_pause

  // In each season, the counted share is at least the delivered one.
  share_grows(a.delivered, a.counted, account.crop_kg())
  share_grows(b.delivered, b.counted, account.crop_kg())
}

// The pauses never stop the mill.
pub fn somebody_may_cut(season: Season) -> Bool {
  require season.growers.values().any(account => account.standing_kg() > 0)
  claim result

  pace = season.pace()
  all = season.growers.values()
  proof not_all_ahead(all, pace.delivered.taken_kg, pace.delivered.crop_kg)
  all.any(account => account.standing_kg() > 0 and not position_of(account, pace).must_pause)
}

// The growers' leads add up to nothing, and a grower with nothing standing isn't behind.
proof fn not_all_ahead(all: [Account], taken: Int, crop: Int) {
  require taken == all.sum(account => account.delivered_kg)
  require crop == all.sum(account => account.crop_kg())
  require any account in all { account.standing_kg() > 0 }

  claim any account in all {
    account.standing_kg() > 0 and lead(account, taken, crop) <= 0
  }

  leads_add_up(all, taken, crop)
}

// How far a grower is ahead, multiplied by the district's crop so that it's exact.
spec fn lead(account: Account, taken: Int, crop: Int) -> Int {
  account.delivered_kg * crop - account.crop_kg() * taken
}

proof fn leads_add_up(all: [Account], taken: Int, crop: Int) {
  claim all.sum(account => lead(account, taken, crop))
    == all.sum(account => account.delivered_kg) * crop
      - all.sum(account => account.crop_kg()) * taken

  if all.size > 0 { leads_add_up(all[..all.size - 1], taken, crop) }
}
