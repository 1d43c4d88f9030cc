// The library's entry point. Make a Season, add its growers, record events as they happen, and ask
// for a report at any time.
pub module

must only panic explicitly

import ./accounts { Account, Event, Kg, Terms, Tolerance }
import ./positions { Pace, Position, Share }
import ./problems { Problem }

pub type Season {
  pub readonly terms: Terms,
  pub readonly growers: Map<Text, Account> = Map(),

  // The other totals are no larger, so keeping this one in range means that a report can't fail.
  crop_kg: Kg = 0,
}
  claim @crop_kg == @growers.values().sum(account => account.crop_kg())

pub data Line { grower: Text, account: Account, position: Position }

// The lines are in the order in which the growers were added.
pub data Report { share: Share, lines: List<Line> }

pub fn Season.new(terms: Terms) -> Season {
  claim result.terms == terms and result.growers.size == 0

  Season { terms }
}

pub fn Season.add_grower(edit self, grower: Str, estimate_kg: Kg, tolerance: Tolerance)
    fails Problem {
  claim succeeds
    == (not (old @growers).has(grower) and old @crop_kg + estimate_kg <= Int.max_value())
  claim if fails { identical(self, old self) }
  claim @terms == old @terms
  claim if succeeds {
    added = @growers[grower]
    added.estimate_kg == estimate_kg and added.tolerance == tolerance and added.counted_kg() == 0
  }

  claim if succeeds { @growers[grower] == Account(estimate_kg, tolerance) }
  claim if succeeds { @growers.keys() == (old @growers).keys() + [grower] }
  claim every other: Text {
    other == grower or @growers.get(other) == (old @growers).get(other)
  }

  if @growers.has(grower) { fail Problem.duplicate_grower }
  @crop_kg = accounts.add(@crop_kg, estimate_kg)
  @growers[grower] = Account(estimate_kg, tolerance)
}

// The grower is known, the event is valid for them, and the district's crop can still be counted.
pub spec fn Season.accepts(self, grower: Str, event: Event) -> Bool {
  account = @growers.get(grower) else return false
  district_kg = @growers.values().sum(each => each.crop_kg())
  accounts.is_valid(event, account, @terms)
    and account.after(event, @terms) returns after
    and district_kg - account.crop_kg() + after.crop_kg() <= Int.max_value()
}

pub fn Season.record(edit self, grower: Str, event: Event) fails Problem {
  claim succeeds == (old self).accepts(grower, event)
  claim if fails { identical(self, old self) }
  claim @terms == old @terms
  claim @growers.keys() == (old @growers).keys()
  claim if succeeds {
    @growers[grower] == (old @growers)[grower].after(event, @terms)
  }

  claim every other: Text {
    other == grower or @growers.get(other) == (old @growers).get(other)
  }

  edit account = @growers.get(grower) else fail Problem.unknown_grower
  after = account.after(event, @terms)
  @crop_kg = accounts.add(@crop_kg - account.crop_kg(), after.crop_kg())
  account = after
}

pub fn Season.pace(self) -> Pace {
  claim never panics
  claim result.delivered.crop_kg == @growers.values().sum(account => account.crop_kg())
  claim result.delivered.taken_kg == @growers.values().sum(account => account.delivered_kg)
  claim result.counted.taken_kg == @growers.values().sum(account => account.counted_kg())

  all = @growers.values()
  proof sum_le(all, account => account.delivered_kg, account => account.counted_kg())
  proof sum_le(all, account => account.counted_kg(), account => account.crop_kg())
  Pace {
    delivered: Share { taken_kg: all.sum(account => account.delivered_kg), crop_kg: @crop_kg },
    counted: Share { taken_kg: all.sum(account => account.counted_kg()), crop_kg: @crop_kg },
  }
}

// What each grower is promised of their line. It's worked out afresh from the account's own
// figures.
spec fn is_fair(line: Line, share: Share) -> Bool {
  account = line.account
  position = line.position
  crop = max(account.estimate_kg, account.delivered_kg)
  due = if share.crop_kg == 0 { 0 } else { crop * share.taken_kg / share.crop_kg }
  shortfall = max(due - account.delivered_kg, 0)
  position.ahead_kg == account.delivered_kg - due
    and position.catch_up_kg <= crop - account.delivered_kg
    and shortfall - account.forfeited_kg <= position.catch_up_kg <= shortfall
    and (not position.must_pause or position.ahead_kg * 10_000 > crop * account.tolerance.units)
}

// These restate README.md's "How it's worked out". They call none of the code that they check.
spec fn crop_of(account: Account) -> Int { max(account.estimate_kg, account.delivered_kg) }

spec fn with_forfeits_filled(account: Account) -> Int {
  min(account.delivered_kg + account.forfeited_kg, crop_of(account))
}

spec fn share_of(crop: Int, taken: Int, district: Int) -> Int {
  if district == 0 { 0 } else { crop * taken / district }
}

spec fn is_exact(position: Position, account: Account, all: [Account]) -> Bool {
  crop = crop_of(account)
  district = all.sum(each => crop_of(each))
  ahead = account.delivered_kg - share_of(crop, all.sum(each => each.delivered_kg), district)
  ahead_if_filled = with_forfeits_filled(account)
    - share_of(crop, all.sum(each => with_forfeits_filled(each)), district)

  // A tolerance is in hundredths of a percent, and it's compared without rounding.
  allowed = crop * account.tolerance.units
  position.ahead_kg == ahead
    and (position.status == :ahead) == (ahead * 10_000 > allowed)
    and (position.status == :behind) == (-ahead * 10_000 > allowed)
    and position.catch_up_kg == max(min(-ahead, -ahead_if_filled), 0)
    and position.no_right_kg == max(-ahead, 0) - position.catch_up_kg
    and position.must_pause
      == (ahead * 10_000 > allowed
        and ahead_if_filled * 10_000 > allowed
        and not account.is_finished)
}

pub fn Season.report(self) -> Report {
  claim result.share.crop_kg == @growers.values().sum(account => account.crop_kg())
  claim result.share.taken_kg == @growers.values().sum(account => account.delivered_kg)
  claim result.lines.map(line => line.grower) == @growers.keys()
  claim result.lines.map(line => line.account) == @growers.values()
  claim every line in result.lines {
    line.position == positions.position_of(line.account, @pace())
  }

  claim every line in result.lines { is_fair(line, result.share) }
  claim every line in result.lines { is_exact(line.position, line.account, @growers.values()) }

  pace = @pace()
  prove pace.delivered.crop_kg == @growers.values().sum(each => crop_of(each))
  prove pace.counted.taken_kg == @growers.values().sum(each => with_forfeits_filled(each))
  lines = @growers.map((grower, account) => Line {
    grower,
    account,
    position: positions.position_of(account, pace),
  })

  Report { share: pace.delivered, lines }
}
