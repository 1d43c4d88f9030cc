// One grower's account: the cane that the mill has taken, and what became of each bin it offered.
// Nothing here depends on any other grower.
pub module

import ./problems { Problem }

pub type Kg = Int where it >= 0
pub type Bins = Int where it >= 0
pub type BinKg = Int where it >= 1
pub type Percent = Decimal(2)
pub type Tolerance = Percent where 0 <= it <= 100

// What the mill has agreed with all of its growers.
pub data Terms {
  bin_kg: BinKg,  // A refused bin is never weighed, so it's taken to hold this much.
  excuses_harvester: Bool = false,
}

// Why a grower left bins empty.
pub type Reason =
  | rain
  | railway  // The bins came, but too late or unfit to fill.
  | mill_breakdown
  | paused  // The mill had told the grower to pause.
  | harvester_breakdown
  | declined

pub fn Terms.excuses(self, reason: Reason) -> Bool {
  match reason {
    :rain | :railway | :mill_breakdown | :paused => true
    :harvester_breakdown => @excuses_harvester
    :declined => false
  }
}

// An offer of bins, and what came of it. Bins that were neither filled nor refused are the ones
// that the railway failed to supply.
pub data Turn {
  offered: Bins,
  filled: Bins = 0,
  refused: Bins,  // This has no default, since leaving it out would blame the railway.
  kg: Kg = 0,
  reason: Reason? = none,
}

pub type Event =
  | turn(Turn)
  | burned(Kg)    // Burned cane that was taken out of turn, as an emergency.
  | make_up(Kg)   // Cane in spare bins that the mill gave to make up forfeited turns.
  | estimate(Kg)  // A new estimate of the whole season's crop, including what's been delivered.
  | finished      // The last cane has been cut, so the crop is what was delivered.

// What became of the season's bins.
pub data BinTally {
  offered: Bins = 0,
  filled: Bins = 0,
  unsupplied: Bins = 0,
  excused: Bins = 0,
  forfeited: Bins = 0,
}

pub type Account {
  pub readonly estimate_kg: Kg,
  pub readonly tolerance: Tolerance,
  pub readonly delivered_kg: Kg = 0,
  pub readonly burned_kg: Kg = 0,
  pub readonly forfeited_kg: Kg = 0,  // What has been made up is no longer in this.
  pub readonly is_finished: Bool = false,
  pub readonly bins: BinTally = BinTally {},
}
  // Every bin that was offered is accounted for.
  claim @bins.offered == @bins.filled + @bins.unsupplied + @bins.excused + @bins.forfeited
  claim @burned_kg <= @delivered_kg

pub fn Account.new(estimate_kg: Kg, tolerance: Tolerance) -> Account {
  claim result.estimate_kg == estimate_kg and result.tolerance == tolerance
  claim result.delivered_kg == 0 and result.forfeited_kg == 0 and not result.is_finished
  claim result.bins.offered == 0

  Account { estimate_kg, tolerance }
}

// An estimate that's been overtaken gives way to the weighbridge.
pub fn Account.crop_kg(self) -> Kg { max(@estimate_kg, @delivered_kg) }

pub fn Account.standing_kg(self) -> Kg {
  claim result == max(@estimate_kg - @delivered_kg, 0)

  @crop_kg() - @delivered_kg
}

// What would have been delivered had no turn been forfeited. Nobody forfeits more than is standing.
pub fn Account.counted_kg(self) -> Kg { @delivered_kg + min(@forfeited_kg, @standing_kg()) }

pub spec fn weight_of(event: Event) -> Int {
  match event {
    :turn(turn) => turn.kg
    :burned(kg) | :make_up(kg) => kg
    :estimate(_) | :finished => 0
  }
}

pub spec fn burned_weight_of(event: Event) -> Int {
  if event is :burned(kg) { kg } else { 0 }
}

pub spec fn is_own_doing(turn: Turn, terms: Terms) -> Bool {
  turn.reason == :declined or turn.reason == :harvester_breakdown and not terms.excuses_harvester
}

// Only a turn has bins, and the ones that were refused are either all excused or all forfeited.
pub spec fn bins_of(event: Event, terms: Terms) -> BinTally {
  :turn(turn) = event else return BinTally {}
  BinTally {
    offered: turn.offered,
    filled: turn.filled,
    unsupplied: max(turn.offered - turn.filled - turn.refused, 0),
    excused: if is_own_doing(turn, terms) { 0 } else { turn.refused },
    forfeited: if is_own_doing(turn, terms) { turn.refused } else { 0 },
  }
}

pub spec fn makes_sense(turn: Turn) -> Bool {
  turn.filled + turn.refused <= turn.offered
    and (turn.filled > 0) == (turn.kg > 0)
    and (turn.refused == 0 or turn.reason is not none)
}

// An event is valid unless it contradicts itself, brings cane from a finished farm, or makes a
// total too large to count.
pub spec fn is_valid(event: Event, account: Account, terms: Terms) -> Bool {
  if account.is_finished and weight_of(event) > 0 { return false }
  if account.delivered_kg + weight_of(event) > Int.max_value() { return false }
  :turn(turn) = event else return true
  lost_kg = if is_own_doing(turn, terms) { turn.refused * terms.bin_kg } else { 0 }
  makes_sense(turn)
    and account.bins.offered + turn.offered <= Int.max_value()
    and account.forfeited_kg + lost_kg <= Int.max_value()
}

// Returns the account as it is after the event.
pub fn Account.after(self, event: Event, terms: Terms) -> Account fails Problem {
  claim never panics
  claim succeeds == is_valid(event, self, terms)

  // Every kilogram counts as delivered, burned or not.
  claim if succeeds { result.delivered_kg == @delivered_kg + weight_of(event) }
  claim if succeeds {
    result.estimate_kg == match event {
      :estimate(kg) => kg
      :finished => @delivered_kg
      else => @estimate_kg
    }
  }

  claim if succeeds { result.tolerance == @tolerance }
  claim if succeeds {
    result.is_finished == (event is :finished or @is_finished and event is not :estimate(_))
  }

  // Forfeits grow only by bins that the grower refused for a reason of their own.
  claim if succeeds {
    result.forfeited_kg == match event {
      :turn(turn) if is_own_doing(turn, terms) => @forfeited_kg + turn.refused * terms.bin_kg
      :make_up(kg) => max(@forfeited_kg - kg, 0)
      else => @forfeited_kg
    }
  }

  claim if succeeds { result.burned_kg == @burned_kg + burned_weight_of(event) }
  claim if succeeds {
    bins = bins_of(event, terms)
    result.bins.offered == @bins.offered + bins.offered
      and result.bins.filled == @bins.filled + bins.filled
      and result.bins.unsupplied == @bins.unsupplied + bins.unsupplied
      and result.bins.excused == @bins.excused + bins.excused
      and result.bins.forfeited == @bins.forfeited + bins.forfeited
  }

  match event {
    :turn(turn) => @after_turn(turn, terms)
    :burned(kg) => Account { ..@after_delivery(kg), burned_kg: add(@burned_kg, kg) }
    :make_up(kg) => Account { ..@after_delivery(kg), forfeited_kg: max(@forfeited_kg - kg, 0) }
    :estimate(kg) => Account { ..self, estimate_kg: kg, is_finished: false }
    :finished => Account { ..self, estimate_kg: @delivered_kg, is_finished: true }
  }
}

fn Account.after_delivery(self, kg: Kg) -> Account {
  // Cane from a finished farm is either under the wrong name, or a sign that more is standing.
  if @is_finished and kg > 0 { fail Problem.already_finished }
  Account { ..self, delivered_kg: add(@delivered_kg, kg) }
}

fn Account.after_turn(self, turn: Turn, terms: Terms) -> Account {
  turn.validate()
  forfeited = turn.forfeited_bins(terms)
  lost_kg = forfeited.checked_mul(terms.bin_kg) else fail Problem.too_large

  // The other counts are parts of this one, so they fit if it does.
  offered = add(@bins.offered, turn.offered)
  Account {
    ..@after_delivery(turn.kg),
    forfeited_kg: add(@forfeited_kg, lost_kg),
    bins: BinTally {
      offered,
      filled: @bins.filled + turn.filled,
      unsupplied: @bins.unsupplied + (turn.offered - turn.filled - turn.refused),
      excused: @bins.excused + (turn.refused - forfeited),
      forfeited: @bins.forfeited + forfeited,
    },
  }
}

fn Turn.validate(self) {
  if @refused > @offered - @filled { fail Problem.more_bins_than_offered }
  if @filled == 0 and @kg > 0 { fail Problem.weight_without_bins }
  if @filled > 0 and @kg == 0 { fail Problem.bins_without_weight }

  // A guess here would either take a grower's right away or hand one out.
  if @refused > 0 and @reason is none { fail Problem.reason_missing }
}

// Only a bin that arrived and was refused can be forfeited, whatever the day's reason.
fn Turn.forfeited_bins(self, terms: Terms) -> Bins {
  if @reason is some(reason) and not terms.excuses(reason) { @refused } else { 0 }
}

internal fn add(total: Int, more: Int) -> Int {
  total.checked_add(more) else fail Problem.too_large
}
