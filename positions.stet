// Where one grower stands against the whole district.
//
// A grower is measured twice: by cane delivered, and by cane counted, for which everybody's
// forfeited turns are treated as filled. A right or a pause needs both measures to agree. Delivered
// cane alone would make a grower wait for a neighbour who refuses bins. Counted cane alone would
// let a grower catch up who isn't behind, and pause one who isn't ahead.
pub module

import ./accounts { Account, Kg }

// The part of the district's crop that the mill has taken, as an exact fraction.
pub data Share { taken_kg: Kg, crop_kg: Kg } where taken_kg <= crop_kg

// Returns the same share of one grower's crop, rounded down.
pub fn Share.of_crop(self, crop_kg: Kg) -> Kg {
  claim result <= crop_kg
  claim if @crop_kg == 0 {
    result == 0
  } else {
    result * @crop_kg <= crop_kg * @taken_kg < (result + 1) * @crop_kg
  }

  if @crop_kg == 0 { return 0 }
  crop_kg.mul_div(@taken_kg, @crop_kg, :floor) else never
}

pub data Pace { delivered: Share, counted: Share }
  where delivered.crop_kg == counted.crop_kg and delivered.taken_kg <= counted.taken_kg

pub type Status = ahead | even | behind

pub data Position {
  ahead_kg: Int,  // This is negative for a grower who is behind.
  status: Status,

  // A shortfall is split into these two.
  catch_up_kg: Kg,
  no_right_kg: Kg,

  must_pause: Bool,
}

pub fn tolerance_kg(account: Account) -> Kg {
  claim result == account.crop_kg() * account.tolerance.units / 10_000

  account.crop_kg().mul_div(account.tolerance.units, 10_000, :floor) else never
}

fn status_of(ahead_kg: Int, tolerance: Kg) -> Status {
  if ahead_kg > tolerance { :ahead } else if ahead_kg < -tolerance { :behind } else { :even }
}

pub fn position_of(account: Account, pace: Pace) -> Position {
  claim result.catch_up_kg <= account.standing_kg()
  claim result.catch_up_kg + result.no_right_kg == max(-result.ahead_kg, 0)

  // Only a grower's own forfeits can cost them a right.
  claim result.no_right_kg <= account.forfeited_kg
  claim if result.must_pause { result.ahead_kg > tolerance_kg(account) }

  ahead_kg = account.delivered_kg - pace.delivered.of_crop(account.crop_kg())
  counted_ahead_kg = account.counted_kg() - pace.counted.of_crop(account.crop_kg())
  shortfall_kg = max(-ahead_kg, 0)
  catch_up_kg = min(shortfall_kg, max(-counted_ahead_kg, 0))
  tolerance = tolerance_kg(account)
  Position {
    ahead_kg,
    status: status_of(ahead_kg, tolerance),
    catch_up_kg,
    no_right_kg: shortfall_kg - catch_up_kg,
    must_pause: not account.is_finished and min(ahead_kg, counted_ahead_kg) > tolerance,
  }
}
