// Where one grower stands against the whole district.
import ./accounts { Account, Kg }

// The part of the district's crop that the mill has taken, as an exact fraction.
pub data Share { taken_kg: Kg, crop_kg: Kg } where taken_kg <= crop_kg

// Returns the same share of one grower's crop, rounded down.
pub fn Share.of_crop(self, crop_kg: Kg) -> Kg {
  claim result <= crop_kg
  claim if @crop_kg == 0 {
    result == 0
  } else {
    result * @crop_kg <= crop_kg * @taken_kg < (result + 1) * @crop_kg
  }

  if @crop_kg == 0 { return 0 }
  crop_kg.mul_div(@taken_kg, @crop_kg, :floor) else never
}

pub type Status = ahead | even | behind

pub data Position {
  ahead_kg: Int,  // This is negative for a grower who is behind.
  status: Status,
}

pub fn tolerance_kg(account: Account) -> Kg {
  claim result == account.crop_kg() * account.tolerance.units / 10_000

  account.crop_kg().mul_div(account.tolerance.units, 10_000, :floor) else never
}

pub fn position_of(account: Account, share: Share) -> Position {
  ahead_kg = account.delivered_kg - share.of_crop(account.crop_kg())
  tolerance = tolerance_kg(account)
  Position {
    ahead_kg,
    status: if ahead_kg > tolerance {
      :ahead
    } else if ahead_kg < -tolerance {
      :behind
    } else {
      :even
    },
  }
}
