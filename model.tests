// A plain model of a season, for the generated tests. It's written from README.md, and calls none
// of the library. Its numbers are small, so that ties, overrun estimates and rounding come up
// often.
import ./accounts { BinTally, Reason }
import ./positions { Position }
import ./problems { Problem }

pub type Small = Int where 0 <= it <= 40
pub type Few = Int where 0 <= it <= 3
pub type Who = Int where 0 <= it <= 2
pub type Hundredths = Int where 0 <= it <= 99

pub type Step =
  | turn(filled: Few, refused: Few, unsupplied: Few, reason: Reason?)
  | burned(Few)
  | make_up(Few)
  | estimate(Small)
  | finished

// A step's weights are in loads. A filled bin weighs 2 loads, and a refused one is taken as 3.
pub data Mill { load_kg: Int, excuses_harvester: Bool }

pub data Farm {
  estimate: Int,
  tolerance: Int,  // This is in hundredths of a percent.
  delivered: Int = 0,
  burned: Int = 0,
  forfeited: Int = 0,
  is_finished: Bool = false,
  bins: BinTally = BinTally {},
}

pub fn Farm.crop(self) -> Int { max(@estimate, @delivered) }

fn Farm.had_none_been_forfeited(self) -> Int { min(@delivered + @forfeited, @crop()) }

pub fn Farm.after(self, step: Step, mill: Mill) -> Farm {
  load = mill.load_kg
  var farm = self
  match step {
    :turn(full, empty, missing, reason) => {
      if empty > 0 and reason is none { fail Problem.reason_missing }
      farm.delivered += 2 * full * load
      farm.bins.offered += full + empty + missing
      farm.bins.filled += full
      farm.bins.unsupplied += missing
      if reason == :declined or reason == :harvester_breakdown and not mill.excuses_harvester {
        farm.forfeited += 3 * empty * load
        farm.bins.forfeited += empty
      } else {
        farm.bins.excused += empty
      }
    }
    :burned(loads) => {
      farm.delivered += loads * load
      farm.burned += loads * load
    }
    :make_up(loads) => {
      farm.delivered += loads * load
      farm.forfeited -= min(loads * load, farm.forfeited)
    }
    :estimate(loads) => farm = Farm { ..farm, estimate: loads * load, is_finished: false }
    :finished => farm = Farm { ..farm, estimate: farm.delivered, is_finished: true }
  }

  if @is_finished and farm.delivered > @delivered { fail Problem.already_finished }
  farm
}

// Leads are multiplied by the district's crop, so that nothing is rounded before it's compared.
pub fn Farm.position_among(self, farms: [Farm]) -> Position {
  district = max(farms.sum(other => other.crop()), 1)
  lead = @delivered * district - @crop() * farms.sum(other => other.delivered)
  counted_lead = @had_none_been_forfeited() * district
    - @crop() * farms.sum(other => other.had_none_been_forfeited())
  allowed_kg = @crop() * @tolerance / 10_000
  allowed = allowed_kg * district

  var right = 0, shortfall = 0
  while (right + 1) * district <= min(-lead, -counted_lead) { right += 1 }
  while (shortfall + 1) * district <= -lead { shortfall += 1 }

  Position {
    ahead_kg: lead.ceil_div(district),
    status: if lead > allowed { :ahead } else if shortfall > allowed_kg { :behind } else { :even },
    catch_up_kg: right,
    no_right_kg: shortfall - right,
    must_pause: lead > allowed and counted_lead > allowed and not @is_finished,
  }
}
