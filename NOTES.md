# Notes

## Open questions about the spec
SPEC.md is a brief, so these were decided without the mill.

- **Does a forfeit ever lapse?** Not with time, and not by ordinary turns or burned cane. It stands
  until the mill gives spare bins to make it up, and logs them as `make_up`. That bears on rule 1.
  Take two equal crops. Ann declines 100 t and Bob fills 100 t. She draws level with 100 t, in an
  ordinary turn or burned. Then the railway fails her while Bob fills another 100 t. She's 50 t behind
  with no right, though had the bins come she'd be even. Had her 100 t been a `make_up`, she could
  catch up all 50 t. A forfeit could lapse when its grower draws level, but then it would also lapse
  for one who merely goes first in the next round.
- **When two growers both forfeit, should one's forfeit outweigh the other's?** It does today, since
  everybody's forfeits are weighed together. Take two equal crops. Bob fills 100 t and declines
  500 t, and Ann declines the only 100 t that she's offered. She may catch up 50 t and he must pause,
  though had she filled her bins they'd be even. So a forfeit keeps rules 5 and 6 when it's compared
  with never being offered the bins, but can break them when it's compared with filling them. Making
  each forfeit stand alone would mend that, but strain rule 1: if both declined 100 t, and the
  railway then failed Ann while Bob delivered 100 t, she'd have no right. The pause
  could be mended by itself, by leaving a grower's own forfeits out of it. But then where everybody
  has forfeited some bins, everybody could run that much further ahead before pausing.
- **Is a breakdown of the grower's own harvester excused?** It's taken to be the grower's risk, so
  the turn is forfeited. A mill can choose otherwise in its terms.
- **Must a right be earned by a logged excuse?** No. Any shortfall that the grower didn't forfeit is
  excused, including one from never being offered bins, or from an estimate that went up.
- **Does the tolerance limit catching up?** No. It decides who is called even and who must pause,
  but a small excused shortfall is still owed.
- **Does a district's lost day excuse everybody?** A reason covers only the turn that it's logged
  with. A day on which nobody was offered bins moves nobody, and needs no entry.

## Rules that must always hold
Rules 1, 5 and 6 compare a lost bin with never being offered it. Compared with filling it, they have
the exceptions in the first two questions above.

1. Bins the railway failed to supply never count against me.
2. My right to catch up is whole kilograms, and never more than the crop I still have standing.
3. Burned cane taken early still counts toward my share.
4. I'm measured against the same share as everybody else, on my latest estimate.
5. I can catch up all of a shortfall that wasn't my doing, and refusing bins never earns me more.
6. I only have to pause if I'm really ahead by more than my tolerance, and never because a
   neighbour refused bins. While cane is standing, somebody who has some may cut.
7. Every bin that I was offered is accounted for, and an entry that's rejected changes nothing.

## Other rules
- Entries with the same date apply in the order of the log. Two identical rows are two deliveries.
- A grower's name has to match exactly, apart from spaces around it. Extra columns are ignored.
- One mistake stops the whole report. Rows after `--as-of` have to be well formed, but aren't
  checked any further.
- A turn is rejected if it has refused bins with no reason, more bins filled and refused than
  offered, or only one of filled bins and a weight.
- A grower who overruns their estimate has nothing standing, can still be paused, and is marked as
  needing a new estimate.
- Cane from a finished grower is rejected, until a new estimate reopens their season.
- Forfeits count only up to the cane that's standing. Making up more than was forfeited banks nothing.
- The table of bins is the season's history, so it keeps forfeited bins that were later made up.
- A total that doesn't fit in a signed 64-bit number is rejected.
