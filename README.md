# Keeping cane growers even

A sugar mill tries to take the same share of every grower's crop as the season passes. This library
folds the mill's log into how far each grower is ahead or behind, how much each may catch up, and
who must pause. A small command drives it from two CSV files.

    stet build src/cane/main.stet -o tmp/cane
    tmp/cane demo/growers.csv demo/log.csv --bin-kg 5000

That prints:

    The mill has taken 1,450,000 kg of 10,400,000 kg (13.94%).

    Kilograms   Standing  Delivered   Burned     Ahead  Catch up  No right  Status
    Rossi      3,750,000    650,000        0    36,539         0         0  even
    Singh      1,850,000    150,000        0  -128,846   128,846         0  behind
    Nguyen     1,800,000    200,000        0   -78,846         0    78,846  behind
    Walker     1,550,000    450,000  250,000   171,154         0         0  ahead, MUST PAUSE

    Bins    Offered  Filled  Not supplied  Excused  Forfeited
    Rossi       160     130             0       30          0
    Singh        80      30            30       20          0
    Nguyen       80      40             0        0         40
    Walker       80      40             0       40          0

`--bin-kg` is what a refused bin is taken to have held. `--as-of 2027-07-08` stops at the end of that
day, and `--excuse-harvester` excuses harvester breakdowns. The command exits with 1 for a mistake in
a file, 2 for a wrong option or a file that can't be read as text, and 3 if output was lost, or 141
if its reader closed the pipe.

## How it's worked out
- A grower's **crop** is their latest estimate, or what they've delivered if that's more.
- Their **share** is that crop times the part of the district's crop that has been delivered, rounded
  down to a kilogram. **Ahead** is what they've delivered, less their share. Within their tolerance,
  which is a percentage of their crop, they're **even**.
- They may **catch up** as much as they're behind, but no more than they'd be behind if everybody's
  forfeited bins had been filled. To the rest of the shortfall they have **no right**.
- They **must pause** if they're ahead by more than their tolerance, and still would be if everybody's
  forfeited bins had been filled. A grower who has finished needn't.

Every delivery raises the district's share, so a right is the gap as it stands today. NOTES.md lists
the choices that a mill should check.

## The files
The growers' file has the columns `grower`, `estimate_kg` and `tolerance_percent`. The log has `date`,
`grower`, `event`, `offered`, `filled`, `refused`, `kg` and `reason`, and its rows can be in any order
of date. Leave blank the cells that an event doesn't use.

| `event` | Cells | Meaning |
|-|-|-|
| `turn` | `offered`, and any of `filled`, `refused`, `kg` and `reason` | An offer of bins, including catch-up bins. Those that were neither filled nor refused are the ones that the railway didn't supply. |
| `burned` | `kg` | Burned cane taken early, as an emergency. Don't log it as a turn too. |
| `make_up` | `kg` | Cane in spare bins given to make up forfeited turns. It cancels that weight of forfeits. |
| `estimate` | `kg` | A new estimate of the whole crop, including what's been delivered. |
| `finished` | | The grower has no more cane. |

A lost day is a turn with its bins refused and a reason. `rain`, `railway` (bins that came late or
unfit), `mill_breakdown` and `paused` (the mill said to) are excused. `declined` and
`harvester_breakdown` forfeit the bins. If a turn has unfilled bins and any reason but `railway`, its
`refused` can't be blank: write 0 if the bins never came.

## The library
In your own project, run `stet add DIR mill/cane`, where DIR is this folder. Then:

    import mill/cane { Season }
    import mill/cane/accounts { Terms, Turn }

    fn main() {
      var season = Season(Terms { bin_kg: 5000 })
      season.add_grower("Rossi", 1_000_000, 2)
      season.add_grower("Singh", 1_000_000, 2)
      season.record("Rossi", :turn(Turn { offered: 20, filled: 20, refused: 0, kg: 100_000 }))
      season.record("Singh", :turn(Turn { offered: 20, refused: 20, reason: :rain }))

      // Rossi must pause, and Singh may catch up 50,000 kg.
      for line in season.report().lines {
        right = "may catch up {line.position.catch_up_kg} kg"
        Console.print("{line.grower} {right}, and must pause: {line.position.must_pause}")
      }
    }

`add_grower` and `record` fail with a `problems.Problem`. `log.fold` records a list of dated entries,
and `input` reads the CSV files. Only the command, in src/cane/, does any input or output.

## What's proved
The proofs begin at the library's growers, events and dated entries, and end at the figures in its
`Report`. They assume that memory doesn't run out.

**Each event** (accounts.stet and cane.stet)
- An event is accepted unless its grower is unknown, it contradicts itself, it brings cane from a
  finished farm, or a total would be too large. A grower is accepted unless they're already listed,
  or the district's crop would be too large. Those are always rejected, and change nothing.
- Refused bins are tallied as forfeited if they were `declined`, or lost to a harvester that the mill
  doesn't excuse, and otherwise as excused. Only forfeited bins add to a grower's forfeits, and only
  `make_up` reduces them.
- A grower's filled, unsupplied, excused and forfeited bins add up to those offered.

**Each report** (cane.stet and promises.stet)
- Every grower is reported, and measured against the same share. Their kilograms ahead, their right,
  the part that they have no right to, their pause, and whether they're ahead, even or behind are
  exactly as "How it's worked out" says.
- A right is whole kilograms, and never more than the crop still standing or the shortfall. It falls
  short of the shortfall by no more than the grower's own forfeits.
- A grower who has delivered or forfeited as large a part of their crop as anybody has no right.
- Only a grower who is ahead by more than their tolerance must pause. While nobody has forfeits, all
  of those must, unless they've finished. While any cane is standing, somebody who has some may cut.

**Each refusal** (promises.stet). These compare reports made straight after the turn.
- Recording a turn in which no bin was filled never raises that grower's right, lowers a neighbour's,
  or pauses a neighbour.
- Declining bins that a grower had the cane to fill never gives them more cane, counting their right,
  than filling them would have. Their right is the same either way if nobody else has forfeits. A
  neighbour's pause is the same if that neighbour has none. Where both have forfeits, the right and
  the pause can differ: see NOTES.md on two growers who both forfeit.

**Each failure of the railway** (promises.stet). This compares the report straight after the turn
with the one had the bins come, and been filled from cane that was standing.
- The failure never pauses the grower or lowers their right. If they have no forfeits, they may catch
  up all of their shortfall.
- If they have forfeits, it adds at most a kilogram of rounding to what they have no right to, unless
  their deliveries, those bins and their forfeits come to their share or more, counting everybody's
  forfeited bins as filled. There it can add more: see NOTES.md on whether a forfeit lapses.

**A whole log,** through `log.fold`, in any order of date and up to any day (log.stet and
log_promises.stet)
- Folding records each entry that's due once, in date order, and a day's entries in the log's order.
  It fails only if one of them is rejected, and names the first.
- A grower's delivered and burned kilograms, and each count of their bins, grow by the sum of their
  entries that are due. Their latest estimate is the one in force, unless they've finished since.
- Take a log that's accepted, and strike out the bins that the railway didn't supply or that came
  late or unfit. It's still accepted, and every grower's position, right and pause is the same. That
  holds too for bins lost to rain, a mill breakdown or a pause.
- Take a log that's accepted, and log the cane of any turns without refusals as burned. It's still
  accepted, and every grower's position, right and pause is the same.

The lemmas for whole logs are in lemmas/.

## What's only tested
- Reading the options and the files, and printing the report, with its percentage and the words
  "finished" and "needs a new estimate". Generated seasons go from the two files to the printed
  figures, with dates out of order and `--as-of`, and are compared with the plain model in
  model.tests. Those have three growers and up to 30 rows.
- That a turn with any one cell left blank is rejected, or means what the whole row does.
- That after any later events, a refusal still hasn't raised that grower's right, lowered a
  neighbour's or paused a neighbour, compared with never being offered the bins.
- That another project can add the library and call it.
- Which problem is named for a rejected grower or event, the messages for malformed files, and the
  exit codes.
- A season of 2,000 growers and 336,000 turns, which takes under a second.
