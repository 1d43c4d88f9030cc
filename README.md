# Keeping cane growers even

A sugar mill tries to take the same share of every grower's crop as the season passes. This library
folds the mill's log into how far each grower is ahead or behind, how much each may catch up, and
who must pause. A small command drives it from two CSV files.

    stet build
    tmp/main demo/growers.csv demo/log.csv --bin-kg 5000

That prints:

    The mill has taken 1,450,000 kg of 10,400,000 kg (13.94%).

    Kilograms   Standing  Delivered   Burned     Ahead  Catch up  No right  Status
    Rossi      3,750,000    650,000        0    36,539         0         0  even
    Singh      1,850,000    150,000        0  -128,846   128,846         0  behind
    Nguyen     1,800,000    200,000        0   -78,846         0    78,846  behind
    Walker     1,550,000    450,000  250,000   171,154         0         0  ahead, MUST PAUSE

    Bins    Offered  Filled  Not supplied  Excused  Forfeited
    Rossi       160     130             0       30          0
    Singh        80      30            30       20          0
    Nguyen       80      40             0        0         40
    Walker       80      40             0       40          0

`--bin-kg` is what a refused bin is taken to have held. `--as-of 2027-07-08` stops at the end of that
day, and `--excuse-harvester` excuses harvester breakdowns. The command exits with 1 for a mistake in
a file, 2 for a wrong option or a file that can't be read as text, and 3 if output was lost.

## How it's worked out
- A grower's **crop** is their latest estimate, or what they've delivered if that's more.
- Their **share** is that crop times the part of the district's crop that has been delivered, rounded
  down to a kilogram. **Ahead** is what they've delivered, less their share. Within their tolerance,
  which is a percentage of their crop, they're **even**.
- They may **catch up** as much as they're behind, but no more than they'd be behind if everybody's
  forfeited bins had been filled. To the rest of the shortfall they have **no right**.
- They **must pause** if they're ahead by more than their tolerance, and still would be if everybody's
  forfeited bins had been filled. A grower who has finished needn't.

Every delivery raises the district's share, so a right is the gap as it stands today. NOTES.md lists
the choices that a mill should check.

## The files
The growers' file has the columns `grower`, `estimate_kg` and `tolerance_percent`. The log has `date`,
`grower`, `event`, `offered`, `filled`, `refused`, `kg` and `reason`, and its rows can be in any order
of date. Leave blank the cells that an event doesn't use.

| `event` | Cells | Meaning |
|-|-|-|
| `turn` | `offered`, and any of `filled`, `refused`, `kg` and `reason` | An offer of bins, including catch-up bins. Those that were neither filled nor refused are the ones that the railway didn't supply. |
| `burned` | `kg` | Burned cane taken early, as an emergency. Don't log it as a turn too. |
| `make_up` | `kg` | Cane in spare bins given to make up forfeited turns. It cancels that weight of forfeits. |
| `estimate` | `kg` | A new estimate of the whole crop, including what's been delivered. |
| `finished` | | The grower has no more cane. |

A lost day is a turn with its bins refused and a reason. `rain`, `railway` (bins that came late or
unfit), `mill_breakdown` and `paused` (the mill said to) are excused. `declined` and
`harvester_breakdown` forfeit the bins.

## The library
From a module in src/:

    import ./accounts { Terms, Turn }
    import ./season { Season }

    fn main() {
      var season = Season(Terms { bin_kg: 5000 })
      season.add_grower("Rossi", 1_000_000, 2)
      season.add_grower("Singh", 1_000_000, 2)
      season.record("Rossi", :turn(Turn { offered: 20, filled: 20, kg: 100_000 }))
      season.record("Singh", :turn(Turn { offered: 20, refused: 20, reason: :rain }))

      // Rossi must pause, and Singh may catch up 50,000 kg.
      for line in season.report().lines { Console.print("{line.grower}: {line.position}") }
    }

`add_grower` and `record` fail with a `problems.Problem`. `log.fold` records a list of dated entries,
and `input` reads the CSV files. Only src/main.stet does any input or output.

## What's proved
These hold for every season that the library accepts:
- However many bins the railway failed to supply, every grower's position, right and pause is the
  same as if those bins had never been offered.
- A right is whole kilograms, and never more than the crop still standing or the shortfall. It falls
  short of the shortfall by no more than the grower's own forfeits.
- Forfeits grow only by bins refused as `declined`, or for a harvester that the mill doesn't excuse.
- Burned cane counts exactly as the same weight delivered in a turn.
- Every grower is reported, and measured against the same share, on the last estimate recorded.
- Recording a refusal never raises the refuser's right, lowers a neighbour's, or pauses a neighbour.
- Only a grower who is ahead by more than their tolerance must pause. While any cane is standing,
  somebody who has some may cut.
- A grower's filled, unsupplied, excused and forfeited bins add up to those offered, and a rejected
  grower or event changes nothing.

## What's only tested
- The exact size of a right after forfeits, that everybody who should pause is told to, and which
  events are accepted. These are compared with a plain model on generated seasons, and by example.
- The words ahead, even and behind, putting the log in date order, reading the files and printing
  the report.
- A season of 2,000 growers and 336,000 turns, which takes under a second.
