import ./accounts { Bins, Reason, Turn }
import ./model { Farm, Few, Hundredths, Mill, Small, Step, Who }

// Every grower has a tolerance of 2%, and a bin holds a tonne.
fn season_of(estimates: [(Str, Kg)], events: [(Str, Event)]) -> Season {
  var season = Season(Terms { bin_kg: 1000 })
  for (grower, kg) in estimates { season.add_grower(grower, kg, 2) }
  for (grower, event) in events { season.record(grower, event) }
  season
}

// Ann and Bob each grow 1,000 tonnes, so 20 tonnes is their tolerance.
fn pair(events: [(Str, Event)]) -> Season {
  season_of([("ann", 1_000_000), ("bob", 1_000_000)], events)
}

fn filled(kg: Kg) -> Event { :turn(Turn { offered: 1, filled: 1, refused: 0, kg }) }

fn refused(bins: Bins, reason: Reason) -> Event {
  :turn(Turn { offered: bins, refused: bins, reason })
}

fn unsupplied(bins: Bins) -> Event { :turn(Turn { offered: bins, refused: 0 }) }

fn Season.rights(self) -> List<Int> { @report().lines.map(line => Int(line.position.catch_up_kg)) }

fn Season.pauses(self) -> List<Bool> { @report().lines.map(line => line.position.must_pause) }

fn Season.statuses(self) -> List<positions.Status> {
  @report().lines.map(line => line.position.status)
}

fn Season.ahead(self) -> List<Int> { @report().lines.map(line => line.position.ahead_kg) }

test "growers are even when the same share of each crop is taken" {
  farms: List<(Str, Kg)> = [("ann", 1_000_000), ("bob", 3_000_000)]
  expect season_of(farms, [("ann", filled(100_000)), ("bob", filled(300_000))]).ahead() == [0, 0]
  expect season_of(farms, [("ann", filled(100_000))]).ahead() == [75_000, -75_000]
}

test "a grower is even up to and including the tolerance" {
  expect pair([("ann", filled(40_000))]).statuses() == [:even, :even]
  expect pair([("ann", filled(40_002))]).statuses() == [:ahead, :behind]
}

test "a tolerance's hundredths count" {
  var season = Season(Terms { bin_kg: 1000 })
  for grower in ["ann", "bob"] { season.add_grower(grower, 1_000_000, 2.57) }
  season.record("ann", filled(51_400))
  expect season.statuses() == [:even, :even] and season.pauses() == [false, false]
  season.record("ann", filled(2))
  expect season.statuses() == [:ahead, :behind] and season.pauses() == [true, false]
}

test "burned cane counts toward the share" {
  expect pair([("ann", :burned(100_000))]).ahead() == [50_000, -50_000]
}

test "a revised estimate moves everybody" {
  var season = pair([("ann", filled(100_000)), ("bob", filled(100_000))])
  season.record("bob", :estimate(3_000_000))
  expect season.ahead() == [50_000, -50_000]
}

test "a season with no growers or no crop has a report" {
  expect season_of([], []).ahead() == []
  expect season_of([("ann", 0)], []).ahead() == [0]
}

test "the largest crop is shared exactly, and a larger one is rejected" {
  half = Int.max_value() / 2
  var season = season_of([("ann", half), ("bob", half)], [("ann", filled(half - 1))])
  expect season.add_grower("cy", 2, 0) fails Problem.too_large
  expect season.record("bob", :estimate(half + 2)) fails Problem.too_large
  expect season.ahead() == [half / 2, -(half / 2)]
}

test "each grower is added once, before their events" {
  expect season_of([("ann", 1), ("ann", 2)], []) fails Problem.duplicate_grower
  expect pair([("cy", :finished)]) fails Problem.unknown_grower
}

test "a shortfall that wasn't forfeited can all be caught up, while the leader pauses" {
  lost = each(unsupplied(100), refused(100, :rain), refused(100, :mill_breakdown), unsupplied(0))
  season = pair([("ann", lost), ("bob", filled(100_000))])
  expect season.rights() == [50_000, 0] and season.pauses() == [false, true]
}

test "a forfeited turn earns no right, and nobody waits for it" {
  season = pair([("ann", refused(100, :declined)), ("bob", filled(100_000))])
  expect season.ahead() == [-50_000, 50_000]
  expect season.rights() == [0, 0] and season.pauses() == [false, false]
  expect season.report().lines[0].position.no_right_kg == 50_000
}

test "a forfeit doesn't swallow what the railway failed to supply" {
  season =
    pair([("ann", refused(100, :declined)), ("ann", unsupplied(100)), ("bob", filled(200_000))])
  expect season.rights() == [50_000, 0]
}

test "a forfeit that was made up doesn't reduce a later right" {
  season = pair([
    ("ann", refused(100, :declined)),
    ("bob", filled(100_000)),
    ("ann", :make_up(100_000)),
    ("ann", unsupplied(100)),
    ("bob", filled(100_000)),
  ])
  expect season.rights() == [50_000, 0]
}

test "forfeits alone neither pause a grower nor give a neighbour a right" {
  season = pair([("ann", refused(5000, :declined))])
  expect season.rights() == [0, 0] and season.pauses() == [false, false]
}

// This is the case in NOTES.md's open question about a forfeit that lapses.
test "a forfeit that was levelled without a make-up still reduces a later right" {
  levelled: List<(Str, Event)> = [
    ("ann", refused(100, :declined)),
    ("bob", filled(100_000)),
    ("ann", each(filled(100_000), :burned(100_000))),
  ]
  expect pair(levelled).ahead() == [0, 0]
  season = pair(levelled + [("ann", unsupplied(100)), ("bob", filled(100_000))])
  expect season.ahead() == [-50_000, 50_000]
  expect season.rights() == [0, 0] and season.pauses() == [false, false]
}

// The next two are the cases in NOTES.md's open question about two growers who both forfeit.
test "growers who forfeit alike lose no right against each other" {
  season = pair([
    ("ann", refused(100, :declined)),
    ("bob", refused(100, :declined)),
    ("ann", unsupplied(100)),
    ("bob", filled(100_000)),
  ])
  expect season.rights() == [50_000, 0] and season.pauses() == [false, true]
}

test "a neighbour's larger forfeit outweighs a grower's own" {
  bobs: List<(Str, Event)> = [("bob", filled(100_000)), ("bob", refused(500, :declined))]
  declined = pair(bobs + [("ann", refused(100, :declined))])
  expect declined.rights() == [50_000, 0] and declined.pauses() == [false, true]
  accepted = pair(bobs + [("ann", filled(100_000))])
  expect accepted.rights() == [0, 0] and accepted.pauses() == [false, false]
}

test "burned cane pauses a grower until the others are within the tolerance" {
  var season = pair([("ann", :burned(100_000)), ("ann", refused(50, :paused))])
  season.record("bob", filled(59_998))
  expect season.pauses() == [true, false]
  season.record("bob", filled(2))
  expect season.pauses() == [false, false] and season.rights() == [0, 20_000]
}

test "a right shrinks with the standing crop" {
  var season = pair([("ann", filled(100_000)), ("bob", filled(1_000_000))])
  expect season.rights() == [450_000, 0]
  season.record("ann", :estimate(100_010))
  expect season.rights() == [9, 0]
  season.record("ann", :finished)
  expect season.rights() == [0, 0]
}

test "overrunning an estimate doesn't escape a pause, but finishing does" {
  var season = pair([("ann", filled(1_200_000))])
  expect season.pauses() == [true, false]
  season.record("ann", :finished)
  expect season.pauses() == [false, false]
}

fn event_of(step: Step) -> Event {
  match step {
    :turn(full, empty, missing, reason) => :turn(Turn {
      offered: full + empty + missing,
      filled: full,
      refused: empty,
      kg: 2 * full,
      reason,
    })
    :burned(kg) => :burned(kg)
    :make_up(kg) => :make_up(kg)
    :estimate(kg) => :estimate(kg)
    :finished => :finished
  }
}

// Records the step, and returns false if it's rejected.
fn Season.takes(edit self, who: Who, step: Step) -> Bool {
  @record("{who}", event_of(step)) catch _ { return false }
  true
}

test "a season agrees with a plain model after every step" (
  growers: [(Small, Small, Hundredths); 3],
  excuses_harvester: Bool,
  steps: List<(Who, Step)>,
) {
  var season = Season(Terms { bin_kg: 3, excuses_harvester })
  var farms = List<Farm>()
  for who, (estimate, percent, hundredths) in growers {
    tolerance = 100 * percent + hundredths
    season.add_grower("{who}", estimate, Tolerance.units(tolerance))
    farms.push(Farm { estimate, tolerance })
  }

  for (who, step) in steps {
    var expected: Problem? = none, found: Problem? = none
    farms[who] = farms[who].after(step, Mill { load_kg: 1, excuses_harvester }) catch problem {
      expected = problem
      farms[who]
    }

    season.record("{who}", event_of(step)) catch problem { found = problem }
    expect found == expected
    for at, line in season.report().lines {
      expect line.position == farms[at].position_among(farms)
      expect line.account.bins == farms[at].bins and line.account.burned_kg == farms[at].burned
    }
  }
}

test "a refusal gains nothing and harms nobody, whatever happens later" (
  growers: [(Small, Few); 3],
  earlier: List<(Who, Step)>,
  refuser: Who,
  bins: Few,
  reason: Reason,
  later: List<(Who, Step)>,
) {
  var never_offered = Season(Terms { bin_kg: 3 })
  for who, (estimate, percent) in growers {
    never_offered.add_grower("{who}", estimate, Tolerance.units(100 * percent))
  }

  for (who, step) in earlier { _ = never_offered.takes(who, step) }
  var with_refusal = copy never_offered
  with_refusal.record("{refuser}", refused(bins, reason))
  for (who, step) in later {
    expect with_refusal.takes(who, step) == never_offered.takes(who, step)
    expect with_refusal.rights()[refuser] <= never_offered.rights()[refuser]
    for other in 0..3 {
      if other == refuser { continue }
      expect with_refusal.rights()[other] >= never_offered.rights()[other]
      expect never_offered.pauses()[other] or not with_refusal.pauses()[other]
    }
  }
}

test "README.md's example" {
  var season = Season(Terms { bin_kg: 5000 })
  season.add_grower("Rossi", 1_000_000, 2)
  season.add_grower("Singh", 1_000_000, 2)
  season.record("Rossi", :turn(Turn { offered: 20, filled: 20, refused: 0, kg: 100_000 }))
  season.record("Singh", :turn(Turn { offered: 20, refused: 20, reason: :rain }))

  lines = season.report().lines
  expect lines[0].position.must_pause
  expect lines[1].position.catch_up_kg == 50_000
}
